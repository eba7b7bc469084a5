// The files that hold a video's pieces, in its own folder on each of its drives.
import io
import ./catalog { database }
import ./contents { right_bytes }
import ./drives
import ./labels
import ./layout { Group, Layout }
import ./names { DriveName, VideoId }
import ./removals
import ./shape { Shape }
import ./tallies { Tallies }

// A name says which bytes of the video a piece is made from. So when a new layout uses an old name,
// it writes the same bytes there, and the old layout is good until the new one has been saved.
pub fn file_name(group: Group, slot: Size) -> Text {
  if slot == group.parity_slot() {
    "{group.first.zero_pad(5)}-{(group.end() - 1).zero_pad(5)}.parity"
  } else {
    "{(group.first + slot).zero_pad(5)}.data"
  }
}

// Half of a save is a hidden file.
pub fn is_piece(name: Str) -> Bool { name.cut('.').1 is some("data" | "parity") }

// Reads a file's name back, as the first of the pieces that it's made from and the one after its
// last. Returns none if it isn't the name of a file of a video with `count` pieces.
pub fn pieces_in(name: Str, count: Size) -> (Int, Int)? {
  (numbers, _) = name.cut('.')
  (from, to) = numbers.cut('-')
  (first, last) = (try from.to_int(), try (to else from).to_int())
  if 0 <= first <= last < count { (first, last + 1) } else { none }
}

test "a file's name says which pieces it's made from" {
  first: Size = each(0, 9, 16_381)
  group = Group(first, ["a", "b", "c", "d"])
  for slot in 0..3 {
    expect pieces_in(file_name(group, slot), first + 3) == (first + slot, first + slot + 1)
  }

  expect pieces_in(file_name(group, 3), first + 3) == (first, first + 3)
  expect pieces_in(each(".00000.data", "notes", "00002-00001.parity", "00003.data"), 3) is none
}

// **One name always stands for the same bytes,** in any two layouts of a video.
pub proof fn a_name_fixes_the_bytes(
  shape: Shape,
  content: [List<u8>],
  a: Group,
  a_slot: Size,
  b: Group,
  b_slot: Size,
) {
  require a_slot < a.pieces.size, a.end() <= shape.piece_count()
  require b_slot < b.pieces.size, b.end() <= shape.piece_count()
  claim if file_name(a, a_slot) == file_name(b, b_slot) {
    right_bytes(content, a, a_slot) == right_bytes(content, b, b_slot)
  }

  int_reads_back(a.first + a_slot, 5)
  int_reads_back(b.first + b_slot, 5)
  int_reads_back(a.first, 5)
  int_reads_back(b.first, 5)
  int_reads_back(a.end() - 1, 5)
  int_reads_back(b.end() - 1, 5)
}

pub fn folder_of(home: Path, drive: DriveName, id: VideoId) -> Path { "{home}/drives/{drive}/{id}" }

pub fn path_of(home: Path, drive: DriveName, id: VideoId, name: Str) -> Path {
  "{home}/drives/{drive}/{id}/{name}"
}

// Returns none if the piece can't be read. Its bytes haven't been checked.
pub fn read(home: Path, id: VideoId, shape: Shape, group: Group, slot: Size) -> List<u8>? {
  // A drive that's failed or missing is never read. RECOVER may read one that hasn't been added
  // yet.
  claim before drives.read_exactly(path, _) {
    path == path_of(home, group.pieces[slot].drive, id, file_name(group, slot))
      and last catalog.Catalog.is_out_of_use(_, group.pieces[slot].drive) returned false
  }

  claim if succeeds {
    (result is none and catalog.Catalog.is_out_of_use(_, group.pieces[slot].drive) returned true)
      or any drives.read_exactly(_, size) returned found {
        size == group.size_of(slot, shape) and found == result
      }
  }

  drive = group.pieces[slot].drive
  if database.state().is_out_of_use(drive) { return none }
  drives.read_exactly(path_of(home, drive, id, file_name(group, slot)), group.size_of(slot, shape))
}

// The piece is on disk when this returns.
pub fn write(home: Path, id: VideoId, group: Group, slot: Size, bytes: [u8]) {
  claim before io.save(path, saved, durable) {
    path == path_of(home, group.pieces[slot].drive, id, file_name(group, slot))
      and saved == bytes
      and durable
      and last catalog.Catalog.is_working(_, group.pieces[slot].drive) returned true
      and last labels.has_label(home, group.pieces[slot].drive) returned true
  }

  // **A piece isn't written while a late removal may take it.**
  claim before io.save(path, _, _) { last removals.is_pending(path) returned false }

  claim if succeeds { io.save returned _ }

  drive = group.pieces[slot].drive
  labels.check_present(home, drive)
  Tallies.forget(drive, id)
  drives.save(
    drive,
    folder_of(home, drive, id),
    path_of(home, drive, id, file_name(group, slot)),
    bytes,
  )
}

pub fn files_in_use(layout: Layout) -> Set<(DriveName, Text)> {
  claim every group in layout.groups {
    every slot, piece in group.pieces { result.has((piece.drive, file_name(group, slot))) }
  }

  var in_use = Set<(DriveName, Text)>()
  for group in layout.groups {
    for slot, piece in group.pieces { in_use.add((piece.drive, file_name(group, slot))) }
  }

  in_use
}
