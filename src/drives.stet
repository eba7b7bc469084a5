// The files on the simulated drives. Each drive is a folder under drives/, which holds a label with
// the drive's name, a folder of records, and a folder of pieces for each video.
import io
import ./catalog { database }
import ./contents { right_bytes }
import ./files
import ./layout { Group, Layout }
import ./names { DriveName, VideoId }
import ./record
import ./refusal { Refusal }
import ./removals
import ./shape { Shape }
import ./tallies { Stamp, Tallies }

const read_patience = 100ms  // It's short, since parity can stand in for the piece.
const max_label_size = 255   // No folder's name is longer.

// A drive didn't take a piece, give it back, list it or remove it.
pub data DriveFault { drive: DriveName, cause: Text }

pub DriveFault is Shown {
  fn text(self) -> LogLine { "drive {@drive} is at fault: {@cause}" }
}

// Makes a drive's folder and label. Whatever is already in the folder stays there.
pub fn prepare(home: Path, drive: DriveName) {
  // **Another drive's label is never replaced,** and nor is one that might be.
  claim before io.save(path, _, _) {
    io.read(path) called
      and (every io.read(_, _) failed e { e.reason is :missing | :too_large })
      and every io.read(_, _) returned label {
        every other: DriveName {
          if label == other.bytes { other == drive }
        }
      }
  }

  claim never uses files except [files.read, io.make_folders, io.save]

  path = label_path(home, drive)
  label = files.unless_hung(path, () => io.read(path, max_bytes: max_label_size)) catch e {
    if e.reason is :missing | :too_large { List<u8>() } else { fail e }
  }

  if drive_named_in(label) is some(named) and named != drive { fail Refusal.other_drive }
  files.unless_hung(path, () => {
    io.make_folders("{home}/drives/{drive}")
    io.save(path, drive)
  })
}

fn drive_named_in(label: [u8]) -> DriveName? { DriveName.of(try label.utf8()) }

fn label_path(home: Path, drive: DriveName) -> Path { "{home}/drives/{drive}/label.txt" }

// Without its label, the folder has been moved or wiped, or leads to some other drive.
pub fn has_label(home: Path, drive: DriveName) -> Bool {
  claim if succeeds and result {
    any io.read(path, _) returned label { path == label_path(home, drive) and label == drive.bytes }
  }

  label = read_file(label_path(home, drive), drive.size) else return false
  label == drive.bytes
}

pub fn all_have_labels(home: Path, layout: Layout) -> Bool {
  claim if succeeds and not result { has_label returned false }
  claim if succeeds and result {
    every group in layout.groups {
      every piece in group.pieces { has_label(home, piece.drive) returned true }
    }
  }

  in_use = layout.drives().keys()
  for at, drive in in_use {
    invariant every seen in in_use[..at] { has_label(home, seen) returned true }

    if not has_label(home, drive) { return false }
  }

  true
}

// A file that hangs, or is still being removed, is one that can't be read.
fn read_file(path: Path, size: Size) -> List<u8>? {
  claim before files.read_exactly(from, expected, _) { from == path and expected == size }
  claim if succeeds {
    files.read_exactly returned result
      or (result is none and removals.is_pending(path) returned true)
      or (result is none and files.unless_hung<List<u8>?> failed io.Error { reason: :busy, .. })
  }

  // **So no reading counts on a piece that a late removal may take.**
  claim before files.read_exactly(_, _, _) { last removals.is_pending(path) returned false }

  if removals.is_pending(path) { return none }
  files.unless_hung(
    path,
    () => files.read_exactly(path, size, read_patience),
  ) catch io.Error { reason: :busy, .. } {
    none
  }
}

// A name says which bytes of the video a piece is made from. So when a new layout uses an old name,
// it writes the same bytes there, and the old layout is good until the new one has been saved.
pub fn file_name(group: Group, slot: Size) -> Text {
  if slot == group.parity_slot() {
    "{group.first.zero_pad(5)}-{(group.end() - 1).zero_pad(5)}.parity"
  } else {
    "{(group.first + slot).zero_pad(5)}.data"
  }
}

// Half of a save is a hidden file.
pub fn is_piece(name: Str) -> Bool { name.cut('.').1 is some("data" | "parity") }

// Reads a file's name back, as the first of the pieces that it's made from and the one after its
// last. Returns none if it isn't the name of a file of a video with `count` pieces.
pub fn pieces_in(name: Str, count: Size) -> (Int, Int)? {
  (numbers, _) = name.cut('.')
  (from, to) = numbers.cut('-')
  (first, last) = (try from.to_int(), try (to else from).to_int())
  if 0 <= first <= last < count { (first, last + 1) } else { none }
}

test "a file's name says which pieces it's made from" {
  first: Size = each(0, 9, 16_381)
  group = Group(first, ["a", "b", "c", "d"])
  for slot in 0..3 {
    expect pieces_in(file_name(group, slot), first + 3) == (first + slot, first + slot + 1)
  }

  expect pieces_in(file_name(group, 3), first + 3) == (first, first + 3)
  expect pieces_in(each(".00000.data", "notes", "00002-00001.parity", "00003.data"), 3) is none
}

// **One name always stands for the same bytes,** in any two layouts of a video.
pub proof fn a_name_fixes_the_bytes(
  shape: Shape,
  content: [List<u8>],
  a: Group,
  a_slot: Size,
  b: Group,
  b_slot: Size,
) {
  require a_slot < a.pieces.size, a.end() <= shape.piece_count()
  require b_slot < b.pieces.size, b.end() <= shape.piece_count()
  claim if file_name(a, a_slot) == file_name(b, b_slot) {
    right_bytes(content, a, a_slot) == right_bytes(content, b, b_slot)
  }

  int_reads_back(a.first + a_slot, 5)
  int_reads_back(b.first + b_slot, 5)
  int_reads_back(a.first, 5)
  int_reads_back(b.first, 5)
  int_reads_back(a.end() - 1, 5)
  int_reads_back(b.end() - 1, 5)
}

fn folder_of(home: Path, drive: DriveName, id: VideoId) -> Path { "{home}/drives/{drive}/{id}" }

fn path_of(home: Path, drive: DriveName, id: VideoId, name: Str) -> Path {
  "{home}/drives/{drive}/{id}/{name}"
}

// Returns none if the piece can't be read. Its bytes haven't been checked.
pub fn read(home: Path, id: VideoId, shape: Shape, group: Group, slot: Size) -> List<u8>? {
  // A drive that's failed or missing is never read. RECOVER may read one that hasn't been added
  // yet.
  claim before read_file(path, _) {
    path == path_of(home, group.pieces[slot].drive, id, file_name(group, slot))
      and last catalog.Catalog.is_out_of_use(_, group.pieces[slot].drive) returned false
  }

  claim if succeeds {
    (result is none and catalog.Catalog.is_out_of_use(_, group.pieces[slot].drive) returned true)
      or any read_file(_, size) returned found {
        size == group.size_of(slot, shape) and found == result
      }
  }

  drive = group.pieces[slot].drive
  if database.state().is_out_of_use(drive) { return none }
  read_file(path_of(home, drive, id, file_name(group, slot)), group.size_of(slot, shape))
}

// The piece is on disk when this returns.
pub fn write(home: Path, id: VideoId, group: Group, slot: Size, bytes: [u8]) {
  claim before io.save(path, saved, durable) {
    path == path_of(home, group.pieces[slot].drive, id, file_name(group, slot))
      and saved == bytes
      and durable
      and last catalog.Catalog.is_working(_, group.pieces[slot].drive) returned true
      and last has_label(home, group.pieces[slot].drive) returned true
  }

  // **A piece isn't written while a late removal may take it.**
  claim before io.save(path, _, _) { last removals.is_pending(path) returned false }

  claim if succeeds { io.save returned _ }

  drive = group.pieces[slot].drive
  check_writable(home, drive)
  Tallies.forget(drive, id)
  save(drive, folder_of(home, drive, id), path_of(home, drive, id, file_name(group, slot)), bytes)
}

pub fn check_writable(home: Path, drive: DriveName) {
  if not (database.state().is_working(drive) and has_label(home, drive)) {
    fail DriveFault { drive, cause: "it isn't working" }
  }
}

fn save(drive: DriveName, folder: Path, path: Path, bytes: [u8]) {
  if removals.is_pending(path) {
    fail DriveFault { drive, cause: "it's still removing a file" }
  }

  files.unless_hung(path, () => {
    io.make_folders(folder)
    io.save(path, bytes)
  }) catch e {
    if e.reason is :canceled { fail e }
    fail DriveFault { drive, cause: "{e}" }
  }
}

// ## Records

// The folders that may be read, which are those of working drives and those that the catalog
// doesn't know. They needn't have labels.
pub fn in_sight(home: Path) -> List<DriveName> {
  folders = io.list_names("{home}/drives") catch io.Error { reason: :missing, .. } { return [] }
  state = database.state()
  folders.filter_map(name => DriveName.of(name)).filter(drive => not state.is_out_of_use(drive))
}

fn records_folder(home: Path, drive: DriveName) -> Path { "{home}/drives/{drive}/records" }

fn record_path(home: Path, drive: DriveName, name: Str) -> Path {
  "{home}/drives/{drive}/records/{name}"
}

pub fn recorded_videos(home: Path, drive: DriveName) -> List<VideoId> {
  list(drive, records_folder(home, drive)).filter_map(entry => VideoId.of(entry.name))
}

// Returns none if the record can't be read. Its bytes haven't been checked.
pub fn read_record(home: Path, drive: DriveName, name: Str) -> List<u8>? {
  if database.state().is_out_of_use(drive) { return none }
  path = record_path(home, drive, name)
  if removals.is_pending(path) { return none }
  files.unless_hung(
    path,
    () => files.read_at_most(path, record.max_size, read_patience),
  ) catch io.Error { reason: :busy, .. } {
    none
  }
}

// The record is on disk when this returns.
pub fn write_record(home: Path, drive: DriveName, name: Str, file: [u8]) {
  claim never uses files except [files.read, io.make_folders, io.save]
  claim before io.save(path, saved, durable) {
    path == record_path(home, drive, name)
      and saved == file
      and durable
      and last catalog.Catalog.is_working(_, drive) returned true
      and last has_label(home, drive) returned true
      and last removals.is_pending(path) returned false
  }

  claim if succeeds { io.save returned _ }

  check_writable(home, drive)
  save(drive, records_folder(home, drive), record_path(home, drive, name), file)
}

// ## Measuring

// Some of a video's files on one drive, by name.
pub type Sizes = Map<Text, Int>

// Every file that a video has on a drive, whether or not the catalog knows of it.
pub fn sizes(home: Path, drive: DriveName, id: VideoId) -> Sizes {
  Tallies.forget(drive, id)  // A file can be cut short with no change to its folder's time.
  found = list(drive, folder_of(home, drive, id)).filter(entry => entry.stat.kind is not :folder)
  Map.of(found, entry => (entry.name, entry.stat.size))
}

// The bytes in each video's folder on a drive.
pub fn holdings(home: Path, drive: DriveName) -> Map<VideoId, Int> {
  now = Stamp { time: Clock.monotonic(), wakeups: database.state().wakeups }
  if not Tallies.is_listed(drive, now) {
    Tallies.note_listing(drive, video_folders(home, drive), now)
  }

  for id in Tallies.uncounted(drive) {
    Tallies.note(drive, id, sizes(home, drive, id).values().sum())
  }

  Tallies.totals(drive)
}

pub fn video_folders(home: Path, drive: DriveName) -> Map<VideoId, io.Stat> {
  entries = list(drive, "{home}/drives/{drive}")

  // A drive that has been unplugged looks empty.
  if not has_label(home, drive) { fail DriveFault { drive, cause: "it isn't working" } }
  Map.of_pairs(entries.filter_map(entry => (try VideoId.of(entry.name), entry.stat)))
}

fn list(drive: DriveName, folder: Path) -> List<io.Entry> {
  files.unless_hung(folder, () => io.list(folder)) catch e {
    match e.reason {
      :missing | :not_folder => []
      :canceled => fail e
      else => fail DriveFault { drive, cause: "{e}" }
    }
  }
}

// ## Tidying

// Removes a video's files that aren't part of its layout, as a rebuild or a crash leaves behind.
// Call it only when the whole layout has just read back right, and has its records.
pub fn remove_strays(home: Path, id: VideoId, layout: Layout) {
  // **It spares every file in use,** and every other video's.
  claim never uses files except [files.read]
  claim never uses removals.remove except [remove_file, remove_empty_folder, remove_record]
  claim before remove_record(_, drive, of_video) {
    of_video == id and every group in layout.groups {
      every piece in group.pieces { piece.drive != drive }
    }
  }

  claim before remove_file(_, drive, of_video, name, _) {
    of_video == id and every group in layout.groups {
      every slot, piece in group.pieces { piece.drive != drive or file_name(group, slot) != name }
    }
  }

  in_use = files_in_use(layout)
  held_by = layout.drives().keys()
  for drive in database.state().working_drives() {
    {
      remove_others(home, drive, id, in_use, held_by)
      if not held_by.has(drive) { remove_record(home, drive, id) }
    } catch e {
      Log.line("couldn't tidy drive {drive}: {e}")
    }
  }
}

// Removes the files that a video had on `from`, now that its layout has none there, and fails
// unless they've all gone. Unlike tidying, it needs only the drives that their bytes are `held_by`,
// which have just read back right.
pub fn remove_moved(
  home: Path,
  id: VideoId,
  was: Layout,
  now: Layout,
  from: DriveName,
  held_by: [DriveName],
) {
  // **It spares every file in use.**
  proved require now.is_off(from)

  claim never uses files except [files.read]
  claim never uses removals.remove except [remove_file]
  claim before remove_file(_, drive, of_video, _, holders) {
    drive == from and of_video == id and holders == held_by
  }

  old_files = files_in_use(was)
  check_present(home, from)
  for name in sizes(home, from, id).keys() {
    if old_files.has((from, name)) { remove_file(home, from, id, name, held_by) }
  }

  check_present(home, from)  // A drive that has been unplugged looks empty.
}

pub fn files_in_use(layout: Layout) -> Set<(DriveName, Text)> {
  claim every group in layout.groups {
    every slot, piece in group.pieces { result.has((piece.drive, file_name(group, slot))) }
  }

  var in_use = Set<(DriveName, Text)>()
  for group in layout.groups {
    for slot, piece in group.pieces { in_use.add((piece.drive, file_name(group, slot))) }
  }

  in_use
}

fn remove_others(
  home: Path,
  drive: DriveName,
  id: VideoId,
  in_use: Set<(DriveName, Text)>,
  held_by: [DriveName],
) {
  folder = folder_of(home, drive, id)
  names = files.unless_hung(
    folder,
    () => io.list_names(folder),
  ) catch io.Error { reason: :missing, .. } {
    return
  }

  // If the folder leads to some other drive, these are that drive's files, and may be in use.
  if not has_label(home, drive) { return }

  for name in names {
    if not in_use.has((drive, name)) { remove_file(home, drive, id, name, held_by) }
  }

  if not names.any(name => in_use.has((drive, name))) { remove_empty_folder(home, drive, id) }
}

// A drive has gone since a video was read, so its leftovers may be needed after all.
pub data Gone { drive: DriveName }

pub Gone is Shown {
  fn text(self) -> LogLine { "drive {@drive} has gone" }
}

fn check_present(home: Path, drive: DriveName) {
  if not (database.state().is_working(drive) and has_label(home, drive)) { fail Gone { drive } }
}

// Removes a leftover, so long as the drives that its video is `held_by` are all still there.
pub fn remove_file(home: Path, drive: DriveName, id: VideoId, name: Str, held_by: [DriveName]) {
  claim never uses files except [files.read]
  claim before removals.remove(path) { path == path_of(home, drive, id, name) }
  claim before removals.remove(_) { last has_label(home, drive) returned true }
  claim before removals.remove(_) {
    every holder in held_by {
      has_label(home, holder) returned true and catalog.Catalog.is_working(_, holder) returned true
    }
  }

  for holder in held_by { check_present(home, holder) }
  check_present(home, drive)

  Tallies.forget(drive, id)
  removals.remove(path_of(home, drive, id, name)) catch e {
    if e.reason is :canceled { fail e }
    fail DriveFault { drive, cause: "{e}" }
  }
}

// A removal refuses a folder that has anything in it.
fn remove_empty_folder(home: Path, drive: DriveName, id: VideoId) {
  removals.remove(folder_of(home, drive, id))
}

fn remove_record(home: Path, drive: DriveName, id: VideoId) {
  claim before removals.remove(path) {
    path == record_path(home, drive, id) and last has_label(home, drive) returned true
  }

  file = record_path(home, drive, id)
  if not files.unless_hung(file, () => io.exists(file)) { return }  // That saves a sync.
  check_present(home, drive)
  removals.remove(file)
}
