// Chooses drives for a video's pieces.
import ./layout { Group, Layout }
import ./names { DriveName }
import ./shape { Shape }

// The free bytes on each drive that may be used.
pub type Rooms = Map<DriveName, Int>

// Lays out a whole video, or returns none if it doesn't fit.
//
// Each group is as wide as it can be, since it spends one piece on parity whatever its width. So
// the large drives go on in narrower groups once the small ones are full, and all that's given up
// is about the size of the largest drive.
pub fn plan(shape: Shape, take rooms: Rooms) -> Layout? {
  var groups = List<Group>(), next: Size = 0
  while next < shape.piece_count() {
    invariant if groups.is_empty() {
      next == 0
    } else {
      groups[0].first == 0 and groups[groups.size - 1].end() == next
    }

    var drives = roomiest_first(rooms, shape.size_of(next))
    drives.truncate(shape.piece_count() - next + 1)
    if drives.size < 2 { return none }

    group = Group(next, drives)
    for slot, drive in drives { rooms[drive] -= group.size_of(slot, shape) }
    next = group.end()
    groups.push(group)
  }

  Layout(shape, groups)
}

// Finds a new place for each piece that isn't usable, and leaves the rest where they are. Returns
// none if a group has lost two pieces, or if no drive outside the group has room.
pub fn patch(layout: Layout, working: Set<DriveName>, take rooms: Rooms) -> Layout? {
  var groups = List<Group>()
  for at, group in layout.groups {
    invariant groups.size == at
    invariant every done in 0..at {
      groups[done].first == layout.groups[done].first
        and groups[done].end() == layout.groups[done].end()
    }

    groups.push(try patch_group(group, layout.shape, working, edit rooms))
  }

  Layout(layout.shape, groups)
}

fn patch_group(group: Group, shape: Shape, working: Set<DriveName>, edit rooms: Rooms) -> Group? {
  claim if result is some(patched) {
    patched.first == group.first and patched.end() == group.end()
  }

  slot = group.pieces.find_where(piece => not piece.is_usable(working)) else return group
  if group.losses(working) > 1 { return none }

  // A damaged piece can be written over where it is, which takes no more room.
  var drive = copy group.pieces[slot].drive
  if not rooms.has(drive) {
    size = group.size_of(slot, shape)
    drive = try roomiest_first(rooms, size)
      .first_where(spare => not group.has_other_piece_on(spare, slot))
    rooms[drive] -= size
  }

  var patched = copy group
  patched.replace(slot, drive)
  patched
}

// The drives that have room for a piece of this size.
fn roomiest_first(rooms: Rooms, size: Size) -> List<DriveName> {
  claim every at in 0..result.size {
    every earlier in 0..at { result[earlier] != result[at] }
  }

  rooms.keys().filter(drive => rooms[drive] >= size).sorted_by(drive => -rooms[drive])
}

// No more than this many bytes of video can be protected in these rooms, because all of it has to
// outlast the roomiest drive. Short videos get less, since their groups are narrow.
pub fn protectable_bytes(rooms: Rooms) -> Int {
  free = rooms.values()
  free.sum() - (free.max() else 0)
}
