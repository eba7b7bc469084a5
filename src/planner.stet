// Chooses drives for a video's pieces.
import ./layout { Group, Layout }
import ./names { DriveName }
import ./obstacle { Obstacle }
import ./shape { Shape }

// The free bytes on each drive that may be used.
pub type Rooms = Map<DriveName, Int>

// How much a drive may be given. One that isn't listed may be given nothing.
pub spec fn room_of(rooms: Rooms, drive: DriveName) -> Int { max(rooms.get(drive) else 0, 0) }

// Lays out a whole video, or returns none if it doesn't fit.
//
// Each group is as wide as it can be, since it spends one piece on parity whatever its width. So
// the large drives go on in narrower groups once the small ones are full, and all that's given up
// is about the size of the largest drive.
pub fn plan(shape: Shape, take rooms: Rooms) -> Layout? {
  // **No drive is given more than its room.**
  claim if result is some(planned) {
    planned.shape == shape
      and every drive: DriveName { planned.bytes_on(drive) <= room_of(old rooms, drive) }
  }

  // A drive that isn't listed is given nothing.
  claim every drive: DriveName {
    if result is some(planned) and not (old rooms).has(drive) { planned.is_off(drive) }
  }

  // It always finds a layout if two drives each have room for the whole video.
  claim every a: DriveName {
    every b: DriveName {
      if a != b and room_of(old rooms, a) >= shape.size and room_of(old rooms, b) >= shape.size {
        result is not none
      }
    }
  }

  var groups = List<Group>(), next: Size = 0
  while next < shape.piece_count() {
    invariant if groups.is_empty() {
      next == 0
    } else {
      groups[0].first == 0 and groups[groups.size - 1].end() == next
    }

    invariant every drive: DriveName {
      groups.sum(group => group.bytes_on(drive, shape)) + room_of(rooms, drive)
        == room_of(old rooms, drive)
    }

    invariant every drive: DriveName {
      room_of(old rooms, drive) - room_of(rooms, drive) <= min(next * shape.piece_size, shape.size)
    }

    var drives = roomiest_first(rooms, shape.size_of(next))
    drives.truncate(shape.piece_count() - next + 1)
    if drives.size < 2 { return none }

    group = Group(next, drives)
    take_room(edit rooms, group, shape)
    next = group.end()
    groups.push(group)
  }

  Layout(shape, groups)
}

fn take_room(edit rooms: Rooms, group: Group, shape: Shape) {
  proved require every piece in group.pieces {
    room_of(rooms, piece.drive) >= shape.exact_size_of(group.first)
  }

  claim every drive: DriveName {
    room_of(rooms, drive) == room_of(old rooms, drive) - group.bytes_on(drive, shape)
      and group.bytes_on(drive, shape) <= shape.exact_size_of(group.first)
  }

  for slot, piece in group.pieces {
    invariant every drive: DriveName {
      room_of(rooms, drive) == room_of(old rooms, drive) - group.bytes_before(slot, drive, shape)
        and group.bytes_before(slot, drive, shape) <= shape.exact_size_of(group.first)
    }

    invariant every later in slot..group.pieces.size {
      group.bytes_before(slot, group.pieces[later].drive, shape) == 0
    }

    rooms[piece.drive] -= group.size_of(slot, shape)
  }
}

// Finds a new place for each piece that's damaged or isn't on a `sound` drive, and leaves the rest
// where they are. Returns none if no drive outside a piece's group has room for it.
pub fn patch(layout: Layout, sound: Set<DriveName>, take rooms: Rooms) -> Layout? {
  // **No drive gains more than its room.**
  claim if result is some(patched) {
    patched.shape == layout.shape and every drive: DriveName {
      patched.bytes_on(drive) - layout.bytes_on(drive) <= room_of(old rooms, drive)
    }
  }

  var groups = List<Group>()
  for at, group in layout.groups {
    invariant groups.size == at
    invariant every done in 0..at {
      groups[done].first == layout.groups[done].first
        and groups[done].end() == layout.groups[done].end()
    }

    invariant every drive: DriveName {
      groups.sum(done => done.bytes_on(drive, layout.shape)) + room_of(rooms, drive)
        <= layout.groups[..at].sum(done => done.bytes_on(drive, layout.shape))
          + room_of(old rooms, drive)
    }

    groups.push(try patch_group(group, layout.shape, sound, edit rooms))
  }

  Layout(layout.shape, groups)
}

// Whether a group is still the same run of pieces, and no drive has gained more than it gave up in
// room.
spec fn is_paid_for(was: Group, now: Group, shape: Shape, had: Rooms, left: Rooms) -> Bool {
  now.first == was.first and now.end() == was.end() and every drive: DriveName {
    now.bytes_on(drive, shape) + room_of(left, drive)
      <= was.bytes_on(drive, shape) + room_of(had, drive)
  }
}

fn patch_group(group: Group, shape: Shape, sound: Set<DriveName>, edit rooms: Rooms) -> Group? {
  claim if result is some(patched) { is_paid_for(group, patched, shape, old rooms, rooms) }

  var patched = copy group
  for turn in 0..group.pieces.size {
    // Parity goes first, so that a short last piece doesn't take a place that a longer one needs.
    slot = if turn == 0 { group.parity_slot() } else { turn - 1 }
    if group.pieces[slot].is_usable(sound) { continue }
    patched = try patch_piece(patched, slot, shape, edit rooms)
  }

  patched
}

fn patch_piece(group: Group, slot: Size, shape: Shape, edit rooms: Rooms) -> Group? {
  require slot < group.pieces.size
  claim if result is some(patched) { is_paid_for(group, patched, shape, old rooms, rooms) }

  // A damaged piece can be written over where it is, which takes no more room.
  var drive = copy group.pieces[slot].drive
  if not rooms.has(drive) {
    size = group.size_of(slot, shape)
    drive = try roomiest_first(rooms, size)
      .first_where(spare => not group.has_other_piece_on(spare, slot))
    rooms[drive] -= size
  }

  var patched = copy group
  patched.replace(slot, drive)
  prove every other: DriveName {
    patched.bytes_on(other, shape)
      == group.bytes_on(other, shape) + bytes_gained(group, patched, slot, other, shape)
  } by {
    moving_one_piece(group, patched, slot, group.pieces.size, other, shape)
  }

  patched
}

spec fn bytes_gained(was: Group, now: Group, slot: Int, drive: DriveName, shape: Shape) -> Int {
  size = was.exact_size_of(slot, shape)
  (if now.pieces.get(slot)?.drive == drive { size } else { 0 })
    - (if was.pieces.get(slot)?.drive == drive { size } else { 0 })
}

proof fn moving_one_piece(
  was: Group,
  now: Group,
  moved: Size,
  slots: Int,
  drive: DriveName,
  shape: Shape,
) {
  require now.first == was.first, now.pieces.size == was.pieces.size
  require every slot in 0..was.pieces.size { slot == moved or now.pieces[slot] == was.pieces[slot] }
  claim now.bytes_before(slots, drive, shape)
    == was.bytes_before(slots, drive, shape)
      + if moved < slots { bytes_gained(was, now, moved, drive, shape) } else { 0 }

  if slots > 0 { moving_one_piece(was, now, moved, slots - 1, drive, shape) }
}

// Puts all of one drive's pieces on another, which has this much room.
pub fn move(layout: Layout, from: DriveName, to: DriveName, room: Int) -> Layout {
  // **All of them move, and no other piece does.**
  claim if succeeds { is_moved(layout, result, from, to) }

  // It's refused just when they don't fit, or else when a group would have two pieces there.
  claim if layout.bytes_on(from) > room {
    fails :full
  } else if any group in layout.groups { has_both(group, from, to) } {
    fails :same_group
  } else {
    succeeds
  }

  if (layout.usage().get(from) else 0) > room { fail Obstacle.full }

  var groups = List<Group>()
  for at, group in layout.groups {
    invariant groups.size == at
    invariant every done in 0..at {
      groups[done].first == layout.groups[done].first
        and groups[done].end() == layout.groups[done].end()
    }

    groups.push(move_piece(group, from, to))
  }

  Layout(layout.shape, groups)
}

pub spec fn is_moved(was: Layout, now: Layout, from: DriveName, to: DriveName) -> Bool {
  now.shape == was.shape
    and now.groups.size == was.groups.size
    and every at, group in was.groups { is_group_moved(group, now.groups[at], from, to) }
}

spec fn is_group_moved(was: Group, now: Group, from: DriveName, to: DriveName) -> Bool {
  now.first == was.first
    and now.pieces.size == was.pieces.size
    and every slot, piece in was.pieces {
      now.pieces[slot].drive == if piece.drive == from { to } else { piece.drive }
    }
}

pub spec fn has_both(group: Group, a: DriveName, b: DriveName) -> Bool {
  a != b
    and (any piece in group.pieces { piece.drive == a })
    and any piece in group.pieces { piece.drive == b }
}

fn move_piece(group: Group, from: DriveName, to: DriveName) -> Group {
  claim if has_both(group, from, to) {
    fails :same_group
  } else {
    succeeds and is_group_moved(group, result, from, to)
  }

  slot = group.pieces.find_where(piece => piece.drive == from) else return group
  if group.has_other_piece_on(to, slot) { fail Obstacle.same_group }

  var moved = copy group
  moved.replace(slot, to)
  moved
}

// The drives that have room for a piece of this size.
fn roomiest_first(rooms: Rooms, size: Size) -> List<DriveName> {
  claim every at in 0..result.size {
    every earlier in 0..at { result[earlier] != result[at] }
  }

  claim every drive: DriveName {
    result.has(drive) == (rooms.get(drive) is some(room) and room >= size)
  }

  rooms.keys().filter(drive => rooms[drive] >= size).sorted_by(drive => -rooms[drive])
}

// No more than this many bytes of video can be protected in these rooms, because all of it has to
// outlast the roomiest drive. Short videos get less, since their groups are narrow.
pub fn protectable_bytes(rooms: Rooms) -> Int {
  free = rooms.values()
  free.sum() - (free.max() else 0)
}
