// Where a video's pieces are, and whether that's enough to lose a drive.
import bytes { Bytes }
import ./names { DriveName }
import ./shape { Shape }

// A piece is damaged if it didn't read back right the last time that it was checked.
pub data Piece { drive: DriveName, is_damaged: Bool = false }

pub fn Piece.is_usable(self, working: Set<DriveName>) -> Bool {
  working.has(@drive) and not @is_damaged
}

// ## Groups

// A run of a video's data pieces, from number `first` on, and then their parity piece. A position
// in `pieces` is called a slot. With only one data piece, the parity is a second copy.
pub type Group { pub readonly first: Size, pub readonly pieces: List<Piece> }
  claim @pieces.size >= 2

  // **No two pieces of a parity group share a drive.**
  // allow(slow-guard): a group has no more pieces than the server has drives.
  claim every slot in 0..@pieces.size {
    every earlier in 0..slot { @pieces[earlier].drive != @pieces[slot].drive }
  }

pub Group is Bytes

pub fn Group.new(first: Size, drives: [DriveName]) -> Group {
  proved require drives.size >= 2
  proved require every slot in 0..drives.size {
    every earlier in 0..slot { drives[earlier] != drives[slot] }
  }

  Group { first, pieces: drives.map(drive => Piece { drive }) }
}

pub fn Group.parity_slot(self) -> Size { @pieces.size - 1 }

// The number of the first data piece after this group.
pub fn Group.end(self) -> Int { @first + @pieces.size - 1 }

// Parity is as long as the group's longest data piece, which is its first.
pub fn Group.size_of(self, slot: Size, shape: Shape) -> Size {
  claim result == @exact_size_of(slot, shape)

  shape.size_of(if slot == @parity_slot() { @first } else { @first + slot })
}

pub spec fn Group.exact_size_of(self, slot: Int, shape: Shape) -> Int {
  shape.exact_size_of(if slot == @pieces.size - 1 { @first } else { @first + slot })
}

// The bytes that the first `slots` of this group take up on a drive.
pub spec fn Group.bytes_before(self, slots: Int, drive: DriveName, shape: Shape) -> Int {
  claim result >= 0

  if slots <= 0 { return 0 }
  is_there = @pieces.get(slots - 1)?.drive == drive
  @bytes_before(slots - 1, drive, shape)
    + if is_there { @exact_size_of(slots - 1, shape) } else { 0 }
}

pub spec fn Group.bytes_on(self, drive: DriveName, shape: Shape) -> Int {
  @bytes_before(@pieces.size, drive, shape)
}

pub spec fn Group.has_places_of(self, other: Group) -> Bool {
  @first == other.first
    and @pieces.size == other.pieces.size
    and every slot in 0..@pieces.size { @pieces[slot].drive == other.pieces[slot].drive }
}

proof fn same_places_same_bytes(a: Group, b: Group, slots: Int, drive: DriveName, shape: Shape) {
  require a.has_places_of(b)
  claim a.bytes_before(slots, drive, shape) == b.bytes_before(slots, drive, shape)

  if slots > 0 { same_places_same_bytes(a, b, slots - 1, drive, shape) }
}

pub fn Group.has_other_piece_on(self, drive: DriveName, slot: Size) -> Bool {
  any other in 0..@pieces.size { other != slot and @pieces[other].drive == drive }
}

// The slots whose pieces aren't just as they are in an earlier group.
pub fn Group.slots_unlike(self, earlier: Group?) -> List<Size> {
  claim every slot in 0..@pieces.size { result.has(slot) == not @shares_slot_with(earlier, slot) }

  slots = List.filled_by(@pieces.size, slot => Size(slot))
  same_run = earlier else return slots
  if same_run.first != @first or same_run.end() != @end() { return slots }
  slots.filter(slot => same_run.pieces[slot] != @pieces[slot])
}

pub spec fn Group.shares_slot_with(self, earlier: Group?, slot: Int) -> Bool {
  earlier is some(other)
    and other.first == @first
    and other.pieces.size == @pieces.size
    and other.pieces.get(slot) == @pieces.get(slot)
}

// Puts a fresh piece in a slot.
pub fn Group.replace(edit self, slot: Size, drive: DriveName) {
  proved require slot < @pieces.size and not @has_other_piece_on(drive, slot)

  @pieces[slot] = Piece { drive }
}

// ## Layouts

// One piece of a layout.
pub data Spot { group: Size, slot: Size }

pub type Layout { pub readonly shape: Shape, pub readonly groups: List<Group> }
  // The groups follow one another, from the video's first piece to its last.
  claim @groups.size >= 1 and @groups[0].first == 0
  claim every at in 1..@groups.size { @groups[at].first == @groups[at - 1].end() }
  claim @groups[@groups.size - 1].end() == @shape.piece_count()

pub Layout is Bytes

pub fn Layout.new(shape: Shape, take groups: List<Group>) -> Layout {
  proved require groups.size >= 1 and groups[0].first == 0
  proved require every at in 1..groups.size { groups[at].first == groups[at - 1].end() }
  proved require groups[groups.size - 1].end() == shape.piece_count()

  Layout { shape, groups }
}

// No group runs past the end of the video.
pub proof fn groups_stay_inside(layout: Layout, at: Int) {
  require 0 <= at < layout.groups.size
  decreases layout.groups.size - at
  claim layout.groups[at].end() <= layout.shape.piece_count()

  if at + 1 < layout.groups.size { groups_stay_inside(layout, at + 1) }
}

// Returns the position of the group that holds a data piece.
pub fn Layout.find_group(self, index: Size) -> Size {
  require index < @shape.piece_count()

  // Every piece of the video is in a group.
  claim never panics
  claim result < @groups.size and @groups[result].first <= index < @groups[result].end()
  claim @groups[result].end() <= @shape.piece_count()

  var at: Size = 0
  while @groups[at].end() <= index { at += 1 }

  proof groups_stay_inside(self, at)
  at
}

pub fn Layout.drives(self) -> Set<DriveName> {
  claim every group in @groups {
    every piece in group.pieces { result.has(piece.drive) }
  }

  Set.of(@groups.flat_map(group => group.pieces.map(piece => piece.drive)))
}

// The same drives, in the order of their first pieces.
pub fn Layout.holders(self) -> List<DriveName> {
  claim every group in @groups {
    every piece in group.pieces { result.has(piece.drive) }
  }

  @drives().keys()
}

pub spec fn Layout.is_off(self, drive: DriveName) -> Bool {
  every group in @groups {
    every piece in group.pieces { piece.drive != drive }
  }
}

// The pieces that are marked as damaged.
pub fn Layout.damage(self) -> List<Spot> {
  var spots = List<Spot>()
  for at, group in @groups {
    for slot, piece in group.pieces {
      if piece.is_damaged { spots.push(Spot { group: at, slot }) }
    }
  }

  spots
}

pub fn Layout.has_damage(self) -> Bool {
  @groups.any(group => group.pieces.any(piece => piece.is_damaged))
}

pub spec fn Layout.has_places_of(self, other: Layout) -> Bool {
  @shape == other.shape
    and @groups.size == other.groups.size
    and every at in 0..@groups.size { @groups[at].has_places_of(other.groups[at]) }
}

// Marks which pieces are damaged. One on a drive that isn't working keeps its mark, since being
// unreadable says nothing about it.
pub fn Layout.mark_damage(edit self, damage: [Spot], working: Set<DriveName>) {
  // No piece moves.
  claim @has_places_of(old self)
  claim every drive: DriveName { @bytes_on(drive) == (old self).bytes_on(drive) } by {
    same_layout_same_bytes(self, old self, @groups.size, drive)
  }

  claim every at, group in @groups {
    every slot, piece in group.pieces {
      if working.has(piece.drive) { piece.is_damaged == damage.has(Spot { group: at, slot }) }
    }
  }

  spots = Set.of(damage)
  for at in 0..@groups.size {
    for slot in 0..@groups[at].pieces.size {
      if working.has(@groups[at].pieces[slot].drive) {
        @groups[at].pieces[slot].is_damaged = spots.has(Spot { group: at, slot })
      }
    }
  }
}

// The same places, with no piece marked as damaged.
pub fn Layout.unmarked(self) -> Layout {
  var unmarked = copy self
  unmarked.mark_damage([], @drives())
  unmarked
}

// The sum of this layout's pieces on a drive, parity included.
pub spec fn Layout.bytes_on(self, drive: DriveName) -> Int {
  @groups.sum(group => group.bytes_on(drive, @shape))
}

proof fn same_layout_same_bytes(a: Layout, b: Layout, count: Int, drive: DriveName) {
  require a.shape == b.shape, 0 <= count <= a.groups.size, a.groups.size == b.groups.size
  require every at in 0..a.groups.size { a.groups[at].has_places_of(b.groups[at]) }
  claim a.groups[..count].sum(group => group.bytes_on(drive, a.shape))
    == b.groups[..count].sum(group => group.bytes_on(drive, b.shape))

  if count > 0 {
    same_layout_same_bytes(a, b, count - 1, drive)
    same_places_same_bytes(
      a.groups[count - 1],
      b.groups[count - 1],
      a.groups[count - 1].pieces.size,
      drive,
      a.shape,
    )
  }
}

// The bytes that this layout takes up on each of its drives.
pub fn Layout.usage(self) -> Map<DriveName, Int> {
  claim every drive: DriveName { (result.get(drive) else 0) == @bytes_on(drive) }

  var usage = Map<DriveName, Int>()
  for at, group in @groups {
    invariant every drive: DriveName {
      (usage.get(drive) else 0) == @groups[..at].sum(done => done.bytes_on(drive, @shape))
    }

    for slot, piece in group.pieces {
      invariant every drive: DriveName {
        (usage.get(drive) else 0)
          == @groups[..at].sum(done => done.bytes_on(drive, @shape))
            + group.bytes_before(slot, drive, @shape)
      }

      usage.get_or_insert(piece.drive, 0) += group.size_of(slot, @shape)
    }
  }

  usage
}

// ## Health

pub type Health =
  | protected  // It can be rebuilt after losing any one drive.
  | degraded   // It can be rebuilt now, but might not survive another loss.
  | lost       // Some group has lost more than its parity can rebuild.

pub fn Layout.health(self, working: Set<DriveName>) -> Health {
  // **A protected video can be rebuilt after losing any one drive.**
  claim if result is :protected {
    every drive: DriveName {
      every group in @groups { survives(group, working, drive) }
    }
  }

  // One piece that's damaged, or on a drive that isn't working, ends that. Nothing else does.
  claim (result is :protected) == every group in @groups {
    every piece in group.pieces { working.has(piece.drive) and not piece.is_damaged }
  }

  if @groups.all(group => group.pieces.all(piece => piece.is_usable(working))) { return :protected }
  if @groups.any(group => group.losses(working) >= 2) { :lost } else { :degraded }
}

// Whether each data piece can be had from the working drives. Parity counts unless the video is
// lost, since no rebuild will then turn it back into a piece.
pub fn Layout.pieces_at_hand(self, working: Set<DriveName>) -> List<Bool> {
  claim result.size == @shape.piece_count()
  claim every group in @groups {
    every slot in 0..group.pieces.size - 1 {
      if result.get(group.first + slot) == true and not group.pieces[slot].is_usable(working) {
        every other in 0..group.pieces.size {
          other == slot or group.pieces[other].is_usable(working)
        }
      }
    }
  }

  is_lost = @health(working) is :lost
  var at_hand = List<Bool>()
  for at, group in @groups {
    invariant at_hand.size == if at == 0 { 0 } else { @groups[at - 1].end() }
    invariant every done in @groups[..at] {
      done.end() <= at_hand.size and every slot in 0..done.pieces.size - 1 {
        at_hand[done.first + slot] == (not is_lost or done.pieces[slot].is_usable(working))
      }
    }

    at_hand += group.pieces[..group.parity_slot()].map(
      piece => not is_lost or piece.is_usable(working)
    )
  }

  at_hand
}

fn Group.losses(self, working: Set<DriveName>) -> Int {
  @pieces.count(piece => not piece.is_usable(working))
}

// Whether a group would be missing at most one piece, if `drive` were lost as well.
spec fn survives(group: Group, working: Set<DriveName>, drive: DriveName) -> Bool {
  every slot in 0..group.pieces.size {
    every earlier in 0..slot {
      outlasts(group.pieces[slot], working, drive)
        or outlasts(group.pieces[earlier], working, drive)
    }
  }
}

spec fn outlasts(piece: Piece, working: Set<DriveName>, drive: DriveName) -> Bool {
  working.has(piece.drive) and not piece.is_damaged and piece.drive != drive
}
