type SmallSize = Int where 1 <= it <= 40
type SmallPieceSize = Int where 1 <= it <= 6
type SmallRoom = Int where 0 <= it <= 30

fn rooms_of(sizes: [Int]) -> Rooms {
  var rooms = Rooms()
  for at, size in sizes { rooms["d{at}"] = size }
  rooms
}

// The drives of each group, with the parity's last.
fn drawn(planned: Layout?) -> List<Text> {
  groups = planned?.groups else return []
  groups.map(group => group.pieces.map(piece => piece.drive).join(" "))
}

test "groups get narrower as the small drives fill up" {
  rooms = rooms_of([4, 12, 8, 12])
  expect drawn(plan(Shape { size: 24, piece_size: 4 }, rooms))
    == ["d1 d3 d2 d0", "d1 d3 d2", "d1 d3"]
  expect plan(Shape { size: 25, piece_size: 4 }, rooms) is none
}

test "a video of one piece is kept twice, on the roomiest drives" {
  expect drawn(plan(Shape { size: 3, piece_size: 4 }, rooms_of([5, 3, 9]))) == ["d2 d0"]
}

test "one drive protects nothing, however large" {
  expect plan(Shape { size: 1, piece_size: 4 }, rooms_of([1 << 50])) is none
  expect protectable_bytes(rooms_of([1 << 50])) == 0 and protectable_bytes(rooms_of([])) == 0
}

test "no drive is given more than its room" (
  size: SmallSize,
  piece_size: SmallPieceSize,
  sizes: [SmallRoom; 5],
) {
  rooms = rooms_of(sizes.map(room => Int(room)))
  planned = plan(Shape { size, piece_size }, rooms) else return
  for drive, used in planned.usage() { expect used <= rooms[drive] }
  expect size <= protectable_bytes(rooms)
}

test "a video can fill everything but the largest drive" (sizes: [SmallRoom; 5]) {
  rooms = rooms_of(sizes.map(room => room * 4))
  shape = Shape.cut(sizes.sorted()[..4].sum() * 4, 4) else return
  expect plan(shape, rooms) is not none
}

fn sample() -> Layout {
  plan(Shape { size: 12, piece_size: 4 }, rooms_of([8, 8, 4])) else panic("it fits exactly")
}

fn patched(rooms: [(DriveName, Int)]) -> List<Text> {
  drawn(patch(sample(), Set.of(rooms.map(room => room.0)), Map.of_pairs(rooms)))
}

test "a lost piece goes to a drive that has none of its group" {
  expect drawn(sample()) == ["d0 d1 d2", "d0 d1"]
  expect patched([("d1", 99), ("d2", 50), ("new", 4)]) == ["new d1 d2", "d2 d1"]
  expect patched([("d1", 0), ("d2", 0), ("new", 8)]) == ["new d1 d2", "new d1"]
}

test "there's no patch without a spare drive, or without room" {
  expect patched([("d1", 99), ("d2", 99)]) == []
  expect patched([("d1", 0), ("d2", 0), ("new", 7)]) == []
  expect patched([("d2", 99), ("new", 99)]) == []
}

test "two pieces of a group go to two drives, and the short one takes the smaller" {
  expect patched([("d2", 0), ("new", 9), ("newer", 8)]) == ["new newer d2", "newer new"]

  layout = Layout(Shape { size: 5, piece_size: 4 }, [Group(0, ["a", "b", "c"])])
  expect drawn(patch(layout, Set.of(["a"]), rooms_of([4, 1]))) == ["a d1 d0"]
}

test "a patched video is protected, within the room" (
  size: SmallSize,
  sizes: [SmallRoom; 5],
  spare: SmallRoom,
) {
  var rooms = rooms_of(sizes.map(room => Int(room)))
  before = plan(Shape { size, piece_size: 3 }, copy rooms) else return
  for drive, used in before.usage() { rooms[drive] -= used }
  rooms.swap_remove("d0")
  rooms["spare"] = spare

  working = Set.of(rooms.keys())
  after = patch(before, working, copy rooms) else {
    expect spare < (before.usage().get("d0") else 0)
    return
  }

  expect after.health(working) == :protected
  for drive, used in after.usage() {
    expect used - (before.usage().get(drive) else 0) <= rooms[drive]
  }
}

test "a move takes one drive's pieces, and needs just their room" {
  expect drawn(move(sample(), "d0", "new", 8)) == ["new d1 d2", "new d1"]
  expect drawn(move(sample(), "d2", "new", 4)) == ["d0 d1 new", "d0 d1"]
  expect move(sample(), "d0", each("new", "d1"), 7) fails :full
}

test "a drive that has pieces of a video can take only those of its other groups" {
  layout = Layout(sample().shape, [Group(0, ["a", "b", "c"]), Group(2, ["d", "b"])])
  expect drawn(move(layout, "a", "d", 4)) == ["d b c", "d b"]
  expect move(layout, "b", each("a", "d"), 99) fails :same_group
}
