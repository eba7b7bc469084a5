// How a video is cut into pieces. They're all one size, except that the last may be shorter.

pub const max_piece_size = 4 << 20
const max_pieces = 16_384  // That's 64 GiB, in pieces of the largest size.

pub type PieceSize = Int where 1 <= it <= max_piece_size
pub type VideoSize = Int where 1 <= it <= max_pieces * max_piece_size

pub data Shape { size: VideoSize, piece_size: PieceSize } where size <= max_pieces * piece_size

// Returns none if the video would have too many pieces.
pub fn Shape.cut(size: Int, piece_size: PieceSize) -> Shape? {
  if size > max_pieces * piece_size { return none }
  Shape { size: try VideoSize.of(size), piece_size }
}

pub fn Shape.piece_count(self) -> Size {
  claim (result - 1) * @piece_size < @size <= result * @piece_size

  @size.ceil_div(@piece_size)
}

pub fn Shape.size_of(self, index: Size) -> Size {
  require index < @piece_count()
  claim result == @exact_size_of(index)

  min(@piece_size, @size - index * @piece_size)
}

// For claims: how far it is from where a piece starts to where the next one does, or to the end.
pub spec fn Shape.exact_size_of(self, index: Int) -> Int {
  min((index + 1) * @piece_size, @size) - min(index * @piece_size, @size)
}

test "the pieces add up to the video" {
  shape = Shape { size: each(1..=12), piece_size: each(1..=5) }
  sizes = List.filled_by(shape.piece_count(), index => shape.size_of(index))
  expect sizes.sum() == shape.size and sizes.all(size => 1 <= size <= shape.piece_size)
}

expect Shape.cut(64 << 30, 4 << 20)?.piece_count() == 16_384
expect Shape.cut((64 << 30) + 1, 4 << 20) is none
expect Shape.cut(0, 4) is none
