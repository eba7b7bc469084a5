// Parity is the exclusive or of a group's data pieces. So each piece of a group is the exclusive or
// of all the others.

// A short piece counts as if it ended in zeros.
spec fn byte_at(piece: [u8], at: Int) -> u8 {
  if 0 <= at < piece.size { piece[at] } else { 0 }
}

pub spec fn xor(a: [u8], b: [u8]) -> [u8] {
  opaque

  claim result.size == max(a.size, b.size)
  claim every at: Int { byte_at(result, at) == byte_at(a, at) ^ byte_at(b, at) }

  range_list(0, max(a.size, b.size)).map(at => byte_at(a, at) ^ byte_at(b, at))
}

// The parity of the pieces from `first` up to `end`.
pub spec fn parity_of(pieces: [List<u8>], first: Int, end: Int) -> [u8] {
  decreases end - first

  if end <= first {
    []
  } else {
    xor(parity_of(pieces, first, end - 1), pieces.get(end - 1) else [])
  }
}

// The same, leaving out the piece numbered `lost`.
pub spec fn parity_without(pieces: [List<u8>], first: Int, end: Int, lost: Int) -> [u8] {
  decreases end - first

  if end <= first { return [] }
  earlier = parity_without(pieces, first, end - 1, lost)
  if end - 1 == lost { earlier } else { xor(earlier, pieces.get(end - 1) else []) }
}

// Adds a piece to a running sum, which starts out empty. That way only two pieces are in memory,
// however wide the group is.
pub fn mix(edit sum: List<u8>, piece: [u8]) {
  claim sum.size == max((old sum).size, piece.size)
  claim every at: Int {
    byte_at(sum, at) == byte_at(old sum, at) ^ byte_at(piece, at)
  }

  claim sum == xor(old sum, piece)

  sum.grow_to(piece.size, 0)
  for at in 0..piece.size { sum[at] ^= piece[at] }
}

// **Parity gives back any one lost piece,** whatever the number of pieces and their sizes.
pub proof fn rebuilds_any_one_loss(pieces: [List<u8>], first: Int, end: Int, lost: Int) {
  require 0 <= first <= lost < end <= pieces.size
  claim pieces[lost].is_prefix_of(
    xor(parity_without(pieces, first, end, lost), parity_of(pieces, first, end))
  )

  differs_by_the_lost_piece(pieces, first, end, lost)
}

proof fn differs_by_the_lost_piece(pieces: [List<u8>], first: Int, end: Int, lost: Int) {
  require 0 <= first <= lost < pieces.size, end <= pieces.size
  decreases end - first
  claim if lost < end { parity_of(pieces, first, end).size >= pieces[lost].size }
  claim every at: Int {
    byte_at(parity_of(pieces, first, end), at)
      == byte_at(parity_without(pieces, first, end, lost), at)
        ^ (if lost < end { byte_at(pieces[lost], at) } else { 0 })
  }

  if end > first {
    differs_by_the_lost_piece(pieces, first, end - 1, lost)

    // It makes no difference whether the last piece is mixed in before or after the lost one.
    spec rest = parity_without(pieces, first, end - 1, lost)
    prove every at: Int {
      (byte_at(rest, at) ^ byte_at(pieces[lost], at)) ^ byte_at(pieces[end - 1], at)
        == (byte_at(rest, at) ^ byte_at(pieces[end - 1], at)) ^ byte_at(pieces[lost], at)
    }
  }
}

test "pieces of different sizes are mixed byte by byte" {
  var sum = List<u8>()
  mix(edit sum, [0b0011])
  mix(edit sum, [0b0101, 7, 9])
  mix(edit sum, [0b1000, 7])
  expect sum == [0b1110, 0, 9]
}
