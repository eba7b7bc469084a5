// Parity is the exclusive or of a group's data pieces. So each piece of a group is the exclusive or
// of all the others.

// A short piece counts as if it ended in zeros.
spec fn byte_at(piece: [u8], at: Int) -> u8 {
  if 0 <= at < piece.size { piece[at] } else { 0 }
}

// Adds a piece to a running sum, which starts out empty. That way only two pieces are in memory,
// however wide the group is.
pub fn mix(edit sum: List<u8>, piece: [u8]) {
  claim sum.size == max((old sum).size, piece.size)
  claim every at: Int {
    byte_at(sum, at) == byte_at(old sum, at) ^ byte_at(piece, at)
  }

  sum.grow_to(piece.size, 0)
  for at in 0..piece.size { sum[at] ^= piece[at] }
}

// Nothing calls this. It's here to prove that parity gives back any one lost piece, whatever the
// number of pieces and their sizes.
pub fn rebuilds_any_one_loss(pieces: [List<u8>], lost: Size) -> Bool {
  require lost < pieces.size
  claim result

  var parity = List<u8>(), rebuilt = List<u8>()
  for index, piece in pieces {
    invariant if index > lost { parity.size >= pieces[lost].size }
    invariant every at: Int {
      byte_at(parity, at)
        == byte_at(rebuilt, at) ^ (if index > lost { byte_at(pieces[lost], at) } else { 0 })
    }

    // It makes no difference whether this piece is mixed in before or after the lost one.
    prove every at: Int {
      (byte_at(rebuilt, at) ^ byte_at(pieces[lost], at)) ^ byte_at(piece, at)
        == (byte_at(rebuilt, at) ^ byte_at(piece, at)) ^ byte_at(pieces[lost], at)
    }

    mix(edit parity, piece)
    if index != lost { mix(edit rebuilt, piece) }
  }

  mix(edit rebuilt, parity)
  rebuilt.truncate(pieces[lost].size)
  rebuilt == pieces[lost]
}

test "pieces of different sizes are mixed byte by byte" {
  var sum = List<u8>()
  mix(edit sum, [0b0011])
  mix(edit sum, [0b0101, 7, 9])
  mix(edit sum, [0b1000, 7])
  expect sum == [0b1110, 0, 9]
}
