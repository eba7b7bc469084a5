// What a video's files should hold. These are words for claims, and none of them runs. A `content`
// is a video's bytes, cut into its pieces.
import sha256
import ./layout { Group }
import ./parity
import ./video { Video }

// Whether a piece has the checksum that the catalog keeps for it.
pub spec fn fits(video: Video, index: Int, bytes: [u8]) -> Bool {
  0 <= index < video.checksums.size and sha256.sha256_of(bytes) == video.checksums[index]
}

pub spec fn is_content_of(video: Video, content: [List<u8>]) -> Bool {
  content.size == video.checksums.size and every index, piece in content {
    fits(video, index, piece) and piece.size == video.layout.shape.exact_size_of(index)
  }
}

// What belongs in a slot: one of the video's pieces, or in the last, the parity of the others.
pub spec fn right_bytes(content: [List<u8>], group: Group, slot: Int) -> [u8] {
  if slot == group.pieces.size - 1 {
    parity.parity_of(content, group.first, group.first + slot)
  } else {
    content.get(group.first + slot) else []
  }
}

// A file with the right bytes has the size that its drive is charged for, and that a read expects.
pub proof fn right_bytes_have_their_size(
  video: Video,
  content: [List<u8>],
  group: Group,
  slot: Size,
) {
  require is_content_of(video, content), slot < group.pieces.size, group.end() <= content.size
  claim right_bytes(content, group, slot).size == group.exact_size_of(slot, video.layout.shape)

  parity_is_as_long_as_the_first(video, content, group.first, group.end())
}

proof fn parity_is_as_long_as_the_first(video: Video, content: [List<u8>], first: Int, end: Int) {
  require is_content_of(video, content), 0 <= first < end <= content.size
  claim parity.parity_of(content, first, end).size == content[first].size

  if end > first + 1 {
    parity_is_as_long_as_the_first(video, content, first, end - 1)
  }
}
