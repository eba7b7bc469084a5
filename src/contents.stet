// What a video's files should hold. These are words for claims, and none of them runs. A `content`
// is a video's bytes, cut into its pieces.
import sha256
import ./layout { Group }
import ./parity
import ./video { Video }

// Whether a piece has the checksum that the catalog keeps for it.
pub spec fn fits(video: Video, index: Int, bytes: [u8]) -> Bool {
  0 <= index < video.checksums.size and sha256.sha256_of(bytes) == video.checksums[index]
}

pub spec fn is_content_of(video: Video, content: [List<u8>]) -> Bool {
  content.size == video.checksums.size and every index, piece in content {
    fits(video, index, piece) and piece.size == video.layout.shape.exact_size_of(index)
  }
}

// What belongs in a slot: one of the video's pieces, or in the last, the parity of the others.
pub spec fn right_bytes(content: [List<u8>], group: Group, slot: Int) -> [u8] {
  if slot == group.pieces.size - 1 {
    parity.parity_of(content, group.first, group.first + slot)
  } else {
    content.get(group.first + slot) else []
  }
}
