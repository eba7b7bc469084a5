// A video that's on the drives.
import bytes { Bytes }
import sha256
import ./layout { Layout }
import ./names { Title }

pub type Checksum = [u8; 32]

// There's a checksum for each data piece. Parity needs none, since it's checked against the data.
// Of two layouts of a video, the later has the higher `edition`. That's 0 for a video that was
// stored before there were records, until it has them.
pub data Video { title: Title, checksums: List<Checksum>, layout: Layout, edition: Int = 0 }
  where checksums.size == layout.shape.piece_count()

pub Video is Bytes  // All of it goes in its record.

pub fn Video.has_piece(self, index: Size, bytes: [u8]) -> Bool {
  sha256.sha256(bytes) == @checksums[index]
}

// Whether the two differ only in their editions, and in which pieces are marked as damaged.
pub fn Video.is_like(self, other: Video) -> Bool {
  @title == other.title
    and @checksums == other.checksums
    and @layout.unmarked() == other.layout.unmarked()
}
