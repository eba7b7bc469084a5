// Decides between the catalog and a record, when they have a stored video in different places.
import ./shape { Shape }
import ./video { Video }

// One account of where a video is, and whether each data piece can be had from there.
pub data Account { edition: Int, shape: Shape, readable: List<Bool> }
  where readable.size == shape.piece_count()

pub fn Account.of(video: Video, take readable: List<Bool>) -> Account {
  Account { edition: video.edition, shape: video.layout.shape, readable }
}

fn Account.is_whole(self) -> Bool { not @readable.has(false) }

pub fn Account.replaces(self, stored: Account) -> Bool {
  // **An older record never wins.**
  claim if result { @edition >= stored.edition }

  // **Recovering costs a stored video no piece.**
  claim if result and @readable.has(false) {
    @shape == stored.shape and every index, is_readable in stored.readable {
      if is_readable { @readable[index] }
    }
  }

  // A video that can be downloaded keeps its piece size.
  claim if result and not stored.readable.has(false) { @shape == stored.shape }

  // A video that has moved is found, if it's all there.
  claim if @edition > stored.edition and @shape == stored.shape and not @readable.has(false) {
    result
  }

  if @edition > stored.edition and @shape == stored.shape {
    return every index, is_readable in stored.readable { @readable[index] or not is_readable }
  }

  // It may have been uploaded to a new catalog, in other pieces. And two catalogs from before there
  // were records can give two layouts the same edition.
  @edition >= stored.edition and @is_whole() and not stored.is_whole()
}
