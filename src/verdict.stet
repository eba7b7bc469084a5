// Decides between the catalog and a record, when they have a stored video in different places.

// One account of where a video is, and whether each data piece can be had from there.
pub data Account { edition: Int, readable: List<Bool> }

fn Account.is_whole(self) -> Bool { not @readable.has(false) }

pub fn Account.replaces(self, stored: Account) -> Bool {
  // **An older record never wins.**
  claim if result { @edition >= stored.edition }

  // **Recovering costs a stored video no piece.**
  claim if result and not @is_whole() {
    @readable.size == stored.readable.size and every index, is_readable in stored.readable {
      if is_readable { @readable[index] }
    }
  }

  // A video that has moved is found, if it's all there.
  claim if @edition > stored.edition and @is_whole() and @readable.size == stored.readable.size {
    result
  }

  // Two catalogs from before there were records can give two layouts the same edition.
  if @edition == stored.edition { return @is_whole() and not stored.is_whole() }

  @edition > stored.edition
    and @readable.size == stored.readable.size
    and every index, is_readable in stored.readable { @readable[index] or not is_readable }
}
