// Decides which of a video's leftovers can go when their room is needed. One can if every piece
// that it's made from is at hand without it. Any other may be a last copy.
import ./catalog { Upload, database }
import ./checks
import ./drives { Sizes }
import ./inbox
import ./names { DriveName, VideoId }

// What there is of a video, apart from its leftovers.
data Stock {
  at_hand: List<Bool>,            // for each data piece
  held_by: List<DriveName> = [],  // the drives that have them, if the inbox doesn't
}

// A file that isn't named as a piece, such as half of a save, could be made from any of them.
fn Stock.can_spare(self, name: Str) -> Bool {
  (first, end) = drives.pieces_in(name, @at_hand.size) else (0, @at_hand.size)
  not @at_hand[first..end].has(false)
}

// The leftovers that can go if the catalog is right. This reads no piece, so a job that has to wait
// can ask every minute.
pub fn seeming_spare(home: Path, drive: DriveName, id: VideoId) -> Sizes {
  stock = expected_stock(id) else return Map()
  var found = drives.sizes(home, drive, id)
  in_use = database.state().videos.read(id, video => drives.files_in_use(video.layout)) else Set()
  found.retain((name, _) => not in_use.has((drive, name)) and stock.can_spare(name))
  found
}

// Reads the video, and removes the leftovers on this drive that prove to be spare, but for those
// that are about to be `reused`. It fails if one of the video's `working` drives has gone
// meanwhile.
pub fn clear(home: Path, drive: DriveName, id: VideoId, reused: Sizes, working: Set<DriveName>) {
  var unwanted = seeming_spare(home, drive, id)
  unwanted.retain((name, size) => not (reused.get(name) is some(new_size) and new_size >= size))
  if unwanted.is_empty() { return }

  stock = take_stock(home, id, working) else return

  // A video that reads back whole has just been tidied.
  for name in drives.sizes(home, drive, id).keys() {
    if unwanted.has(name) and stock.can_spare(name) {
      drives.remove_file(home, drive, id, name, stock.held_by)
    }
  }
}

// There's none for a video that's neither stored nor waiting. Its files may be from a lost catalog.
fn expected_stock(id: VideoId) -> Stock? {
  if complete_upload(id) is some(upload) { return in_inbox(upload) }
  working = database.state().working_drives()
  database.state().videos.read(id, video => Stock { at_hand: video.layout.pieces_at_hand(working) })
}

// What this finds wrong goes in the catalog, so that it isn't expected again.
fn take_stock(home: Path, id: VideoId, working: Set<DriveName>) -> Stock? {
  if complete_upload(id) is some(upload) {
    _ = inbox.checksums(home, id, upload) catch inbox.Spoiled(_) {
      inbox.start_over(id, upload)
      return none
    }

    return in_inbox(upload)
  }

  var layout = copy database.state().video(id).layout
  layout.mark_damage(checks.check_video(home, id), working)
  Stock {
    at_hand: layout.pieces_at_hand(working),
    held_by: layout.drives().intersection(working).keys(),
  }
}

fn complete_upload(id: VideoId) -> Upload? {
  upload = try database.state().uploads.get(id)
  if upload.is_complete() { upload } else { none }
}

fn in_inbox(upload: Upload) -> Stock {
  Stock { at_hand: List.filled(upload.shape.piece_count(), true) }
}
