// Decides which of a video's leftovers can go when their room is needed. One can if every piece
// that it's made from is at hand without it. Any other may be a last copy.
import server/saved_state
import ./catalog { Upload, database }
import ./checks
import ./inbox
import ./layout { Group, Layout, Spot }
import ./measuring { Sizes }
import ./names { DriveName, VideoId }
import ./piece_files
import ./recording
import ./shape { Shape }
import ./tidying

// What there is of a video, apart from its leftovers.
data Stock {
  shape: Shape,
  at_hand: List<Bool>,            // for each data piece
  held_by: List<DriveName> = [],  // the drives that have them, if the inbox doesn't
}

// Returns none for a file that could be made from any of the pieces, such as half of a save, or one
// from a lost catalog that had another piece size.
fn Stock.pieces_in(self, name: Str, size: Int) -> (Int, Int)? {
  (first, end) = try piece_files.pieces_in(name, @at_hand.size)
  if size == @shape.size_of(first) { (first, end) } else { none }
}

fn Stock.can_spare(self, name: Str, size: Int) -> Bool {
  claim result == every index, is_at_hand in @at_hand {
    is_at_hand or (@pieces_in(name, size) is some((from, to)) and not (from <= index < to))
  }

  (first, end) = @pieces_in(name, size) else (0, @at_hand.size)
  not @at_hand[first..end].has(false)
}

// The leftovers that can go if the catalog is right. This reads no piece, so a job that has to wait
// can ask every minute.
pub fn seeming_spare(home: Path, drive: DriveName, id: VideoId) -> Sizes {
  // None of them is a file that the catalog names.
  claim if succeeds and not result.is_empty() {
    last saved_state.Database<catalog.Catalog>.state(_) returned state
      and if state.videos.row(id) is some(video) {
        every group in video.layout.groups {
          every slot, piece in group.pieces {
            piece.drive != drive or not result.has(piece_files.file_name(group, slot))
          }
        }
      }
  }

  stock = expected_stock(id) else return Map()
  var found = measuring.sizes(home, drive, id)
  in_use =
    database.state().videos.read(id, video => piece_files.files_in_use(video.layout)) else Set()
  found.retain((name, size) => not in_use.has((drive, name)) and stock.can_spare(name, size))
  found
}

// Reads the video, and removes the leftovers on this drive that prove to be spare, but for those
// that are about to be `reused`. It fails if one of the video's `working` drives has gone
// meanwhile.
pub fn clear(home: Path, drive: DriveName, id: VideoId, reused: Sizes, working: Set<DriveName>) {
  // **Making room never removes what may be a last copy.**
  claim before remove_spare(_, from, of_video, chosen, trusted) {
    from == drive
      and of_video == id
      and last take_stock(home, drive, id, _) returned some(stock)
      and trusted == stock
      and last seeming_spare(home, drive, id) returned spare
      and every name, _ in chosen { spare.has(name) }
  }

  var unwanted = seeming_spare(home, drive, id)
  unwanted.retain((name, size) => not (reused.get(name) is some(new_size) and new_size >= size))
  if unwanted.is_empty() { return }

  stock = take_stock(home, drive, id, working) else return
  remove_spare(home, drive, id, unwanted, stock)
}

fn remove_spare(home: Path, drive: DriveName, id: VideoId, unwanted: Sizes, stock: Stock) {
  claim before tidying.remove_file(_, from, of_video, name, held_by) {
    from == drive
      and of_video == id
      and unwanted.has(name)
      and stock.can_spare(name, unwanted[name])
      and held_by == stock.held_by
  }

  // A video that reads back whole has just been tidied.
  for name in measuring.sizes(home, drive, id).keys() {
    if unwanted.has(name) and stock.can_spare(name, unwanted[name]) {
      tidying.remove_file(home, drive, id, name, stock.held_by)
    }
  }
}

// There's none for a video that's neither stored nor waiting. Its files may be from a lost catalog.
fn expected_stock(id: VideoId) -> Stock? {
  if complete_upload(id) is some(upload) { return in_inbox(upload) }
  working = database.state().working_drives()
  database.state().videos.read(id, video => Stock {
    shape: video.layout.shape,
    at_hand: video.layout.pieces_at_hand(working),
  })
}

// Whether each piece that's said to be at hand was read, or else all the rest of its group was.
spec fn Stock.is_borne_out(self, layout: Layout, damage: [Spot]) -> Bool {
  every at, group in layout.groups {
    every slot in 0..group.pieces.size - 1 {
      if @at_hand.get(group.first + slot) == true and not @has_read(group, at, slot, damage) {
        every other in 0..group.pieces.size { other == slot or @has_read(group, at, other, damage) }
      }
    }
  }
}

spec fn Stock.has_read(self, group: Group, at: Size, slot: Size, damage: [Spot]) -> Bool {
  group.pieces.get(slot) is some(piece)
    and @held_by.has(piece.drive)
    and not damage.has(Spot { group: at, slot })
}

// What this finds wrong goes in the catalog, so that it isn't expected again.
fn take_stock(home: Path, drive: DriveName, id: VideoId, working: Set<DriveName>) -> Stock? {
  // It goes by a reading, of the whole upload or else of the drives.
  claim if succeeds and result is some(stock) {
    inbox.checksums(home, id, _) returned _ or any checks.check_video(_, checked) returned damage {
      checked == id and any catalog.Catalog.video(_, asked) returned video {
        asked == id and stock.is_borne_out(video.layout, damage)
      }
    }
  }

  // The drives only count once the video's records lead to the pieces that were read, or the one
  // on the drive that's to be cleared does.
  claim if succeeds and result is not none {
    inbox.checksums(home, id, _) returned _
      or last recording.mend_video(home, id) returned true
      or last recording.mend_video_on(home, drive, id) returned true
  }

  claim before inbox.start_over(restarted, _) {
    inbox.checksums(_, restarted, _) failed inbox.Spoiled
  }

  if complete_upload(id) is some(upload) {
    _ = inbox.checksums(home, id, upload) catch inbox.Spoiled(_) {
      inbox.start_over(id, upload)
      return none
    }

    return in_inbox(upload)
  }

  video = database.state().video(id)
  damage = checks.check_video(home, id)
  if not (recording.mend_video(home, id) or recording.mend_video_on(home, drive, id)) {
    return none
  }

  on_drives(video.layout, damage, working)
}

fn on_drives(layout: Layout, damage: [Spot], working: Set<DriveName>) -> Stock {
  claim result.is_borne_out(layout, damage)

  var as_read = copy layout
  as_read.mark_damage(damage, working)
  stock = Stock {
    shape: layout.shape,
    at_hand: as_read.pieces_at_hand(working),
    held_by: layout.holders().filter(drive => working.has(drive)),
  }

  prove every group in layout.groups {
    every piece in group.pieces { stock.held_by.has(piece.drive) == working.has(piece.drive) }
  }

  prove every at, group in layout.groups {
    every slot in 0..group.pieces.size {
      as_read.groups[at].pieces[slot].is_usable(working) == stock.has_read(group, at, slot, damage)
    }
  }

  stock
}

fn complete_upload(id: VideoId) -> Upload? {
  upload = try database.state().uploads.get(id)
  if upload.is_complete() { upload } else { none }
}

fn in_inbox(upload: Upload) -> Stock {
  Stock { shape: upload.shape, at_hand: List.filled(upload.shape.piece_count(), true) }
}
