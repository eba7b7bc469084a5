// Keeps the records on the drives in step with the catalog. A video's record is on every drive that
// has one of its pieces, so it outlasts any loss that the pieces do.
import ./catalog { database }
import ./drives
import ./labels
import ./names { DriveName, VideoId }
import ./record { DriveRecord, VideoRecord }
import ./record_files
import ./video { Video }

const drive_file = "drive"  // A video's file is named by its id.

// ## Drives

pub fn read_drive(home: Path, drive: DriveName) -> DriveRecord? {
  DriveRecord.decode(try record_files.read_record(home, drive, drive_file), drive)
}

fn drive_record(drive: DriveName) -> DriveRecord {
  DriveRecord { name: drive, capacity: database.state().capacity(drive) }
}

// Writes a drive's own record, unless it's right already. A fault is only logged, since the keeper
// tries again.
pub fn mend_drive(home: Path, drive: DriveName) {
  wanted = drive_record(drive)
  if read_drive(home, drive) == wanted { return }
  _ = try_to_write(home, drive, drive_file, wanted.encode())
}

// ## Videos

pub fn read_video(home: Path, drive: DriveName, id: VideoId) -> VideoRecord? {
  VideoRecord.decode(try record_files.read_record(home, drive, id), id)
}

// Damage isn't recorded, since a recovered video is read back anyway.
fn video_record(id: VideoId, video: Video) -> VideoRecord {
  state = database.state()
  VideoRecord {
    id,
    video: Video { ..video, layout: video.layout.unmarked() },
    capacities: Map.of(video.layout.holders(), drive => (drive, state.capacity(drive))),
  }
}

// Records a new layout on each of its drives, and returns its edition.
pub fn publish(home: Path, id: VideoId, video: Video) -> Int {
  claim if succeeds {
    every group in video.layout.groups {
      every piece in group.pieces {
        record_files.write_record(home, piece.drive, id, _) returned _
      }
    }
  }

  // The catalog may be new, or from a backup, so the drives can know of later editions than it
  // does.
  seen = drives.in_sight(home).filter_map(drive => read_video(home, drive, id)?.video.edition)
  edition = catalog.change((state, now) => state.issue_edition(id, seen.max() else 0, now))

  file = video_record(id, Video { ..video, edition }).encode()
  holders = video.layout.holders()
  for at, drive in holders {
    invariant every done in holders[..at] {
      record_files.write_record(home, done, id, _) returned _
    }

    record_files.write_record(home, drive, id, file)
  }

  edition
}

// The edition that a stored video's records need, to win over any others. Returns none if they
// mustn't: the catalog is behind the drives, or a rival may be all that's left of the video.
fn edition_due(home: Path, id: VideoId, video: Video) -> Int? {
  known = database.state().last_edition(id)
  has_rival = known > video.edition
  if has_rival and database.state().health(id) == :lost { return none }

  var due = if has_rival or known == 0 { known + 1 } else { known }
  for drive in drives.in_sight(home) {
    found = read_video(home, drive, id) else continue
    if found.video.edition <= known or not labels.has_label(home, drive) { continue }
    if not found.video.is_like(video) { return none }
    due = max(due, found.video.edition)
  }

  due
}

// The record that a stored video's drives should have. Returns none if no edition is due.
fn record_due(home: Path, id: VideoId) -> VideoRecord? {
  video = database.state().stored_video(id)
  video_record(id, Video { ..video, edition: try edition_due(home, id, video) })
}

spec fn describes(recorded: Video, video: Video) -> Bool {
  recorded.title == video.title
    and recorded.edition == video.edition
    and recorded.checksums == video.checksums
    and recorded.layout.shape == video.layout.shape
    and recorded.layout.groups.size == video.layout.groups.size
    and every at, group in video.layout.groups { recorded.layout.groups[at].has_places_of(group) }
}

spec fn was_seen_recorded(home: Path, drive: DriveName, id: VideoId, video: Video) -> Bool {
  any read_video(in_home, on_drive, of_video) returned some(found) {
    in_home == home and on_drive == drive and of_video == id and describes(found.video, video)
  }
}

// Whether RECOVER would find the video as it is, with no catalog and without any one drive.
pub fn are_right(home: Path, id: VideoId, video: Video) -> Bool {
  // **Every drive that has a piece has the whole record,** and a group is on two drives at least.
  claim if succeeds and result {
    every group in video.layout.groups {
      every piece in group.pieces { was_seen_recorded(home, piece.drive, id, video) }
    }
  }

  if edition_due(home, id, video) != video.edition { return false }

  wanted = video_record(id, video)
  holders = video.layout.holders()
  for at, drive in holders {
    invariant every seen in holders[..at] { was_seen_recorded(home, seen, id, video) }

    if read_video(home, drive, id) != wanted { return false }
    if read_drive(home, drive) != drive_record(drive) { return false }
  }

  true
}

// Writes a stored video's record on each of its working drives that hasn't the right one. Unless
// this returns true, some other record may be the one that wins, so the video's leftovers must
// stay.
pub fn mend_video(home: Path, id: VideoId) -> Bool {
  wanted = record_due(home, id) else {
    Log.line("the drives may know more of {id} than the catalog does, so send RECOVER")
    return false
  }

  var is_mended = true
  for drive in wanted.video.layout.holders() {
    if not database.state().is_working(drive) or read_video(home, drive, id) == wanted { continue }
    if not try_to_write(home, drive, id, wanted.encode()) { is_mended = false }
  }

  edition = wanted.video.edition
  if is_mended and edition != database.state().read_stored(id, video => video.edition) {
    catalog.change((state, _) => state.set_edition(id, edition))
  }

  is_mended
}

// Has one drive's own record lead to the catalog's layout, for when `mend_video` can't have them
// all do so. If this returns true, that record wins for as long as the drive lasts, so no other
// record needs the leftovers there.
pub fn mend_video_on(home: Path, drive: DriveName, id: VideoId) -> Bool {
  wanted = record_due(home, id) else return false
  try_to_write(home, drive, id, wanted.encode())
}

fn try_to_write(home: Path, drive: DriveName, name: Str, file: [u8]) -> Bool {
  record_files.write_record(home, drive, name, file) catch drives.DriveFault(fault) {
    Log.line("couldn't write a record: {fault}")
    return false
  }

  true
}
