// Keeps the records on the drives in step with the catalog. A video's record is on every drive that
// has one of its pieces, so it outlasts any loss that the pieces do.
import ./catalog { database }
import ./drives
import ./names { DriveName, VideoId }
import ./record { DriveRecord, VideoRecord }
import ./video { Video }

const drive_file = "drive"  // A video's file is named by its id.

// ## Drives

pub fn read_drive(home: Path, drive: DriveName) -> DriveRecord? {
  DriveRecord.decode(try drives.read_record(home, drive, drive_file), drive)
}

fn drive_record(drive: DriveName) -> DriveRecord {
  DriveRecord { name: drive, capacity: database.state().capacity(drive) }
}

// Writes a drive's own record, unless it's right already. A fault is only logged, since the keeper
// tries again.
pub fn mend_drive(home: Path, drive: DriveName) {
  wanted = drive_record(drive)
  if read_drive(home, drive) == wanted { return }
  drives.write_record(home, drive, drive_file, wanted.encode()) catch drives.DriveFault(fault) {
    Log.line("couldn't write a record: {fault}")
  }
}

// ## Videos

pub fn read_video(home: Path, drive: DriveName, id: VideoId) -> VideoRecord? {
  VideoRecord.decode(try drives.read_record(home, drive, id), id)
}

// Damage isn't recorded, since a recovered video is read back anyway.
fn video_record(id: VideoId, video: Video) -> VideoRecord {
  state = database.state()
  VideoRecord {
    id,
    video: Video { ..video, layout: video.layout.unmarked() },
    capacities: Map.of(video.layout.drives().keys(), drive => (drive, state.capacity(drive))),
  }
}

// Records a new layout on each of its drives, and returns its edition.
pub fn publish(home: Path, id: VideoId, video: Video) -> Int {
  // The catalog may be new, or from a backup, so the drives can know of later editions than it
  // does.
  seen = drives.in_sight(home).filter_map(drive => read_video(home, drive, id)?.video.edition)
  edition = catalog.change((state, now) => state.issue_edition(id, seen.max() else 0, now))

  file = video_record(id, Video { ..video, edition }).encode()
  for drive in video.layout.drives() { drives.write_record(home, drive, id, file) }
  edition
}
