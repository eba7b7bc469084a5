// Finds out what a drive's folders really hold, whatever the catalog says.
import io
import ./catalog { database }
import ./drives { DriveFault }
import ./labels
import ./names { DriveName, VideoId }
import ./piece_files
import ./tallies { Stamp, Tallies }

// Some of a video's files on one drive, by name.
pub type Sizes = Map<Text, Int>

// Every file that a video has on a drive, whether or not the catalog knows of it.
pub fn sizes(home: Path, drive: DriveName, id: VideoId) -> Sizes {
  Tallies.forget(drive, id)  // A file can be cut short with no change to its folder's time.
  found = drives.list(drive, piece_files.folder_of(home, drive, id))
    .filter(entry => entry.stat.kind is not :folder)
  Map.of(found, entry => (entry.name, entry.stat.size))
}

// The bytes in each video's folder on a drive.
pub fn holdings(home: Path, drive: DriveName) -> Map<VideoId, Int> {
  now = Stamp { time: Clock.monotonic(), wakeups: database.state().wakeups }
  if not Tallies.is_listed(drive, now) {
    Tallies.note_listing(drive, video_folders(home, drive), now)
  }

  for id in Tallies.uncounted(drive) {
    Tallies.note(drive, id, sizes(home, drive, id).values().sum())
  }

  Tallies.totals(drive)
}

pub fn video_folders(home: Path, drive: DriveName) -> Map<VideoId, io.Stat> {
  entries = drives.list(drive, "{home}/drives/{drive}")

  // A drive that has been unplugged looks empty.
  if not labels.has_label(home, drive) { fail DriveFault { drive, cause: "it isn't working" } }

  Map.of_pairs(entries.filter_map(entry => (try VideoId.of(entry.name), entry.stat)))
}
