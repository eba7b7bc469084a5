// The files that hold a drive's records. src/record.stet says what's in them.
import io
import ./catalog { database }
import ./drives
import ./labels
import ./names { DriveName, VideoId }
import ./record
import ./removals

fn records_folder(home: Path, drive: DriveName) -> Path { "{home}/drives/{drive}/records" }

pub fn record_path(home: Path, drive: DriveName, name: Str) -> Path {
  "{home}/drives/{drive}/records/{name}"
}

pub fn recorded_videos(home: Path, drive: DriveName) -> List<VideoId> {
  drives.list(drive, records_folder(home, drive)).filter_map(entry => VideoId.of(entry.name))
}

// Returns none if the record can't be read. Its bytes haven't been checked.
pub fn read_record(home: Path, drive: DriveName, name: Str) -> List<u8>? {
  if database.state().is_out_of_use(drive) { return none }
  drives.read_at_most(record_path(home, drive, name), record.max_size)
}

// The record is on disk when this returns.
pub fn write_record(home: Path, drive: DriveName, name: Str, file: [u8]) {
  claim never uses files except [files.read, io.make_folders, io.save]
  claim before io.save(path, saved, durable) {
    path == record_path(home, drive, name)
      and saved == file
      and durable
      and last catalog.Catalog.is_working(_, drive) returned true
      and last labels.has_label(home, drive) returned true
      and last removals.is_pending(path) returned false
  }

  claim if succeeds { io.save returned _ }

  labels.check_present(home, drive)
  drives.save(drive, records_folder(home, drive), record_path(home, drive, name), file)
}
