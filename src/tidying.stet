// Removes leftovers, which are a video's files that aren't part of its layout.
import io
import ./catalog { database }
import ./drives { DriveFault }
import ./files
import ./labels
import ./layout { Layout }
import ./measuring
import ./names { DriveName, VideoId }
import ./piece_files
import ./record_files
import ./removals
import ./tallies { Tallies }

// Removes all of a video's leftovers, such as a rebuild or a crash leaves behind.
// Call it only when the whole layout has just read back right, and has its records.
pub fn remove_leftovers(home: Path, id: VideoId, layout: Layout) {
  // **It spares every file in use,** and every other video's.
  claim never uses files except [files.read]
  claim never uses removals.remove except [remove_file, remove_empty_folder, remove_record]
  claim before remove_record(_, drive, of_video) {
    of_video == id and every group in layout.groups {
      every piece in group.pieces { piece.drive != drive }
    }
  }

  claim before remove_file(_, drive, of_video, name, _) {
    of_video == id and every group in layout.groups {
      every slot, piece in group.pieces {
        piece.drive != drive or piece_files.file_name(group, slot) != name
      }
    }
  }

  in_use = piece_files.files_in_use(layout)
  held_by = layout.holders()
  for drive in database.state().working_drives() {
    {
      tidy_folder(home, drive, id, in_use, held_by)
      if not held_by.has(drive) { remove_record(home, drive, id) }
    } catch e {
      Log.line("couldn't tidy drive {drive}: {e}")
    }
  }
}

// Removes the files that a video had on `from`, now that its layout has none there, and fails
// unless they've all gone. Unlike `remove_leftovers`, it needs only the drives that their bytes are
// `held_by`, which have just read back right.
pub fn remove_moved(
  home: Path,
  id: VideoId,
  was: Layout,
  now: Layout,
  from: DriveName,
  held_by: [DriveName],
) {
  // **It spares every file in use.**
  proved require now.is_off(from)

  claim never uses files except [files.read]
  claim never uses removals.remove except [remove_file]
  claim before remove_file(_, drive, of_video, _, holders) {
    drive == from and of_video == id and holders == held_by
  }

  old_files = piece_files.files_in_use(was)
  stop_if_gone(home, from)
  for name in measuring.sizes(home, from, id).keys() {
    if old_files.has((from, name)) { remove_file(home, from, id, name, held_by) }
  }

  stop_if_gone(home, from)  // A drive that has been unplugged looks empty.
}

fn tidy_folder(
  home: Path,
  drive: DriveName,
  id: VideoId,
  in_use: Set<(DriveName, Text)>,
  held_by: [DriveName],
) {
  folder = piece_files.folder_of(home, drive, id)
  names = files.unless_hung(
    folder,
    () => io.list_names(folder),
  ) catch io.Error { reason: :missing, .. } {
    return
  }

  // If the folder leads to some other drive, these are that drive's files, and may be in use.
  if not labels.has_label(home, drive) { return }

  for name in names {
    if not in_use.has((drive, name)) { remove_file(home, drive, id, name, held_by) }
  }

  if not names.any(name => in_use.has((drive, name))) { remove_empty_folder(home, drive, id) }
}

// A drive has gone since a video was read, so its leftovers may be needed after all.
pub data Gone { drive: DriveName }

pub Gone is Shown {
  fn text(self) -> LogLine { "drive {@drive} has gone" }
}

// This isn't a `DriveFault`, since another try without the drive wouldn't make the removal safe.
fn stop_if_gone(home: Path, drive: DriveName) {
  if not labels.is_present(home, drive) { fail Gone { drive } }
}

// Removes a leftover, so long as the drives that its video is `held_by` are all still there.
pub fn remove_file(home: Path, drive: DriveName, id: VideoId, name: Str, held_by: [DriveName]) {
  claim never uses files except [files.read]
  claim before removals.remove(path) { path == piece_files.path_of(home, drive, id, name) }
  claim before removals.remove(_) { last labels.has_label(home, drive) returned true }
  claim before removals.remove(_) {
    every holder in held_by {
      labels.has_label(home, holder) returned true
        and catalog.Catalog.is_working(_, holder) returned true
    }
  }

  for holder in held_by { stop_if_gone(home, holder) }
  stop_if_gone(home, drive)

  Tallies.forget(drive, id)
  removals.remove(piece_files.path_of(home, drive, id, name)) catch e {
    if e.reason is :canceled { fail e }
    fail DriveFault { drive, cause: "{e}" }
  }
}

// A removal refuses a folder that has anything in it.
fn remove_empty_folder(home: Path, drive: DriveName, id: VideoId) {
  removals.remove(piece_files.folder_of(home, drive, id))
}

fn remove_record(home: Path, drive: DriveName, id: VideoId) {
  claim before removals.remove(path) {
    path == record_files.record_path(home, drive, id)
      and last labels.has_label(home, drive) returned true
  }

  file = record_files.record_path(home, drive, id)
  if not files.unless_hung(file, () => io.exists(file)) { return }  // That saves a sync.
  stop_if_gone(home, drive)
  removals.remove(file)
}
