// A drive's label, which shows that the drive is there, and that its folder leads to no other.
import io
import ./catalog { database }
import ./drives { DriveFault }
import ./files
import ./layout { Layout }
import ./names { DriveName }
import ./refusal { Refusal }

const max_label_size = 255  // No folder's name is longer.

// Makes a drive's folder and label. Whatever is already in the folder stays there.
pub fn prepare(home: Path, drive: DriveName) {
  // **Another drive's label is never replaced,** and nor is one that might be.
  claim before io.save(path, _, _) {
    io.read(path) called
      and (every io.read(_, _) failed e { e.reason is :missing | :too_large })
      and every io.read(_, _) returned label {
        every other: DriveName {
          if label == other.bytes { other == drive }
        }
      }
  }

  claim never uses files except [files.read, io.make_folders, io.save]

  path = label_path(home, drive)
  label = files.unless_hung(path, () => io.read(path, max_bytes: max_label_size)) catch e {
    if e.reason is :missing | :too_large { List<u8>() } else { fail e }
  }

  if drive_named_in(label) is some(named) and named != drive { fail Refusal.other_drive }
  files.unless_hung(path, () => {
    io.make_folders("{home}/drives/{drive}")
    io.save(path, drive)
  })
}

fn drive_named_in(label: [u8]) -> DriveName? { DriveName.of(try label.utf8()) }

fn label_path(home: Path, drive: DriveName) -> Path { "{home}/drives/{drive}/label.txt" }

// Without its label, the folder has been moved or wiped, or leads to some other drive.
pub fn has_label(home: Path, drive: DriveName) -> Bool {
  claim if succeeds and result {
    any io.read(path, _) returned label { path == label_path(home, drive) and label == drive.bytes }
  }

  label = drives.read_exactly(label_path(home, drive), drive.size) else return false
  label == drive.bytes
}

pub fn all_have_labels(home: Path, layout: Layout) -> Bool {
  claim if succeeds and not result { has_label returned false }
  claim if succeeds and result {
    every group in layout.groups {
      every piece in group.pieces { has_label(home, piece.drive) returned true }
    }
  }

  in_use = layout.holders()
  for at, drive in in_use {
    invariant every seen in in_use[..at] { has_label(home, seen) returned true }

    if not has_label(home, drive) { return false }
  }

  true
}

// Whether a drive is working, and has its label. The catalog alone can be a few seconds behind a
// drive that has been unplugged.
pub fn is_present(home: Path, drive: DriveName) -> Bool {
  database.state().is_working(drive) and has_label(home, drive)
}

pub fn check_present(home: Path, drive: DriveName) {
  if not is_present(home, drive) { fail DriveFault { drive, cause: "it isn't working" } }
}
