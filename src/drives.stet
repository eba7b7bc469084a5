// What every kind of file on a drive has in common: how it's read, saved and listed, and what
// counts as the drive's fault. Each drive is a folder under drives/, which holds a label with the
// drive's name, a folder of records, and a folder of pieces for each video.
import io
import ./catalog { database }
import ./files
import ./names { DriveName }
import ./removals

const read_patience = 100ms  // It's short, since parity can stand in for the piece.

// A drive didn't take a piece, give it back, list it or remove it.
pub data DriveFault { drive: DriveName, cause: Text }

pub DriveFault is Shown {
  fn text(self) -> LogLine { "drive {@drive} is at fault: {@cause}" }
}

// Returns none if the file can't be read, or isn't this size.
pub fn read_exactly(path: Path, size: Size) -> List<u8>? {
  claim before files.read_exactly(from, expected, _) { from == path and expected == size }
  claim if succeeds {
    files.read_exactly returned result
      or (result is none and removals.is_pending(path) returned true)
      or (result is none and files.unless_hung<List<u8>?> failed io.Error { reason: :busy, .. })
  }

  // **So no reading counts on a piece that a late removal may take.**
  claim before files.read_exactly(_, _, _) { last removals.is_pending(path) returned false }

  read_unless_stuck(path, () => files.read_exactly(path, size, read_patience))
}

// The same, for a file that may be smaller.
pub fn read_at_most(path: Path, size: Size) -> List<u8>? {
  read_unless_stuck(path, () => files.read_at_most(path, size, read_patience))
}

// A file that hangs, or is still being removed, is one that can't be read.
fn read_unless_stuck(path: Path, read: concurrent fn() -> List<u8>? fails io.Error) -> List<u8>? {
  if removals.is_pending(path) { return none }
  files.unless_hung(path, read) catch io.Error { reason: :busy, .. } { none }
}

pub fn save(drive: DriveName, folder: Path, path: Path, bytes: [u8]) {
  if removals.is_pending(path) {
    fail DriveFault { drive, cause: "it's still removing a file" }
  }

  files.unless_hung(path, () => {
    io.make_folders(folder)
    io.save(path, bytes)
  }) catch e {
    if e.reason is :canceled { fail e }
    fail DriveFault { drive, cause: "{e}" }
  }
}

// The folders that may be read, which are those of working drives and those that the catalog
// doesn't know. They needn't have labels.
pub fn in_sight(home: Path) -> List<DriveName> {
  folders = io.list_names("{home}/drives") catch io.Error { reason: :missing, .. } { return [] }
  state = database.state()
  folders.filter_map(name => DriveName.of(name)).filter(drive => not state.is_out_of_use(drive))
}

// A folder that isn't there is empty.
pub fn list(drive: DriveName, folder: Path) -> List<io.Entry> {
  files.unless_hung(folder, () => io.list(folder)) catch e {
    match e.reason {
      :missing | :not_folder => []
      :canceled => fail e
      else => fail DriveFault { drive, cause: "{e}" }
    }
  }
}
