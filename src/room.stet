// Keeps each drive within its capacity. A plan goes by the catalog, but a drive's folder may also
// have leftovers from a rebuild, a crash or the time before it failed.
import ./catalog { database }
import ./drives { DriveFault, Sizes }
import ./names { DriveName, VideoId }
import ./planner { Rooms }

// The files that a job is going to write on each drive.
pub type Writes = Map<DriveName, Sizes>

// A drive has less room than a plan counted on.
pub data Crowded { drive: DriveName, room: Int }

// Fails unless all of these files of a video fit beside what the drives really hold.
pub fn make(home: Path, id: VideoId, writes: Writes, planned: Rooms) {
  for drive, files in writes {
    if shortfall(home, drive, id, files) == 0 { continue }
    room = free_bytes(home, drive)
    if room < planned[drive] { fail Crowded { drive, room } }
    fail DriveFault { drive, cause: "it has no room for the pieces that it has lost" }
  }
}

// How many bytes have to go before a drive can take these files.
fn shortfall(home: Path, drive: DriveName, id: VideoId, files: Sizes) -> Int {
  needed = growth(drives.sizes(home, drive, id), files)
  if needed == 0 { return 0 }
  max(needed - free_bytes(home, drive), 0)
}

// The most that a folder can grow by as these files are written, in any order. A file that replaces
// another takes that one's room.
fn growth(present: Sizes, files: Sizes) -> Int {
  files.keys().sum(name => max(files[name] - (present.get(name) else 0), 0))
}

fn free_bytes(home: Path, drive: DriveName) -> Int {
  database.state().drive(drive).capacity - drives.holdings(home, drive).values().sum()
}
