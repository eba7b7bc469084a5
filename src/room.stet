// Keeps each drive within its capacity. A plan goes by the catalog, but a drive's folder may also
// have leftovers from a rebuild, a crash or the time before it failed.
import ./catalog { database }
import ./drives { DriveFault, Sizes }
import ./leftovers
import ./names { DriveName, VideoId }
import ./planner { Rooms }

// The files that a job is going to write on each drive.
pub type Writes = Map<DriveName, Sizes>

// A drive has less room than a plan counted on.
pub data Crowded { drive: DriveName, room: Int }

// Sees that all of these files of a video fit beside what the drives really hold, or else fails.
pub fn make(home: Path, id: VideoId, writes: Writes, planned: Rooms) {
  working = database.state().working_drives()
  for drive, files in writes { make_on(home, drive, id, files, planned[drive], working) }
}

fn make_on(
  home: Path,
  drive: DriveName,
  id: VideoId,
  files: Sizes,
  planned: Int,
  working: Set<DriveName>,
) {
  var is_stuck = false
  loop {
    excess = shortfall(home, drive, id, files)
    if excess == 0 { return }

    spare = spare_bytes(home, drive, id)
    room = free_bytes(home, drive) + spare.values().sum()
    if room < planned { fail Crowded { drive, room } }

    // A plan sets no room aside for a missing piece that's put back in its place.
    if is_stuck { fail DriveFault { drive, cause: "leftovers have filled it" } }

    var freed = 0
    for owner in spare.keys() {
      if freed >= excess { break }
      before = drives.sizes(home, drive, owner).values().sum()
      leftovers.clear(home, drive, owner, if owner == id { files } else { Map() }, working)
      freed += before - drives.sizes(home, drive, owner).values().sum()
    }

    is_stuck = freed <= 0
  }
}

// How much each video seems able to give up on a drive, for the sake of video `id`.
fn spare_bytes(home: Path, drive: DriveName, id: VideoId) -> Map<VideoId, Int> {
  var spare = Map<VideoId, Int>()
  for owner, held in drives.holdings(home, drive) {
    // No other video can have the room that the catalog has given to this one.
    used =
      database.state().videos.read(owner, video => video.layout.usage().get(drive) else 0) else 0
    if owner != id and held <= used { continue }
    spare[owner] = leftovers.seeming_spare(home, drive, owner).values().sum()
  }

  spare
}

// How many bytes have to go before a drive can take these files.
fn shortfall(home: Path, drive: DriveName, id: VideoId, files: Sizes) -> Int {
  needed = growth(drives.sizes(home, drive, id), files)
  if needed == 0 { return 0 }
  max(needed - free_bytes(home, drive), 0)
}

// The most that a folder can grow by as these files are written, in any order. A file that replaces
// another takes that one's room.
fn growth(present: Sizes, files: Sizes) -> Int {
  files.keys().sum(name => max(files[name] - (present.get(name) else 0), 0))
}

fn free_bytes(home: Path, drive: DriveName) -> Int {
  database.state().drive(drive).capacity - drives.holdings(home, drive).values().sum()
}
