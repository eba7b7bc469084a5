// Keeps each drive within its capacity. A plan goes by the catalog, but a drive's folder may also
// have leftovers from a rebuild, a crash or the time before it failed.
import ./catalog { database }
import ./drives { DriveFault }
import ./leftovers
import ./measuring { Sizes }
import ./names { DriveName, VideoId }
import ./planner { Rooms }

// A file that a job is going to write.
pub data Write { drive: DriveName, name: Text, size: Size }

// A drive has less room than a plan counted on.
pub data Crowded { drive: DriveName, room: Int }

pub Crowded is Shown {
  fn text(self) -> LogLine { "leftovers on drive {@drive} leave it {@room} bytes of room" }
}

// Whether a drive was measured, and either had room for these files or wouldn't grow by them.
spec fn was_seen_to_fit(home: Path, drive: DriveName, id: VideoId, files: [Write]) -> Bool {
  any measuring.sizes(in_home, measured, of_video) returned present {
    in_home == home
      and measured == drive
      and of_video == id
      and (exact_growth(present, files) == 0
        or was_seen_with_room(drive, exact_growth(present, files)))
  }
}

spec fn was_seen_with_room(drive: DriveName, bytes: Int) -> Bool {
  any measuring.holdings(_, measured) returned held {
    measured == drive and any catalog.Catalog.capacity(_, asked) returned capacity {
      asked == drive and held.values().sum() + bytes <= capacity
    }
  }
}

// Each file ends up, at most, as the larger of what's there and what's written.
spec fn exact_growth(present: Sizes, files: [Write]) -> Int {
  files.sum(file => max(file.size, present.get(file.name) else 0) - (present.get(file.name) else 0))
}

// Sees that all of these files of a video fit beside what the drives really hold, or else fails.
pub fn make(home: Path, id: VideoId, writes: [Write], planned: Rooms) {
  // **No drive is given more than it can hold,** counting every piece in its folder.
  claim if succeeds {
    every file in writes {
      was_seen_to_fit(home, file.drive, id, bound_for(writes, file.drive))
    }
  }

  working = database.state().working_drives()
  targets = Set.of(writes.map(file => file.drive)).keys()
  for at, drive in targets {
    invariant every done in targets[..at] {
      was_seen_to_fit(home, done, id, bound_for(writes, done))
    }

    make_on(home, drive, id, bound_for(writes, drive), planned[drive], working)
  }
}

fn bound_for(writes: [Write], drive: DriveName) -> List<Write> {
  writes.filter(file => file.drive == drive)
}

fn make_on(
  home: Path,
  drive: DriveName,
  id: VideoId,
  files: [Write],
  planned: Int,
  working: Set<DriveName>,
) {
  claim if succeeds { was_seen_to_fit(home, drive, id, files) }

  var is_stuck = false
  loop {
    excess = shortfall(home, drive, id, files)
    if excess == 0 { return }

    spare = spare_bytes(home, drive, id)
    room = free_bytes(home, drive) + spare.values().sum()
    if room < planned { fail Crowded { drive, room } }

    // A plan sets no room aside for a missing piece that's put back in its place.
    if is_stuck { fail DriveFault { drive, cause: "leftovers have filled it" } }

    var freed = 0
    for owner in spare.keys() {
      if freed >= excess { break }
      freed += clear(home, drive, owner, if owner == id { files } else { [] }, working)
    }

    is_stuck = freed <= 0
  }
}

// Removes a video's spare leftovers, and returns how many bytes that freed.
fn clear(
  home: Path,
  drive: DriveName,
  id: VideoId,
  reused: [Write],
  working: Set<DriveName>,
) -> Int {
  before = measuring.sizes(home, drive, id).values().sum()
  leftovers.clear(home, drive, id, Map.of(reused, file => (file.name, Int(file.size))), working)
  before - measuring.sizes(home, drive, id).values().sum()
}

// How much each video seems able to give up on a drive, for the sake of video `id`.
fn spare_bytes(home: Path, drive: DriveName, id: VideoId) -> Map<VideoId, Int> {
  var spare = Map<VideoId, Int>()
  for owner, held in measuring.holdings(home, drive) {
    // No other video can have the room that the catalog has given to this one.
    used =
      database.state().videos.read(owner, video => video.layout.usage().get(drive) else 0) else 0
    if owner != id and held <= used { continue }
    spare[owner] = leftovers.seeming_spare(home, drive, owner).values().sum()
  }

  spare
}

// How many bytes have to go before a drive can take these files.
fn shortfall(home: Path, drive: DriveName, id: VideoId, files: [Write]) -> Int {
  needed = growth(measuring.sizes(home, drive, id), files)
  if needed == 0 { return 0 }
  max(needed - free_bytes(home, drive), 0)
}

// The most that a folder can grow by as these files are written, in any order. A file that replaces
// another takes that one's room.
fn growth(present: Sizes, files: [Write]) -> Int {
  files.sum(file => max(file.size - (present.get(file.name) else 0), 0))
}

fn free_bytes(home: Path, drive: DriveName) -> Int {
  database.state().capacity(drive) - measuring.holdings(home, drive).values().sum()
}
