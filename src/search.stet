// Looks through the drives for RECOVER. It changes nothing, and reads a video's pieces only to
// choose between two of its layouts.
import ./drives { DriveFault }
import ./files
import ./labels
import ./measuring
import ./names { Capacity, DriveName, VideoId }
import ./piece_files
import ./reading
import ./record { VideoRecord }
import ./record_files
import ./recording
import ./verdict { Account }
import ./video { Video }

pub type Findings {
  pub readonly present: Set<DriveName>,  // the drives that have their labels, and haven't failed
  pub readonly unknown: Set<VideoId> = Set(),  // These have pieces, and no good record.

  // Together they're as large as a catalog. Being frozen, they aren't held to a connection's
  // memory.
  pub readonly newest: Map<VideoId, Frozen<VideoRecord>> = Map(),
  own_capacities: Map<DriveName, Capacity> = Map(),
  mentions: Map<DriveName, Mention> = Map(),
}

// What the newest video's record that names a drive says of it.
type Mention { edition: Int, capacity: Capacity }

pub fn Findings.capacity(self, drive: DriveName) -> Capacity? {
  @own_capacities.get(drive) else @mentions.get(drive)?.capacity
}

pub fn look(home: Path) -> Findings {
  present = drives.in_sight(home).filter(drive => labels.has_label(home, drive))
  var findings = Findings { present: Set.of(present) }
  var searched = List<DriveName>()
  for drive in present {
    findings.read_records(home, drive) catch DriveFault(fault) {
      Log.line("couldn't look for records: {fault}")
      continue
    }

    searched.push(drive)
  }

  for drive in searched {
    findings.find_unknown(home, drive) catch DriveFault(fault) {
      Log.line("couldn't look for pieces: {fault}")
    }
  }

  findings
}

fn Findings.read_records(edit self, home: Path, drive: DriveName) {
  if recording.read_drive(home, drive) is some(own) { @own_capacities[drive] = own.capacity }

  for id in record_files.recorded_videos(home, drive) {
    began = Clock.monotonic()
    if recording.read_video(home, drive, id) is some(found) { @add(home, found) }
    if Clock.monotonic() - began >= files.hang_limit {
      fail DriveFault { drive, cause: "it hangs" }
    }
  }
}

fn Findings.add(edit self, home: Path, take found: VideoRecord) {
  edition = found.video.edition
  for drive, capacity in found.capacities {
    if @mentions.get(drive) is some(other) and other.edition >= edition { continue }
    @mentions[drive] = Mention { edition, capacity }
  }

  if @newest.get(found.id) is some(other) and not @prefers(home, found, other.video) { return }
  @newest.put(copy found.id, Frozen.of(found))
}

fn Findings.prefers(self, home: Path, found: VideoRecord, other: Video) -> Bool {
  if found.video.edition != other.edition { return found.video.edition > other.edition }
  @shows_a_move(home, found, other)
}

// Whether a record has its video somewhere else than `stored` does, and should be followed.
pub fn Findings.shows_a_move(self, home: Path, found: VideoRecord, stored: Video) -> Bool {
  if found.video.edition < stored.edition or found.video.is_like(stored) { return false }

  readable = reading.downloadable(home, found.id, found.video, @answering(home, found))
  recorded = Account.of(found.video, readable)

  // The other layout needn't be read if it would lose even with every piece.
  recorded.replaces(Account.of(stored, List.filled(stored.checksums.size, true)))
    or recorded.replaces(Account.of(stored, reading.downloadable(home, found.id, stored, @present)))
}

// The drives that are there, and can list the video's folder. One that hangs would hang at every
// piece.
fn Findings.answering(self, home: Path, found: VideoRecord) -> Set<DriveName> {
  var listed = Set<DriveName>()
  for drive in found.video.layout.drives().intersection(@present) {
    _ = measuring.sizes(home, drive, found.id) catch DriveFault(fault) {
      Log.line("couldn't look for pieces: {fault}")
      continue
    }

    listed.add(drive)
  }

  listed
}

fn Findings.find_unknown(edit self, home: Path, drive: DriveName) {
  for id in measuring.video_folders(home, drive).keys() {
    if @newest.has(id) or @unknown.has(id) { continue }
    if measuring.sizes(home, drive, id).any((name, _) => piece_files.is_piece(name)) {
      @unknown.add(id)
    }
  }
}
