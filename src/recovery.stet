// The admin's RECOVER, which brings the catalog up to date from the records on the drives.
import tasks
import server/saved_state
import ./catalog { Drive, DriveStatus, database }
import ./checks
import ./keeper
import ./names { DriveName, VideoId }
import ./removals
import ./search { Findings }

// A change to the catalog has to be small, and each takes a sync. So videos go in batches, which
// are weighed in pieces.
const batch_weight = 65_536
const video_weight = 30

pub type Outcome =
  | found
  | uploading  // It was left, since it has an open upload.
  | unknown    // It was left, since it has no good record.

pub type Report = Map<VideoId, Outcome>

pub fn recover(home: Path) -> Report {
  // **It writes and removes nothing, on the drives or in the inbox.**
  claim never uses files except [files.read, saved_state.Store]
  claim never uses removals.remove

  keeper.in_turn(() => recover_alone(home))
}

fn recover_alone(home: Path) -> Report {
  // A drive may have been plugged in just now.
  for drive in database.state().drives.all().keys() { checks.probe_drive(home, drive) }

  findings = search.look(home)
  var report = Report()
  for id in findings.unknown {
    if database.state().progress(id) is none { report[id] = :unknown }
  }

  // The moves go first, since they free room that the other videos may be using.
  news = compare(home, findings)
  var wanted = List<VideoId>()
  for id in news.moved + news.added {
    if database.state().uploads.has(id) { report[id] = :uploading } else { wanted.push(id) }
  }

  // This is the first change, so if there are too many drives, nothing has changed.
  returning = drives_for(findings, wanted)
  earlier = catalog.change((state, _) => {
    state.recover_drives(returning)
    for id in news.rivals { state.note_rival(id, findings.newest[id].video.edition) }
    state.drives.all().to_map()
  })

  for batch in batches(findings, wanted) {
    videos = batch.map(id => (copy id, copy findings.newest[id].video))
    taken = catalog.change((state, _) => state.recover_videos(videos, earlier))

    // A phone may have begun to upload one since they were chosen.
    for id in batch {
      report[id] = if taken.has(id) { :found } else { :uploading }
    }
  }

  report
}

// The videos whose newest records differ from the catalog.
type News {
  moved: List<VideoId> = [],
  added: List<VideoId> = [],
  rivals: List<VideoId> = [],  // Their records are newer, but aren't to be followed.
}

fn compare(home: Path, findings: Findings) -> News {
  var news = News {}
  for id, found in findings.newest {
    if not tasks.yield_now() { fail NoAnswer {} }
    match database.state().videos.get(id) {
      none => news.added.push(id)
      some(stored) => if findings.shows_a_move(home, found.value, stored) {
        news.moved.push(id)
      } else if found.video.edition > stored.edition {
        news.rivals.push(id)
      }
    }
  }

  news
}

// The drives that are there, and those that these videos need.
fn drives_for(findings: Findings, wanted: [VideoId]) -> Map<DriveName, Drive> {
  var names = copy findings.present
  for id in wanted { names.extend(findings.newest[id].capacities.keys()) }

  var found = Map<DriveName, Drive>()
  for name in names {
    capacity = findings.capacity(name) else continue
    status: DriveStatus = if findings.present.has(name) { :working } else { :missing }
    found[name] = Drive { capacity, status }
  }

  found
}

fn batches(findings: Findings, ids: [VideoId]) -> List<List<VideoId>> {
  var all = List<List<VideoId>>(), room = 0
  for id in ids {
    if room <= 0 {
      all.push([])
      room = batch_weight
    }

    all[all.size - 1].push(id)
    room -= video_weight + findings.newest[id].video.checksums.size
  }

  all
}
