// The background task that looks after the drives. It works out what to do from the catalog, so
// after a crash it simply starts again.
import tasks
import server/slots
import ./catalog { database }
import ./checks
import ./files
import ./inbox
import ./layout { Health }
import ./names { DriveName, VideoId }
import ./placing
import ./recording
import ./refusal { Refusal }
import ./removals

const probe_interval = 5s
const retry_interval = 1m  // how long until work that failed is tried again

// When to try something again. Each delay is twice the one before.
type Backoff { due: MonotonicTime, delay: Duration = retry_interval }

fn Backoff.after(self, now: MonotonicTime) -> Backoff {
  Backoff { due: now + @delay, delay: @delay * 2 }
}

// When to look again at each video that seems to be lost to damage, or whose records have a rival.
type Rechecks = Map<VideoId, Backoff>

// The probes have a task of their own, since one video can keep the other busy for minutes.
pub fn run(home: Path) {
  _ = tasks.all(() => keep_probing(home), () => keep_working(home), removals.run)
}

fn keep_probing(home: Path) {
  // Each probe that hangs keeps a thread until the drive answers, so they mustn't pile up.
  var hung = Map<DriveName, Backoff>()
  loop {
    for drive in database.state().drives.all().keys() {
      began = Clock.monotonic()
      next = hung.get(drive) else Backoff { due: began }
      if began < next.due and not database.state().is_working(drive) { continue }

      attempt("probe drive {drive}", () => checks.probe_drive(home, drive))
      now = Clock.monotonic()
      if now - began >= files.hang_limit {
        hung[drive] = next.after(now)
      } else {
        hung.swap_remove(drive)
      }
    }

    if tasks.sleep(probe_interval) is not :woke { return }
  }
}

fn keep_working(home: Path) {
  var rechecks = Rechecks()
  while tasks.may_wait() {
    seen = database.state().wakeups
    do_round(home, edit rechecks)
    record_old_videos(home, seen)

    // The patrol gets the time until there's other work.
    next_round = Clock.monotonic() + retry_interval
    attempt("patrol", () => {
      while database.state().wakeups == seen and Clock.monotonic() < next_round {
        if not in_turn(() => checks.patrol_step(home)) { break }
      }
    })

    attempt("wait for work", () => {
      news = database.watch(state => state.wakeups != seen)
      _ = news.key.wait_until(next_round - Clock.monotonic(), () => news.is_due())
    })
  }
}

// Rebuilds come before uploads, since a degraded video may be the only copy.
fn do_round(home: Path, edit rechecks: Rechecks) {
  working = database.state().working_drives()
  for drive in working {
    attempt("record drive {drive}", () => recording.mend_drive(home, drive))
  }

  for id in database.state().suspects.all().keys() {
    attempt_in_turn("check {id}", () => { _ = checks.check_video(home, id) })
  }

  for id in database.state().videos.all().keys() {
    if not tasks.yield_now() { return }
    match health_of(id) {
      // A move that was cut off may have left records that name a drive which looks unused.
      :protected if database.state().has_rival(id) => recheck(home, id, edit rechecks)
      :protected => rechecks.swap_remove(id)
      :degraded => attempt_in_turn("rebuild {id}", () => placing.rebuild(home, id))

      // The read errors that made a video look lost may pass.
      :lost => if has_damage(id) { recheck(home, id, edit rechecks) }
    }
  }

  for (id, upload) in database.state().uploads.all().to_list() {
    if not upload.is_complete() { continue }

    // If a drive has come or gone, the next round starts at once, and its rebuilds get the room.
    if database.state().working_drives() != working { break }
    attempt_in_turn("store {id}", () => placing.store_upload(home, id, upload))
  }

  if database.state().uploads.all().values().any(upload => upload.is_abandoned(Clock.now())) {
    attempt(
      "drop abandoned uploads",
      () => catalog.change((state, now) => state.drop_abandoned(now)),
    )
  }

  attempt("sweep the inbox", () => inbox.sweep(home))
}

// Gives their records to videos from before there were any, until there's other work. That can't be
// left to the patrol, which may be a month away and take days.
fn record_old_videos(home: Path, wakeups: Int) {
  for id in database.state().never_recorded() {
    if database.state().wakeups != wakeups { return }
    attempt_in_turn("record {id}", () => { _ = recording.mend_video(home, id) })
  }
}

fn health_of(id: VideoId) -> Health {
  working = database.state().working_drives()
  database.state().read_stored(id, video => video.layout.health(working))
}

fn has_damage(id: VideoId) -> Bool {
  database.state().read_stored(id, video => video.layout.has_damage())
}

// Checks a video again, less and less often.
fn recheck(home: Path, id: VideoId, edit rechecks: Rechecks) {
  now = Clock.monotonic()
  next = rechecks.get(id) else Backoff { due: now }
  if now < next.due { return }
  rechecks[id] = next.after(now)
  attempt_in_turn("check {id}", () => { _ = checks.check_video(home, id) })
}

// One job's failure, or even its panic, doesn't hold up the others or take downloads down.
fn attempt<E: Shown + Copy>(what: LogLine, job: concurrent fn() fails E) {
  if tasks.is_canceled() { return }
  tasks.isolated(job) catch e {
    if not tasks.is_canceled() { Log.line("couldn't {what}: {e}") }
  }
}

fn attempt_in_turn<E: Shown + Copy>(what: LogLine, job: concurrent fn() fails E) {
  attempt(what, () => in_turn(job))
}

// The keeper's jobs, MOVE and RECOVER take turns, since each counts on the layouts and the room
// staying as it found them.
pub fn in_turn<R, E>(work: fn() -> R fails E) -> R {
  slots.run_when_free("layouts", () => 1, forever, work) else fail Refusal.busy
}
