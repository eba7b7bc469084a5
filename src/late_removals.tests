// A removal can take effect long after the server has stopped waiting for it.
import sim
import system { At }
import tasks
import server/scenarios { read_file, remove_file, wait, write_file }
import ./judge { outlasts_any_drive }
import ./main as server
import ./samples { v }
import ./scene {
  ask, copied, download, drive_rows, files_under, id_of, is_safe, manage, move, server_settings,
  stage, upload,
}

with scenarios

// A scene's own faults hold up every call on a file but its removal, so this stands in for them.
// While there's a file data/slow, removals on the drive that it names are held. Each that nobody
// waits for is noted under data/abandoned.
type SlowRemovals {}

SlowRemovals is Fs {
  forward read, write, list, list_with_stat, stat_path, prefetch, mkdir, mkdir_above, rename

  // A job begins with this. Taking a moment lets `remove` tell a caller's time limit from its own.
  fn begin(self) -> Fs.begin {
    _ = tasks.sleep(1us)
    Fs.begin()
  }

  fn remove(self, at: At) -> Fs.remove {
    path = held_path(at) else return Fs.remove(at)
    if tasks.deadline_left() < 30s {
      _ = Fs.write("data/abandoned/{id_of(path)}", path)
      _ = tasks.sleep(forever)
      return :timed_out
    }

    tasks.uncanceled(forever, () => {
      while held_path(at) is not none { _ = tasks.sleep(1s) }
      Fs.remove(at)
    })
  }
}

fn held_path(at: At) -> Text? {
  path = match at {
    :path(whole) | :in_parent(_, whole) => "{whole}"
    :below(_, _) => return none
  }

  :ok(drive) = Fs.read(:path("data/slow"), 99) else return none
  if path.starts_with("data/drives/{drive.utf8_lossy()}/") { path } else { none }
}

fn main() -> u8 {
  with Fs = SlowRemovals {} { server.main() }
}

fn hold_removals(drive: Str) {
  write_file("data/slow", drive)
  write_file("data/abandoned/none", "none")
}

fn let_removals_through() {
  remove_file("data/slow")
  for note in files_under("data/abandoned") {
    remove_file(read_file(note) else panic("it was listed"))
    remove_file(note)
  }

  wait(2s)
}

// Stores v on drives a and b, and adds a drive c. Each has just the room for it.
fn with_video(scene: fn()) {
  sim.set_max_delay(0ms)  // SlowRemovals would take a delay for a caller's time limit.
  scenarios.run(main, settings: server_settings().map(setting => setting[..]), () => {
    manage(["ADD a 40", "ADD b 40"])
    upload("ann", v)
    manage(["ADD c 40"])
    scene()
  })
}

test "a video whose old pieces are slow to go is COPIED, and loses nothing when they do" {
  with_video(() => {
    hold_removals("a")
    reply = move("a", "c")
    rows = drive_rows()
    let_removals_through()
    expect ask("admin", "FAIL b") == "OK" and download("bo", v) == v
    expect reply == [copied(v), "OK 1"]
    expect rows == ["a working 40 0", "b working 40 40", "c working 40 40"]
  })
}

// ## Any job, while removals are held

type Drive = a | b | c
type Job = move(from: Drive, to: Drive) | fail_drive(Drive) | revive(Drive)

fn Job.run(self) {
  match self {
    :move(from, to) => _ = move(from.name, to.name)
    :fail_drive(drive) => manage(["FAIL {drive.name}"])
    :revive(drive) => manage(["REVIVE {drive.name}"])
  }

  wait(65s)
}

fn expect_no_harm(slow: Drive, jobs: [Job]) {
  with_video(() => {
    hold_removals(slow.name)
    for job in jobs { job.run() }

    // The removals take no piece or record that the video is using.
    (was_whole, was_safe) = (download("bo", v) == v, is_safe("ann", v))
    let_removals_through()
    if was_safe {
      expect is_safe("ann", v) and outlasts_any_drive(["a", "b", "c"], v)
    }

    if was_whole { expect download("bo", v) == v }

    // Once they're over, the drive is as good as any other.
    wait(61s)
    if was_whole and drive_rows().count(row => row.contains(" working ")) >= 2 {
      expect stage(v) == "protected"
    }
  })
}

test "whatever takes a video off a slow drive and whatever would bring it back, it loses nothing" {
  set_time_limit(120s)
  away: List<Job> = each([:move(:a, :c)], [:fail_drive(:a), :revive(:a)])
  back: Job = each(:move(:b, :a), :move(:c, :a), :fail_drive(:b), :fail_drive(:c))
  expect_no_harm(:a, away + [back])
}

test "no run of jobs lets a late removal take a piece that's in use" (slow: Drive, jobs: [Job; 5]) {
  set_time_limit(120s)
  expect_no_harm(slow, jobs)
}
