// The admin's DROP, which ends an upload that no phone is going to finish.
import tasks
import server/scenarios { power_loss, start, wait }
import ./scene {
  ask, begin, download, files_under, id_of, is_safe, manage, put, stage, upload, with_drives,
}

with scenarios

const video = "she took her first steps across the hall"  // ten pieces

fn drop(who: Str, clip: Str) -> Text { ask(who, "DROP {id_of(clip)}") }

test "the admin can undo a BEGIN that gave the wrong size" {
  with_drives([100, 100], () => {
    expect ask("bo", "BEGIN {id_of(video)} 100 clip.mov") == "OK 0 25 4"
    expect begin("ann", video) == "ERR size" and begin("ann", "bath") == "ERR full"
    expect drop("ann", video) == "ERR denied"
    expect drop("admin", video) == "OK" and begin("ann", "bath") == "OK 0 1 4"
    expect drop("admin", video) == "ERR missing"

    power_loss()
    start([])
    expect stage(video) == "missing" and begin("ann", video) == "OK 0 10 4"
    upload("ann", video)
    expect stage(video) == "protected"
  })
}

test "an upload that has all its pieces can't be dropped" {
  with_drives([40, 40], () => {
    _ = begin("ann", video)
    manage(["FAIL b"])
    upload("ann", video)
    expect stage(video) == "waiting" and drop("admin", video) == "ERR complete"

    manage(["REVIVE b"])
    expect stage(video) == "protected" and drop("admin", video) == "ERR complete"
    expect download("ann", video) == video
  })
}

test "dropping a lost video's second upload leaves the video" {
  with_drives([100, 100], () => {
    upload("ann", video, "v.mov")
    manage(["FAIL a", "FAIL b", "ADD c 100", "ADD d 100"])
    expect begin("ann", video) == "OK 0 10 4"
    for index in 0..3 { _ = put("ann", video, index) }
    expect drop("admin", video) == "OK"
    expect ask("ann", "STATUS {id_of(video)}") == "OK lost 40 10 v.mov"

    manage(["REVIVE a", "REVIVE b"])
    expect is_safe("ann", video) and download("ann", video) == video
  })
}

type Point =
  | unknown
  | begun
  | half_sent
  | waiting
  | protected
  | degraded
  | lost
  | half_resent
  | resent

// Takes "bathtime" that far, on drives a and b.
fn Point.reach(self) {
  clip = "bathtime"
  if self is :protected | :degraded | :lost | :half_resent | :resent { upload("ann", clip) }
  if self is :lost | :half_resent | :resent { manage(["FAIL a", "FAIL b", "ADD c 99", "ADD d 99"]) }
  if self is :begun | :half_sent | :waiting | :half_resent | :resent { _ = begin("ann", clip) }
  if self is :half_sent | :half_resent { expect put("ann", clip, 0) == "OK 1" }
  if self is :waiting | :degraded { manage(["FAIL b"]) }
  if self is :resent { manage(["FAIL d"]) }
  if self is :waiting | :resent { upload("ann", clip) }
}

fn on_the_drives() -> (Text, List<Text>) { (ask("ann", "DRIVES"), files_under("data/drives")) }

test "at every stage and from anyone, DROP ends one unfinished upload or changes nothing" {
  (point, who) = (each(Point.all), each("admin", "ann"))
  with_drives([99, 99], () => {
    expect begin("bo", "cake day") == "OK 0 2 4" and put("bo", "cake day", 0) == "OK 1"
    point.reach()
    (listed, inbox, stored) = (ask("ann", "LIST"), files_under("data/inbox"), on_the_drives())

    reply = drop(who, "bathtime")
    expect reply == match point {
      _ if who != "admin" => "ERR denied"
      :unknown => "ERR missing"
      :begun | :half_sent | :half_resent => "OK"
      else => "ERR complete"
    }

    wait(1s)
    expect files_under("data/inbox") == if reply == "OK" { ["data/inbox/1/0"] } else { inbox }
    power_loss()
    start([])
    expect on_the_drives() == stored and begin("bo", "cake day") == "OK 1 2 4"
    if reply == "OK" {
      expect stage("bathtime") == if point is :half_resent { "lost" } else { "missing" }
    } else {
      expect ask("ann", "LIST") == listed
    }
  })
}

test "of a DROP and a last piece that come together, just one succeeds" {
  set_time_limit(120s)
  lead = each(-2ms, 0ms, 1ms, 3ms, 10ms)  // how long the piece comes before the DROP
  with_drives([99, 99], () => {
    Point.half_sent.reach()
    replies = simulate(
      only: [],
      () => tasks.all(
        () => {
          _ = tasks.sleep(10ms)
          put("ann", "bathtime", 1)
        },
        () => {
          _ = tasks.sleep(10ms + lead)
          drop("admin", "bathtime")
        },
      ),
    )

    wait(1s)
    if replies.0 == "OK 2" {
      expect replies.1 == "ERR complete" and download("bo", "bathtime") == "bathtime"
    } else {
      expect replies == ("ERR missing", "OK") and stage("bathtime") == "missing"
    }

    expect files_under("data/inbox") == []
  })
}
