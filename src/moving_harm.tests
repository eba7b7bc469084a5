// Looks for harm from MOVE, through faults, races and crashes.
import tasks
import server/scenarios {
  kill, power_loss, read_file_bytes, remove_file, set_disk_fault, start, wait, write_file,
}
import ./judge { holds, never_overfilled, outlasts_any_drive }
import ./samples { v, w, x }
import ./scene {
  ask, begin, copied, cut_off_anywhere, download, drive_rows, exchange, files_on, found, id_of,
  is_safe, left, lose_disk, manage, move, moved, on_drive, piece_of, put, record_of, recover,
  remove_folder, upload, with_drives,
}

with scenarios

// Stores v and x on drives a and b, and adds a drive c that has just the room for them.
fn with_two_videos(scene: fn()) {
  with_drives([43, 43], () => {
    for video in [v, x] { upload("ann", video) }
    manage(["ADD c 43"])
    scene()
  })
}

// How far the move of v from a to c has got.
type Phase = copying | removing

fn Phase.wait_for(self) {
  while if self is :copying { holds("c") == 0 } else { holds("a") == 43 } { _ = tasks.sleep(1ms) }
}

fn move_with(phase: Phase, mishap: concurrent fn()) -> List<Text> {
  tasks.all(
    () => move("a", "c"),
    () => {
      phase.wait_for()
      mishap()
    },
  ).0
}

fn take_out(drive: Str, is_unplugged: Bool) {
  if is_unplugged {
    remove_file("data/drives/{drive}/label.txt")
  } else {
    expect ask("admin", "FAIL {drive}") == "OK"
  }
}

// ## Drives that go

test "if the new drive goes before a video is saved there, every video is left as it was" {
  is_unplugged = each(true, false)
  with_two_videos(() => {
    expect move_with(:copying, () => take_out("c", is_unplugged))
      == [left(v, "not_working"), left(x, "not_working"), "OK 0"]
    expect drive_rows()[0] == "a working 43 43"
    for video in [v, x] {
      expect outlasts_any_drive(["a", "b"], video) and is_safe("ann", video)
    }
  })
}

test "if the new drive goes afterward, the video is COPIED, and rebuilt on the old one" {
  is_unplugged = each(true, false)
  with_two_videos(() => {
    expect move_with(:removing, () => take_out("c", is_unplugged))
      == [copied(v), left(x, "not_working"), "OK 1"]
    expect download("bo", v) == v
    wait(8s)
    expect drive_rows()[0] == "a working 43 43"
    for video in [v, x] {
      expect outlasts_any_drive(["a", "b"], video) and is_safe("ann", video)
    }
  })
}

test "if one of a video's drives goes as it's copied, it's left to be rebuilt" {
  (drive, is_unplugged) = each(("a", true), ("a", false), ("b", false))
  with_two_videos(() => {
    reply = move_with(:copying, () => take_out(drive, is_unplugged))
    expect reply.size == 3
      and reply[0].starts_with(left(v, ""))
      and reply[1].starts_with(left(x, ""))
      and reply[2] == "OK 0"
    wait(8s)
    for video in [v, x] {
      expect download("bo", video) == video and is_safe("ann", video)
    }
  })
}

test "if a third drive goes as the old pieces are removed, they all still go" {
  with_two_videos(() => {
    expect move_with(:removing, () => take_out("b", true))[0] == moved(v)
    expect files_on("a", v) == [] and download("bo", v) == v
  })
}

test "a video is COPIED if the old drive goes as its pieces are removed" {
  with_two_videos(() => {
    expect move_with(:removing, () => take_out("a", true))
      == [copied(v), left(x, "not_working"), "OK 1"]
    expect not files_on("a", v).is_empty() and is_safe("ann", v)
  })
}

test "a drive that hangs as it's measured is given nothing, and the MOVE is answered" {
  with_two_videos(() => {
    write_file(on_drive("c", v, "00000.data"), "")
    set_disk_fault(:stalled("data/drives/c/{id_of(v)}"))
    expect move("a", "c") == [left(v, "fault"), left(x, "fault"), "OK 0"] and holds("a") == 43
  })
}

// ## Races

test "downloads are right at every moment, even as both of a video's drives are moved" {
  set_time_limit(120s)
  with_two_videos(() => {
    manage(["ADD d 43"])
    (first, second, _) = tasks.all(
      () => move("a", "c", "admin/1"),
      () => move("b", "d", "admin/2"),
      () => tasks.map_index(30, at => {
        _ = tasks.sleep(3ms * at)
        while holds("a") + holds("b") > 0 {
          expect exchange("bo/{at}", "GET {id_of(v)} {at % 10}\n") == "OK 4\n{piece_of(v, at % 10)}"
        }
      }),
    )

    expect first == [moved(v), moved(x), "OK 2"] and second == first
    for video in [v, x] {
      expect outlasts_any_drive(["c", "d"], video) and is_safe("ann", video)
    }
  })
}

test "two MOVEs of one drive at once move each video once" {
  set_time_limit(120s)
  with_two_videos(() => {
    manage(["ADD d 43"])
    replies = simulate(only: [], () => tasks.map(["c", "d"], to => move("a", to, "admin/{to}")))
    expect replies.flat_map(reply => copy reply[..reply.size - 1]).sorted() == [moved(v), moved(x)]
    expect holds("a") == 0 and holds("c") + holds("d") == 43
  })
}

test "an upload is stored between the videos of a MOVE, and they don't get the same room" {
  with_drives([83, 87], () => never_overfilled([83, 87, 83], () => {
    for video in [v, x, w] { upload("ann", video) }
    manage(["ADD c 83"])
    _ = begin("bo", "bath")
    (reply, _) = tasks.all(
      () => move("a", "c"),
      () => {
        Phase.copying.wait_for()
        put("bo", "bath", 0)
      },
    )

    expect reply == [moved(v), moved(x), left(w, "full"), "OK 2"] and is_safe("bo", "bath")
  }))
}

// ## Crashes

const clip = "first steps"

// Stores the clip on drives a, b and c, and adds a drive d that has just the room for a's pieces.
fn with_clip(scene: fn()) {
  with_drives([8, 8, 4], () => {
    upload("ann", clip)
    manage(["ADD d 7"])
    scene()
  })
}

fn expect_to_finish() {
  is_unmoved = drive_rows()[0] == "a working 8 7"
  expect move("a", "d") == if is_unmoved { [moved(clip), "OK 1"] } else { ["OK 0"] }
  expect files_on("a", clip) == [] and outlasts_any_drive(["b", "c", "d"], clip)
  expect drive_rows() == ["a working 8 0", "b working 8 7", "c working 4 4", "d working 7 7"]
}

type Loss = power | disk | disk_and(drive: Text)

test "wherever a move is cut off, the video is kept, and another MOVE finishes the job" {
  set_time_limit(120s)
  loss: Loss = each(:power, :disk, :disk_and("a"), :disk_and("b"), :disk_and("d"))
  with_clip(() => {
    cut_off_anywhere(
      () => { _ = move("a", "d") },
      step: 5ms,
      until: 250ms,
      is_over: () => read_file_bytes(record_of("a", clip)) is none,
      crash: () => if loss is :power {
        power_loss()
        start([])
      } else {
        lose_disk(() => if loss is :disk_and(drive) { remove_folder(drive) })
        expect ask("admin", "RECOVER") == "{found(clip)}\nOK 1"
      },
    )

    if loss is not :disk_and(_) { expect_to_finish() }
    expect download("bo", clip) == clip
  })
}

test "whatever fails during a move, the video is kept, and another MOVE finishes the job" {
  set_time_limit(120s)
  with_clip(() => {
    simulate(() => { _ = move("a", "d") })
    expect download("bo", clip) == clip
    wait(61s)
    expect_to_finish()
    expect is_safe("ann", clip)
  })
}

test "the records of a move that was cut off are put right unasked, so its new drive isn't needed" {
  with_clip(() => {
    before = read_file_bytes(record_of("b", clip))
    _ = tasks.all(
      () => move("a", "d"),
      () => {
        while read_file_bytes(record_of("b", clip)) == before { _ = tasks.sleep(1ms) }
        kill()
      },
    )

    start([])
    wait(2s)
    expect drive_rows()[3] == "d working 7 0"
    lose_disk(() => {
      for drive in ["c", "d"] { remove_folder(drive) }
    })

    expect recover().last() == "OK 1" and download("bo", clip) == clip
  })
}
