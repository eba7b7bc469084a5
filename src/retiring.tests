// README.md's steps for retiring a drive, and the videos that have to be laid out afresh for them.
import tasks
import server/scenarios { power_loss, read_file_bytes, set_disk_fault, start, wait, write_file }
import ./judge { holds, never_overfilled, outlasts_any_drive }
import ./samples { ClipSize, footage, v, w }
import ./scene {
  ask, copied, copy_of, cut_off_anywhere, download, drive_name, drive_rows, files_on, found,
  is_safe, left, lose_disk, make_read_only, manage, move, moved, on_drive, record_of, recover,
  remove_folder, rot, stage, upload, with_drives,
}

with scenarios

test "a video that was uploaded while a drive was being retired is moved off it too" {
  with_drives([1000, 1000], () => {
    upload("ann", v)
    manage(["ADD c 1000"])
    expect move("a", "c") == [moved(v), "OK 1"]
    upload("ann", w)
    expect move("a", "c") == [moved(w), "OK 1"] and holds("a") == 0
    expect drive_rows() == ["a working 1000 0", "b working 1000 80", "c working 1000 80"]
    expect ask("admin", "FAIL a") == "OK" and is_safe("ann", v) and is_safe("ann", w)
  })
}

test "a video is left as it was if the other drives haven't the room" {
  with_drives([20, 40, 20], () => {
    upload("ann", v)
    before = copy_of("data/drives")
    expect move("a", "b") == [left(v, "same_group"), "OK 0"]
    expect copy_of("data/drives") == before and is_safe("ann", v)
  })
}

test "the room has to be there beside the old layout, and beside leftovers that must stay" {
  (capacity, has_leftover) = each((60, false), (59, false), (60, true))
  with_drives([60, 60, capacity], () => never_overfilled([60, 60, capacity], () => {
    upload("ann", v)
    if has_leftover { write_file(on_drive("c", "bath", "00000.data"), "bath") }
    before = copy_of("data/drives")
    if capacity == 60 and not has_leftover {
      expect move("a", "b") == [moved(v), "OK 1"] and ["a", "b", "c"].map(holds) == [0, 40, 40]
    } else {
      expect move("a", "b") == [left(v, "same_group"), "OK 0"] and copy_of("data/drives") == before
      manage(["ADD d 20"])
      expect move("a", "d") == [moved(v), "OK 1"]
    }
  }))
}

test "a fresh layout goes round a read-only drive, and the old one may be read-only or rotten" {
  (drive, has_spare, row) =
    each(("a", false, copied(v)), ("c", true, moved(v)), ("c", false, left(v, "fault")))
  with_drives([100, 100, 100], () => {
    upload("ann", v)
    if has_spare { manage(["ADD d 100"]) }
    if row != left(v, "fault") { rot(files_on("a", v)[2]) }
    make_read_only(drive)
    before = copy_of("data/drives")
    expect move("a", "b")[0] == row and is_safe("ann", v)
    if row == left(v, "fault") {
      expect copy_of("data/drives") == before
    } else {
      expect ask("admin", "FAIL a") == "OK" and is_safe("ann", v)
    }
  })
}

test "a video that has no room to be laid out afresh is left unread" {
  with_drives([20, 40, 20], () => {
    upload("ann", v)
    rot(files_on("c", v)[0])
    expect move("a", "b") == [left(v, "same_group"), "OK 0"] and stage(v) == "protected"
  })
}

test "a fresh layout goes by the drives that there are once the video has been read" {
  is_replaced = each(true, false)
  with_drives([40, 80], () => {
    upload("ann", v)
    manage(["ADD c 40"])
    set_disk_fault(:stalled(files_on("a", v)[9]))
    (reply, _) = tasks.all(
      () => move("a", "b"),
      () => {
        _ = tasks.sleep(1s)
        manage(["FAIL c"])
        if is_replaced { manage(["ADD d 40"]) }
        set_disk_fault(:ok)
      },
    )

    expect reply == if is_replaced { [moved(v), "OK 1"] } else { [left(v, "same_group"), "OK 0"] }
  })
}

// ## Harm

const clip = "first steps"

test "a video is protected and downloads at every moment that it's being laid out afresh" {
  set_time_limit(120s)
  with_drives([20, 20, 20], () => {
    upload("ann", clip)
    (reply, _) = tasks.all(
      () => move("a", "b"),
      () => tasks.map_index(20, at => {
        _ = tasks.sleep(5ms * at)
        while holds("a") > 0 {
          expect download("bo/{at}", clip) == clip
          expect ask("bo/{at}", "LIST").contains(" protected ")
        }
      }),
    )

    expect reply == [moved(clip), "OK 1"]
  })
}

test "wherever that's cut off, the video is kept, and another MOVE finishes the job" {
  set_time_limit(120s)
  gone: Text? = each(none, "a", "b", "c")
  with_drives([20, 20, 20], () => {
    upload("ann", clip)
    cut_off_anywhere(
      () => { _ = move("a", "b") },
      step: 8ms,
      until: 400ms,
      is_over: () => read_file_bytes(record_of("a", clip)) is none,
      crash: () => if gone is some(drive) {
        lose_disk(() => remove_folder(drive))
        expect recover() == [found(clip), "OK 1"]
      } else {
        power_loss()
        start([])
      },
    )

    expect download("bo", clip) == clip
    if gone is none {
      expect move("a", "b").last() is some("OK 0" | "OK 1") and holds("a") == 0
      expect outlasts_any_drive(["b", "c"], clip) and is_safe("ann", clip)
    }
  })
}

// ## Any uploads, at any time

type OtherCount = Int where 1 <= it <= 3
type Timing = before_adding | before_moving | while_moving | after_moving

// Retires drive a as README.md says, onto a drive named new. Every drive has room to spare.
fn expect_to_retire(others: Int, uploads: [(ClipSize, Timing)]) {
  clips = List.filled_by(uploads.size, at => footage(uploads[at].0, seed: at))
  kept = List.filled_by(others, at => drive_name(1 + at)) + ["new"]
  with_drives(List.filled(1 + others, 200), () => {
    upload("ann", v)
    upload_those(:before_adding, uploads, clips)
    manage(["ADD new 200"])
    upload_those(:before_moving, uploads, clips)
    (first, _) =
      tasks.all(() => move("a", "new"), () => upload_those(:while_moving, uploads, clips))
    upload_those(:after_moving, uploads, clips)
    second = move("a", "new")

    expect (first + second).all(row => row.starts_with("MOVED ") or row.starts_with("OK "))
    expect drive_rows()[0] == "a working 200 0" and holds("a") == 0
    expect ask("admin", "FAIL a") == "OK"
    for video in clips + [v] {
      expect is_safe("ann", video) and outlasts_any_drive(kept, video)
    }

    for drive in kept {
      expect drive_rows().has("{drive} working 200 {holds(drive)}")
    }
  })
}

fn upload_those(now: Timing, uploads: [(ClipSize, Timing)], clips: [Text]) {
  for at, (_, timing) in uploads {
    if timing == now { upload("ann", clips[at]) }
  }
}

test "whenever a phone uploads, the steps empty the old drive and leave every video safe" {
  set_time_limit(120s)
  expect_to_retire(each(1..=3), [(each(3, 5, 18), each(Timing.all))])
}

test "the steps do so for any mix of uploads" (
  others: OtherCount,
  uploads: [(ClipSize, Timing); 3],
) {
  set_time_limit(120s)
  expect_to_retire(others, uploads)
}
