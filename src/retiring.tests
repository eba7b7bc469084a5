// README.md's steps for retiring a drive, and the videos that have to be laid out afresh for them.
import tasks
import server/scenarios
import ./backups { copy_of }
import ./judge { holds, outlasts_any_drive }
import ./lost_disk { v, w }
import ./moving { left, moved }
import ./scene { ask, drive_rows, footage, is_safe, manage, move, upload, with_drives }

with scenarios

test "a video that was uploaded while a drive was being retired is moved off it too" {
  with_drives([1000, 1000], () => {
    upload("ann", v)
    manage(["ADD c 1000"])
    expect move("a", "c") == [moved(v), "OK 1"]
    upload("ann", w)
    expect move("a", "c") == [moved(w), "OK 1"] and holds("a") == 0
    expect drive_rows() == ["a working 1000 0", "b working 1000 80", "c working 1000 80"]
    expect ask("admin", "FAIL a") == "OK" and is_safe("ann", v) and is_safe("ann", w)
  })
}

test "a video is left as it was if the other drives haven't the room" {
  with_drives([20, 40, 20], () => {
    upload("ann", v)
    before = copy_of("data/drives")
    expect move("a", "b") == [left(v, "same_group"), "OK 0"]
    expect copy_of("data/drives") == before and is_safe("ann", v)
  })
}

// ## Any uploads, at any time

type ClipSize = Int where 1 <= it <= 18
type OtherCount = Int where 1 <= it <= 3
type Timing = before_adding | before_moving | while_moving | after_moving

// Retires drive a as README.md says, onto a drive named new. Every drive has room to spare.
fn expect_to_retire(others: Int, uploads: [(ClipSize, Timing)]) {
  clips = List.filled_by(uploads.size, at => footage(uploads[at].0, seed: at))
  kept = List.filled_by(others, at => "{Char(u8('b' + at))}") + ["new"]
  with_drives(List.filled(1 + others, 200), () => {
    upload("ann", v)
    upload_those(:before_adding, uploads, clips)
    manage(["ADD new 200"])
    upload_those(:before_moving, uploads, clips)
    (first, _) =
      tasks.all(() => move("a", "new"), () => upload_those(:while_moving, uploads, clips))
    upload_those(:after_moving, uploads, clips)
    second = move("a", "new")

    expect (first + second).all(row => row.starts_with("MOVED ") or row.starts_with("OK "))
    expect drive_rows()[0] == "a working 200 0" and holds("a") == 0
    expect ask("admin", "FAIL a") == "OK"
    for video in clips + [v] {
      expect is_safe("ann", video) and outlasts_any_drive(kept, video)
    }

    for drive in kept {
      expect drive_rows().has("{drive} working 200 {holds(drive)}")
    }
  })
}

fn upload_those(now: Timing, uploads: [(ClipSize, Timing)], clips: [Text]) {
  for at, (_, timing) in uploads {
    if timing == now { upload("ann", clips[at]) }
  }
}

test "whenever a phone uploads, the steps empty the old drive and leave every video safe" {
  set_time_limit(120s)
  expect_to_retire(each(1..=3), [(each(3, 5, 18), each(Timing.all))])
}

test "the steps do so for any mix of uploads" (
  others: OtherCount,
  uploads: [(ClipSize, Timing); 3],
) {
  set_time_limit(120s)
  expect_to_retire(others, uploads)
}
