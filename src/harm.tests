// Looks for the harm that must never happen, through crashes and races.
import tasks
import server/scenarios { kill, power_loss, read_file_bytes, remove_file, start, wait, write_file }
import ./judge { can_rebuild, outlasts_any_drive }
import ./samples { footage }
import ./scene {
  ask, begin, cut_off_anywhere, download, drive_rows, files_on, found, id_of, is_safe, lose_disk,
  manage, on_drive, piece_count, piece_of, put, record_of, recover, remove_folder, rot, stage,
  upload, with_drives,
}

with scenarios

const abc: List<Text> = ["a", "b", "c"]
const video = "first steps"

test "the judge tells a protected video from one that's a piece short" {
  with_drives([100, 90, 80], () => {
    upload("ann", video)
    expect outlasts_any_drive(abc, video) and not outlasts_any_drive(["a", "b"], video)
    rot(on_drive("c", video, "00000-00001.parity"))
    expect can_rebuild(abc, video) and not outlasts_any_drive(abc, video)
  })
}

test "the judge misses no file of a long video" {
  film = footage(450)  // 113 pieces
  with_drives([300, 250, 200], () => {
    upload("ann", film)
    wait(30s)  // Each call of the simulated disk takes a little time.
    expect is_safe("ann", film) and outlasts_any_drive(abc, film)

    paths = abc.flat_map(drive => files_on(drive, film))
    expect paths.size >= 170
    for path in paths {
      rot(path)
      expect not outlasts_any_drive(abc, film)
      rot(path)  // That puts it back.
    }
  })
}

// ## Crashes and bad disks

test "whatever fails as a video is stored, no confirmed piece is asked for again" {
  set_time_limit(120s)
  with_drives([100, 90, 80], () => {
    _ = begin("ann", video)
    for index in 0..2 { _ = put("ann", video, index) }
    reply = simulate(() => {
      confirmation = put("ann", video, 2)
      wait(1s)
      confirmation
    })

    wait(61s)
    progress = begin("ann", video)
    expect progress == "OK 3 3 4" or (progress == "OK 2 3 4" and reply != "OK 3")
    upload("ann", video)
    expect is_safe("ann", video)

    power_loss()
    start([])
    expect outlasts_any_drive(abc, video) and download("bo", video) == video
  })
}

test "whatever fails during a rebuild, the video is kept and gets its protection back" {
  set_time_limit(120s)

  // With the fourth drive it's patched, and without it it's regrouped.
  has_spare = each(true, false)
  with_drives([100, 90, 80], () => {
    upload("ann", video)
    if has_spare { _ = ask("admin", "ADD d 70") }
    simulate(() => {
      _ = ask("admin", "FAIL b")
      wait(1s)
    })

    expect ask("admin", "FAIL b") == "OK"
    expect download("bo", video) == video
    wait(61s)
    expect is_safe("ann", video)

    power_loss()
    expect outlasts_any_drive(["a", "c", "d"], video)
  })
}

test "whatever fails as an old drive comes back and is tidied, the video stays protected" {
  set_time_limit(120s)
  with_drives([100, 90, 80], () => {
    upload("ann", video)
    _ = ask("admin", "FAIL b")
    wait(1s)
    expect not files_on("b", video).is_empty()
    simulate(() => {
      _ = ask("admin", "REVIVE b")
      wait(1s)
    })

    power_loss()
    expect outlasts_any_drive(abc, video)
    start([])
    wait(61s)
    expect is_safe("ann", video) and download("bo", video) == video
  })
}

test "wherever a rebuild is cut off, the video can be recovered from the good drives" {
  set_time_limit(120s)
  (has_spare, is_b_gone) = (each(true, false), each(true, false))
  with_drives([100, 90, 80], () => {
    upload("ann", video)
    if has_spare { manage(["ADD d 70"]) }
    cut_off_anywhere(
      () => { _ = ask("admin", "FAIL b") },
      step: 6ms,
      until: 360ms,
      is_over: () => stage(video) == "protected",
      crash: () => lose_disk(() => if is_b_gone { remove_folder("b") }),
    )

    expect recover() == [found(video), "OK 1"]
    expect download("bo", video) == video and stage(video) == "protected"
  })
}

test "the record of a rebuild that was given up doesn't win, once the video is called safe" {
  with_drives([8, 8, 4], () => {
    upload("ann", video)
    manage(["ADD d 8"])
    remove_file("data/drives/a/label.txt")
    while read_file_bytes(record_of("d", video)) is none { _ = tasks.sleep(2ms) }
    kill()

    // Now a is back, and d is out of reach.
    write_file("data/drives/a/label.txt", "a")
    remove_file("data/drives/d/label.txt")
    start([])
    wait(2s)
    expect is_safe("ann", video) and drive_rows()[3] == "d missing 8 0"

    lose_disk(() => {
      write_file("data/drives/d/label.txt", "d")
      for path in files_on("d", video) { remove_file(path) }
      remove_folder("b")
    })

    expect recover().last() == "OK 1" and download("bo", video) == video
  })
}

test "whatever fails during RECOVER, repeating it finishes the job" {
  set_time_limit(120s)
  with_drives([100, 90], () => {
    upload("ann", "bath")
    before = (ask("ann", "LIST"), drive_rows())
    lose_disk(() => {})
    simulate(() => { _ = ask("admin", "RECOVER") })

    _ = recover()
    expect (ask("ann", "LIST"), drive_rows()) == before and download("bo", "bath") == "bath"
    expect recover() == ["OK 0"]
  })
}

// ## Races

test "two RECOVERs, a BEGIN and an upload at once find each video once, and harm none" {
  set_time_limit(120s)
  lag = each(0ms, 10ms, 20ms, 40ms, 80ms)
  with_drives([100, 90, 80], () => {
    for clip in [video, "bath"] { upload("ann", clip) }
    lose_disk(() => {})
    manage(["ADD a 100", "ADD b 90"])
    _ = begin("bo", "cake")
    (replies, begun, _) = simulate(
      only: [],
      () => tasks.all(
        () => tasks.map_index(2, at => ask("admin/{at}", "RECOVER")).join("\n"),
        () => {
          _ = tasks.sleep(lag)
          begin("ann", video)
        },
        () => put("bo", "cake", 0),
      ),
    )

    expect replies.count(found("bath")) == 1
    expect (begun, replies.count(found(video))) is ("OK 0 3 4", 0) | ("OK 3 3 4", 1)
    for clip in [video, "bath", "cake"] {
      upload("ann", clip)
      expect is_safe("ann", clip) and outlasts_any_drive(abc, clip)
    }
  })
}

test "downloads are right while a video is being regrouped" {
  with_drives([100, 90, 80], () => {
    upload("ann", video)
    simulate(only: [], () => {
      _ = tasks.all(
        () => ask("admin", "FAIL a"),
        () => tasks.map_index(4, at => {
          wait(20ms * at)
          expect download("bo/{at}", video) == video
        }),
      )
    })
  })
}

test "uploads, a rebuild and a new drive at once leave every video protected" {
  set_time_limit(120s)
  with_drives([100, 90, 80], () => {
    upload("ann", video)
    simulate(only: [], () => {
      _ = tasks.all(
        () => upload("ann", "bathtime"),
        () => upload("bo", "birthday cake"),
        () => ask("admin/1", "FAIL b"),
        () => ask("admin/2", "ADD d 70"),
      )
    })

    wait(61s)
    expect is_safe("ann", video) and is_safe("ann", "bathtime") and is_safe("bo", "birthday cake")
    for clip in [video, "bathtime", "birthday cake"] {
      expect outlasts_any_drive(["a", "c", "d"], clip)
    }
  })
}

test "two phones that upload at once don't get the same room" {
  with_drives([11, 11], () => {
    replies =
      simulate(only: [], () => tasks.map(["ann", "bo"], phone => begin(phone, "{phone}'s clip")))
    expect replies.sorted() == ["ERR full", "OK 0 3 4"]
  })
}
