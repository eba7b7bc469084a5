// Looks for the harm that must never happen, through crashes and races.
import tasks
import server/scenarios { power_loss, read_file_bytes, remove_file, start, wait }
import ./judge { can_rebuild, outlasts_any_drive }
import ./scene {
  ask, begin, download, files_on, footage, is_safe, on_drive, piece_count, piece_of, put, rot,
  upload, with_drives,
}

with scenarios

const abc: List<Text> = ["a", "b", "c"]
const video = "first steps"

test "the judge tells a protected video from one that's a piece short" {
  with_drives([100, 90, 80], () => {
    upload("ann", video)
    expect outlasts_any_drive(abc, video) and not outlasts_any_drive(["a", "b"], video)
    rot(on_drive("c", video, "00000-00001.parity"))
    expect can_rebuild(abc, video) and not outlasts_any_drive(abc, video)
  })
}

test "the judge misses no file of a long video" {
  film = footage(450)  // 113 pieces
  with_drives([300, 250, 200], () => {
    upload("ann", film)
    wait(30s)  // Each call of the simulated disk takes a little time.
    expect is_safe("ann", film) and outlasts_any_drive(abc, film)

    paths = abc.flat_map(drive => files_on(drive, film))
    expect paths.size >= 170
    for path in paths {
      rot(path)
      expect not outlasts_any_drive(abc, film)
      rot(path)  // That puts it back.
    }
  })
}

// ## Crashes and bad disks

test "whatever fails as a video is stored, no confirmed piece is asked for again" {
  set_time_limit(120s)
  with_drives([100, 90, 80], () => {
    _ = begin("ann", video)
    for index in 0..2 { _ = put("ann", video, index) }
    reply = simulate(() => {
      confirmation = put("ann", video, 2)
      wait(1s)
      confirmation
    })

    wait(61s)
    progress = begin("ann", video)
    expect progress == "OK 3 3 4" or (progress == "OK 2 3 4" and reply != "OK 3")
    upload("ann", video)
    expect is_safe("ann", video)

    power_loss()
    start([])
    expect outlasts_any_drive(abc, video) and download("bo", video) == video
  })
}

test "whatever fails during a rebuild, the video is kept and gets its protection back" {
  set_time_limit(120s)

  // With the fourth drive it's patched, and without it it's regrouped.
  has_spare = each(true, false)
  with_drives([100, 90, 80], () => {
    upload("ann", video)
    if has_spare { _ = ask("admin", "ADD d 70") }
    simulate(() => {
      _ = ask("admin", "FAIL b")
      wait(1s)
    })

    expect ask("admin", "FAIL b") == "OK"
    expect download("bo", video) == video
    wait(61s)
    expect is_safe("ann", video)

    power_loss()
    expect outlasts_any_drive(["a", "c", "d"], video)
  })
}

test "whatever fails as an old drive comes back and is tidied, the video stays protected" {
  set_time_limit(120s)
  with_drives([100, 90, 80], () => {
    upload("ann", video)
    _ = ask("admin", "FAIL b")
    wait(1s)
    expect not files_on("b", video).is_empty()
    simulate(() => {
      _ = ask("admin", "REVIVE b")
      wait(1s)
    })

    power_loss()
    expect outlasts_any_drive(abc, video)
    start([])
    wait(61s)
    expect is_safe("ann", video) and download("bo", video) == video
  })
}

// ## Races

test "downloads are right while a video is being regrouped" {
  with_drives([100, 90, 80], () => {
    upload("ann", video)
    simulate(only: [], () => {
      _ = tasks.all(
        () => ask("admin", "FAIL a"),
        () => tasks.map_index(4, at => {
          wait(20ms * at)
          expect download("bo/{at}", video) == video
        }),
      )
    })
  })
}

test "uploads, a rebuild and a new drive at once leave every video protected" {
  set_time_limit(120s)
  with_drives([100, 90, 80], () => {
    upload("ann", video)
    simulate(only: [], () => {
      _ = tasks.all(
        () => upload("ann", "bathtime"),
        () => upload("bo", "birthday cake"),
        () => ask("admin/1", "FAIL b"),
        () => ask("admin/2", "ADD d 70"),
      )
    })

    wait(61s)
    expect is_safe("ann", video) and is_safe("ann", "bathtime") and is_safe("bo", "birthday cake")
    for clip in [video, "bathtime", "birthday cake"] {
      expect outlasts_any_drive(["a", "c", "d"], clip)
    }
  })
}

test "two phones that upload at once don't get the same room" {
  with_drives([11, 11], () => {
    replies =
      simulate(only: [], () => tasks.map(["ann", "bo"], phone => begin(phone, "{phone}'s clip")))
    expect replies.sorted() == ["ERR full", "OK 0 3 4"]
  })
}
