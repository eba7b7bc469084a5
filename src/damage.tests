// Pieces that go bad on a drive that still works.
import server/scenarios {
  day, move_clock, read_file, read_file_bytes, remove_file, wait, write_file,
}
import ./scene { ask, download, files_on, is_safe, on_drive, rot, stage, upload, with_drives }

with scenarios

const video = "she took her first steps"  // three groups of two pieces and parity

test "a bad piece that's found by a request for space is mended, even on full drives" {
  with_drives([12, 12, 12], () => {
    upload("ann", video)
    path = files_on(each("a", "c"), video)[1]
    good = read_file_bytes(path)
    if each(true, false) { rot(path) } else { remove_file(path) }

    expect not is_safe("ann", video)
    wait(1s)
    expect read_file_bytes(path) == good and is_safe("ann", video)
  })
}

test "a bad piece that's found by a download is mended" {
  with_drives([12, 12, 12], () => {
    upload("ann", video)
    rot(on_drive("b", video, "00001.data"))
    expect download("bo", video) == video
    wait(1s)
    expect read_file(on_drive("b", video, "00001.data")) == "took"
  })
}

test "a rebuild that meets bad parity writes nothing wrong, and the old drive can still save the day" {
  with_drives([12, 12, 12], () => {
    upload("ann", video)
    rot(on_drive("c", video, "00002-00003.parity"))
    for request in ["FAIL a", "ADD new 12"] { expect ask("admin", request) == "OK" }
    wait(1s)
    expect stage(video) == "lost" and not is_safe("ann", video)
    expect read_file(on_drive("new", video, "00002.data")) is none

    expect ask("admin", "REVIVE a") == "OK"
    wait(1s)
    expect is_safe("ann", video) and download("ann", video) == video
    expect files_on("new", video) == []
  })
}

test "a rebuild also mends what it finds in other groups" {
  with_drives([16, 16, 4], () => {
    upload("ann", "first two, then one")
    rot(on_drive("b", "first two, then one", "00003-00003.parity"))
    for request in ["FAIL c", "ADD new 4"] { expect ask("admin", request) == "OK" }
    wait(1s)
    expect is_safe("ann", "first two, then one")
  })
}

test "a monthly patrol mends videos that nobody asks for, even if the clock was set back" {
  with_drives([100, 90], () => {
    for clip in ["bath", "cake"] {
      upload("ann", clip)
      rot(on_drive("b", clip, "00000-00000.parity"))
    }

    move_clock(day * 29)
    wait(2m)
    expect read_file(on_drive("b", "bath", "00000-00000.parity")) != "bath"

    move_clock(day * each(1, -400))
    wait(2m)
    for clip in ["bath", "cake"] {
      expect read_file(on_drive("b", clip, "00000-00000.parity")) == clip
    }
  })
}

test "a drive that comes back is cleared of what was rebuilt elsewhere" {
  with_drives([100, 100, 100], () => {
    upload("ann", video)
    for request in ["FAIL b", "REVIVE b"] {
      expect not files_on("b", video).is_empty()
      _ = ask("admin", request)
      wait(1s)
    }

    expect files_on("b", video) == [] and is_safe("ann", video)
  })
}

test "a drive that comes back empty is filled again" {
  with_drives([12, 12, 12], () => {
    upload("ann", video)
    _ = ask("admin", "FAIL b")
    for path in files_on("b", video) { remove_file(path) }
    _ = ask("admin", "REVIVE b")
    wait(1s)
    expect files_on("b", video).size == 3 and is_safe("ann", video)
  })
}

test "a video that only seemed lost is rebuilt once it can be read again" {
  with_drives([100, 100, 100], () => {
    upload("ann", video)
    path = on_drive("a", video, "00000.data")
    remove_file(path)
    _ = ask("admin", "FAIL b")
    wait(90s)
    expect stage(video) == "lost"

    write_file(path, "she ")
    wait(3m)
    expect is_safe("ann", video)
  })
}
