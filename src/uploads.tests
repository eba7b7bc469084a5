// Uploads that are cut off, repeated, wrong or too large.
import tasks
import server/scenarios {
  close, day, move_clock, power_loss, read_file, set_disk_fault, start, wait, write_bytes,
}
import ./scene { ask, begin, id_of, put, put_as, stage, token, upload, with_drives }

with scenarios

const video = "first steps"  // three pieces

test "an upload goes on from its last whole piece, after a dropped connection and a power failure" {
  with_drives([100, 100], () => {
    expect begin("ann", video) == "OK 0 3 4"
    expect put("ann", video, 0) == "OK 1"
    _ = write_bytes("ann", "HELLO {token("ann")}\nPUT {id_of(video)} 1 4\nt ", 1s)
    close("ann")

    power_loss()
    start([])
    expect begin("ann", video) == "OK 1 3 4"
    expect put("ann", video, 1) == "OK 2"
    expect put("ann", video, 2) == "OK 3"
    expect begin("bo", video) == "OK 3 3 4"
  })
}

test "a piece that's repeated, early or the wrong size changes nothing" {
  with_drives([100, 100], () => {
    expect put("ann", video, 0) == "ERR missing"
    _ = begin("ann", video)
    expect put("ann", video, 0) == "OK 1"
    expect put_as("ann", video, 0, "junk") == "OK 1"
    expect put("ann", video, 2) == "ERR order"
    expect put_as("ann", video, 1, "t") == "ERR size"
    expect put_as("ann", video, 3, "more") == "ERR missing"
    expect ask("bo", "BEGIN {id_of(video)} 5 clip.mov") == "ERR size"
    expect put("ann", video, 1) == "OK 2"
    expect put("ann", video, 2) == "OK 3"
  })
}

test "an upload starts over if its pieces aren't the video" {
  with_drives([100, 100], () => {
    _ = begin("ann", video)
    expect put_as("ann", video, 0, "junk") == "OK 1"
    expect put("ann", video, 1) == "OK 2"
    expect put("ann", video, 2) == "ERR mismatch"
    expect begin("ann", video) == "OK 0 3 4"
  })
}

test "a video is refused at once if the drives couldn't protect it" {
  with_drives([1000, 12], () => {
    expect begin("ann", "thirteen byte") == "ERR full"
    expect begin("ann", video) == "OK 0 3 4"
    expect begin("bo", "hi") == "ERR full"  // The room is promised to Ann.
    expect ask("ann", "BEGIN {id_of("film")} 65537 film.mov") == "ERR too_large"
  })
}

test "a piece that can't be saved isn't counted" {
  with_drives([100, 100], () => {
    _ = begin("ann", video)
    set_disk_fault(:full)
    expect put("ann", video, 0) == "ERR down"
    set_disk_fault(:ok)
    expect begin("ann", video) == "OK 0 3 4"
  })
}

test "two phones can send the same video at once" {
  with_drives([100, 100], () => {
    simulate(only: [], () => {
      _ = tasks.map(["ann", "bo"], phone => {
        expect begin(phone, video).starts_with("OK")
        for index in 0..3 { expect put(phone, video, index).starts_with("OK") }
      })
    })

    expect begin("ann", video) == "OK 3 3 4"
  })
}

test "an upload is dropped after thirty days without a piece, unless it has them all" {
  with_drives([100, 100], () => {
    for clip in [video, "bath"] { _ = begin("ann", clip) }
    _ = ask("admin", "FAIL b")
    expect put("ann", "bath", 0) == "OK 1"
    for index in 0..2 {
      move_clock(day * 29)
      wait(2m)
      expect put("ann", video, index) == "OK {index + 1}"
    }

    expect read_file("data/inbox/1/0") == "firs"
    move_clock(day * 30)
    wait(2m)
    expect stage(video) == "missing" and read_file("data/inbox/1/0") is none
    expect stage("bath") == "waiting"
  })
}

test "a title is kept without the marks that set its direction" {
  with_drives([100, 100], () => {
    expect begin("ann", video, "צעדים\u{200F} 1.mov") == "OK 0 3 4"
    upload("ann", video, "צעדים\u{200F} 1.mov")
    expect ask("ann", "STATUS {id_of(video)}") == "OK protected 11 3 צעדים 1.mov"
    expect ask("ann", "LIST") == "VIDEO {id_of(video)} protected 11 3 צעדים 1.mov\nOK"
    expect ask("ann", "SPACE 1") == "SAFE {id_of(video)} 11 צעדים 1.mov\nOK 11"

    refused: List<Text> = ["\u{200E}", "bath\ttime", "a".repeat(253) + "\u{200E}"]
    for title in refused { expect begin("ann", "bath", title) == "ERR bad" }
    expect begin("ann", "bath", "a".repeat(252) + "\u{200E}") == "OK 0 1 4"
  })
}
