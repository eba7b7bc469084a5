// How a video gets its protection back after a drive fails.
import server/scenarios { day, move_clock, remove_file, set_disk_fault, wait, write_file }
import ./scene {
  ask, begin, download, files_on, id_of, is_safe, manage, on_drive, put, remove_folder, rot, stage,
  upload, with_drives,
}

with scenarios

const video = "she took her first steps"  // six pieces

test "the advice is suspended until a new drive has taken the failed one's place" {
  with_drives([12, 12, 12], () => {
    upload("ann", video)
    manage(["FAIL {each("a", "c")}"], pause: 1s)
    wait(5m)
    expect not is_safe("ann", video)

    expect ask("admin", "ADD new 12") == "OK"
    wait(1s)
    expect is_safe("ann", video)
    manage(["FAIL b"], pause: 1s)
    expect download("ann", video) == video
  })
}

test "with no spare drive, a video is regrouped on the ones that are left" {
  with_drives([100, 100, 100], () => {
    upload("ann", video)
    manage(["FAIL b"], pause: 1s)
    expect is_safe("ann", video)
    expect ask("ann", "DRIVES")
      == "DRIVE a working 100 24\nDRIVE b failed 100 0\nDRIVE c working 100 24\nOK"
    expect files_on("a", video).size == 6 and files_on("c", video).size == 6

    manage(["FAIL {each("a", "c")}"], pause: 1s)
    expect not is_safe("ann", video) and download("ann", video) == video
  })
}

test "a lost video can be uploaded again, by a phone that still has it" {
  with_drives([100, 100], () => {
    upload("ann", video)
    manage(["FAIL a", "FAIL b"], pause: 1s)
    for drive in ["c", "d"] { expect ask("admin", "ADD {drive} 24") == "OK" }
    expect stage(video) == "lost" and not is_safe("ann", video)

    expect begin("ann", video) == "OK 0 6 4"
    upload("ann", video)
    expect is_safe("ann", video) and download("bo", video) == video
  })
}

test "a lost video that comes back no longer holds room for its second upload" {
  with_drives([24, 24], () => {
    upload("ann", video)
    manage(["FAIL a", "FAIL b"], pause: 1s)
    for drive in ["c", "d"] { expect ask("admin", "ADD {drive} 24") == "OK" }
    expect begin("ann", video) == "OK 0 6 4" and put("ann", video, 0) == "OK 1"

    for request in ["FAIL c", "FAIL d", "REVIVE a", "REVIVE b", "REVIVE c", "REVIVE d"] {
      expect ask("admin", request) == "OK"
    }

    wait(1s)
    expect stage(video) == "protected" and begin("bo", "bath") == "OK 0 1 4"
    expect put("ann", video, 1) == "OK 6"
  })
}

test "a second upload is kept if the lost video's drives come back empty" {
  with_drives([24, 24], () => {
    upload("ann", video)
    manage(["FAIL a", "FAIL b"], pause: 1s)
    for drive in ["c", "d"] { expect ask("admin", "ADD {drive} 24") == "OK" }
    expect begin("ann", video) == "OK 0 6 4" and put("ann", video, 0) == "OK 1"

    for drive in ["a", "b"] {
      remove_folder(drive)
      expect ask("admin", "REVIVE {drive}") == "OK"
    }

    wait(1s)
    expect begin("ann", video) == "OK 1 6 4"
  })
}

// Leaves "first steps" with one group on a, d and c, and the other on a and e.
fn with_mixed_layout(scene: fn()) {
  with_drives([100, 90, 4], () => {
    upload("ann", "first steps")
    for drive in ["d", "e"] { expect ask("admin", "ADD {drive} 8") == "OK" }
    manage(["FAIL b"], pause: 1s)
    scene()
  })
}

test "a video is rebuilt though its only spare drive has a bad piece of another group" {
  with_mixed_layout(() => {
    rot(on_drive("e", "first steps", "00002-00002.parity"))
    manage(["FAIL c"], pause: 1s)
    expect is_safe("ann", "first steps")
  })
}

test "whichever piece has rotted and whichever drive fails, no rebuild waits for the patrol" {
  set_time_limit(120s)
  drives: List<Text> = ["a", "c", "d", "e"]
  with_mixed_layout(() => {
    paths = drives.flat_map(drive => files_on(drive, "first steps"))
    expect paths.size == 5
    rot(paths[each(0..5)])
    manage(["FAIL {drives[each(0..4)]}"], pause: 1s)
    was_protected = stage("first steps") == "protected"

    move_clock(day * 30)
    wait(62s)
    expect (stage("first steps") == "protected") == was_protected
  })
}

type Arrival = added | revived | plugged_in

test "new room goes to a rebuild first, even if the keeper is busy with uploads" {
  arrival = each(Arrival.all)
  expect id_of("bath") < id_of("cake day")  // That's the order in which they're stored.
  with_drives([100, 16], () => {
    upload("ann", "bathtime")
    expect ask("admin", "ADD c 4") == "OK"
    for clip in ["bath", "cake day"] { _ = begin("bo", clip) }
    if arrival is not :added { expect ask("admin", "ADD new 8") == "OK" }
    if arrival is :revived { manage(["FAIL new"], pause: 1s) }
    if arrival is :plugged_in { remove_file("data/drives/new/label.txt") }
    wait(6s)
    manage(["FAIL b"], pause: 1s)
    upload("bo", "cake day")

    write_file(on_drive("a", "bath", "00000.data"), "left by a crash")
    set_disk_fault(:stalled("data/drives/a/{id_of("bath")}"))
    expect put("bo", "bath", 0) == "OK 1"
    match arrival {
      :added => expect ask("admin", "ADD new 8") == "OK"
      :revived => expect ask("admin", "REVIVE new") == "OK"
      :plugged_in => write_file("data/drives/new/label.txt", "new")
    }

    wait(6s)
    set_disk_fault(:ok)
    wait(2s)
    expect stage("bathtime") == "protected" and stage("cake day") == "waiting"
  })
}
