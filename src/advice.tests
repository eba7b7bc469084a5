// What a phone is told when it asks for space.
import server/scenarios { remove_file, set_disk_fault, write_bytes }
import ./scene {
  ask, begin, download, files_on, id_of, is_safe, manage, on_drive, put, remove_folder, rot, stage,
  token, upload, with_drives,
}

with scenarios

const steps = "she took her first steps!"

test "a phone gets its own largest videos, until there's enough" {
  with_drives([100, 100, 100], () => {
    upload("ann", "bath", "bath.mov")
    upload("ann", steps, "First steps.mov")
    upload("bo", "first birthday", "cake.mov")
    upload("bo", "bath", "from Ann.mov")

    largest = "SAFE {id_of(steps)} 25 First steps.mov"
    expect ask("ann", "SPACE 0") == "OK 0"
    expect ask("ann", "SPACE 25") == "{largest}\nOK 25"
    expect ask("ann", "SPACE {each(26, 1000)}")
      == "{largest}\nSAFE {id_of("bath")} 4 bath.mov\nOK 29"
    expect ask("bo", "SPACE 1000").lines()[1] == "SAFE {id_of("bath")} 4 from Ann.mov"
  })
}

test "a video that one phone has erased stays on the server, and on the other phone's list" {
  with_drives([100, 100], () => {
    for phone in ["ann", "bo"] { upload(phone, steps) }
    for _ in 0..2 { expect ask("ann", "ERASED {id_of(steps)}") == "OK" }
    expect not is_safe("ann", steps) and is_safe("bo", steps)

    expect ask("bo", "ERASED {id_of(steps)}") == "OK"
    expect download("ann", steps) == steps
  })
}

test "an unfinished upload is dropped once no phone has its original" {
  with_drives([100, 25], () => {
    for phone in ["ann", "bo"] { _ = begin(phone, steps) }
    _ = put("ann", steps, 0)
    _ = ask("ann", "ERASED {id_of(steps)}")
    expect stage(steps) == "uploading" and begin("ann", "bath") == "ERR full"

    _ = ask("bo", "ERASED {id_of(steps)}")
    expect stage(steps) == "missing" and begin("ann", "bath") == "OK 0 1 4"
  })
}

test "a video isn't safe while it's uploading or waiting for room" {
  with_drives([100, 100], () => {
    _ = begin("ann", "bath")
    expect not is_safe("ann", "bath")
    _ = ask("admin", "FAIL b")
    expect put("ann", "bath", 0) == "OK 1"
    expect not is_safe("ann", "bath")

    // Its only copy is in the inbox now, so that has to be kept.
    _ = ask("ann", "ERASED {id_of("bath")}")
    manage(["REVIVE b"])
    expect download("ann", "bath") == "bath"
  })
}

test "a failed drive suspends the advice for the videos on it, and no others" {
  with_drives([24, 24, 4, 4], () => {
    upload("ann", "bath")  // on a and b
    upload("ann", steps)   // on every drive
    _ = ask("admin", "FAIL d")
    expect is_safe("ann", "bath") and not is_safe("ann", steps)

    _ = ask("admin", "REVIVE d")
    expect is_safe("ann", steps)
  })
}

test "a video isn't safe if any one of its pieces has gone bad unnoticed" {
  with_drives([100, 90, 80], () => {
    upload("ann", "first steps")
    paths = ["a", "b", "c"].flat_map(drive => files_on(drive, "first steps"))
    expect paths.size == 5
    path = paths[each(0..5)]
    if each(true, false) { rot(path) } else { remove_file(path) }
    expect not is_safe("ann", "first steps")
  })
}

test "a video isn't safe if a drive is lost after its own pieces were read, but before the rest" {
  with_drives([8, 8, 4], () => {
    upload("ann", "first steps")  // Only the first group has a piece on c.
    set_disk_fault(:stalled(on_drive("a", "first steps", "00002.data")))
    expect write_bytes("ann", "HELLO {token("ann")}\n", 1s).bytes() == "OK ann\n"
    expect write_bytes("ann", "SPACE 1\n", 200ms).bytes() == ""

    if each(true, false) { expect ask("admin", "FAIL c") == "OK" } else { remove_folder("c") }
    set_disk_fault(:ok)
    expect write_bytes("ann", "", 1s).bytes().utf8_lossy() == "OK 0\n"
  })
}
