// Drives that fail and come back.
import file_details
import io
import server/scenarios { main_host, remove_file, set_disk_fault, wait, write_file }
import ./scene { ask, begin, download, files_on, is_safe, put, stage, upload, with_drives }

with scenarios

const video = "she took her first steps!"

test "downloads work with any one drive failed" {
  with_drives([16, 13, 8, 4], () => {
    upload("ann", video)
    expect ask("admin", "FAIL {each("a", "b", "c", "d")}") == "OK"
    expect stage(video) == "degraded"
    expect download("bo", video) == video
  })
}

test "a video that has lost two drives is back when one of them is" {
  with_drives([100, 100], () => {
    upload("ann", video)
    for drive in ["a", "b"] { expect ask("admin", "FAIL {drive}") == "OK" }
    expect ask("ann", "DRIVES") == "DRIVE a failed 100 25\nDRIVE b failed 100 25\nOK"
    expect stage(video) == "lost" and download("ann", video) == "ERR lost"

    expect ask("admin", "REVIVE b") == "OK"
    expect stage(video) == "degraded" and download("ann", video) == video
    expect ask("admin", each("FAIL z", "REVIVE z")) == "ERR missing"
  })
}

test "an upload waits in the inbox until there are two drives for it" {
  with_drives([100, 100], () => {
    _ = begin("ann", "bath")
    _ = ask("admin", "FAIL b")
    expect put("ann", "bath", 0) == "OK 1"
    expect stage("bath") == "waiting"
    expect begin("ann", video) == "ERR full"

    _ = ask("admin", "ADD c 4")
    wait(1s)
    expect stage("bath") == "protected"
  })
}

test "a drive that disappears is noticed, and so is its return" {
  with_drives([24, 24], () => {
    upload("ann", "bath")
    label = "data/drives/b/label.txt"
    if each(true, false) { remove_file(label) } else { write_file(label, "a") }
    wait(6s)
    expect ask("ann", "DRIVES") == "DRIVE a working 24 4\nDRIVE b missing 24 4\nOK"
    expect not is_safe("ann", "bath") and download("ann", "bath") == "bath"

    write_file(label, "b")
    wait(6s)
    expect is_safe("ann", "bath")
  })
}

test "a drive that hangs is taken for missing, until it answers again" {
  with_drives([24, 24], () => {
    upload("ann", "bath")
    set_disk_fault(:stalled("data/drives/a"))
    wait(40s)
    expect download("bo", "bath") == "bath" and not is_safe("ann", "bath")
    expect ask("ann", "DRIVES") == "DRIVE a missing 24 4\nDRIVE b working 24 4\nOK"

    set_disk_fault(:ok)
    wait(70s)
    expect is_safe("ann", "bath")
  })
}

test "a drive that the admin has failed stays failed, though its label is there" {
  with_drives([24], () => {
    _ = ask("admin", "FAIL a")
    wait(6s)
    expect ask("ann", "DRIVES") == "DRIVE a failed 24 0\nOK"
  })
}

test "nothing is written where a drive used to be, even before a probe notices" {
  with_drives([100, 100, 100], () => {
    remove_file("data/drives/a/label.txt")
    upload("ann", "bath")
    expect files_on("a", "bath") == [] and is_safe("ann", "bath")
  })
}

// Makes one drive's folder lead to another's, as a mount in the wrong place does.
fn misplace(drive: Str, leads_to: Path) {
  main_host().run_function(() => {
    {
      io.remove_tree("data/drives/{drive}")
      file_details.make_symlink(leads_to, "data/drives/{drive}")
    } catch e {
      panic("{e}")
    }
  })
}

test "nothing is removed through a folder that leads to some other drive" {
  with_drives([100, 100, 1], () => {
    upload("ann", "bath")  // on a and b
    misplace("c", leads_to: "b")

    // That starts a patrol, before any probe has looked at c.
    expect ask("admin", "REVIVE a") == "OK"
    wait(1s)
    expect files_on("b", "bath").size == 1 and is_safe("ann", "bath")
  })
}

test "a folder that leads to some other drive can't be added or revived" {
  with_drives([100, 100, 1], () => {
    upload("ann", "bath")  // on a and b
    (drive, request) = each(("c", "REVIVE c"), ("new", "ADD new 100"))
    misplace(drive, leads_to: "b")
    reply = ask("admin", request)
    wait(6s)
    expect files_on("b", "bath").size == 1 and is_safe("ann", "bath")
    expect reply == "ERR other_drive"
  })
}

test "a drive whose label is gone or garbled can be revived" {
  with_drives([100, 100], () => {
    upload("ann", "bath")
    label = "data/drives/b/label.txt"
    if each(true, false) {
      remove_file(label)
    } else {
      write_file(label, "?".repeat(each(0, 1, 999)))
    }

    wait(6s)
    expect ask("admin", "REVIVE b") == "OK"
    wait(6s)
    expect is_safe("ann", "bath")
  })
}
