// RECOVER, after the server's own disk has died.
import server/scenarios { move_clock, read_file_bytes, remove_file, wait, write_file }
import ./record { DriveRecord }
import ./names { DriveName }
import ./samples { v, w, x }
import ./scene {
  ask, begin, download, drive_rows, files_on, found, id_of, is_safe, lose_disk, manage, put,
  records_on, recover, remove_folder, stage, upload, with_drives,
}

with scenarios

test "the videos and the drives come back as they were, whatever the piece size is now" {
  with_drives([100, 80, 60], () => {
    upload("ann", v, "v.mov")
    upload("bo", x, "צעד 1.mov")
    manage(["ADD d 7"])
    before = (ask("ann", "LIST"), drive_rows())

    lose_disk(() => {}, new_piece_size: 7)
    expect ask("ann", "LIST") == "OK" and ask("ann", "RECOVER") == "ERR denied"
    expect recover() == [found(v), found(x), "OK 2"]
    expect (ask("ann", "LIST"), drive_rows()) == before
    expect download("bo", v) == v and download("bo", x) == x
    expect recover() == ["OK 0"]

    expect ask("ann", "SPACE 100") == "OK 0" and begin("ann", v, "v.mov") == "OK 10 10 4"
    expect ask("ann", "SPACE 100") == "SAFE {id_of(v)} 40 v.mov\nOK 40"
  })
}

test "a video that has just been called safe outlasts the disk and any one drive" {
  gone = each("a", "b", "c")
  with_drives([100, 100, 100], () => {
    _ = begin("ann", v)
    for index in 0..10 { _ = put("ann", v, index) }
    while not is_safe("ann", v) {}

    lose_disk(() => remove_folder(gone))
    expect ask("admin", "RECOVER") == "{found(v)}\nOK 1" and download("bo", v) == v
    wait(3s)
    expect stage(v) == "protected"
    expect drive_rows() == ["a", "b", "c"].map(drive => if drive == gone {
      "{drive} missing 100 0"
    } else {
      "{drive} working 100 40"
    })
  })
}

test "a failed drive comes back working, and its old record doesn't win" {
  is_b_gone = each(false, true)
  with_drives([40, 40], () => {
    upload("ann", v)
    move_clock(each(0h, -9000h))
    manage(["FAIL a", "ADD c 40"])
    lose_disk(() => if is_b_gone { remove_folder("b") })
    expect recover() == [found(v), "OK 1"] and stage(v) == "protected"
    expect drive_rows()
      == if is_b_gone {
        ["a working 40 40", "b missing 40 0", "c working 40 40"]
      } else {
        ["a working 40 0", "b working 40 40", "c working 40 40"]
      }
  })
}

fn edit_records(drive: Str, change: fn(edit List<u8>)) {
  for path in records_on(drive) {
    var file = read_file_bytes(path) else panic("there's no {path}")
    change(edit file)
    write_file(path, file)
  }
}

test "one drive's damaged records are ignored" {
  with_drives([100, 100, 100], () => {
    upload("ann", v)
    before = (ask("ann", "LIST"), drive_rows())
    lose_disk(() => edit_records("a", file => file[file.size / 3] ^= 1))
    expect recover() == [found(v), "OK 1"] and (ask("ann", "LIST"), drive_rows()) == before
  })
}

test "pieces with no good record are left, and their video can be uploaded again" {
  with_drives([100, 100, 100], () => {
    upload("ann", v)
    lose_disk(() => {
      for drive in ["a", "b", "c"] { edit_records(drive, file => file.truncate(file.size / 2)) }
    })

    expect recover() == ["LEFT {id_of(v)} unknown", "OK 0"]
    manage(["ADD a 100", "ADD b 100", "ADD c 100"])
    expect ["a", "b", "c"].all(drive => files_on(drive, v).size == 5)
    upload("ann", v)
    expect stage(v) == "protected"
  })
}

test "records that were removed are back soon after SPACE, and either drive's are enough" {
  with_drives([40, 40], () => {
    upload("ann", v)
    for path in records_on("a") + records_on("b") { remove_file(path) }
    expect not is_safe("ann", v)
    wait(1s)
    expect is_safe("ann", v)

    lose_disk(() => remove_folder(each("a", "b")))
    expect recover() == [found(v), "OK 1"] and stage(v) == "degraded" and download("bo", v) == v
  })
}

test "an open upload goes on undisturbed, and a known drive's capacity is raised if need be" {
  with_drives([100, 100], () => {
    for video in [v, w] { upload("ann", video) }
    lose_disk(() => {})
    manage(["ADD a 50", "ADD b 100"])
    expect begin("ann", w) == "OK 0 10 4"
    for index in 0..3 { _ = put("ann", w, index) }
    expect recover() == [found(v), "LEFT {id_of(w)} uploading", "OK 1"]
    expect begin("ann", w) == "OK 3 10 4"

    manage(["DROP {id_of(w)}"])
    expect recover() == [found(w), "OK 1"] and stage(v) == "protected" and stage(w) == "protected"
    expect drive_rows() == ["a working 80 80", "b working 100 80"]

    lose_disk(() => remove_folder("a"))
    expect recover().size == 3 and drive_rows() == ["a missing 80 80", "b working 100 80"]
  })
}

test "a found video is read back, and a bad piece is rebuilt" {
  with_drives([40, 40], () => {
    upload("ann", v)
    lose_disk(() => remove_file(files_on("a", v)[3]))
    expect recover() == [found(v), "OK 1"] and files_on("a", v).size == 10
  })
}

test "a drive isn't looked in if it has failed, or lacks its own label" {
  with_drives([40, 40], () => {
    upload("ann", v)
    lose_disk(() => write_file("data/drives/b/label.txt", each("", "a")))
    manage(["ADD a 40", "FAIL a"])
    expect recover() == ["OK 0"] and drive_rows() == ["a failed 40 0"]

    write_file("data/drives/b/label.txt", "b")
    expect recover() == [found(v), "OK 1"] and drive_rows() == ["a failed 40 40", "b working 40 40"]
  })
}

test "nothing changes if there would be over 100 drives, counting those that are gone" {
  others = each(98, 99)
  with_drives([40, 40], () => {
    upload("ann", x)
    lose_disk(() => {
      remove_folder("b")
      for at in 0..others {
        own = DriveRecord { name: DriveName("d{at}"), capacity: 1 }
        write_file("data/drives/{own.name}/label.txt", own.name)
        write_file("data/drives/{own.name}/records/drive", own.encode())
      }
    })

    if others == 98 {
      expect recover() == [found(x), "OK 1"] and drive_rows().size == 100
    } else {
      expect recover() == ["ERR too_many"] and drive_rows() == [] and ask("ann", "LIST") == "OK"
    }
  })
}
