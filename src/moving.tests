// MOVE, with nothing else going on.
import server/scenarios { remove_file, wait, write_file }
import ./judge { holds, outlasts_any_drive }
import ./samples { v, w, x }
import ./scene {
  ask, back_up, block, copied, copy_of, download, drive_rows, files_on, found, id_of, is_safe, left,
  lose_disk, make_read_only, make_writable, manage, move, moved, on_drive, put_back, record_of,
  records_on, recover, remove_folder, rot, stage, upload, with_drives,
}

with scenarios

test "a drive that has been emptied can be failed with no loss of protection" {
  with_drives([40, 40], () => {
    upload("ann", v)
    manage(["ADD c 100"])
    expect move("a", "c") == [moved(v), "OK 1"]
    expect files_on("a", v) == [] and records_on("a") == ["data/drives/a/records/drive"]
    expect drive_rows() == ["a working 40 0", "b working 40 40", "c working 100 40"]
    expect move("a", "c") == ["OK 0"]
    expect ask("admin", "FAIL a") == "OK" and is_safe("ann", v)
  })
}

test "videos are COPIED off a read-only drive, which can then be failed" {
  with_drives([100, 100], () => {
    for video in [v, x] { upload("ann", video) }
    manage(["ADD c 100"])
    make_read_only("a")
    expect move("a", "c") == [copied(v), copied(x), "OK 2"]
    expect drive_rows() == ["a working 100 0", "b working 100 43", "c working 100 43"]
    expect ask("admin", "FAIL a") == "OK" and is_safe("ann", v) and is_safe("ann", x)
  })
}

test "a COPIED video's old pieces go with the next MOVE, once the drive is writable" {
  with_drives([100, 100], () => {
    upload("ann", v)
    manage(["ADD c 100"])
    make_read_only("a")
    expect move("a", "c") == [copied(v), "OK 1"]
    wait(2s)
    expect holds("a") == 40

    make_writable("a")
    expect move("a", "c") == ["OK 0"] and holds("a") == 0 and is_safe("ann", v)
  })
}

// The names and bytes of a video's files on a drive.
fn pieces_on(drive: Str, video: Str) -> List<(Text, List<u8>)> {
  folder = "data/drives/{drive}/{id_of(video)}"
  copy_of(folder).map(((path, bytes)) => (copy path.trim_prefix(folder), copy bytes))
}

test "the new drive gets just the old one's pieces, or none if it's a byte short" {
  room = each(20, 19)
  with_drives([100, 100, 100], () => {
    upload("ann", v)
    manage(["ADD d {room}"])
    (a, b, c) = (pieces_on("a", v), pieces_on("b", v), pieces_on("c", v))
    reply = move("b", "d")
    after = ["a", "b", "c", "d"].map(drive => pieces_on(drive, v))
    if room == 20 {
      expect reply == [moved(v), "OK 1"] and after == [a, [], c, b]
      expect drive_rows()
        == ["a working 100 20", "b working 100 0", "c working 100 20", "d working 20 20"]
    } else {
      expect reply == [left(v, "full"), "OK 0"] and after == [a, b, c, []]
    }
  })
}

test "videos go in order of id, and one that doesn't fit holds up no other" {
  room = each(50, 10)
  with_drives([100, 100], () => {
    for video in [w, v, x] { upload("ann", video) }
    manage(["ADD c {room}"])
    if room == 50 {
      expect move("a", "c") == [moved(v), moved(x), left(w, "full"), "OK 2"]
      expect drive_rows() == ["a working 100 40", "b working 100 83", "c working 50 43"]
    } else {
      expect move("a", "c") == [left(v, "full"), moved(x), left(w, "full"), "OK 1"]
    }

    for video in [v, x, w] {
      expect download("bo", video) == video and is_safe("ann", video)
    }
  })
}

test "a MOVE that's refused changes nothing" {
  (who, request, reason) = each(
    ("ann", "MOVE a c", "denied"),
    ("ann", "MOVE z z", "denied"),
    ("admin", "MOVE a z", "missing"),
    ("admin", "MOVE z c", "missing"),
    ("admin", "MOVE z z", "missing"),
    ("admin", "MOVE a a", "same"),
    ("admin", "MOVE c c", "same"),
    ("admin", "MOVE a c", "not_working"),
    ("admin", "MOVE c a", "not_working"),
    ("admin", "MOVE a", "bad"),
  )
  with_drives([40, 40], () => {
    upload("ann", v)
    manage(["ADD c 40", "FAIL c"])
    before = (drive_rows(), copy_of("data"))
    expect ask(who, request) == "ERR {reason}"
    expect (drive_rows(), copy_of("data")) == before
  })
}

test "a drive that's unplugged is refused, whether or not a probe has noticed" {
  with_drives([40, 40], () => {
    remove_folder(each("a", "b"))
    wait(each(0s, 6s))
    expect move("a", "b") == ["ERR not_working"]
  })
}

test "a degraded video is left" {
  with_drives([40, 40], () => {
    upload("ann", v)
    manage(["FAIL b", "ADD c 10"])
    expect move("a", "c") == [left(v, "unprotected"), "OK 0"] and download("bo", v) == v
  })
}

test "once a video is MOVED, the new drive alone can bring it back" {
  with_drives([40, 40], () => {
    upload("ann", v)
    manage(["ADD c 40"])
    expect move("a", "c") == [moved(v), "OK 1"]
    lose_disk(() => {
      for drive in ["a", "b"] { remove_folder(drive) }
    })

    expect recover() == [found(v), "OK 1"] and stage(v) == "degraded" and download("bo", v) == v
  })
}

test "two pieces of a group never end up on one drive" {
  (capacity, why) = each((80, "same_group"), (79, "full"))
  with_drives([40, capacity], () => {
    upload("ann", v)
    before = copy_of("data/drives")
    expect move("a", "b") == [left(v, why), "OK 0"] and copy_of("data/drives") == before
  })
}

test "rot on the old drive is mended by the move" {
  with_drives([100, 100, 100], () => {
    upload("ann", v)
    manage(["ADD d 20"])
    from = each("a", "c")  // c has the parity.
    rot(files_on(from, v)[0])
    remove_file(files_on(from, v)[3])
    expect move(from, "d") == [moved(v), "OK 1"] and holds(from) == 0
    expect outlasts_any_drive(["a", "b", "c", "d"], v) and is_safe("ann", v)
  })
}

test "rot on another drive leaves the video, until that's rebuilt" {
  with_drives([40, 40], () => {
    upload("ann", v)
    manage(["ADD c 40"])
    rot(files_on("b", v)[9])
    expect move("a", "c") == [left(v, "unprotected"), "OK 0"]
      and holds("a") == 40
      and holds("c") == 0
    wait(2s)
    expect move("a", "c") == [moved(v), "OK 1"]
  })
}

test "a drive that won't take a file leaves that video as it was, and the rest are moved" {
  (path, why) = each(
    (on_drive("c", v, "00007.data"), "fault"),
    (record_of("c", v), "fault"),
    (record_of("b", v), "unrecorded"),
  )
  with_drives([100, 100], () => {
    for video in [v, x] { upload("ann", video) }
    manage(["ADD c 100"])
    if why == "unrecorded" { remove_file(path) }
    block(path)
    expect move("a", "c") == [left(v, why), moved(x), "OK 1"]
    expect holds("a") == 40 and files_on("c", v) == [] and download("bo", v) == v
    expect drive_rows() == ["a working 100 40", "b working 100 43", "c working 100 3"]
    expect is_safe("ann", v) == (why == "fault")
  })
}

test "leftovers on the new drive count toward its room, and stay if they may be a last copy" {
  with_drives([40, 40], () => {
    upload("ann", v)
    manage(["ADD c 43"])
    expect move("a", "c").last() == "OK 1" and move("c", "a").last() == "OK 1"
    write_file(on_drive("c", "bath", "00000.data"), "bath")
    expect move("a", "c") == [left(v, "full"), "OK 0"] and holds("c") == 4
  })
}

test "an old catalog moves nothing that has moved since, until RECOVER" {
  with_drives([40, 40], () => {
    upload("ann", v)
    manage(["ADD c 100", "ADD d 40"])
    backup = back_up()
    manage(["FAIL a"])
    lose_disk(() => put_back(backup))

    before = copy_of("data/drives")
    expect move("b", "d") == [left(v, "unrecorded"), "OK 0"] and copy_of("data/drives") == before
    expect recover() == [found(v), "OK 1"] and move("b", "d") == [moved(v), "OK 1"]
  })
}

test "the room that a move frees goes to a rebuild that was waiting for it" {
  with_drives([4, 4], () => {
    upload("ann", x)
    manage(["ADD c 4", "ADD d 4"])
    upload("ann", "bath")
    manage(["FAIL d", "ADD e 3"])
    expect stage("bath") == "degraded" and move("a", "e") == [moved(x), "OK 1"]
    wait(1s)
    expect is_safe("ann", "bath") and drive_rows()[0] == "a working 4 4"
  })
}
