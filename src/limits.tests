// What the server answers at README.md's limits, and that the way out which it gives there works.
import server/scenarios { wait }
import ./judge { holds }
import ./samples { counting_from, v, x }
import ./scene {
  ask, begin, download, drive_rows, files_on, id_of, is_safe, left, make_read_only, manage, move,
  put, remove_tree, rot, stage, upload, with_drives,
}

with scenarios

test "a video that's left because its other drive is read-only is safe once that's failed" {
  with_drives([100, 100], () => {
    upload("ann", v)
    manage(["ADD c 100"])
    make_read_only("b")
    expect move("a", "c") == [left(v, "fault"), "OK 0"]
    wait(2s)
    expect ask("ann", "SPACE 100") == "OK 0" and download("ann", v) == v

    manage(["FAIL b"])
    expect is_safe("ann", v)
    expect drive_rows() == ["a working 100 40", "b failed 100 0", "c working 100 40"]
  })
}

test "a lost video isn't rebuilt from its leftovers, but is once a drive that it was on is back" {
  with_drives([100, 100], () => {
    upload("ann", v)
    manage(["FAIL a", "ADD c 100", "FAIL b", "FAIL c", "REVIVE a"])
    expect stage(v) == "lost" and ask("ann", "GET {id_of(v)} 0") == "ERR lost" and holds("a") == 40

    manage(["REVIVE b"])
    expect stage(v) == "protected" and download("ann", v) == v
  })
}

test "a lost video's missing pieces count as used, so it can take two drives to upload it again" {
  with_drives([40, 40], () => {
    upload("ann", v)
    for drive in ["a", "b"] { remove_tree("data/drives/{drive}/{id_of(v)}") }
    expect ask("ann", "SPACE 100") == "OK 0"
    manage(["ADD c 1000"])
    expect stage(v) == "lost" and begin("ann", v) == "ERR full"
    expect drive_rows() == ["a working 40 40", "b working 40 40", "c working 1000 0"]

    manage(["ADD d 1000"])
    upload("ann", v)
    expect stage(v) == "protected"
    expect drive_rows()
      == ["a working 40 0", "b working 40 0", "c working 1000 40", "d working 1000 40"]
  })
}

test "once a lost video's second upload is dropped, PUT answers as if it had every piece" {
  with_drives([100, 100], () => {
    upload("ann", v)
    manage(["FAIL a", "FAIL b", "ADD c 100", "ADD d 100"])
    expect begin("ann", v) == "OK 0 10 4" and put("ann", v, 0) == "OK 1"
    manage(["DROP {id_of(v)}"])
    expect put("ann", v, 1) == "OK 10" and stage(v) == "lost" and begin("ann", v) == "OK 0 10 4"
  })
}

test "a waiting upload that doesn't fit holds up the others, until a drive is added" {
  film = counting_from(0, size: 60)
  with_drives([100, 30, 30], () => {
    upload("ann", film)
    expect stage(film) == "waiting" and ask("admin", "DROP {id_of(film)}") == "ERR complete"
    expect begin("ann", x) == "ERR full"

    manage(["ADD d 100"])
    expect stage(film) == "protected" and begin("ann", x) == "OK 0 1 4"
  })
}

test "a video whose errors cancel out is lost though it downloads, until it's uploaded again" {
  with_drives([100, 100, 100], () => {
    upload("ann", "bathtime")
    for drive in ["a", "b", "c"] { rot(files_on(drive, "bathtime")[0]) }
    expect ask("ann", "SPACE 100") == "OK 0"
    wait(2s)
    expect stage("bathtime") == "lost" and download("ann", "bathtime") == "bathtime"

    upload("ann", "bathtime")
    expect is_safe("ann", "bathtime")
  })
}
