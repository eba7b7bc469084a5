// RECOVER, when the catalog and the drives' records disagree.
import server/scenarios {
  day, move_clock, read_file_bytes, remove_file, send_sigterm, start, wait, write_file,
}
import ./samples { v, w, x }
import ./scene {
  ask, back_up, begin, copy_of, download, drive_name, drive_rows, files_on, files_under, found,
  id_of, is_safe, lose_disk, manage, put, put_as, put_back, recover, remove_folder, remove_tree,
  rot, stage, upload, with_drives,
}

with scenarios

test "with an old catalog, a video that has moved is found where it is now" {
  with_drives([40, 40], () => {
    upload("ann", v)
    backup = back_up()
    move_clock(each(0h, -9000h))
    manage(["FAIL a", "ADD c 100", "FAIL b", "ADD d 100"])
    upload("ann", w)
    lose_disk(() => {
      for drive in ["a", "b"] { remove_folder(drive) }
      put_back(backup)
    })

    wait(1s)
    expect stage(v) == "lost" and ask("ann", "STATUS {id_of(w)}") == "ERR missing"
    expect recover() == [found(v), found(w), "OK 2"]
    for video in [v, w] {
      expect stage(video) == "protected" and download("bo", video) == video
    }

    expect drive_rows()
      == ["a missing 40 0", "b missing 40 0", "c working 100 80", "d working 100 80"]
  })
}

test "until RECOVER, an old catalog gives no advice on a moved video, and spares its files" {
  with_drives([50, 50, 40, 4], () => {
    upload("ann", "bath")
    backup = back_up()
    manage(["FAIL a"])
    lose_disk(() => put_back(backup))

    before = copy_of("data/drives")
    expect not is_safe("ann", "bath")
    move_clock(day * 30)
    wait(62s)
    expect copy_of("data/drives") == before and not is_safe("ann", "bath")

    expect recover() == [found("bath"), "OK 1"] and is_safe("ann", "bath")
    expect files_on("a", "bath") == [] and files_on("c", "bath").size == 1
  })
}

test "an old catalog doesn't make room by removing a video's newest layout" {
  with_drives([4, 4, 4], () => {
    upload("ann", "bath")
    backup = back_up()
    manage(["FAIL a"])
    lose_disk(() => put_back(backup))

    manage(["ADD d 4"])
    upload("ann", "cake")
    expect stage("cake") == "waiting" and files_on("c", "bath").size == 1
    expect recover() == [found("bath"), "OK 1"] and stage("cake") == "protected"
  })
}

test "a video that was mended in place since the backup hasn't moved" {
  with_drives([40, 40], () => {
    upload("ann", v)
    backup = back_up()
    rot(files_on("a", v)[0])
    expect download("ann", v) == v
    lose_disk(() => put_back(backup))

    if each(true, false) { expect recover() == ["OK 0"] } else { _ = is_safe("ann", v) }
    wait(1s)
    expect is_safe("ann", v)
  })
}

test "a capacity isn't raised for room that another video has left" {
  (first, second) = each((v, w), (w, v))
  with_drives([40, 40], () => {
    upload("ann", first)
    manage(["ADD c 40", "ADD d 40"])
    upload("ann", second)
    backup = back_up()
    manage(["FAIL a", "ADD e 40", "REVIVE a", "FAIL c"])
    lose_disk(() => put_back(backup))

    expect recover() == [found(v), found(w), "OK 2"]
    expect drive_rows().all(row => row.contains(" working 40 "))
  })
}

test "a moved video is left while it has an open upload" {
  with_drives([40, 40], () => {
    upload("ann", v)
    backup = back_up()
    manage(["FAIL a", "ADD c 100", "FAIL b", "ADD d 100"])
    lose_disk(() => put_back(backup))
    manage(["FAIL a", "FAIL b", "ADD c 100", "ADD d 100"])

    expect begin("ann", v) == "OK 0 10 4" and put("ann", v, 0) == "OK 1"
    expect recover() == ["LEFT {id_of(v)} uploading", "OK 0"] and begin("ann", v) == "OK 1 10 4"
    manage(["DROP {id_of(v)}"])
    expect recover() == [found(v), "OK 1"] and download("bo", v) == v
  })
}

test "a newer record isn't followed to where the video can't be read" {
  with_drives([20, 20, 20], () => {
    upload("ann", v)
    backup = back_up()
    manage(["FAIL a", "ADD d 20", "FAIL b", "ADD e 20"])
    lose_disk(() => {
      for drive in ["d", "e"] { remove_folder(drive) }
      put_back(backup)
    })

    expect recover() == ["OK 0"] and is_safe("ann", v) and drive_rows().size == 3
    lose_disk(() => remove_folder(each("a", "c")))
    expect recover() == [found(v), "OK 1"] and download("bo", v) == v
  })
}

test "a newer record isn't followed onto rotten pieces" {
  rotten: List<Text> = each(["c", "d"], ["c"], [])
  with_drives([100, 100], () => {
    upload("ann", x)
    backup = back_up()
    manage(["FAIL a", "ADD c 100", "FAIL b", "ADD d 100"])
    lose_disk(() => {
      for drive in rotten { rot(files_on(drive, x)[0]) }
      put_back(backup)
    })

    expect recover() == if rotten.size == 2 { ["OK 0"] } else { [found(x), "OK 1"] }
    expect download("bo", x) == x and is_safe("ann", x)
  })
}

test "a record from before a lost catalog doesn't win over a later upload" {
  is_unplugged = each(true, false)  // or else the clock has gone back
  with_drives([40, 40], () => {
    upload("ann", v, "old.mov")
    manage(["FAIL a", "ADD c 40"])
    shelf = copy_of("data/drives")
    lose_disk(() => if is_unplugged { remove_tree("data/drives") })
    if not is_unplugged { move_clock(-9000h) }
    manage(["ADD d 40", "ADD e 40"])
    upload("ann", v, "new.mov")

    put_back(shelf)
    is_lost_again = each(true, false)
    if is_lost_again {
      lose_disk(() => {})
    }

    expect recover().last() == if is_lost_again { "OK 1" } else { "OK 0" }
    expect ask("ann", "STATUS {id_of(v)}") == "OK protected 40 10 new.mov"
    expect drive_rows()[2..] == ["c working 40 0", "d working 40 40", "e working 40 40"]
  })
}

fn upload_in_sevens(video: Str) {
  expect begin("ann", video) == "OK 0 6 7"
  for index in 0..6 {
    expect put_as("ann", video, index, video[7 * index..min(7 * index + 7, 40)]) == "OK {index + 1}"
  }

  wait(2s)
}

test "a video that was uploaded again in other pieces is taken only if the backup's copy is gone" {
  is_written_over = each(true, false)
  with_drives([40, 40], () => {
    upload("ann", v)
    backup = back_up()
    lose_disk(() => {}, new_piece_size: 7)
    for drive in if is_written_over { ["a", "b"] } else { ["c", "d"] } {
      manage(["ADD {drive} 40"])
    }

    upload_in_sevens(v)

    lose_disk(() => put_back(backup))
    if is_written_over {
      expect not is_safe("ann", v) and download("ann", v) == "ERR lost"
      expect recover() == [found(v), "OK 1"] and begin("ann", v) == "OK 6 6 7"
    } else {
      expect recover() == ["OK 0"] and download("ann", v) == v
    }

    expect is_safe("ann", v)
  })
}

test "a lost video's leftovers in other pieces aren't taken for those that it still has" {
  with_drives([40, 40], () => {
    upload("ann", v)
    lose_disk(() => {}, new_piece_size: 7)
    manage(["ADD c 40", "ADD d 40"])
    upload_in_sevens(v)
    for drive in ["c", "d"] { rot(files_on(drive, v)[2]) }
    expect recover() == ["OK 0"] and stage(v) == "lost"

    upload("ann", "bath")
    expect stage("bath") == "waiting" and files_on("a", v).size == 10
  })
}

test "a backup's waiting upload went with the inbox, so it can be dropped even with no room" {
  with_drives([40, 40], () => {
    _ = begin("ann", v)
    manage(["FAIL b"])
    upload("ann", v)
    backup = back_up()
    manage(["ADD c 40"])
    expect is_safe("ann", v)
    lose_disk(() => {
      remove_folder("a")
      put_back(backup)
    })

    expect recover() == ["LEFT {id_of(v)} uploading", "OK 0"] and stage(v) == "uploading"
    manage(["DROP {id_of(v)}"])
    expect recover() == [found(v), "OK 1"] and download("bo", v) == v
  })
}

// ## Harm to both layouts

const clip = "first"  // a piece, a short one and their parity

type Harm = intact | removed | rotten_start | rotten_end

// Returns the reply to each of the clip's GETs.
fn pieces_served() -> List<Text> { [0, 1].map(index => ask("bo", "GET {id_of(clip)} {index}")) }

// The backup has the clip on a, b and c, and its newest record on d, e and f.
fn expect_no_cost(harms: [Harm; 6]) {
  with_drives([4, 4, 4], () => {
    upload("ann", clip)
    backup = back_up()
    manage(["FAIL a", "ADD d 4", "FAIL b", "ADD e 4", "FAIL c", "ADD f 4"])
    lose_disk(() => {
      for at, harm in harms {
        path = files_on(drive_name(at), clip)[0]
        match harm {
          :intact => {}
          :removed => remove_file(path)
          :rotten_start => rot(path)
          :rotten_end => rot(path, at: 3)
        }
      }

      put_back(backup)
    })

    before = pieces_served()
    wait(1s)
    was_rebuilt = harms[..2].any(harm => harm is not :intact) and stage(clip) == "protected"
    reply = recover()
    after = pieces_served()
    for index, served in before { expect served == "ERR lost" or after[index] == served }

    // It's followed if parity makes up for what's wrong there. But if the GETs met damage and had
    // the catalog's layout rebuilt, that's now the newer.
    can_be_mended = harms[3..].count(harm => harm is not :intact) <= 1
    if can_be_mended {
      expect reply == if was_rebuilt { ["OK 0"] } else { [found(clip), "OK 1"] }
    }
  })
}

test "whatever has become of a newer record's pieces, RECOVER costs no piece that downloaded" {
  set_time_limit(120s)
  (first, short, parity) = (each(Harm.all), each(Harm.all), each(Harm.all))

  // The second of these leaves only the short piece, which the long one's start still gives back.
  (a, b): (Harm, Harm) = each((:intact, :intact), (:rotten_end, :removed))
  expect_no_cost([a, b, :intact, first, short, parity])
}

test "whatever has become of both layouts, RECOVER costs no piece that downloaded" (
  harms: [Harm; 6],
) {
  set_time_limit(120s)
  expect_no_cost(harms)
}
