// README.md's steps for retiring a drive, and the videos that have to be laid out afresh for them.
import server/scenarios
import ./backups { copy_of }
import ./judge { holds }
import ./lost_disk { v, w }
import ./moving { left, moved }
import ./scene { ask, drive_rows, is_safe, manage, move, upload, with_drives }

with scenarios

test "a video that was uploaded while a drive was being retired is moved off it too" {
  with_drives([1000, 1000], () => {
    upload("ann", v)
    manage(["ADD c 1000"])
    expect move("a", "c") == [moved(v), "OK 1"]
    upload("ann", w)
    expect move("a", "c") == [moved(w), "OK 1"] and holds("a") == 0
    expect drive_rows() == ["a working 1000 0", "b working 1000 80", "c working 1000 80"]
    expect ask("admin", "FAIL a") == "OK" and is_safe("ann", v) and is_safe("ann", w)
  })
}

test "a video is left as it was if the other drives haven't the room" {
  with_drives([20, 40, 20], () => {
    upload("ann", v)
    before = copy_of("data/drives")
    expect move("a", "b") == [left(v, "same_group"), "OK 0"]
    expect copy_of("data/drives") == before and is_safe("ann", v)
  })
}
