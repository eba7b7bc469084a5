// A video that downloads whole is rebuilt, whatever else is wrong with its old drives.
import server/scenarios { write_file }
import ./lost_disk { v }
import ./scene {
  ask, download, drive_rows, is_safe, make_read_only, manage, remove_tree, stage, upload,
  with_drives,
}

with scenarios

fn replace_records_with_a_file(drive: Str) {
  remove_tree("data/drives/{drive}/records")
  write_file("data/drives/{drive}/records", "not a folder")
}

test "a video is rebuilt off a drive that won't take its record" {
  (is_read_only, room) = (each(true, false), each(1000, 40))
  with_drives([100, 100], () => {
    upload("ann", v)
    if is_read_only { make_read_only("b") } else { replace_records_with_a_file("b") }
    manage(["FAIL a", "ADD c {room}", "ADD d {room}"])
    expect stage(v) == "protected" and is_safe("ann", v)
    expect drive_rows()
      == ["a failed 100 0", "b working 100 0", "c working {room} 40", "d working {room} 40"]
    expect ask("admin", "FAIL b") == "OK" and is_safe("ann", v) and download("bo", v) == v
  })
}

test "a video on three drives is rebuilt off a read-only one, even if the spares have just the room" {
  spares: List<Text> = each(["d 1000", "e 1000", "f 1000"], ["d 20", "e 20"])
  with_drives([20, 20, 20], () => {
    upload("ann", v)
    make_read_only("b")
    manage(["FAIL a"])
    for spare in spares { manage(["ADD {spare}"]) }
    expect ask("admin", "FAIL b") == "OK" and is_safe("ann", v) and download("bo", v) == v
  })
}
