// The inbox can fill the server's own disk, which also holds the catalog.
import server/scenarios { day, main_host, move_clock, wait }
import ./scene {
  ask, begin, files_under, id_of, is_safe, on_drive, put, remove_folder, rot, upload, with_drives,
}

with scenarios

// Fills the disk, and then what's left of the catalog's file. The drives share the simulated disk,
// so it leaves a few bytes for their labels and pieces.
fn fill_disk() {
  main_host().edit_disk(disk => disk.free_bytes = 0)
  var tries = 0
  while begin("bo", "hi", "{tries}".pad_end(255, '.')).starts_with("OK") { tries += 1 }
  main_host().edit_disk(disk => disk.free_bytes += 32)
}

test "a drive can be failed when the server's disk is full" {
  with_drives([100, 100], () => {
    upload("ann", "bath")
    fill_disk()
    expect ask("admin", "FAIL a") == "OK" and not is_safe("ann", "bath")
  })
}

test "every way to empty the inbox works when it has filled the disk" {
  with_drives([100, 100], () => {
    _ = begin("ann", "bathtime")
    _ = put("ann", "bathtime", 0)
    way = each("stored", "erased", "dropped", "abandoned")
    if way == "stored" {
      _ = begin("bo", "hi")
      _ = ask("admin", "FAIL b")
      _ = put("ann", "bathtime", 1)
    }

    fill_disk()
    expect not files_under("data/inbox").is_empty()
    match way {
      "stored" => expect ask("admin", each("REVIVE b", "ADD c 100")) == "OK"
      "erased" => expect ask("ann", "ERASED {id_of("bathtime")}") == "OK"
      "dropped" => expect ask("admin", "DROP {id_of("bathtime")}") == "OK"
      else => move_clock(day * 30)
    }

    wait(62s)
    expect files_under("data/inbox") == [] and is_safe("ann", "bathtime") == (way == "stored")
  })
}

test "a video is rebuilt when the server's disk is full" {
  with_drives([100, 100, 100], () => {
    upload("ann", "bath")
    fill_disk()
    if each(true, false) { remove_folder("a") } else { rot(on_drive("a", "bath", "00000.data")) }
    expect not is_safe("ann", "bath")
    wait(62s)
    expect is_safe("ann", "bath")
  })
}

// The store's reserve is only for small changes, and the longest video's row takes nearly 2 MiB.
test "the inbox doesn't take the room that it takes to record a long video" {
  with_drives([100, 100], () => {
    _ = begin("ann", "bathtime")
    main_host().edit_disk(disk => disk.free_bytes = 2 << 20)
    expect put("ann", "bathtime", 0) == "ERR down"
    main_host().edit_disk(disk => disk.free_bytes = 100 << 20)
    expect put("ann", "bathtime", 0) == "OK 1"
  })
}
