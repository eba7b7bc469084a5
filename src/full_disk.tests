// The inbox can fill the server's own disk, which also holds the catalog.
import server/scenarios { day, main_host, move_clock, wait }
import ./scene { ask, begin, files_under, id_of, is_safe, put, stage, upload, with_drives }

with scenarios

// Fills the disk, and then what's left of the catalog's file. The drives share the simulated disk,
// so it leaves a few bytes for their labels and pieces.
fn fill_disk() {
  main_host().edit_disk(disk => disk.free_bytes = 0)
  var tries = 0
  while begin("bo", "hi", "{tries}".pad_end(255, '.')).starts_with("OK") { tries += 1 }
  main_host().edit_disk(disk => disk.free_bytes += 32)
}

test "a drive can be failed when the server's disk is full" {
  with_drives([100, 100], () => {
    upload("ann", "bath")
    fill_disk()
    expect ask("admin", "FAIL a") == "OK" and not is_safe("ann", "bath")
  })
}
