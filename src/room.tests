// Leftover files take up room, and may be all that's left of a piece.
import tasks
import server/scenarios { kill, remove_file, start, wait }
import ./judge { holds, never_overfilled }
import ./scene {
  ask, begin, download, exchange, id_of, on_drive, piece_of, put, stage, upload, with_drives,
}

with scenarios

const v = "she took her first steps across the hall"  // ten pieces
const w = "and then she sat down in her banana cake"

// Starts with drives a and b. They hold 40 bytes each, as do any that are added.
fn with_small_drives(scene: concurrent fn()) {
  with_drives([40, 40], () => never_overfilled([40; 6], scene))
}

fn manage(requests: [Str]) {
  for request in requests {
    expect ask("admin", request) == "OK"
    wait(2s)
  }
}

fn send_pieces(video: Str) {
  for index in 0..10 { expect put("ann", video, index) == "OK {index + 1}" }
  wait(2s)
}

// The rebuild leaves nine pieces on c before it finds that the tenth is gone.
fn lose_v_partway_through_a_rebuild() {
  upload("ann", v)
  remove_file(on_drive("b", v, "00009-00009.parity"))
  manage(["FAIL a", "ADD c 40"])
  expect stage(v) == "lost" and holds("c") == 36
}

test "an upload waits if it doesn't fit beside a lost video's leftovers" {
  with_small_drives(() => {
    lose_v_partway_through_a_rebuild()
    manage(["ADD d 40"])
    upload("ann", w)
    expect stage(w) == "waiting" and holds("c") == 36 and holds("d") == 0
    expect ask("ann", "DRIVES").contains("DRIVE c working 40 0\n")

    manage(["ADD e 40"])
    expect stage(w) == "protected"
    expect exchange("ann", "GET {id_of(v)} 0\n") == "OK 4\n{piece_of(v, 0)}"
  })
}

test "a lost video that comes back is rebuilt, and its leftovers go" {
  with_small_drives(() => {
    lose_v_partway_through_a_rebuild()
    manage(["REVIVE a"])
    expect stage(v) == "protected" and download("ann", v) == v
    for drive in ["a", "b", "c"] {
      expect ask("ann", "DRIVES").contains("DRIVE {drive} working 40 {holds(drive)}\n")
    }
  })
}

test "a drive that comes back is cleared before a waiting upload goes on it" {
  with_small_drives(() => {
    upload("ann", v)
    manage(["ADD c 40", "ADD d 40"])
    expect begin("ann", w) == "OK 0 10 4"
    manage(["FAIL a"])
    send_pieces(w)
    expect stage(w) == "waiting"

    manage(["REVIVE a"])
    expect stage(v) == "protected" and stage(w) == "protected"
  })
}

test "a video that a crash left half stored still fits on drives of just its size" {
  with_small_drives(() => {
    _ = begin("ann", v)
    _ = tasks.all(
      () => for index in 0..10 { _ = put("ann", v, index) },
      () => {
        while holds("a") < 20 { _ = tasks.sleep(2ms) }
        kill()
      },
    )

    expect holds("a") < 40
    start([])
    wait(2s)
    expect stage(v) == "protected" and holds("a") == 40 and holds("b") == 40
  })
}
