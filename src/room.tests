// Leftover files take up room, and may be all that's left of a piece.
import tasks
import server/scenarios { kill, read_file, remove_file, set_disk_fault, start, wait, write_file }
import ./judge { holds, never_overfilled, outlasts_any_drive, xor_of }
import ./scene {
  ask, begin, download, exchange, files_on, id_of, manage, on_drive, piece_count, piece_of, put,
  rot, stage, upload, with_drives,
}

with scenarios

const steps = "she took her first steps across the hall"  // ten pieces
const banana = "and then she sat down in her banana cake"

// Starts with drives a and b. They hold 40 bytes each, as do any that are added.
fn with_small_drives(scene: concurrent fn()) {
  with_drives([40, 40], () => never_overfilled([40; 6], scene))
}

fn send_pieces(video: Str) {
  for index in 0..piece_count(video) { expect put("ann", video, index) == "OK {index + 1}" }
  wait(2s)
}

// The rebuild leaves nine pieces on c before it finds that the tenth is gone.
fn lose_steps_partway_through_a_rebuild() {
  upload("ann", steps)
  remove_file(on_drive("b", steps, "00009-00009.parity"))
  manage(["FAIL a", "ADD c 40"])
  expect stage(steps) == "lost" and holds("c") == 36
}

test "an upload waits if it doesn't fit beside a lost video's leftovers" {
  with_small_drives(() => {
    lose_steps_partway_through_a_rebuild()
    manage(["ADD d 40"])
    upload("ann", banana)
    expect stage(banana) == "waiting" and holds("c") == 36 and holds("d") == 0
    expect ask("ann", "DRIVES").contains("DRIVE c working 40 0\n")

    manage(["ADD e 40"])
    expect stage(banana) == "protected"
    expect exchange("ann", "GET {id_of(steps)} 0\n") == "OK 4\n{piece_of(steps, 0)}"
  })
}

test "a lost video that comes back is rebuilt, and its leftovers go" {
  with_small_drives(() => {
    lose_steps_partway_through_a_rebuild()
    manage(["REVIVE a"])
    expect stage(steps) == "protected" and download("ann", steps) == steps
    for drive in ["a", "b", "c"] {
      expect ask("ann", "DRIVES").contains("DRIVE {drive} working 40 {holds(drive)}\n")
    }
  })
}

test "a drive that comes back is cleared before a waiting upload goes on it" {
  with_small_drives(() => {
    upload("ann", steps)
    manage(["ADD c 40", "ADD d 40"])
    expect begin("ann", banana) == "OK 0 10 4"
    manage(["FAIL a"])
    send_pieces(banana)
    expect stage(banana) == "waiting"

    manage(["REVIVE a"])
    expect stage(steps) == "protected" and stage(banana) == "protected"
  })
}

test "a video that a crash left half stored still fits on drives of just its size" {
  with_small_drives(() => {
    _ = begin("ann", steps)
    _ = tasks.all(
      () => for index in 0..10 { _ = put("ann", steps, index) },
      () => {
        while holds("a") < 20 { _ = tasks.sleep(2ms) }
        kill()
      },
    )

    expect holds("a") < 40
    start([])
    wait(2s)
    expect stage(steps) == "protected" and holds("a") == 40 and holds("b") == 40
  })
}

test "pieces count toward a drive's capacity whoever put them there, and the upload goes round them" {
  with_small_drives(() => {
    for clip in ["bath", "cake"] { upload("ann", clip) }
    write_file(on_drive("a", steps, "00000.data"), "she ")
    upload("ann", "park")
    for index in 1..6 { Leftover.data(index).plant("a", steps) }

    upload("ann", "bathtime")
    expect stage("bathtime") == "waiting"
    manage(["ADD c 4"])
    expect stage("bathtime") == "protected" and files_on("a", steps).size == 6
  })
}

test "uploads that are stored one after another each count the ones before" {
  clips: List<Text> = ["bath", "cake", "park"]
  with_small_drives(() => {
    for clip in clips { _ = begin("ann", clip) }
    manage(["FAIL a"])
    for clip in clips { send_pieces(clip) }
    for index in 0..8 { Leftover.data(index).plant("a", steps) }
    manage(["REVIVE a"])
    expect clips.count(clip => stage(clip) == "protected") == 2

    // The admin knows that this one isn't needed.
    remove_file(on_drive("a", steps, "00000.data"))
    wait(61s)
    expect clips.all(clip => stage(clip) == "protected")
  })
}

// Leaves `steps` on b and c, with an old copy on a, which has failed. Once a is back, `clip` can go
// on a and d.
fn wait_for_drive_a(clip: Str) {
  upload("ann", steps)
  manage(["FAIL a", "ADD c 40", "ADD d 40", "ADD e 40"])
  _ = begin("ann", clip)
  manage(["FAIL e"])
  send_pieces(clip)
}

test "leftovers are kept if their video's drives go while it's being read" {
  is_for_room = each(true, false)  // or else the patrol is tidying
  with_small_drives(() => {
    wait_for_drive_a(banana)
    if not is_for_room { manage(["REVIVE e"]) }
    set_disk_fault(:stalled(on_drive("b", steps, "00009-00009.parity")))
    manage(["REVIVE a"])
    is_announced = each(true, false)
    for drive in ["b", "c"] {
      if is_announced {
        manage(["FAIL {drive}"])
      } else {
        remove_file("data/drives/{drive}/label.txt")
      }
    }

    set_disk_fault(:ok)
    wait(6s)
    expect stage(steps) == "lost" and files_on("a", steps).size == 10
  })
}

test "the leftovers of a degraded video make way, once it has been read" {
  with_small_drives(() => {
    upload("ann", steps)
    manage(["FAIL a", "ADD c 40", "ADD d 8", "ADD e 8"])
    _ = begin("ann", "bathtime")
    manage(["FAIL e", "FAIL {each("b", "c")}"])
    send_pieces("bathtime")

    // These leave too little room to rebuild `steps` on a and d.
    for index in 0..3 {
      remove_file(on_drive("a", steps, "0000{index}.data"))
      Leftover.data(index).plant("a", banana)
    }

    manage(["REVIVE a"])
    expect stage("bathtime") == "protected"
      and stage(steps) == "degraded"
      and download("ann", steps) == steps
  })
}

test "a waiting upload's leftovers make way only if the inbox still has all of it" {
  is_spoiled = each(true, false)
  with_small_drives(() => {
    manage(["ADD c 40"])
    for clip in [steps, "bath"] { _ = begin("ann", clip) }
    manage(["FAIL b", "FAIL c", "ADD d 4"])
    send_pieces(steps)
    for index in 0..10 { Leftover.data(index).plant("a", steps) }
    if is_spoiled { rot("data/inbox/1/3") }

    send_pieces("bath")
    expect (stage(steps), stage("bath"), files_on("a", steps).size)
      == if is_spoiled { ("uploading", "waiting", 10) } else { ("waiting", "protected", 0) }
  })
}

test "a missing piece is rebuilt elsewhere if a last copy has taken its room" {
  with_small_drives(() => {
    upload("ann", steps)
    remove_file(on_drive("a", steps, "00003.data"))
    Leftover.data(0).plant("a", banana)
    expect download("ann", steps) == steps and stage(steps) == "degraded"
    manage(["ADD c 4"])
    expect stage(steps) == "protected" and files_on("a", banana).size == 1
  })
}

test "a rotten piece is mended on a drive that's over its capacity already" {
  with_drives([4, 4], () => {
    upload("ann", "bath")
    Leftover.data(0).plant("a", banana)
    rot(on_drive("a", "bath", "00000.data"))
    expect download("ann", "bath") == "bath"
    wait(1s)
    expect read_file(on_drive("a", "bath", "00000.data")) == "bath"
  })
}

test "a piece that changes its size on a full drive is mended" {
  with_drives([8, 8], () => {
    for clip in ["bath", "cake"] { upload("ann", clip) }
    write_file(on_drive("a", "bath", "00000.data"), each("", "ba", "bathtime"))
    expect download("ann", "bath") == "bath"
    wait(1s)
    expect read_file(on_drive("a", "bath", "00000.data")) == "bath"
  })
}

test "whatever fails while room is being made, both videos end up protected" {
  set_time_limit(120s)
  with_drives([8, 8], () => never_overfilled([8; 4], () => {
    upload("ann", "bathtime")
    for drive in ["c", "d"] { _ = ask("admin", "ADD {drive} 8") }
    _ = begin("ann", "cake day")
    _ = ask("admin", "FAIL a")
    upload("ann", "cake day")
    simulate(() => {
      _ = ask("admin", "REVIVE a")
      wait(1s)
    })

    manage(["REVIVE a"])
    for clip in ["bathtime", "cake day"] {
      expect stage(clip) == "protected" and outlasts_any_drive(["a", "b", "c", "d"], clip)
    }
  }))
}

// ## Drawn cases

type Index = Int where 0 <= it <= 9

// Nobody knows of the rot until the server looks.
test "a drive that comes back keeps the last copies, and gives up the rest of its room" (
  rotten: [(Index, Bool); 3],
  last_of_upload: Index,
) {
  set_time_limit(120s)
  clip = banana[..4 * (last_of_upload + 1)]
  with_small_drives(() => {
    wait_for_drive_a(clip)
    gone = Map.of_pairs(rotten)
    for index, is_parity_gone in gone {
      rot(on_drive("c", steps, "0000{index}.data"))
      if is_parity_gone { rot(on_drive("b", steps, "0000{index}-0000{index}.parity")) }
    }

    manage(["REVIVE a"])
    kept: List<Index> = if gone.values().has(true) { gone.keys() } else { [] }
    for index in kept {
      expect read_file(on_drive("a", steps, "0000{index}.data")) == piece_of(steps, index)
    }

    expect stage(clip) == if clip.size + 4 * kept.size <= 40 { "protected" } else { "waiting" }
  })
}

type Job = store | rebuild | upload_again

// A file that some other layout of a video, or a crash, could have left.
type Leftover = data(Index) | parity(Index, Index) | scrap(Index)

fn Leftover.plant(self, drive: Str, video: Str) {
  match self {
    :data(index) => write_file(on_drive(drive, video, "0000{index}.data"), piece_of(video, index))
    :parity(one, other) => {
      (first, last) = (min(one, other), max(one, other))
      path = on_drive(drive, video, "0000{first}-0000{last}.parity")
      write_file(path, xor_of(video, first, last))
    }
    :scrap(index) => write_file(on_drive(drive, video, "0000{index}.data"), "?".repeat(index))
  }
}

test "a video's own leftovers never stand in its way" (job: Job, planted: [(Leftover, Bool); 4]) {
  set_time_limit(120s)
  with_small_drives(() => {
    if job is not :store { upload("ann", steps) }
    manage(["FAIL a", "FAIL b", "ADD c 40"])
    if job is not :rebuild { manage(["ADD d 40"]) }
    for (file, is_on_c) in planted {
      file.plant(if is_on_c or job is :rebuild { "c" } else { "d" }, steps)
    }

    if job is :rebuild { manage(["REVIVE b"]) } else { upload("ann", steps) }
    expect stage(steps) == "protected" and download("ann", steps) == steps and holds("c") == 40
  })
}
