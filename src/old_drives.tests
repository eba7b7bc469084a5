// A video that downloads whole is rebuilt, whatever else is wrong with its old drives.
import server/scenarios { remove_file, wait, write_file }
import ./judge { holds, never_overfilled, outlasts_any_drive }
import ./samples { ClipSize, Pick, footage, v }
import ./scene {
  ask, block, cut_off_anywhere, download, drive_name, drive_rows, files_on, found, is_safe,
  lose_disk, make_read_only, manage, on_drive, recover, remove_folder, remove_tree, rot, stage,
  upload, with_drives,
}

with scenarios

fn replace_records_with_a_file(drive: Str) {
  remove_tree("data/drives/{drive}/records")
  write_file("data/drives/{drive}/records", "not a folder")
}

test "a video is rebuilt off a drive that won't take its record" {
  (is_read_only, room) = (each(true, false), each(1000, 40))
  with_drives([100, 100], () => {
    upload("ann", v)
    if is_read_only { make_read_only("b") } else { replace_records_with_a_file("b") }
    manage(["FAIL a", "ADD c {room}", "ADD d {room}"])
    expect stage(v) == "protected" and is_safe("ann", v)
    expect drive_rows()
      == ["a failed 100 0", "b working 100 0", "c working {room} 40", "d working {room} 40"]
    expect ask("admin", "FAIL b") == "OK" and is_safe("ann", v) and download("bo", v) == v
  })
}

test "a video on three drives is rebuilt off a read-only one, even if the spares have just the room" {
  spares: List<Text> = each(["d 1000", "e 1000", "f 1000"], ["d 20", "e 20"])
  with_drives([20, 20, 20], () => {
    upload("ann", v)
    make_read_only("b")
    manage(["FAIL a"])
    for spare in spares { manage(["ADD {spare}"]) }
    expect ask("admin", "FAIL b") == "OK" and is_safe("ann", v) and download("bo", v) == v
  })
}

test "with nowhere else to go, a bad piece beside a read-only drive is still mended in place" {
  with_drives([40, 40], () => {
    upload("ann", v)
    make_read_only("b")
    rot(files_on("a", v)[3])
    expect download("bo", v) == v
    wait(2s)
    expect stage(v) == "protected" and outlasts_any_drive(["a", "b"], v)
  })
}

test "wherever such a rebuild is cut off, the drives alone give the video back, and it's rebuilt" {
  set_time_limit(120s)
  with_drives([8, 8], () => {
    upload("ann", "bathtime")
    make_read_only("b")
    manage(["ADD c 8", "ADD d 8"])
    cut_off_anywhere(
      () => { _ = ask("admin", "FAIL a") },
      step: 10ms,
      until: 390ms,
      is_over: () => holds("c") == 8 and holds("d") == 8,
      crash: () => lose_disk(() => remove_folder("a")),
    )

    expect recover() == [found("bathtime"), "OK 1"] and download("bo", "bathtime") == "bathtime"
    expect stage("bathtime") == "protected"
  })
}

test "a bad bit in the parity beyond a lost short piece's end doesn't stop the rebuild" {
  spares: List<Text> = each(["ADD d 1000", "ADD e 1000"], ["ADD d 1"])
  with_drives([100, 100, 100], () => {
    upload("ann", "hello")
    rot(on_drive("c", "hello", "00000-00001.parity"), at: 3)
    for spare in spares { manage([spare]) }
    manage(["FAIL b"])
    expect stage("hello") == "protected" and is_safe("ann", "hello")
    expect ask("admin", "FAIL {each("a", "c", "d")}") == "OK" and download("bo", "hello") == "hello"
  })
}

test "a video is rebuilt though that bit was known of, and is on a read-only drive" {
  with_drives([4, 4, 4], () => {
    upload("ann", "hello")
    rot(on_drive("c", "hello", "00000-00001.parity"), at: 3)
    make_read_only("c")
    expect not is_safe("ann", "hello")
    wait(2s)
    manage(["FAIL b", "ADD d 4", "ADD e 1"])
    expect is_safe("ann", "hello")
  })
}

// ## Every kind of flaw

type DriveCount = Int where 2 <= it <= 4

type Flaw =
  | read_only
  | no_records
  | rotten(file: Pick, byte: Pick)
  | removed(file: Pick)
  | blocked(file: Pick)  // A folder has taken the file's place.

fn Flaw.strike(self, drive: Str, video: Str) {
  paths = files_on(drive, video)
  if paths.is_empty() { return }
  match self {
    :read_only => make_read_only(drive)
    :no_records => replace_records_with_a_file(drive)
    :rotten(file, byte) => rot(paths[file % paths.size], byte)
    :removed(file) => remove_file(paths[file % paths.size])
    :blocked(file) => {
      path = paths[file % paths.size]
      remove_file(path)
      block(path)
    }
  }
}

// The spares come one at a time and have no room over, so what a failed try leaves has to make way.
fn expect_rebuild(size: Int, drive_count: Int, flaws: [(Flaw, Pick)], failed: Pick) {
  video = footage(size)
  capacities = List.filled(drive_count, size)
  names = List.filled_by(capacities.size + 2, at => drive_name(at))
  with_drives(capacities, () => never_overfilled(capacities + [size, size], () => {
    upload("ann", video)
    holders = names.filter(drive => not files_on(drive, video).is_empty())

    // A read-only drive can't be given another flaw.
    for (flaw, pick) in flaws.sorted_by(((flaw, _)) => flaw is :read_only) {
      flaw.strike(holders[pick % holders.size], video)
    }

    gone = holders[failed % holders.size]
    manage(["FAIL {gone}"])
    if download("bo", video) != video { return }

    for spare in names[capacities.size..] { manage(["ADD {spare} {size}"]) }
    expect stage(video) == "protected" and is_safe("ann", video)
    expect outlasts_any_drive(names.filter(drive => drive != gone), video)
  }))
}

test "whichever drive has a flaw and whichever fails, a video that downloads whole is rebuilt" {
  set_time_limit(120s)
  flaw: Flaw = each(:read_only, :no_records, :rotten(0, 0), :removed(1), :blocked(0))
  expect_rebuild(each(5, 11), 3, [(flaw, each(0..3))], each(0..3))
}

test "whichever byte has rotted and whichever drive fails, a video that downloads whole is rebuilt" {
  set_time_limit(120s)
  flaw = Flaw.rotten(0, each(0..4))
  expect_rebuild(each(5, 7), 3, [(flaw, each(0..3))], each(0..3))
}

test "whatever mix of flaws its drives have, a video that downloads whole is rebuilt" (
  size: ClipSize,
  drive_count: DriveCount,
  flaws: [(Flaw, Pick); 3],
  failed: Pick,
) {
  set_time_limit(120s)
  expect_rebuild(size, drive_count, flaws, failed)
}
