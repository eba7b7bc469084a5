// The server writes its records, and keeps them right.
import io
import server/saved_state
import server/scenarios {
  day, kill, main_host, move_clock, power_loss, read_file_bytes, remove_file, start, wait,
  write_file,
}
import ./scene {
  ask, begin, download, found, id_of, is_safe, lose_disk, manage, record_of, records_on, recover,
  rot, stage, upload, with_drives,
}

with scenarios

const clip = "first steps"

test "each drive has a record of itself and of its videos, and they take none of its room" {
  with_drives([11, 11, 1], () => {
    upload("ann", clip)
    expect ask("ann", "DRIVES")
      == "DRIVE a working 11 11\nDRIVE b working 11 11\nDRIVE c working 1 0\nOK"

    power_loss()
    expect ["a", "b", "c"].map(drive => records_on(drive).size) == [2, 2, 1]
  })
}

test "a drive that won't take a record is left out" {
  with_drives([100, 100, 100], () => {
    write_file("{record_of("b", clip)}/x", "a folder where the file should go")
    upload("ann", clip)
    expect is_safe("ann", clip) and ask("ann", "DRIVES").contains("DRIVE b working 100 0\n")
  })
}

fn contents(path: Str) -> List<u8> { read_file_bytes(path) else panic("there's no {path}") }

type Harm = removed | changed | cut_short | swapped | outdated

test "a bad record holds back the advice, until SPACE or a patrol has it written again" {
  (harm, is_of_drive, is_asked) = (each(Harm.all), each(true, false), each(true, false))
  with_drives([100, 100], () => {
    for video in [clip, "bath"] { upload("ann", video) }
    earlier = contents(record_of("b", clip))
    manage(["FAIL a", "ADD c 100"])

    path: Text = if is_of_drive { "data/drives/b/records/drive" } else { record_of("b", clip) }
    other: Text = if is_of_drive { "data/drives/c/records/drive" } else { record_of("b", "bath") }
    good = contents(path)
    match harm {
      :removed => remove_file(path)
      :changed => rot(path)
      :cut_short => write_file(path, good[..good.size / 2])
      :swapped => write_file(path, contents(other))
      :outdated => write_file(path, earlier)
    }

    if is_asked { expect not is_safe("ann", clip) } else { move_clock(day * 30) }
    wait(if is_asked { 1s } else { 62s })
    expect contents(path) == good and is_safe("ann", clip)
  })
}

test "a video isn't safe while one of its records can't be written" {
  with_drives([100, 100], () => {
    upload("ann", clip)
    remove_file(record_of("b", clip))
    write_file("{record_of("b", clip)}/x", "a folder where the file should go")
    for _ in 0..2 {
      expect not is_safe("ann", clip)
      wait(2s)
    }
  })
}

test "an old record goes with its leftovers" {
  with_drives([100, 100], () => {
    upload("ann", clip)
    manage(["FAIL a", "ADD c 100"])
    expect records_on("a").has(record_of("a", clip))
    manage(["REVIVE a"])
    expect records_on("a") == ["data/drives/a/records/drive"]
  })
}

// Stops the server, and leaves what a build from before there were records would have, had it
// stored this one video on drives a and b.
fn go_back_to_before_records(video: Str) {
  kill()
  id = VideoId(id_of(video))
  stored = VideoRecord.decode(contents(record_of("a", video)), id) else panic("it's damaged")
  for path in records_on("a") + records_on("b") { remove_file(path) }
  main_host().run_function(() => make_old_catalog(stored) catch e { panic("{e}") })
}

fn make_old_catalog(stored: VideoRecord) {
  io.remove_tree("data/catalog")
  with saved_state.Store = database.open_in("data/catalog") {
    catalog.change((state, now) => {
      for drive, capacity in stored.capacities { state.add_drive(drive, capacity) }
      state.begin_patrol(now)
      state.put_video(stored.id, Video { ..stored.video, edition: 0 })
    })
  }
}

test "videos from before there were records get theirs with no request" {
  with_drives([40, 40], () => {
    upload("ann", clip)
    go_back_to_before_records(clip)
    start([])
    wait(1s)
    expect records_on("a").size == 2 and records_on("b").size == 2
    if each(true, false) {
      lose_disk(() => {})
      expect recover() == [found(clip), "OK 1"]
    }

    expect stage(clip) == "protected" and download("bo", clip) == clip
    expect begin("ann", clip) == "OK 3 3 4" and is_safe("ann", clip)
  })
}
