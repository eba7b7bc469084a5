// Finds the failures that nobody has reported.
import ./catalog { database }
import ./labels
import ./layout { Spot }
import ./names { DriveName, VideoId }
import ./reading
import ./recording
import ./tidying

// Notes whether a drive has gone, or has come back.
pub fn probe_drive(home: Path, name: DriveName) {
  // **A probe never undoes the admin's FAIL,** even one that comes while it waits for the drive.
  claim before catalog.Catalog.set_drive_status(state, drive, saved) {
    if state.drives.row(drive)?.status == :failed { saved is :failed }
  }

  status = database.state().drive(name).status
  if status is :failed { return }
  has_label = labels.has_label(home, name)
  if status.after_probe(has_label) == status { return }

  Log.line("drive {name} is {status.after_probe(has_label).name}")

  // Read the status again, since the admin may have failed the drive in the meantime.
  catalog.change(
    (state, _) => state.set_drive_status(name, state.drive(name).status.after_probe(has_label))
  )
}

// Reads a whole video, notes which of its pieces need rebuilding, and mends its records. Returns
// all that it couldn't read.
pub fn check_video(home: Path, id: VideoId) -> List<Spot> {
  // Files are removed only after a clean reading of the layout that the catalog has, once that has
  // its records.
  claim before tidying.remove_leftovers(tidied_home, tidied, layout) {
    tidied_home == home
      and tidied == id
      and last catalog.Catalog.video(_, id) returned stored
      and stored.layout == layout
      and last reading.find_damage(home, id, stored) returned damage
      and damage.is_empty()
      and last recording.mend_video(home, id) returned true
  }

  // What's recorded is what the reading found.
  claim before catalog.Catalog.record_check(_, checked, recorded) {
    checked == id
      and any reading.find_damage(_, read, _) returned damage { read == id and damage == recorded }
  }

  claim if succeeds { reading.find_damage(home, id, _) returned result }

  video = database.state().video(id)
  damage = reading.find_damage(home, id, video)
  if not damage.is_empty() {
    Log.line("{id} has {damage.size.with_noun("piece", "pieces")} that can't be read")

    // A drive that has only been unplugged mustn't be taken for damage.
    for drive in database.state().working_drives() { probe_drive(home, drive) }
  }

  catalog.change((state, _) => state.record_check(id, damage))
  is_recorded = recording.mend_video(home, id)
  if is_recorded and damage.is_empty() { tidying.remove_leftovers(home, id, video.layout) }
  damage
}

// Checks the patrol's next video. Returns false if no patrol is due or under way.
pub fn patrol_step(home: Path) -> Bool {
  if database.state().is_patrol_due(Clock.now()) {
    catalog.change((state, now) => state.begin_patrol(now))
  }

  id = database.state().patrol_next else return false
  _ = check_video(home, id)
  catalog.change((state, _) => state.patrol_past(id))
  true
}
