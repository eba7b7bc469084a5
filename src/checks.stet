// Finds the failures that nobody has reported.
import ./catalog { database }
import ./drives

// Notes which drives have gone, and which have come back.
pub fn probe_drives(home: Path) {
  for (name, drive) in database.state().drives.all().to_list() {
    if drive.status is :failed { continue }
    has_label = drives.has_label(home, name)
    if drive.status.after_probe(has_label) == drive.status { continue }

    Log.line("drive {name} is {drive.status.after_probe(has_label).name}")

    // Read the status again, since the admin may have failed the drive in the meantime.
    catalog.change(
      state => state.set_drive_status(name, state.drive(name).status.after_probe(has_label))
    )
  }
}
