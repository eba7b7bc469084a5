// The files on the simulated drives. Each drive is a folder under drives/, which holds a label with
// the drive's name.
import io
import ./names { DriveName }

// Makes a drive's folder and label. Whatever is already in the folder stays there.
pub fn prepare(home: Path, drive: DriveName) {
  io.make_folders("{home}/drives/{drive}")
  io.save("{home}/drives/{drive}/label.txt", drive)
}
