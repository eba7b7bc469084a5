import ./planner
import ./shape { Shape }

const id: VideoId = "a".repeat(64)

// Every name and number in it is as long as it can be.
fn sample(pieces: Int, drives: Int) -> VideoRecord {
  all = List.filled_by(drives, at => DriveName("{at.zero_pad(32)}"))
  shape = Shape { size: pieces * (4 << 20), piece_size: 4 << 20 }
  layout = planner.plan(shape, Map.of(all, drive => (drive, 1 << 50))) else panic("there's room")
  checksums = List.filled(pieces, sha256.sha256("piece"))
  VideoRecord {
    id,
    video: Video { title: "t".repeat(255), checksums, layout, edition: 1 << 50 },
    capacities: Map.of(all, drive => (drive, Capacity(1 << 50))),
  }
}

test "a record reads back, but not as another's" {
  (of_video, of_drive) = (sample(3, 3), DriveRecord { name: "attic", capacity: 7 })
  expect VideoRecord.decode(of_video.encode(), id) == of_video
  expect VideoRecord.decode(of_video.encode(), "b".repeat(64)) is none
  expect VideoRecord.decode(of_drive.encode(), id) is none
  expect DriveRecord.decode(of_drive.encode(), "attic") == of_drive
  expect DriveRecord.decode(of_drive.encode(), "laptop") is none
}

test "a record is ignored if any byte is changed, or it's cut short anywhere" {
  file = sample(3, 3).encode()
  for at in 0..file.size {
    var changed = copy file
    changed[at] ^= 1
    expect VideoRecord.decode(changed, id) is none and VideoRecord.decode(file[..at], id) is none
  }
}

test "records are no larger than README.md says" {
  (pieces, drives) = (each(1, 99, 16_384), each(2, 100))
  size = sample(pieces, drives).encode().size
  expect size <= 500 + 120 * pieces + 50 * drives and size <= max_size
  expect DriveRecord { name: "a".repeat(32), capacity: 1 << 50 }.encode().size < 100
}
