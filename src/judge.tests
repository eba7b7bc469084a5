// Judges a video from the files on the drives, by code that shares nothing with the server's.
import system { Disks }
import tasks
import server/scenarios { main_host, read_file_bytes }
import ./scene { drive_name, files_on, piece_count, piece_of }

// A file whose bytes are right. It's one piece of the video, or the parity of a run of them.
type Intact { drive: Text, first: Int, last: Int, is_parity: Bool }

pub fn xor_of(content: Str, first: Int, last: Int) -> List<u8> {
  var xor = List.filled(piece_of(content, first).size, u8(0))
  for index in first..=last {
    for at, byte in piece_of(content, index).bytes { xor[at] ^= byte }
  }

  xor
}

fn judge_file(drive: Str, content: Str, path: Str) -> Intact? {
  (numbers, kind) = (try path.cut_last('/').1).cut('.')
  (from, to) = numbers.cut('-')
  (first, last) = (try from.to_int(), try (to else from).to_int())
  if read_file_bytes(path) != xor_of(content, first, last) { return none }
  Intact { drive, first, last, is_parity: kind == "parity" }
}

fn intact_files(drives: [Text], content: Str) -> List<Intact> {
  drives.flat_map(
    drive => files_on(drive, content).filter_map(path => judge_file(drive, content, path))
  )
}

// Whether these files have each piece of the video, or else parity and the rest of a run with it.
fn are_enough(files: [Intact], content: Str) -> Bool {
  var held = List.filled(piece_count(content), false)
  for file in files {
    if not file.is_parity { held[file.first] = true }
  }

  var known = copy held
  for file in files {
    if file.is_parity and held[file.first..file.last + 1].count(is_held => not is_held) == 1 {
      for index in file.first..=file.last { known[index] = true }
    }
  }

  known.all(is_known => is_known)
}

pub fn can_rebuild(drives: [Text], content: Str) -> Bool {
  are_enough(intact_files(drives, content), content)
}

pub fn outlasts_any_drive(drives: [Text], content: Str) -> Bool {
  files = intact_files(drives, content)
  not drives.is_empty()
    and drives.all(lost => are_enough(files.filter(file => file.drive != lost), content))
}

// The total size of the pieces in a drive's folder.
pub fn holds(drive: Str) -> Int {
  folder = "data/drives/{drive}/"
  main_host().edit_disk(disk => {
    var total = 0
    for path, bytes in disk.files {
      is_piece = path.ends_with(".data") or path.ends_with(".parity")
      if is_piece and path.starts_with(folder) and not path.contains("/.") { total += bytes.size }
    }

    total
  })
}

// Runs `scene`, and fails if drive a, b, c or so on ever holds more than its capacity. Saving or
// removing a file takes longer than this sleeps, so no moment is missed.
pub fn never_overfilled(capacities: [Int], scene: concurrent fn()) {
  tasks.cancel_when(scene, () => {
    var seen = 0
    while tasks.sleep(1ms) is :woke {
      if Disks.change_count() == seen { continue }
      seen = Disks.change_count()
      for at, capacity in capacities { expect holds(drive_name(at)) <= capacity }
    }
  })
}
