// Reads videos back from the drives, and trusts no byte that hasn't been checked.
import ./catalog { database }
import ./contents { fits, is_content_of, right_bytes }
import ./layout { Group, Spot }
import ./names { DriveName, VideoId }
import ./parity
import ./piece_files
import ./refusal { Refusal }
import ./video { Video }

// Whether every read so far gave the right bytes, but for those from one drive.
spec fn all_read_right_except(lost: DriveName, content: [List<u8>]) -> Bool {
  every piece_files.read(_, _, _, group, slot) returned found {
    group.pieces.get(slot)?.drive == lost
      or (found is some(bytes) and bytes == right_bytes(content, group, slot))
  }
}

// ## Downloads

pub fn download(home: Path, id: VideoId, index: Size) -> List<u8> {
  // **What's sent is what was uploaded,** as far as the piece's checksum can tell.
  claim if succeeds {
    any catalog.Catalog.video(_, asked) returned stored {
      asked == id and stored.has_piece(index, result)
    }
  }

  // **A download works with one drive missing,** or giving wrong bytes. It fails only if there's no
  // such video or piece, or a read was cut short.
  claim every content: List<List<u8>> {
    every lost: DriveName {
      if index < content.size
          and all_read_right_except(lost, content)
          and (every catalog.Catalog.video(_, _) returned stored {
            is_content_of(stored, content)
          }) {
        succeeds or catalog.Catalog.video failed _ or piece_files.read failed _
      }
    }
  }

  loop {
    video = database.state().video(id)
    if index >= video.layout.shape.piece_count() { fail Refusal.missing }

    group = video.layout.groups[video.layout.find_group(index)]
    slot = index - group.first
    if read_data(home, id, video, group, slot) is some(bytes) { return bytes }

    if group.pieces[slot].is_usable(database.state().working_drives()) { report_damage(id) }
    if rebuild_data(home, id, video, group, slot) is some(bytes) { return bytes }

    // The keeper may have moved the pieces in the meantime.
    if database.state().video(id).layout == video.layout { fail Refusal.lost }
  }
}

// Asks the keeper to check a video. The request that found the damage goes on even if this fails.
pub fn report_damage(id: VideoId) {
  if database.state().suspects.has(id) { return }
  catalog.change((state, _) => state.suspect(id)) catch e {
    Log.line("couldn't report damage to {id}: {e}")
  }
}

// ## Pieces

// Returns a data piece, from its own drive or else from the rest of its group.
pub fn read_piece(home: Path, id: VideoId, video: Video, index: Size) -> List<u8>? {
  claim if succeeds and result is some(bytes) { video.has_piece(index, bytes) }

  group = video.layout.groups[video.layout.find_group(index)]
  slot = index - group.first
  read_data(home, id, video, group, slot) else rebuild_data(home, id, video, group, slot)
}

// Whether each data piece could be downloaded from just these drives. It tries them as `download`
// would.
pub fn downloadable(home: Path, id: VideoId, video: Video, usable: Set<DriveName>) -> List<Bool> {
  var found = List<Bool>()
  for at, group in video.layout.groups {
    proof layout.groups_stay_inside(video.layout, at)
    absent = group.pieces.count(piece => not usable.has(piece.drive))
    for slot in 0..group.parity_slot() {
      is_there = usable.has(group.pieces[slot].drive)
      are_others_there = absent == if is_there { 0 } else { 1 }
      found.push(
        (is_there and read_data(home, id, video, group, slot) is not none)
          or (are_others_there and rebuild_data(home, id, video, group, slot) is not none)
      )
    }
  }

  found
}

// Returns a data piece from its own drive, if it's there and right.
fn read_data(home: Path, id: VideoId, video: Video, group: Group, slot: Size) -> List<u8>? {
  bytes = try piece_files.read(home, id, video.layout.shape, group, slot)
  if video.has_piece(group.first + slot, bytes) { bytes } else { none }
}

// Works out a data piece from the rest of its group, if they're all there and it comes out right.
fn rebuild_data(home: Path, id: VideoId, video: Video, group: Group, lost: Size) -> List<u8>? {
  proved require lost < group.parity_slot() and group.end() <= video.checksums.size
  claim if succeeds and result is some(bytes) { video.has_piece(group.first + lost, bytes) }
  claim if fails { piece_files.read failed _ }

  // It mixes the right pieces.
  claim every content: List<List<u8>> {
    if succeeds
        and is_content_of(video, content)
        and all_read_right_except(group.pieces[lost].drive, content) {
      result is some(bytes) and bytes == content[group.first + lost]
    }
  }

  shape = video.layout.shape
  var sum = List<u8>()
  for slot in 0..group.pieces.size {
    invariant every content: List<List<u8>> {
      if is_content_of(video, content)
          and all_read_right_except(group.pieces[lost].drive, content) {
        if slot < group.pieces.size {
          sum == parity.parity_without(content, group.first, group.first + slot, group.first + lost)
        } else {
          content[group.first + lost].is_prefix_of(sum)
        }
      }
    }

    prove every content: List<List<u8>> {
      if is_content_of(video, content) {
        content[group.first + lost].is_prefix_of(
          parity.xor(
            parity.parity_without(content, group.first, group.end(), group.first + lost),
            parity.parity_of(content, group.first, group.end()),
          )
        )
      }
    } by {
      parity.rebuilds_any_one_loss(content, group.first, group.end(), group.first + lost)
    }

    if slot != lost {
      parity.mix(edit sum, try piece_files.read(home, id, shape, group, slot))
    }
  }

  sum.truncate(group.size_of(lost, shape))
  if video.has_piece(group.first + lost, sum) { sum } else { none }
}

// ## Checks

// Whether no data piece that was read had the right checksum but the wrong bytes. That would take a
// collision in SHA-256.
pub spec fn met_no_collision(video: Video, content: [List<u8>]) -> Bool {
  every piece_files.read(_, _, _, group, slot) returned found {
    if found is some(bytes)
        and slot < group.parity_slot()
        and fits(video, group.first + slot, bytes) {
      bytes == right_bytes(content, group, slot)
    }
  }
}

// Whether this piece of the video has been read from its drive, and had the right bytes.
spec fn was_read_right(
  home: Path,
  id: VideoId,
  content: [List<u8>],
  group: Group,
  slot: Int,
) -> Bool {
  any piece_files.read(read_home, read_id, _, read_group, read_slot) returned some(bytes) {
    read_home == home
      and read_id == id
      and read_group == group
      and read_slot == slot
      and bytes == right_bytes(content, group, slot)
  }
}

spec fn all_read_right(content: [List<u8>]) -> Bool {
  every piece_files.read(_, _, _, group, slot) returned found {
    found is some(bytes) and bytes == right_bytes(content, group, slot)
  }
}

// Whether every piece of every group, parity included, has been read and had the right bytes.
pub spec fn was_read_whole(home: Path, id: VideoId, video: Video, content: [List<u8>]) -> Bool {
  every group in video.layout.groups {
    every slot in 0..group.pieces.size { was_read_right(home, id, content, group, slot) }
  }
}

// Reads every piece of a video, parity included, and returns the ones that are missing or wrong.
pub fn find_damage(home: Path, id: VideoId, video: Video) -> List<Spot> {
  // **It finds no damage only if every piece of every group was read, and was right.**
  claim every content: List<List<u8>> {
    if succeeds
        and result.is_empty()
        and is_content_of(video, content)
        and met_no_collision(video, content) {
      was_read_whole(home, id, video, content)
    }
  }

  // It raises no false alarm.
  claim every content: List<List<u8>> {
    if succeeds and is_content_of(video, content) and all_read_right(content) { result.is_empty() }
  }

  claim if fails { piece_files.read failed _ }

  var damage = List<Spot>()
  for at, group in video.layout.groups {
    invariant every content: List<List<u8>> {
      if damage.is_empty() and is_content_of(video, content) and met_no_collision(video, content) {
        every done in 0..at {
          every slot in 0..video.layout.groups[done].pieces.size {
            was_read_right(home, id, content, video.layout.groups[done], slot)
          }
        }
      }
    }

    proof layout.groups_stay_inside(video.layout, at)
    for slot in find_bad_slots(home, id, video, group) { damage.push(Spot { group: at, slot }) }
  }

  damage
}

fn find_bad_slots(home: Path, id: VideoId, video: Video, group: Group) -> List<Size> {
  proved require group.end() <= video.checksums.size
  claim every content: List<List<u8>> {
    if succeeds
        and result.is_empty()
        and is_content_of(video, content)
        and met_no_collision(video, content) {
      every slot in 0..group.pieces.size { was_read_right(home, id, content, group, slot) }
    }
  }

  claim every content: List<List<u8>> {
    if succeeds and is_content_of(video, content) and all_read_right(content) { result.is_empty() }
  }

  claim if fails { piece_files.read failed _ }

  var sum = List<u8>(), bad = List<Size>()
  for slot in 0..group.parity_slot() {
    invariant every content: List<List<u8>> {
      if bad.is_empty() and is_content_of(video, content) and met_no_collision(video, content) {
        sum == parity.parity_of(content, group.first, group.first + slot)
          and every done in 0..slot { was_read_right(home, id, content, group, done) }
      }
    }

    invariant every content: List<List<u8>> {
      if is_content_of(video, content) and all_read_right(content) {
        bad.is_empty() and sum == parity.parity_of(content, group.first, group.first + slot)
      }
    }

    if read_data(home, id, video, group, slot) is some(bytes) {
      parity.mix(edit sum, bytes)
    } else {
      bad.push(slot)
    }
  }

  shape = video.layout.shape
  stored = piece_files.read(home, id, shape, group, group.parity_slot())
    else return bad + [group.parity_slot()]
  is_parity_wrong = match bad {
    [] => stored != sum
    [slot] => {
      parity.mix(edit sum, stored)
      not video.has_piece(group.first + slot, sum[..group.size_of(slot, shape)])
    }
    else => false  // There's too little left to tell.
  }

  if is_parity_wrong { bad.push(group.parity_slot()) }
  bad
}
