// Writes videos to the drives. Its callers take turns, so nothing else takes the room that a plan
// has counted on.
import ./catalog { Upload, database }
import ./checks
import ./contents { fits, right_bytes }
import ./drives { DriveFault }
import ./inbox
import ./labels
import ./layout { Group, Layout, Spot }
import ./names { DriveName, VideoId }
import ./parity
import ./piece_files
import ./planner { Rooms }
import ./reading
import ./recording
import ./refusal { Refusal }
import ./retries { OldDamage, RecordRefused }
import ./room { Write }
import ./shape { Shape }
import ./tidying
import ./video { Video }

// Moves a complete upload to the drives. If there's no room, it stays in the inbox.
pub fn store_upload(home: Path, id: VideoId, upload: Upload) {
  // Nothing is written unless the whole layout fits in the room that the catalog had.
  claim before write_layout(_, _, video, _) {
    last catalog.Catalog.rooms returned rooms and every drive: DriveName {
      video.layout.bytes_on(drive) <= planner.room_of(rooms, drive)
    }
  }

  // It also fits beside what the drives really hold.
  claim before write_layout(_, _, planned, source) {
    has_made_room(home, id, planned.layout, source)
  }

  // The checksums that are stored are the ones that were checked against the id.
  claim before adopt(_, adopted, video, _, _) {
    adopted == id
      and last inbox.checksums(home, id, upload) returned found
      and found == video.checksums
  }

  // The inbox keeps the pieces until the drives have them.
  claim before inbox.discard(_, discarded) { discarded == upload and adopt returned _ }

  // An upload starts over only if the inbox has lost part of it.
  claim before catalog.Catalog.restart_upload(_, restarted, _, _) {
    inbox.checksums(_, restarted, _) failed inbox.Spoiled
      or (restarted == id and fetch failed inbox.Spoiled)
  }

  retries.run(:upload, means => {
    // A catalog from a backup can list an upload that went with the disk. If that waited for room,
    // it would keep RECOVER from its video.
    if not inbox.has_folder(home, upload) { _ = inbox.checksums(home, id, upload) }

    layout = planner.plan(upload.shape, copy means.rooms) else return
    room.make(home, id, writes_for(layout, :inbox(upload)), means.rooms)
    video = Video { title: upload.title, checksums: inbox.checksums(home, id, upload), layout }
    write_layout(home, id, video, :inbox(upload))
    adopt(home, id, video, :inbox(upload))
    inbox.discard(home, upload)
  }) catch inbox.Spoiled(_) {
    inbox.start_over(id, upload)
  }
}

// Makes a degraded video protected again, if there's room. With spare drives, only the pieces that
// can't stay are written. Without, the video is laid out afresh, in groups that are narrow enough.
pub fn rebuild(home: Path, id: VideoId) {
  // Nothing is written unless what each drive gains fits in the room that the catalog had.
  claim before write_layout(_, _, rebuilt, source) {
    source is :drives(known)
      and last catalog.Catalog.rooms returned rooms
      and any catalog.Catalog.video(_, asked) returned stored {
        asked == id
          and known.layout.has_places_of(stored.layout)
          and rebuilt.checksums == stored.checksums
          and rebuilt.layout.shape == stored.layout.shape
          and every drive: DriveName {
            rebuilt.layout.bytes_on(drive) - stored.layout.bytes_on(drive)
              <= planner.room_of(rooms, drive)
          }
      }
  }

  // It also fits beside what the drives really hold.
  claim before write_layout(_, _, planned, source) {
    has_made_room(home, id, planned.layout, source)
  }

  retries.run(:rebuild(home, id), means => {
    stored = database.state().video(id)
    working = database.state().working_drives()
    if stored.layout.health(working) is not :degraded { return }

    var marked = copy stored.layout
    marked.mark_damage(stored.layout.damage() + means.bad_spots, working)
    video = Video { ..stored, layout: marked }
    layout = planner.patch(video.layout, working.difference(means.barred), copy means.rooms)
      else planner.plan(video.layout.shape, copy means.rooms) else {
        if not means.barred.is_empty() { keep_what_was_mended(home, id) }
        return
      }

    room.make(home, id, writes_for(layout, :drives(video)), means.rooms)
    rebuilt = Video { ..video, layout }
    write_layout(home, id, rebuilt, :drives(video))
    adopt(home, id, rebuilt, :drives(video))
    Log.line("rebuilt {id}")
  })
}

// A try that got as far as the records may have mended pieces in place. With nowhere else for the
// video to go, only a check can tell the catalog that those are good now.
fn keep_what_was_mended(home: Path, id: VideoId) {
  _ = checks.check_video(home, id)
  Log.line("couldn't rebuild {id}: the drives that take its record haven't the room")
}

// Gives a stored video this layout, so long as the `needed` drives are there until it's saved.
pub fn relocate(home: Path, id: VideoId, video: Video, layout: Layout, needed: [DriveName]) {
  // Nothing is written unless it fits beside what the drives really hold.
  claim before write_layout(_, _, planned, source) {
    has_made_room(home, id, planned.layout, source)
  }

  claim if succeeds {
    catalog.change<()>(_) returned _
      and any catalog.Catalog.put_video(_, saved_id, saved) returned _ {
        saved_id == id and saved.layout == layout
      }
  }

  writes = writes_for(layout, :drives(video))
  var gains = Rooms()
  for file in writes { gains.get_or_insert(file.drive, 0) += file.size }
  room.make(home, id, writes, gains)

  moved = Video { ..video, layout }
  write_layout(home, id, moved, :drives(video))
  adopt(home, id, moved, :drives(video), needed)
}

// ## Writing

// Where a video's data pieces are, while its new layout is being written.
type Source = inbox(Upload) | drives(Video)

spec fn Source.is_of(self, video: Video) -> Bool {
  if self is :drives(stored) { stored.checksums == video.checksums }
}

// The group that the drives hold now, at this position in the video.
fn Source.group_at(self, at: Size) -> Group? {
  match self {
    :inbox(_) => none
    :drives(stored) => stored.layout.groups.get(at)
  }
}

fn Source.needs_writing(self, layout: Layout, spot: Spot) -> Bool {
  layout.groups[spot.group].slots_unlike(@group_at(spot.group)).has(spot.slot)
}

spec fn has_made_room(home: Path, id: VideoId, layout: Layout, source: Source) -> Bool {
  last room.make(home, id, writes, _) returned _
    and lists_groups(writes, layout, source, layout.groups.size)
}

// Whether `writes` has every file of a layout's first `count` groups that isn't in place already.
spec fn lists_groups(writes: [Write], layout: Layout, source: Source, count: Int) -> Bool {
  every at, group in layout.groups {
    every slot in 0..group.pieces.size {
      at >= count
        or group.shares_slot_with(source.group_at(at), slot)
        or lists(writes, layout.shape, group, slot)
    }
  }
}

spec fn lists(writes: [Write], shape: Shape, group: Group, slot: Size) -> Bool {
  any file in writes {
    group.pieces.get(slot)?.drive == file.drive
      and file.name == piece_files.file_name(group, slot)
      and file.size == group.exact_size_of(slot, shape)
  }
}

fn writes_for(layout: Layout, source: Source) -> List<Write> {
  claim lists_groups(result, layout, source, layout.groups.size)

  var writes = List<Write>()
  for at, group in layout.groups {
    needed = group.slots_unlike(source.group_at(at))
    for done, slot in needed {
      invariant lists_groups(writes, layout, source, at)
      invariant every earlier in needed[..done] { lists(writes, layout.shape, group, earlier) }

      writes.push(Write {
        drive: group.pieces[slot].drive,
        name: piece_files.file_name(group, slot),
        size: group.size_of(slot, layout.shape),
      })
    }
  }

  writes
}

// Whether no piece that was fetched had the right checksum but the wrong bytes. That would take a
// collision in SHA-256.
spec fn fetched_no_collision(video: Video, content: [List<u8>]) -> Bool {
  every fetch(_, _, _, _, index) returned piece {
    if fits(video, index, piece) { content.get(index) == piece }
  }
}

spec fn was_written(home: Path, id: VideoId, group: Group, slot: Int) -> Bool {
  any piece_files.write(to_home, to_id, to_group, to_slot, _) returned _ {
    to_home == home and to_id == id and to_group == group and to_slot == slot
  }
}

fn write_layout(home: Path, id: VideoId, video: Video, source: Source) {
  proved require source.is_of(video)

  // **What's written to a slot is what belongs there,** be it a piece or its group's parity.
  claim before piece_files.write(_, to_id, group, slot, bytes) {
    to_id == id and video.layout.groups.has(group) and every content: List<List<u8>> {
      if fetched_no_collision(video, content) { bytes == right_bytes(content, group, slot) }
    }
  }

  // Every slot is written, unless its piece is in place already.
  claim if succeeds {
    every at, group in video.layout.groups {
      every slot in 0..group.pieces.size {
        was_written(home, id, group, slot) or group.shares_slot_with(source.group_at(at), slot)
      }
    }
  }

  for at, group in video.layout.groups {
    invariant every done in 0..at {
      every slot in 0..video.layout.groups[done].pieces.size {
        was_written(home, id, video.layout.groups[done], slot)
          or video.layout.groups[done].shares_slot_with(source.group_at(done), slot)
      }
    }

    write_group(home, id, video, source, group, group.slots_unlike(source.group_at(at)))
  }
}

fn write_group(
  home: Path,
  id: VideoId,
  video: Video,
  source: Source,
  group: Group,
  needed: [Size],
) {
  proved require source.is_of(video)
  claim before piece_files.write(_, to_id, to_group, slot, bytes) {
    to_id == id and to_group == group and every content: List<List<u8>> {
      if fetched_no_collision(video, content) { bytes == right_bytes(content, group, slot) }
    }
  }

  claim if succeeds {
    every slot in 0..group.pieces.size {
      if needed.has(slot) { was_written(home, id, group, slot) }
    }
  }

  if needed.is_empty() { return }

  var sum = List<u8>()
  for slot in 0..group.parity_slot() {
    invariant every content: List<List<u8>> {
      if fetched_no_collision(video, content) {
        sum == parity.parity_of(content, group.first, group.first + slot)
      }
    }

    invariant every done in 0..slot {
      if needed.has(done) { was_written(home, id, group, done) }
    }

    piece = fetch(home, id, video, source, group.first + slot)
    if needed.has(slot) { piece_files.write(home, id, group, slot, piece) }
    parity.mix(edit sum, piece)
  }

  if needed.has(group.parity_slot()) {
    piece_files.write(home, id, group, group.parity_slot(), sum)
  }
}

// Returns a data piece that has the right checksum.
fn fetch(home: Path, id: VideoId, video: Video, source: Source, index: Size) -> List<u8> {
  proved require source.is_of(video)
  claim if succeeds { fits(video, index, result) }

  match source {
    :inbox(upload) => {
      piece = inbox.read_piece(home, upload, index)
      if not video.has_piece(index, piece) { fail inbox.Spoiled {} }
      piece
    }
    :drives(stored) => reading.read_piece(home, id, stored, index) else fail Refusal.lost
  }
}

// ## Saving

// Saves a layout whose pieces have been written, if they all read back right and the `needed`
// drives are still there.
fn adopt(home: Path, id: VideoId, video: Video, source: Source, needed: [DriveName] = []) {
  claim before catalog.change<()>(_) {
    last reading.find_damage(home, id, video) returned damage and damage.is_empty()
  }

  // **A record never names a piece that isn't there yet,** and the layout is saved only once it has
  // its records.
  claim before recording.publish(_, recorded_id, recorded) {
    recorded_id == id
      and recorded == video
      and last reading.find_damage(home, id, video) returned damage
      and damage.is_empty()
  }

  claim before catalog.Catalog.put_video(_, saved_id, saved) {
    saved_id == id
      and saved.title == video.title
      and saved.checksums == video.checksums
      and saved.layout == video.layout
      and any recording.publish(_, _, _) returned edition { saved.edition == edition }
  }

  // The old pieces stay until the new layout is on disk.
  claim before tidying.remove_leftovers(_, tidied, layout) {
    tidied == id and layout == video.layout and catalog.change<()>(_) returned _
  }

  claim if succeeds {
    catalog.change<()>(_) returned _ and catalog.Catalog.put_video returned _
  }

  bad = reading.find_damage(home, id, video)
  if bad.first() is some(first) {
    spots = bad.filter(spot => not source.needs_writing(video.layout, spot))
    if spots.has(first) { fail OldDamage { spots } }
    drive = video.layout.groups[first.group].pieces[first.slot].drive
    fail DriveFault { drive, cause: "a piece didn't read back" }
  }

  edition = recording.publish(home, id, video) catch DriveFault(fault) {
    fail RecordRefused { fault }
  }

  for drive in needed { labels.check_present(home, drive) }
  catalog.change((state, _) => state.put_video(id, Video { ..video, edition }))
  tidying.remove_leftovers(home, id, video.layout)
}
