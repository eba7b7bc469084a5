// Writes videos to the drives. Only the keeper calls this, so nothing else takes the room that a
// plan has counted on.
import ./catalog { Upload, database }
import ./drives { DriveFault }
import ./inbox
import ./layout { Group }
import ./names { VideoId }
import ./parity
import ./planner { Rooms }
import ./reading
import ./refusal { Refusal }
import ./video { Video }

// Moves a complete upload to the drives. If there's no room, it stays in the inbox.
pub fn store_upload(home: Path, id: VideoId, upload: Upload) {
  avoiding_faults(rooms => {
    layout = planner.plan(upload.shape, copy rooms) else return
    video = Video { title: upload.title, checksums: inbox.checksums(home, id, upload), layout }
    for group in layout.groups {
      write_group(home, id, group, none, index => {
        piece = inbox.read_piece(home, upload, index)
        if not video.has_piece(index, piece) { fail inbox.Spoiled {} }
        piece
      })
    }

    adopt(home, id, video)
    inbox.discard(home, upload)
  }) catch inbox.Spoiled(_) {
    Log.line("the inbox lost part of {id}, so its upload starts over")
    catalog.change((state, now) => state.restart_upload(id, upload.ticket, now))
  }
}

// Makes a degraded video protected again, if there's room. With a spare drive, only the lost pieces
// are written. Without one, the video is laid out afresh, in groups that are narrow enough.
pub fn rebuild(home: Path, id: VideoId) {
  video = database.state().video(id)
  avoiding_faults(rooms => {
    working = database.state().working_drives()
    if video.layout.health(working) is not :degraded { return }

    layout = planner.patch(video.layout, working, copy rooms)
      else planner.plan(video.layout.shape, copy rooms)
      else return
    for at, group in layout.groups {
      kept = video.layout.groups.get(at)
      write_group(
        home,
        id,
        group,
        kept,
        index => reading.read_piece(home, id, video, index) else fail Refusal.lost,
      )
    }

    adopt(home, id, Video { ..video, layout })
    Log.line("rebuilt {id}")
  })
}

// Runs `attempt`, and again without any drive that lets it down.
fn avoiding_faults<E>(attempt: fn(Rooms) fails E | DriveFault) {
  var rooms = database.state().rooms()
  loop {
    attempt(rooms) catch DriveFault(fault) {
      Log.line("{fault}")
      if rooms.swap_remove(fault.drive) is none { fail fault }
      continue
    }

    return
  }
}

// Writes a group's pieces, but for those that `before` already has in good order on the same drive.
fn write_group<E>(
  home: Path,
  id: VideoId,
  group: Group,
  before: Group?,
  read_piece: fn(Size) -> List<u8> fails E,
) {
  needed = group.slots_unlike(before)
  if needed.is_empty() { return }

  var sum = List<u8>()
  for slot in 0..group.parity_slot() {
    piece = read_piece(group.first + slot)
    if needed.has(slot) { drives.write(home, id, group, slot, piece) }
    parity.mix(edit sum, piece)
  }

  if needed.has(group.parity_slot()) { drives.write(home, id, group, group.parity_slot(), sum) }
}

// Saves a layout whose pieces have been written, if they all read back right.
fn adopt(home: Path, id: VideoId, video: Video) {
  claim before catalog.change<()>(_) {
    last reading.find_damage(_, id, video) returned damage and damage.is_empty()
  }

  // The old pieces stay until the new layout is on disk.
  claim before drives.remove_strays(_, _, _) { catalog.change<()>(_) returned _ }

  if reading.find_damage(home, id, video).first() is some(spot) {
    drive = video.layout.groups[spot.group].pieces[spot.slot].drive
    fail DriveFault { drive, cause: "a piece didn't read back" }
  }

  catalog.change((state, _) => state.put_video(id, video))
  drives.remove_strays(home, id, video.layout)
}
