// Writes videos to the drives. Only the keeper calls this, so nothing else takes the room that a
// plan has counted on.
import ./catalog { Upload, database }
import ./drives { DriveFault }
import ./inbox
import ./names { VideoId }
import ./parity
import ./planner { Rooms }
import ./reading
import ./video { Video }

// Moves a complete upload to the drives. If there's no room, it stays in the inbox.
pub fn store_upload(home: Path, id: VideoId, upload: Upload) {
  avoiding_faults(rooms => {
    layout = planner.plan(upload.shape, copy rooms) else return
    video = Video { title: upload.title, checksums: inbox.checksums(home, id, upload), layout }
    write_all(home, id, video, index => {
      piece = inbox.read_piece(home, upload, index)
      if not video.has_piece(index, piece) { fail inbox.Spoiled {} }
      piece
    })

    adopt(home, id, video)
  }) catch inbox.Spoiled(_) {
    Log.line("the inbox lost part of {id}, so its upload starts over")
    catalog.change(state => state.restart_upload(id, upload.ticket))
  }
}

// Runs `attempt`, and again without any drive that lets it down.
fn avoiding_faults<E>(attempt: fn(Rooms) fails E | DriveFault) {
  var rooms = database.state().rooms()
  loop {
    attempt(rooms) catch DriveFault(fault) {
      Log.line("avoiding drive {fault.drive}: {fault.cause}")
      if rooms.swap_remove(fault.drive) is none { fail fault }
      continue
    }

    return
  }
}

fn write_all<E>(home: Path, id: VideoId, video: Video, read_piece: fn(Size) -> List<u8> fails E) {
  for group in video.layout.groups {
    var sum = List<u8>()
    for slot in 0..group.parity_slot() {
      piece = read_piece(group.first + slot)
      drives.write(home, id, group, slot, piece)
      parity.mix(edit sum, piece)
    }

    drives.write(home, id, group, group.parity_slot(), sum)
  }
}

// Saves a layout whose pieces have been written, if they all read back right.
fn adopt(home: Path, id: VideoId, video: Video) {
  if reading.find_damage(home, id, video).first() is some(spot) {
    drive = video.layout.groups[spot.group].pieces[spot.slot].drive
    fail DriveFault { drive, cause: "a piece didn't read back" }
  }

  catalog.change(state => state.put_video(id, video))
}
