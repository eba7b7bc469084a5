// The admin's MOVE, which empties one drive onto another.
import ./catalog { database }
import ./checks
import ./drives { DriveFault }
import ./keeper
import ./layout { Layout }
import ./names { DriveName, VideoId }
import ./obstacle { Obstacle }
import ./placing { OldDamage, Unrecorded }
import ./planner
import ./reading
import ./recording
import ./refusal { Refusal }
import ./room { Crowded }
import ./video { Video }

pub data Move { home: Path, from: DriveName, to: DriveName }

pub type Outcome =
  | moved
  | copied  // It no longer needs the old drive, which still has some of its pieces.
  | left(Obstacle)
  | elsewhere  // Another job took the video off the drive first.

// Returns the videos to move, in order of id.
pub fn Move.begin(self) -> List<VideoId> {
  for drive in [@from, @to] { _ = database.state().drive(drive) }
  if @from == @to { fail Refusal.same }
  if not @has_its_drives() { fail Refusal.not_working }

  // The drives are measured afresh for a new job.
  catalog.change((state, _) => state.wake_keeper())
  ids = database.state().videos_on(@from)
  @tidy(Set.of(ids))
  ids
}

// An earlier MOVE may have been cut off before it had removed a moved video's old pieces.
fn Move.tidy(self, to_move: Set<VideoId>) {
  folders = drives.video_folders(@home, @from) catch DriveFault(fault) {
    Log.line("couldn't look for leftovers: {fault}")
    return
  }

  for id in folders.keys() {
    if to_move.has(id) or not database.state().is_protected(id) { continue }
    _ = keeper.in_turn(() => checks.check_video(@home, id))
  }
}

// A rebuild or an upload may be waiting for the room that has been freed.
pub fn finish() { catalog.change((state, _) => state.wake_keeper()) }

// The catalog can be a few seconds behind a drive that has been unplugged.
fn Move.has_its_drives(self) -> Bool {
  [@from, @to].all(drive => database.state().is_working(drive) and drives.has_label(@home, drive))
}

// Each video has its own turn, since a whole drive can take hours and a rebuild mustn't wait.
pub fn Move.take_video(self, id: VideoId) -> Outcome {
  keeper.in_turn(() => @take_alone(id)) catch Obstacle(why) { :left(why) }
}

fn Move.take_alone(self, id: VideoId) -> Outcome {
  require @from != @to

  // Only a protected video is moved, with all of its pieces on `from`, into room that the catalog
  // has.
  claim before Move.carry(_, carried, video, layout) {
    carried == id
      and catalog.Catalog.video(_, id) returned video
      and last catalog.Catalog.is_protected(_, id) returned true
      and planner.is_moved(video.layout, layout, @from, @to)
      and last catalog.Catalog.room(_, @to) returned room
      and video.layout.bytes_on(@from) <= room
  }

  video = database.state().video(id)
  if not video.layout.drives().has(@from) {
    return if database.state().is_working(@from) { :elsewhere } else { :left(:not_working) }
  }

  @check_ready(id)
  layout = planner.move(video.layout, @from, @to, database.state().room(@to))
  @carry(id, video, layout) catch Obstacle(why) {
    // This notes any damage, puts the records back and removes what was copied.
    _ = checks.check_video(@home, id)
    @check_ready(id)
    fail why
  }
}

fn Move.check_ready(self, id: VideoId) {
  if not database.state().is_protected(id) { fail Obstacle.unprotected }
  if not @has_its_drives() { fail Obstacle.not_working }
}

fn Move.carry(self, id: VideoId, video: Video, layout: Layout) -> Outcome {
  proved require every group in layout.groups {
    every piece in group.pieces { piece.drive != @from }
  }

  // **The old pieces stay until the new layout has been saved.**
  claim before drives.remove_moved(_, of_video, saved, from, to) {
    of_video == id
      and from == @from
      and to == @to
      and last placing.relocate(@home, id, _, saved, _) returned _
  }

  // **A video that has been saved in its new place stays there,** and only then is it reported.
  claim placing.relocate.calls.size <= 1
  claim succeeds == (last placing.relocate(@home, id, _, layout, _) returned _)
  claim if succeeds and result is :moved { drives.remove_moved returned _ }

  // These come before any write, since neither would let the copies be removed again. A bad piece
  // on the old drive is no obstacle, since it's made afresh from its group.
  for spot in reading.find_damage(@home, id, video) {
    if video.layout.groups[spot.group].pieces[spot.slot].drive != @from {
      fail Obstacle.unprotected
    }
  }

  if not recording.mend_video(@home, id) { fail Obstacle.unrecorded }
  relocate(@home, id, video, layout, [@from, @to])

  // The old pieces have usually been tidied away by now, but a fault there is only logged.
  drives.remove_moved(@home, id, layout, @from, @to) catch e {
    Log.line("couldn't remove {id} from drive {@from}: {e}")
    return :copied
  }

  :moved
}

fn relocate(home: Path, id: VideoId, video: Video, layout: Layout, needed: [DriveName]) {
  placing.relocate(home, id, video, layout, needed) catch e {
    match e {
      Crowded(crowded) => {
        Log.line("{crowded}")
        fail Obstacle.full
      }
      DriveFault(fault) | Unrecorded { fault } => {
        Log.line("couldn't move {id}: {fault}")
        fail Obstacle.fault
      }
      OldDamage(_) | Refusal(:lost) => fail Obstacle.unprotected
      else => fail e
    }
  }
}
