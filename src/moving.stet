// The admin's MOVE, which empties one drive onto another.
import ./catalog { database }
import ./checks
import ./drives { DriveFault }
import ./keeper
import ./labels
import ./layout { Layout }
import ./measuring
import ./names { DriveName, VideoId }
import ./obstacle { Obstacle }
import ./placing
import ./planner { Rooms }
import ./reading
import ./recording
import ./refusal { Refusal }
import ./retries { Means, OldDamage, RecordRefused }
import ./room { Crowded }
import ./tidying
import ./video { Video }

pub data Move { home: Path, from: DriveName, to: DriveName }

pub type Outcome =
  | moved
  | copied  // It no longer needs the old drive, which still has some of its pieces.
  | left(Obstacle)
  | elsewhere  // Another job took the video off the drive first.

// Returns the videos to move, in order of id.
pub fn Move.begin(self) -> List<VideoId> {
  for drive in [@from, @to] { _ = database.state().drive(drive) }
  if @from == @to { fail Refusal.same }
  if not @has_its_drives() { fail Refusal.not_working }

  // The drives are measured afresh for a new job.
  catalog.change((state, _) => state.wake_keeper())
  ids = database.state().videos_on(@from)
  @tidy(Set.of(ids))
  ids
}

// An earlier MOVE may have been cut off before it had removed a moved video's old pieces.
fn Move.tidy(self, to_move: Set<VideoId>) {
  folders = measuring.video_folders(@home, @from) catch DriveFault(fault) {
    Log.line("couldn't look for leftovers: {fault}")
    return
  }

  for id in folders.keys() {
    if to_move.has(id) or not database.state().is_listed_as_protected(id) { continue }
    _ = keeper.in_turn(() => checks.check_video(@home, id))
  }
}

// A rebuild or an upload may be waiting for the room that has been freed.
pub fn finish() { catalog.change((state, _) => state.wake_keeper()) }

fn Move.has_its_drives(self) -> Bool { [@from, @to].all(drive => labels.is_present(@home, drive)) }

// Each video has its own turn, since a whole drive can take hours and a rebuild mustn't wait.
pub fn Move.take_video(self, id: VideoId) -> Outcome {
  keeper.in_turn(() => @take_alone(id)) catch Obstacle(why) { :left(why) }
}

type Route =
  | straight(Layout)  // The old drive's pieces go on the new one, and no others move.
  | afresh(Draft)     // That would put two pieces of a group on one drive.

// A fresh layout, and the rooms that it was planned for.
type Draft { layout: Layout, rooms: Rooms }
  claim every drive: DriveName { @layout.bytes_on(drive) <= planner.room_of(@rooms, drive) }

spec fn Route.is_off(self, drive: DriveName) -> Bool {
  match self {
    :straight(layout) => layout.is_off(drive)
    :afresh(draft) => draft.layout.is_off(drive)
  }
}

fn Move.take_alone(self, id: VideoId) -> Outcome {
  require @from != @to

  // Only a protected video is moved. All of its pieces on `from` go on `to`, into room that the
  // catalog has, **and no other piece moves unless a group is in the way.**
  claim before Move.carry(_, carried, video, route) {
    carried == id
      and catalog.Catalog.video(_, id) returned video
      and last catalog.Catalog.is_listed_as_protected(_, id) returned true
      and last catalog.Catalog.room(_, @to) returned room
      and video.layout.bytes_on(@from) <= room
      and match route {
        :straight(layout) => planner.is_moved(video.layout, layout, @from, @to)
        :afresh(_) => any group in video.layout.groups { planner.has_both(group, @from, @to) }
      }
  }

  video = database.state().video(id)
  if not video.layout.drives().has(@from) {
    return if database.state().is_working(@from) { :elsewhere } else { :left(:not_working) }
  }

  @check_ready(id)
  route = @choose_route(video)
  @try_route(id, video, route) catch Obstacle(why) { fail @clean_up(id, why) }
}

fn Move.check_ready(self, id: VideoId) {
  if not database.state().is_listed_as_protected(id) { fail Obstacle.unprotected }
  if not @has_its_drives() { fail Obstacle.not_working }
}

// This goes by the catalog alone, so a video that has nowhere to go is left without being read.
fn Move.choose_route(self, video: Video) -> Route {
  free = database.state().room(@to)
  layout = planner.move(video.layout, @from, @to, free) catch Obstacle.same_group {
    return :afresh(@draft(video, Means()))
  }

  :straight(layout)
}

fn Move.draft(self, video: Video, means: Means) -> Draft {
  var others = copy means.rooms
  others.swap_remove(@from)
  layout = planner.plan(video.layout.shape, others)
    else fail if means.at_fault.is_empty() { Obstacle.same_group } else { Obstacle.fault }
  Draft { layout, rooms: means.rooms }
}

// Carries a video, and turns whatever stops that into the reason for its row.
fn Move.try_route(self, id: VideoId, video: Video, route: Route) -> Outcome {
  proved require route.is_off(@from)

  @carry(id, video, route) catch e {
    match e {
      OldDamage(_) | Refusal(:lost) => fail Obstacle.unprotected
      Crowded(crowded) => {
        Log.line("{crowded}")
        fail Obstacle.full
      }
      DriveFault(fault) | RecordRefused { fault } => {
        Log.line("couldn't move {id}: {fault}")
        fail Obstacle.fault
      }
      else => fail e
    }
  }
}

// Undoes a try that `met` an obstacle, and returns the reason to give.
fn Move.clean_up(self, id: VideoId, met: Obstacle) -> Obstacle {
  // This notes any damage, puts the records back and removes what was copied.
  _ = checks.check_video(@home, id)

  // A drive that went during the try shows up first as a fault or a bad piece. The row gives the
  // first reason that fits, so `unprotected` and `not_working` outrank what the try met.
  @check_ready(id) catch Obstacle(cause) { return cause }
  met
}

fn Move.carry(self, id: VideoId, video: Video, route: Route) -> Outcome {
  proved require route.is_off(@from)

  // **The old pieces stay until the new layout has been saved,** and each goes only while the drive
  // that has its bytes now is there.
  claim before tidying.remove_moved(_, of_video, _, saved, from, held_by) {
    of_video == id
      and from == @from
      and last placing.relocate(@home, id, _, saved, _) returned _
      and if route is :straight(layout) {
        saved == layout and held_by.has(@to)
      } else {
        every group in saved.groups {
          every piece in group.pieces { held_by.has(piece.drive) }
        }
      }
  }

  // **A video that has been saved in its new place stays there,** and no other is said to have.
  claim before placing.relocate(_, _, _, _, _) { not placing.relocate returned _ }
  claim succeeds == placing.relocate returned _
  claim if succeeds and result is :moved { tidying.remove_moved returned _ }

  // These come before any write, since neither would let the copies be removed again. A bad piece
  // on the old drive is no obstacle, since it's made afresh from its group.
  for spot in reading.find_damage(@home, id, video) {
    if video.layout.groups[spot.group].pieces[spot.slot].drive != @from {
      fail Obstacle.unprotected
    }
  }

  if not recording.mend_video(@home, id) { fail Obstacle.unrecorded }
  (saved, held_by): (Layout, List<DriveName>) = match route {
    :straight(layout) => {
      placing.relocate(@home, id, video, layout, [@from, @to])
      (copy layout, [@to])
    }
    :afresh(draft) => {
      layout = @regroup(id, video, draft)
      (layout, layout.holders())
    }
  }

  // The old pieces have usually been tidied away by now, but a fault there is only logged.
  tidying.remove_moved(@home, id, video.layout, saved, @from, held_by) catch e {
    Log.line("couldn't remove {id} from drive {@from}: {e}")
    return :copied
  }

  :moved
}

// Lays a video out afresh on the other drives, and returns the layout that was saved.
fn Move.regroup(self, id: VideoId, video: Video, draft: Draft) -> Layout {
  proved require draft.layout.is_off(@from)

  // Nothing is written unless the whole layout fits in the room that the catalog had.
  claim before placing.relocate(_, _, _, layout, _) {
    last catalog.Catalog.rooms returned rooms
      and every drive: DriveName { layout.bytes_on(drive) <= planner.room_of(rooms, drive) }
  }

  retries.run(:fresh_layout, means => {
    @check_ready(id)

    // The draft stands unless a try has failed, or the drives changed while the video was read.
    layout = if means.rooms == draft.rooms {
      copy draft.layout
    } else {
      @draft(video, means).layout
    }

    placing.relocate(@home, id, video, layout, [@from, @to])
    layout
  })
}
