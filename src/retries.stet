// Decides when a job that writes a layout tries again, and when it stops. It tries again only if
// a setback has taught it something new about a drive, or for a rebuild, about the video's pieces.
import ./catalog { database }
import ./checks
import ./drives { DriveFault }
import ./layout { Spot }
import ./names { DriveName, VideoId }
import ./planner { Rooms }
import ./room { Crowded }

pub type Job =
  | upload
  | fresh_layout  // for MOVE
  | rebuild(home: Path, VideoId)

// One of the layout's drives didn't take its record.
pub data RecordRefused { fault: DriveFault }

pub RecordRefused is Shown {
  fn text(self) -> LogLine { "{@fault}" }
}

// Pieces that the plan left in place are bad. That's no reason to stop writing to their drives.
pub data OldDamage { spots: List<Spot> }

pub OldDamage is Shown {
  fn text(self) -> LogLine { "it has more damage than was known" }
}

// What the next try can count on, and what it can't.
pub data Means {
  rooms: Rooms,  // on the drives that may be given new pieces
  at_fault: Set<DriveName> = Set(),  // These have let the job down, so they get no new piece.
  barred: Set<DriveName> = Set(),  // These won't take a record, so they can't keep a piece either.
  bad_spots: List<Spot> = [],  // These count as damaged, whatever the catalog says.
}

// A job begins by counting on all the room that the catalog has.
pub fn Means.new(take bad_spots: List<Spot> = []) -> Means {
  claim last catalog.Catalog.rooms returned rooms and result.is_within(rooms)

  Means { rooms: database.state().rooms(), bad_spots }
}

spec fn Means.is_within(self, rooms: Rooms) -> Bool {
  every drive: DriveName {
    planner.room_of(@rooms, drive) <= planner.room_of(rooms, drive)
  }
}

// Runs `attempt` until it returns, or meets a setback that another try wouldn't get round.
pub fn run<R: Owned, E>(
  job: Job,
  attempt: fn(Means) -> R fails E | DriveFault | RecordRefused | Crowded | OldDamage,
) -> R {
  var means = Means()
  loop {
    invariant last catalog.Catalog.rooms returned rooms and means.is_within(rooms)

    return attempt(means) catch e {
      spec had = means.rooms
      has_learned = match e {
        DriveFault(fault) => means.leave_out(fault)
        RecordRefused { fault } => means.bar(fault)
        Crowded(crowded) => means.make_do_with(crowded)
        else => false
      }

      // No setback gives the job more room.
      prove means.is_within(had)
      prove last catalog.Catalog.rooms returned still and means.is_within(still)
      if has_learned { continue }

      // Only a rebuild goes further, since its video may have more damage than its plan knew of.
      :rebuild(home, id) = job else fail e
      _ = checks.check_video(home, id)

      // The check can miss what the try found. With a short piece gone, it can't see all of that
      // group's parity. So the rebuild begins again, and knows of both.
      OldDamage { spots } = e else fail e
      means = Means(means.bad_spots + spots)
      continue
    }
  }
}

// Returns false if the drive wasn't to be given any piece anyway.
fn Means.leave_out(edit self, fault: DriveFault) -> Bool {
  claim @is_within((old self).rooms)

  Log.line("{fault}")
  @at_fault.add(fault.drive)
  @rooms.swap_remove(fault.drive) is not none
}

// Returns false if the drive was barred already.
fn Means.bar(edit self, fault: DriveFault) -> Bool {
  claim @is_within((old self).rooms)

  _ = @leave_out(fault)
  @barred.add(fault.drive)
}

// This always returns true, since a drive is `Crowded` only if it has less room than was planned.
fn Means.make_do_with(edit self, crowded: Crowded) -> Bool {
  claim @is_within((old self).rooms)

  Log.line("{crowded}")
  @rooms[crowded.drive] = min(@rooms[crowded.drive], crowded.room)
  true
}
