// Remembers how much each video's folder holds, so that measuring a drive doesn't take a look at
// every piece. A total is good until the server changes the folder, or its time shows that
// something else has.
import io
import ./names { DriveName, VideoId }

const listing_life = 5s

pub shared port Tallies = TallyBook { is_listed, note_listing, uncounted, note, forget, totals }

default Tallies = TallyBook {}

// A time, and the catalog's count of wakeups by then.
pub data Stamp { time: MonotonicTime, wakeups: Int }

type TallyBook { drives: Map<DriveName, Tally> = Map() }

type Tally {
  listed: Stamp? = none,
  folders: Map<VideoId, io.Stat> = Map(),
  totals: Map<VideoId, Int> = Map(),
  uncounted: Set<VideoId> = Set(),  // These have no total, or one that may be stale.
}

// A run of short jobs can share a listing, so long as none of them is newer than it, and no drive
// has come or gone.
fn TallyBook.is_listed(self, drive: DriveName, now: Stamp) -> Bool {
  listed = @drives.get(drive)?.listed else return false
  listed.wakeups == now.wakeups and now.time - listed.time < listing_life
}

fn TallyBook.note_listing(
  edit self,
  drive: DriveName,
  take folders: Map<VideoId, io.Stat>,
  now: Stamp,
) {
  edit tally = @drives.get_or_insert(drive, Tally {})
  tally.totals.retain((id, _) => folders.has(id))
  tally.uncounted.retain(id => folders.has(id))
  for id, stat in folders {
    if tally.folders.get(id) != stat { tally.uncounted.add(id) }
  }

  tally.folders = folders
  tally.listed = now
}

fn TallyBook.uncounted(self, drive: DriveName) -> List<VideoId> {
  @drives.get(drive)?.uncounted.keys() else []
}

fn TallyBook.note(edit self, drive: DriveName, id: VideoId, bytes: Int) {
  edit tally = @drives.get_or_insert(drive, Tally {})
  tally.totals[id] = bytes
  if bytes > 0 { tally.uncounted.swap_remove(id) }  // An unplugged drive's folders look empty.
}

fn TallyBook.forget(edit self, drive: DriveName, id: VideoId) {
  @drives.get_or_insert(drive, Tally {}).uncounted.add(id)
}

fn TallyBook.totals(self, drive: DriveName) -> Map<VideoId, Int> {
  @drives.get(drive)?.totals else Map()
}
