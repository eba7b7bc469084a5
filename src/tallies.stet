// Remembers how much each video's folder holds, so that measuring a drive doesn't take a look at
// every piece. A tally is good until the server changes the folder, or its time shows that
// something else has.
import io
import ./names { DriveName, VideoId }

pub shared port Tallies = TallyBook { recall, note, forget }

default Tallies = TallyBook {}

type TallyBook { folders: Map<(DriveName, VideoId), Tally> = Map() }
type Tally { folder: io.Stat, bytes: Int }

fn TallyBook.recall(self, drive: DriveName, id: VideoId, folder: io.Stat) -> Int? {
  tally = try @folders.get((drive, id))
  if tally.folder == folder { tally.bytes } else { none }
}

fn TallyBook.note(edit self, drive: DriveName, id: VideoId, folder: io.Stat, bytes: Int) {
  @folders[(drive, id)] = Tally { folder, bytes }
}

fn TallyBook.forget(edit self, drive: DriveName, id: VideoId) { @folders.swap_remove((drive, id)) }
