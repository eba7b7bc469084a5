# Notes

## What must always hold
1. My phone is told that a video is safe to delete only when the server could still give it back
   exactly, from the drives alone, after losing its own disk and any one drive together.
2. No two pieces of a parity group share a drive.
3. Once a drive has failed, no video that has a piece on it is called safe until it's rebuilt, or
   the drive is back and the video reads back whole.
4. What I download is exactly what was uploaded, even with one drive missing, and at every moment of
   a move.
5. An upload that's cut off goes on from the last piece that the server confirmed. `RECOVER` never
   harms an open upload, and `DROP` never harms one whose last piece has been confirmed, even if that
   piece arrives at the same moment.
6. A video that has been stored is never dropped or altered. `DROP` and `RECOVER` never harm it, and
   neither `MOVE` nor `RECOVER` costs me any part of it that I could download before.
7. No drive is given more than it can hold, counting every piece that's really in its folder.
8. Neither making room nor recovering destroys what may be the last copy of a piece. The server never
   removes the pieces of a video that's neither stored nor waiting, and nothing that it removes, however
   late that takes effect, is a piece that a stored video then uses.
9. A crash partway through a rebuild or a move, even one that takes the server's disk, never leaves a
   video that was called safe unrecoverable from the drives that are still good. A move that's cut off
   harms no video at all, and sending `MOVE` again, after `RECOVER` if need be, finishes the job.
10. An older record never wins over a newer one, or over a newer catalog. No damaged or outdated
    record leads to a wrong byte in a download, or a wrong `SAFE` row.
11. A video that downloads whole is rebuilt once the drives that can be written have room, whatever
    else is wrong with its old drives. The one exception is a video that downloads only because its
    errors cancel out, which stays `lost`.

## Other rules

### Uploads and downloads
- A video has from 1 byte to 16,384 pieces, which is 64 GiB, and a title of up to 255 bytes. There
  can be 10,000 open uploads.
- The marks that set the direction of text (U+061C, U+200E, U+200F, U+202A to U+202E and U+2066 to
  U+2069) are taken out of a title, though they count toward its 255 bytes. A title with nothing else,
  or with a control character or a line or paragraph separator, is refused as `bad`.
- Identical videos are stored once. `LIST` shows the title from the phone that started the upload,
  and `SPACE` the phone's own.
- `SPACE` names only videos that this phone has sent a `BEGIN` for and not `ERASED`, largest first.
- `BEGIN` is refused with `full` if the open uploads would exceed the working drives' free room, less
  the roomiest one's.
- `PUT` is refused with `down` if it would leave under 64 MiB on the server's own disk. If something
  else fills that disk, small changes such as `FAIL` and `ERASED` go on for a while.
- An upload starts over if its pieces don't hash to its id, or if the inbox loses one. So does a
  backup's `waiting` upload whose inbox has gone, even with no room to store it, so that it can be dropped.
- An unfinished upload is dropped after 30 days without a piece, or once every phone that had the video
  has sent `ERASED`. After the 30 days, or a `DROP`, it stays on the phones' lists, so `SPACE` names it to
  them if it's stored later.
- A `lost` video is uploaded again in pieces of the size that it had. That upload is dropped if the video
  is rebuilt or reads back whole first.
- A video can't be downloaded until it's on the drives. Then every phone may.

### Drives
- There can be 100 drives, failed ones included. A drive's name has up to 32 lower-case letters, digits
  and hyphens.
- A drive is `missing` within about 5 seconds of its label becoming unreadable, and `working` again
  when that's back. `ADD` and `REVIVE` write a new label, unless the folder has one that names another
  drive or gives a read error. To use that folder anyway, remove its label.txt by hand.
- Nothing is written to a drive, or removed from it, unless its folder has that drive's label. A drive
  whose folders can't be listed is given no new piece.
- A file on a drive counts as unreadable and unwritable if it hangs for 30 seconds. A removal that hangs
  may still take effect, so its file stays that way until the drive answers. Meanwhile a `MOVE` that
  needs the file gets `fault`, and a rebuild goes elsewhere, or is tried again each minute.
- A label that hangs delays the other probes by 30 seconds, and is tried again after 1, 2, 4… minutes,
  or on `REVIVE`. A drive whose label answers stays `working` even if its pieces hang, so `FAIL` it.

### Layouts and rebuilds
- A group has one video's pieces, on as many drives as have room. A video of one piece is kept twice.
- Besides the monthly patrol, every video is read back after a drive comes back.
- A video is rebuilt whole or not at all, and rebuilds go before uploads. A failed drive's `used` falls
  as its videos are rebuilt, and at 0 nothing needs it.
- A rebuild with no spare drive lays the video out afresh. That takes room for the whole new layout
  beside the old one, as does a `MOVE`'s fresh layout, or uploading a `lost` video again.
- A drive that won't take a record is left out of a new layout, so a rebuild moves its pieces too.

### Leftovers
- Leftovers, from a crash, a rebuild, a move or a drive's return, don't count toward `ERR full`, and are
  never used for a download or a rebuild. An upload or a rebuild that doesn't fit beside those that
  have to stay goes elsewhere or waits.
- A video's leftovers are removed whenever the server stores, rebuilds, moves or patrols it and finds
  it whole. If a job needs the room, a leftover also goes once all that it's made from has just been
  read elsewhere: from a complete upload in the inbox, or from the video's own pieces. Parity counts
  for that, unless the video is `lost`.

### Records and `RECOVER`
- `SPACE` names a video only if each of its drives has the right record of the video, and of its own
  capacity. The server writes any that's missing, damaged or outdated, at the latest once `SPACE` or a
  patrol meets it. It does so unasked for videos from before there were records, and after a move that
  was cut off while its records were being written.
- If a drive has a record of a newer layout than the catalog's, as after a backup is put back, the
  video isn't called safe and its leftovers stay, until `RECOVER` or a rebuild. The log says so.
- A folder under `drives/` that hasn't been added is still read for newer records, so one that hangs
  slows the server down until it's moved away.
- A layout is numbered above every other that the catalog or a drive knows of, whatever the clock says.
  The clock decides which of two is newer only if nothing links them: the catalog was lost, and every
  drive with the earlier record was unplugged or failed as the video was stored again.
- `RECOVER` reads each stored video that seems to have moved, which can take minutes. If a piece
  downloads from the catalog's layout and wouldn't from the newer record's, it leaves the video where the
  catalog has it, and gives it no row.
- A stored video's piece size changes only if `RECOVER` finds that the catalog's copy can't be read
  whole, and that a later upload in other pieces can.
- `RECOVER` waits for the video that the server is working on. It skips a drive that can't be listed,
  or the rest of one that hangs, and the log names it.
- A recovered drive's capacity comes from its own record, or else from the newest video's that names it.
  With neither, the drive doesn't come back, and can be added.
- To `RECOVER`, an upload that's `waiting` is open too. Pieces with no good record get no row if their
  video has an open upload.

### `MOVE`
- `MOVE` takes the videos that the catalog has on `from` as it begins. Rebuilds, uploads and other
  `MOVE`s get their turns between videos, and a video that they take off a working `from` gets no row.
  `SPACE` may leave out the video that's being moved.
- A video that `MOVE` lays out afresh needn't end up on `to`. A drive that's at fault is left out, and
  if the rest then haven't the room, the video is `LEFT` with `fault`.
- `MOVE` also removes `from`'s leftovers of each protected video that reads back whole. They get no row.
  What it copied of a video that's `LEFT` is a leftover, which stays if a drive went partway through.
