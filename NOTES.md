# Notes

## Open questions
- **Is the server's own disk one of the drives that may be lost?** We assume not. It holds the
  catalog, which says where each piece is, and the uploads that aren't on the drives yet. Without the
  catalog the pieces stay on the drives, but the server can't import them again.
- **May the server remove the files of a video that's neither stored nor waiting?** We assume not,
  since they may be all that's left after the catalog is lost or put back from a backup. They also
  come from an upload that was half stored, spoiled in the inbox and was never finished. They take up
  room until someone removes them by hand.

## What must always hold
1. My phone is told that a video is safe to delete only when the server could still give it back
   after losing any one drive.
2. No two pieces of a parity group share a drive.
3. Once a drive has failed, no video that has a piece on it is called safe until it's rebuilt, or
   the drive is back and the video reads back whole.
4. What I download is exactly what was uploaded, even with one drive missing.
5. An upload that's cut off goes on from the last piece that the server confirmed.
6. A video that has been stored is never dropped or altered.
7. No drive is given more than it can hold, counting every piece that's really in its folder.
8. Making room never destroys what may be the last copy of a piece.
9. `DROP` never harms a stored video, or an upload whose last piece has been confirmed, even if that
   piece arrives at the same moment.

## Other rules
- `SPACE` names only videos that this phone has sent a `BEGIN` for and not `ERASED`, largest first.
- Identical videos are stored once. `LIST` shows the title from the phone that started the upload,
  and `SPACE` the phone's own.
- A group has one video's pieces, on as many drives as have room. A video of one piece is kept twice.
- `BEGIN` is refused with `full` if the open uploads would exceed the working drives' free room, less
  the roomiest one's. An upload that's accepted and then doesn't fit stays `waiting` until it does.
- `PUT` is refused with `down` if it would leave under 64 MiB on the server's own disk, so that what's
  in the inbox can still be stored. If something else fills that disk, small changes such as `FAIL` and
  `ERASED` go on for a while.
- An upload starts over if its pieces don't hash to its id, or if the inbox loses one.
- An unfinished upload is dropped after 30 days without a piece, by the admin's `DROP`, or once every
  phone that had the video has sent `ERASED`. The first two leave it on the phones' lists, so `SPACE`
  names it to them if it's stored later.
- A video can't be downloaded until it's on the drives. Then every phone may, and nobody can delete it.
- A drive is `missing` within about 5 seconds of its label becoming unreadable, and `working` again
  when that's back. `ADD` and `REVIVE` write a new label, unless the folder has one that names another
  drive or gives a read error. To use that folder anyway, remove its label.txt by hand.
- A file on a drive counts as unreadable, or unwritable, if it hangs for 30 seconds. A label that hangs
  delays the other probes by that long, and is tried again after 1, 2, 4… minutes, or on `REVIVE`.
  A drive whose label answers stays `working` even if its pieces hang, so `FAIL` it.
- A video is rebuilt whole or not at all. Without a spare drive it's laid out afresh, which takes room
  for both layouts for a while, as uploading a lost video again does. Rebuilds go before uploads.
- A failed drive's `used` falls as its videos are rebuilt, and at 0 nothing needs it.
- A `lost` video can be uploaded again, in pieces of the size that it had, and its other groups can
  still be downloaded. That upload is dropped if the video is rebuilt or reads back whole first.
  Once it's dropped, for any reason, `PUT` answers as for any stored video, so send `BEGIN` again.
- Every video is read back each 30 days, and after a drive comes back. A bad piece is rebuilt.
- Leftovers, from a crash, a rebuild or a drive's return, count toward the drive's capacity until
  they're removed, though not toward `used` or `full`. An upload or a rebuild that doesn't fit beside
  those that have to stay goes elsewhere or waits, and the log names the drive.
- A video's leftovers are removed whenever the server stores, rebuilds or patrols it and finds it whole.
  If a job needs the room, a leftover also goes once all that it's made from has just been read
  elsewhere: from a complete upload in the inbox, or from the video's own pieces. Parity counts for
  that, unless the video is `lost`. Leftovers are never used for a download or a rebuild.
- A drive whose folders can't be listed is given no new piece.
  Nothing is written to a drive, or removed from it, unless its folder has that drive's label.
- A video has from 1 byte to 16,384 pieces, which is 64 GiB, and a title of up to 255 bytes. There
  can be 10,000 open uploads, and 100 drives, failed ones included. A drive's name has up to 32
  lower-case letters, digits and hyphens.
- The marks that set the direction of text (U+061C, U+200E, U+200F, U+202A to U+202E and U+2066 to
  U+2069) are taken out of a title, though they count toward its 255 bytes. A title with nothing else,
  or with a control character or a line or paragraph separator, is refused as `bad`.
