# Reviews

## 2027-01-08, at 57c293b
I found four bugs. None gave a wrong byte or a wrong `SAFE` row.

Each case starts on a fresh server with `--piece-size 4`, and lets the background work finish between
steps, unless it says otherwise. V is the 40 bytes 0 to 39, X is "abc", and W is the 40 bytes 100 to
139. ann uploads them. I made a drive read-only with `chattr -R +i` on its folder.

### Bugs, worst first
**1. A degraded video is never rebuilt if one of its remaining drives is read-only.**
- Input: `ADD a 100`, `ADD b 100`, and upload V, which `SPACE` names. Make b read-only. `FAIL a`,
  `ADD c 1000`, `ADD d 1000`.
- Right: V becomes `protected` on c and d. All of it can be read from b. README.md says that a video
  is rebuilt "as soon as there's room", and NOTES.md that "a drive that won't take a record is left out
  of a new layout".
- Seen: V is still `degraded` after 70 s, and c and d have 0 `used`. The log says "couldn't rebuild".
  `MOVE b d` gets `LEFT` V `unprotected`, and `BEGIN` gets `OK 10 10 4`, so it can't be uploaded again.
  After `FAIL b`, **V is `lost` and `GET` gets `ERR lost`,** though two good drives had room for it.
- It also stays `degraded` if it began on three drives and is given three spares. So it does, across a
  restart, if b's `records` folder is replaced by a plain file instead.

**2. README.md's steps for retiring a drive don't work if a phone uploads meanwhile.**
- Input: `ADD old 1000`, `ADD b 1000`, upload V, `ADD new 1000`, `MOVE old new`, upload W. `old` has 20
  `used`, so send `MOVE old new` again, as step 3 says.
- Right: following the steps empties `old`, and its videos "stay protected throughout". The ticket asks
  README.md to show how, and step 3 is there for just this case.
- Seen: `LEFT` W `same_group`, `OK 0`. The table says to name another drive, but `MOVE old b` gets the
  same, and there's no other. This is the usual outcome: with 4 MiB pieces, all 20 clips of 9 MiB that
  I uploaded during a `MOVE` were left that way, and `FAIL` then made all 20 `degraded`.

**3. A video that's `LEFT` isn't as it was, if another of its drives is read-only.**
- Input: `ADD a 100`, `ADD b 100`, upload V and X, and make b read-only. `SPACE 100` names both.
  `ADD c 100`, `MOVE a c`.
- Right: the ticket says that a `LEFT` video "is as it was". So `SPACE` still names both, and c has no
  piece.
- Seen: both get `LEFT` with `fault`. `SPACE 100` then gets just `OK 0` until b is writable again, and c
  keeps 43 bytes of copies with 0 `used`. `MOVE b c`, to retire the bad drive, now gets `unrecorded` for
  both, and `RECOVER` gets `OK 0`. NOTES.md mentions the lost advice, but the ticket has no such
  exception.

**4. Unplugging an unrelated drive can end a whole `MOVE`, with no rows.**
- Input: `ADD c 40`, `ADD d 40`, upload W, `FAIL c`, `ADD e 40`, `ADD a 43`, `ADD b 43`, upload V and X.
  Remove d's folder, and at once send `REVIVE c` and `MOVE a c` in one write.
- Right: a row each for V and X, and then `OK`. The ticket says that each video gets a row and "the rest
  are still tried". a and c are working, and neither video has a piece on d.
- Seen: just `ERR down`, in 10 runs of 10. The log says "a request failed: drive d has gone". Nothing
  was harmed, and a second `MOVE` gets its rows.

### For the owner to decide
I saw each of these. README.md or NOTES.md names all but the last.
- **Should `RECOVER` read a video before it follows a move?** Upload X on a and b, and copy the catalog.
  `FAIL a`, `ADD c 100`, `FAIL b`, `ADD d 100`. Change a byte of X on c and on d, and put the copy back.
  X downloads. `RECOVER` then gets `FOUND` X, and X is `lost`, though a and b still have it. Rule 11
  says that recovering never harms a stored video.
- **Should a `lost` video be rebuilt from its leftovers?** Upload V on a and b. `FAIL a`, `ADD c 100`,
  `FAIL b`, `FAIL c`, `REVIVE a`. All of V is on a working drive, but `GET` gets `ERR lost`, and
  `RECOVER` gets `OK 0`.
- **What should `MOVE` say if `from` is read-only?** This is NOTES.md's open question. Both videos
  moved and were safe, but the whole reply was `ERR down`. A second `MOVE` got `OK 0`, with every piece
  still in `from`'s folder.
- **Should `PUT` be refused once a lost video's second upload has been dropped?** Piece 1 of 10 got
  `OK 10`, so the phone would think that it had finished. The video stays `lost`.
- **May a drive's folder be a link to another disk?** With both drives put back as symbolic links,
  `RECOVER` gets `OK 0`, as if there were no videos, and `ADD` gets `ERR down`. Only the log says why.

### What else I tried, and found right
- 1,277 drawn moves on two to four drives, with downloads running, and some with a second `MOVE` or a
  `RECOVER` at once. Each ended in a kill or a shutdown, which cut off 847 of them. Then came a restart,
  the loss of the disk, or that and a drive. Every video downloaded exactly. Where no drive was lost,
  another `MOVE` emptied the old one, and `used` matched the folders.
- Storing, `SPACE`, `RECOVER` and `MOVE` with 1,012 videos, 12 of them of 16,384 pieces. A `MOVE` and a
  `RECOVER` among 100 drives. A `MOVE` of 1 GiB in 4 MiB pieces (9 s). `RECOVER` of 100,000 made-up
  records (8 s). I didn't try a 64 GiB video, a drive that hangs or a power failure.
- Links from one drive's pieces to another's, which are never followed, and a catalog that's cut short.
- Titles with emoji, joiners, odd spaces, `../` or 255 bytes, through a `RECOVER`. `MOVE` from a phone,
  with bad arguments, and on a half-closed connection.

## 2027-01-08, a second look, at 4b555c1
I found three more bugs. None gave a wrong byte in a download. The code hasn't changed since the review
above, and cases start as they do there. I made calls on files hang or fail with `strace -e inject`.

### Bugs, worst first
**5. One bad bit in a parity piece can keep a video from ever being rebuilt, if there's a spare drive.**
- Input: `ADD a 100`, `ADD b 100`, `ADD c 100`, and upload the 5 bytes "hello". a has its first piece, b
  its short last piece, and c the parity. Flip a bit in the last byte of c's `00000-00001.parity`.
  `ADD d 1000`, `ADD e 1000`, `FAIL b`.
- Right: the video becomes `protected`. It downloads whole, and README.md says that a video is rebuilt
  "as soon as there's room". NOTES.md says that "a bad piece is rebuilt". Without d and e, it is.
- Seen: it's still `degraded` after 130 s, and after a restart, a patrol and `RECOVER`. Each try logs "it
  has more damage than was known". `BEGIN` gets `OK 2 2 4`, so it can't be uploaded again, and `MOVE c e`
  gets `LEFT` with `unprotected`. After `FAIL a` or `FAIL c`, **it's `lost` and `GET` gets `ERR lost`,**
  though two good drives had room for it.
- The same happens to a 5 MiB video in 4 MiB pieces, with the bit 3 MiB into the parity. `REVIVE b` mends
  it, if b is still alive.

**6. A video that's `LEFT` can lose a piece afterward, if the old drive is slow to remove files.**
- Input: `ADD a 40`, `ADD b 40`, upload V, `ADD c 40`. Have each removal in V's folder on a take effect
  70 s late, while the drive's other calls work:
  `strace -f -p PID -P data/drives/a/ID -e trace=unlinkat -e inject=unlinkat:delay_enter=70s`, with the
  folder's whole path. Send `MOVE a c`.
- Right: V ends up whole on b and on one of a and c. The ticket says that a `LEFT` video "is as it was",
  and README.md that a piece which the layout names is never removed.
- Seen: `LEFT` V `fault` after 60 s. c's copies are gone, and `SPACE 100` names V. Then the server's own
  removal goes through, and a has no `00000.data`. Two minutes later `STATUS` still says `protected`.
  After `FAIL b`, **V is `lost`,** with just that one drive failed.
- This takes an odd fault. A drive whose reads hung as well got `ERR not_working`, and did no harm.

**7. Rebuilding onto a blank drive with the old one's name takes many times as long as onto a spare.**
- Input: `ADD a 80000`, `ADD b 80000`, and upload 10,000 videos of 8 bytes. `FAIL a`, remove a's folder,
  as when a new disk is put in its place, and `REVIVE a`.
- Right: about as long as `FAIL a` and `ADD c 80000` take, since the same files are written.
- Seen: 16 minutes against 2. With 5,000 videos it's 317 s against 56 s, and with 1,000 it's 41 s against
  13 s. The machine had other work for some of these runs. Meanwhile `LIST` calls all but one of the
  videos `protected`, though those that haven't been reached have one copy.

### For the owner to decide
I saw each of these. They follow from rules in NOTES.md.
- **Should a drive that's unplugged for a few seconds cost the family its free room for good?** With a, b
  and c of 100 bytes, upload 12 videos of 8 bytes, so that each drive has 48 `used`. Take c's folder away
  for 7 s, and put it back. Now a and b have 96 `used`, and c has 0. V would have fitted before, but gets
  `ERR full`, and still does after `MOVE a c`. Nothing spreads the videos out again.
- **Should the rest of a `lost` video be kept protected?** Upload V on a and b, spoil piece 0 on both, and
  send `SPACE`. Nine of its ten pieces download. With two empty spares, `MOVE a c` gets `LEFT` V
  `unprotected`, and nothing is rebuilt after `FAIL a`. So once b goes too, none of the nine downloads.
- **Should the admin be able to end a `waiting` upload that can't fit?** `ADD a 100`, `ADD b 100`,
  `ADD c 20`. Send half of V, `FAIL b`, and send the rest. V stays `waiting`, and another phone gets
  `ERR full` for X, though a and c are empty. `DROP` gets `ERR complete`, and `ERASED` doesn't help. It can
  happen with no failure, too: a video of 60 bytes is accepted for drives of 100, 30 and 30, and waits.
- **Should one new drive be enough to upload a `lost` video again?** `ADD a 40`, `ADD b 40`, upload V,
  remove its pieces from both, and send `SPACE`. After `ADD c 1000`, `BEGIN` still gets `ERR full`, since
  V's missing pieces count as `used`. An earlier ticket says that "adding a drive mends that".

### What else I tried, and found right
- 339 drawn histories of uploads, moves, failed and unplugged drives, kills, lost catalogs, old backups
  and changes of piece size. What was called safe came back from a copy of the drives, less one, and no
  drive was overfilled. In 329 more, pieces and records rotted too, and every video could be made safe.
- 751 runs with errors put into the calls on files, during a `MOVE`, a rebuild, an upload or `RECOVER`.
  No video was harmed. One got `MOVED` with a piece still on `from`, but there the calls were falsely
  saying that files didn't exist, so I don't count it.
- A drive that hangs, under 200 downloads at once, and as a `MOVE`'s `from`, its `to` or a third drive. A
  `MOVE` that took 11 minutes, with a request behind it. 60 connections uploading 12 videos between them.
- `RECOVER`, `LIST` and a restart with made-up records of 8 TB and of 27 TB (19 s, and 2 GB of memory).
  10,000 open uploads. I didn't try a real 64 GiB video, a power failure or a wrong clock.
- Data from the builds at 00175cb and 25f7e3f, through `MOVE`, a backup and the disk's loss.
- Other people's files on the drives and in the inbox, with odd names. A pipe or a folder in a piece's
  place, a request that's cut short, a second server on the same folder, the catalog removed while in
  use, and README.md's examples.
