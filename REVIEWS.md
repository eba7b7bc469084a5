# Reviews

## 2027-01-08, at 57c293b
I found four bugs. None gave a wrong byte or a wrong `SAFE` row.

Each case starts on a fresh server with `--piece-size 4`, and lets the background work finish between
steps, unless it says otherwise. V is the 40 bytes 0 to 39, X is "abc", and W is the 40 bytes 100 to
139. ann uploads them. I made a drive read-only with `chattr -R +i` on its folder.

### Bugs, worst first
**1. A degraded video is never rebuilt if one of its remaining drives is read-only.**
- Input: `ADD a 100`, `ADD b 100`, and upload V, which `SPACE` names. Make b read-only. `FAIL a`,
  `ADD c 1000`, `ADD d 1000`.
- Right: V becomes `protected` on c and d. All of it can be read from b. README.md says that a video
  is rebuilt "as soon as there's room", and NOTES.md that "a drive that won't take a record is left out
  of a new layout".
- Seen: V is still `degraded` after 70 s, and c and d have 0 `used`. The log says "couldn't rebuild".
  `MOVE b d` gets `LEFT` V `unprotected`, and `BEGIN` gets `OK 10 10 4`, so it can't be uploaded again.
  After `FAIL b`, **V is `lost` and `GET` gets `ERR lost`,** though two good drives had room for it.
- It also stays `degraded` if it began on three drives and is given three spares. So it does, across a
  restart, if b's `records` folder is replaced by a plain file instead.

**2. README.md's steps for retiring a drive don't work if a phone uploads meanwhile.**
- Input: `ADD old 1000`, `ADD b 1000`, upload V, `ADD new 1000`, `MOVE old new`, upload W. `old` has 20
  `used`, so send `MOVE old new` again, as step 3 says.
- Right: following the steps empties `old`, and its videos "stay protected throughout". The ticket asks
  README.md to show how, and step 3 is there for just this case.
- Seen: `LEFT` W `same_group`, `OK 0`. The table says to name another drive, but `MOVE old b` gets the
  same, and there's no other. This is the usual outcome: with 4 MiB pieces, all 20 clips of 9 MiB that
  I uploaded during a `MOVE` were left that way, and `FAIL` then made all 20 `degraded`.

**3. A video that's `LEFT` isn't as it was, if another of its drives is read-only.**
- Input: `ADD a 100`, `ADD b 100`, upload V and X, and make b read-only. `SPACE 100` names both.
  `ADD c 100`, `MOVE a c`.
- Right: the ticket says that a `LEFT` video "is as it was". So `SPACE` still names both, and c has no
  piece.
- Seen: both get `LEFT` with `fault`. `SPACE 100` then gets just `OK 0` until b is writable again, and c
  keeps 43 bytes of copies with 0 `used`. `MOVE b c`, to retire the bad drive, now gets `unrecorded` for
  both, and `RECOVER` gets `OK 0`. NOTES.md mentions the lost advice, but the ticket has no such
  exception.

**4. Unplugging an unrelated drive can end a whole `MOVE`, with no rows.**
- Input: `ADD c 40`, `ADD d 40`, upload W, `FAIL c`, `ADD e 40`, `ADD a 43`, `ADD b 43`, upload V and X.
  Remove d's folder, and at once send `REVIVE c` and `MOVE a c` in one write.
- Right: a row each for V and X, and then `OK`. The ticket says that each video gets a row and "the rest
  are still tried". a and c are working, and neither video has a piece on d.
- Seen: just `ERR down`, in 10 runs of 10. The log says "a request failed: drive d has gone". Nothing
  was harmed, and a second `MOVE` gets its rows.

### For the owner to decide
I saw each of these. README.md or NOTES.md names all but the last.
- **Should `RECOVER` read a video before it follows a move?** Upload X on a and b, and copy the catalog.
  `FAIL a`, `ADD c 100`, `FAIL b`, `ADD d 100`. Change a byte of X on c and on d, and put the copy back.
  X downloads. `RECOVER` then gets `FOUND` X, and X is `lost`, though a and b still have it. Rule 11
  says that recovering never harms a stored video.
- **Should a `lost` video be rebuilt from its leftovers?** Upload V on a and b. `FAIL a`, `ADD c 100`,
  `FAIL b`, `FAIL c`, `REVIVE a`. All of V is on a working drive, but `GET` gets `ERR lost`, and
  `RECOVER` gets `OK 0`.
- **What should `MOVE` say if `from` is read-only?** This is NOTES.md's open question. Both videos
  moved and were safe, but the whole reply was `ERR down`. A second `MOVE` got `OK 0`, with every piece
  still in `from`'s folder.
- **Should `PUT` be refused once a lost video's second upload has been dropped?** Piece 1 of 10 got
  `OK 10`, so the phone would think that it had finished. The video stays `lost`.
- **May a drive's folder be a link to another disk?** With both drives put back as symbolic links,
  `RECOVER` gets `OK 0`, as if there were no videos, and `ADD` gets `ERR down`. Only the log says why.

### What else I tried, and found right
- 1,277 drawn moves on two to four drives, with downloads running, and some with a second `MOVE` or a
  `RECOVER` at once. Each ended in a kill or a shutdown, which cut off 847 of them. Then came a restart,
  the loss of the disk, or that and a drive. Every video downloaded exactly. Where no drive was lost,
  another `MOVE` emptied the old one, and `used` matched the folders.
- Storing, `SPACE`, `RECOVER` and `MOVE` with 1,012 videos, 12 of them of 16,384 pieces. A `MOVE` and a
  `RECOVER` among 100 drives. A `MOVE` of 1 GiB in 4 MiB pieces (9 s). `RECOVER` of 100,000 made-up
  records (8 s). I didn't try a 64 GiB video, a drive that hangs or a power failure.
- Links from one drive's pieces to another's, which are never followed, and a catalog that's cut short.
- Titles with emoji, joiners, odd spaces, `../` or 255 bytes, through a `RECOVER`. `MOVE` from a phone,
  with bad arguments, and on a half-closed connection.
