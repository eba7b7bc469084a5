# Notes

## Open questions
- **Is the server's own disk one of the drives that may be lost?** We assume not. It holds the
  catalog, which says where each piece is, and the uploads that aren't on the drives yet.
- **Who may see a video?** We assume that one server serves one family, and that every phone in it
  may download every video.

## What must always hold
1. My phone is told that a video is safe to delete only when the server could still give it back
   after losing any one drive.
2. No two pieces of a parity group share a drive.
3. Once a drive has failed, no video that has a piece on it is called safe until it's rebuilt.
4. What I download is exactly what was uploaded, even with one drive missing.
5. An upload that's cut off goes on from the last piece that the server confirmed.
6. A video that has been stored is never dropped.
7. No drive is given more than it can hold.
