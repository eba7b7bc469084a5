// Why MOVE left a video where it was. Its row ends in the case's name.
pub type Obstacle =
  | unprotected  // The video isn't protected.
  | not_working  // One of the two drives has failed or gone since the MOVE began.
  | full         // The new drive hasn't room for the pieces.
  | same_group   // The new drive shares a group with them, and there's no room for a fresh layout.
  | unrecorded   // The video's records aren't right, and can't be put right yet.
  | fault        // A drive didn't take a file, give it back, list it or remove a leftover.
