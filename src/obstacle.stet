// Why MOVE left a video where it was. Its row ends in the case's name.
pub type Obstacle =
  | full        // The new drive hasn't room for the pieces.
  | same_group  // The new drive has another piece of one of their groups.
