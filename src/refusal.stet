// Why a request was refused. The client gets "ERR" and the case's name.
pub type Refusal =
  | denied       // Only the admin may change the drives, drop an upload or recover.
  | exists       // A drive already has that name.
  | other_drive  // The drive's folder has another drive's label.
  | too_many     // The server has as many drives, or unfinished uploads, as it takes.
  | missing      // There's no such drive, video or piece.
  | same         // A drive can't be moved to itself.
  | not_working  // The drive is failed or missing.
  | too_large    // The video would have too many pieces.
  | full         // The drives haven't room to protect the video.
  | size         // The video or the piece isn't the size that was given before.
  | order        // An earlier piece hasn't arrived.
  | mismatch     // The pieces don't hash to the video's id, so the upload has started over.
  | complete     // The video isn't still uploading, so it can't be dropped.
  | not_yet      // The video isn't on the drives yet.
  | lost         // The piece can't be read or rebuilt.
  | busy         // Something else is changing the upload. Ask where it stands, and go on.
