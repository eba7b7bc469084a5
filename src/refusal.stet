// Why a request was refused. The client gets "ERR" and the case's name.
pub type Refusal =
  | denied    // Only the admin may change the drives.
  | exists    // A drive already has that name.
  | too_many  // The server has as many drives as it takes.
