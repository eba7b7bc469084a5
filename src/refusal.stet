// Why a request was refused. The client gets "ERR" and the case's name.
pub type Refusal =
  | exists    // A drive already has that name.
  | too_many  // The server has as many drives as it takes.
