// Why a request was refused. The client gets "ERR" and the case's name.
pub type Refusal =
  | unknown  // There's no such request.
  | bad      // An argument is missing, extra or malformed.
  | exists   // A pupil already has that name.
  | full     // The school has as many pupils as it can hold.
