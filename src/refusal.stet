// Why a request was refused. The client gets "ERR" and the case's name.
pub type Refusal =
  | unknown  // There's no such request.
  | bad      // An argument is missing, extra or malformed.
  | token    // The connection didn't begin with a valid sign-in.
  | denied   // Only a teacher may ask that.
  | missing  // No pupil has that name, or they have no assignment in that type.
  | wait     // Every item that's assigned to the pupil or suits them is cooling down.
  | stale    // That item isn't the pupil's open one.
  | exists   // A pupil already has that name, or has an unfinished assignment in that type.
  | full     // The school has as many pupils as it can hold.

pub fn Refusal.reply(self) -> Text { "ERR {@name}" }
