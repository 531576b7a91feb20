// Every `ERR` that a client can get. Its line is "ERR" and the case's name.
import ./reply { Reply }

pub type Refusal =
  // The connection carries on after these.
  | bad       // An argument is missing, extra or malformed.
  | denied    // Only a teacher may ask that.
  | missing   // No pupil has that name, or they have no assignment in that type.
  | wait      // Every item that's assigned to the pupil or suits them is cooling down.
  | stale     // That item isn't the pupil's open one.
  | exists    // A pupil already has that name, or has an unfinished assignment in that type.
  | full      // The school has as many pupils as it can hold.
  // It's closed after these.
  | token     // The connection didn't begin with a valid sign-in.
  | unknown   // There's no such request.
  | too_long  // The line is over its limit.
  | busy      // The server has as many connections as it can hold.
  | down      // The server couldn't save, or is short of memory. The request may have taken effect.

pub fn Refusal.reply(self) -> Reply { Reply.line("ERR {@name}") }
