// Why a request was refused. The client gets "ERR" and the case's name, and nothing has changed.
pub type Refusal =
  | sign_in_first         // The connection didn't begin with AUTH and a token.
  | bad_token             // The token isn't in TOKENS.
  | too_many_tries        // The client's address has sent too many bad tokens.
  | too_many_connections  // The caller already has as many signed in as they may.
  | unknown_command       // The line isn't a request.
  | bad_arguments         // An argument is missing, extra or malformed.
  | forbidden             // The caller's role may not make this request.
  | no_such_escort        // The escort isn't on the roster.
  | no_such_visit         // The visit has ended, or is someone else's.
  | no_such_offer         // The offer isn't open, or is someone else's.
  | on_visit              // The escort's visit has to end first.
  | cannot_take           // The escort is off duty, has another visit or lacks one of its zones.
  | timed_out             // No escort was free in time.
  | shutting_down         // The wait ended because the server is stopping.
  | lobby_full            // There's no room for another waiting visitor.
  | roster_full           // There's no room for another escort.
