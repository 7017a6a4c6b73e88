// Why a request was refused.
import ./trips { TripId }

pub type Refusal =
  | unknown         // There's no such command.
  | bad(Argument)   // An argument is missing, malformed or out of range.
  | exists(TripId)  // A different trip already has that id.

pub type Argument = id | stop | stop_count

// Returns the line that the client is sent.
pub fn Refusal.reply(self) -> Text {
  match self {
    :unknown => "ERR unknown\n"
    :bad(argument) => "ERR bad {argument.name}\n"
    :exists(id) => "ERR exists {id}\n"
  }
}
