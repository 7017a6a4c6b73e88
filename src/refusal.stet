// Why a request was refused.
import ./routes { RouteName }
import ./trips { TripId }

pub type Refusal =
  | unknown                  // There's no such command.
  | bad(Argument)            // An argument is missing, malformed or out of range.
  | exists(TripId)           // A different trip already has that id.
  | route_exists(RouteName)  // A different route already has that name.
  | missing(TripId)          // No trip has that id.
  | no_route(RouteName)      // No route has that name.
  | running(TripId)          // The trip hasn't finished, and the server can't wait any longer.
  | too_many_stretches       // The trips cover more stretches than one summary may have.

pub type Argument = band | id | route | stop | stop_count | top | trip_count

// Returns the line that the client is sent.
pub fn Refusal.reply(self) -> Text {
  match self {
    :unknown => "ERR unknown\n"
    :bad(argument) => "ERR bad {argument.name}\n"
    :exists(id) => "ERR exists {id}\n"
    :route_exists(name) => "ERR exists {name}\n"
    :missing(id) => "ERR missing {id}\n"
    :no_route(name) => "ERR no_route {name}\n"
    :running(id) => "ERR running {id}\n"
    :too_many_stretches => "ERR too_many_stretches\n"
  }
}
