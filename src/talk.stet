// Handles one connection: it reads each line, carries it out, and sends the reply.
import error
import net
import tasks
import server/listener
import server/rules
import server/store
import ./measuring
import ./protocol
import ./refusal { Refusal }
import ./replies
import ./routes { Route, RouteName }
import ./state { database }
import ./trips { TripId }
import ./waiting
import ./work

const max_line_size = 1 << 20

// How much a client may send before it reads any reply. It's room for a full summary's 10,000
// trips, if they're of ordinary length. The listener allows less while memory is short.
const max_batch_size = 16 << 20

pub const options: listener.Options = listener.Options {
  idle_timeout: 5m,
  request_read_timeout: 1m,
  shutdown_timeout: 4s,
  files_per_connection: 0,
  memory_per_connection: 8 << 20,

  // In that queue, a new client could wait for the whole of someone else's large TRAVEL.
  queues_new_callers: false,
}

pub fn handle_connection(edit connection: listener.Connection) {
  loop {
    connection.mark_idle()  // A shutdown doesn't wait for a connection that is between requests.
    line = connection.read_line(max_line_size)
    if protocol.is_blank(line) {
      // There's no reply to wait for, so a flood of these would otherwise hold up other clients.
      // `yield_now` only gives way after a millisecond's work, which is enough here. Giving way at
      // every line, as `measuring.give_way` does, made 1,000 of them take 0.7 s on a busy server.
      if not tasks.yield_now() { return }
      continue
    }

    reply = respond(edit connection, line) catch e {
      match e {
        // The client may be speaking another protocol, so its later lines mustn't run as commands.
        Refusal(:unknown) => return send(edit connection, Refusal.unknown.reply())
        Refusal(reason) => reason.reply()
        listener.EndReason(reason) => fail reason
        error.Error(failure) => {
          Log.line("can't use the store: {failure}")
          "ERR down\n"
        }
      }
    }

    send(edit connection, reply)
  }
}

// A plain `send` would stop reading, and so deadlock with a client that's still writing its batch.
fn send(edit connection: listener.Connection, reply: Str) {
  connection.send_while_reading(reply, max_batch_size)
}

fn respond(edit connection: listener.Connection, line: [u8]) -> Text {
  claim before measuring.for_travel(_, named) { waiting.until_finished(ids: named) returned _ }
  claim before measuring.for_profile(_, named) { waiting.until_finished(ids: named) returned _ }

  match protocol.parse(line) {
    :trip(id, trip) => {
      work.submit("{connection.source()}", id, trip)
      replies.ok([])
    }
    :result(id) => {
      waiting.until_finished(edit connection, [id])
      store.read_state(database.state(), state => replies.for_trip(state, id))
    }
    :summary(top, ids) => {
      waiting.until_finished(edit connection, ids)
      store.read_state(database.state(), state => replies.for_summary(state, ids, top))
    }
    :route(name, route) => {
      database.change(rules.no_caller(), (state, _) => state.add_route(name, route))
      replies.ok([])
    }
    :travel(route_name, top, band, ids) => {
      route = find_route_and_wait(edit connection, route_name, ids)
      replies.for_travel(measuring.for_travel(route, ids), top, band)
    }
    :profile(route_name, ids) => {
      route = find_route_and_wait(edit connection, route_name, ids)
      replies.for_profile(measuring.for_profile(route, ids))
    }
  }
}

// An unknown route is refused before any wait for the trips.
fn find_route_and_wait(
  edit connection: listener.Connection,
  route_name: RouteName,
  ids: [TripId],
) -> Route {
  route = store.read_state(database.state(), state => state.route(route_name))
  waiting.until_finished(edit connection, ids)
  route
}

pub fn send_goodbye(socket: net.Conn, reason: listener.EndReason) {
  match reason {
    :full => _ = Net.write(socket, "ERR busy\n")
    :too_long => _ = Net.write(socket, "ERR too_long\n")
    :draining | :idle | :stopped(_) | :closed | :aborted => {}
  }
}
