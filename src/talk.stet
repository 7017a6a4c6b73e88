// Handles one connection: it reads each line, carries it out, and sends the reply.
import error
import net
import server/listener
import server/rules
import ./protocol
import ./refusal { Refusal }
import ./state { database }

const max_line_size = 1 << 20

pub const options: listener.Options = listener.Options {
  idle_timeout: 5m,
  request_read_timeout: 1m,
  shutdown_timeout: 4s,
  files_per_connection: 0,
  memory_per_connection: 2 * max_line_size,
}

pub fn handle_connection(edit connection: listener.Connection) {
  loop {
    connection.mark_idle()  // A shutdown doesn't wait for a connection that is between requests.
    line = connection.read_line(max_line_size)
    reply = respond(line) catch e {
      match e {
        // The client may be speaking another protocol, so its later lines mustn't run as commands.
        Refusal(:unknown) => return connection.send(Refusal.unknown.reply())
        Refusal(reason) => reason.reply()
        error.Error(failure) => {
          Log.line("can't use the store: {failure}")
          "ERR down\n"
        }
      }
    }

    connection.send(reply)
  }
}

fn respond(line: [u8]) -> Text {
  match protocol.parse(line) {
    :trip(id, trip) => {
      _ = database.change(rules.no_caller(), (state, _) => state.add_trip(id, trip))
      "OK 0\n"
    }
  }
}

pub fn send_goodbye(socket: net.Conn, reason: listener.EndReason) {
  match reason {
    :full => _ = Net.write(socket, "ERR busy\n")
    :too_long => _ = Net.write(socket, "ERR too_long\n")
    :draining | :idle | :stopped(_) | :closed | :aborted => {}
  }
}
