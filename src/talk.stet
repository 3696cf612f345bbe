// Handles one connection. A write gets its reply only once it's safely on disk.
import error
import net
import server/listener
import server/rules
import ./protocol
import ./refusal { Refusal }
import ./register { database }

const max_line_size = 32_768

pub const options: listener.Options = listener.Options {
  request_read_timeout: 30s,
  shutdown_timeout: 4s,
}

pub fn handle_connection(edit connection: listener.Connection) {
  loop {
    connection.mark_idle()  // A shutdown doesn't wait for a connection that is between requests.
    line = connection.read_line(max_line_size)
    reply = respond(line) catch e {
      match e {
        Refusal(refusal) => protocol.refusal_line(refusal)
        error.Error(failure) => {
          Log.line("can't save a change: {failure}")
          if failure.had_no_effect() {
            "ERR down nothing was saved\n"
          } else {
            "ERR unsure it may have been saved\n"
          }
        }
      }
    }

    connection.send(reply)
  }
}

fn respond(line: [u8]) -> Text {
  match protocol.parse(line) {
    :add_recipient(recipient) => {
      database.change(rules.no_caller(), (register, _) => register.add_recipient(recipient))
      "OK\n"
    }
  }
}

// The listener calls this whenever a connection ends, unless handle_connection returned normally.
pub fn send_goodbye(socket: net.Conn, reason: listener.EndReason) {
  match reason {
    :full => _ = Net.write(socket, "BYE the server is full\n")
    :idle => _ = Net.write(socket, "BYE the connection was idle for too long\n")
    :draining => _ = Net.write(socket, "BYE the server is stopping\n")
    :too_long => _ = Net.write(socket, "BYE the line is too long\n")
    :stopped(_) | :closed | :aborted => {}
  }
}
