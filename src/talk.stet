// Handles one connection. A write gets its reply only once it's safely on disk.
import error
import net
import server/auth_throttle
import server/config
import server/listener
import server/rules
import ./protocol
import ./refusal { Refusal }
import ./register { database }

const max_open_line_size = 1_024
const max_line_size = 32_768

// Only a drafter who has signed in may stay quiet for this long.
const session_idle_timeout = 8h

pub const options: listener.Options = listener.Options {
  request_read_timeout: 30s,
  shutdown_timeout: 4s,
}

pub fn handle_connection(edit connection: listener.Connection, drafters: config.Tokens) {
  drafter = sign_in(edit connection, drafters) else return
  connection.idle_timeout = session_idle_timeout
  connection.send("OK {drafter}\n")

  loop {
    connection.mark_idle()  // A shutdown doesn't wait for a connection that is between requests.
    line = connection.read_line(max_line_size)
    reply = respond(line) catch e {
      match e {
        Refusal(refusal) => protocol.refusal_line(refusal)
        error.Error(failure) => failure_line(failure)
      }
    }

    connection.send(reply else return connection.send("BYE\n"))
  }
}

// Returns the drafter's name, or none if the connection should be closed.
fn sign_in(edit connection: listener.Connection, drafters: config.Tokens) -> Text? {
  connection.mark_idle()
  token = protocol.parse_open(connection.read_line(max_open_line_size)) else {
    connection.send("ERR denied begin with OPEN token\n")
    return none
  }

  match auth_throttle.verify_token_text(connection.socket, token, drafters) {
    :valid(drafter) => return drafter
    :invalid => connection.send("ERR denied that isn't a drafter's token\n")
    :try_later => connection.send("ERR denied try again later\n")
  }

  none
}

// Returns none if the drafter has quit.
fn respond(line: [u8]) -> Text? {
  match protocol.parse(line) {
    :quit => none
    :add_recipient(recipient) => {
      database.change(rules.no_caller(), (register, _) => register.add_recipient(recipient))
      "OK\n"
    }
  }
}

fn failure_line(failure: error.Error) -> Text {
  Log.line("a request failed: {failure}")
  if failure.had_no_effect() { return "ERR down nothing was saved\n" }
  "ERR unsure it may have been saved\n"
}

// The listener calls this whenever a connection ends, unless handle_connection returned normally.
pub fn send_goodbye(socket: net.Conn, reason: listener.EndReason) {
  match reason {
    :full => _ = Net.write(socket, "BYE the server is full\n")
    :idle => _ = Net.write(socket, "BYE the connection was idle for too long\n")
    :draining => _ = Net.write(socket, "BYE the server is stopping\n")
    :too_long => _ = Net.write(socket, "BYE the line is too long\n")
    :stopped(_) | :closed | :aborted => {}
  }
}
