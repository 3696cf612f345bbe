// Handles one connection: it signs the drafter in, and then passes each line to their session.
import error
import net
import tasks
import server/auth_throttle
import server/config
import server/listener
import ./protocol { Line, Reply }
import ./refusal { Refusal }
import ./session { Session }

const max_open_line_size = 1_024
const max_line_size = 400_000  // A RETURN of every sheet can take 330,000 bytes.

// This runs from the first byte of OPEN. It isn't the listener's `request_read_timeout`, which
// would apply to a session's lines too.
const open_line_timeout = 30s

// Only a drafter who has signed in may stay quiet for this long, even within a line or a reply.
const session_idle_timeout = 8h

pub const options: listener.Options = listener.Options {
  shutdown_timeout: 4s,
  files_per_connection: 0,
  memory_per_connection: 1 << 20,  // for a usual draft
}

pub fn handle_connection(edit connection: listener.Connection, drafters: config.Tokens) {
  // No request is carried out until a token has been accepted.
  claim before Session.respond(_, _) { auth_throttle.verify_token_text returned :valid(_) }

  // No reply waits behind a later request, which may be slow or may end the session.
  claim before Session.respond(_, _) {
    after listener.Connection.send(_, _) returned _ { listener.Connection.flush returned _ }
  }

  drafter = sign_in(edit connection, drafters) else return
  connection.idle_timeout = session_idle_timeout
  connection.write_timeout = session_idle_timeout
  connection.evict_when_full = :never  // A full server would otherwise drop a slow line's sender.
  connection.send("OK {drafter}\n")

  var session = Session(drafter)
  loop {
    connection.mark_idle()  // A shutdown doesn't wait for a connection that is between requests.
    line = connection.read_line(max_line_size)
    connection.flush()  // Replies are held back if this request had already arrived.
    reply: Reply = session.respond(Line(line)) catch e {
      match e {
        Refusal(refusal) => :refused(refusal)
        error.Error(failure) => :refused(refusal_for(failure))
      }
    }

    connection.send(reply.encode())
    if reply is :bye { return }
  }
}

// Returns the drafter's name, or none if the connection should be closed.
fn sign_in(edit connection: listener.Connection, drafters: config.Tokens) -> Text? {
  connection.mark_idle()
  _ = connection.peek(1)
  line = tasks.limit_waits(open_line_timeout, () => connection.read_line(max_open_line_size))
  token = protocol.parse_open(line) else {
    connection.send("ERR denied begin with OPEN token\n")
    return none
  }

  match auth_throttle.verify_token_text(connection.socket, token, drafters) {
    :valid(drafter) => return drafter
    :invalid => connection.send("ERR denied that isn't a drafter's token\n")
    :try_later => connection.send("ERR denied try again later\n")
  }

  none
}

fn refusal_for(failure: error.Error) -> Refusal {
  Log.line("a request failed: {failure}")
  if failure.had_no_effect() { return Refusal(:down, "nothing was saved") }
  Refusal(:unsure, "it may have been saved")
}

// The listener calls this whenever a connection ends, unless handle_connection returned normally.
pub fn send_goodbye(socket: net.Conn, reason: listener.EndReason) {
  match reason {
    :full => _ = Net.write(socket, "BYE the server is full\n")
    :idle => _ = Net.write(socket, "BYE the connection was idle for too long\n")
    :draining => _ = Net.write(socket, "BYE the server is stopping\n")
    :too_long => _ = Net.write(socket, "BYE the line is too long\n")
    :stopped(_) | :closed | :aborted => {}
  }
}
