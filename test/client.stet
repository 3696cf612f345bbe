// Starts the built server and talks to it, for the scripts in this folder and in slow/.
import exec
import net
import server/listener { Connection }

const token: Literal = "token-for-the-test-scripts"

// `lines` are those that follow a LIST.
pub data Reply { head: Text, lines: List<Text> }

pub fn ask(edit connection: Connection, request: Str) -> Reply {
  connection.send("{request}\n")
  var reply = Reply { head: read_line(edit connection), lines: [] }
  if reply.head.words().list()[..] is ["LIST", word, ..] {
    count = word.to_int() else panic("no count")
    for _ in 0..count { reply.lines.push(read_line(edit connection)) }
  }

  reply
}

fn read_line(edit connection: Connection) -> Text { connection.read_line(1_000).utf8_lossy() }

pub fn confirm(edit connection: Connection, request: Str, expected: Str = "OK") {
  head = ask(edit connection, request).head
  if head != expected {
    panic("{request.first_bytes(40)} got {head}, and not {expected}")
  }
}

pub fn with_session(port: net.Port, work: fn(edit Connection) fails listener.EndReason) {
  socket = net.connect("127.0.0.1", port)
  var connection = listener.wrap_outgoing(socket.id(), 2m)
  confirm(edit connection, "OPEN {token}", "OK ann")
  work(edit connection)
}

pub fn with_server<E>(port: net.Port, work: fn() fails E) {
  program = Env.get("PROGRAM") else panic("PROGRAM isn't set")
  command = exec.any_program(program, ["--listen", "127.0.0.1:{port}"])
  drafters = exec.EnvVar { name: "DRAFTERS", value: "ann:{token}" }
  start = exec.Start { output: :pipe, error: :inherit, settings: [drafters] }
  :started(server) = exec.start(command, start) else panic("the server didn't start")
  if Exec.stream(server, :output)?.next() is none { panic("the server didn't start") }

  work()
  if exec.stop(server, :term, 60s) is not :exited(0) { panic("the server didn't stop cleanly") }
}
