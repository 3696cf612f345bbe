// Hands back a full register's sheets in one RETURN, on the built server.
import settings
import server/listener { Connection }
import ./client { confirm, with_server, with_session }
import ./samples { max_sheets, name, names }

const recipient = "r".repeat(32)

fn return_first(count: Size) -> Text { "RETURN {recipient} {names(0, count)}" }

// Each sheet refers to the one before it and the one after, so no part can go back by itself.
fn issue_a_chain(edit connection: Connection) {
  confirm(edit connection, "RECIPIENT {recipient}")
  for number in 0..max_sheets {
    neighbors = [number - 1, number + 1].filter(it => 0 <= it < max_sheets)
    references = neighbors.map(it => "1/{name(it)}").join(" ")
    confirm(edit connection, "STAGE {name(number)} A 1 {references}")
  }

  confirm(edit connection, "SELECT {recipient}")
  confirm(edit connection, "COMMIT", "OK 1")
}

fn return_the_chain(edit connection: Connection) {
  broken = "ERR broken 1/{name(4_999)} on {name(5_000)} would lead nowhere for {recipient}"
  confirm(edit connection, return_first(5_000), broken)
  confirm(edit connection, return_first(max_sheets), "OK 2")
}

fn read_back(edit connection: Connection) {
  confirm(edit connection, "HOLDINGS {recipient}", "LIST 0")
  confirm(edit connection, "WITHDRAWALS 2", "OK 1")
  for number in 0..max_sheets {
    connection.send("FETCH 1 1\n")
    _ = connection.read_line(1_000)
    line = connection.read_line(1_000).utf8_lossy()
    if line != "{recipient} {name(number)} A returned A" { panic("the list has {line}") }
  }

  confirm(edit connection, "x".repeat(500_000), "BYE the line is too long")
}

fn main() {
  port = settings.port("PORT") else panic("PORT isn't set")
  with_server(port, () => with_session(port, connection => {
    issue_a_chain(edit connection)
    return_the_chain(edit connection)
    read_back(edit connection)
  }))

  with_server(port, () => with_session(port, read_back))
}
