// Circulates to and updates 1,000 recipients who each hold 10,000 sheets with the longest names,
// which is the largest change that the store has to save. It takes about a minute and 6 GB, so the
// gate doesn't run it. Run it by `stet run` in an empty folder, with PROGRAM and PORT set.
import settings
import server/listener { Connection }
import ../test/client { confirm, with_server, with_session }
import ../test/samples {
  add_recipients, include_sheets, max_recipients, max_sheets, name, names, stage_sheets,
}

// The recipients are in 20 groups.
fn group(number: Int) -> Text { names(50 * number, count: 50) }

fn fill_register(edit connection: Connection) {
  add_recipients(edit connection, max_recipients)
  for number in 0..20 {
    if number == 0 {
      stage_sheets(edit connection, max_sheets, label: 1)
    } else {
      include_sheets(edit connection, max_sheets)
    }

    confirm(edit connection, "SELECT {group(number)}")
    confirm(edit connection, "COMMIT", "OK {number + 1}")
  }
}

fn reach_everyone(edit connection: Connection) {
  stage_sheets(edit connection, 1, label: 2)
  confirm(edit connection, "CIRCULATE ON")
  confirm(edit connection, "COMMIT", "OK 21")

  stage_sheets(edit connection, 250, label: 3)
  for number in 0..20 { confirm(edit connection, "UPDATE {group(number)}") }
  confirm(edit connection, "CHECK", "LIST 500000")
  confirm(edit connection, "COMMIT", "OK 22")
}

fn read_back(edit connection: Connection) {
  confirm(edit connection, "ISSUES", "LIST 22")
  confirm(edit connection, "SUPERSEDED {name(0)}", "LIST 0")
}

fn main() {
  port = settings.port("PORT") else panic("PORT isn't set")
  with_server(port, () => {
    with_session(port, fill_register)
    with_session(port, reach_everyone)
  })

  with_server(port, () => with_session(port, read_back))
}
