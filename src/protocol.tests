import ./holds { Hold }

fn staged(items: Str) -> Revision {
  :edit_draft(:stage("PLAN", revision)) =
    parse(Line("stage plan p1 {items}")) else panic("not staged")
  revision
}

test "a word with a slash is a reference, and a repeated item counts once" {
  revision = staged(" b  5/wall 1\tB 5/WALL")
  expect revision.label == "P1" and revision.details == Set.of(["1", "B"])
  expect revision.references == [Reference { detail: "5", sheet: "WALL" }]
}

test "a malformed item is refused" {
  item = each("/WALL", "5/", "5/WALL/A", "é", "12345678901234567", "5/W\u{1b}")
  expect staged(item) fails Refusal { code: :syntax, .. }
}

test "all of the largest sheet's items are read" {
  most = List.filled_by(250, i => "{i} {i}/WALL").join(" ")
  expect staged(most).item_count() == 500
}

test "each kind of name has its longest size" {
  (request, most) =
    each(("RECIPIENT ", 32), ("INCLUDE ", 32), ("STAGE PLAN ", 16), ("STAGE PLAN A ", 16))
  expect parse(Line(request + "x".repeat(most))) succeeds
  expect parse(Line(request + "x".repeat(most + 1))) fails Refusal { code: :syntax, .. }
}

test "whatever a line holds, a refusal is one printable line" (verb: Verb, rest: List<u8>) {
  _ = parse(Line(concat([verb.name, " ", rest]))) catch refusal {
    expect refusal.explanation.bytes.all(c => c is ' '..='~')
  }
}

table Gap         | text: Str | has_return: Bool {
  space           | " "       | false
  tab             | "\t"      | false
  carriage_return | "\r"      | true
  spaced_return   | " \r "    | true
  two_returns     | "\r\r"    | true
}

fn outcome_of(text: Str) -> (Request?, refusal.Code?, Hold) {
  line = Line(text)
  hold = holds.started_by_refusing(line)
  request = parse(line) catch found { return (none, found.code, hold) }
  (request, none, hold)
}

// The first word is a command, or if there's none, something else.
test "a line is read as its words, unless a carriage return comes between two of them" (
  verb: Verb?,
  ends: (Gap?, Gap?),
  gaps: [Gap],
) {
  var line = Text(verb?.name else "comit")
  plain = line + " 1".repeat(gaps.size)
  for gap in gaps { line.add("{gap.text}1") }

  outcome = outcome_of("{ends.0?.text else ""}{line}{ends.1?.text else ""}")
  if gaps.any(gap => gap.has_return) {
    expect outcome == (none, :syntax, :commits_and_edits)
  } else {
    expect outcome == outcome_of(plain)
  }
}

test "a blank line holds nothing, even if it has a carriage return" (gaps: [Gap]) {
  expect outcome_of(gaps.map(gap => gap.text).join("")) == (none, :unknown, :off)
}
