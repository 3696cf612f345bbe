// Parses a line into a request, and writes a reply as lines. README.md lists the commands.
import ./cursors { CursorId, ListKind, Page, PageSize, Selection }
import ./drafts { Edit }
import ./drawings { Reference, Revision }
import ./names { Detail, Label, Recipient, Sheet }
import ./queries { Query }
import ./refusal { Refusal }
import ./register { IssueNumber }

pub type Request =
  | quit
  | add_recipient(Recipient)
  | edit_draft(Edit)
  | show_draft
  | check
  | commit
  | resume
  | return_sheets(Recipient, List<Sheet>)
  | open_cursor(Selection)
  | fetch(CursorId, PageSize)
  | close_cursor(CursorId)
  | query(Query)

pub type Reply = done | number(Int) | listing(List<Text>) | page(Page) | refused(Refusal) | bye

pub table Verb | arguments: Str {
  quit         | ""
  recipient    | "name"
  stage        | "sheet label [detail | detail/sheet]..."
  include      | "sheet"
  unstage      | "sheet"
  select       | "recipient..."
  update       | "recipient..."
  deselect     | "recipient..."
  circulate    | "ON | OFF"
  discard      | ""
  check        | ""
  commit       | ""
  draft        | ""
  resume       | ""
  return       | "recipient sheet..."
  deliveries   | "issue [recipient]"
  withdrawals  | "issue [recipient]"
  fetch        | "cursor count"
  close        | "cursor"
  recipients   | ""
  holdings     | "recipient"
  sheets       | ""
  revisions    | "sheet"
  show         | "sheet label"
  superseded   | "sheet"
  issues       | ""
}

// Returns the token in a connection's first line, which has to be "OPEN token".
pub fn parse_open(line: [u8]) -> Text? {
  [verb, token] = (try line.utf8()).words().list()[..] else return none
  if verb.equals_no_case_ascii("OPEN") { token } else { none }
}

// A line after OPEN, as far as it can be read without refusing it.
pub type Line =
  | blank
  | unknown              // Its first word isn't a command.
  | joined               // A carriage return comes between two words, and may have ended a line.
  | command(Verb, Text)  // The text is the whole line.

pub fn Line.new(bytes: [u8]) -> Line {
  trimmed = bytes.trim()
  if trimmed.is_empty() { return :blank }
  if trimmed.has('\r') { return :joined }

  word = bytes.words().first() else ""
  verb = Verb.from_name(word.utf8_lossy().lower_ascii()) else return :unknown
  :command(verb, bytes.utf8_lossy())
}

pub fn parse(line: Line) -> Request {
  claim if succeeds and result is :commit { line is :command(:commit, _) }

  match line {
    :blank | :unknown => fail Refusal(:unknown, "that isn't a command")
    :joined => fail Refusal(:syntax, "a carriage return can't come between two words")
    :command(verb, text) => parse_command(verb, text)
  }
}

fn parse_command(verb: Verb, text: Str) -> Request {
  words = text.words().list()
  match (verb, words[1..]) {
    (:quit, []) => :quit
    (:recipient, [name]) => :add_recipient(parse_recipient(name))
    (:stage, [sheet, label, ..]) =>
      :edit_draft(:stage(parse_sheet(sheet), parse_revision(label, words[3..])))
    (:include, [sheet]) => :edit_draft(:include(parse_sheet(sheet)))
    (:unstage, [sheet]) => :edit_draft(:unstage(parse_sheet(sheet)))
    (:select, [_, ..]) => :edit_draft(:select(words[1..].map(parse_recipient)))
    (:update, [_, ..]) => :edit_draft(:update(words[1..].map(parse_recipient)))
    (:deselect, [_, ..]) => :edit_draft(:deselect(words[1..].map(parse_recipient)))
    (:circulate, [word]) => :edit_draft(:circulate(parse_switch(word)))
    (:discard, []) => :edit_draft(:discard)
    (:check, []) => :check
    (:commit, []) => :commit
    (:resume, []) => :resume
    (:return, [name, _, ..]) => :return_sheets(parse_recipient(name), words[2..].map(parse_sheet))
    (:draft, []) => :show_draft
    (:deliveries, [issue] | [issue, _]) => parse_selection(:deliveries, issue, words.get(2))
    (:withdrawals, [issue] | [issue, _]) => parse_selection(:withdrawals, issue, words.get(2))
    (:fetch, [id, count]) => :fetch(CursorId(parse_number(id)), parse_page_size(count))
    (:close, [id]) => :close_cursor(CursorId(parse_number(id)))
    (:recipients, []) => :query(:recipients)
    (:holdings, [name]) => :query(:holdings(parse_recipient(name)))
    (:sheets, []) => :query(:sheets)
    (:revisions, [sheet]) => :query(:revisions(parse_sheet(sheet)))
    (:show, [sheet, label]) => :query(:show(parse_sheet(sheet), parse_label(label)))
    (:superseded, [sheet]) => :query(:superseded(parse_sheet(sheet)))
    (:issues, []) => :query(:issues)
    else => fail Refusal(:syntax, "usage: {verb.name.upper_ascii()} {verb.arguments}".trim_end())
  }
}

// A sheet often has the same callout several times, so a repeated item counts once.
fn parse_revision(label: Str, items: [Str]) -> Revision {
  var details = Set<Detail>(), references = Set<Reference>()
  for item in items {
    (detail, target) = item.cut('/')
    if target is some(sheet) {
      references.add(Reference { detail: parse_detail(detail), sheet: parse_sheet(sheet) })
    } else {
      details.add(parse_detail(detail))
    }
  }

  Revision { label: parse_label(label), details, references: references.into_list() }
}

fn parse_selection(kind: ListKind, issue: Str, name: Str?) -> Request {
  recipient: Recipient? = if name is some(word) { parse_recipient(word) } else { none }
  :open_cursor(Selection { kind, issue: IssueNumber(parse_number(issue)), recipient })
}

fn parse_switch(word: Str) -> Bool {
  match word.upper_ascii() {
    "ON" => true
    "OFF" => false
    else => fail malformed("ON or OFF", word)
  }
}

fn parse_number(word: Str) -> Int { word.parse_digits(10) else fail malformed("a number", word) }

fn parse_page_size(word: Str) -> PageSize {
  PageSize.of(parse_number(word)) else fail malformed("a count from 1 to 10000", word)
}

fn parse_sheet(word: Str) -> Sheet {
  Sheet.of(word.upper_ascii()) else fail malformed("a sheet number", word)
}

fn parse_label(word: Str) -> Label {
  Label.of(word.upper_ascii()) else fail malformed("a revision label", word)
}

fn parse_detail(word: Str) -> Detail {
  Detail.of(word.upper_ascii()) else fail malformed("a detail's name", word)
}

fn parse_recipient(word: Str) -> Recipient {
  Recipient.of(word.lower_ascii()) else fail malformed("a recipient's name", word)
}

fn malformed(kind: Str, word: Str) -> Refusal {
  Refusal(:syntax, "'{word.first_bytes(64).percent_encode()}' isn't {kind}")
}

pub fn Reply.encode(self) -> Text {
  match self {
    :done => "OK\n"
    :number(number) => "OK {number}\n"
    :listing(lines) => with_lines("LIST {lines.size}", lines)
    :page(Page { lines, has_more }) =>
      with_lines("LIST {lines.size} {if has_more { "more" } else { "end" }}", lines)
    :refused(refusal) => "ERR {refusal.code.name} {refusal.explanation}\n"
    :bye => "BYE\n"
  }
}

fn with_lines(header: Str, lines: [Text]) -> Text {
  var text = "{header}\n"
  for line in lines { text.add("{line}\n") }
  text
}

// ## For the proofs

// It's none if the line is refused.
pub spec fn request_of(line: Line) -> Request? {
  parse(line) catch _ { none }
}
