// Parses a line into a request, and writes a reply as lines. README.md lists the commands.
import ./names { Recipient }
import ./refusal { Refusal }

pub type Request = quit | add_recipient(Recipient)

table Verb  | arguments: Str {
  quit      | ""
  recipient | "name"
}

// Returns the token in a connection's first line, which has to be "OPEN token".
pub fn parse_open(line: [u8]) -> Text? {
  [verb, token] = (try line.utf8()).words().list()[..] else return none
  if verb.equals_no_case_ascii("OPEN") { token } else { none }
}

pub fn parse(line: [u8]) -> Request {
  text = line.utf8_lossy()
  words = text.words().list()
  verb = Verb.from_name((words.first() else "").lower_ascii())
    else fail Refusal(:unknown, "that isn't a command")

  match (verb, words[1..]) {
    (:quit, []) => :quit
    (:recipient, [name]) => :add_recipient(parse_recipient(name))
    else => fail Refusal(:syntax, "usage: {verb.name.upper_ascii()} {verb.arguments}".trim_end())
  }
}

fn parse_recipient(word: Str) -> Recipient {
  Recipient.of(word.lower_ascii()) else fail malformed("a recipient's name", word)
}

fn malformed(kind: Str, word: Str) -> Refusal {
  Refusal(:syntax, "{word.first_bytes(64).percent_encode()} isn't {kind}")
}

pub fn refusal_line(refusal: Refusal) -> Text { "ERR {refusal.code.name} {refusal.explanation}\n" }
