// Why a request was refused. The client gets "ERR", the code and the explanation.

pub type Code =
  | unknown  // There's no such command.
  | syntax   // An argument is missing, extra or malformed.
  | exists   // That name is already in use.
  | limit    // The request would go over one of the server's limits.

pub data Refusal { code: Code, explanation: Text }

pub fn Refusal.new(code: Code, explanation: Str) -> Refusal { Refusal { code, explanation } }
