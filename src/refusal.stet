// Why a request was refused. The client gets "ERR", the code and the explanation.

pub type Code =
  | unknown   // There's no such command.
  | syntax    // An argument is missing, extra or malformed, or a carriage return splits the line.
  | missing   // There's nothing by that name, or the recipient doesn't hold the sheet.
  | used      // The sheet has already been issued with that label.
  | exists    // That name is already in use.
  | outdated  // Another issue has revised the sheet since it was staged.
  | broken    // A reference would lead nowhere, or a delivered one to a withdrawn detail.
  | changed   // The issue would make a delivery that the latest CHECK didn't list.
  | held      // An earlier edit, COMMIT or unknown command was refused (src/holds.stet).
  | empty     // Nobody would be sent anything, or a staged revision would go to nobody.
  | limit     // The request would go over one of the server's limits.
  | down      // The server couldn't do it, and nothing was saved.
  | unsure    // Saving failed partway, so it may or may not have happened.

pub data Refusal { code: Code, explanation: Text }

pub fn Refusal.new(code: Code, explanation: Str) -> Refusal { Refusal { code, explanation } }
