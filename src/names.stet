// The names in the register. Each has one spelling, so "a" can't pass for a new label after "A".

pub type Sheet = Text where is_name(it, 32) and it == it.upper_ascii()  // such as "A-101"

// of a revision, such as "P02"
pub type Label = Text where is_name(it, 16) and it == it.upper_ascii()
pub type Detail = Text where is_name(it, 16) and it == it.upper_ascii()  // such as "5"
pub type Recipient = Text where is_name(it, 32) and it == it.lower_ascii()

fn is_name(text: Str, max_size: Int) -> Bool {
  1 <= text.size <= max_size
    and text.bytes.all(c => c is 'a'..='z' | 'A'..='Z' | '0'..='9' | '-' | '.' | '_')
}
