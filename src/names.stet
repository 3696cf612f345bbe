// The names in the register. Each has one spelling, so "a" can't pass for a new label after "A".

pub type Recipient = Text where is_name(it, 32) and it == it.lower_ascii()

fn is_name(text: Str, max_size: Int) -> Bool {
  1 <= text.size <= max_size
    and text.bytes.all(c => c is 'a'..='z' | 'A'..='Z' | '0'..='9' | '-' | '.' | '_')
}
