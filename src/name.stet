// The name of a garment or a roommate. It's lower case, so that "Ann" and "ann" can't be two
// people.
pub type Name = Text where is_name(it)

fn is_name(text: Str) -> Bool {
  1 <= text.size <= 32 and text.bytes.all(c => c is 'a'..='z' | '0'..='9' | '-' | '_')
}
