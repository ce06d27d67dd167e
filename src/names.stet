// The name of a series or a paper. It's one word of a request.
pub type Name = Text where is_name(it)

fn is_name(text: Str) -> Bool {
  1 <= text.size <= 40 and text.bytes.all(c => c is 'a'..='z' | '0'..='9' | '-')
}
