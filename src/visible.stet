// What a person sees in a piece of text, such as a name, a heading or an answer.
import unicode

pub fn looks_blank(text: Str) -> Bool { as_seen(text).is_empty() }

// Returns the text without its invisible characters, and with one plain space between its words.
// An account's key is made from this, so a rule for headings or answers alone belongs with them.
pub fn as_seen(text: Str) -> Text {
  var kept = ""
  for c in text.chars {
    if not unicode.is_default_ignorable(c) { kept.push_char(c) }
  }

  unicode.words(kept).join(" ")
}
