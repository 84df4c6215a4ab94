// How text looks in an editor, when it has characters that nobody can see, as pasted text may.
import unicode

pub fn is_unseen(char: Char) -> Bool {
  char.is_space() or char.is_unsafe_to_print() or unicode.is_default_ignorable(char)
}

// Where a line seems to begin.
pub fn from_first_visible(text: Str) -> Str {
  claim if text.starts_with("#") { result == text }

  (_, visible) = unicode.split_prefix_where(text, is_unseen)
  visible
}

// How words seem to be spelled. Plain spaces stay, since they can be seen between two words.
pub fn as_seen(text: Str) -> Text {
  var seen = ""
  for char in text.chars {
    if char == ' ' or not is_unseen(char) { seen.push_char(char) }
  }

  seen
}

// Names the first character at which an editor may show this line as two. One with only spaces
// before or after it splits nothing off.
pub fn inner_line_break(text: Str) -> Str? {
  unicode.trim(text).chars.filter_map(line_break_name).first()
}

// Unicode's line breaks, other than the line feed.
table line_break_name(char: Char) -> Str? {
  '\r'       => "a carriage return"
  '\u{b}'    => "a vertical tab"
  '\u{c}'    => "a form feed"
  '\u{85}'   => "a next-line character"
  '\u{2028}' => "a line separator"
  '\u{2029}' => "a paragraph separator"
  else       => none
}
