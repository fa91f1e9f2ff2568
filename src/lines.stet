// What the readers of tables and jobs have in common.

// Something that stops a file from being read. Lines count from 1.
pub data Mistake { line: Int, message: Text }

pub fn mistake(line: Int, message: Str) -> Mistake { Mistake { line, message } }

pub fn parse_count(word: Str) -> Size? { Size.of(try word.parse_digits(10)) }

const byte_order_mark = "\u{feff}"

// Drops the byte order marks that begin a line, as they do where files have been joined.
pub fn without_marks(take text: Text) -> Text {
  if not text.contains(byte_order_mark) { return text }
  text.split('\n').map(row => without_leading(row, byte_order_mark)).join("\n")
}

pub fn without_leading(text: Str, prefix: Str) -> Str {
  require not prefix.is_empty()

  var rest = text
  while rest.strip_prefix(prefix) is some(shorter) { rest = shorter }
  rest
}
