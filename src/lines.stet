// What the readers of tables and jobs have in common.

// Something that stops a file from being read. Lines count from 1.
pub data Mistake { line: Int, message: Text }

pub fn mistake(line: Int, message: Str) -> Mistake { Mistake { line, message } }

pub fn parse_count(word: Str) -> Size? { Size.of(try word.parse_digits(10)) }
