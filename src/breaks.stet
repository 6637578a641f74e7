// The characters that end a line.

pub fn is_line_break(c: Char) -> Bool { c == '\n' or is_stray_break(c) }

// Some programs end a line at these. Read as spacing, one would join two categories or indent one.
pub fn is_stray_break(c: Char) -> Bool {
  c is '\u{b}' | '\u{c}' | '\r' | '\u{85}' | '\u{2028}' | '\u{2029}'
}
