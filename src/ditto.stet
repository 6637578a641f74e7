// Finds a ditto mark in CSV, where it would open a quoted cell and swallow the rows after it.
import unicode
import ./breaks { is_line_break }

// Returns the position of the first quote that stands alone and opens a cell with a line break.
pub fn find_ditto_mark(text: Str) -> Size? {
  var opening = text.find_or_end('"')
  while opening < text.size {
    (cell, rest) = cut_at_closing_quote(text[opening + 1..])
    if follows_lone_quote(cell) and cell.char_list().any(is_line_break) { return opening }
    opening = text.size - rest.size + rest.find_or_end('"')
  }

  none
}

// A doubled quote doesn't close a cell, and a cell that's never closed takes all of the text.
fn cut_at_closing_quote(text: Str) -> (Str, Str) {
  var end = text.find_or_end('"')
  while text[end..].starts_with(`""`) { end += 2 + text[end + 2..].find_or_end('"') }
  (text[..end], text[end..].trim_prefix(`"`))
}

fn follows_lone_quote(cell: Str) -> Bool {
  (spacing, rest) = unicode.split_prefix_where(cell, c => c.is_space())
  rest.starts_with(",") or spacing.char_list().any(is_line_break)
}
