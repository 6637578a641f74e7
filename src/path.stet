// Reads a path, as in "Home > Kitchen", into its names. It may come from a line of a tree, a cell
// of the links or --only.
import unicode
import ./breaks { is_stray_break }
import ./invisible { without_invisible }
import ./mistake { Mistake }

pub table PathProblem | message: Str {
  blank               | "it's blank"
  several_lines       | "it has a line break in it"
  stray_break         | "there's a line break that isn't LF or CR LF"
  tab_in_name         | `a name has a tab in it, so write " > " between names, or a space between words`
  control_char        | "a name has a control character"
  missing_name        | `a name is missing beside a ">"`
}

// For a path that came from a file.
pub fn PathProblem.on(self, line: Size) -> Mistake { Mistake { line, message: @message } }

// Reads a path that's given by itself. Unlike a line of a tree, it may be all in quotes, which are
// then part of its names.
pub fn parse_path(text: Str) -> List<Text> {
  visible = without_invisible(text)
  (path, _) = unicode.split_suffix_where(visible, c => c.is_space())
  if path.is_empty() { fail PathProblem.blank }
  if path.has('\n') { fail PathProblem.several_lines }
  check_spacing(path)
  split_path(path)
}

// Splits a path at each ">" that stands alone. Spacing and the way that an accent is encoded can't
// be seen, so they don't make two names differ.
pub fn split_path(path: Str) -> List<Text> {
  words = unicode.words(path)
  if words.any(word => word.char_list().any(is_unprintable)) { fail PathProblem.control_char }
  names = words.split_where(word => word == ">").map(name => unicode.nfc(name.join(" ")))
  if names.any(name => name.is_empty()) { fail PathProblem.missing_name }
  names
}

// An SVG file can't hold most of these, even escaped.
fn is_unprintable(c: Char) -> Bool {
  unicode.category(c) is :control or c is '\u{fffe}' | '\u{ffff}'
}

// A spreadsheet's columns are pasted with tabs between them. Read as spacing, one would join two
// names, unless it's beside a lone ">".
fn has_tab_in_name(path: Str) -> Bool {
  var is_in_name = false
  for column in path.split('\t') {
    words = unicode.words(column)
    if words.is_empty() { continue }
    if is_in_name and words.first() != ">" { return true }
    is_in_name = words.last() != ">"
  }

  false
}

// Refuses a path whose spacing, or indentation, would hide where a name or a category ends.
pub fn check_spacing(path: Str) {
  (written, _) = unicode.split_suffix_where(path, c => c.is_space())
  if written.char_list().any(is_stray_break) { fail PathProblem.stray_break }
  if has_tab_in_name(written) { fail PathProblem.tab_in_name }
}
