// Reads a tree from text that has a category on each line. A line is a name, which goes below the
// line that it's indented under, or a path from the top, as in "Home > Kitchen".
part proofs/outline

import unicode
import ./invisible { look_alike, look_alikes_become_equal, without_invisible }
import ./tree { Id, Tree, root }

// What's wrong with a line of an input file.
pub data Mistake { line: Size, message: Text }

// A line that later ones may be indented under.
type OpenLine { indent: Text, id: Id }

// Splits a path at each ">" that stands alone. Spacing and the way that an accent is encoded can't
// be seen, so they don't make two names differ.
pub fn split_path(path: Str, line: Size) -> List<Text> {
  words = unicode.words(path)
  if words.any(word => word.char_list().any(is_unprintable)) {
    fail Mistake { line, message: "a name has a control character" }
  }

  names = words.split_where(word => word == ">").map(name => unicode.nfc(name.join(" ")))
  if names.any(name => name.is_empty()) {
    fail Mistake { line, message: "a name is missing beside a \">\"" }
  }

  names
}

// An SVG file can't hold most of these, even escaped.
fn is_unprintable(c: Char) -> Bool {
  unicode.category(c) is :control or c is '\u{fffe}' | '\u{ffff}'
}

// Some programs end a line at these. Read as spacing, one would join two categories or indent one.
pub fn is_stray_break(c: Char) -> Bool {
  c is '\u{b}' | '\u{c}' | '\r' | '\u{85}' | '\u{2028}' | '\u{2029}'
}

// A spreadsheet's columns are pasted with tabs between them. Read as spacing, one would join two
// names, unless it's beside a lone ">".
fn has_tab_in_name(path: Str) -> Bool {
  var is_in_name = false
  for column in path.split('\t') {
    words = unicode.words(column)
    if words.is_empty() { continue }
    if is_in_name and words.first() != ">" { return true }
    is_in_name = words.last() != ">"
  }

  false
}

// Refuses a line whose spacing would hide where a name or a category ends.
fn check_spacing(content: Str, line: Size) {
  (written, _) = unicode.split_suffix_where(content, c => c.is_space())
  if written.char_list().any(is_stray_break) {
    fail Mistake { line, message: "there's a line break that isn't LF or CR LF" }
  }

  if has_tab_in_name(written) {
    fail Mistake {
      line,
      message: `a name has a tab in it, so write " > " between names, or a space between words`,
    }
  }
}

// A spreadsheet saves a line in quotes if it has a comma or a quote, and doubles the quotes inside.
fn check_quotes(content: Str, line: Size) {
  opened = unicode.trim(content).strip_prefix(`"`) else return
  inside = opened.strip_suffix(`"`) else return
  if inside.replace(`""`, "").has('"') { return }
  fail Mistake {
    line,
    message: "the line is in quotes, as a spreadsheet saves it, so remove the quotes",
  }
}

// Closes the lines that can't be the parent of one with this indent, and returns its parent.
fn close_lines(edit open: List<OpenLine>, indent: Str, line: Size) -> Id {
  last = open.last() else return root
  if indent.size > last.indent.size and indent.starts_with(last.indent) { return last.id }
  sibling = open.find_last_where(above => above.indent == indent)
    else fail Mistake { line, message: "the indentation doesn't match any line above" }
  open.truncate(sibling)
  open.last()?.id else root
}

// Adds the category on a line that's indented under `parent`, and returns it.
fn add_line(edit tree: Tree, parent: Id, names: [Text], line: Size) -> Id {
  require parent < tree.size()

  // A path always starts at the top of the tree, and a single name goes below `parent`.
  claim if succeeds {
    leads_to(tree, if names.size > 1 { root } else { parent }, names, result)
  }

  claim fails == (names.size > 1 and parent != root)

  if names.size > 1 and parent != root {
    fail Mistake {
      line,
      message: "a line that's indented under another holds one name, so line up a full path with "
        + `the top level, or write a name's ">" as in "Size >50in"`,
    }
  }

  var id = parent
  for at, name in names {
    // The names so far lead to `id`, and they still do once the tree has grown.
    invariant leads_to(tree, parent, names[..at], id)

    spec before = tree
    spec above = id
    id = tree.find_or_add(id, name)
    proof paths_outlast_growth(before, tree, parent, names[..at], above)
  }

  id
}

// Whether going down from `start` by these names ends at `id`.
spec fn leads_to(tree: Tree, start: Id, names: [Text], id: Id) -> Bool {
  decreases names.size

  name = names.last() else return id == start
  root < id < tree.size()
    and tree.names[id] == name
    and leads_to(tree, start, names[..names.size - 1], tree.parents[id])
}

fn read_tree(text: Str) -> Tree {
  var tree = Tree(), open = List<OpenLine>(), listed_on = Map<Id, Size>()
  for index, content in text.lines() {
    line = index + 1
    (indent, path) = unicode.split_prefix_where(content, c => c.is_space())
    if path.is_empty() { continue }
    check_quotes(content, line)
    check_spacing(content, line)
    parent = close_lines(edit open, indent, line)
    id = add_line(edit tree, parent, split_path(path, line), line)
    if listed_on.put(id, line) is some(first) {
      fail Mistake { line, message: "\"{tree.path(id)}\" is already on line {first}" }
    }

    open.push(OpenLine { indent, id })
  }

  if tree.is_leaf(root) { fail Mistake { line: 1, message: "there are no categories" } }
  tree
}

pub fn parse(text: Str) -> Tree { read_tree(without_invisible(text)) }

// Reads one path by itself, as it would be read on a line of a tree.
pub fn parse_path(text: Str) -> List<Text> {
  visible = without_invisible(text)
  (path, _) = unicode.split_suffix_where(visible, c => c.is_space())
  if path.is_empty() { fail Mistake { line: 1, message: "it's blank" } }
  if path.has('\n') {
    fail Mistake { line: 1, message: "it has a line break in it" }
  }

  check_spacing(path, 1)
  split_path(path, 1)
}

pub proof fn invisible_characters_change_no_tree(a: Str, b: Str) {
  require look_alike(a, b)
  claim if parse(a) returns tree { identical(parse(b), tree) }
  claim if parse(a) fails mistake { parse(b) fails other and other == mistake }

  look_alikes_become_equal(a, b)
}
