// Reads a tree from text that has a category on each line. A line is a name, which goes below the
// line that it's indented under, or a path from the top, as in "Home > Kitchen".
part proofs/outline

import unicode
import ./invisible { look_alike, look_alikes_become_equal, without_invisible }
import ./mistake { Mistake }
import ./path { check_spacing, split_path }
import ./tree { Id, Tree, root }

// A line that later ones may be indented under.
type OpenLine { indent: Text, id: Id }

// A spreadsheet saves a line in quotes if it has a comma or a quote, and doubles the quotes inside.
fn check_quotes(content: Str, line: Size) {
  opened = unicode.trim(content).strip_prefix(`"`) else return
  inside = opened.strip_suffix(`"`) else return
  if inside.replace(`""`, "").has('"') { return }
  fail Mistake {
    line,
    message: "the line is in quotes, as a spreadsheet saves it, so remove the quotes",
  }
}

// Closes the lines that can't be the parent of one with this indent, and returns its parent.
fn close_lines(edit open: List<OpenLine>, indent: Str, line: Size) -> Id {
  last = open.last() else return root
  if indent.size > last.indent.size and indent.starts_with(last.indent) { return last.id }
  sibling = open.find_last_where(above => above.indent == indent)
    else fail Mistake { line, message: "the indentation doesn't match any line above" }
  open.truncate(sibling)
  open.last()?.id else root
}

// Adds the category on a line that's indented under `parent`, and returns it.
fn add_line(edit tree: Tree, parent: Id, names: [Text], line: Size) -> Id {
  require parent < tree.size()

  // A path always starts at the top of the tree, and a single name goes below `parent`.
  claim if succeeds {
    leads_to(tree, if names.size > 1 { root } else { parent }, names, result)
  }

  claim fails == (names.size > 1 and parent != root)

  if names.size > 1 and parent != root {
    fail Mistake {
      line,
      message: "a line that's indented under another holds one name, so line up a full path with "
        + `the top level, or write a name's ">" as in "Size >50in"`,
    }
  }

  var id = parent
  for at, name in names {
    // The names so far lead to `id`, and they still do once the tree has grown.
    invariant leads_to(tree, parent, names[..at], id)

    spec before = tree
    spec above = id
    id = tree.find_or_add(id, name)
    proof paths_outlast_growth(before, tree, parent, names[..at], above)
  }

  id
}

// Whether going down from `start` by these names ends at `id`.
spec fn leads_to(tree: Tree, start: Id, names: [Text], id: Id) -> Bool {
  decreases names.size

  name = names.last() else return id == start
  root < id < tree.size()
    and tree.names[id] == name
    and leads_to(tree, start, names[..names.size - 1], tree.parents[id])
}

fn read_tree(text: Str) -> Tree {
  var tree = Tree(), open = List<OpenLine>(), listed_on = Map<Id, Size>()
  for index, content in text.lines() {
    line = index + 1
    (indent, path) = unicode.split_prefix_where(content, c => c.is_space())
    if path.is_empty() { continue }
    check_quotes(content, line)
    check_spacing(content) catch problem { fail problem.on(line) }
    parent = close_lines(edit open, indent, line)
    names = split_path(path) catch problem { fail problem.on(line) }
    id = add_line(edit tree, parent, names, line)
    if listed_on.put(id, line) is some(first) {
      fail Mistake { line, message: "\"{tree.path(id)}\" is already on line {first}" }
    }

    open.push(OpenLine { indent, id })
  }

  if tree.is_leaf(root) { fail Mistake { line: 1, message: "there are no categories" } }
  tree
}

pub fn parse(text: Str) -> Tree { read_tree(without_invisible(text)) }

pub proof fn invisible_characters_change_no_tree(a: Str, b: Str) {
  require look_alike(a, b)
  claim if parse(a) returns tree { identical(parse(b), tree) }
  claim if parse(a) fails mistake { parse(b) fails other and other == mistake }

  look_alikes_become_equal(a, b)
}
