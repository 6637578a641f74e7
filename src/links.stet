// Reads the links from CSV, whose columns "old" and "new" each name a leaf.
import csv
import ./ditto { find_ditto_mark }
import ./invisible { look_alike, look_alikes_become_equal, without_invisible }
import ./mistake { Mistake }
import ./path { split_path }
import ./plan { Link, Plan }
import ./tree { Id, Tree }

// Finds a tree's leaves by what a cell may call them.
type Directory { label: Str, tree: read Tree, leaves_named: Map<Text, List<Id>> }

fn Directory.new(label: Str, tree: Tree) -> Directory {
  var leaves_named = Map<Text, List<Id>>()
  for id, name in tree.names {
    if tree.is_leaf(id) { leaves_named.get_or_insert(name, []).push(id) }
  }

  Directory { label, tree, leaves_named }
}

// A cell holds a leaf's full path, or its name if no other leaf has that. A blank one gives none.
fn Directory.leaf(self, cell: Str, line: Size) -> Id? {
  if cell.char_list().all(c => c.is_space()) { return none }
  names = split_path(cell) catch problem { fail problem.on(line) }
  found = @tree.at_path(names)
  if found is some(id) and @tree.is_leaf(id) { return id }

  path = names.join(" > ")
  message = match @leaves_named.get(path) else [] {
    [id] => return id
    [a, b, ..] => "\"{path}\" could be \"{@tree.path(a)}\" or \"{@tree.path(b)}\""
    [] if found is none => "\"{path}\" isn't a lowest category of the {@label} tree"
    [] => "\"{path}\" is a section of the {@label} tree, so link its lowest categories"
  }

  fail Mistake { line, message }
}

fn find_column(headings: [Text], name: Str, line: Size) -> Size {
  if headings.count(heading => heading == name) > 1 {
    fail csv.ParseError { line, kind: :duplicate_column }
  }

  headings.find(name)
    else fail Mistake { line, message: `the first row has to name the columns "old" and "new"` }
}

fn read_rows(text: Str, old_leaves: Directory, new_leaves: Directory) -> List<Link> {
  // csv.named_reader won't do, since it refuses any repeated heading, even of an ignored column.
  var rows = csv.reader(text, ','), links = List<Link>()
  headings: List<Text> = if rows.next() {
    rows.row.map(cell => cell.trim().lower_ascii())
  } else {
    []
  }

  old_column = find_column(headings, "old", rows.line)
  new_column = find_column(headings, "new", rows.line)

  while rows.next() {
    if rows.row.size != headings.size {
      fail csv.ParseError { line: rows.line, kind: :wrong_cell_count }
    }

    source = old_leaves.leaf(rows.row[old_column], rows.line)
    target = new_leaves.leaf(rows.row[new_column], rows.line)
    if source is some(from) and target is some(to) { links.push(Link { source: from, target: to }) }
  }

  links
}

fn read_links(text: Str, old_leaves: Directory, new_leaves: Directory) -> List<Link> {
  mark = find_ditto_mark(text) else return read_rows(text, old_leaves, new_leaves)

  // Any earlier mistake is reported first. If there's none, the mark is a quote that isn't closed.
  _ = read_rows(text[..=mark], old_leaves, new_leaves) catch csv.ParseError {
    kind: :unclosed_quote,
    ..,
  } {}

  fail Mistake {
    line: text[..mark].count("\n") + 1,
    message: "a quote that stands alone would take in the lines after it, "
      + "so replace any ditto marks with what they stand for",
  }
}

pub fn parse(text: Str, take old_tree: Tree, take new_tree: Tree) -> Plan {
  links = read_links(
    without_invisible(text),
    Directory("old", old_tree),
    Directory("new", new_tree),
  ) catch csv.ParseError(e) {
    fail Mistake { line: e.line, message: "{e.kind.message()}" }
  }

  var plan = Plan(old_tree, new_tree)
  for link in links { plan.add(link) }
  plan
}

pub proof fn invisible_characters_change_no_links(a: Str, b: Str, old_tree: Tree, new_tree: Tree) {
  require look_alike(a, b)
  claim if parse(a, old_tree, new_tree) returns plan {
    identical(parse(b, old_tree, new_tree), plan)
  }

  claim if parse(a, old_tree, new_tree) fails mistake {
    parse(b, old_tree, new_tree) fails other and other == mistake
  }

  look_alikes_become_equal(a, b)
}
