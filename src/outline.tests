import csv
import ./path { parse_path }

fn paths(text: Str) -> List<Text> {
  tree = parse(text)
  List.filled_by(tree.size() - 1, at => tree.path(at + 1))
}

fn mistake(text: Str) -> Text {
  _ = parse(text) catch e { return "{e.line}: {e.message}" }
  "none"
}

test "a line goes below the one that it's indented under" {
  expect paths("Home\n  Kitchen\n    Pans\n\n  Rugs\nToys\n\tKites")
    == ["Home", "Home > Kitchen", "Home > Kitchen > Pans", "Home > Rugs", "Toys", "Toys > Kites"]
}

test "a path makes the sections that it passes through" {
  expect paths("Home > Rugs\nToys\nHome\nHome > Kitchen\n  Pans")
    == ["Home", "Home > Rugs", "Toys", "Home > Kitchen", "Home > Kitchen > Pans"]
}

test "a name under another line may have a \">\" that doesn't stand alone" {
  expect mistake("TVs\n  Size > 50in").starts_with("2: a line that's indented under another")
  expect paths("TVs\n  Size >50in") == ["TVs", "TVs > Size >50in"]
}

test "what can't be seen in a file doesn't matter" {
  expect paths("\u{feff}Cafe\u{301}  Bar \r\n\u{a0}Ages >5\r\n")
    == ["Caf\u{e9} Bar", "Caf\u{e9} Bar > Ages >5"]
}

test "a mistake is reported with its line" {
  expect mistake("A\n    B\n  C") == "3: the indentation doesn't match any line above"
  expect mistake("A\n\tB\n  C") == "3: the indentation doesn't match any line above"
  expect mistake("A\n  B\n\nA > B") == `4: "A > B" is already on line 2`
  expect mistake("A > > B") == `1: a name is missing beside a ">"`
  expect mistake("A >") == `1: a name is missing beside a ">"`
  expect mistake("A\nB\u{1b}") == "2: a name has a control character"
  expect mistake(" \n") == "1: there are no categories"
}

fn check_paths_read_back(text: Text) {
  listed = paths(text) catch _ { return }
  written = "\u{feff}" + listed.join("\n")
  if listed.find_where(path => is_one_quoted_cell(path)) is some(at) {
    expect mistake(written).starts_with("{at + 1}: the line is in quotes")
  } else {
    expect paths(written) == listed
  }
}

test "any text is refused, or gives a tree whose paths read back" (text: Text) {
  check_paths_read_back(text)
}

test "a tree's path doesn't read back if its names put it all in quotes" {
  check_paths_read_back("\"A\n  B\"")
}

test "every byte-order mark is dropped" { expect paths("\u{feff}\u{feff}A") == ["A"] }

test "a letter takes its accent across an invisible character" {
  expect paths("Cafe\u{200b}\u{301}") == ["Caf\u{e9}"]
}

test "a stray line break doesn't join two categories, or indent one" {
  stray = each("\r", "\u{b}", "\u{c}", "\u{85}", "\u{2028}", "\u{2029}")
  expected = "2: there's a line break that isn't LF or CR LF"
  expect mistake("Office\n  Fax{stray}  Pagers\n") == expected
  expect mistake("Home > Rugs\n{stray}Toys > Kites\n") == expected
}

// A tab may be spacing, and LF ends a line. No other such character is in a name or an indent.
test "a control character or a line separator is refused, or changes nothing" (position: u8) {
  text = "Home\n  Wall Art\n\n  Rugs\nToys > Kites\n"
  at = Int(position) % (text.size + 1)
  for code in 0..=0x2029 {
    c = Char.of(u32(code)) else panic("the surrogates come later")
    if c is '\t' | '\n' { continue }
    if unicode.category(c) is not :control | :line_separator | :paragraph_separator { continue }
    damaged = "{text[..at]}{c}{text[at..]}"
    expect mistake(damaged) != "none" or paths(damaged) == paths(text)
  }
}

test "a stray line break with nothing after it is spacing" {
  expect paths("Wall Art\r\r\n\u{c}\n  Prints\r") == ["Wall Art", "Wall Art > Prints"]
}

// How a drawn line is indented, and how many names it holds.
type Step = Int where 0 <= it <= 3
type NameCount = Int where 1 <= it <= 3

test "a path starts at the top, and is refused just if it's under another line" (
  lines: [(Step, NameCount); 6],
  margin: Step,
) {
  var text = "", expected = List<Text>(), open = List<Text>()
  for index, (steps_out, count) in lines {
    open.truncate(max(open.size - steps_out, 0))
    names = List.filled_by(count, at => "N{index}.{at}")
    text.add("{" ".repeat(margin + open.size)}{names.join(" > ")}\n")
    if count > 1 and not open.is_empty() {
      expect mistake(text).starts_with("{index + 1}: a line that's indented under another")
      return
    }

    above = open.last_items(1).map(path => "{path} > ").join("")
    for size in 1..=count { expected.push(above + names[..size].join(" > ")) }
    open.push(above + names.join(" > "))
    expect paths(text) == expected
  }
}

table Gap    | text: Str {
  space      | " "
  no_break   | "\u{a0}"
  tab        | "\t"
  two_tabs   | "\t\t"
  padded     | " \t\u{a0}"
  blank_cell | "\t \t"
}

test "a tab is refused just if it's between two words of a name" (gaps: [Gap; 6]) {
  words = each(["A", "b", ">", "C", "d"], ["A", ">", ">5", ">", "C"], ["A>", "b", ">5", ">", "C"])
  var line = "{gaps[0].text}", has_tab_in_name = false
  for at, word in words {
    gap = gaps[at + 1].text
    line.add("{word}{gap}")
    if gap.has('\t') and word != ">" and words.get(at + 1) is some(next) and next != ">" {
      has_tab_in_name = true
    }
  }

  if has_tab_in_name {
    expect mistake("\n{line}\n").starts_with("2: a name has a tab")
  } else {
    expect paths("\n{line}\n") == paths(words.join(" "))
  }
}

test "apart from quotes, a path by itself is read as a tree of that one line is" (pieces: [u8; 6]) {
  choices = ["A", "b", ">", " > ", " ", "\t", "\r", "\u{c}", "\u{200b}", "\u{301}", "\u{1b}"]
  line = pieces.map(piece => choices[Int(piece) % choices.size]).join("")
  names = parse_path(line) catch _ {
    expect mistake(line) != "none"
    return
  }

  expect paths(line).last() == names.join(" > ")
}

fn line_with_quotes(pieces: [u8]) -> Text {
  choices = [`"`, `"`, `""`, "A", ", b", " > C", "“", ""]
  pieces.map(piece => choices[Int(piece) % choices.size]).join("")
}

test "a tree that's saved as CSV is the same tree, or is refused" (pieces: [u8; 5]) {
  lines = ["Home", "{each("", "  ")}Fax{line_with_quotes(pieces)}", "Toys"]
  var sheet = csv.Writer.for_programs(',')
  for line in lines { sheet.write_row([line]) }
  saved = sheet.take_text()
  if saved.lines()[1] == lines[1] {
    expect mistake(saved) == mistake(lines.join("\n"))
    if mistake(saved) == "none" { expect paths(saved) == paths(lines.join("\n")) }
  } else {
    expect mistake(saved).starts_with("2: the line is in quotes")
  }
}

fn is_one_quoted_cell(line: Str) -> Bool {
  rows = csv.rows(line, ',') catch _ { return false }
  line.starts_with(`"`) and rows[0].size == 1
}

test "a line is refused just if it's one quoted cell, and a path by itself never is" (
  pieces: [u8; 4],
) {
  line = "{each(`"`, "A")}{line_with_quotes(pieces)}{each(`"`, "")}"
  (before, after) = each(("", ""), (" \t", "\u{a0}\t\r"), ("\u{feff}", "\u{200e}"))
  text = "\n{before}{line}{after}\n"
  if is_one_quoted_cell(line) {
    expect mistake(text).starts_with("2: the line is in quotes")
  } else {
    expect paths(text).last() == line
  }

  expect parse_path(line).join(" > ") == line
}
