import ./outline
import ./tree { root }

const old_text = """
  Home
    Pots, Pans
    Rugs
    Other
  Toys
    Kites
    Other
    Toys
  """

fn read(text: Str) -> Plan {
  parse(text, outline.parse(old_text), outline.parse("All > Goods\nGoods\nAll > Rest"))
}

fn links(text: Str) -> List<Text> {
  plan = read(text)
  plan.links.map(link => "{plan.old_tree.path(link.source)} -> {plan.new_tree.path(link.target)}")
}

fn mistake(text: Str) -> Text {
  _ = read(text) catch e { return "{e.line}: {e.message}" }
  "none"
}

test "a cell holds a path, or a name that only one leaf has" {
  expect links("old,new\n\"Pots, Pans\",Rest\n Toys  > Other , All > Goods\nToys,Rest") == [
    "Home > Pots, Pans -> All > Rest",
    "Toys > Other -> All > Goods",
    "Toys > Toys -> All > Rest",
  ]
}

test "a top-level leaf's name is its path" {
  expect links("old,new\nRugs,Goods") == ["Home > Rugs -> Goods"]
}

test "a spreadsheet's export is read" {
  expect links("\u{feff}Owner, New,Old\r\nAnn,Rest,Rugs\r\n,,\r\n") == ["Home > Rugs -> All > Rest"]
}

test "other columns are ignored, even two with one name" {
  expect links("old,Notes,new,Notes\nRugs,slow,Rest,\n") == ["Home > Rugs -> All > Rest"]
  expect links("ID,old,id,new\n7,Rugs,8,Rest\n") == ["Home > Rugs -> All > Rest"]
}

table Heading | text: Str {
  was         | "old"
  was_padded  | " Old"
  now         | "new"
  now_padded  | "NEW "
  notes       | "notes"
  notes_upper | "Notes"
  blank       | ""
}

table Heading.cell(self) -> Str {
  :was or :was_padded => "Rugs"
  :now or :now_padded => "Rest"
  else                => "Kites"
}

test "a header is read just if it names old and new once each" (headings: [Heading; 5]) {
  for width in 2..=5 {
    columns = headings[..width]
    text = [columns.map(column => column.text), columns.map(column => column.cell())]
      .map(row => row.join(","))
      .join("\n")
    if ["Rugs", "Rest"].all(cell => columns.count(column => column.cell() == cell) == 1) {
      expect links(text) == ["Home > Rugs -> All > Rest"]
    } else {
      expect mistake(text).starts_with("1: ")
    }
  }
}

test "a wrong header is reported with its own line" {
  expect mistake("\n\nfrom,to\n") == `3: the first row has to name the columns "old" and "new"`
}

test "a line break in a cell is spacing" {
  expect links("old,new\n\"Home >\r\nRugs\",Rest") == ["Home > Rugs -> All > Rest"]
}

test "a repeated row isn't a second link" {
  expect links("old,new\nRugs,Rest\nHome > Rugs,Rest") == ["Home > Rugs -> All > Rest"]
}

test "a row with a blank cell links nothing" {
  plan = read("old,new\nRugs,\n ,Goods\nKites,Rest")
  expect plan.links.size == 1
  expect plan.old_tree.names.find("Rugs") is some(rugs) and plan.is_dropped(rugs)
  expect plan.old_tree.names.find("Kites") is some(kites) and not plan.is_dropped(kites)
  expect plan.new_tree.child_named(root, "Goods") is some(goods) and plan.is_added(goods)
}

test "a mistake is reported with its line" {
  expect mistake("Rugs,Rest") == `1: the first row has to name the columns "old" and "new"`
  expect mistake("") == `1: the first row has to name the columns "old" and "new"`
  expect mistake("old,new\n\nRug,") == `3: "Rug" isn't a lowest category of the old tree`
  expect mistake("old,new\nOther,Rest") == `2: "Other" could be "Home > Other" or "Toys > Other"`
  expect mistake("old,new\nRugs,All")
    == `2: "All" is a section of the new tree, so link its lowest categories`
  expect mistake("old,new\nPots, Pans,Rest")
    == "2: a row has a different number of cells than the header"
  expect mistake("old,new\nRugs") == "2: a row has a different number of cells than the header"
  expect mistake("old,new,New") == "1: two columns have the same name"
}

test "a damaged file is read or refused" (position: u8, damage: Char) {
  text = "old,new\n\"Pots, Pans\",Rest\nToys > Other,All > Goods\n"
  at = Int(position) % text.size
  _ = mistake("{text[..at]}{damage}{text[at + 1..]}")
}

// What people write in a column of notes.
table Note     | text: Str                  | is_ditto: Bool {
  blank        | ""                         | false
  word         | "keep"                     | false
  empty_quotes | `""`                       | false
  quoted_quote | `""""`                     | false
  quoted_comma | `" , "`                    | false
  two_lines    | "\"Keep, for now.\nAsk.\"" | false
  quote_first  | "\"\"\",\n\"\"\n\""        | false
  ditto        | `"`                        | true
  ditto_spaced | `"  `                      | true
  ditto_pasted | "\"\u{200b}\u{a0}\t"       | true
}

test "whatever the notes, each row keeps its link, or the first ditto mark is refused" (
  notes: [(Note, Note); 4],
) {
  ending = each("\n", "\r\n")
  rows = [("old", "new"), ("Rugs", "Rest"), (`"Pots, Pans"`, "Goods"), ("Kites", "Goods")]
  var text = "", plain = "", ditto_line: Int? = none
  for at, (from, to) in rows {
    for (cell, note, after) in [(from, notes[at].0, ","), (to, notes[at].1, ending)] {
      if note.is_ditto and ditto_line is none { ditto_line = text.count("\n") + 1 }
      text.add("{cell},{note.text}{after}")
    }

    plain.add("{from},{to}\n")
    if ditto_line is some(line) {
      expect mistake(text).starts_with("{line}: ")

      // The next note's quote may close the mark's cell on its own line. That's just malformed CSV.
      pair = notes.first_where(((a, b)) => a.is_ditto or b.is_ditto) else panic("there's a mark")
      is_closed = pair.0.is_ditto and pair.1.text.replace(`""`, "").has('"')
      expect mistake(text).contains("ditto marks") == not is_closed
    } else {
      expect links(text) == links(plain)
    }
  }
}

test "a ditto mark doesn't swallow a row that follows a stray line break" {
  stray = each("\r", "\u{c}", "\u{2028}")
  expect mistake("old,new,note\nRugs,Rest,\"{stray}Kites,Rest,\"").starts_with("2: a quote that")
}

test "a mistake before a ditto mark is reported first" {
  dittos = "Rugs,Rest,\"\nKites,Rest,\"\n"
  start = each("old,note\n", "old,new,note\nRug,Rest,\n", "old,new,note\nRugs,Rest,50\"\n")
  expect mistake(start) != "none" and not mistake(start).contains("ditto")
  expect mistake(start + dittos) == mistake(start)
}

test "another quote that isn't closed isn't taken for a ditto mark" {
  expect mistake("old,new\n\"Rugs,Rest\nKites,Rest\n") == "2: a quote isn't closed"
}
