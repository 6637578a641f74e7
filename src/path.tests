fn names_or_problem(text: Str) -> Text {
  parse_path(text).join("|") catch e { e.message }
}

test "a path by itself is read without what can't be seen" {
  expect names_or_problem(" Cafe\u{301}\u{200b}  Bar\t>\tAges >5\r\n") == "Caf\u{e9} Bar|Ages >5"
}

test "a path by itself is refused if it's blank or malformed" {
  expect names_or_problem(each("", " \t\n", "\u{feff} ")) == "it's blank"
  expect names_or_problem(each("A >", "> A", "A > > B")) == `a name is missing beside a ">"`
  expect names_or_problem("A\tB").starts_with("a name has a tab")
  expect names_or_problem("A\u{1b}") == "a name has a control character"
  expect names_or_problem(each("A\nB", "A >\nB", "\nA", "A\rB", "A\u{2028}B"))
    .contains("line break")
}
