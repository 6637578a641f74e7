import ./samples { invisible_chars }

test "the listed characters are dropped, and no others" {
  var dropped = List<Char>()
  for code in 0..=0x10ffff {
    c = Char.of(u32(code)) else continue
    if without_invisible("{c}") != "{c}" { dropped.push(c) }
  }

  expect dropped == invisible_chars.char_list().sorted()
  expect without_invisible(invisible_chars) == ""
}
