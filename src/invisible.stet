// The characters that the inputs are read without, since nobody could see one to correct it.

// The joiners U+200C and U+200D aren't among them, because Persian and emoji need those.
fn is_invisible(c: Char) -> Bool {
  c is '\u{ad}' | '\u{200b}' | '\u{2060}' | '\u{feff}' or is_direction_mark(c)
}

fn is_direction_mark(c: Char) -> Bool {
  c is '\u{61c}' | '\u{200e}' | '\u{200f}' | '\u{202a}'..='\u{202e}' | '\u{2066}'..='\u{2069}'
}

// Whether two texts are the same apart from invisible characters, wherever those stand.
pub spec fn look_alike(a: Str, b: Str) -> Bool {
  a.char_list().filter(c => not is_invisible(c)) == b.char_list().filter(c => not is_invisible(c))
}

pub fn without_invisible(text: Str) -> Text {
  claim result.char_list() == text.char_list().filter(c => not is_invisible(c))
  claim never panics

  var kept = ""
  kept.reserve(text.size)
  for c in text.chars {
    invariant kept.size + _rest.size <= text.size
    invariant kept.char_list() + _rest.char_list().filter(r => not is_invisible(r))
      == text.char_list().filter(r => not is_invisible(r))

    if not is_invisible(c) { kept.push_char(c) }
  }

  kept
}

pub proof fn look_alikes_become_equal(a: Str, b: Str) {
  require look_alike(a, b)
  claim without_invisible(a) == without_invisible(b)

  utf8_back(without_invisible(a), without_invisible(b))
}
