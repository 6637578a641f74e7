// How text is set. An SVG file can't ask how wide its text is, so this estimates it for Helvetica
// and Arial.
import unicode

pub const family = "Helvetica, Arial, Liberation Sans, sans-serif"
pub const font_size = 13

// In hundredths of the font's size.
table advance(c: Char) -> Int {
  'i' or 'j' or 'l' or '\'' => 23
  ' ' or 'f' or 't' or 'I' or '.' or ',' or ':' or '/' => 28
  'r' or '-' or '(' or ')'  => 34
  'c' or 'k' or 's' or 'v' or 'x' or 'y' or 'z' or 'J' => 50
  'm' or 'M' or '%'         => 86
  'W' or '@'                => 100
  'C' or 'D' or 'G' or 'H' or 'N' or 'O' or 'Q' or 'R' or 'U' => 76
  'A'..='Z' or 'w' or '&'   => 70
  '!'..='~'                 => 56
  else                      => other_advance(c)
}

fn other_advance(c: Char) -> Int {
  if unicode.is_upper(c) { 80 } else { 62 * unicode.char_width(c) }
}

// In pixels.
pub fn text_width(text: Str) -> Int {
  (text.char_list().sum(c => advance(c)) * font_size).ceil_div(100)
}

// A viewer would run a right-to-left name together with a number or an arrow beside it, and show
// them out of order. Unicode's invisible isolate marks keep the name to itself.
pub fn isolate(name: Str) -> Text {
  if name.char_list().any(is_right_to_left) { "\u{2068}{name}\u{2069}" } else { name }
}

// The blocks that Unicode keeps for such scripts.
fn is_right_to_left(c: Char) -> Bool {
  c is '\u{590}'..='\u{8ff}' | '\u{fb1d}'..='\u{fdff}' | '\u{fe70}'..='\u{fefc}'
    or c is '\u{10800}'..='\u{10fff}' | '\u{1e800}'..='\u{1efff}'
}

expect isolate("Café 台所 1") == "Café 台所 1"
expect text_width("") == 0
expect text_width("ill") < text_width("abc") < text_width("WWW") < text_width("台所用")
