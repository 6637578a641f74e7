// How text is set. An SVG file can't ask how wide its text is, so this estimates it for Helvetica
// and Arial.
import unicode

pub const family = "Helvetica, Arial, Liberation Sans, sans-serif"
pub const font_size = 13

// In hundredths of the font's size.
table advance(c: Char) -> Int {
  'i' or 'j' or 'l' or '\'' => 23
  ' ' or 'f' or 't' or 'I' or '.' or ',' or ':' or '/' => 28
  'r' or '-' or '(' or ')'  => 34
  'c' or 'k' or 's' or 'v' or 'x' or 'y' or 'z' or 'J' => 50
  'm' or 'M' or '%'         => 86
  'W' or '@'                => 100
  'C' or 'D' or 'G' or 'H' or 'N' or 'O' or 'Q' or 'R' or 'U' => 76
  'A'..='Z' or 'w' or '&'   => 70
  '!'..='~'                 => 56
  else                      => other_advance(c)
}

// Beyond ASCII, the viewer may fall back on any font, so a character gets a little more room than
// an emoji needs. Arabic letters get less, since they're narrow once they're joined.
fn other_advance(c: Char) -> Int {
  if takes_no_room(c) { 0 } else if is_arabic_letter(c) { 62 } else { 130 }
}

// Accents and joiners take none, but an enclosing mark can make a digit as wide as an emoji.
fn takes_no_room(c: Char) -> Bool {
  unicode.char_width(c) == 0 and unicode.category(c) is not :enclosing_mark
}

// Unicode gives no one script to U+0640, the letter that stretches a word.
fn is_arabic_letter(c: Char) -> Bool {
  (unicode.script(c) is :arabic and unicode.is_letter(c)) or c == '\u{640}'
}

// In pixels.
pub fn text_width(text: Str) -> Int {
  (text.char_list().sum(c => advance(c)) * font_size).ceil_div(100)
}

// A viewer would run a right-to-left name together with a number or an arrow beside it, and show
// them out of order. Unicode's invisible isolate marks keep the name to itself.
pub fn isolate(name: Str) -> Text {
  if name.char_list().any(is_right_to_left) { "\u{2068}{name}\u{2069}" } else { name }
}

// The blocks that Unicode keeps for such scripts.
fn is_right_to_left(c: Char) -> Bool {
  c is '\u{590}'..='\u{8ff}' | '\u{fb1d}'..='\u{fdff}' | '\u{fe70}'..='\u{fefc}'
    or c is '\u{10800}'..='\u{10fff}' | '\u{1e800}'..='\u{1efff}'
}

expect isolate("Café 台所 1") == "Café 台所 1"
expect text_width("") == 0
expect text_width("é") == 17 and text_width("کتاب\u{200c}ها") == 49
expect text_width("ill") < text_width("abc") < text_width("WWW") < text_width("台所用")
