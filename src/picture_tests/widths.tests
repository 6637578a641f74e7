// Names in wide characters have room. The widths here were measured in Chromium, with Liberation
// Sans, DejaVu Sans and Noto Color Emoji.
import ../comparison { Steps }
import ../layout { padding }
import ../readback { DrawnLabel, Side, Svg }
import ../samples { sample }
import ../typeface { font_size }
import ./drawing { drawn }

// How wide a listing's first path can be.
fn room_on_page(svg: Svg, id: Str) -> Int { svg.width() - svg.band(id)[1].x }

// How wide a label's text can be.
fn DrawnLabel.room(self) -> Int { @box.right - @box.left - 2 * padding }

// The widths are in thousandths of the font's size.
table Glyph  | text: Str            | width: Int {
  armenian   | "պ"                  | 974
  cyrillic   | "Ю"                  | 1010
  georgian   | "ლ"                  | 1064
  ligature   | "Œ"                  | 1000
  accented   | "W\u{308}"           | 944
  dash       | "—"                  | 1000
  ellipsis   | "…"                  | 1000
  trademark  | "™"                  | 1000
  numero     | "№"                  | 1073
  emoji      | "\u{1f381}"          | 1248
  made_emoji | "\u{2764}\u{fe0f}"   | 1248
  keycap     | "1\u{fe0f}\u{20e3}"  | 1248
  flag       | "\u{1f1e6}\u{1f1f2}" | 1248
}

test "a long Armenian path is all on the page" {
  path = "Տուն և այգի > Կենցաղային տեխնիկա > Խոհանոցային պարագաներ > "
    + "Սպասք և սպասքի պարագաներ > Կաթսաներ և թավաներ > Կափարիչներ"
  svg = drawn(sample("{path}; Pens; Fax", "Pens", "Pens,Pens"), only: ["Pens", "Fax"])
  expect svg.captions()[0] == "2 of 3 categories, 2 with no destination (1 listed below)"
  expect svg.band_texts("elsewhere") == ["No destination elsewhere", path]
  expect room_on_page(svg, "elsewhere") >= 994
}

test "a long Armenian name stays in its label" {
  name = "Խոհանոցային պարագաներ և կենցաղային տեխնիկա"
  plan = sample("Տուն > {name}", "Տուն > {name}", "{name},{name}")
  (svg, side) = (drawn(plan, Steps { collapse: false }), each(Side.all))
  expect svg.label(side, "Տուն").room() >= 32 and svg.label(side, "Տուն > {name}").room() >= 374
}

test "a name in wide characters has room wherever it's written" (glyphs: [Glyph; 2], more: u8) {
  count = 1 + Int(more)
  name = glyphs.map(glyph => glyph.text).join("").repeat(count)
  width = (count * glyphs.sum(glyph => glyph.width) * font_size).ceil_div(1000)
  plan = sample("{name} > {name}; a", name, "a,{name}")
  for label in drawn(plan).all_labels() {
    if label.title != "a" { expect label.room() >= width }
  }

  expect room_on_page(drawn(plan, changed: true), "elsewhere") > 2 * width
  expect room_on_page(drawn(plan, only: ["{name} > {name}"], changed: true), "only") > 2 * width
}
