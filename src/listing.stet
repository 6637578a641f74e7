// A heading with a path on each line below it, for a picture of part of a plan.
import markup
import ./palette { Color }
import ./typeface { isolate, text_width }

const line_height = 20

// With no lines, a listing isn't drawn and takes no room.
pub type Listing { id: Text, heading: Text, color: Color, lines: List<Text> }

pub fn Listing.new(id: Str, heading: Str, color: Color, paths: [List<Text>]) -> Listing {
  lines = paths.map(names => names.map(name => isolate(name)).join(" > "))
  Listing { id, heading, color, lines }
}

// The headings are short enough for any page.
pub fn Listing.width(self) -> Int { @lines.map(line => text_width(line)).max() else 0 }

// This has room for the heading, and for a blank line at the end.
pub fn Listing.height(self) -> Int {
  if @lines.is_empty() { 0 } else { (@lines.size + 2) * line_height }
}

pub fn Listing.draw(self, x: Int, top: Int) -> Html {
  if @lines.is_empty() { return "" }
  var texts = List<Html>()
  for at, line in @lines {
    texts.push("""
      <text x="{x}" y="{top + (at + 2) * line_height}" fill="{@color.ink}">{line}</text>

      """)
  }

  """
    <g id="{@id}">
    <text x="{x}" y="{top + line_height}" font-weight="bold" fill="{@color.ink}">{@heading}</text>
    {texts}</g>

    """
}
