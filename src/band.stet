// A heading above or below the trees, with a path on each of any lines under it.
import markup
import ./palette { Color }
import ./typeface { isolate, text_width }

const line_height = 20

pub type Band { id: Text, heading: Text, color: Color, lines: List<Text>, gap_below: Int }

// A heading by itself.
pub fn Band.notice(id: Str, heading: Str) -> Band {
  Band { id, heading, color: :plain, lines: [], gap_below: 8 }
}

pub fn Band.listing(id: Str, heading: Str, color: Color, paths: [List<Text>]) -> Band {
  lines = paths.map(names => names.map(name => isolate(name)).join(" > "))
  Band { id, heading, color, lines, gap_below: line_height }
}

// The headings are short enough for any page.
pub fn Band.width(self) -> Int { @lines.map(line => text_width(line)).max() else 0 }

pub fn Band.height(self) -> Int { (1 + @lines.size) * line_height + @gap_below }

pub fn Band.draw(self, x: Int, top: Int) -> Html {
  var texts = List<Html>()
  for at, line in @lines {
    texts.push("""
      <text x="{x}" y="{top + (at + 2) * line_height}" fill="{@color.ink}">{line}</text>

      """)
  }

  """
    <g id="{@id}">
    <text x="{x}" y="{top + line_height}" font-weight="bold" fill="{@color.ink}">{@heading}</text>
    {texts}</g>

    """
}
