// The top of the page: three titles, each with its caption, and the legend under them.
import markup
import ./legend { Entry }
import ./palette { Color, stroke }
import ./typeface { text_width }
import ./wording { Captions }

pub const margin = 32  // at each side of the page

// Each height follows from the one above it.
const title_baseline = 42
const caption_baseline = title_baseline + 20
const legend_top = caption_baseline + 16
const legend_height = 32
const legend_middle = legend_top + legend_height / 2
const legend_baseline = legend_middle + 4
pub const header_height = legend_top + legend_height + 6

const least_width = 860
const swatch = 26     // the length of a legend's sample line
const swatch_gap = 8  // between a sample line and its words
const entry_gap = 24  // after each of the legend's entries

pub data Header { captions: Captions, entries: List<Entry>, is_filtered: Bool }

// The least width has room for a whole plan's captions, up to about 100,000 categories. Those for
// part of a plan are longer, with "2 of" and "(10 listed below)", so only they are measured.
pub fn Header.width(self) -> Int {
  width = max(least_width, legend_width(@entries))
  if @is_filtered { max(width, captions_width(@captions)) } else { width }
}

pub fn Header.draw(self, page_width: Int) -> Html {
  """
    {draw_title(margin, "start", "Old tree", @captions.left)}
    {draw_title(page_width / 2, "middle", "Where everything goes", @captions.middle)}
    {draw_title(page_width - margin, "end", "New tree", @captions.right)}
    <g id="legend">
    {draw_legend(@entries, page_width)}</g>

    """
}

// The middle one is centered, so it needs the same room on both sides.
fn captions_width(captions: Captions) -> Int {
  text_width(captions.middle)
    + 2 * (margin + max(text_width(captions.left), text_width(captions.right)))
}

fn draw_title(x: Int, anchor: Str, title: Str, caption: Str) -> Html {
  """
    <text x="{x}" y="{title_baseline}" text-anchor="{anchor}" font-size="19" font-weight="bold" fill="{Color.plain.ink}">{title}</text><text x="{x}" y="{caption_baseline}" text-anchor="{anchor}" fill="{Color.quiet.ink}">{caption}</text>
    """
}

fn entry_width(entry: Entry) -> Int { swatch + swatch_gap + text_width(entry.text) + entry_gap }

fn legend_width(entries: [Entry]) -> Int { entries.sum(entry => entry_width(entry)) }

fn draw_legend(entries: [Entry], page_width: Int) -> List<Html> {
  box: Html = """
    <rect x="{margin}" y="{legend_top}" width="{page_width - 2 * margin}" height="{legend_height}" rx="6" fill="{Color.quiet.tint}"/>

    """
  var parts: List<Html> = [box], x = (page_width - legend_width(entries) + entry_gap) / 2
  for entry in entries {
    sample = stroke("M {x} {legend_middle} h {swatch}", entry.change, 3)
    parts.push("""
      {sample}<text x="{x + swatch + swatch_gap}" y="{legend_baseline}" fill="{Color.plain.ink}">{entry.text}</text>

      """)
    x += entry_width(entry)
  }

  parts
}
