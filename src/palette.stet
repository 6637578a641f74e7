// The picture's colors. Those of the changes are chosen to differ for color-blind readers too.
import markup
import ./changes { Change }

// `ink` is for lines and text, and `tint` is the fill behind that text.
pub table Color | ink: Str  | tint: Str {
  plain         | "#1f2933" | "#e4e8ed"
  quiet         | "#66727f" | "#f6f7f9"
  faint         | "#b8c1cb" | "#ffffff"
  blue          | "#1670c9" | "#e1effc"
  orange        | "#dd7500" | "#fdefdc"
  green         | "#00936a" | "#dcf5ec"
  purple        | "#ad3fa8" | "#f8e5f7"
  red           | "#c42b2b" | "#fde7e7"
}

// A link that's both a split and a merge has dashes of the merge's color over this one.
pub table color_of(change: Change) -> Color {
  :unchanged                 => :faint
  :rename                    => :blue
  :move                      => :orange
  :split or :split_and_merge => :green
  :merge                     => :purple
}

// Draws a path in the colors of a change.
pub fn stroke(path: Str, change: Change, thickness: Int) -> Html {
  solid: Html = """
    <path d="{path}" fill="none" stroke="{color_of(change).ink}" stroke-width="{thickness}"/>
    """
  if change != :split_and_merge { return solid }
  """
    {solid}<path d="{path}" fill="none" stroke="{color_of(:merge).ink}" stroke-width="{thickness}" stroke-dasharray="8"/>
    """
}
