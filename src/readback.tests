// Reads a picture back from its SVG, for the other modules' tests. It knows that each label, curve
// and line of text is on a line of its own, and shares no code with what wrote them.
import ./changes { Change }
import ./samples { Names, names_in }

pub const gray = "#b8c1cb"
pub const blue = "#1670c9"
pub const orange = "#dd7500"
pub const green = "#00936a"
pub const purple = "#ad3fa8"
pub const red = "#c42b2b"

// From the bottom stroke up.
pub table colors_of(change: Change) -> List<Text> {
  :unchanged       => [gray]
  :rename          => [blue]
  :move            => [orange]
  :split           => [green]
  :merge           => [purple]
  :split_and_merge => [green, purple]
}

pub data Svg { source: Text }

pub data Point { x: Int, y: Int }

pub data Rect { left: Int, top: Int, right: Int, bottom: Int, fill: Text }

// `y` is the baseline.
pub data Words { text: Text, x: Int, y: Int, color: Text }

pub table Side | id: Str {
  old_tree     | "old"
  new_tree     | "new"
}

// Runs from the parent's label to its fork, up or down, and then on to the category's own label.
pub data Branch { start: Point, fork_x: Int, end: Point }

// A category. Its heights are measured from the top of the trees, as a curve's are.
pub data DrawnLabel {
  title: Text,
  path: Names,
  name: Words,
  note: Text,
  box: Rect,
  branch: Branch,
  source: Text,
}

// The middle of its box.
pub fn DrawnLabel.y(self) -> Int { (@box.top + @box.bottom) / 2 }

// The ends of its box that are toward its tree's root and toward the other tree.
pub fn DrawnLabel.outer_x(self, side: Side) -> Int {
  if side is :old_tree { @box.left } else { @box.right }
}

pub fn DrawnLabel.inner_x(self, side: Side) -> Int {
  if side is :old_tree { @box.right } else { @box.left }
}

// Its parent's title, unless it's at the top level.
pub fn DrawnLabel.parent(self) -> Text? {
  if @path.size > 1 { @path[..@path.size - 1].join(" > ") } else { none }
}

pub fn DrawnLabel.has_color(self, color: Str) -> Bool { @source.contains("fill=\"{color}\"") }

pub fn DrawnLabel.is_collapsed(self) -> Bool { @note.ends_with(" inside") }

// A line between the trees. Its strokes' colors are listed from the bottom one up.
pub data DrawnCurve {
  title: Text,
  start: Point,
  bends: (Point, Point),
  end: Point,
  dots: List<Point>,
  colors: List<Text>,
  thickness: Int,
}

pub data Legend { box: Rect, entries: List<LegendEntry> }

pub data LegendEntry { words: Words, colors: List<Text> }

pub fn Svg.width(self) -> Int { number(element(@source, "svg"), "width") }

pub fn Svg.height(self) -> Int { number(element(@source, "svg"), "height") }

pub fn Svg.view_box(self) -> Text { attribute(element(@source, "svg"), "viewBox") }

pub fn Svg.trees_top(self) -> Int {
  between(@source, "translate(0 ", ")").to_int() else panic("the trees are moved down")
}

// The line under each of the three headings.
pub fn Svg.captions(self) -> List<Text> {
  [_, left, _, middle, _, right] = elements(@source.cut_text("<g ").0, "text")
    else panic("there are three headings, each with a caption")
  [text_of(left), text_of(middle), text_of(right)]
}

pub fn Svg.legend(self) -> Legend {
  lines = @group("legend")
  Legend {
    box: read_rect(lines[0]),
    entries: lines[1..].map(line => LegendEntry {
      words: read_words(line),
      colors: stroke_colors(line),
    }),
  }
}

pub fn Svg.contains(self, text: Str) -> Bool { @source.contains(text) }

// Whether these are all the words of some element.
pub fn Svg.says(self, words: Str) -> Bool { @source.contains(">{words}<") }

pub fn Svg.labels(self, side: Side) -> List<DrawnLabel> {
  @group(side.id).map(line => read_label(line))
}

pub fn Svg.label(self, side: Side, title: Str) -> DrawnLabel { read_label(@titled(side.id, title)) }

pub fn Svg.label_titles(self, side: Side) -> List<Text> { @labels(side).map(label => label.title) }

pub fn Svg.all_labels(self) -> List<DrawnLabel> { @labels(:old_tree) + @labels(:new_tree) }

// The titles of the labels in this color, in the old tree and then in the new one.
pub fn Svg.labels_in(self, color: Str) -> List<Text> {
  @all_labels().filter(label => label.has_color(color)).map(label => label.title)
}

pub fn Svg.curves(self) -> List<DrawnCurve> { @group("links").map(line => read_curve(line)) }

pub fn Svg.curve(self, title: Str) -> DrawnCurve { read_curve(@titled("links", title)) }

pub fn Svg.curve_titles(self) -> List<Text> { @curves().map(curve => curve.title) }

// The lines of a band above or below the trees, from its heading down, if it's drawn.
pub fn Svg.band(self, id: Str) -> List<Words> {
  if not @contains("<g id=\"{id}\">") { return [] }
  @group(id).map(line => read_words(line))
}

pub fn Svg.band_texts(self, id: Str) -> List<Text> { @band(id).map(words => words.text) }

fn Svg.group(self, id: Str) -> List<Str> {
  (_, some(rest)) = @source.cut_text("<g id=\"{id}\">") else panic("there's no group {id}")
  rest.cut_text("\n</g>").0.lines().filter(line => not line.is_empty())
}

fn Svg.titled(self, id: Str, title: Str) -> Text {
  [only] = @group(id).filter(line => content(line, "title") == title)
    else panic("{title} isn't there once")
  only
}

fn read_label(source: Str) -> DrawnLabel {
  [start_x, start_y, fork_x, _, _, _, _, end_y, end_x] =
    path_numbers(source) else panic("a branch has one bend")
  title = content(source, "title")
  DrawnLabel {
    title,
    path: names_in(title),
    name: read_words(source),
    note: if source.contains("<tspan") { content(source, "tspan") } else { "" },
    box: read_rect(source),
    branch: Branch {
      start: Point { x: start_x, y: start_y },
      fork_x,
      end: Point { x: end_x, y: end_y },
    },
    source,
  }
}

fn read_curve(source: Str) -> DrawnCurve {
  [x1, y1, x2, y2, x3, y3, x4, y4] = path_numbers(source) else panic("it's one curve")
  DrawnCurve {
    title: content(source, "title"),
    start: Point { x: x1, y: y1 },
    bends: (Point { x: x2, y: y2 }, Point { x: x3, y: y3 }),
    end: Point { x: x4, y: y4 },
    dots: elements(source, "circle")
      .map(dot => Point { x: number(dot, "cx"), y: number(dot, "cy") }),
    colors: stroke_colors(source),
    thickness: number(element(source, "path"), "stroke-width"),
  }
}

fn read_words(source: Str) -> Words {
  text = element(source, "text")
  Words {
    text: content(source, "text"),
    x: number(text, "x"),
    y: number(text, "y"),
    color: attribute(text, "fill"),
  }
}

fn read_rect(source: Str) -> Rect {
  rect = element(source, "rect")
  (left, top) = (number(rect, "x"), number(rect, "y"))
  Rect {
    left,
    top,
    right: left + number(rect, "width"),
    bottom: top + number(rect, "height"),
    fill: attribute(rect, "fill"),
  }
}

fn stroke_colors(source: Str) -> List<Text> {
  elements(source, "path").map(path => attribute(path, "stroke"))
}

fn path_numbers(source: Str) -> List<Int> {
  attribute(element(source, "path"), "d").words().filter_map(word => word.to_int())
}

// Each element with this tag: its attributes, and its text as far as the next tag.
fn elements(source: Str, tag: Str) -> List<Text> {
  source.split_text("<{tag}").list()[1..].map(rest => "{rest.cut('<').0}")
}

// The first of them.
fn element(source: Str, tag: Str) -> Text { between(source, "<{tag}", "<") }

fn content(source: Str, tag: Str) -> Text { text_of(element(source, tag)) }

fn text_of(source: Str) -> Text {
  between(source, ">", "<")
    .replace("&gt;", ">")
    .replace("&lt;", "<")
    .replace("&quot;", `"`)
    .replace("&amp;", "&")
}

fn attribute(source: Str, name: Str) -> Text { between(source, " {name}=\"", `"`) }

fn number(source: Str, name: Str) -> Int {
  attribute(source, name).to_int() else panic("{name} is a number")
}

fn between(text: Str, start: Str, end: Str) -> Text {
  (_, some(rest)) = text.cut_text(start) else panic("there's no {start}")
  rest.cut_text(end).0
}
