// A name can't disturb what's around it, by its markup or its direction.
import unicode
import ../comparison { Steps }
import ../samples { random_files, sample }
import ./drawing { drawn }

// A viewer orders what's between these two characters by itself, apart from the text around it.
fn isolated(name: Str) -> Text { "\u{2068}{name}\u{2069}" }

// The letters of some right-to-left scripts.
fn right_to_left_chars() -> List<Char> {
  var chars = List<Char>()
  for code in 0..0x20000 {
    c = Char.of(u32(code)) else continue
    if unicode.is_letter(c)
        and unicode.script(c) is :hebrew | :arabic | :syriac | :thaana | :nko | :hanifi_rohingya
          | :adlam {
      chars.push(c)
    }
  }

  chars
}

const right_to_left: List<Char> = right_to_left_chars()

test "a name can't add markup" {
  svg = drawn(sample("<b>R&D</b>", "]]><script>", "<b>R&D</b>,]]><script>"))
  expect svg.contains(">&lt;b&gt;R&amp;D&lt;/b&gt;<")
  expect not svg.contains("<b>") and not svg.contains("<script") and not svg.contains("]]>")
}

test "a name in a listing can't add markup" {
  svg = drawn(sample("<b>R&D</b>; <i>", "a", "<i>,a"), only: ["<i>"])
  expect svg.contains(">&lt;b&gt;R&amp;D&lt;/b&gt;<")
  expect not svg.contains("<b>") and not svg.contains("<i>")
}

test "a right-to-left name doesn't pull in the count or the arrow beside it" {
  (kitchen, shoes, boots) = ("מטבח", "נעליים", "מגפיים")
  svg = drawn(sample("{kitchen} > a; {shoes}", "{kitchen} > a; {boots}", "a,a; {shoes},{boots}"))
  expect svg.contains(">{isolated(kitchen)}<tspan")
  expect svg.curve_titles().has("rename: {isolated(shoes)} → {isolated(boots)}")
}

test "wherever a right-to-left name is written, it's isolated" (
  seed: u32,
  pick: u16,
  steps: Steps,
) {
  name = unicode.nfc("1 {right_to_left[Int(pick) % right_to_left.size]}!")
  for files in random_files(seed) {
    svg = drawn(files.with_name(name).plan(), steps)
    expect svg.source.count(name) == drawn(files.with_name("?").plan(), steps).source.count("?")
    expect svg.source.count(isolated(name)) == svg.source.count(name)

    renamed = files.with_name(name)
    department = drawn(renamed.plan(), steps, renamed.random_paths(seed))
    expect department.source.count(isolated(name)) == department.source.count(name)
  }
}
