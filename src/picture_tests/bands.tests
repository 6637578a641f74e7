// What's written above and below the trees, and that it has room.
import ../comparison { Steps }
import ../model
import ../readback { Svg, colors_of }
import ../samples { sample }
import ../typeface { font_size, text_width }
import ./drawing { drawn, random_cases }

// From the top down come the legend, the notice, the paths, the trees, the list and the page's end.
fn check_bands_have_room(svg: Svg) {
  top = svg.trees_top()
  boxes = svg.all_labels().map(label => label.box).sorted_by(box => box.top)
  var spans: List<(Int, Int)> = [(0, svg.legend().box.bottom)]
  for id in ["changed", "only", "elsewhere"] {
    if id == "elsewhere" and not boxes.is_empty() {
      spans.push((top + boxes[0].top, top + boxes[boxes.size - 1].bottom))
    }

    for words in svg.band(id) {
      expect 0 < words.x and words.x + text_width(words.text) < svg.width()
      spans.push((words.y - font_size, words.y + 4))
    }
  }

  spans.push((svg.height(), svg.height()))
  for at in 1..spans.size { expect spans[at - 1].1 < spans[at].0 }
}

test "the legend and the captions count what's shown" (seed: u32, steps: Steps) {
  for (files, only, changed) in random_cases(seed) {
    svg = drawn(files.plan(), steps, only, changed)
    entries = svg.legend().entries
    expect entries.map(entry => (entry.words.text, entry.colors))
      == model.legend(files, only, changed).map(((text, change)) => (text, colors_of(change)))
    expect entries.all(entry => entry.words.color == "#1f2933")
    for caption in model.captions(files, only, changed) { expect svg.says(caption) }
  }
}

test "the picture names each path once" {
  plan = sample("A > a; b", "A > a; b", "a,a; b,b")
  expect drawn(plan, only: ["b", "A\u{200b}  > a", "A", "A > a"]).band_texts("only")
    == ["Showing only", "b", "A > a", "A"]
  expect drawn(plan).band_texts("only") == []
}

test "the picture says so when it has just the changed links, even if that's all or none" {
  plan = sample("A > a", each("A > a", "B > a"), "a,a")
  only: List<Text> = each([], ["A"])
  expect drawn(plan, only: only, changed: true).band_texts("changed") == ["Changed links only"]
  expect not drawn(plan, only: only).contains("Changed links only")
}

test "the paths and the list are on the page, and off all else" (seed: u32, steps: Steps) {
  for (files, only, changed) in random_cases(seed) {
    check_bands_have_room(drawn(files.plan(), steps, only, changed))
  }
}

test "the page grows to hold a long path, above or below" {
  long = "W".repeat(300)
  plan = sample("{long} > {long}; a", "a", "a,a")
  check_bands_have_room(drawn(plan, only: ["a"]))
  check_bands_have_room(drawn(plan, changed: true))
  whole = sample("{long} > a", "{long} > a", "a,a")
  check_bands_have_room(drawn(whole, only: [long, "{long} > a"]))
}
