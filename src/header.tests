import ./picture_tests/drawing { drawn }
import ./samples { sample }

test "a department's long captions stay apart" {
  names = List.filled_by(2000, at => "n{at}")
  plan = sample(
    names.map(name => "A > {name}; A > gone {name}").join("; "),
    names.reversed().join("; "),
    names.map(name => "{name},{name}").join("; "),
  )
  svg = drawn(plan, only: ["A"])
  [left, middle, right] = svg.captions() else panic("there are three captions")
  expect (left, middle)
    == ("4,000 of 4,000 categories, 2,000 with no destination", "0 crossings, down from 1,999,000")
  room = (svg.width() - text_width(middle)) / 2 - margin
  expect text_width(left) < room and text_width(right) < room
  expect captions_width(Captions { left, middle, right }) > least_width
}

test "a whole plan's captions don't widen the page, and stay apart at 100,000 categories" {
  captions = Captions {
    left: "100,000 categories, 10,000 with no destination",
    middle: "1,000,000,000 crossings, down from 2,000,000,000",
    right: "100,000 categories, 10,000 new",
  }

  width = Header { captions, entries: [], is_filtered: false }.width()
  expect width == 860 and captions_width(captions) > width
  expect text_width(captions.middle) + 2 * text_width(captions.left) < width
}
