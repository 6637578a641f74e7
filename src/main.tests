// These tests run the real main on a simulated machine.
import random
import server/scenarios { CommandResult, read_file, run_command, write_file }
import ./readback { Side, Svg, blue, gray, green, orange, red }
import ./samples { invisible_chars }

fn with_tool(scene: fn()) {
  scenarios.run(
    main,
    autostart: false,
    files: [
      ("old", "A\n  a\n  b\nc"),
      ("new", "c\nA\n  b\n  a"),
      ("links", "old,new\na,a\nb,b\nc,c"),
    ],
    scene,
  )
}

fn failure(exit_code: u8, message: Str) -> CommandResult {
  CommandResult { exit_code, stderr: "tangle: {message}\n" }
}

test "the picture is printed or saved, and the count goes to standard error" with scenarios {
  with_tool(() => {
    printed = run_command("old new links")
    expect printed.exit_code == 0 and printed.stderr == "0 crossings, down from 1\n"
    expect printed.stdout.starts_with("<svg ") and printed.stdout.ends_with("</svg>\n")
    expect run_command("old new links -o out.svg") == CommandResult { stderr: printed.stderr }
    expect read_file("out.svg") == printed.stdout
  })
}

test "the options leave out collapsing and untangling" with scenarios {
  with_tool(() => {
    expect run_command("old new links --expand").stderr == "0 crossings, down from 3\n"
    expect run_command("old new links --keep-order").stderr == "1 crossing\n"
  })
}

test "a mistake names its file and line, and leaves an earlier picture alone" with scenarios {
  with_tool(() => {
    write_file("out.svg", "earlier")
    write_file("bad", "x\nx\n")
    expect run_command("old bad links -o out.svg") == failure(1, `bad:2: "x" is already on line 1`)
    write_file("bad", "old,new\na,z\n")
    expect run_command("old new bad -o out.svg")
      == failure(1, `bad:2: "z" isn't a lowest category of the new tree`)
    expect read_file("out.svg") == "earlier"
  })
}

test "a file that can't be read or written is reported" with scenarios {
  with_tool(() => {
    expect run_command("old gone links") == failure(2, `"gone": no such file or folder`)
    expect run_command("old new links -o gone/out.svg")
      == failure(3, `can't write the picture: "gone/out.svg": no such file or folder`)
  })
}

test "an input isn't overwritten" with scenarios {
  with_tool(() => {
    input = each("old", "./new", "links")
    before = ["old", "new", "links"].map(name => read_file(name))
    expect run_command("old new links -o {input}") == failure(2, "--out is one of the inputs")
    expect ["old", "new", "links"].map(name => read_file(name)) == before
  })
}

// Saves an old tree, a new one and their links.
fn write_inputs(files: [Text]) {
  for at, name in ["old", "new", "links"] { write_file(name, files[at]) }
}

fn run_on(files: [Text], options: Str = "") -> CommandResult {
  write_inputs(files)
  run_command("old new links {options}")
}

// Expects these files to give the same picture as the plain ones, with this text in it.
fn check_drawn_as(files: [Text], plain: [Text], shown: Str) {
  with_tool(() => {
    outcome = run_on(files)
    expect outcome.exit_code == 0 and outcome.stdout.contains(">{shown}<")
    expect outcome == run_on(plain)
  })
}

test "a byte-order mark where two exports were joined isn't a rename" with scenarios {
  (tree, rows) = ("Home\n  Pans\nToys\n  Kites\n", "old,new\nPans,Pans\nKites,Kites\n")
  joined = "\u{feff}Home\n  Pans\n\u{feff}Toys\n  Kites\n"
  check_drawn_as([tree, joined, rows], [tree, tree, rows], "0 renames")
}

test "invisible characters aren't part of a name, a heading or a quoted cell" with scenarios {
  check_drawn_as(
    [
      "Home > Cook\u{ad}ware\nHome > Pots\nHome > Rugs\n",
      "Home > Cookware\nHome\u{200e} > Pots\u{200b}\nHome >\u{2060} Mats\n",
      "\u{200e}old,new\u{200b}\nCookware,Cookware\nPots,Pots\n"
        + "\u{202a}\"Home > Rugs\"\u{202c},\u{2068}Mats\u{2069}\n",
    ],
    [
      "Home > Cookware\nHome > Pots\nHome > Rugs\n",
      "Home > Cookware\nHome > Pots\nHome > Mats\n",
      "old,new\nCookware,Cookware\nPots,Pots\nHome > Rugs,Mats\n",
    ],
    "1 rename",
  )
}

test "invisible characters leave indentation, blank lines and blank cells alone" with scenarios {
  check_drawn_as(
    [
      "Office\n\u{200b}  Fax\n\u{feff}\n \u{200f} Pens\n",
      "Office\n  Pens\n",
      "old,new\nFax,\u{200b}\nPens,Pens\n",
    ],
    ["Office\n  Fax\n  Pens\n", "Office\n  Pens\n", "old,new\nPens,Pens\n"],
    "2 categories, 1 with no destination",
  )
}

test "two lines that differ only by an invisible character list a category twice" with scenarios {
  with_tool(() => {
    expect run_on(["Home\n  Pans\n  Pans\u{200b}\n", "Home\n  Pans\n", "old,new\nPans,Pans\n"])
      == failure(1, `old:3: "Home > Pans" is already on line 2`)
  })
}

test "a joiner is part of a name, and a direction mark isn't" with scenarios {
  (apart, joined) = ("کتاب\u{200c}ها", "کتابها")
  check_drawn_as(
    ["{apart}\n", "{joined}\n", "old,new\n\u{2068}{apart}\u{2069},{joined}\u{200f}\n"],
    [apart, joined, "old,new\n{apart},{joined}\n"],
    "rename: \u{2068}{apart}\u{2069} → \u{2068}{joined}\u{2069}",
  )
}

// Puts invisible characters in about half of a text's gaps, some of them in runs.
fn sprinkled(text: Str, edit rng: random.Rng) -> Text {
  choices = invisible_chars.char_list()
  var chars = text.char_list()
  for at in reverse 0..=chars.size {
    while rng.below(2) == 0 { chars.insert(at, choices[rng.below(choices.size)]) }
  }

  Text.from_chars(chars)
}

test "invisible characters change neither the picture nor a refusal" (seed: u32) with scenarios {
  var rng = random.new(u64(seed))
  old_tree = "Cafe\u{301}\r\n\tCups, Mugs\r\n\r\n\tFax\r\nToys > Ages >5\r\n"
  new_tree = "Caf\u{e9} > Cups\nמשחקים\n  Kites\n"
  rows = "Old,new\r\n\"Cups, Mugs\",Caf\u{e9} > Cups\r\n\r\nFax,\r\nToys > Ages >5,Kites"
  with_tool(() => {
    for (plain, exit_code) in [
      ([old_tree, new_tree, rows], 0),
      ([old_tree, "\n", rows], 1),
      ([old_tree, "A\n  B\n\n C", rows], 1),
      ([old_tree, new_tree, "old,new\n\nFax,Pagers"], 1),
      ([old_tree, new_tree, "old,new\n\n\"Fax\"es,"], 1),
    ] {
      expected = run_on(plain.map(text => "{text}"))
      expect expected.exit_code == exit_code
      expect run_on(plain.map(text => sprinkled(text, edit rng))) == expected
    }
  })
}

test "a stray space before a path doesn't hide a dropped category" with scenarios {
  with_tool(() => {
    outcome = run_on([
      "Home > Fax\n Home > Pots\nHome > Rugs\n",
      "Home > Pots\nHome > Rugs\n",
      "old,new\nPots,Pots\nRugs,Rugs\n",
    ])
    expect outcome == failure(
      1,
      "old:2: a line that's indented under another holds one name, so line up a full path with "
        + `the top level, or write a name's ">" as in "Size >50in"`,
    )
  })
}

test "columns that are pasted with tabs aren't read as one name" with scenarios {
  with_tool(() => {
    expect run_on(["Home\n  Pans\n  Pots\n", "Home\nHome\tPans\nHome\tPots\n", "old,new\n"])
      == failure(
        1,
        `new:2: a name has a tab in it, so write " > " between names, or a space between words`,
      )
  })
}

test "tabs are spacing elsewhere, and paths may all be indented alike" with scenarios {
  check_drawn_as(
    [
      "Video\t>\tTVs\n\tSize >50in\t\n\tWall Mounts\n",
      "  Video > TVs > Size >50in\n  Video > Wall Mounts\n",
      "old,new\nSize >50in,Size >50in\nWall\tMounts,Wall Mounts\n",
    ],
    [
      "Video\n  TVs\n    Size >50in\n    Wall Mounts\n",
      "Video\n  TVs\n    Size >50in\n  Wall Mounts\n",
      "old,new\nSize >50in,Size >50in\nWall Mounts,Wall Mounts\n",
    ],
    "move: Video &gt; TVs &gt; Wall Mounts → Video &gt; Wall Mounts",
  )
}

const old_store = """
  Home
    Kitchen
      Pans
      Knives
      Lunch Boxes
    Lamps
    Garden
      Seeds
      Hoses
  Electronics
    Audio
      Headphones
      Speakers
    Smart Lights
    MP3 Players
  Office
    Pens
    Desk Lamps
    Fax Machines
  """

const new_store = """
  Office
    Lunch Boxes
    Pens
  Tech
    Audio
      Speakers
      Headphones
    Smart Home
    Drones
  Home
    Kitchen
      Knives
      Pans
    Lighting
  Outdoors
    Garden
      Hoses
      Seeds
  """

const store_links = """
  old,new
  Pans,Pans
  Knives,Knives
  Lunch Boxes,Lunch Boxes
  Lamps,Lighting
  Seeds,Seeds
  Hoses,Hoses
  Headphones,Headphones
  Speakers,Speakers
  Smart Lights,Smart Home
  Smart Lights,Lighting
  Pens,Pens
  Desk Lamps,Lighting
  """

fn with_store(scene: fn()) {
  files = [("old", old_store), ("new", new_store), ("links", store_links)]
  scenarios.run(main, autostart: false, files: files.map(x => (x.0, x.1.bytes)), scene)
}

// Expects this line on standard error, and returns the picture.
fn saved_picture(options: Str, summary: Str) -> Svg {
  expect run_command("old new links {options} -o plan.svg")
    == CommandResult { stderr: "{summary}\n" }
  Svg { source: read_file("plan.svg") else panic("it was saved") }
}

const heading = "No destination elsewhere"

test "a department shows what leaves it, and lists what's dropped elsewhere" with scenarios {
  with_store(() => {
    svg = saved_picture(
      "--only 'Home > Kitchen'",
      "0 crossings, down from 3; showing 3 of 13 old categories and 3 of 11 new",
    )
    expect svg.curve_titles().has("move: Home > Kitchen > Lunch Boxes → Office > Lunch Boxes")
    expect svg.label(:new_tree, "Office").note == "1 of 2 shown"
    expect svg.band_texts("elsewhere")
      == [heading, "Electronics > MP3 Players", "Office > Fax Machines"]
  })
}

test "a department's splits and merges appear whole" with scenarios {
  with_store(() => {
    svg = saved_picture(
      "--only Office --keep-order",
      "4 crossings; showing 6 of 13 old categories and 4 of 11 new",
    )
    expect svg.curve_titles().count(link => link.ends_with("→ Home > Lighting")) == 3
    expect svg.curve_titles().count(link => link.contains("Smart Lights →")) == 2
    expect svg.band_texts("elsewhere") == [heading, "Electronics > MP3 Players"]
    expect svg.says("6 of 13 categories, 2 with no destination (1 listed below)")
  })
}

test "a renamed department is shown under both names" with scenarios {
  with_store(() => {
    svg = saved_picture(
      "--only Electronics --keep-order",
      "2 crossings; showing 6 of 13 old categories and 5 of 11 new",
    )
    expect svg.label(:old_tree, "Electronics").name.color == blue
    expect svg.label(:new_tree, "Tech").name.color == blue
    expect svg.label(:old_tree, "Electronics > Audio").note == "2 inside"
    expect svg.label(:new_tree, "Tech > Drones").note == "new"
  })
}

test "a move doesn't become a rename when it's all that's shown" with scenarios {
  with_store(() => {
    svg = saved_picture(
      "--only Outdoors --keep-order",
      "0 crossings; showing 2 of 13 old categories and 2 of 11 new",
    )
    expect svg.curve_titles() == ["move: Home > Garden → Outdoors > Garden"]
    expect svg.curves()[0].colors == [orange] and svg.curves()[0].thickness == 6
    expect not svg.label(:old_tree, "Home").source.contains(blue)
    expect not svg.label(:new_tree, "Outdoors").source.contains(blue)
  })
}

test "a section doesn't collapse when just its shown part matches" with scenarios {
  with_store(() => {
    svg = saved_picture(
      "--only 'Home > Kitchen > Pans' --only 'Home  >  Kitchen > Knives' "
        + "--only 'Home > Kitchen > Pans' --keep-order",
      "1 crossing; showing 2 of 13 old categories and 2 of 11 new",
    )
    expect svg.label_titles(each(Side.all)).sorted()
      == ["Home", "Home > Kitchen", "Home > Kitchen > Knives", "Home > Kitchen > Pans"]
  })
}

test "a matching section stays open when it's partly shown" with scenarios {
  with_store(() => {
    svg = saved_picture(
      "--only 'Tech > Audio > Speakers'",
      "0 crossings; showing 1 of 13 old categories and 1 of 11 new",
    )
    expect svg.label(:new_tree, "Tech > Audio").note == "1 of 2 shown"
    expect svg.curve_titles()
      == ["unchanged: Electronics > Audio > Speakers → Tech > Audio > Speakers"]
    expect svg.curves()[0].colors == [gray] and svg.says("1 rename")
  })
}

test "either side may be empty" with scenarios {
  with_store(() => {
    dropped = saved_picture(
      "--only 'Office > Fax Machines'",
      "0 crossings; showing 1 of 13 old categories and 0 of 11 new",
    )
    expect dropped.label(:old_tree, "Office > Fax Machines").name.color == red
    expect dropped.label_titles(:new_tree) == []

    added = saved_picture(
      "--only 'Tech > Drones'",
      "0 crossings; showing 0 of 13 old categories and 1 of 11 new",
    )
    expect added.label_titles(:old_tree) == []
      and added.label_titles(:new_tree) == ["Tech", "Tech > Drones"]
  })
}

test "a department can be expanded" with scenarios {
  with_store(() => {
    _ = saved_picture(
      "--expand --only Outdoors",
      "0 crossings, down from 1; showing 2 of 13 old categories and 2 of 11 new",
    )
  })
}

test "the ending has the same words when all of one category is shown" with scenarios {
  with_tool(() => {
    expect run_on(["-a", "-a", "old,new\n-a,-a"]).stderr == "0 crossings\n"
    expect run_command("old new links --only -a").stderr
      == "0 crossings; showing 1 of 1 old categories and 1 of 1 new\n"
  })
}

test "a wrong path is quoted, and nothing is written" with scenarios {
  with_store(() => {
    (path, reason) = each(
      ("Kitchen", "neither tree has a category with that full path"),
      ("", "it's blank"),
      ("Home >  > Kitchen", `a name is missing beside a ">"`),
      ("Home > > Pans", `a name is missing beside a ">"`),
    )
    expected = failure(2, "--only \"{path}\": {reason}")
    expect run_command("old new links --only Office --only '{path}'") == expected
    expect run_command("old new links --only '{path}' -o plan.svg") == expected
    expect read_file("plan.svg") is none
  })
}

test "a mistake outside the department is still a mistake" with scenarios {
  with_store(() => {
    write_file("links", "{store_links}\nMP3 Players,Pagers")
    expect run_command("old new links --only {each("Outdoors", "Nowhere")}")
      == failure(1, `links:14: "Pagers" isn't a lowest category of the new tree`)
  })
}

// The same store, with a destination for every old category.
fn with_linked_store(scene: fn()) {
  with_store(() => {
    write_file("old", old_store.replace("\n  MP3 Players", "").replace("\n  Fax Machines", ""))
    scene()
  })
}

const notice = "Changed links only"

test "--changed shows just the links that lead somewhere new" with scenarios {
  with_linked_store(() => {
    svg = saved_picture(
      "--changed --keep-order",
      "6 crossings; showing 8 of 11 old categories and 7 of 11 new",
    )
    expect svg.says(notice) and svg.band_texts("elsewhere") == []
    expect ["Pans", "Knives", "Pens", "Drones"].all(name => not svg.contains(name))
    expect svg.label(:old_tree, "Electronics").name.color == blue
    expect svg.label(:new_tree, "Tech").name.color == blue
    audio = svg.curve("unchanged: Electronics > Audio → Tech > Audio")
    expect audio.colors == [gray] and audio.thickness == 6
    garden = svg.curve("move: Home > Garden → Outdoors > Garden")
    expect garden.colors == [orange] and garden.thickness == 6
    expect svg.label(:old_tree, "Home").note == "4 of 6 shown"
  })
}

test "the changed links can be expanded" with scenarios {
  with_linked_store(() => {
    svg = saved_picture(
      "--changed --expand --keep-order",
      "15 crossings; showing 8 of 11 old categories and 7 of 11 new",
    )
    expect svg.label_titles(:old_tree).has("Electronics > Audio > Speakers")
    expect svg.label_titles(:new_tree).has("Outdoors > Garden > Seeds")
    expect not svg.contains(" inside<")
  })
}

test "--changed with --only shows a department's changed links, if it has any" with scenarios {
  with_linked_store(() => {
    kitchen = saved_picture(
      "--changed --only 'Home > Kitchen'",
      "0 crossings; showing 1 of 11 old categories and 1 of 11 new",
    )
    expect kitchen.curve_titles() == ["move: Home > Kitchen > Lunch Boxes → Office > Lunch Boxes"]
    expect kitchen.says(notice) and kitchen.band_texts("only").has("Home > Kitchen")

    pens = saved_picture(
      "--changed --only 'Office > Pens'",
      "0 crossings; showing 0 of 11 old categories and 0 of 11 new",
    )
    expect pens.label_titles(:old_tree) == [] and pens.label_titles(:new_tree) == []
  })
}

fn changed_in(files: [Text], summary: Str) -> Svg {
  write_inputs(files)
  saved_picture("--changed", summary)
}

test "all of a split is changed, even the link that keeps its path" with scenarios {
  with_tool(() => {
    svg = changed_in(
      [
        "Clothing\n  Shoes\n  Hats\n",
        "Clothing\n  Shoes\n  Boots\n  Hats\n",
        "old,new\nShoes,Shoes\nShoes,Boots\nHats,Hats\n",
      ],
      "0 crossings; showing 1 of 2 old categories and 2 of 3 new",
    )
    expect svg.curves().map(curve => curve.colors) == [[green], [green]]
    expect not svg.contains("Hats")
  })
}

test "the changed links are untangled by themselves" with scenarios {
  with_tool(() => {
    svg = changed_in(
      [
        "Home\n  Mugs\n  Rugs\nOffice\n  Pens\n  Lamps\n",
        "Home\n  Lamps\n  Rugs\nOffice\n  Pens\n  Mugs\n",
        "old,new\nMugs,Mugs\nRugs,Rugs\nPens,Pens\nLamps,Lamps\n",
      ],
      "0 crossings, down from 1; showing 2 of 4 old categories and 2 of 4 new",
    )
    expect svg.curve_titles().sorted()
      == ["move: Home > Mugs → Office > Mugs", "move: Office > Lamps → Home > Lamps"]
    expect svg.curves().all(curve => curve.colors == [orange])
  })
}

test "with no changed link, there are still headings and a legend" with scenarios {
  with_tool(() => {
    svg = changed_in(
      [
        "Books\n  Fiction\n  Travel\n",
        "Books\n  Travel\n  Fiction\n",
        "old,new\nFiction,Fiction\nTravel,Travel\n",
      ],
      "0 crossings; showing 0 of 2 old categories and 0 of 2 new",
    )
    expect Side.all.all(side => svg.labels(side) == []) and svg.curves() == []
    expect svg.says(notice) and svg.says("Old tree") and svg.says("New tree")
    for count in ["0 unchanged", "0 renames", "0 moves", "0 splits", "0 merges"] {
      expect svg.says(count)
    }
  })
}

test "--changed lists every category with no destination, even a picked one" with scenarios {
  with_store(() => {
    (options, summary) = each(
      ("", "6 crossings; showing 8 of 13 old categories and 7 of 11 new"),
      (
        "--only 'Office > Fax Machines'",
        "0 crossings; showing 0 of 13 old categories and 0 of 11 new",
      ),
    )
    svg = saved_picture("--changed --keep-order {options}", summary)
    expect svg.band_texts("elsewhere")
      == ["No destination", "Electronics > MP3 Players", "Office > Fax Machines"]
    expect svg.source.count("MP3 Players") == 1 and not svg.says("no destination")
  })
}

test "with --changed, the caption counts the list below, which isn't \"elsewhere\"" with scenarios {
  with_tool(() => {
    write_inputs([
      "Home\n  Lamps\n  Fax\nOffice\n  Pens\n  Telex\n",
      "Home\n  Lighting\nOffice\n  Pens\n",
      "old,new\nLamps,Lighting\nPens,Pens\n",
    ])
    svg = saved_picture(
      "--changed --only Home",
      "0 crossings; showing 1 of 4 old categories and 1 of 2 new",
    )
    expect svg.says("1 of 4 categories, 2 with no destination (2 listed below)")
    expect svg.band_texts("elsewhere") == ["No destination", "Home > Fax", "Office > Telex"]
  })
}

test "ditto marks don't join two rows" with scenarios {
  with_tool(() => {
    tree = "Pans\nPots\nMugs\n"
    rows = each(
      "old,note,new\nPans,keep,Pans\nPots,\",Pots\nMugs,\",Mugs\n",
      "old,new,note\nPans,Pans,keep\nPots,Pots,\"\nMugs,Mugs,\"\n",
    )
    expect run_on([tree, tree, rows]) == failure(
      1,
      "links:3: a quote that stands alone would take in the lines after it, "
        + "so replace any ditto marks with what they stand for",
    )
  })
}

test "a line that a spreadsheet put in quotes doesn't make a false section" with scenarios {
  with_tool(() => {
    write_inputs([
      "Home > Lamps\n\"Home > Fax, Telex\"\n",
      "Home > Lamps\n",
      "old,new\nLamps,Lamps\n",
    ])
    expect run_command("old new links --only Home")
      == failure(1, "old:2: the line is in quotes, as a spreadsheet saves it, so remove the quotes")
  })
}

test "other quotes are part of a name, in the trees, the links and --only" with scenarios {
  with_tool(() => {
    paths = [`"Green" Living`, `"Sale" > Pipes, 2"`, `Home > "As Seen on TV"`, `TVs 50"`]
    rows = [
      "old,new,note",
      `"TVs 50""","TVs 50""","Keep, for now.`,
      `Ask again in May."`,
      `"""Green"" Living","""Green"" Living",""""`,
      `"""As Seen on TV""","""As Seen on TV""",","`,
      `"Pipes, 2""","Pipes, 2""",""`,
    ]
    write_inputs([paths.join("\n"), paths.join("\n"), rows.join("\n")])
    svg = saved_picture(
      `--expand --only 'TVs 50"' --only '"Green" Living' --only Home --only '"Sale"'`,
      "0 crossings; showing 4 of 4 old categories and 4 of 4 new",
    )
    expect svg.curve_titles().sorted() == paths.map(path => "unchanged: {path} → {path}")
    expect svg.curves().all(curve => curve.colors == [gray])
  })
}

test "a wrong cell is reported, before a later ditto mark or a wrong path" with scenarios {
  with_tool(() => {
    tree = "Home\n  Pans\n  Other\nToys\n  Kites\n  Other\n"
    expect run_on([tree, tree, "old,new\nPans,Pans\nOther,Home > Other\n"])
      == failure(1, `links:3: "Other" could be "Home > Other" or "Toys > Other"`)
    expect run_on([tree, tree, "old,new\nKites,Toys\n"], "--only Nowhere")
      == failure(1, `links:2: "Toys" is a section of the new tree, so link its lowest categories`)
    dittos = "old,new,note\nPan,Pans,keep\nKites,Kites,\"\nHome > Other,Home > Other,\"\n"
    expect run_on([tree, tree, dittos])
      == failure(1, `links:2: "Pan" isn't a lowest category of the old tree`)
  })
}

// These pictures are compared byte for byte, so any change to the look has to save them again.
const every_band: [u8] = embed "golden/every_band.svg"
const split_and_merge: [u8] = embed "golden/split_and_merge.svg"
const collapsed: [u8] = embed "golden/collapsed.svg"

fn success(svg: [u8], summary: Str) -> CommandResult {
  CommandResult { stdout: svg.utf8_lossy(), stderr: "{summary}\n" }
}

test "the whole picture, with every band, and captions that widen the page" with scenarios {
  with_tool(() => {
    outcome = run_on(
      [
        "Home\n  Mugs\n  Lamps\n  Rugs\nOffice\n  Fax\n  Telex\n  Pagers\n  Slides\n  Tapes\n"
          + "  Disks\n  Ribbons\n  Toner\n  Stencils\n  Carbons\n",
        "Home\n  Lighting\n  Rugs\nKitchen\n  Mugs\n",
        "old,new\nMugs,Mugs\nLamps,Lighting\nRugs,Rugs\n",
      ],
      "--changed --only Home",
    )
    summary = "0 crossings, down from 1; showing 2 of 13 old categories and 2 of 3 new"
    expect outcome == success(every_band, summary)
  })
}

test "the whole picture, with splits that merge, and emoji that look alike" with scenarios {
  with_tool(() => {
    outcome = run_on([
      "Shoes\n  Men\n  Women\nGifts \u{2764}\u{fe0f}\n",
      "Shoes\n  Boots & Clogs\n  Under <$50\nGifts \u{2764}\n",
      "old,new\nMen,Boots & Clogs\nMen,Under <$50\nWomen,Boots & Clogs\nWomen,Under <$50\n"
        + "Gifts \u{2764}\u{fe0f},Gifts \u{2764}\n",
    ])
    expect outcome == success(split_and_merge, "1 crossing")
  })
}

test "the whole picture, from a spreadsheet's links, with a collapsed section" with scenarios {
  with_tool(() => {
    outcome = run_on([
      "Home\n  Pans\n  Pots\nFax\n",
      "Fax\nHome\n  Pots\n  Pans\n",
      "Note, NEW,Old,Note\r\nkeep,Pans,Pans,\r\nagain,Home > Pans,Home > Pans,\r\n"
        + ",Pots,Pots,\r\nask,,Fax,\r\n,,,\r\n",
    ])
    expect outcome == success(collapsed, "0 crossings")
  })
}
