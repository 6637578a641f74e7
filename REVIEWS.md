# Reviews

## 2027-01-07, at 3264469

**No bug found.**

### What I tried

- 6,000 random plans, with every mix of `--only`, `--changed`, `--expand` and `--keep-order`, against
  a checker of my own that reads the SVG. The lines, colors, collapsing, labels, notes, legend, list
  below, crossing count and ending all agreed.
- Odd text: markup, quotes and commas in names, Hebrew, Cyrillic, byte-order marks, stray line
  breaks, other encodings, empty, doubled and cut files, and malformed paths for `--only`. I looked
  at two pictures in Chromium.
- Files: `-o` as a link to an input, a dangling link and a folder, a full disk on standard output,
  inputs from pipes, and the picture fed back in. Runs killed at ten different times each left the
  old picture or the new one, whole.
- 21 timed plans of up to 100,000 categories: flat, deep, all moved, and with huge splits and merges.
  With three running at once, the slowest took 36 s, for 300,000 random links.

### For the owner to decide

Each of these follows README.md and NOTES.md, but could mislead a reader. The worst is first.

1. **`--changed` says "0 with no destination" when some have none.** On example/, that caption is at
   the top, while MP3 Players and Fax Machines are listed at the very bottom, which on a large store
   is many screens away. Those are the pages that will have no redirect. And with `--changed --only
   Home`, a dropped "Home > Fax" is said to be "elsewhere". Should the caption count the list? This
   goes with the open question in NOTES.md.
2. **`--changed` counts some redirects as "unchanged".** On example/, the legend says "13 unchanged"
   just above "Changed links only". All 13 are in renamed sections, and so have new paths.
3. **Untangling can leave many crossings where none is needed.** Take 40 departments of 10 sections
   of 10 categories, and move one category from each of the first 20 to the department 20 further
   on. Putting each pair side by side gives 0 crossings. The program leaves 265, down from 7,410, or
   6,002 with `--expand`. With 10 departments it finds 0.
4. **Names that look alike can still show as a rename.** "Gifts ❤" with the emoji selector U+FE0F in
   one tree, and without it in the other, is a blue rename, and `--changed` shows it.

These are settled by earlier tickets, and still happen without warning:

- One extra space before Pots, on the line after Fax, makes Fax a section. If Fax was dropped, the
  picture says "0 with no destination".
- With "Shoes > Boots" and "Kids > Shoes", the cell "Shoes" links the second, even if the section
  was meant.
- Put Kitchen (Pans, Mats) inside a new Home, and move Mats up to Home. Kitchen then shows as renamed
  to Home, and Mats as unchanged, since half of the links keep their depth.

## 2027-01-07, second review, at c5c46c8

**One small bug found.**

### The bug: a category with no destination can be cut off the page

**Input.** new.txt has just `Pens`, and links.csv links Pens to Pens. old.txt has Pens, and a path in
Armenian that goes from "Home and garden" down to "Lids":

    Տուն և այգի > Կենցաղային տեխնիկա > Խոհանոցային պարագաներ > Սպասք և սպասքի պարագաներ > Կաթսաներ և թավաներ > Կափարիչներ
    Pens

Run it with `--changed` or with `--only Pens`, and open the picture in Chromium.

**The right answer.** The whole path can be read under "No destination elsewhere". SPEC.md says that
every old category with no destination stays visible, and README.md that the list is on the page.

**What it did.** It exits with 0. The page is 934 pixels wide, and ends inside the first letter of
"Կափարիչներ", so the dropped category's own name can't be seen. The list has no hover text.

Labels overflow too. With `Տուն > Խոհանոցային պարագաներ և կենցաղային տեխնիկա` linked to itself, and
`--expand`, the name has its branch drawn through it, and runs into its parent's box.

**How far it reaches.** It takes a long path in wide letters, on a page that the trees haven't made
wider. It also depends on the viewer's font, which was DejaVu Sans for Armenian, and README.md does
say that widths are estimated. My English, Russian, Greek, Vietnamese, Arabic and Georgian names fit.
Those with several emoji, dashes or ™ signs ran up to 30 pixels over, and could still be read.

### What I tried

- Text as Chromium measures it, in 39 pictures, and the bottom of a picture 1,200,000 pixels tall.
- 144,695 different characters in names, with accents encoded both ways. The SVG parsed, each name
  came back, and none was a false rename.
- 1,500 random plans, each run again with old and new swapped, as an outline in place of paths, and
  with its links doubled or shuffled. The answers agreed, and no label's box met another or a branch.
- 360 plans that were built to have an order with no crossings, and 1,500 trees that were only
  shuffled. All of the shuffled ones came out with 0.
- 29 odd CSV files, and about 30 odd command lines. `-o` as a hard link to an input, a named pipe, a
  file that's also standard input, and a link to a private file, which stayed private.
- Times for dense links, trees 300 deep, 20,000 `--only` paths, a name with 200,000 accents and a
  million repeated rows. The slowest took 23 s, for about 45,000 links among 300 categories.

### For the owner to decide

Each of these follows README.md and NOTES.md. The worst is first.

1. **Ditto marks in an ignored column lose links without warning.** Under `old,new,note`, write the
   rows `Pans,Pans,keep`, `Pots,Pots,"` and `Mugs,Mugs,"` by hand. That's valid CSV, in which Mugs'
   row is part of Pots' note, so Mugs is shown with no destination. Should that get a warning?
2. **A tree that's saved as CSV gains false sections.** A spreadsheet puts quotes around a line with
   a comma. With `Home > Lamps` and a dropped `"Home > Fax, Telex"`, there's a second section named
   `"Home`. `--only Home` then shows Home collapsed and unchanged, with "0 with no destination", and
   lists the fax as elsewhere. Should a path that's all in quotes be refused?
3. **Untangling misses on small plans too.** List "Size 1" to "Size 12" in both trees, sorted as text
   (1, 10, 11, 12, 2 and so on), and link each to itself and the next size. It leaves 10 crossings,
   down from 24, where the order by number has 0. It also missed 0 on 4 of 12 plans with 50
   categories and only one-to-one links, by up to 16.
