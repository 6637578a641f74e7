# Reviews

## 2027-01-07, at 3264469

**No bug found.**

### What I tried

- 6,000 random plans, with every mix of `--only`, `--changed`, `--expand` and `--keep-order`, against
  a checker of my own that reads the SVG. The lines, colors, collapsing, labels, notes, legend, list
  below, crossing count and ending all agreed.
- Odd text: markup, quotes and commas in names, Hebrew, Cyrillic, byte-order marks, stray line
  breaks, other encodings, empty, doubled and cut files, and malformed paths for `--only`. I looked
  at two pictures in Chromium.
- Files: `-o` as a link to an input, a dangling link and a folder, a full disk on standard output,
  inputs from pipes, and the picture fed back in. Runs killed at ten different times each left the
  old picture or the new one, whole.
- 21 timed plans of up to 100,000 categories: flat, deep, all moved, and with huge splits and merges.
  With three running at once, the slowest took 36 s, for 300,000 random links.

### For the owner to decide

Each of these follows README.md and NOTES.md, but could mislead a reader. The worst is first.

1. **`--changed` says "0 with no destination" when some have none.** On example/, that caption is at
   the top, while MP3 Players and Fax Machines are listed at the very bottom, which on a large store
   is many screens away. Those are the pages that will have no redirect. And with `--changed --only
   Home`, a dropped "Home > Fax" is said to be "elsewhere". Should the caption count the list? This
   goes with the open question in NOTES.md.
2. **`--changed` counts some redirects as "unchanged".** On example/, the legend says "13 unchanged"
   just above "Changed links only". All 13 are in renamed sections, and so have new paths.
3. **Untangling can leave many crossings where none is needed.** Take 40 departments of 10 sections
   of 10 categories, and move one category from each of the first 20 to the department 20 further
   on. Putting each pair side by side gives 0 crossings. The program leaves 265, down from 7,410, or
   6,002 with `--expand`. With 10 departments it finds 0.
4. **Names that look alike can still show as a rename.** "Gifts ❤" with the emoji selector U+FE0F in
   one tree, and without it in the other, is a blue rename, and `--changed` shows it.

These are settled by earlier tickets, and still happen without warning:

- One extra space before Pots, on the line after Fax, makes Fax a section. If Fax was dropped, the
  picture says "0 with no destination".
- With "Shoes > Boots" and "Kids > Shoes", the cell "Shoes" links the second, even if the section
  was meant.
- Put Kitchen (Pans, Mats) inside a new Home, and move Mats up to Home. Kitchen then shows as renamed
  to Home, and Mats as unchanged, since half of the links keep their depth.
