# Notes

## Rules that must always hold

1. Reordering never changes a category's parent.
2. A section collapses only when its structure and links match one for one on both sides, in the
   whole plan, and all of it is shown.
3. Every old category with no destination appears exactly once, in the tree or in the list below it,
   and in the usual fonts its whole name is on the page. The caption's "with no destination" counts
   them all, whatever the options.
4. The reported crossing count is exact for the picture that's drawn, and is never more than the
   files' own order has.
5. Every shown link is in exactly one line, which has the color of what happened to it unless it's
   in a collapsed section. Every line stands for at least one shown link.
6. A section that's only put inside a new one, or only lifted out of one, is never shown or counted
   as renamed.
7. A collapsed section's label is blue only if its line is blue.
8. A picture with `--only` or `--changed` never disagrees with the whole plan: every category shown
   has all of its links, each as the same kind of change.
9. `--changed` keeps every blue, orange, green or purple line, in the same color. It never draws a
   link that keeps its path and isn't part of a split or a merge.
10. Putting any of these invisible characters anywhere in any input never changes the picture, or
    whether and at which line a file is refused: U+00AD, U+200B, U+2060, U+FEFF, and the direction
    marks U+061C, U+200E, U+200F, U+202A to U+202E and U+2066 to U+2069. No others are left out.
11. A path in a tree always starts at the top of that tree.
12. A ditto mark that opens a cell never swallows the rows after it.

## Other rules

These are the ones that neither SPEC.md nor README.md gives.

### The inputs

- Names are case-sensitive, but spacing and the encoding of accents are ignored.
- A tree is refused if it's empty, lists a category twice, has a control character in a name, or has
  indentation that matches no line above. Its top level may be indented, if all of it is alike.
  Blank lines are skipped, and there are no comments.
- A tree's lines end with LF or CR LF. Any other line break, such as a lone CR or a form feed, is
  refused if there's text after it on its line. A line break in a CSV cell is spacing.
- In the links, other columns are ignored, a repeated row counts once, and a row with a blank cell
  links nothing.
- The links are refused if two columns are named "old", or two "new", whatever their case, or if a
  row has more or fewer cells than the header.
- After a ditto mark, tabs and other spacing count as spaces, and a lone CR or a form feed is a line
  break too. The mark is named even if no quote closes its cell, but an earlier mistake comes first.

### The command line

- `-o` may not name one of the inputs.
- In a PATH of `--only`, spacing and invisible characters are ignored, and a tab in a name or a line
  break before more text is refused, as in a tree. But one that's all in quotes is read with them.
- A section that's only drawn because a link reaches into it isn't picked, and shows just what's
  linked.
- The files are read before any PATH, so a mistake in one exits with 1 even if a PATH is wrong too.

### The picture

- A link of a split or a merge has that color, even if it also moves or keeps its name.
- A section that's moved or renamed whole still collapses, and its one line shows the move or the
  rename. A rename inside a section keeps it open.
- The same files always give the same picture. Branches keep the files' order unless another is
  found with fewer crossings, and the old tree turns first.
- The search stops at its limit even if it's still removing crossings. If any are left, one more
  order is tried, which straightens the parts that need none.
- A right-to-left name is set apart by invisible marks, so that counts, arrows and paths still read
  from left to right around it.
- "Changed links only" comes under the legend, even with nothing to show. Then each PATH of `--only`
  is named once, in the order given, with its spacing tidied.
- With `--changed`, a category with no link is never in a tree, even if `--only` picks it. So the
  new tree's caption says "0 new".
- The list below the trees is in the order of the old tree's rows with `--keep-order`, so a
  section's categories stay together even if its file lists them apart.

### The counts

- For crossings, a collapsed section has one line, however many links it stands for, and lines that
  only share an end don't cross.
- The legend counts what's shown, collapsed or not. A split or a merge counts once, a renamed
  section is one rename if either of its names is drawn, and a moved section is a move for each
  lowest category in it.
- The captions' "categories", a collapsed section's "inside" and a partly shown one's "2 of 14
  shown" count lowest categories, collapsed or not.
- With `--only` or `--changed`, standard error's line always ends as in "; showing 1 of 1,200 old
  categories and 0 of 1 new", and the captions always say "of", even if everything is shown.
