# Notes

## Open questions

None.

## Rules that must always hold

1. Reordering never changes a category's parent.
2. A section collapses only when its structure and links match one for one on both sides, in the
   whole plan, and all of it is shown.
3. Every old category with no destination appears exactly once, in the tree or in the list below it.
4. The reported crossing count is exact for the picture that's drawn.
5. Untangling never leaves more crossings than the files' own order has.
6. Every shown link is drawn in the color of what happened to it, unless it's in a collapsed section.
7. Every shown link is in exactly one line, and every line stands for at least one shown link.
8. A section that's only put inside a new one, or only lifted out of one, is never shown or counted
   as renamed.
9. A collapsed section's label is blue only if its line is blue.
10. Putting any of the invisible characters below anywhere in any input never changes the picture,
    or whether and at which line a file is refused.
11. A path in a tree always starts at the top of that tree.
12. A picture with `--only` or `--changed` never disagrees with the whole plan: every category shown
    has all of its links, each as the same kind of change.
13. Every blue, orange, green or purple line that's drawn without `--changed` is drawn with it too,
    in the same color.
14. A link that keeps its path, and isn't part of a split or a merge, is never drawn with `--changed`.
15. The caption's "with no destination" is always the whole plan's number, whatever the options.
16. A ditto mark that opens a cell never swallows the rows after it.
17. In the usual fonts, every category with no destination has its whole name on the page.

## Other rules

- An old section and a new one are the same section if their parents are, and they have the same
  name. Failing that, it's a rename if they share over half of the links of each, at least half of
  the shared links keep their depth, and neither has a namesake there. So what goes from "Sale" to
  "Outlet" has moved if "Sale" is still there.
- That holds even where a section's name lives on a level up or down, and categories with no link
  don't count against a rename.
- A link keeps its depth if its old and new paths have the same number of names.
- A move is a change of parent, where a renamed section is the same parent.
- A link of a split or a merge has that color, even if it also moves or keeps its name.
- A section that's moved or renamed whole still collapses, and its one line shows the move or the
  rename. A rename inside a section keeps it open.
- The crossings counted are those in the picture. A collapsed section has one line, however many
  links it stands for, and lines that only share an end don't cross.
- Apart from rule 15, the legend and the captions count what's shown, collapsed or not. A split or a
  merge counts once, a renamed section is one rename if either of its names is drawn, and a moved
  section is a move for each lowest category in it.
- The captions' "categories", a collapsed section's "inside" and a partly shown one's "2 of 14
  shown" count lowest categories.
- The same files always give the same picture. Branches keep the files' order unless another is
  found with fewer crossings, and the old tree turns first.
- The diagram's size limits the search, which stops there even if it's still removing crossings.
  If any are left, one more order is tried, which straightens the parts that need none. It's kept
  only if it has fewer.
- All three files are read as if these invisible characters weren't in them: U+00AD, U+200B, U+2060,
  U+FEFF, and the direction marks U+061C, U+200E, U+200F, U+202A to U+202E and U+2066 to U+2069.
  Others count, including the joiners U+200C and U+200D.
- Names are case-sensitive, but spacing and the encoding of accents are ignored. A ">" that stands
  alone separates a path's names, and one that doesn't, as in "Ages >5", is part of a name.
- A right-to-left name is set apart in the picture by invisible marks, so that counts, arrows and
  paths still read from left to right around it.
- A tree is refused if it's empty, lists a category twice, has a control character in a name, or has
  indentation that matches no line above. Blank lines are skipped, and there are no comments.
- A line that's indented under another holds one name, and is refused if it holds a path. Names may
  be indented under a path, and a file's top level may be indented, if all of it is alike.
- A tree's lines end with LF or CR LF. Any other line break, such as a lone CR or a form feed, is
  refused if there's text after it on its line. A line break in a CSV cell is spacing.
- A tab between two words of one name in a tree is refused. It's spacing in indentation, at a line's
  end, beside a lone ">", and in the links.
- A tree's line that's just one straight quote isn't in quotes, and is a name.
- In the links, other columns are ignored, a repeated row counts once, and a row with a blank cell
  links nothing.
- A cell means the lowest category with that path, or else the only one with that name, with no
  warning. It never means a section. A top-level category's name is also its path.
- The links are refused if two columns are named "old", or two "new", whatever their case, or if a
  row has more or fewer cells than the header.
- After a ditto mark, tabs and other spacing count as spaces, and a lone CR or a form feed is a line
  break too. The mark is named even if no quote closes its cell, but an earlier mistake comes first.
- `-o` may not name one of the inputs.
- A PATH of `--only` is read like a line of a tree, so it's a full path, spacing and invisible
  characters are ignored, and a tab in a name or a line break before more text is refused. But one
  that's all in quotes is read with them.
- A PATH picks its category in each tree that has it, as a section or a lowest category. A picked
  section also picks the same section, as above, in the other tree. Being picked spreads no further:
  a section that's only drawn because a link reaches into it shows just what's linked.
- The picture names each PATH once, in the order given, with its spacing tidied.
- The list below the trees is in the order of the old tree's rows with `--keep-order`, so a
  section's categories stay together even if its file lists them apart.
- With `--only` or `--changed`, standard error's line always ends as in "; showing 1 of 1,200 old
  categories and 0 of 1 new", and the captions always say "of", even if everything is shown.
- The files are read before any PATH, so a mistake in one exits with 1 even if a PATH is wrong too.
- A link in a renamed section is changed, but the legend counts it as "unchanged", like its gray line.
- With `--changed`, a category with no link is never in a tree, even if `--only` picks it. So the
  new tree's caption says "0 new".
- "Changed links only" comes under the legend, before any paths of `--only`, even with nothing to show.
