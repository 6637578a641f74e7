# Notes

## Open questions

- **Is a section renamed if it's only put inside a new one?** When "Pans" becomes "Home > Pans" and
  "Home" holds little else, the rule for renames below pairs "Pans" with "Home". So both are blue
  and the legend counts a rename, though the line rightly shows a move. That may mislead, and the
  rule could leave out a section that's found whole somewhere else.
- **Has a section "changed" if it was moved or renamed as a whole?** Here it still collapses, since
  its one line shows the move or the rename. A rename *inside* a section keeps it open, because
  collapsing would hide that.
- **Which crossings are counted?** Those in the picture. A collapsed section has one line, however
  many links it stands for, and lines that only share an end don't cross.
- **What is a real move?** A link whose two ends have different parents, where a renamed section
  counts as the same parent. The input doesn't link sections, so their renames are inferred.
- **Is a category that's in both trees linked without saying so?** No. Only the links file links
  categories, so one that it leaves out has no destination.

## Rules that must always hold

1. Reordering never changes a category's parent.
2. A section collapses only when its structure and links match one for one on both sides.
3. Every old category with no destination stays visible.
4. The reported crossing count is exact.
5. Untangling never leaves more crossings than the files' own order has.
6. Every link is drawn in the color of what happened to it, unless it's in a collapsed section.
7. Every link is in exactly one line, and every line stands for at least one link.

## Other rules

- An old section and a new one are the same section if their parents are, and they have the same
  name. Failing that, it's a rename if they share over half of the links of each, and neither has a
  namesake there. So what goes from "Sale" to "Outlet" has moved if "Sale" is still there.
- A link of a split or a merge has that color, even if it also moves or keeps its name.
- The legend counts the whole plan, collapsed or not. A split or a merge counts once, a renamed
  section is one rename, and a moved section is a move for each lowest category in it.
- The captions' "categories", and a collapsed section's "inside", count lowest categories.
- The same files always give the same picture. Branches keep the files' order unless another is
  found with fewer crossings, and the old tree turns first.
- Names are case-sensitive, but spacing and the encoding of accents are ignored. A ">" that stands
  alone separates a path's names, and one that doesn't, as in "Ages >5", is part of a name.
- A tree is refused if it's empty, lists a category twice, has a control character in a name, or has
  indentation that matches no line above. Blank lines are skipped, and there are no comments.
- In the links, other columns are ignored, a repeated row counts once, and a row with a blank cell
  links nothing. A top-level lowest category's name means that one, since it's also its path.
- `-o` may not name one of the inputs.
