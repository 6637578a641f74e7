# Notes

## Open questions

- **Has a section "changed" if it was moved or renamed as a whole?** Here it still collapses, since
  its one line shows the move or the rename. A rename *inside* a section keeps it open, because
  collapsing would hide that.
- **Which crossings are counted?** Those in the picture. A collapsed section has one line, however
  many links it stands for, and lines that only share an end don't cross.
- **What is a real move?** A link whose two ends have different parents, where a renamed section
  counts as the same parent. The input doesn't link sections, so their renames are inferred.
- **Is a category that's in both trees linked without saying so?** No. Only the links file links
  categories, so one that it leaves out has no destination.

## Rules that must always hold

1. Reordering never changes a category's parent.
2. A section collapses only when its structure and links match one for one on both sides.
3. Every old category with no destination stays visible.
4. The reported crossing count is exact.
5. Untangling never leaves more crossings than the files' own order has.
6. Every link is drawn in the color of what happened to it, unless it's in a collapsed section.
