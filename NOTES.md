# Notes

## Open questions for the owner
- **Is a coat's share by fiber count or by weight?** It's by count, since that's what is measured.
  By weight, the outer coat's share would be much larger.
- **May a fine fleece make up for a coarse one in the same lot?** No: each fleece has to meet the
  yarn's limits by itself, so the lot meets them however it's mixed. Blending would place more wool.
- **What do the association's files look like?** The spec doesn't say, so README.md defines them.

## Rules that must always hold
1. A fleece's coarse count is exactly what I'd get by going through its fibers one at a time.
2. A sample that doesn't support two distinct populations is reported without a split.
3. No fleece goes into more than one lot.
4. Every proposed lot meets the limits that are stated for it.
5. No fleece goes missing: each is in a lot or is listed as left over.
6. A measurement or a limit that can't be read stops the run. It's never skipped or guessed at.
