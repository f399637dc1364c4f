# Notes

## Open questions for the owner
- **Is a coat's share by fiber count or by weight?** It's by count, since that's what is measured.
  By weight, the outer coat's share would be much larger.
- **May a fine fleece make up for a coarse one in the same lot?** No: each fleece has to meet the
  yarn's limits by itself, so the lot meets them however it's mixed. Blending would place more wool.
- **What do the association's files look like?** The spec doesn't say, so README.md defines them.
- **Should the bell curves be fitted to the widths' logarithms?** They're fitted to the widths, as
  the spec reads. If both coats are lopsided and overlap heavily, that understates the undercoat: by
  5 to 12 points in made-up samples. Real measurements should settle this, and the thresholds below.
- **Must there be a dip between two coats?** Not now: a sag in the slope is enough, so that a small,
  broad outer coat is found. But widths that just thin out steadily, as ones spread evenly in their
  logarithm from 10 to 80 µm do, are split about half the time in a sample of 10,000.
- **Should a coat of exactly 20 fibers or 2% always count?** The fitted figure is compared, and is
  just short in 1 to 6% of such samples. Rounding it to whole fibers should admit most of them.
- **Will spinners ask for small lots of an exact weight, from a very large clip?** That takes minutes
  (README.md, Speed), because the search starts again for each lot, so as to take the preferred
  fleeces first. It would take another kind of search to be quick, which might choose other lots.
- **May a sample on a knife's edge be called one population?** Very rarely, rounding tips the
  rehearsal and the real fit toward different curves. Most such samples are noticed and given the
  real fit. A few still get *one population* where that would give a later reason. A split could be
  lost in the same way, though no such sample is known. This errs on the safe side of rule 2. Ruling
  it out would take the real fit for every fleece with one coat, and those are the slowest to fit.

## Rules that must always hold
1. A fleece's coarse count is exactly what I'd get by going through its fibers one at a time, with
   dust and kemp counted like any other width.
2. A sample that doesn't support two distinct populations is reported without a split.
3. No fleece goes into more than one lot.
4. Every proposed lot meets the limits that are stated for it.
5. No fleece goes missing: each is in a lot or is listed as left over.
6. A measurement or a limit that can't be read stops the run. It's never skipped or guessed at.
7. Adding dust to a fleece never changes its coats, and adding kemp never raises its share of
   undercoat.
8. No split shows coats less than 12.0 µm apart.

## Other rules
- A sample is split only if its wool passes all of these. The report names the first that it fails:
  - *too few fibers:* it has at least 100.
  - *one population:* two curves beat one normal or log-normal curve by 10 on the Bayesian
    information criterion.
  - *second coat too small:* each coat has at least 20 fibers, and 2% of them all. These are fitted
    figures, so a coat of exactly 20 fibers or 2% may fall on either side.
  - *coats not distinct:* the means are at least 12.0 µm apart as they would print, and two typical
    spreads apart (Ashman's D). Clearly fewer fibers lie between them than a bell-shaped, flat or
    triangular hump would put there.
- The undercoat's share is its fitted fibers, divided by all the fitted fibers plus the kemp. If the
  wool passes every test, but that share prints as under 2.00%, it's *second coat too small*.
- Wool that's more than twice the wool's 99th percentile is a stray, which is left out of the fit and
  the coats' shares. It still counts in the mean and the coarse count.
- A coat's spread is never reported below 0.5 µm, or below 0.6 of the step that the widths were
  rounded to, for steps of up to 10 µm. The step is estimated from the bulk of the readings, so a
  few finer ones don't change it.
- A fiber exactly at the coarseness limit isn't coarse. A yarn's limits include their ends.
- The mean and the coarse share are compared with limits exactly, so a mean that prints as 26.00 can
  miss a limit of 26. The undercoat's share is compared as it's printed.
- A fleece is judged on the fibers that were measured, however few.
- A width may have any number of decimals, and is rounded up to 0.001 µm, which changes no coarse
  count. Dust and kemp go by the rounded width. Weights have at most 3 decimals, and other limits at
  most 2.
- A file that shrinks while it's read stops the run with exit code 2. What it gains is left out.
- Names are the same if they differ only in case, in surrounding spaces, in a space's kind or in
  invisible characters.
- An unknown column in the yarns' file is refused, since it may be a misspelled limit.
- A yarn prefers the fleeces that the fewest later yarns could use, and then the earliest in the
  file. Lots are filled one at a time, so another grouping might make more of them.
- A yarn whose `max_kg` is less than 0.05 above its `min_kg`, and at most 100, goes through its
  fleeces in that order too. Each one makes a lot with some that are waiting if it can, and otherwise
  waits. The lot is as light as it can be. Its other fleeces are of the weights that have been
  waiting longest without a break, and are the earliest of each weight.
