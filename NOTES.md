# Notes

## Rules that must always hold
1. A fleece's coarse count is exactly what I'd get by going through its fibers one at a time, with
   dust and kemp counted like any other width.
2. A sample that doesn't support two distinct populations is reported without a split, and no split
   shows coats less than 12.0 µm apart.
3. Adding dust to a fleece never changes its coats, and adding kemp never raises its share of
   undercoat.
4. A measurement or a limit that can't be read stops the run. It's never skipped or guessed at.
5. Every fleece is in exactly one place: in one lot, or listed as left over.
6. Every proposed lot, topped up or not, meets the limits that are stated for it: on its weight, on
   each fleece and on its blend. None holds a fleece with no wool, which is one with no width from
   5 to 90 µm.
7. The blend figures that are shown for a lot are that lot's own.
8. Topping up never takes a fleece out of a lot, and never changes how many lots a yarn gets.
9. A yarn that wants no lots changes no other yarn's lots.

## Other rules
- A sample is split only if its wool passes all of these. The report names the first that it fails:
  - *too few fibers:* it has at least 100.
  - *one population:* two curves beat one normal or log-normal curve by 10 on the Bayesian
    information criterion.
  - *second coat too small:* each coat has at least 20 fibers, and 2% of them all. These are fitted
    figures.
  - *coats not distinct:* the means are at least 12.0 µm apart as they would print, and two typical
    spreads apart (Ashman's D). Either clearly fewer fibers lie between them than a bell-shaped,
    flat or triangular hump would put there, or there's a valley between them.
- A *valley* is a band of widths, from 2 to about 10 µm wide, with 5% fewer fibers than an equal
  band at each coat's printed mean, and 4 standard errors to spare. Round numbers leave valleys too.
  So if some other width within 10 µm of the means, or between them, stands out from its neighbors
  by 2.5 standard errors, a valley needs 7. If it stands out by 3.5, no valley counts.
- The undercoat's share is its fitted fibers, divided by all the fitted fibers plus the kemp. If the
  wool passes every test, but that share prints as under 2.00%, it's *second coat too small*.
- Wool that's more than twice the wool's 99th percentile is a stray, which is left out of the fit
  and the coats' shares. It still counts in the mean and the coarse count.
- The wool under 10 µm, or else under 9, 8, 7 or 6, is *specks* if it's under 5% of the wool, and
  clearly more than a coat's tail would have. If the rest's outer curve has a spread of over a
  quarter of its mean, it also has to stop short, at over three times the density of the widths just
  above it. Specks are left out as strays are, but still count toward the 100 fibers.
- A coat's spread is never reported below 0.5 µm, or below 0.6 of the step that the widths were
  rounded to, for steps of up to 10 µm. The step is estimated from the bulk of the readings, so a
  few finer ones don't change it.
- A fiber exactly at the coarseness limit isn't coarse. A yarn's limits include their ends.
- The mean and the coarse share are compared with the limits on each fleece exactly, so a mean that
  prints as 26.00 can miss a limit of 26. The undercoat's share is compared as it's printed.
- A fleece is judged on the fibers that were measured, however few.
- A width may have any number of decimals, and is rounded up to 0.001 µm, which changes no coarse
  count. Dust and kemp go by the rounded width. Weights have at most 3 decimals, and other limits at
  most 2.
- A file that shrinks while it's read stops the run with exit code 2. What it gains is left out.
- Names are the same if they differ only in case, in surrounding spaces, in a space's kind or in
  invisible characters.
- If `--yarns` is given twice, only the last file is used.
- An unknown column in the yarns' file is refused, since it may be a misspelled limit.
- An unblended yarn prefers the fleeces that suit the fewest later yarns that want any lots, and
  then the earliest in the file.
- An unblended yarn whose `max_kg` is less than 0.05 above its `min_kg`, and at most 100, goes
  through its fleeces in that order too. Each one makes a lot with some that are waiting if it can,
  and otherwise waits. The lot is as light as it can be. Its other fleeces are of the weights that
  have been waiting longest without a break, and are the earliest of each weight.
- An unblended yarn with more leeway, and a `max_kg` of at most 100, groups the rest of its fleeces
  that way once its lots have passed over 500,000 in all. A lot passes over the free fleeces that
  come between its own in that order.
- A blended yarn's lots are the same on every run. It chooses them like this:
  1. It sets aside the fleeces that spoil the blend most, until the rest together just about meet
     the blend limits. Whenever those make no lot, it lets in as many again, best first.
  2. It draws a lot's weight of fleeces at random, from a fixed seed, and adds, swaps or drops one
     at a time until the lot meets its limits. It aims for a light lot with the average blend of the
     fleeces in use. It stops after a number of failed draws that grows with the number of fleeces.
  3. Of what's left, it groups the fleeces that meet the blend limits alone, as an unblended yarn
     does. Then, if 16 or fewer are free, it tries every subset.
  4. If an unblended yarn might make more lots, it also tries starting with that yarn's lots and
     blending the rest, and keeps whichever way makes more.
  5. To spare fleeces for later yarns, it starts again with only those that are less wanted than the
     most wanted one it used, and lets in the others afterwards. It keeps that and repeats if it
     makes more lots, or as many from less wanted fleeces. It skips this step if it still wants lots
     and more than 10,000 free fleeces suit it.
