# Reviews

## 2027-01-08, at 14ab950
Two bugs: a plain second coat can go unreported, and some lot weights take minutes. I saw no panic,
wrong count, lost or repeated fleece, or lot outside its limits.

### What I tried
- 11,000 random clips with up to four yarns, with and without `--top-up`, against a separate checker
  in exact fractions. It covered the figures, the limits, the leftovers, the order of topping up,
  and the "never stops" and "never fewer lots" rules. All agreed.
- 5,500 clips of 17 to 3,000 fleeces, looking for blends that were missed. Two had one.
- 6,000 samples from known curves, on twelve scales. No single coat was split.
- About 80 odd lines, yarns' files and options. Also pipes, links, CR LF, one core, the same file
  twice, a file replaced or cut short while it's read, a full disk, and the report as input.
- 100,000 fleeces (2.2 GB), one fleece of 20 million fibers, and lots from 2 to 20,000 kg.

### Bug 1: a small but clearly separate undercoat is called "coats not distinct"
```sh
python3 -c "
from statistics import NormalDist
def coat(n, mean, spread):
    return [f'{NormalDist(mean, spread).inv_cdf((i + .5) / n):.1f}' for i in range(n)]
print('a,2', *coat(150, 20, 3), *coat(4850, 65, 10), sep=',')
print('b,2', *coat(250, 18, 2), *coat(4750, 60, 12), sep=',')" | tmp/main
```
**Right answer:** a split, with about 3% at 20 µm for `a` and 5% at 18 µm for `b`. Each is two exact
bell curves, over 40 µm and about five or six typical spreads apart, and each coat is well over 20
fibers and 2%. No single hump has the nearly empty valley that `a` has:

| µm | 15–20 | 20–25 | 25–30 | 30–35 | 35–40 | 40–45 | 60–65 |
|-|-|-|-|-|-|-|-|
| Fibers | 67 | 69 | 8 | 5 | 24 | 79 | 927 |

**It did:** `no split: coats not distinct` for both, with exit code 0. So they go in no yarn that
limits undercoat, such as an outer-coat yarn with a `max_undercoat` of 10. It also happens at 8%
undercoat for 22 ± 4 and 55 ± 11 µm, and at 12% for 20 ± 4 and 50 ± 12 µm. With the coats' shares
exchanged, those two are split. README.md didn't list this among the misjudged samples.

### Bug 2: lots of 5 to 5.05 kg take nearly two minutes for 100,000 fleeces
```sh
python3 -c "
import random
r = random.Random(1)
for i in range(100000): print(f'f{i},{max(.5, r.gauss(2.2, .3)):.3f},20')" > tmp/clip.csv
printf 'yarn,min_kg,max_kg\nx,5,5.05\n' > tmp/yarns.csv
time tmp/main tmp/clip.csv --yarns tmp/yarns.csv > tmp/report.txt
```
**Right answer:** a report within seconds. With a `max_kg` of 5.049 it takes 0.3 s and makes 18,978
lots, all of which meet the wider limit too.

**It did:** 18,652 lots in 106 s. Lots of 5 to 5.1 kg took 49 s. README.md admits a slowdown, but
the time that it gives is 12 s, and these are ordinary weights around 2.2 kg.

### For the owner to decide
README.md or NOTES.md names these gaps. I tried each, and it could hurt a user. None gives a warning.
- **Kemp of 90 µm or less.** 70% at 22 ± 4, 20% at 38 ± 6 and 10% at 84 ± 2 µm is reported as 90.00%
  undercoat, so it would pass a `min_undercoat` of 85.
- **Lopsided coats.** A true 40% undercoat, with log-normal coats around 24 and 48 µm, is reported
  as 29.28%.
- **An outer coat wholly over 90 µm.** 70% at 22 ± 4 and 30% at 110 ± 6 µm is "one population".
- **One population that's split.** One coat of 24 ± 5 µm on a 15 µm scale gets 36.77% undercoat.
  Widths spread evenly in their logarithm from 10 to 80 µm get 40.04%.
- **A blend of exactly 27 µm,** in lots of 20 to 22 kg, got 5 lots from 300 fleeces, 2 from 3,000 and
  24 from 100,000. With 26.95 to 27.05 µm, the same clips got 16, 183 and 6,201.
- **Exact lots above 100 kg.** Lots of 113.398 kg (250 lb) took 264 s for 100,000 fleeces, of which
  98% were weighed to 10 g and the rest to the gram.

Neither file names these, and an owner could fairly accept them:
- **A file that was cut short before the run** is accepted if it ends in a width. Its last fleece is
  graded on the fibers that are left.
- **Decimal commas** are read as more cells. `Móra,2,15,21,4,19,85` is 2 kg with five fibers.
- **`--yarns` given twice** uses only the last file.
- **Many yarns are slow.** With 100,000 fleeces and 20 lots wanted of each, 20 yarns took 3 s and 200
  took 36 s. Blended, they took 4 s and 84 s.

## 2027-01-08, a second review, at cba3831
Two more bugs, in both of which two plain coats get no split. The code hasn't changed, so bugs 1 and
2 still stand. I saw no panic.

### What I tried
- 40,000 two-coat samples of 150 to 10,000 fibers, on seven scales, against a separate fit that
  started from the true curves. Four splits differed by over 2 points, all in samples of 300 fibers
  or fewer. Shuffling the lines changed no grade.
- Samples with debris on both sides of 5 µm, small outer coats, outer coats that run past 90 µm, and
  readings that favor round numbers.
- 3,000 blended clips of 30 to 1,000 fleeces, against an upper bound on their lots. For the 249 with
  lots of 6 or 10 kg that fell furthest short, a bounded search of the leftovers found no missed lot.
- Over 300 random yarns' files on 100,000 fleeces, weighed in six ways, for time and crashes. Also a
  million fleeces with five yarns and `--top-up`, which took 22 s, or 28 s blended.
- About 35 more odd files and options, such as repeated columns, short rows, joined files, and
  standard input that's closed or partly read.

### Bug 3: a few specks just over 5 µm take away a clear split
```sh
python3 -c "
from statistics import NormalDist
def coat(n, mean, spread):
    return [f'{NormalDist(mean, spread).inv_cdf((i + .5) / n):.1f}' for i in range(n)]
wool = coat(3600, 23, 4) + coat(400, 60, 12)
print('clean,2', *wool, sep=',')
print('specks,2', *wool, *[6] * 30, sep=',')" | tmp/main
```
**Right answer:** about 90% at 23 µm and 10% at 60 µm for both. The 30 readings of 6 µm count as
wool, but they're under 1% of it, which is too few for a coat, and they don't touch the valley:

| µm | 5–10 | 20–25 | 25–30 | 30–35 | 35–40 | 40–45 | 50–55 | 60–65 |
|-|-|-|-|-|-|-|-|-|
| Fibers | 32 | 1,672 | 980 | 148 | 17 | 23 | 55 | 65 |

**It did:** split `clean` at 90.03%, and gave `specks` `no split: coats not distinct`, with exit code
0. So it goes in no yarn that limits undercoat. This hits ordinary fleeces. I took the first 300
with two coats from samples/make_clip.py, at 4,000 fibers, and added readings from 5 to 8 µm:

| Readings added | 0 | 20 | 40 | 80 | 120 |
|-|-|-|-|-|-|
| Splits lost, of 300 | 0 | 12 | 46 | 90 | 117 |

With 40 added, one split that remained was 7.8 points from its true share. README.md warns that fine
kemp can hide a split, but says nothing of debris at this end.

### Bug 4: on a 5 µm scale, two large coats with a deep valley are "not distinct"
```sh
python3 -c "
marks = {10: 2, 15: 198, 20: 1499, 25: 1202, 30: 165, 35: 500, 40: 401, 45: 33}
print('a,2', *[width for width, n in marks.items() for _ in range(n)], sep=',')" | tmp/main
```
**Right answer:** about 75% at 22 µm and 25% at 37 µm. These are two exact bell curves with spreads
of 3 µm, rounded to the scale. They're 15 µm and over four spreads apart, and the counts fall from
1,202 to 165 and rise again to 500, which no single hump does.

**It did:** `no split: coats not distinct`, even with 25 times as many fibers. The same curves are
split on a 4 µm scale, and on this scale if both are 0.5 µm coarser. Of 300 such pairs from 13 to
20 µm apart, 11 had no split on a 5 µm scale, 6 on a 4 µm one, and none on a 2 µm one. Unlike in
bug 1, neither coat is small.

### More on bugs 1 and 2
- Bug 1 can hit a small *outer* coat too. 92% at 24 ± 5.5 and 8% at 42 ± 3 µm is "coats not
  distinct" with 20,000 fibers. So is 97% at 24 ± 5.5 and 3% at 50 ± 5 µm.
- Bug 2 reaches wider limits. With its clip, lots of 5 to 5.25 kg took 17 s, and 5 to 5.5 kg took 7 s.

### For the owner to decide
None of these gives a warning. README.md or NOTES.md names or implies the first four.
- **Dust makes a fleece look finer.** 200 readings of 3 µm take the sample clip's IS-001 from a mean
  of 26.97 to 25.83, which passes a `max_mean` of 26.
- **A fleece with no wool at all can go in a lot.** With its widths in millimeters, IS-004 (31 µm,
  33% coarse) has a mean of 0.03. Given a weight of 4 kg, it became the next-to-skin lot.
- **A yarn with a `max_lots` of 0 still has fleeces spared for it.** Take 2 kg lots and two 2 kg
  fleeces, of 20 and then 40 µm. A yarn for one lot of anything and a second with a `max_mean` of 25
  each get a lot. Add a third, with a `min_mean` of 35 and no lots wanted, and the second gets none.
- **Debris over 5 µm can be reported as the undercoat.** One coat of 4,000 fibers at 24 ± 4 µm, with
  200 readings around 6.5 µm, is 4.69% undercoat. So it passes a `max_undercoat` of 10.
- **Readings that favor round numbers can split one coat.** With 30 to 70% of them rounded to 10 µm
  and the rest to 1 µm, 11 of 450 single coats were split, as in "14.98% at 30.0 ± 0.6 µm".
- **Whatever follows `fleece,kg` in a heading is ignored.** So columns for a sheep's age or year are
  read as widths, as are the counts in a table of fibers by width.
- **Joined files can lose a fleece,** if the first has no last line end and the next name is a
  number. `1001,2.1,20,21.4` and `1002,2.2,40,41` become one fleece of five fibers.
