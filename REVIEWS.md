# Reviews

## 2027-01-08, at 14ab950
Two bugs: a plain second coat can go unreported, and some lot weights take minutes. I saw no panic,
wrong count, lost or repeated fleece, or lot outside its limits.

### What I tried
- 11,000 random clips with up to four yarns, with and without `--top-up`, against a separate checker
  in exact fractions. It covered the figures, the limits, the leftovers, the order of topping up,
  and the "never stops" and "never fewer lots" rules. All agreed.
- 5,500 clips of 17 to 3,000 fleeces, looking for blends that were missed. Two had one.
- 6,000 samples from known curves, on twelve scales. No single coat was split.
- About 80 odd lines, yarns' files and options. Also pipes, links, CR LF, one core, the same file
  twice, a file replaced or cut short while it's read, a full disk, and the report as input.
- 100,000 fleeces (2.2 GB), one fleece of 20 million fibers, and lots from 2 to 20,000 kg.

### Bug 1: a small but clearly separate undercoat is called "coats not distinct"
```sh
python3 -c "
from statistics import NormalDist
def coat(n, mean, spread):
    return [f'{NormalDist(mean, spread).inv_cdf((i + .5) / n):.1f}' for i in range(n)]
print('a,2', *coat(150, 20, 3), *coat(4850, 65, 10), sep=',')
print('b,2', *coat(250, 18, 2), *coat(4750, 60, 12), sep=',')" | tmp/main
```
**Right answer:** a split, with about 3% at 20 µm for `a` and 5% at 18 µm for `b`. Each is two exact
bell curves, over 40 µm and about five or six typical spreads apart, and each coat is well over 20
fibers and 2%. No single hump has the nearly empty valley that `a` has:

| µm | 15–20 | 20–25 | 25–30 | 30–35 | 35–40 | 40–45 | 60–65 |
|-|-|-|-|-|-|-|-|
| Fibers | 67 | 69 | 8 | 5 | 24 | 79 | 927 |

**It did:** `no split: coats not distinct` for both, with exit code 0. So they go in no yarn that
limits undercoat, such as an outer-coat yarn with a `max_undercoat` of 10. It also happens at 8%
undercoat for 22 ± 4 and 55 ± 11 µm, and at 12% for 20 ± 4 and 50 ± 12 µm. With the coats' shares
exchanged, those two are split. README.md didn't list this among the misjudged samples.

### Bug 2: lots of 5 to 5.05 kg take nearly two minutes for 100,000 fleeces
```sh
python3 -c "
import random
r = random.Random(1)
for i in range(100000): print(f'f{i},{max(.5, r.gauss(2.2, .3)):.3f},20')" > tmp/clip.csv
printf 'yarn,min_kg,max_kg\nx,5,5.05\n' > tmp/yarns.csv
time tmp/main tmp/clip.csv --yarns tmp/yarns.csv > tmp/report.txt
```
**Right answer:** a report within seconds. With a `max_kg` of 5.049 it takes 0.3 s and makes 18,978
lots, all of which meet the wider limit too.

**It did:** 18,652 lots in 106 s. Lots of 5 to 5.1 kg took 49 s. README.md admits a slowdown, but
the time that it gives is 12 s, and these are ordinary weights around 2.2 kg.

### For the owner to decide
README.md or NOTES.md names these gaps. I tried each, and it could hurt a user. None gives a warning.
- **Kemp of 90 µm or less.** 70% at 22 ± 4, 20% at 38 ± 6 and 10% at 84 ± 2 µm is reported as 90.00%
  undercoat, so it would pass a `min_undercoat` of 85.
- **Lopsided coats.** A true 40% undercoat, with log-normal coats around 24 and 48 µm, is reported
  as 29.28%.
- **An outer coat wholly over 90 µm.** 70% at 22 ± 4 and 30% at 110 ± 6 µm is "one population".
- **One population that's split.** One coat of 24 ± 5 µm on a 15 µm scale gets 36.77% undercoat.
  Widths spread evenly in their logarithm from 10 to 80 µm get 40.04%.
- **A blend of exactly 27 µm,** in lots of 20 to 22 kg, got 5 lots from 300 fleeces, 2 from 3,000 and
  24 from 100,000. With 26.95 to 27.05 µm, the same clips got 16, 183 and 6,201.
- **Exact lots above 100 kg.** Lots of 113.398 kg (250 lb) took 264 s for 100,000 fleeces, of which
  98% were weighed to 10 g and the rest to the gram.

Neither file names these, and an owner could fairly accept them:
- **A file that was cut short before the run** is accepted if it ends in a width. Its last fleece is
  graded on the fibers that are left.
- **Decimal commas** are read as more cells. `Móra,2,15,21,4,19,85` is 2 kg with five fibers.
- **`--yarns` given twice** uses only the last file.
- **Many yarns are slow.** With 100,000 fleeces and 20 lots wanted of each, 20 yarns took 3 s and 200
  took 36 s. Blended, they took 4 s and 84 s.
