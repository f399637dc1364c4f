# Two Coat Fleece Grader

Icelandic sheep grow a soft undercoat and a coarser outer coat, so one average fiber width says
little. This command fits two overlapping bell curves to each fleece's measured widths, counts its
coarse fibers, and groups the fleeces into lots that meet spinners' targets.

## Grading fleeces and making lots
The command takes a file of fleeces, which is called a *clip*, and a file of the yarns that they're
wanted for. These lines build it, and try it on eight made-up fleeces:

    mkdir -p tmp
    stet build -o tmp/fleece-grader
    python3 samples/make_clip.py 8 4000 > tmp/clip.csv
    tmp/fleece-grader tmp/clip.csv --yarns samples/yarns.csv

```text
8 fleeces graded. Fibers above 30.00 µm are coarse.

fleece     kg  fibers  mean µm  coarse  coarse %  undercoat                 outer coat
IS-001  1.610    4000    26.97     710     17.75  88.72% at 23.6 ± 4.4 µm   11.28% at 53.3 ± 10.7 µm
IS-002  2.930    4000    21.86     333      8.33  91.70% at 19.3 ± 3.7 µm    8.30% at 50.2 ± 9.0 µm
IS-003  1.780    4000    29.02     833     20.83  80.17% at 21.2 ± 4.0 µm   19.83% at 60.5 ± 12.0 µm
IS-004  1.780    4000    31.03    1318     32.95  67.55% at 21.3 ± 4.0 µm   32.45% at 51.2 ± 10.3 µm
IS-005  2.400    4000    29.82     828     20.70  85.99% at 23.8 ± 4.5 µm   14.01% at 65.5 ± 11.9 µm
IS-006  2.670    4000    24.00     377      9.43  no split: one population
IS-007  1.920    4000    31.04    1334     33.35  69.68% at 23.0 ± 4.4 µm   30.32% at 49.5 ± 9.9 µm
IS-008  1.760    4000    23.15     335      8.38  91.98% at 19.8 ± 3.7 µm    8.02% at 61.7 ± 12.0 µm

next-to-skin: 1 lot of 1 wanted
lot     kg              mean µm         coarse %       undercoat %        fleeces
limits  4.000 to 6.000  at most 26.00   at most 12.00  any
1       5.600           21.86 to 24.00  8.33 to 9.43   91.70 or no split  IS-002, IS-006

lopi: 1 lot
lot     kg              mean µm         coarse %        undercoat %     fleeces
limits  6.000 to 8.000  24.00 to 36.00  at most 35.00   68.00 to 90.00
2       6.100           29.02 to 31.04  20.70 to 33.35  69.68 to 85.99  IS-003, IS-005, IS-007

3 fleeces left over
IS-001  suits lopi
IS-004  suits no yarn
IS-008  suits next-to-skin
```

The first table grades each fleece. A coat is shown as its share of the fibers, its mean and its
standard deviation. If a sample doesn't support two distinct coats, it has *no split*, and the
report says why. Then come each yarn's lots, where a lot's row has the range of its fleeces'
figures, and last the fleeces that are left over.

NOTES.md has the exact tests for a split, and "The fine print" below says when one can mislead.

`--coarse MICRONS` sets the coarseness limit, which is 30 by default, and `--top-up` adds leftover
fleeces to the lots. Without `--yarns`, only the grades are printed, and without a file, standard
input is read. The exit code is 1 for a mistake in a file, 2 for a wrong option or a file that can't
be read, and 3 if output was lost.

## The fleeces' file
Each line has a fleece's name, its weight in kilograms, and its fibers' widths in microns:

    Móra,2.15,21.4,19.85,63.2,24

No two fleeces may have the same name, and cells can't be quoted. Blank lines, empty cells at the
end of a line, and a heading that starts with `fleece,kg` are passed over. Lines end in LF or CR LF,
and a file whose lines end in CR alone is refused.

**Every number after the weight is read as a width,** whatever the heading says. So take out extra
columns, such as a sheep's age, and don't use decimal commas: `Móra,2,15,21,4` is read as 2 kg with
three fibers.

## The yarns' file
This is a CSV file with a heading, like [samples/yarns.csv](samples/yarns.csv). Yarns are served in
order, so put the most important first. Only `yarn`, `min_kg` and `max_kg` are required. Any other
column that's missing or blank sets no limit.

| Column | Meaning |
|-|-|
| `yarn` | The yarn's name |
| `min_kg`, `max_kg` | The weight of each lot |
| `max_lots` | How many lots are wanted. With 0, the other yarns get the lots that they'd get without this row |
| `min_mean`, `max_mean` | Each fleece's mean width, in microns |
| `max_coarse` | Each fleece's percentage of fibers above the coarseness limit |
| `min_undercoat`, `max_undercoat` | Each fleece's percentage of undercoat. A fleece with no split meets neither |
| `blend_min_mean`, `blend_max_mean` | The lot's mean width, once it's blended |
| `blend_max_coarse` | The lot's percentage of coarse fibers |
| `blend_min_undercoat`, `blend_max_undercoat` | The lot's percentage of undercoat. Either one keeps out every fleece with no split |

A fleece *suits* a yarn if it has any wool (a width from 5 to 90 µm), meets the limits on each
fleece, weighs at most `max_kg`, and has a split where there's a blend limit on undercoat. A
leftover fleece is listed with every yarn that it suits. Lots are filled one at a time, so another
grouping might make more.

## Blends
A lot is carded together, so a coarser fleece can go in with finer ones. A yarn that sets any blend
limit is *blended*. A lot's blend figures are its fleeces' printed figures, averaged by weight, so
you can check them from the report. They're shown to two decimals, with halves rounded up, but
compared unrounded, so a blend that prints as 26.00 can miss a limit of 26. The limits on each
fleece still apply, so `max_mean` can keep a very coarse one out.

Here Móra is too coarse for the yarn alone, and goes in with Mjöll:

    printf '%s\n' Mjöll,2,20,24 Móra,2.2,26,32 Surtla,2,40,50 > tmp/three.csv
    printf '%s\n' yarn,min_kg,max_kg,blend_max_mean soft,4,4.5,26 > tmp/soft.csv
    tmp/fleece-grader tmp/three.csv --yarns tmp/soft.csv

```text
3 fleeces graded. Fibers above 30.00 µm are coarse.

fleece     kg  fibers  mean µm  coarse  coarse %  undercoat                 outer coat
Mjöll   2.000       2    22.00       0      0.00  no split: too few fibers
Móra    2.200       2    29.00       1     50.00  no split: too few fibers
Surtla  2.000       2    45.00       2    100.00  no split: too few fibers

soft: 1 lot
lot     kg              mean µm         coarse %       undercoat %  blend µm       blend coarse %  blend undercoat %  fleeces
limits  4.000 to 4.500  any             any            any          at most 26.00  any             any
1       4.200           22.00 to 29.00  0.00 to 50.00  no split     25.67          26.19           no split           Mjöll, Móra

1 fleece left over
Surtla  suits soft (in a blend)
```

"(in a blend)" means that the fleece suits the yarn, but its printed figures miss the blend limits.

## Topping up
Lots come out near `min_kg`. With `--top-up`, which needs `--yarns`, every yarn's lots are first made
as usual. Then each leftover fleece, in the file's order, joins the lowest-numbered lot that can take
it, even if that yarn has reached `max_lots`. A lot can take a fleece if:
- the fleece suits the lot's yarn,
- the lot, with all that has joined it so far and with this fleece, weighs at most `max_kg`, and
- the lot then still meets its blend limits, if it has any.

Each fleece is tried once, and stays left over if no lot can take it at its turn, even if a later
fleece would have made up for it in a blend. A lot's row shows it as it ends up, and added fleeces
aren't marked. In the first example, IS-001 joins lot 2 and brings it to 7.710 kg, while lot 1 has
no room for IS-008.

## Running the tests
These two commands check every proof, and run every test. Each takes about a minute.

    stet prove --thorough
    stet test --thorough --scripts

While you edit, `stet test` is quicker. It runs the tests in src/, and leaves out the scripts in
test/, which need Python 3.10 or later. Those time the built program, so run them with `--thorough`,
since without it they get a development build that's too slow for their limits.

## The fine print
### Dust and kemp
A width under 5 µm is dust, and one over 90 µm is kemp. The rest are wool, including exactly 5 and
90. `--coarse` moves neither limit.

A fleece is judged and fitted by its wool alone. Kemp then counts in the outer coat's share, and
dust in neither. The fiber count, the mean and the coarse figures take in every width. So **dust
lowers the mean,** and can get a fleece under a yarn's `max_mean`.

Width alone can't tell kemp from wool. So outer-coat fibers over 90 µm are left out of that coat's
mean and spread, and an outer coat that's wholly over 90 µm gets no split. Finer kemp can still hide
a split.

### Specks
A few readings from 5 to 10 µm that stand out from the undercoat's own tail are specks. They count
as wool, but are left out of the fit and the shares, so that they don't hide a split. Other fine
debris is fitted as wool, and even a little can mislead (see "Samples that can still be misjudged").

### Fleeces with no wool
A fleece with no wool at all, such as one that was entered in millimeters, is graded but goes in no
yarn. One wool fiber is enough to let it in.

### Files that were cut or joined
A file that was cut short before the run is accepted if it ends in a width, and its last fleece is
graded on the fibers that are left. If you join files, see that each one ends in a line end, or a
name that's a number will be read as a width of the fleece before it.

### Samples that can still be misjudged
- **Lopsided coats** that overlap heavily get too little undercoat, by 5 to 12 points in made-up
  samples, since the curves are fitted to the widths and not to their logarithms.
- **A small coat** is "coats not distinct" if the valley beside it could be chance, or if the
  readings favor round numbers, since those leave valleys of their own.
- **Close coats can be missed on a 5 µm scale,** where the valley may be less than one mark wide.
  Of 300 made-up pairs from 13 to 20 µm apart, 3 were.
- **Even a little debris can pass for an undercoat,** or hide a split. Only specks are left out.
  Debris is fitted like any other wool if it reads 10 µm or more, or is 5% of the wool or more, and
  debris that runs on both sides of 10 µm can be fitted whole. When 200 one-coat fleeces were given
  3% of debris from 5 to 14 µm, 36 showed it as their undercoat. Such a fleece can meet a yarn's
  `max_undercoat`, so check any undercoat that's both small and very fine. A very few specks can be
  fitted too, and now and then hide a small outer coat.
- **Widths that thin out steadily** can be split, since no dip is required between coats. Ones
  spread evenly in their logarithm from 10 to 80 µm are split about half the time in a sample of
  10,000.
- **Scales of about 10 µm or more** can split one coat, since two marks can pass for two coats. So
  can readings that favor round numbers, or that come from two coarse scales.
- **Kemp of 90 µm or less** is fitted as wool. It can hide a split. If there's a lot, the split may
  fall between the wool and the kemp, which overstates the undercoat.
- **A coat of exactly 20 fibers or 2%** may fall on either side of that limit.
- **A sample on a knife's edge** may be called "one population", if rounding tips the rehearsal and
  the real fit toward different curves.

### How many blended lots are found
A blended yarn never gets fewer lots than an unblended one would from the same free fleeces, with
the blend limits on each fleece. While it wants more, it never stops if fleeces that each meet the
blend limits alone could make a lot, or if any lot can be made and at most 16 free fleeces suit
it. **Among more than 16, a lot can be missed.** That's likeliest where the limits leave almost no
room, as with a blend of exactly 27 µm. NOTES.md says how the lots are chosen.

From the made-up clip at 300 fleeces of 4,000 fibers, a yarn with lots of 20 to 22 kg gets:

| Limits | On each fleece | On the blend |
|-|-|-|
| At most 26 µm and 15% coarse | 8 lots | 20 lots |
| 28 to 29 µm and 78 to 80% undercoat | none | 22 lots |

## What's proved, and what isn't
SPEC.md makes four promises:
- **Coarse counts match a plain version exactly.** This is proved.
- **A sample that doesn't support two populations has no split.** It's proved that every split
  passes the tests of its coats' sizes, their distance and the thinning between them. That those
  tests tell one population from two is only tested, on made-up samples, and it has known failures.
- **Each fleece goes into at most one lot.** This is proved, with blends and topping up too.
- **Every proposed lot meets its stated limits.** This is proved for unblended lots and for topping
  up. A blended lot is checked on every run, and it's proved that none gets round that check.

The proofs are about what the program works out. Printing it, and reading the yarns' file, are only
tested. The rest of this section has the details. src/written.stet defines what the fleeces' file
means, and src/proofs/ has the longer proofs.

### Reading and counting
**Proved:**
- A file is read in pieces, and each of its lines is in exactly one piece, if the file doesn't change
  meanwhile.
- A line's widths are each read once, and in order. The first cell that isn't a width is refused,
  and a valid width never is.
- Unless a line is refused, each one that isn't blank or a heading gives exactly one fleece, with
  that line's name and weight. Its coarse count is a plain count of that line's widths above the
  limit, including dust and kemp. It counts as having wool just if one of them is from 5 to 90 µm.
- No line is accepted with cells after a carriage return, where other programs would start a row.
- Lines are graded in batches. When a batch is added to the results, all of its fleeces are kept, in
  order and with their names. If one of its lines was refused, adding it fails.

**Only tested:** that every batch is added, and in order; cutting a pipe into batches; reading the
text of a name or a weight, and accepting a valid line; refusing a repeated name; the line numbers
in messages; and reading the yarns' file.

### Splits
These proofs are about when a split is allowed. None says that two real coats get a split, or that
its figures are close to the truth.

**Proved:**
- A fleece's coats are judged from its own wool and its number of kemp fibers, and adding dust
  changes neither.
- The verdict of a rehearsal (see "How it works") goes to the fleece that it was worked out for.
- For the same fitted curves, more kemp never gives a larger share of undercoat.
- A sample of fewer than 100 wool fibers is never split.
- A split's figures come from two curves that each have at least 20 fibers and 2% of those fitted,
  and whose means are at least two typical spreads apart.
- The wool thins out between those curves, by exact counts in three bands of widths. That's either a
  hollow, which may be just a sag in a slope, or a valley: a band between the means with clearly
  fewer fibers than an equally wide one at each mean.
- For a split, two curves beat one by at least 10 on the score that NOTES.md names, or by over 14 if
  the score comes from the rehearsal.
- No wool fiber is lost when the widths are gathered for the fit. Strays, which are far wider than
  the rest, and specks are left out after that.
- A split's two shares add up to 100%.

**Checked on every split:** once its figures are rounded, each share is still at least 2% and the
undercoat is at least 12.0 µm finer. If not, there's no split. It's proved that no split gets round
that check.

**Only tested:**
- The fit, against a plain fiber-by-fiber version and against samples from known curves.
- How the rules above get their figures: the score, the step that the widths were rounded to, where
  the bands lie, which widths are strays or specks, and the rounding.
- That a valley isn't one that rounding made, and that specks hardly change a split.
- How much kemp lowers a share, and that it changes nothing else.
- That a rehearsal gives the real fit's answer, and isn't affected by other fleeces' rehearsals. In
  400,000 searches for borderline made-up samples, it never made, lost or changed a split. In 12 it
  gave another reason for no split than the real fit did.
- That a sample with two coats is split, and one without isn't. That's a statistical judgment, and
  it has been tried on made-up samples of many shapes, but not on real wool. "Samples that can still
  be misjudged" lists the known failures.

### Lots
**Proved,** for fleeces and yarns once they've been read:
- Every fleece is in exactly one place: in one lot, or left over.
- Every lot's weight is within its yarn's limits. Every fleece in it meets the limits on the mean,
  the coarse share and the share of undercoat.
- No lot holds a fleece with no wool.
- No yarn gets more lots than it wants.
- The blend figures that are worked out for a lot are its own fleeces' printed figures, averaged by
  weight, with halves rounded up. A lot has a blended share of undercoat only if all of its fleeces
  have a split, and then it always does.
- The search for an unblended yarn's lots can't crash. While the yarn wants more, it only stops if
  the fleeces that it still has can't make a lot. Another grouping might have made more lots.

**Checked on every blended lot:** it meets the limits on its weight and on its blend, and its yarn
wants it. If not, the program crashes before anything is printed. It's proved that no lot gets round
that check, and that the check is exact. So the first four rules above hold for blended yarns too.

**Only tested:** that the search is given every free fleece that suits the yarn, which fleeces it
prefers, and how many lots it makes and how quickly. For a blended yarn, that includes that its lots
pass the check, that it never stops too soon, and that it gets no fewer lots than an unblended one.
That a yarn that wants no lots changes no other yarn's is only tested too.

### Topping up
**Proved:**
- No fleece leaves a lot, and every yarn keeps just the lots that it had.
- Every fleece is still in exactly one place.
- Every lot still meets the limits on its weight, on each fleece and on its blend, and holds no
  fleece with no wool.

**Only tested,** against a plain version: that a fleece joins a lot whenever one can take it, that
it's the lowest-numbered one, and that a lot's fleeces are in the file's order. The speed is only
tested too.

### The report
Printing is **only tested,** against a plain version. So are the exit codes, including those for
lost output and for a file that shrinks while it's read. test/season.py checks a whole report
against five million widths, and test/blends.py works out each blend again from the printed report.

## How it works
A fleece's wool is gathered into narrow bins (src/sample.stet), leaving out strays (src/strays.stet)
and specks (src/specks.stet). The fit (src/mixture.stet) repeatedly accumulates both curves'
weighted moments with SIMD (src/moments.stet). src/coats.stet decides whether the sample supports
it, by the tests in NOTES.md. One of those is that the wool thins out between the coats, in a wide
hollow (src/hollow.stet) or a narrow valley (src/valley.stet).

That fit defines the answers, but most fleeces don't need it. The same rounds are first rehearsed in
cheaper arithmetic, sixteen fits at a time (src/rehearsal.stet). If every fit within a margin of the
rehearsal's would print the same, that's the answer (src/forecast.stet). Otherwise the real fit
runs, as it does if the rehearsal passed a point of balance, where rounding could have tipped it.

src/lots.stet serves the yarns in order, and src/limits.stet defines what their limits mean.
- For an unblended yarn, src/filling.stet fills the lots with a search (src/packing.stet). If
  there's under 50 g of leeway, or once the search turns out slow, src/matching.stet lines up the
  fleeces that go together, so that the search is quick.
- For a blended yarn, src/blending.stet proposes the lots, mostly by swapping fleeces
  (src/swapping.stet), and src/vetting.stet checks each one.
- src/topping_up.stet adds leftover fleeces to the lots that src/headroom.stet finds for them. That
  search and the swapping both get the limits from src/amounts.stet.

## Speed
To time 100,000 fleeces, a 2.2 GB file, graded and sorted into lots for five yarns:

    python3 samples/make_large_clip.py 100000 5000 > tmp/large.csv
    time tmp/fleece-grader tmp/large.csv --yarns samples/five_yarns.csv > tmp/report.txt

On four cores with AVX-512, and with the file in the system's cache, that takes about 0.55 seconds
and 20 MB of memory. With only AVX2 it takes about 0.9 seconds. A pipe is slower than a file, since
the cores have to take turns to read it.

With 100,000 fleeces weighed to the gram, lots of exactly 5 kg take about 0.2 seconds, and lots of
exactly 100 kg under 2. Lots from 5 or 6 kg up to any `max_kg` take about a second at most. Above
100 kg the search works alone, and an exact weight can take minutes, if only a few of the fleeces
can make up its last grams.

Blending adds about a second and a half for those 100,000 fleeces and five yarns
(samples/five_blends.csv), and about the same where no blend is possible. A blended yarn may also
have to find out what an unblended one would get, so the slow weights above can be as slow for it.

Topping up adds too little to measure to either of those runs. It added about half a second where
50,000 leftover fleeces each had to be compared with 50,000 lots.

Hundreds of yarns are slow. With 100,000 fleeces, 200 yarns that each wanted 20 lots took 13
seconds, and blended ones can take over a minute.
