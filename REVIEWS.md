# Reviews

## 2027-01-08, at d0fa4e8

### What was tried
- 162 random small maps with dated, safe and free corridors, replayed from `follow` by a separate
  program: about 25,000 futures. Its books, mates, walks, pairless years, noise, ranks and beaten
  plans all agreed with `ledger`, `rank` and `protect`. No future differed before a corridor's year.
- Wrong and extreme years, seeds and distances; odd and Cyrillic names; grids cut short, doubled,
  shifted, linked, or with CR LF, a BOM or other no-data marks; and a full disk. All were handled.
- Country-sized maps, cells from 30 m to 5 km, and the gaps that README.md and NOTES.md name.

### Bugs
**1. A female can breed with a male who's out of reach, or fail to with one who's within it.**

Input: an open grid, with habitat 1 and prey 1. Range A is its north-west cell, with one female, and
range B its south-east cell, with one male. There are no corridors, every rate is 1, and
`territory.prey` is one cell's prey. Run `follow STUDY --years 1`.

| Cell size | Columns × rows | `mate_reach_km` | Shortest walk | Right answer | What it did |
|-|-|-|-|-|-|
| 30 m | 596 × 596 | 25, the default | 25,244 m | no cub | a cub is born |
| 100 m | 178 × 178 | 25, the default | 25,032 m | no cub | a cub is born |
| 250 m | 84 × 42 | 25, the default | 24,996 m | a cub | none, and A is always pairless |
| 2,500 m | 8 × 8 | 24.75 | 24,749 m | a cub | none, and A is always pairless |

SPEC.md lets a female breed only within reach of a male, and NOTES.md allows a millionth either way.
In the first two rows, even the straight line is over 25 km. The error was 1% at most, so it only
matters for mates near the limit.

**2. With many dated corridors, `protect` takes minutes where it took seconds.**

Input: 900 × 450 cells of 1 km, with prey 1.2 and no barriers. Nine ranges of 60 × 400 cells lie
40 km apart, each with 15 females and 15 males. Four passes, 10 cells wide, cross each gap, and the
32 passes have the years 1 to 32. Habitat is 0.8 in ranges and passes, and 0.02 elsewhere. The rates
are, in README.md's order, 0.7, 2, 0.75, 0.7 and 0.86. Run `protect STUDY --budget 1 --futures 8`.

Right answer: README.md says that a plan takes about as long as a closure in `rank`, which is 0.9 s
here, plus a tenth of a second for each year. That's about 2 minutes for the 33 plans.

What it did: it took 7½ minutes and 1.6 GB on four cores, or 14 s a plan. With every year set to 1,
it took 15 s and 170 MB. The extra time is the same however many futures are run. For scale, 1,000
futures take 1 s a plan with these dwindling ranges, and 26 s with 100 of each sex in each.

### For the owner to decide
These are as README.md or NOTES.md describes them, but each could mislead a user.

- **A wanderer can finish crossing a corridor that has closed, or be trapped in it.** With a pass one
  cell long that's lost in year 3, a cat arrived on the far side after that in 54 of 100 futures.
  In a pass five cells long, one stood in the same cell for 13 years and died of old age. This is
  the open question in NOTES.md.
- **A late loss looks nearly harmless, and only one after the run is marked.** On the example,
  Juniper Gap lost in year 45 is last, at +0.19. With `--years 100` it's second, at +12.57.
- **A corridor that's drawn a little wrong looks cheap to lose, with no warning.** A pass three cells
  wide had a harm of +38.60. Drawn one cell short, it had +0.66. Where habitat.asc had no data for
  its cells, it had 0.00.
- **A small change in prey can take a range's only territory, with no warning** if the range starts
  with no cats. With 1% less prey there, its pass went from +14.98 ±1.40, "loss harms", to
  −0.26 ±0.23, "loss helps". The report's only sign is a 0 under Territories.
- **A fence of 0.99 is far from a solid one.** A small range behind it was pairless for 16 years of
  50, against 44 behind a fence of 1, and 5 with none.

README.md also says that the noise test is a little generous just above 20 futures. In 456 clear
verdicts on 40 futures each, the exact test agreed every time.

## 2027-01-08, a second look, at 285ed48

The code hasn't changed since the review above, so its two bugs are still open.

### What was tried
- 268 random small studies without years. All four commands printed just what they did at ea986b3,
  before corridors had years. Running on one core, or shuffling and renumbering the corridors,
  changed no figure. Mirroring or turning the map changed no count of territories, and no warning.
- Noise. Mirrored passes were tied on six maps, at 200,000 futures each. Over 100 seeds on the
  example, the spread of each harm was within a fifth of what its noise implies. No two of 600 pairs
  of seed and future gave the same diary.
- The example in cells from 5 km down to 100 m, and with a wide margin round it, which gave much the
  same harms. Fences at three angles held cats back equally.
- Folders reached through links, dots and odd names; files replaced during a run; other encodings,
  repeated keys and extreme numbers in study.json; and grids with `dx` and `dy`, decimal commas or
  `-nan`. Each worked, or was refused with its file's name.
- A million futures took 0.8 GB, which agrees with README.md.

No wrong figure or crash was found.

### Bugs
**3. In small cells, ground with too little prey delays every command by minutes.**

Input: 2,000 × 2,000 cells of 100 m, all in one range with 5 females and 5 males. Habitat is 0.8,
there are no barriers or corridors, and the rates and limits are the example's. Prey is 1.2 in the
northern 600 rows, and 0 in the rest. Run `follow STUDY --years 1`.

Right answer: the diary, in seconds. With habitat 0.2 on the bare ground, the very same diary takes
5 s. With prey 1.2 everywhere, a diary takes 12 s. README.md advises small cells, and gives no
warning of this.

What it did: it took 164 s on four cores, and 155 s with prey 0.3 in place of 0. A country-sized map
in 250 m cells, with uneven prey of about 0.3, took 130 s, against 15 s with four times the prey.
In 1 km cells that map took only 6 s. test/poor_ground.py allows this pace, on a much smaller map.

### For the owner to decide
These follow the model in README.md and NOTES.md, but each could mislead a user, and none gets a
warning. Figures are for 1,000 futures unless it says otherwise.

- **In small cells, speckle in habitat.asc halves the harms.** Take the example in 100 m cells, and
  multiply each cell's habitat by a random 0.8 to 1.2, up to 1. Juniper Gap falls from +10.25 to
  +5.24, and Lone Peak empties in 53% of futures, not 33%. In 250 m cells it falls from +10.56 to
  +7.71, and in 5 km cells the same speckle makes no clear difference. So a finer map of real ground
  may make its passes look less important.
- **More room can make the same few cats look more endangered.** A lone square range that starts
  with 3 females and 3 males empties in 53% of futures with 9 territories, 67% with 21, and 85% with
  58. The first adults are scattered at random and never move, and a study can't say where they are.
  That matters for a large range that poaching has thinned.
- **Prey that's mapped as herds doubles a range's risk.** In the example in 1 km cells, put Lone
  Peak's prey in four cells of 210 animals, 5 to 10 km apart. It still has four territories, but
  each is one cell, and it empties in 68% of futures, not 33%.
- **"Resettled" can rise when a pass closes, which reads as a benefit.** On the example, closing
  Marmot Pass shows 9.5% → 13.2% for West Crags. That's a share of all futures. As a share of those
  in which it empties, it falls from 48% to 29%, which the report doesn't show.
- **A slantwise pass one cell wide, with no data on both sides, is shut from the start.** Its harm
  is 0.00, against +13.57 when it's drawn two cells wide. A GIS draws a line in just that way.
- **A fence counts once for each cell of its width,** so resampling to smaller cells strengthens it.
  Over 2,000 futures, a small range was pairless for 22 years with no fence, 28 behind one of 0.9,
  and 40 when that fence was two cells wide.
- **Leaving out inbreeding probably understates a pass's harm, as well as a range's risk.** Over 200
  futures of the example, 21% of Lone Peak's litters came from parent and child, or from siblings or
  half-siblings. With Juniper Gap closed it was 41%, and they all count as healthy pairs.
