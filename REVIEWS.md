# Reviews

## 2027-01-08, at d0fa4e8

### What was tried
- 162 random small maps with dated, safe and free corridors, replayed from `follow` by a separate
  program: about 25,000 futures. Its books, mates, walks, pairless years, noise, ranks and beaten
  plans all agreed with `ledger`, `rank` and `protect`. No future differed before a corridor's year.
- Wrong and extreme years, seeds and distances; odd and Cyrillic names; grids cut short, doubled,
  shifted, linked, or with CR LF, a BOM or other no-data marks; and a full disk. All were handled.
- Country-sized maps, cells from 30 m to 5 km, and the gaps that README.md and NOTES.md name.

### Bugs
**1. A female can breed with a male who's out of reach, or fail to with one who's within it.**

Input: an open grid, with habitat 1 and prey 1. Range A is its north-west cell, with one female, and
range B its south-east cell, with one male. There are no corridors, every rate is 1, and
`territory.prey` is one cell's prey. Run `follow STUDY --years 1`.

| Cell size | Columns × rows | `mate_reach_km` | Shortest walk | Right answer | What it did |
|-|-|-|-|-|-|
| 30 m | 596 × 596 | 25, the default | 25,244 m | no cub | a cub is born |
| 100 m | 178 × 178 | 25, the default | 25,032 m | no cub | a cub is born |
| 250 m | 84 × 42 | 25, the default | 24,996 m | a cub | none, and A is always pairless |
| 2,500 m | 8 × 8 | 24.75 | 24,749 m | a cub | none, and A is always pairless |

SPEC.md lets a female breed only within reach of a male, and NOTES.md allows a millionth either way.
In the first two rows, even the straight line is over 25 km. The error was 1% at most, so it only
matters for mates near the limit.

**2. With many dated corridors, `protect` takes minutes where it took seconds.**

Input: 900 × 450 cells of 1 km, with prey 1.2 and no barriers. Nine ranges of 60 × 400 cells lie
40 km apart, each with 15 females and 15 males. Four passes, 10 cells wide, cross each gap, and the
32 passes have the years 1 to 32. Habitat is 0.8 in ranges and passes, and 0.02 elsewhere. The rates
are, in README.md's order, 0.7, 2, 0.75, 0.7 and 0.86. Run `protect STUDY --budget 1 --futures 8`.

Right answer: README.md says that a plan takes about as long as a closure in `rank`, which is 0.9 s
here, plus a tenth of a second for each year. That's about 2 minutes for the 33 plans.

What it did: it took 7½ minutes and 1.6 GB on four cores, or 14 s a plan. With every year set to 1,
it took 15 s and 170 MB. The extra time is the same however many futures are run. For scale, 1,000
futures take 1 s a plan with these dwindling ranges, and 26 s with 100 of each sex in each.

### For the owner to decide
These are as README.md or NOTES.md describes them, but each could mislead a user.

- **A wanderer can finish crossing a corridor that has closed, or be trapped in it.** With a pass one
  cell long that's lost in year 3, a cat arrived on the far side after that in 54 of 100 futures.
  In a pass five cells long, one stood in the same cell for 13 years and died of old age. This is
  the open question in NOTES.md.
- **A late loss looks nearly harmless, and only one after the run is marked.** On the example,
  Juniper Gap lost in year 45 is last, at +0.19. With `--years 100` it's second, at +12.57.
- **A corridor that's drawn a little wrong looks cheap to lose, with no warning.** A pass three cells
  wide had a harm of +38.60. Drawn one cell short, it had +0.66. Where habitat.asc had no data for
  its cells, it had 0.00.
- **A small change in prey can take a range's only territory, with no warning** if the range starts
  with no cats. With 1% less prey there, its pass went from +14.98 ±1.40, "loss harms", to
  −0.26 ±0.23, "loss helps". The report's only sign is a 0 under Territories.
- **A fence of 0.99 is far from a solid one.** A small range behind it was pairless for 16 years of
  50, against 44 behind a fence of 1, and 5 with none.

README.md also says that the noise test is a little generous just above 20 futures. In 456 clear
verdicts on 40 futures each, the exact test agreed every time.
