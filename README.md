# Snow Leopard Range Futures

This command helps researchers argue for protecting particular passes, or **corridors**, between
mountain ranges. You give it a **study**, which is a set of maps with uncertain rates of birth and
survival. It follows simulated snow leopards through many possible **futures**, and ranks the
corridors whose loss would most endanger small populations. It can also say which of them a budget
should protect. Read [Limits](#limits) before you rely on a figure.

## Ranking the corridors
Build the program, and run it on the example, whose map and rates are invented:

    stet build -o tmp/leopards
    tmp/leopards rank examples/five-ranges

In about 5 seconds, that plays 1,000 futures of 50 years with every corridor open, and the same
futures with each one closed. The report includes this table:

    Rank      Corridor          Harm  Noise  Effect
    1         Juniper Gap     +11.62  ±1.79  loss harms
    2         Marmot Pass      +8.34  ±1.50  loss harms
    3 (tied)  Eagle Pass       +1.65  ±0.95  loss harms
    3 (tied)  Shepherd's Col   +1.59  ±0.85  loss harms
    5         Ibex Saddle      +0.45  ±0.84  within noise

- A range is **pairless** whenever no female there can breed.
- A corridor's **harm** is the mean number of pairless years that closing it adds, summed over the
  ranges. Large ranges seldom lose their last pair, so the small ones decide it.
- **Noise** is the largest harm that chance could plausibly give. A harm is clear only if it's
  larger than its noise, which more futures will shrink.
- A corridor ranks above another only if their difference is clear too. Otherwise they're **tied**,
  along with any that lie between them.

The other tables say how each range fares, and what each closure changes. A range **empties** when
no cat holds a territory there, and is **resettled** when it next has a female who can breed.

`rank` takes `--futures`, `--years`, `--seed` and `--json`. To look inside one future, print each
season's counts as CSV, the diary of all its cats, or the life of one:

    tmp/leopards ledger examples/five-ranges --future 7 --close "Juniper Gap"
    tmp/leopards follow examples/five-ranges --years 3
    tmp/leopards follow examples/five-ranges 104

Give `--close` once for each corridor that you want closed, even one that the study marks as safe.
Every command exits with 1 if the study is wrong or unreadable, and with 2 if the command line is
wrong.

## Choosing what a budget protects
`rank` closes one corridor at a time, so passes that stand in for each other look cheap to lose.
`protect` takes the same options and a budget, and plays the same futures under every **plan**. A
study can mark a corridor as **safe**, which keeps it open at no cost. A plan is a set of the other
corridors whose costs fit the budget. Those stay open too, and all the rest are lost.

    tmp/leopards protect examples/five-ranges --budget 2

The example's corridors cost 1 each, which gives 16 plans:

    Rank       Protect                       Cost   Saved  Noise  Effect        Beaten
    1          Juniper Gap + Marmot Pass        2  +19.32  ±3.22  helps         no
    2 (tied)   Juniper Gap + Shepherd's Col     2  +16.58  ±2.79  helps         yes
    2 (tied)   Eagle Pass + Juniper Gap         2  +16.11  ±2.83  helps         yes
    …
    15 (tied)  Ibex Saddle                      1   +0.90  ±1.51  within noise  yes
    15 (tied)  (nothing)                        0    0.00  ±0.00  within noise  yes

    Keeping every corridor open saves +27.99 ±4.19.
    In every unbeaten plan: Juniper Gap, Marmot Pass

What a plan has **saved** is the empty plan's mean pairless years less its own, over all ranges.
Plans are ranked and tied as corridors are, with the empty plan as the baseline. Equal ones are
listed by lower cost, then fewer corridors, then the study's earliest corridor. A plan is **beaten**
if another clearly saves more, even where a chain of ties gives them one rank.

A last table shows the ranges that each unbeaten plan clearly changes. To look inside a plan, give
`ledger` or `follow` a `--close` for each corridor that it loses.

`protect --json` gives every figure. Each `saved_years…` has a `mean` and its `noise`, and is clear
if the mean is further from 0 than that.

| Key | Meaning |
|-|-|
| `settings`, `budget` | the run's `futures`, `years` and `seed`, and its budget |
| `safe`, `in_every_unbeaten_plan` | the names of those corridors |
| `lost_later` | if any corridors that aren't safe have a year above 1, each one's `corridor` and `year` |
| `saved_years_with_all_open` | what keeping every corridor open saves |
| `plans` | in the table's order, each one's `corridors`, `cost`, `rank`, `is_tied`, `is_beaten`, `saved_years` and `ranges` |
| a plan's `ranges` | every range's `name`, `saved_years` and `summary` |
| a range's `summary` | its `mean_pairless_years`, and its totals over all futures: `futures_emptied`, `emptyings`, `futures_resettled`, `resettlements`, `futures_ending_pairless` and `account` |
| a summary's `account` | its cats: `opening`, `births`, `deaths`, `arrivals`, `departures` and `closing` |

## Writing a study
A study is a folder like [examples/five-ranges](examples/five-ranges). Its five ESRI ASCII grids,
which QGIS and ArcGIS export, must cover the same cells, in a projection measured in metres. Use
cells that are much smaller than a territory, but not under 1 km.

| File | Each cell holds | No data means |
|-|-|-|
| habitat.asc | its suitability, from 0 to 1 | no cat can enter |
| prey.asc | prey animals per km² | 0 |
| barriers.asc | the chance that it turns a cat back, from 0 to 1 | 0 |
| ranges.asc | the id of its range, or 0 | 0 |
| corridors.asc | the id of its corridor, or 0 | 0 |

If a grid's `NODATA_value` is `nan`, with either sign and in any case, every such spelling in its
cells means no data. Under any other mark, they're refused.

The file study.json has the rest:

| Key | Meaning | Default |
|-|-|-|
| `ranges` | each one's `id`, `name`, and the adult `females` and `males` that it starts with | |
| `corridors` | each one's `id` and `name` | |
| a corridor's `cost` | for `protect`, what it takes from the budget: like that, a whole number from 0 to 1,000,000,000 | 1 |
| a corridor's `safe` | for `protect`, `true` if it stays open under every plan, at no cost | `false` |
| a corridor's `lost_in_year` | the year at whose start it closes, wherever it's closed: a whole number from 1 to 1,000,000,000 | 1 |
| `rates.birth` | the yearly chance of a litter, for a female who can breed and has no cubs | |
| `rates.litter_size` | the mean litter, from 1 to 5 | |
| `rates.cub_survival`, `wanderer_survival`, `resident_survival` | the yearly survival of cats with their mother, without a territory, and with one | |
| `territory.prey` | the prey animals that a territory needs | 200 |
| `territory.min_habitat` | the poorest habitat that it may include | 0.3 |
| `territory.max_km2` | its largest area | 500 |
| `movement.female_walk_km`, `male_walk_km` | how far a wanderer walks in a season | 60, 120 |
| `movement.straight_km` | the mean distance before it picks a new heading | 20 |
| `movement.mate_reach_km` | the longest walk between the cores of mates' territories | 25 |

Each rate is `{"low": …, "high": …}`, and each future draws its own value evenly between the two.

### Corridors that are lost later
A mine road may be twenty years off, so a corridor can have a date, in the ledger's years:

    {"id": 3, "name": "Juniper Gap", "lost_in_year": 30}

Wherever it's lost, by `rank`, by a plan or by `--close`, it closes at the start of its own year,
and stays closed. Until then the future is the same as with it open, including when ranges are
judged at the end of the winter before. A wanderer that's inside it as it closes dies there, before
that spring's births. The ledger books a death between ranges, and the diary gives the cause.

`rank` and `protect` name the corridors whose year is above 1, in the study's order, though
`protect` leaves out safe ones. In JSON the list is `lost_later`. If it's empty, it's left out.

    Lost later, if closed: Ibex Saddle in year 60 (after the run), Juniper Gap in year 30

### Warnings
Every command warns on standard error, and then carries on, if it finds any of these:
- The cells are under 1 km, where speckle in habitat can understate harms.
- A corridor is drawn shut, so that it looks free to lose. That is, a cat can enter none of its
  cells, or can't walk between all those that it can enter without leaving the corridor. Partial
  barriers don't count. A slantwise pass one cell wide is shut if it has no data or solid barriers
  on both sides, so draw it two cells wide.
- A range's territories, in any of the eight layouts below, hold on average over a quarter more prey
  than they need. A cell is never split, so that's a sign of cells that are too large.

## The model
Each range is divided into **territories**, which grow from its richest cells, the **cores**, until
they hold enough prey. One female and one male can hold each. She breeds only if an adult male holds
a territory within reach of hers.

Cubs are born in spring, leave their mother after seven seasons, breed from three years and die by
fifteen. A **wanderer** walks until it enters a territory that's vacant for its sex, and keeps that
for life. It steps onto poorer habitat with a chance equal to the ratio of the two suitabilities,
and otherwise veers aside. It can't enter a closed corridor.

No input says where territories really lie. Equally rich or equally near cells can take their turns
in eight orders, which give eight **layouts**. Futures 1 to 4 go by rows, from the north-west,
south-east, north-east and south-west. Futures 5 to 8 go by columns from the same corners, and
future 9 begins again, so all count equally if `--futures` is a multiple of 8. A future keeps its
layout whatever the seed, the closure or the command. The report gives the fewest territories that
a range has in any of the eight, and a study that starts more of one sex there is refused.

Noise comes from a paired sign-flip test at 5%, with Bonferroni's correction. The test is exact when
20 or fewer futures differ, and takes its normal form when more do. `protect` divides the 5% by the
number of pairs of plans, so more plans need more futures. For single ranges, it divides by the
number of ranges times the number of plans that aren't empty.

## Limits
**What the model assumes**
- The defaults and the cats' ages are rough guesses, so replace the defaults with field data.
- Inbreeding, harsh years and changes in prey aren't modelled, so the risk to small ranges is
  probably understated. Leaving out inbreeding probably understates harms too.
- The first adults are scattered at random, so more room can look worse. Three pairs died out in 58%
  of futures with 10 territories, and in 88% with 60.
- A corridor that's neither safe nor protected is lost for certain in its year, or at once if it has
  none, and a protected one is kept for good. So a plan saves less than is shown if its corridors
  would in fact have lasted longer without it.
- A real cat might well get out of a closing corridor, so its death slightly overstates the harm.

**Reading the figures**
- Noise doesn't measure errors in your inputs. A small change in prey can redraw a small range's
  territories, and 1% less can take a range's only territory.
- The noise test is a little generous when just over 20 futures differ. If 21 differ equally and 15
  agree, a lone corridor gets "loss harms", which chance does about one time in 13.
- Harm and Saved count no years after the run, so choose `--years` to reach well past the losses
  that you're comparing. Losing Juniper Gap in year 30 takes its harm from +11.62 to +2.28, and a
  corridor that's lost after the run has no harm at all.
- Resettled is a share of all futures, and not of those in which the range empties, so it can rise
  when a pass closes.

**Drawing the maps**
- Cats may walk round a closed corridor, so draw it across the whole pass. A pass that's drawn
  short, or blocked only at its end, gets no warning, so check its ends yourself.
- A partial barrier counts once for each cell of its width. It doesn't keep mates apart: a fence
  that turns back 99% of cats stops no litter, and only a solid one, of 1, does.
- In cells under 1 km, speckle in habitat can shorten walks and understate harms, since a cat may
  veer at each slightly poorer cell. With the example in 250 m cells, ±20% speckle took about 30%
  off Juniper Gap's harm, and averaging into 1 km cells brought it back. Under 1 km, that advice
  outranks the other warning's "try smaller cells".
- Prey that's mapped as herds makes tiny territories. In the example, it about doubled how often
  Lone Peak empties.
- When a core can't gather enough prey, the nearest hundredth of the cells that it reached lose
  their turn to be one. That can save hours, but it can miss a territory which only just fits.

**Time and memory,** on four cores
- `rank` takes about 3½ minutes and 170 MB on a map the size of Kyrgyzstan, in 1 km cells with eight
  corridors. Every future is kept until the end, which for the example is about 1 GB a million.
- Without dates, a plan takes about as long as one closure does in `rank`, so the example's 16 take
  about 17 seconds. More than 256 plans are refused, with exit 2, so lower the budget or mark more
  corridors as safe.
- Many different dates make `protect` slow, since each plan needs a copy of the map for each year in
  which it loses a corridor. On a country map, a copy is about 40 MB. There, with 32 corridors in 32
  different years, `protect --budget 1 --futures 8` took 381 seconds and 1.5 GB, against 11 seconds
  and 190 MB with no years.
- Ground is slow to divide if it has too little prey on the whole, but is dotted with cells above
  the density that a territory needs, which by default is 0.4 per km². A range 200 km square in
  100 m cells, with 70% of it speckled from 0 to 0.6, delays every command by about 2 minutes. With
  an even 0 or 0.3 there, it takes 8 seconds, and a whole country of such speckle in 1 km cells
  takes about 15.

## What's proved, and what's tested
`stet prove` checks the proofs, and `stet test --scripts` runs the tests. The statements below are
proved for every run that finishes, except where they say that something is only tested. It isn't
proved that no run crashes.

**The books**
- In every season, each range's books reconcile, match the cats that are in it, and open with the
  count that the last season closed with. Counting the land between ranges, there are as many
  arrivals as departures. Looking up which range a cat's cell is in, and booking each change under
  the right heading, are only tested.
- Each range's totals in `rank`'s report reconcile, with all corridors open and with each one
  closed, and so do those in `protect`'s under every plan. That they add up the right futures is
  only tested.

**Breeding and territories**
- A cub is born only to an adult female with a territory, when an adult male holds one that's listed
  as within reach of it. Measuring that reach, round barriers and closed corridors, is only tested:
  to within a millionth, in cells from 1 m to 1,000 km.
- Every such female is found, once. A range is pairless just when none lives there, and vacant just
  when no cat there holds a territory. Counting pairless years, emptyings and resettlements from
  that is only tested.
- No two females, and no two males, hold the same territory. That rests on a check each time a cat
  claims one, which would stop the run.
- Futures are given the eight layouts in turn, whatever the seed or the closure, and keep theirs
  from season to season. A study is accepted only if every layout has room for its first adults.
  That cats settle by their future's layout, that a mirrored or turned map has the same eight, and
  the number of territories that's reported are only tested.

**Ranks and ties**, for corridors and for plans
- If the noise test, with its correction, doesn't separate two of them, the report gives them the
  same rank and marks both as tied.
- When 20 or fewer futures differ, the test's noise is the exact one: the smallest size of total
  that at most 5% of the ways of signing their differences exceed, after the correction. Its normal
  form is only tested.
- The ranking lists each one once, by its mean harm or saving, largest first. If two differ in five
  futures or fewer, the larger never outranks the other. A new rank begins wherever all those above
  are separated from all those below.
- The steps on either side of the ranking are only tested: working out each future's harm or saving,
  and that the report keeps the ranking's order and figures, and adds no ties. So are the changes to
  single ranges.

**Plans**
- Every plan within the budget is reported exactly once, with its cost, and none that exceeds it.
  Listing them is refused just when there are more than 256.
- A plan's lost corridors are just those that are neither safe nor its own.
- A plan is marked as beaten only if the noise test separates it from one that's listed above it.
  That the report marks every such plan is only tested, and so are the order of equal plans and the
  two lines below the table.

**Barriers**
- Each season has a map on which the lost corridors whose years have come are walled off, and no
  others. It's only tested that each closure, plan or `--close` is played with its own lost
  corridors, that cats walk and mate by their season's map, and that ranges are judged by it.
- No walk leads out of an area that solid barriers, the closed corridors and the map's edges wall
  in, even where a wall only meets at its corners. That cats move in no other way is only tested.
- No cat is alive in a closed corridor, or on any other solid barrier of its season's map, as the
  season's walks begin or as it ends. It's only tested that just the wanderers inside a corridor die
  of its closing, and that they do so before the births.

The compiler also checks that `rank`'s and `protect`'s figures use no clock, and no randomness but
the seed's.

**Everything else is only tested.** That includes reading a study, dividing it into territories, the
three warnings, the rates, litters, ages and lengths of walks, the example's figures, and printing
the text, JSON, ledger and diary. Tests also check that closing a corridor which no cat can reach
changes nothing, that a future doesn't depend on the corridors' order, their costs or the command,
and that it's the same, cat for cat, until a corridor's year.

src/audit.tests replays futures on generated maps with its own books and distances, and checks both
what happened and what had to. src/forecast.tests, src/protection.tests and src/territories.tests
work out the reports, the territories and the walks between them again, the plain way. The tests in
src/commands run whole commands, with a file for each subject, and the scripts in test/ run the
built program on large studies.
