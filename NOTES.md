# Notes

## Rules that must always hold
1. Every range's count reconciles exactly with its births, deaths, arrivals and departures.
2. A female breeds only when she holds a territory within reach of an adult male. Mates are within
   reach just when the shortest walk between their cores meets the limit, to within a millionth.
3. Corridors whose effects can't be separated from trial noise are reported as tied, however few
   futures differ, and so are any two whose harms are both within noise. The same goes for plans and
   their savings, and neither of two such plans beats the other.
4. No two females, and no two males, ever hold the same territory.
5. No cat is ever alive in a closed corridor, or walks or mates through one or through a solid
   barrier. A corridor that's lost is closed from the start of its `lost_in_year`, and stays closed.
6. The same study and seed give the same report. A future depends on which corridors are lost, but
   never on their order, their costs or the command.
7. Until a corridor's year comes, a future in which it's lost is the same, cat for cat, as one in
   which it's kept. If no cat can reach it, closing it changes nothing at all.
8. Every plan within the budget is listed exactly once, and none that exceeds it.
9. Mirroring a map, or turning it by right angles, gives the same eight layouts, mirrored or turned.
10. Free cells take turns as a territory's core, richest first, and bare ground counts toward its
    area. If a core falls short, the nearest hundredth of the cells that it reached lose their turn.
    The territories are just those that growing a whole patch from each core in its turn would give,
    so no other shortcut may lose or move one.

## Other rules that a user would notice
**Cats**
- A season has deaths in closing corridors, then births, then other deaths, then cubs leaving, then
  walks. Older wanderers walk first.
- The first adults are 3 to 10 years old, and their territories are drawn anew for each future.
- There's no pregnancy: a female's mate has to be within reach in the spring that she gives birth.
  Her cubs live on if a corridor then closes between their parents.
- A litter is one cub plus a binomial draw of up to four more, each as likely female as male.
- An orphan under a year old dies. An older one sets out on its own at once.

**The map**
- A cell in both a range and a corridor belongs to the corridor, and no territory includes it.
- A territory's prey, habitat or area meets its limit if it's within a millionth of it.
- A partial barrier doesn't divide a territory, and poor habitat doesn't shorten a mate's reach.
- For walking, habitat below 0.01 counts as 0.01. The map's edge is a wall.

**Reports**
- A range's count includes its cubs and wanderers. A cat that crosses a range within one season is
  neither an arrival nor a departure there.
- A range is judged as each season ends, so it doesn't empty if its last resident is replaced within
  the season. Once it has emptied, it can't do so again until it's been resettled. One that starts
  with no cats hasn't emptied, but can be resettled.
- The changes to single ranges are tested for noise as a family of their own, apart from the
  ranking. So a range can change clearly while the corridor's whole harm is within noise.
- A corridor that costs 0 is still a choice: plans are listed both with it and without it.
- The diary numbers territories in the order that the future's layout made them, so a number may
  mean other ground in another future.
- "Lost later, if closed" writes a year without commas, as the ledger and the diary do.

**Refusals and warnings**
- A study's file can't be a link to one outside its folder.
- A study that names a range "between ranges" is refused, since the ledger uses that name.
- A cost or a `lost_in_year` is written in digits alone. A budget may also have a sign, as in
  `--budget +3`. For all three, 2.0 and 1e3 are refused.
- `--close` can't name one corridor twice, and any other option that's given twice is refused.
- Too many plans are refused as soon as study.json is read, so before any warning or mistake in the
  grids is reported.
- Warnings change neither standard output nor the exit code, and are printed even if the study is
  then refused for starting too many cats. They come in this order:
  1. Speckle, if cells are under 1,000 m by any amount, whatever the habitat.
  2. Each corridor that's drawn shut, even if it's safe or named by `--close`. The cells that a cat
     can enter are those with data for habitat and no solid barrier, whatever is round them.
  3. Large cells, for each range whose territories hold over a quarter more prey than they need, by
     more than a millionth. A range with no territories gets none.
