# Notes

## Open questions
- Does "no territory may be lost for speed" also end the older rule, below, that the nearest
  hundredth of a failed core's cells lose their turn? That can miss a territory which only just
  fits, and only from one of those cells. For now it stays, since uneven ground in small cells would
  take hours without it, and rule 12 covers every other shortcut.

## Rules that must always hold
1. Every range's count reconciles exactly with its births, deaths, arrivals and departures.
2. A female breeds only when she holds a territory within reach of an adult male. Mates are within
   reach just when the shortest walk between their cores meets the limit, to within a millionth.
3. Corridors whose effects can't be separated from trial noise are reported as tied, however few
   futures differ. So are such plans, and neither beats the other.
4. No two females, and no two males, ever hold the same territory.
5. No cat is ever alive in a closed corridor, or walks or mates through one or through a solid
   barrier. A corridor that's lost is closed from the start of its `lost_in_year`, and stays closed.
6. The same study and seed give the same report, and closing a corridor that no cat can reach
   changes nothing.
7. Mirroring a map, or turning it by right angles, gives the same eight layouts, mirrored or turned.
8. Every plan within the budget is listed exactly once, and none that exceeds it.
9. For one study and seed, a future depends on which corridors are closed, but never on their order,
   their costs or the command.
10. Until a corridor's year comes, a future with it closed is the same, cat for cat, as with it open.
11. A study that gives no year above 1 gets exactly the answers that it got before corridors had
    years, except where measuring walks to within a millionth changes them. The example's
    don't change.
12. The territories are just those that growing a whole patch from each core in its turn would give.
    Ruling a core out more quickly never loses or moves one.

## Other rules that a user would notice
- A season has deaths in closing corridors, then births, then other deaths, then cubs leaving, then
  walks. Older wanderers walk first.
- There's no pregnancy: a female's mate has to be within reach in the spring that she gives birth.
- A litter is one cub plus a binomial draw of up to four more, each as likely female as male.
- An orphan under a year old dies. An older one sets out on its own at once.
- The first adults are 3 to 10 years old, in territories drawn at random for each future.
- A range's count includes its cubs and wanderers. A cat that crosses a range within one season is
  neither an arrival nor a departure there.
- A study that names a range "between ranges" is refused, since the ledger uses that name.
- A range is judged as each season ends, so it doesn't empty if its last resident is replaced within
  the season. Once it has emptied, it can't do so again until it's been resettled.
- A range that starts with no cats hasn't emptied, but can be resettled.
- A cell in both a range and a corridor belongs to the corridor, and no territory includes it.
- Free cells take turns as a territory's core, richest first, and bare ground counts toward its
  area. If one falls short, the nearest hundredth of the cells that it reached lose their turn.
- The diary numbers territories in the order that the future's layout made them, so a number may
  mean other ground in another future.
- A territory's prey, habitat or area meets its limit if it's within a millionth of it.
- A range whose territories hold a quarter more prey than they need, to within a millionth, gets no
  warning of large cells. Nor does one with no territories.
- Those warnings are printed even if the study is then refused for starting too many cats, since
  large cells may be the reason. So are the warnings of speckle and of corridors that are drawn shut,
  which come before them.
- Cells get the warning of speckle if they're under 1,000 m by any amount, whatever the habitat.
- A corridor that's drawn shut gets its warning even if it's safe, or named by `--close`. The cells
  that a cat can enter are those with data for habitat and no solid barrier, whatever is round them.
- No warning changes standard output or the exit code.
- A partial barrier applies at each of its cells that a cat enters. It doesn't divide a territory.
- Poor habitat doesn't shorten a mate's reach.
- For walking, habitat below 0.01 counts as 0.01. The map's edge is a wall.
- Two corridors whose harms are both within noise are always tied. So are two plans whose savings
  are, and neither beats the other.
- A study's file can't be a link to one outside its folder.
- `--close` may be given several times, but not twice for one corridor. Any other option that's
  given twice is refused.
- The changes to single ranges are tested for noise as a family of their own, apart from the
  ranking. So a range can change clearly while the corridor's whole harm is within noise.
- A cost, a budget or a `lost_in_year` is written in digits alone, so 2.0 and 1e3 are refused.
- "Lost later, if closed" writes a year without commas, as the ledger and the diary do.
- Cubs that were born before a corridor closed live on, even if it parts their parents.
- A corridor that costs 0 is still a choice: plans are listed both with it and without it.
- Too many plans are refused as soon as study.json is read, so before any warning or mistake in the
  grids is reported.
