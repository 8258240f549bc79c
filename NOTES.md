# Notes

## Rules that must always hold
1. Every range's count reconciles exactly with its births, deaths, arrivals and departures.
2. A female breeds only when she holds a territory within reach of an adult male.
3. Corridors whose effects can't be separated from trial noise are reported as tied.
4. No two females, and no two males, ever hold the same territory.
5. No cat walks or mates through a solid barrier or a closed corridor.
6. The same study and seed give the same report, and closing a corridor that no cat can reach
   changes nothing.
