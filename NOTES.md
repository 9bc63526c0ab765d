# Notes

## Open questions about the spec
None.

## Rules that must always hold
1. I'm never sent through a passage, or to a pickup, before I hold what it needs.
2. I never spend an item that I don't have: no count goes below zero.
3. I collect each pickup at most once.
4. A route is called fastest only if the search finished within its budget, and then no route is faster.
5. I can run the route as it's printed: each move begins where the last one ended, and it collects every objective and ends at the finish.
6. The target times add up, and charge each trick for the retries that my own record predicts.
7. My route is timed only if I could run it, by the same rules and times as a planned one. It's refused at the first line that's malformed or that I couldn't run, such as one that takes a trick that I left out.
8. The planned route is never slower than mine, whatever the budget.
9. A route that I give back on the same map is the same moves with the same targets. That goes for a saved route, and for a printed Move column with the same `--without`.
10. The planned route never takes a trick that I left out, whatever the budget.
11. `--save` never replaces a file that isn't a route.
12. Unless it says "or less", no route beats the planned one at a whole percentage between my record and the "wins from".

## Other rules that a user would notice
### The run
- A missed trick costs only time, and the same time whatever came before it. Items are spent once, on the try that lands. A miss that sends her back to a checkpoint has to be written as a longer `miss` time.
- A return to a checkpoint gives back nothing that she has spent. Until she has been in a checkpoint room, she can't return anywhere, not even to the start.
- `needs` and `spends` are both measured against what she holds beforehand, so `needs 3 bomb spends 1 bomb` takes three bombs and not four.
- A run with a finish may pass through it, before or after the objectives are done, so long as it ends there. Without a finish, her route is refused at any move after the last objective.
- A two-way passage from a room to itself counts as one way. `way 1` is accepted where there's only one.

### The report
- The budget counts steps and not time, so a map gives the same answer on every machine.
- If routes tie and hers isn't one of them, any may be printed, but it's always the same one for the same map, budget, `--route` and `--without`.
- A pass over the map costs as many steps whatever is left out, as it does with a trick that she has never landed. So a search may need a larger budget than it would with those lines deleted.
- How hard a trick is to learn doesn't count in its rank, and one that would save nothing isn't listed.
- If no route exists, no trick is ranked. The objectives that are out of reach are named, and so are the tricks that she has never landed, apart from any that she left out.
- Where a trick's search didn't finish, its shortcuts add up if she can take them all. If together they spend too much or skip a checkpoint that she returns to, only the best one that works by itself counts. Shortcuts never change the planned route.
- A route wins even by a millisecond, which may only come from how its retries are rounded. So one can win at a "wins from", and none at the next percentage.
- A trick counts as used by a route even if she never misses it.

### Input that's refused
- Only the first mistake is reported. The order is: `--save` naming the map that was read, by any name; the map; the names after `--without`; her route; and `--save` naming any other file that isn't a route.
- A map is refused with the line's number. Mistakes include spending an ability, repeating a clause or an item in a list, and naming more of an item than its `max`.
- A map needs a start, and an objective or a finish. A map of `-` is read from standard input.
- A map and a route have to be UTF-8, and their lines end with LF or CR LF. A CR by itself is only a space, so a comment runs on past it.
- So that times and counts can't overflow, a count is at most a billion, and a record has at most a million attempts. A map is refused if a route being tried passes 30 million years, and so is her route if it does.

### Saving
- `--save` doesn't keep the old file's comments. It saves before the report is printed, so the route is kept even if the report is lost.
- An empty file counts as a route, and one that isn't UTF-8 doesn't, even in a comment.
- The file is looked at again just before it's replaced. If it's no longer a route, it's left untouched, and the route counts as one that couldn't be saved.
