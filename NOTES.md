# Notes

## Open questions about the spec
None.

## Rules that must always hold
1. I'm never sent through a passage, or to a pickup, before I hold what it needs.
2. I never spend an item that I don't have: no count goes below zero.
3. I collect each pickup at most once.
4. A route is called fastest only if the search finished within its budget, and then no route is faster.
5. I can run the route as it's printed: each move begins where the last one ended, and it collects every objective and ends at the finish.
6. The target times add up, and charge each trick for the retries that my own record predicts.
7. My route is timed only if I could run it, by the same rules and times as a planned one.
8. The planned route is never slower than mine, whatever the budget.
9. A saved route, read back on the same map, is the same moves with the same targets.
10. The planned route never takes a trick that I left out, whatever the budget.
11. When I leave no trick out, there being a `--without` changes no answer.
12. `--save` never replaces a file that isn't a route.
13. A printed Move column, given back with the same map and `--without`, is the same moves with the same targets.
14. My route is refused at the first line that takes a trick that I left out.
15. Unless it says "or less", no route beats the planned one at a whole percentage between my record and the "wins from".

## Other rules that a user would notice
- A missed trick costs only time, and the same time whatever came before it. Items are spent once, on the try that lands. A miss that sends her back to a checkpoint has to be written as a longer `miss` time.
- A return to a checkpoint only moves her: pickups stay collected, and spent items stay spent.
- How hard a trick is to learn doesn't count in its rank. One that she has never landed, and hasn't left out, is ranked even if the route isn't known to be the fastest, with "about".
- Where a trick's search didn't finish, its shortcuts add up if she can take them all. If together they spend too much or skip a checkpoint that she returns to, only the best one that works by itself counts. Shortcuts never change the planned route.
- The budget counts steps and not time, so a map gives the same answer on every machine.
- Of two routes with the same expected time, hers is printed if she gave one of them. Otherwise either may be, but it's always the same one for the same map, budget, `--route` and `--without`.
- Entering a checkpoint room always replaces her checkpoint. Until she has been in one, she can't return anywhere, not even to the start.
- A run with a finish may pass through it before the objectives are done.
- `needs` and `spends` are both measured against what she holds beforehand, so `needs 3 bomb spends 1 bomb` takes three bombs and not four.
- A map is refused at its first mistake, with the line's number. That includes spending an ability, repeating a clause or an item in a list, and naming more of an item than its `max`.
- A line ends with LF or CR LF. A CR by itself is only a space, so a comment runs on past it.
- A map needs a start, and an objective or a finish. A map of `-` is read from standard input.
- So that times and counts can't overflow, a count is at most a billion, a record has at most a million attempts, and a map is refused if a route being tried passes 30 million years.
- A trick that would save nothing isn't listed. If no route exists, none is ranked, but the objectives that are out of reach and the tricks that she has never landed are named, apart from any that she left out.
- Her route is refused at the first line that's malformed or that she couldn't run, and lines are counted as in a map. On a map with no finish, that includes any move after the last objective. On a map with one, she may go on, so long as she ends there.
- The map is read first, then the names after `--without`, and then her route, and only the first mistake is reported. Her route is refused if it isn't UTF-8, or passes 30 million years.
- `go to ROOM` doesn't look ahead: it takes the quickest passage that she can use just then, even if that spends an item that she needs later. `way 1` is accepted where there's only one passage.
- A passage with a trick that's left out is one that she can't use, so `go to ROOM` passes over it. `way N` still counts it, so a saved route means the same moves with or without `--without`.
- A pass over the map costs as many steps whatever is left out, as it does with a trick that she has never landed. So a search may need a larger budget than it would with those lines deleted.
- A two-way passage from a room to itself counts as one way.
- A route wins even by a millisecond, which may only come from how its retries are rounded. So one can win at a "wins from", and none at the next percentage.
- A trick counts as used by a route even if she never misses it.
- `--save` replaces the whole file, comments and all. It does so before the report is printed, so the route is kept even if the report is lost.
- An empty file counts as a route, and one that isn't UTF-8 doesn't, even in a comment. A file that isn't a route is refused after any mistake in the map, `--without` or her route. But if it's recognized as the map that was read, by any name, that's reported first.
- The file is looked at again just before it's replaced. If it's no longer a route, it's left untouched, the report is printed, and the exit code is 3.
