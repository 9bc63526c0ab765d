# Notes

## Open questions about the spec
The spec is a short brief, so these were decided here. Each would change the routes if the owner meant otherwise.
- **What does a missed trick cost?** Only time, and the same time whatever came before it. Items are spent once, on the try that lands. A miss that sends the runner back to a checkpoint has to be written as a longer `miss` time.
- **What does a return to a checkpoint keep?** Everything: pickups stay collected, and spent items stay spent. It only moves the runner, to the last checkpoint room that she entered.
- **What makes a trick worth practicing?** The time that the fastest route would gain if she never missed it, counting a change of route. How hard it is to learn isn't known, so it isn't counted.
- **Which route is "wins from" about?** The one that's fastest with the trick mastered. If two passages use the trick, and the slightly quicker one has a much dearer miss, the note can say 92% when the other passage pays from 2%. The lowest percentage at which any route wins would take about seven more searches for each trick.
- **Should a trick that she has never landed be ranked when the route isn't known to be the fastest?** It is, with "about". Its search may also improve on the route in other ways, and that gain can't be told apart from the trick's, so the saving can be many times too high.
- **What is the budget?** A number of search steps and not a time, so that a map gives the same answer on every machine.

## Rules that must always hold
1. I'm never sent through a passage, or to a pickup, before I hold what it needs.
2. I never spend an item that I don't have: no count goes below zero.
3. I collect each pickup at most once.
4. A route is called fastest only if the search finished within its budget, and then no route is faster.
5. I can run the route as it's printed: each move begins where the last one ended, and it collects every objective and ends at the finish.
6. The target times add up, and charge each trick for the retries that my own record predicts.

## Other rules that a user would notice
- Of two routes with the same expected time, either may be printed, but it's always the same one for the same map and budget.
- Entering a checkpoint room always replaces her checkpoint. Until she has been in one, she can't return anywhere, not even to the start.
- A run with a finish may pass through it before the objectives are done.
- `needs` and `spends` are both measured against what she holds beforehand, so `needs 3 bomb spends 1 bomb` takes three bombs and not four.
- A map is refused at its first mistake, with the line's number. That includes spending an ability, repeating a clause or an item in a list, and naming more of an item than its `max`.
- A line ends with LF or CR LF. A CR by itself is only a space, so a comment runs on past it.
- A map needs a start, and an objective or a finish. A map of `-` is read from standard input.
- So that times and counts can't overflow, a count is at most a billion, a record has at most a million attempts, and a map is refused if a route being tried passes 30 million years.
- A trick that would save nothing isn't listed. If no route exists, none is ranked, but the objectives that are out of reach and the tricks that she has never landed are named.
