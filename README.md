# speedroute

speedroute is a command that plans a speedrun route from a practice map and your own record at each trick. It orders the objectives, decides which abilities and items are worth a detour, charges each trick for the retries that you can expect, and returns you to a checkpoint where that beats walking. Then it ranks the tricks by what mastering each would save. It can also time the route that you run today and plan from that, or plan a race without the tricks that you name.

## Planning a route
From the top of this project, build the command and give it a map, such as [examples/crater.map](examples/crater.map):

    stet build -o tmp/speedroute
    tmp/speedroute examples/crater.map

It prints the route, and then the tricks:

```text
Fastest route
Time: 1:56.331 expected, 1:48.500 with no misses
Objectives: dragon, idol

  Target     Takes  Move               Notes
0:06.000  0:06.000  go to shaft
0:12.286  0:06.286  go to armory       wall-jump at 70%, retries 0:01.286
0:15.286  0:03.000  pick up boots      gives dash
0:19.286  0:04.000  RETURN to landing
0:27.286  0:08.000  go to lake
0:34.286  0:07.000  go to forge        needs dash; checkpoint
0:35.786  0:01.500  pick up bomb-bag   gives 3 bomb
0:47.786  0:12.000  go to lair
1:14.331  0:26.545  OBJECTIVE dragon   quick-kill at 55%, retries 0:06.545; spends 2 bomb
1:20.331  0:06.000  RETURN to forge
1:27.331  0:07.000  go to lake         needs dash
1:35.331  0:08.000  go to landing      checkpoint
1:41.331  0:06.000  go to shaft
1:50.331  0:09.000  go to vault        spends 1 bomb
1:52.331  0:02.000  OBJECTIVE idol
1:56.331  0:04.000  RETURN to landing

Tricks most worth practicing
    Trick       Record  Costs now  Mastery saves  Notes
1.  vault-clip      0%   0:00.000       0:07.000  by another route, which wins from 42%
2.  quick-kill     55%   0:06.545       0:06.545
3.  wall-jump      70%   0:01.286       0:01.286
```

*Target* is what your timer should show at the end of a move, with average luck. *Mastery saves* is the gain if you never missed that trick, and the others stayed as they are. A trick gets a note if another route saves more than its misses cost now. *Wins from* is the lowest whole percentage above your record at which any route beats the planned one, with both timed at that percentage. If the budget leaves that unsettled, the note ends "or less", and some route does win at its percentage. To see the route for a percentage, raise the trick's record in the map and run it again.

## Writing a map
Write one thing on each line, and declare a name before you use it. A name is one word, and `#` begins a comment.

```text
room landing, shaft, vault
checkpoint landing reload 4
ability dash
item bomb max 3
trick clip 3/10

start landing with 1 bomb
finish landing

passage landing <-> shaft 6.5
passage shaft -> vault 9 needs dash spends 2 bomb
passage shaft -> vault 4 trick clip miss 7
pickup chest in shaft 1.5 gives dash, 2 bomb
objective boss in vault 1:05 spends bomb
```

| Line | Meaning |
|-|-|
| `room NAME, …` | Declares rooms. |
| `checkpoint ROOM reload TIME` | Entering this room makes it your checkpoint. From anywhere, you can return to your latest one in TIME, and keep what you hold. |
| `ability NAME, …` | Something that you keep once you have it. |
| `item NAME [max N]` | Something that you count and spend. What you pick up beyond `max` is lost. |
| `trick NAME RECORD` | Your record, as landed/attempts (`3/10`) or a whole percentage (`30%`). |
| `start ROOM [with THINGS]` | Where the run begins. |
| `finish ROOM` | Where it has to end. Without one, it ends at the last objective. |
| `passage ROOM -> ROOM TIME …` | A way between rooms. With `<->`, it goes both ways on the same terms. |
| `pickup NAME in ROOM TIME …` | Something that you may collect, once. |
| `objective NAME in ROOM TIME …` | A pickup that you have to collect. |

These can follow the time of a passage, a pickup or an objective, in any order:

| Clause | Meaning |
|-|-|
| `needs THINGS` | You have to hold these, and you keep them. |
| `spends THINGS` | You have to hold these items, and they're used up, each time. |
| `gives THINGS` | You get these, after you've paid. It isn't for passages. |
| `trick NAME [miss TIME]` | You retry until you land it. Each miss costs TIME, or else the line's own time. |

THINGS is a list such as `dash, 2 bomb`. A TIME is `6.5`, `1:05` or `1:02:03.250`, up to 24 hours. At 3/10 you miss 7 times for each 3 landings, so the clip above is expected to take 4 + 7 × 7/3 seconds. A trick that you've never landed is kept off your route, but still ranked.

## Your own route
`--route FILE` reads a move on each line, in the words of the Move column. Comments, blank lines and spacing are as in a map. FILE can be `-` for standard input, unless the map is.

| Line | Meaning |
|-|-|
| `go to ROOM` | Takes the passage with the least expected time of those that you can use just then, and the first in the map on a tie. |
| `go to ROOM way N` | Takes the Nth passage from here to there, in the map's order, counting those that you can't use. |
| `pick up NAME`, `OBJECTIVE NAME` | Either one collects a pickup or an objective. `objective` will do too. |
| `RETURN to ROOM` | Returns to your checkpoint. `return` will do too. |

A table says `way N` exactly where a plain `go to ROOM` would mean a different passage just then, so you can give its Move column back as it is.

Your route is checked first, outside the budget. If you couldn't run it, or it stops short, you're only told why:

    speedroute: route line 2: that way to vault spends 1 bomb (you have 0)

Otherwise the search starts with it as the one to beat, so you always get a route, and it's yours unless a strictly faster one is found. The usual report is followed by "The planned route is yours.", or else by how much slower yours is, its table, and whichever of these lines have anything to list:

```text
Your misses cost: clip 0:20.000, parry 0:06.000
Only the plan picks up: boots
Only you pick up: bag
Only the plan uses: ledge
Only you use: clip
```

A route to beat changes where the search spends its steps. So if the budget runs out and your route is a slow one, a run without it may find a faster plan.

`--save FILE` writes the planned route in the same form, with `way N` wherever there's a choice of passages. FILE is replaced whole or left untouched, and can't be `-`. An ordinary file that's already there is only replaced if each of its lines is blank, a comment or has the form of a move, whatever names it uses. Any other, such as a map or a file that can't be read, is refused before the search. FILE can be the `--route` file, so that each run has to beat the best so far:

    tmp/speedroute examples/crater.map --budget 800 --save tmp/best.route
    tmp/speedroute examples/crater.map --route tmp/best.route --save tmp/best.route

## Leaving tricks out
`--without TRICK` plans as if the map had no passage or pickup that takes that trick, whatever your record at it. Give it once for each trick. A name that begins with a dash has to be written as `--without=-name`.

    tmp/speedroute examples/crater.map --without wall-jump --without vault-clip

```text
Fastest route
Without: wall-jump, vault-clip
Time: 2:04.045 expected, 1:57.500 with no misses
Objectives: dragon, idol

  Target     Takes  Move               Notes
0:06.000  0:06.000  go to shaft
0:20.000  0:14.000  go to armory
0:23.000  0:03.000  pick up boots      gives dash
0:27.000  0:04.000  RETURN to landing
0:35.000  0:08.000  go to lake
0:42.000  0:07.000  go to forge        needs dash; checkpoint
0:43.500  0:01.500  pick up bomb-bag   gives 3 bomb
0:55.500  0:12.000  go to lair
1:22.045  0:26.545  OBJECTIVE dragon   quick-kill at 55%, retries 0:06.545; spends 2 bomb
1:28.045  0:06.000  RETURN to forge
1:35.045  0:07.000  go to lake         needs dash
1:43.045  0:08.000  go to landing      checkpoint
1:49.045  0:06.000  go to shaft
1:58.045  0:09.000  go to vault        spends 1 bomb
2:00.045  0:02.000  OBJECTIVE idol
2:04.045  0:04.000  RETURN to landing

Tricks most worth practicing
    Trick       Record  Costs now  Mastery saves  Notes
1.  quick-kill     55%   0:06.545       0:06.545
```

The whole report is then about the routes that are left. Those tricks aren't ranked, and the others' savings are measured without them. An objective that takes one is still required, so then no route exists. A name that isn't one of the map's tricks is refused.

Your own route has to do without them too. `go to ROOM` takes the quickest passage that's left, and a line that can only mean taking one is refused:

    speedroute: route line 2: that way to armory takes the trick wall-jump (you've left it out)

`way N` still counts every passage on the map, so a route that you save for a race means the same moves on a day when you leave out other tricks, or none. That holds only while the map's passages keep their order. If you add, remove or move a passage between two rooms, a saved line for those rooms can come to mean a different one.

## The budget
`--budget STEPS` limits how long the searches go on. The default of 100 million can take several seconds and a few hundred MB, and both grow with the budget. In trials, a map with 80 rooms and 26 pickups finished in a tenth of a second, and one with 144 rooms and 35 pickups didn't finish. Many optional pickups cost the most.

    tmp/speedroute examples/crater.map --budget 800

If the budget runs out, the report says so, and a larger one may give a better answer.
- You get the best route that was found, if there is one, and it isn't called fastest. On a long game with a toll, it may take many more coins than you need.
- A saving that isn't certain says "at least" or "about". An "about" can be far off either way, since it's measured from a route that may be slow.
- A "wins from" that isn't settled ends with "or less".

### How the steps are spent
1. The search for the route may use the whole budget. If its first quick try finds no route, it also tries collecting everything that it can before each point of no return. That's how a long game with a toll gets a route.
2. The searches for the tricks share as many steps again. Each plans with one trick mastered. If one comes across a route that's faster even today, that becomes the planned route.
3. If some trick's search doesn't finish, a pass along the planned route looks for shortcuts, for every trick at once. A shortcut is a passage that takes the trick and saves time between two pickups, perhaps by way of rooms that are off the route. That pass may take as many steps again, but usually needs far fewer.
4. The "wins from" notes are settled last, with the steps that the tricks left over, and only if the route is known to be the fastest.

The budget doesn't count reading your route, a few passes over the map for each trick, or timing a route at each percentage for a "wins from". That only shows on a huge map: 200 tricks on 200,000 rooms took 20 to 40 seconds.

## Exit codes
| Exit code | Meaning |
|-|-|
| 0 | A route was printed, whether or not it's known to be the fastest. |
| 1 | No route exists. |
| 2 | The map, your route or the command line is wrong, or `--save` would replace a file that isn't a route. |
| 3 | The output couldn't be written, or the route couldn't be saved. In that case the report is still printed. |
| 4 | The budget ran out before any route was found. |

## What's proved, and what's only tested
The proofs are about the map and your route as they were read, and about the route and the ranking that are worked out from them. Reading your files and printing the tables are only tested. It's also only tested that you get an answer at all: the proofs don't rule out a map or a route being refused, a route not being saved, a search that never finishes, or a crash.

Where this section mentions *the model*, the tests compare the program with a plain exhaustive one, on thousands of small random maps and a few with up to 22 objectives.

### You can run the route, and its times add up
**Checked on every run.** Each route that the search finds is replayed before it's used, and the program stops if the replay refuses it. The replay is proved to accept exactly the routes that keep these rules (src/legality.stet):
- A passage or a pickup is used only when you already hold what it needs, and its trick is one that you've landed before and haven't left out.
- No item count goes negative, and each pickup is collected at most once.
- Each move begins where the last ended, a return goes to your latest checkpoint, and the route collects every objective and ends at the finish.

**Proved.** Each target is the sum of the moves so far: the map's times, plus the retries that your record predicts, to the nearest millisecond a move. Landing a trick more often in as many attempts never makes it cost more.

**Only tested.** The printed tables are compared with the model's, and so is where they say `way N`. Tests also read a printed Move column back as the same moves with the same targets.

### The first line says what the search found
**Proved.** The route is planned on your map and with your budget. "Fastest route" and "No route exists" are printed only if the search finished within that budget. The first line and the exit code say what the search found, except that codes 2 and 3 stand for input that's refused and for output that can't be written or saved. If the search for a trick returns a faster route that you could run today, the planned route is at least as fast as that one.

**Proved, if the estimate is never too high.** The search estimates the time that's left, so that it can skip positions that can't win (src/bound.stet and src/goals.stet). The proof supposes that this estimate is never too high. Then, if the search finishes, no legal route is faster than the one that it found, and it finds none only if none exists (src/search.stet). Routes of over 30 million years aren't counted.

**Only tested.** The estimate is compared with the model from every position that you could get to. If it ever were too high, "Fastest route", "No route exists" or a "wins from" could be wrong. The model also confirms that an objective that's called out of reach really is. Other tests check that the search's work is in proportion to the steps that it's charged, and that a long one-way game with tolls gets a route that's as fast as collecting everything. That try also takes any shortcut or pickup that spends coins, so it can still fall short.

### The ranking says how sure it is
**Proved.** A trick that you left out isn't ranked. Every other that you sometimes miss is considered, and they're ranked in order of their savings. A saving has no "at least" or "about" only if both the search for the route and the search with that trick mastered finished. If any search didn't, the ranking begins with a warning. A note's "wins from" is above your record, and some route does beat the planned one at that percentage. Settling it doesn't add, drop or move a trick or a note.

**Proved, if the estimate is never too high.** Unless a note says "or less", no route beats the planned one at a whole percentage between your record and its "wins from" (src/wins_from.stet). Again, routes of over 30 million years aren't counted.

**Only tested.** The size of each saving is compared with the model. That checks that an "at least" isn't overstated, and that a trick with no steps for a search still saves at least what its best shortcut does. Other tests check which tricks get a "wins from", and that enough budget removes its "or less".

### The plan is never slower than your own route
**Proved.** Your route is timed only if it keeps the rules above, and by the same times as a planned one. Whatever the budget, the planned route is yours, move for move, or else is strictly faster. You're told that it's yours exactly when the moves are the same.

**Only tested.** The model is the check on which moves your lines stand for, which line is refused, and the comparison's times and lists. Other tests check the reason that's given for a refusal.

### A trick that you leave out stays out
**Proved.** `--without` leaves out the tricks that you name, and changes nothing else. Whatever the budget, the planned route takes none of them.

**Only tested.** Tests check the `Without` line. They also check that the rest of a finished search's report is the one for a map that never had those tricks, apart from the numbers after `way`.

### `--save` writes the planned route, and keeps your other files
**Checked on every run.** A route is read back before it's saved, and the program stops unless that gives the same moves with the same targets.

**Proved.** No route is saved but the planned one, and none is saved if your input is refused or there's no route. A save only follows a look at that file which found nothing to keep. Another program could still write to it in the instant between them.

**Only tested.** Tests check which files `--save` takes for routes, and that a save is all or nothing through a kill, a power cut or a failing disk. Where a saved route says `way N` is compared with the model.
