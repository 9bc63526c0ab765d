# Reviews

## 2027-01-07, at 3e1d6df
**No bug found.**

What was tried, all through the built program:
- 40,000 small random maps against an exhaustive model written afresh from README.md, with random `--without`, `--route` and budgets, ties, moves of no time and of 24 hours, and names such as `way` and `->`. The verdict, times, targets, saved route and savings all agreed.
- 200 maps with 15 to 20 objectives. With no `--without`, each printed the same as the program from before that option. Shuffling the lines, or deleting a trick's lines in place of `--without`, never changed the time where both searches finished (209 pairs).
- Large maps: 6,000 coins, 3,000 objectives, a door with 3,000 keys, 2,000 kinds of item and 300 tricks. None took 10 seconds. Only one passed 250 MB: 10,000 pickups behind a trick that's left out took 900 MB.
- Saving through links, over the map by other names and with the output closed; a map cut short or given twice; the report piped back in; and odd names and options.

### For the owner to decide
These are as README.md or NOTES.md describes, or aren't ruled out, but could hurt a runner. The worst is first.
1. **A piped map can be saved over.** `cat my.map | speedroute - --save my.map` replaces the map with the route, and exits 0. Any other file that `--save` names is replaced too, even a different map.
2. **`--save` can replace a better route, or her edits, without a word.** On examples/crater.map, `--save best` and then `--budget 700 --save best` turns a 1:56.331 route into a 2:13.045 one. Giving `--route best` as well prevents that, but a line that she adds to the file during the search is then lost.
3. **The printed Move column isn't always the planned route when it's given back,** since it has no `way N`. With one bomb, and passages `a -> b 5`, `a -> b 4 spends bomb`, `b -> c 1 spends bomb` and `b -> c 60`, the plan prints `go to b`, `go to c` and takes 0:06. Given those two lines, it says "Your route is 0:58.000 slower". A file from `--save` is right.
4. **"Wins from" can be far above the record at which a trick starts to pay.** With `trick t 0/5`, and passages `a -> b 60`, `a -> b 10 trick t miss 200` and `a -> b 11 trick t miss 1`, it says "wins from 81%". At 3% the third passage already saves over 16 seconds.
5. **`--without` needs a little more budget than deleting the trick's lines,** though the ticket says "as if the map had no" such lines. On examples/crater.map, `--without wall-jump --budget 575` finds no route, and the map with that passage deleted gives one.

## 2027-01-07, at 6258748
**One bug found.** It's a narrow one. No wrong route, time or saving was found.

### Bug: a map that standard input is redirected from can be saved over
Run either of these on a copy of examples/crater.map. The first reads off the opening comment, as a script might for a title, and the second opens the map for writing too.

    { read -r title; speedroute - --save my.map; } < my.map
    speedroute - --save my.map <> my.map

- **The right answer** is "--save would replace the map" and exit 2, with the map untouched, as for a plain `< my.map`. NOTES.md says that the map can't be saved over by any name, including "the file that standard input is redirected from". It and README.md make an exception only for a pipe, and there's no pipe here.
- **The program** replaced the map's 34 lines with the route's 16, and exited 0 with no warning. The map is lost. It does the same when a Python caller passes `stdin=open("my.map", "r+")`.

### What was tried
All through the built program, and where the last review didn't look:
- 607 random maps of up to 40 gated areas, against an exhaustive model written afresh. 448 had a route and over 16 pickups, and 23 of those had over 64. The verdict, time and every saving agreed. The model gave up on 328 more, which weren't compared.
- 13 maps shaped like real games, with stars, small keys, tolls or upgrades, and up to 3,000 rooms or 1,000 tricks. At the default budget none took 7 seconds or 200 MB.
- 15,000 damaged copies of the example's map and route, with extreme times, counts and records. None crashed.
- Standard input that's closed, partly read or open for writing; 30 saves to one file at once; paths with `..` through a link, a dangling link, and file names that are 255 bytes or aren't UTF-8; names in other scripts or with invisible characters; and a saved route after the map is edited.

### For the owner to decide
These are as README.md or NOTES.md describes, or aren't ruled out, but could hurt a runner. The worst is first.
1. **With 16 objectives and about 100 tricks, the ranking can miss the best ones, even under "Fastest route".** It does warn that the budget ran out. Take `trick t0 0/5` to `trick t99 0/5`, 16 objectives in the start room `a`, `finish b`, and passages `a -> b 600` and `a -> b 1 trick t0`. It finds no trick worth practicing, but with `t99` on that passage it finds the 9:59 saving. On a game-like map with 100 rooms and 120 tricks, all of the true top ten were missing, and 20 times the budget found them in 4 seconds.
2. **A saved route can change its meaning when the map gains a passage.** Save the route for examples/crater.map, and add `passage shaft -> armory 40` above the other two. `way 2` is now the 14-second walk and not the wall-jump, so she's told "Your route is 0:07.714 slower". README.md's "the same moves on any other day" holds only for the same map.
3. **A long game with a toll can get no route, though taking every coin is one.** Take 60 one-way levels of 30 seconds, each with ten coins that take 1 to 10 seconds, and a last objective that spends 420. It exits 4 at the default budget.
4. **When `--without` is why there's no route, the hint can point elsewhere.** With one bomb, passages `a -> b 1 trick clip` and `a -> b 5 spends bomb`, and `objective boss in b 1 spends bomb`, `--without clip` says "Look for too few items, or a one-way passage with no way back". There's no `Out of reach: boss`, though the ticket says that line names what she can't collect without those tricks.
5. **A second `--route` or `--save` silently cancels the first.** `--save a --save b` exits 0 and writes only `b`, although `--without` adds up when it's repeated.
