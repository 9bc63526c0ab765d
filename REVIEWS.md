# Reviews

## 2027-01-07, at 3e1d6df
**No bug found.**

What was tried, all through the built program:
- 40,000 small random maps against an exhaustive model written afresh from README.md, with random `--without`, `--route` and budgets, ties, moves of no time and of 24 hours, and names such as `way` and `->`. The verdict, times, targets, saved route and savings all agreed.
- 200 maps with 15 to 20 objectives. With no `--without`, each printed the same as the program from before that option. Shuffling the lines, or deleting a trick's lines in place of `--without`, never changed the time where both searches finished (209 pairs).
- Large maps: 6,000 coins, 3,000 objectives, a door with 3,000 keys, 2,000 kinds of item and 300 tricks. None took 10 seconds. Only one passed 250 MB: 10,000 pickups behind a trick that's left out took 900 MB.
- Saving through links, over the map by other names and with the output closed; a map cut short or given twice; the report piped back in; and odd names and options.

### For the owner to decide
These are as README.md or NOTES.md describes, or aren't ruled out, but could hurt a runner. The worst is first.
1. **A piped map can be saved over.** `cat my.map | speedroute - --save my.map` replaces the map with the route, and exits 0. Any other file that `--save` names is replaced too, even a different map.
2. **`--save` can replace a better route, or her edits, without a word.** On examples/crater.map, `--save best` and then `--budget 700 --save best` turns a 1:56.331 route into a 2:13.045 one. Giving `--route best` as well prevents that, but a line that she adds to the file during the search is then lost.
3. **The printed Move column isn't always the planned route when it's given back,** since it has no `way N`. With one bomb, and passages `a -> b 5`, `a -> b 4 spends bomb`, `b -> c 1 spends bomb` and `b -> c 60`, the plan prints `go to b`, `go to c` and takes 0:06. Given those two lines, it says "Your route is 0:58.000 slower". A file from `--save` is right.
4. **"Wins from" can be far above the record at which a trick starts to pay.** With `trick t 0/5`, and passages `a -> b 60`, `a -> b 10 trick t miss 200` and `a -> b 11 trick t miss 1`, it says "wins from 81%". At 3% the third passage already saves over 16 seconds.
5. **`--without` needs a little more budget than deleting the trick's lines,** though the ticket says "as if the map had no" such lines. On examples/crater.map, `--without wall-jump --budget 575` finds no route, and the map with that passage deleted gives one.
