# Notes

## Open questions
None.

## Rules that must always hold
1. I get exactly as many sites as I asked for, and no plot twice.
2. Every site has a radio path to the house, through chosen sites only, with no hop longer than the range.
3. Nothing on a held-back night, not even a blank, affects which plots are set aside, a fitting night's estimates, or the choice.
4. On the fitting nights, the new layout misses no more frosts than a valid old one.
5. I'm only told that there's no layout if there really is none.
6. Both layouts are scored in the same way, by the old module's predictor, and the counts that I read are true.
7. No layout that I could have been given is cheaper than mine, unless I'm told that there were too many. I'm only told so if over 20,000,000 are valid. With `--keep`, only the layouts that include my plot count, for both.
8. With `--keep`, any new layout that I'm given includes that plot, and the old layout and its scores are the same as without it.
9. An estimate is never scored as if it were a reading, and no reading that I gave is replaced by one. So with no blanks, I get the same report with `--fill-gaps` as without it.
10. I'm told of every doubtful reading that was used and every new site that spoke from an estimate, and of no others.
11. Every frost that was read in a plot that isn't set aside is either scored or counted as left out.

## Other rules
- If layouts tie on cost and on mean error, the one that the exchanges found wins. The same input always gives the same layout.
- The radio reaches exactly as far as the range, in a straight line on the map. Hills don't block it.
- An old layout that isn't valid is still printed and scored, with a warning. If the new one misses more frosts on the fitting nights, a note right after the warning says so, and that a longer range may help.
- The notes on nights left out, their frosts, blanks, set-aside plots, estimates, new sites with estimates, doubtful readings and too many layouts come last, in that order.
- The note on frosts left out counts the real readings of the plots that aren't set aside, out of those and the frosts in both score tables. Without `--fill-gaps`, it points to that option.
- Blanks are counted over the whole file, and a refusal for lack of nights has those counts too. A new site's estimates are counted over all the nights that were used.
- Only the remaining plots' real readings, on a fitting or held-back night that's used, make a night's median or can be doubtful.
- The report's notes print a name as its tables do, with a mark in place of a line break or other control character. A refusal escapes those instead.
- A refusal is one line. With exit code 1, the note on set-aside plots ends it, after any counts of blanks, and its numbers of plots leave those out.
- Readings, predictions and positions are rounded to two decimal places. `--range` and `--frost` are refused if they have more.
- A temperature outside -90 to 60 °C is refused, even in a set-aside plot's column. So is a plot more than 10,000 km east, west, north or south of the house.
- The readings need a column for every plot and no others, and no date twice or in the year 0000. Rows and columns may be in any order.
- A plot's name is refused if it only prints as "house", but "House" is allowed.
- There has to be at least one complete fitting night, and one complete held-back night. With `--fill-gaps` they only have to be usable, with a reading from a plot that isn't set aside, and the refusals say "usable night".
- With no usable fitting night, no plot is set aside.
- If several plots are as near to a blank, its estimate comes from the first in the plots file. It's rounded to two places, with halves going to even, and held from -90 to 60 °C. The old module is fitted to the estimates too.
- Trying every layout comes before speed. A spring with gaps may take more than twice as long as one without, when setting plots aside makes that possible.
- A kept plot speaks for plots and relays like any other site, and the heading becomes "New layout, keeping" and its name. With too many layouts, the exchanges' usual layout stands if it has the plot. If not, swapping the plot by hand into that layout or the old one does no better.
- A run that would be refused without `--keep` gets the same refusal with it, unless the option itself is bad. A bad file is reported before an unknown plot.
- An unknown plot after `--keep` exits with 2, and so does a second `--keep`, even of the same plot. The name isn't trimmed, and may start with a dash. If the tables print a name differently, as they do one with a line break, either form will do, and an exact match in the plots file comes first.
