# Notes

## Open questions
None.

## Rules that must always hold
1. I get exactly as many sites as I asked for, and no plot twice.
2. Every site has a radio path to the house, through chosen sites only, with no hop longer than the range.
3. The held-back nights never influence the choice.
4. On the fitting nights, the new layout misses no more frosts than a valid old one.
5. I'm only told that there's no layout if there really is none.
6. Both layouts are scored in the same way, by the old module's predictor, and the counts that I read are true.
7. Every doubtful reading that was used is pointed out to me, and no other.
8. Unless the report says that there were too many, no layout that I could have been given is cheaper than mine. With `--keep`, those are the layouts that include the plot.
9. An estimate is never scored as if it were a reading, and no reading that I gave is replaced by one.
10. Nothing on a held-back night, not even a blank, affects which plots are set aside, a fitting night's estimates, or the choice.
11. If there are no blanks, `--fill-gaps` leaves my report as it was.
12. With `--keep`, any new layout that I'm given includes that plot.
13. `--keep` changes nothing about the old layout or its scores.
14. I'm told of every new site that spoke from an estimate, and no other.
15. Every frost that was read in a plot that isn't set aside is either scored or counted as left out.
16. With `--keep`, I'm only told of too many layouts if over 20,000,000 valid ones include my plot.

## Other rules
- legacy/frost_model.py is the old module, and its predictor stays as it is.
- A miss costs five false alarms, unless `--miss-cost` says otherwise.
- An old layout is valid only if every site has a radio path. One that isn't is still printed and scored, with a warning, and the new one may miss more frosts than it does. If that happens on the fitting nights, a note right after the warning says why, and that a longer range may help.
- Frosts, misses and false alarms are counted for each plot on each night, so one cold night can be many frosts.
- Between layouts that cost the same, the one with the smaller mean error on the fitting nights wins. If that ties too, the layout that the exchanges found is kept. The same input always gives the same layout.
- The notes on nights left out, their frosts, blanks, set-aside plots, estimates, new sites with estimates, doubtful readings and too many layouts come last, in that order.
- The radio reaches exactly as far as the range, in a straight line on the map. Hills don't block it.
- The radio path that's printed for a site is one with the fewest hops through its own layout's sites.
- Readings, predictions and positions are rounded to two decimal places. `--range` and `--frost` are refused if they have more.
- A temperature outside -90 to 60 °C is refused, so that a logger's -999 or -99.9 can't pass for a frost. So is a plot more than 10,000 km east, west, north or south of the house.
- The readings need a column for every plot and no others, and no date twice or in the year 0000. Rows and columns may be in any order. No plot may be named "date" or "house", nor anything that prints as "house". "House" is allowed.
- The report's notes print a name as its tables do, with a mark in place of a line break or other control character. A refusal escapes those instead.
- There has to be at least one complete fitting night, and one complete held-back night. With `--fill-gaps` they only have to be usable, with a reading from a plot that isn't set aside, and the refusals say "usable night".
- A refusal is one line. The note on set-aside plots ends it, after any counts of blanks, and its numbers of plots leave those out.
- A set-aside plot's column is still read, so a bad temperature in it is refused.
- Trying every layout comes before speed. A spring with gaps may take more than twice as long as one without, when setting plots aside makes that possible.
- A run that would be refused without `--keep` gets the same refusal with it, unless the option itself is bad. A bad file is reported before an unknown plot.
- `--keep` twice is refused even if both name the same plot. The name isn't trimmed, and may start with a dash. If the tables print a name differently, as they do one with a line break, either form will do, and an exact match in the plots file comes first.
