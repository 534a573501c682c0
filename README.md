# Where the Frost Sensors Go

Chooses a few permanent thermometer sites that best reveal a vineyard's cold spots, from a spring of readings in every plot. An old Python module predicts each plot's temperature from one chosen sensor, and picks the coldest sites. This command keeps that predictor, finds the layout whose missed frosts and false alarms cost least, and tests both layouts on nights that it held back.

The old module is legacy/frost_model.py. The vineyard in examples/ is made up.

## Running it
Building needs Python 3.11 and a C compiler. Keep the folder out/ together, since it has the Python half too.

    stet release -o out/frost-sensors
    out/frost-sensors examples/plots.csv examples/readings.csv --range 150

```text
6 sensors for 50 plots, with a radio range of 150 m.
A frost is a plot's night at 0 °C or below.

Old layout, in the coldest plots
Site  East  North  Plots served  Radio path
A2    -120     40             1  A2 > house
A3     -60     40            20  A3 > house
B1    -180    100             1  B1 > B3 > house
B2    -120    100             1  B2 > B3 > house
B3     -60    100             1  B3 > house
C2    -120    160            26  C2 > B3 > house

New layout
Site  East  North  Plots served  Radio path
A1    -180     40             4  A1 > B3 > house
A6     120     40             3  A6 > house
A9     300     40             4  A9 > C9 > C7 > A6 > house
B3     -60    100             6  B3 > house
C7     180    160            29  C7 > A6 > house
C9     300    160             4  C9 > C7 > A6 > house

Fitting nights: 59  Frosts  Missed  False alarms  Mean error
Old layout             591      82            69     0.56 °C
New layout             591      20            31     0.30 °C

Held-back nights: 17  Frosts  Missed  False alarms  Mean error
Old layout               204      61            45     0.54 °C
New layout               204      17            24     0.28 °C
```

The first file has the columns `plot`, `east` and `north`, in metres from the house. No plot may be named "date" or "house". The second has a row for each night, with a `date` column (2026-04-30) and a column of lows in °C named for each plot. A night with a blank reading is left out, unless you give `--fill-gaps`. The report gives those dates and counts each plot's blanks, and a refusal for lack of a complete night has the counts too.

A thermometer that fails in the cold can take most of the frosts out of a spring. So if the nights left out have any, a note says how many, out of those and the ones in both score tables. It counts the real readings of every plot that isn't set aside, and with `--fill-gaps` it has no second sentence.

```text
Frosts on the nights left out: 758 of 763. With --fill-gaps, more nights may be used.
```

A reading in a night that's used, fitting or held back, is doubtful if it's more than 10 °C from the median of that night's readings. It's still used, and a note gives its plot and date so that you can check it. Smaller errors go unnoticed, and can move a sensor too. **A stuck thermometer, or a whole night that's wrong, gets no note of its own,** since a reading is only compared with the rest of its night. Either can move a sensor.

| Option | Meaning | Default |
|-|-|-|
| `--range METRES` | The longest radio hop. Chosen sensors relay for one another | required |
| `--sensors N` | How many sites to choose | 6 |
| `--frost CELSIUS` | A low at or below this is a frost, and such a prediction is an alarm | 0 |
| `--miss-cost N` | How many false alarms are as bad as one missed frost | 5 |
| `--hold-every N` | Hold back the days of the month that are multiples of N | 4 |
| `--fill-gaps` | Use nights that have blanks, as described below. It takes no value | off |
| `--keep PLOT` | Make this plot one of the new layout's sites, as described below | none |

A layout is valid if it has the requested number of different plots, each with a radio path. If at most 20,000,000 layouts are valid, which covers any six of fifty plots, the program tries them all. If more are, it exchanges one site at a time for as long as that helps, and the report says that a cheaper layout may exist.

The new layout can only miss more frosts on the fitting nights than the old one if that's out of radio reach. A note then says so, and that a longer range may help.

It exits with 1 if there's no layout, there are too few nights or a plot can't be kept, 2 for a bad file or option, and 3 if Python fails or the output is lost. Six of fifty plots took at most four seconds, and 48 took under one. With 200 plots and a year of nights, 6 sensors took 35 seconds, nearly all of it in Python. Trying close to 20,000,000 layouts of 145 sensors added 40 seconds, which is the most that was seen without `--keep`.

## Keeping a plot
`--keep "Long Row"` puts one of the new layout's `--sensors` in that plot, and the heading becomes "New layout, keeping Long Row". It speaks for plots and relays like any other site. The other sites are chosen by the same cost and ties, among the layouts that include it, so the new layout can cost more than the old one. The old layout and its scores don't change. Only the valid layouts that include the plot count toward the limit of 20,000,000. Trying them took under ten seconds with fifty plots. With 200, the most that it added was 96 seconds, for 19 million layouts of 169 sensors. If the usual exchanges don't choose the plot, they're made a second time, which only shows with many sensors: 30 of 200 plots took a minute, and half that without the option.

Give one name, exactly as the report prints it, capitals included. A name that isn't in the plots file exits with 2, and so does a second `--keep`.

There's no report, and the program exits with 1 and says why, if:
- `--fill-gaps` set the plot aside.
- It can't be joined to the house at this range, or that takes more sensors than you asked for.
- The old layout is valid, and every layout with the plot misses more frosts on the fitting nights. **Keeping a plot never lifts the promise to miss no more than a valid old layout.**
- There are too many layouts with the plot to try, and the best that the exchanges found breaks that promise. One that keeps it may still exist.

## A spring with gaps
With `--fill-gaps`, a blank no longer costs the whole night. **A plot with too few readings is set aside, and gets no frost warning from either layout.** The rules apply in this order.

1. A night is usable if more than half of all the plots have a reading. The others are left out. Nights are still held back by date.
2. A plot is set aside unless it has a reading on more than half of the usable fitting nights. If there's no such night, none is set aside, and the run is refused. The run goes on as if a set-aside plot were in neither file, so it's no site or relay, and isn't scored or counted. A night on which only set-aside plots have readings is left out too.
3. Each remaining blank gets an estimate from the nearest remaining plot that has a real reading that night, or the first in the plots file if several are as near. The estimate is that reading plus the mean difference between the two plots, over the usable fitting nights on which both have real readings. It's rounded to two places, with halves going to even, and kept from -90 to 60 °C.
4. The old module is given the estimates, and a site with a blank speaks for its plots from its estimate. But only real readings count towards frosts, misses, false alarms and mean error. Only the remaining plots' real readings make a night's median, or can be doubtful.

The report still counts every blank in the file. Then it names any plots that were set aside, as a refusal with exit code 1 does too, and counts any estimates. Last, it names each new site that has any, with its count over all the nights that were used:

```text
Set aside for too few readings, and covered by neither layout: Top, Pond.

Blanks filled with estimates: 6 on fitting nights, 0 on held-back nights.

New sites that spoke from estimates, which may flatter the scores: Gate (2 of 16 nights).
```

**Such a site may do worse than reported.** On its blank nights it spoke from a neighbour's thermometer, which won't be there, and that may be why it won a sensor.

Filling takes next to no time: 200 plots and a year with 40% blanks took no longer than with none. But setting plots aside can bring the valid layouts down to 20,000,000, and then they're all tried, as they would be in a vineyard of just the remaining plots. Seven of fifty plots took 0.6 seconds, and three seconds with eleven set aside.

## What's proved
The proofs cover every run that doesn't crash, and take Python's answers as given. They start once the files and options have been read. Most end before the answer is put into words, so **the numbers as they're printed, and a refusal's line and exit code, are only tested.** With `--fill-gaps`, the rules from "The layouts" on are about the plots that remain.

**Readings**
- Every reading that's used is from -90 to 60 °C. That a logger's -99.9 is refused, and not read as some other frost, is only tested.

**Gaps**
- Without `--fill-gaps`, every plot is used, and just the complete nights, as they were read.
- With it, the nights, the plots and the estimates are just those of rules 1 to 3 in "A spring with gaps". An estimate's two plots always share a night to take the mean over.
- No reading is replaced, and just the blanks are marked as estimates.
- Every frost that was read in a plot that isn't set aside is either in the new layout's two scores or counted as left out. If any is left out, the report has a note that's made from those counts.
- If a new site has an estimate on a night that's used, the report has a note. It's made from just those sites' names and counts of estimates, and the number of nights.
- Nothing on a held-back night affects which plots are set aside, which fitting nights are used, or their estimates.
- If there are no blanks, the report is made from the same plots, nights and counts with `--fill-gaps` as without it.

**The layouts**
- The new layout has exactly the requested number of different plots, and each has a radio path to the house through chosen sites.
- A hop is allowed exactly when its straight line is no longer than the range.
- The old layout is the one that the old module chose.
- Each layout's table has a row for each of its sites, and no others. The path in that row goes from the site to the house through that layout's own sites, with every hop in range. It says "none" only if there's no such path.

**A kept plot**
- Any new layout that's printed includes the plot that `--keep` names, and its heading names that plot. A name is refused as unknown exactly when no plot has it, either as it's in the file or as it's printed. How a name is printed is only tested.
- The option changes neither the old layout nor its scores.
- If the plot is refused because it's set aside, is out of range or needs more sensors, that reason is true. If it's refused because every layout with it misses more frosts than a valid old one, they all do.
- The only other refusal is that the exchanges found no layout that misses few enough. It's only given if over 20,000,000 valid layouts have the plot, and the old one is valid and lacks it. **A layout that would do may still exist.**

**The choice**

A layout's cost is its false alarms plus `--miss-cost` for each miss, on the fitting nights. A layout is *allowed* if it's valid, includes any kept plot, and misses no more frosts on those nights than a valid old layout does.
- The layouts are chosen and scored with the options that you gave, and the report is made from that result.
- The choice is made once, from the fitting nights alone, and Python isn't given a held-back night until it has been made.
- If every old site has a radio path, the new layout misses no more frosts on the fitting nights than the old one, with `--keep` or without. It costs no more either, unless you keep a plot that the old layout lacks.
- If at most 20,000,000 layouts are valid and include any kept plot, no allowed one costs less than the new one, or costs the same with less error, and they aren't taken to be too many. If more do, the report says that there were too many.
- The search always ends, and moving any one sensor wouldn't give an allowed layout that costs less.

**The scores**
- For both layouts, on the fitting and on the held-back nights, the frosts, misses, false alarms and total error are those of a recount from the real readings alone, at the requested frost line. So are the plots served. In the recount, each plot takes Python's prediction from the first chosen site in Python's ranking for it. The number of real readings, which the mean error is divided by, is true too.
- Python is never asked the same thing twice, so the held-back nights test the very predictor and rankings that the choice was made with.

**Doubtful readings**
- The report has a note for each plot with a doubtful reading in the nights that were compared. The note is made from that plot's name and the dates of just those readings.
- A reading that's over 10 °C above most of its night's real readings, or below them, is always doubtful. One that's within 10 °C of most of them never is, and nor is an estimate.

**Refusals**
- If the program finds that there are too few plots, or too few in range, then no such layout exists. The number that it finds is the number of plots, or the most that can be joined to the house.
- It refuses for lack of fitting or held-back nights only if there are none of that kind, and never compares without one of each.
- Choosing and scoring the layouts fails in no other way, unless a plot can't be kept, or Python fails or one of its answers has the wrong shape.

## What's checked as it runs
- Python's answers have to cover every plot and night, each prediction has to be a number, and its layout has to be the right number of different plots. Otherwise the program exits with 3, as it does for an exception or any `sys.exit` in the old module. If Python's process is killed outright, or ends itself by `os._exit`, the program crashes with 101.
- Python runs in a sandbox with no access to your files.
- Indexes and sums that aren't proved safe are guarded. It isn't proved that the program never crashes.

## What's only tested
- Reading the files and options, which includes refusing the name "house", and each plot's count of blanks.
- That the report and the refusals name the nights left out and the plots set aside, and the count of all the estimates.
- The rest of the report: its positions and printed numbers, the mean error's division, the warnings, the wording and order of the notes, how they print a name, the wording of refusals, the lining up of columns, and that a path has the fewest hops.
- The exit codes, including the one for lost output.
- The Python, and src/predictor.py's conversions, which test/odd_answers.py tries on wrong answers, and test/giving_up.py on exits. test/vineyards.py runs the built program with several values of every option. With the old module alone, it rechecks the printed sites, paths, plots served, frosts, misses, false alarms and mean errors, and tries every layout of a small vineyard. test/gaps.py does the same for springs with gaps, against a plain model of the rules above. test/keep.py keeps each plot of a small vineyard in turn, and checks the layout or the reason for refusing.
- The speed. test/speed.py times fifty plots, and 40,000 nights with gaps. slow/year.py times 200 plots with a year of nights, with gaps and without. Both also time `--keep`, the second with 19 million ways to the kept plot.
- That the report has no other notes on frosts left out, sites with estimates, doubtful readings or too many layouts than those above.
- When there are too many layouts, that a tie in cost goes to the smaller mean error, and that the exchanges build a line of relays to a distant cold spot. With `--keep`, that the exchanges' usual layout stands if it has the plot, and that otherwise swapping the plot by hand into that layout or the old one does no better.
- That `--keep` can't be given twice, and that a run that's refused without it gets the same refusal with it.

When there are too many layouts, the new one can be far from the best, as when two cold spots each need their own line of relays. The new layout can always miss more frosts than the old one on the held-back nights, and then the report says so.
