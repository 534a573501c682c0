# Where the Frost Sensors Go

A vineyard borrows a thermometer for every plot for one spring, but can only afford a few permanent sensors. This command uses that spring's readings to choose where they go, so that they miss few frosts, raise few false alarms and can all reach the house by radio.

The vineyard's old Python module, legacy/frost_model.py, predicts each plot's temperature from one sensor, and puts the sensors in the coldest plots. The command keeps its predictions, and compares its layout with the new one. It chooses from most of the nights, called the *fitting* nights, and *holds back* the rest to test both layouts.

## Running it
You need two CSV files, like those of the made-up vineyard in examples/. The first says how many metres east and north of the house each plot is. No plot may be named "date" or "house".

```text
plot,east,north
A1,-180,40
A2,-120,40
A3,-60,40
```

The second has each night's low in °C, with a column for every plot. These are its first lines, cut to three plots:

```text
date,A1,A2,A3
2026-03-01,2.5,1.0,1.9
2026-03-02,-1.9,-2.9,-2.2
```

Building needs Stet, Python 3.11 and a C compiler. Keep the folder out/ together, since it has the Python half too.

    stet release -o out/frost-sensors
    out/frost-sensors examples/plots.csv examples/readings.csv --range 150

```text
6 sensors for 50 plots, with a radio range of 150 m.
A frost is a plot's night at 0 °C or below.

Old layout, in the coldest plots
Site  East  North  Plots served  Radio path
A2    -120     40             1  A2 > house
A3     -60     40            20  A3 > house
B1    -180    100             1  B1 > B3 > house
B2    -120    100             1  B2 > B3 > house
B3     -60    100             1  B3 > house
C2    -120    160            26  C2 > B3 > house

New layout
Site  East  North  Plots served  Radio path
A1    -180     40             4  A1 > B3 > house
A6     120     40             3  A6 > house
A9     300     40             4  A9 > C9 > C7 > A6 > house
B3     -60    100             6  B3 > house
C7     180    160            29  C7 > A6 > house
C9     300    160             4  C9 > C7 > A6 > house

Fitting nights: 59  Frosts  Missed  False alarms  Mean error
Old layout             591      82            69     0.56 °C
New layout             591      20            31     0.30 °C

Held-back nights: 17  Frosts  Missed  False alarms  Mean error
Old layout               204      61            45     0.54 °C
New layout               204      17            24     0.28 °C
```

Here the new layout missed 17 of the 204 frosts that were held back, and the old one missed 61. Each plot counts on each night, so one cold night can be many frosts. Read any notes below the tables before you trust them.

| Option | Meaning | Default |
|-|-|-|
| `--range METRES` | The longest radio hop. Sensors relay for one another | required |
| `--sensors N` | How many sites to choose | 6 |
| `--frost CELSIUS` | A low at or below this is a frost, and such a prediction is an alarm | 0 |
| `--miss-cost N` | How many false alarms are as bad as one missed frost | 5 |
| `--hold-every N` | Hold back the days of the month that are multiples of N | 4 |
| `--fill-gaps` | Use nights that have blank readings | off |
| `--keep PLOT` | Make this plot one of the new sites | none |

The program exits with 1 if there's no layout, there are too few nights or a plot can't be kept. It exits with 2 for a bad file or option, and 3 if Python fails or the output is lost.

## How it chooses
A layout is *valid* if it has the requested number of different plots, each with a radio path to the house. It's *allowed* if it also has the plot that you keep, if any, and misses no more frosts on the fitting nights than a valid old layout. Its *cost* is its false alarms on those nights, plus `--miss-cost` for each miss.

If at most 20,000,000 layouts are valid, which covers any six of fifty plots, the program tries them all and takes the cheapest that's allowed. A tie goes to the smaller mean error. If more are valid, it exchanges one site at a time for as long as that helps, and the report says that a cheaper layout may exist. With `--keep`, only the layouts that have the plot count toward that limit.

## What can mislead you
- **With too many layouts to try, the new one can be far from the best,** as when two cold spots each need their own line of relays.
- **The new layout can miss more frosts than the old one** on the held-back nights, or on the fitting nights if the old one is out of radio reach. A note then says so.
- **A wrong reading can move a sensor.** One that's over 10 °C from its night's median is *doubtful*. It's still used, and a note gives its plot and date. Smaller errors go unnoticed, and **a stuck thermometer, or a whole night that's wrong, gets no note of its own.**
- **A thermometer that fails in the cold can take most of the frosts out of a spring,** since a night with a blank is left out unless you give `--fill-gaps`. Notes give the dates, the frosts that were left out and each plot's blanks.

## A spring with gaps
With `--fill-gaps`, these rules apply in order.

1. A night is usable if more than half of all the plots have a reading. The others are left out.
2. A plot is set aside unless it has a reading on more than half of the usable fitting nights. The run goes on as if it were in neither file, and a night on which only such plots have readings is left out.
3. Each remaining blank is estimated from the nearest remaining plot that has a real reading that night. The estimate is that reading plus the two plots' mean difference, over the usable fitting nights on which both have one.
4. A site with a blank speaks for its plots from its estimate, but only real readings are scored.

**A plot that's set aside gets no frost warning from either layout. A new site that spoke from estimates may do worse than reported,** since it had help from a neighbour's thermometer that won't be there. The report names both kinds.

## Keeping a plot
`--keep "Long Row"` puts one of the new layout's sensors in that plot, so the new layout can cost more than the old one. Give one name, exactly as the report prints it.

**Keeping a plot never lifts the promise to miss no more frosts than a valid old layout.** The program refuses, and says why, if:
- The plot was set aside, can't be joined to the house, or needs more sensors than you asked for.
- Every layout with the plot breaks that promise.
- There are too many layouts with the plot to try, and the best that the exchanges found breaks it. **A layout that would do may still exist.**

## How long it takes
A few sensors among fifty plots take seconds, but **many sensors in a large vineyard take minutes.** These times were measured, and aren't promises.

| Run | Time |
|-|-|
| 6 of 50 plots | up to 4 seconds |
| 50 plots with `--keep` | under 10 seconds |
| 6 of 200 plots, with a year of nights | 35 seconds, nearly all in Python |
| 30 of 200 plots | half a minute, or a minute with `--keep` |
| 100 of 200 plots | about 3 minutes |
| Trying nearly 20,000,000 layouts in 200 plots | up to 40 seconds more, or 96 with `--keep` |

Filling gaps takes next to no time. But setting plots aside can leave few enough layouts to try them all, which takes longer.

## What's proved
The proofs cover every run that doesn't crash, and take Python's answers as given. They start once the files and options have been read, and most end before the answer is put into words. With `--fill-gaps`, the layouts and scores are those of the plots that remain.

**The layouts**
- The new layout is valid and allowed, for the options that you gave. The old layout is the one that the old module chose.
- Unless there are over 20,000,000 to try, no allowed layout costs less, or costs the same with less error. If there are, the report says so.
- The search always ends, and moving one sensor never gives an allowed layout that costs less. The new layout costs no more than a valid old one that has any kept plot.
- Each table has a row for just its layout's sites. A row's path goes through those sites with every hop in range, and is "none" only if there's no such path.
- `--keep` finds the plot with that name, and the new layout's heading names it. It changes neither the old layout nor its scores.

**The nights and the scores**
- The choice is made once, from the fitting nights alone. Nothing on a held-back night affects which plots are set aside, or a fitting night's estimates.
- Both layouts' frosts, misses, false alarms, total error and plots served are those of a recount, from the real readings and Python's predictions. The held-back nights test the same predictor that the choice was made with.
- Every reading that's used is from -90 to 60 °C, and none is replaced by an estimate.
- Without `--fill-gaps`, just the complete nights are used. With it, the nights, plots and estimates follow rules 1 to 3 above, and are the same as without it if there are no blanks.

**The notes and the refusals**
- Every frost that was read in a remaining plot is either scored or counted as left out.
- The report has a note whenever frosts were left out, a new site spoke from estimates or a doubtful reading was used. Each is made from the true counts, names or dates.
- When the program finds too few plots, too few in range or too few nights, that's true. So is each reason for not keeping a plot, except that the exchanges' best layout misses too many frosts. Of that one, it's only proved that there are too many layouts, and that the old one is valid and lacks the plot.
- Choosing and scoring fail in no other way, unless Python fails or its answer has the wrong shape.

## What's checked as it runs
Python runs in a sandbox with no access to your files, and the shape of each of its answers is checked. A wrong shape, an exception or a `sys.exit` makes the program exit with 3. If Python is killed or calls `os._exit`, the program crashes with 101. Indexes and sums that aren't proved safe are guarded, and it isn't proved that the program never crashes.

## What's only tested
- Reading the files and options is only tested, such as refusing a logger's -99.9, the name "house" or a second `--keep`.
- **The numbers as they're printed, the refusals' wording and the exit codes are only tested.** So are the mean error's division, how a name is printed, and that a printed path has the fewest hops.
- The warnings, and the notes on dates left out, blanks, set-aside plots and the count of estimates, are only tested. So are every note's wording and place, and that none is printed unless it's due.
- With too many layouts, it's only tested that the exchanges settle ties by mean error, and build a line of relays to a distant cold spot.
- It's only tested that a run that's refused without `--keep` gets the same refusal with it.
- The Python and the speed are only tested. The scripts in test/ time the built program, and recheck its reports with the old module alone. slow/year.py times 200 plots.

To run the proofs and the tests, use `stet prove` and `stet test --scripts`. NOTES.md has the finer rules, and AGENTS.md has a map of the code.
