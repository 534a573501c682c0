# Reviews

## 2027-01-09, at 6c485c8
**No bug was found.** Four gaps that could hurt a user are listed below, for the owner to decide.

### What was tried
- 3,000 random vineyards of up to nine plots, with ties, shared positions, stuck thermometers, blanks, shuffled rows and columns, and every option. The sites, hops, scores, doubtful readings, nights left out and refusals all agreed with a fresh model in Python that tries every layout.
- `--keep` on each of the example's 50 plots, at 14 pairs of range and count. In 16 cases with too many layouts, each plot's answer was compared with a search of them all, which gave gap 1.
- 29 odd plot names, bad and repeated options, odd numbers and dates, files that were empty, doubled, swapped or cut short, links, pipes, and a full or closed output.
- The time for 6 to 48 of fifty plots, in grids, lines, a ring and at random. The slowest took 10 seconds, and six of fifty took 5.

### For the owner to decide
**1. `--keep` can refuse a plot that could have been kept.** README.md allows this, and it does happen. With the files that this script writes, `--range 90 --sensors 10 --keep A1` exits with 1, since "the best that was found with it misses more frosts". The old layout misses 21 on the fitting nights. But A1, B1, B7, C2, C4, C6, D3, D5, E3 and E6 all reach the house, and miss 20. Only 1,470,678 of the 31,920,088 valid layouts have A1, so they could all be tried, but the ticket says to count them all. It's rare: of 112 such refusals that were checked, this was the only one with a layout to give. Should the limit count just the layouts with the kept plot?

```python
import datetime, math, random
r = random.Random(110)
plots = [(f"{'ABCDE'[y]}{x + 1}", 60 * x - 270, 60 * y - 120) for y in range(5) for x in range(10)]
hollows = [(r.randint(-170, 170), r.randint(-120, 120)) for _ in range(r.choice([2, 3]))]
with open("plots.csv", "w") as file:
    file.write("plot,east,north\n" + "".join("%s,%d,%d\n" % plot for plot in plots))
with open("readings.csv", "w") as file:
    print("date", *(plot[0] for plot in plots), sep=",", file=file)
    for night in range(60):
        air, depths = r.gauss(3.5, 1.5), [r.random() * 5 for _ in hollows]
        chill = lambda at: sum(d * math.exp(-(math.dist(at, h) / 70) ** 2) for d, h in zip(depths, hollows))
        lows = (f"{air + r.gauss(0, 0.2) - chill(plot[1:]):.1f}" for plot in plots)
        print(datetime.date(2026, 3, 1) + datetime.timedelta(night), *lows, sep=",", file=file)
```

**2. A stuck thermometer can win a sensor, with no note.** In the example, set E5 to 0.0 from 2026-03-21 on, and use `--range 150`. Every one of those nights counts as a frost there. The new layout changes from A1, A6, A9, B3, C7 and C9 to A6, B8, C2, C4, D7 and E5. No reading is 10 °C from its night's median, so none is called doubtful. Should a long run of one value get a note?

**3. A whole night that's wrong gets no note, however far off it is.** In the example, write the row for 2026-03-03 in Fahrenheit, and use `--range 150`. Two of the six sites move, and the new layout misses 29 held-back frosts where it missed 17. A row of -40 on 2026-03-10 moves a site too. The median moves with the row, so the rule is followed, but README.md only warns of smaller errors. Should a night be compared with the other nights too?

**4. Many sensors in a large vineyard take minutes.** With the files from `examples/make_vineyard.py 20 10 76 2` and `--range 150`, 6 of the 200 plots took 16 seconds, and 100 took 232. README.md gives no hint of so long a wait. This isn't counted as a bug, since SPEC.md asks for a few sensors. Do such runs matter?

## 2027-01-09, at d6cf02d
**No bug was found.** This review looked where the one above didn't. It adds gaps 5 to 8, and gaps 1 to 4 are still open.

### What was tried
- The released program, moved, linked, on one core, with closed inputs, with odd locales and Python settings, and beside another frost_model.py. Also 24 runs at once, and a file replaced or a pause during a run. The report never changed. No signal left Python running, and killing Python gave README.md's 101.
- 29 kinds of file as spreadsheets and loggers write them, such as with a byte-order mark, semicolons, decimal commas, UTF-16, spare columns or NaN. Each gave the right report, or exit 2 and one line. Halves are rounded to even.
- 314 runs on fifty plots with too many layouts. All their frosts, misses and false alarms agreed with a recount by the old module. A longer search then looked for cheaper layouts, which gave gap 8.
- 120 springs of fifty plots with `--fill-gaps`, some with `--keep` or too many layouts. Scrambling the held-back nights never changed a layout or a fitting score.
- Thermometers that start late, stop early or fail in the cold, and springs with as few as two fitting nights.
- The time for 200 vineyards of fifty plots in clumps joined by single relays, with 6 to 45 sensors. The slowest took 3 seconds. Gap 4 shows with few sensors too, but only far beyond fifty plots: six of 400 took 24 seconds, and six of 600 took 116 (`examples/make_vineyard.py 25 24 76 2`, `--range 300`).

Without its Python folder, as when it's renamed or copied alone, the program exits with 2 and not 3. Its message says what to do, so this isn't counted.

### For the owner to decide
**5. With `--fill-gaps`, a plot can win a sensor because its thermometer was missing.** In the example, blank E2 up to and including 2026-04-05, and use `--range 150 --fill-gaps`. The new layout becomes A6, B3, B8, C3, D7 and E2, and the report gives it 17 misses on the fitting nights and 28 on the held-back ones. With E2's true readings, it misses 23 and 35, where the usual layout misses 20 and 17. On its blank nights E2 speaks from a neighbour's thermometer, which won't be there. Blanking E7 or A10 in the same way wins that plot a sensor too. The rules are followed and the blanks are counted, but nothing says that a chosen site's score rests on estimates. Should a note say so, or should such a plot be no site?

**6. One thermometer that fails in the cold can take nearly every frost out of the spring.** In the example, blank each of B2's readings that's 0 or below, as a weak battery might, and use `--range 150`. The fitting nights keep 5 of their 591 frosts, and five of the six sites move. The report gives the new layout no misses, but on all the fitting dates it misses 38, against 20 for the usual one. It lists the 32 dates left out and B2's blanks, but doesn't say that those were the frosty nights. With `--fill-gaps`, the usual layout comes back. Should the note count the frosts that were left out, or point to that option?

Gaps 7 and 8 use the script in gap 1, with another seed and with its hollows further from the house:

```python
hollows = [(r.choice([-1, 1]) * r.randint(150, 270), r.randint(-120, 120)) for _ in range(r.choice([2, 3, 4]))]
```

**7. With cold spots far from the house, the new layout often misses more than the old one.** NOTES.md allows this when the old layout is invalid. With seed 13 and `--range 90`, the new layout misses 14 frosts on the fitting nights, and the old one misses 5. It happened with 12 of the seeds from 0 to 49. The report warns that old sites can't reach the house, but not that the promise on misses is off for that reason, or that a longer range would help: at 130 m, the new layout misses 6. Should it say so?

**8. With too many layouts, the new one can cost many times the best.** README.md and the report both allow this. With seed 39 and `--range 60 --sensors 15`, the new layout has 3 misses and 1 false alarm, which cost 16. But A9, B1, B2, B3, B4, B5, B6, B9, C2, C3, C6, C7, C8, C9 and C10 all reach the house, and cost 2, with no miss. On the held-back nights they miss 1 frost, and the new layout misses 4. A cheaper layout was found in 40 of the 314 runs, and this was the widest gap in cost. It can't happen with six of fifty plots. Is a longer search worth its time for more sensors?

## Since these reviews
The owner has settled all eight gaps. Gaps 1, 5, 6 and 7 are mended, README.md gives 2 and 3 as limits, and 4 and 8 stay as they are.
