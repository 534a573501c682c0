# Reviews

## 2027-01-09, at 6c485c8
**No bug was found.** Four gaps that could hurt a user are listed below, for the owner to decide.

### What was tried
- 3,000 random vineyards of up to nine plots, with ties, shared positions, stuck thermometers, blanks, shuffled rows and columns, and every option. The sites, hops, scores, doubtful readings, nights left out and refusals all agreed with a fresh model in Python that tries every layout.
- `--keep` on each of the example's 50 plots, at 14 pairs of range and count. In 16 cases with too many layouts, each plot's answer was compared with a search of them all, which gave gap 1.
- 29 odd plot names, bad and repeated options, odd numbers and dates, files that were empty, doubled, swapped or cut short, links, pipes, and a full or closed output.
- The time for 6 to 48 of fifty plots, in grids, lines, a ring and at random. The slowest took 10 seconds, and six of fifty took 5.

### For the owner to decide
**1. `--keep` can refuse a plot that could have been kept.** README.md allows this, and it does happen. With the files that this script writes, `--range 90 --sensors 10 --keep A1` exits with 1, since "the best that was found with it misses more frosts". The old layout misses 21 on the fitting nights. But A1, B1, B7, C2, C4, C6, D3, D5, E3 and E6 all reach the house, and miss 20. Only 1,470,678 of the 31,920,088 valid layouts have A1, so they could all be tried, but the ticket says to count them all. It's rare: of 112 such refusals that were checked, this was the only one with a layout to give. Should the limit count just the layouts with the kept plot?

```python
import datetime, math, random
r = random.Random(110)
plots = [(f"{'ABCDE'[y]}{x + 1}", 60 * x - 270, 60 * y - 120) for y in range(5) for x in range(10)]
hollows = [(r.randint(-170, 170), r.randint(-120, 120)) for _ in range(r.choice([2, 3]))]
with open("plots.csv", "w") as file:
    file.write("plot,east,north\n" + "".join("%s,%d,%d\n" % plot for plot in plots))
with open("readings.csv", "w") as file:
    print("date", *(plot[0] for plot in plots), sep=",", file=file)
    for night in range(60):
        air, depths = r.gauss(3.5, 1.5), [r.random() * 5 for _ in hollows]
        chill = lambda at: sum(d * math.exp(-(math.dist(at, h) / 70) ** 2) for d, h in zip(depths, hollows))
        lows = (f"{air + r.gauss(0, 0.2) - chill(plot[1:]):.1f}" for plot in plots)
        print(datetime.date(2026, 3, 1) + datetime.timedelta(night), *lows, sep=",", file=file)
```

**2. A stuck thermometer can win a sensor, with no note.** In the example, set E5 to 0.0 from 2026-03-21 on, and use `--range 150`. Every one of those nights counts as a frost there. The new layout changes from A1, A6, A9, B3, C7 and C9 to A6, B8, C2, C4, D7 and E5. No reading is 10 °C from its night's median, so none is called doubtful. Should a long run of one value get a note?

**3. A whole night that's wrong gets no note, however far off it is.** In the example, write the row for 2026-03-03 in Fahrenheit, and use `--range 150`. Two of the six sites move, and the new layout misses 29 held-back frosts where it missed 17. A row of -40 on 2026-03-10 moves a site too. The median moves with the row, so the rule is followed, but README.md only warns of smaller errors. Should a night be compared with the other nights too?

**4. Many sensors in a large vineyard take minutes.** With the files from `examples/make_vineyard.py 20 10 76 2` and `--range 150`, 6 of the 200 plots took 16 seconds, and 100 took 232. README.md gives no hint of so long a wait. This isn't counted as a bug, since SPEC.md asks for a few sensors. Do such runs matter?
