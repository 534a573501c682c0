# Where the Frost Sensors Go

Chooses a few permanent thermometer sites that best reveal a vineyard's cold spots, from a spring of readings in every plot. An old Python module predicts each plot's temperature from one chosen sensor, and picks the coldest sites. This command keeps that predictor, exchanges sites to reduce missed frosts and false alarms, and tests both layouts on nights that it held back.

The old module wasn't supplied, so legacy/frost_model.py is a stand-in, and the vineyard in examples/ is made up.

## Running it
Building needs Python 3.11 and a C compiler. Keep the folder out/ together, since it has the Python half too.

    stet release -o out/frost-sensors
    out/frost-sensors examples/plots.csv examples/readings.csv --range 150

```text
6 sensors for 50 plots, with a radio range of 150 m.
A frost is a plot's night at 0 °C or below.

Old layout, in the coldest plots
Site  East  North  Plots served  Radio path
A2    -120     40             1  A2 > house
A3     -60     40            20  A3 > house
B1    -180    100             1  B1 > B3 > house
B2    -120    100             1  B2 > B3 > house
B3     -60    100             1  B3 > house
C2    -120    160            26  C2 > B3 > house

New layout
Site  East  North  Plots served  Radio path
A1    -180     40             4  A1 > B3 > house
A6     120     40             3  A6 > house
A9     300     40             4  A9 > C9 > C7 > A6 > house
B3     -60    100             6  B3 > house
C7     180    160            29  C7 > A6 > house
C9     300    160             4  C9 > C7 > A6 > house

Fitting nights: 59  Frosts  Missed  False alarms  Mean error
Old layout             591      82            69     0.56 °C
New layout             591      20            31     0.30 °C

Held-back nights: 17  Frosts  Missed  False alarms  Mean error
Old layout               204      61            45     0.54 °C
New layout               204      17            24     0.28 °C
```

The first file has the columns `plot`, `east` and `north`, in metres from the house. The second has a row for each night, with a `date` column (2026-04-30) and a column of lows in °C named for each plot. A night with a blank reading is left out, and the report says so.

| Option | Meaning | Default |
|-|-|-|
| `--range METRES` | The longest radio hop. Chosen sensors relay for one another | required |
| `--sensors N` | How many sites to choose | 6 |
| `--frost CELSIUS` | A low at or below this is a frost, and such a prediction is an alarm | 0 |
| `--miss-cost N` | How many false alarms are as bad as one missed frost | 5 |
| `--hold-every N` | Hold back the days of the month that are multiples of N | 4 |

It exits with 1 if there's no layout or there are too few nights, 2 for a bad file or option, and 3 if Python fails or the output is lost. Fifty plots take under a second. With 200 plots and a year of nights, 6 sensors took 20 seconds and 50 took a minute and a half.

## What's proved
These hold for every comparison that the program finishes, whatever Python answers.
- The new layout has exactly the requested number of different plots, and each has a radio path to the house through chosen sites. The search tries the radio check on each layout before it accepts it, and that check is proved exact.
- If the program finds that there are too few plots, or too few in range, then no such layout exists.
- The choice is made once, from the fitting nights alone, and Python isn't given a held-back night until it has been made.
- If every old site has a radio path, the new layout's count of missed frosts on the fitting nights is no higher than the old one's.
- Given a plot's lows and one sensor's predictions, the frosts, misses and false alarms are counted correctly. A layout's misses and false alarms add up those of each plot's best-ranked chosen sensor.

## What's only tested
- Reading the files and options, and printing the report, including the paths that it shows.
- The test of whether two places are within range. The proofs take it as the meaning of one hop.
- The Python, and lining up its predictions with the right plots and nights. test/vineyards.py recounts the printed frosts, misses and false alarms with the old module alone. Python runs in a sandbox with no access to your files, and the shape of its answers is checked on every call.
- That the search ends, and that no single allowed exchange improves the new layout. It needn't be the best of all layouts. It can also miss more frosts than the old one on the held-back nights, and then the report says so.
