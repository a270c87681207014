# railcars

Pairs a grain cooperative's loading records with terminal unload tickets, and divides the
differences into moisture, cleaning, scale bias and apparent loss. It lists the cars that probably
leaked and the grade changes worth appealing, with their value.

    stet release -o out/railcars
    cd example
    ../out/railcars loadings.csv tickets.csv --formulas formulas.txt --prices prices.csv --appeal-fee 60

That prints [example/report.txt](example/report.txt). The program only reads the files that you name.
It exits with 0, with 2 for a mistake in a file or an option, and with 3 if its output was lost.

| Option | Default | Meaning |
|-|-|-|
| `--appeal-fee` | 0 | What one appeal costs, in dollars. An appeal has to be worth more. |
| `--max-days` | 21 | The longest trip to the port. Keep it below a car's quickest round trip plus its quickest trip to the port, or two lost records could join two trips. |
| `--leak-kg` | 300 | The smallest loss that's listed as a leak. |
| `--max-bias` | 2 | The largest shared difference that's put down to the scales, in percent. |
| `--csv` | | Print a row for each paired car, in place of the report. |

## The files
The CSV files are UTF-8, with these columns in any order. Other columns are ignored.

| File | Columns |
|-|-|
| Loadings | `car, date, train, elevator, grain, grade, kg, moisture, dockage` |
| Tickets | `ticket, car, date, terminal, grain, grade, kg, moisture, dockage` |
| Prices | `grain, grade, price_per_tonne` |

Dates look like 2026-10-05, and cars like CPWX 601201. Moisture and dockage are percentages. A
loading's `kg` is all that went into the car, and a ticket's is the net weight that was paid on.

The formulas file gives `moisture =` and `cleaning =` in kilograms, as
[example/formulas.txt](example/formulas.txt) does. Formulas under a heading such as `[Canola]` replace
the general ones for that grain. A formula has numbers, `+ - * /`, parentheses, `min(a, b)`,
`max(a, b)` and these names: `loaded_kg`, `loaded_moisture`, `loaded_dockage`, `ticket_kg`,
`ticket_moisture` and `ticket_dockage`. Cleaning can also use `moisture_kg`, the moisture formula's
result. Each is worked out exactly, and rounded once to the nearest kilogram.

## How it decides
- **Pairing.** A ticket goes with its car's last loading on an earlier day. It stays unpaired if that
  loading is too old, is for another grain or was recorded twice, or if another ticket got there first
  or on the same day.
- **Scale bias** is the share of its load that a train's middle car is short by, after moisture and
  cleaning. If the train has fewer than three cars, its cars disagree or the share is too large, the
  report says so, and the difference stays in the apparent loss.
- **A leak** is what a car lost beyond the rest of its train, both in kilograms and as a share of its
  load. If half of a train or more is short alike, that shows as the train's difference.

## What's proved, and what's only tested
These are proved, for any records:
- A ticket pairs only with an earlier loading of the same car and grain, within the days allowed and
  with no other record of that car between them or tied with either. Every ticket that has such a
  loading is paired, and no ticket or loading is used twice.
- For each car, the four parts add up to the weight difference, in whole kilograms.
- If a train's cars are all short by the same amount after moisture and cleaning, or by the same share
  of their loads, none is a leak. A car that is a leak would, without the leaked weight, still be as
  short as most of its train, to within a kilogram. Sorting cars into trains is only tested.
- An appeal is worth more than its fee, its value is right to the nearest cent, and none that clears
  the fee by a cent is missed. Looking up the prices is only tested.

These are only tested: reading the files, evaluating formulas, the size of the bias, that real leaks
are found and what they're worth, the list of loadings with no ticket, and the printed report with its
totals. test/seasons.py checks the program on 100,000 made-up carloads with known biases and leaks.
A report on those takes about 2 seconds and 210 MB.
