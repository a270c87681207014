# railcars

Pairs a grain cooperative's loading records with terminal unload tickets, and divides the
differences into moisture, cleaning, scale bias and apparent loss. It lists the cars that probably
leaked and the grade changes worth appealing, with their value. Given a period, it closes that
period with a statement.

    stet release -o out/railcars
    cd example
    ../out/railcars loadings.csv tickets.csv --formulas formulas.txt --prices prices.csv --appeal-fee 60

That prints [example/report.txt](example/report.txt). The program only reads the files that you name.
It exits with 0, with 2 for a mistake in a file or an option, and with 3 if its output was lost.

| Option | Default | Meaning |
|-|-|-|
| `--appeal-fee` | 0 | What one appeal costs, in dollars. An appeal has to be worth more. |
| `--max-days` | 21 | The longest trip to the port. Keep it below a car's quickest round trip plus its quickest trip to the port, or a lost loading could cost the trip before it its pair, and two lost records could join two trips. |
| `--leak-kg` | 300 | The smallest loss that's named, as a leak or in the second list. |
| `--max-bias` | 2 | The largest shared difference that's put down to the scales, in percent. |
| `--csv` | | Print a row for each paired car, in place of the report. The last two columns, `leaked_kg` and `unclear_kg`, have its figure from the list of leaks or from the second list. No car has both. A warning counts any gains to check. |
| `--from`, `--to` | | The first and last days of a period to show, as in `--from 2026-10-01 --to 2026-10-31`. Give both or neither. |

## The files
The CSV files are UTF-8, with these columns in any order. Other columns are ignored.

| File | Columns |
|-|-|
| Loadings | `car, date, train, elevator, grain, grade, kg, moisture, dockage` |
| Tickets | `ticket, car, date, terminal, grain, grade, kg, moisture, dockage` |
| Prices | `grain, grade, price_per_tonne` |

Dates look like 2026-10-05, and cars like CPWX 601201. Moisture and dockage are percentages. A
loading's `kg` is all that went into the car, and a ticket's is the net weight that was paid on. A
terminal that prints the weight before dockage needs the formula `cleaning = 0`.

The formulas file gives `moisture =` and `cleaning =` in kilograms, as
[example/formulas.txt](example/formulas.txt) does. Formulas under a heading such as `[Canola]` replace
the general ones for that grain. A formula has numbers, `+ - * /`, parentheses, `min(a, b)`,
`max(a, b)` and these names: `loaded_kg`, `loaded_moisture`, `loaded_dockage`, `ticket_kg`,
`ticket_moisture` and `ticket_dockage`. Cleaning can also use `moisture_kg`, the moisture formula's
result. Each is worked out exactly, and rounded once to the nearest kilogram. An empty car has no
sample, so for a ticket of 0 kg, moisture and cleaning are both 0, whatever the formulas would give.

## How it decides
- **Pairing.** A ticket goes with its car's last loading on an earlier day. It stays unpaired if that
  loading is too old, is for another grain or has another in the three days before it, or if another
  ticket got there first or follows within three days. It also stays unpaired if a later ticket has the same
  last loading, and is within `--max-days` of that, as when a car is unloaded in two parts.
- **A train** is the paired cars with one train name, elevator, terminal and grain. A gap of more than
  three days between their loadings starts a new one. So each grain in a mixed train has its own row,
  and counts as a train everywhere.
- **Scale bias** is the share of its load that a train's middle car is short by, after moisture and
  cleaning. Such a train is *steady*. If its cars disagree, the share is too large, or it has fewer than
  three cars and can't borrow, the report says so, and the difference stays in the apparent loss.
- **A train of one or two cars borrows** the rate of the last steady train with the same elevator, terminal
  and grain. That train's `Loaded` date has to be the same as its own, or at most 60 days earlier. Of two
  on one date, the later in the Trains table is the last.
  - Each car's bias is the exact rate's share of its load, to the nearest kilogram, and its apparent loss
    is what's left. `Shared` shows the rate, and `Finding` reads like `bias from G1 of 2026-01-01`.
  - A train that borrows isn't steady, so it doesn't lend. In Steady scale bias, it adds to `Value as
    loaded`, but not to the count or the three rates.
- **A leak** is what a car lost beyond the rest of its train, both in kilograms and as a share of its
  load. If half of a train or more is short alike, that shows as the train's difference. A car isn't
  listed if a shared amount and a shared rate together would explain it. It also has to stand out from
  its *companions*, in case two trains had one name. Those are two groups: the cars loaded on its day,
  and the cars unloaded on its day. A group counts if it has three or more cars, and one of them has to.
  Companions only decide whether a car is a leak. Its figure is measured as the second list's is.
- **The second list,** "Losses that can't be told from a shared difference", has each car that isn't a
  leak, and whose loss reaches `--leak-kg` and passes this test:
  - On a train of three or more cars, the loss is what the car is short by beyond the whole train, and
    at most its apparent loss. It has to reach 2,000 kg or five times the train's *scatter*, whichever
    is less. That's its cars' median distance from their shared rate. Companions play no part, and nor
    does a mix of an amount and a rate, so an odd load in a train that shares both can be in this list.
  - On a train of one or two cars, the loss is the whole apparent loss, after any borrowed bias, and has to
    reach 2,000 kg.
- **A train of three or more is *badly short*** if its rate is above 5%, as when half of its cars are empty.
  Each car is then also measured from the train's smallest shortage in kilograms, and from its smallest rate.
  The lesser excess counts, up to the apparent loss. If that reaches both 2,000 kg and `--leak-kg`, it's the
  car's figure, in the second list unless the car is a leak.
- **Gains to check** follows the lists of losses, if any car's apparent loss is -2,000 kg or lower, as after a
  typing slip. It has each such car's whole gain, ordered and valued as the leaks are. The gain stays in the
  totals.
- **Value as loaded** is at the price of each car's loaded grade. A car's loaded weight, ticket weight,
  moisture, cleaning and scale bias are each rounded to the cent, and then summed. The difference and the
  apparent loss take what's left, so the apparent loss can be a few cents where it's 0 kg. A pair of
  scales shows the value of its cars' bias. A car with no price is worth $0.00, and a line under the
  Statement or Weights table counts those loadings.

## Closing a period
Give it the whole season's files, with `--from` and `--to`. All the records are still checked, paired and
judged, and the period only chooses what's shown.

**Later records can change a statement while a train is still unloading.** A train's bias and losses are
worked out from all of its paired cars, so each new ticket can move the figures of cars that have already
arrived, and of short trains that borrow from it. A second ticket can also undo a pair, if it's within
three days of the first or within `--max-days` of the loading. Periods are only sure to add up if they're
run on the same files.

- **A paired car or an unpaired ticket** belongs to the period of the ticket's date. The totals, both lists
  of losses, the gains, the grade changes and the CSV have only the period's cars. The CSV's warnings count
  only the unpaired records and the gains that the period's report lists.
- **A train** is shown if it has such a car. `Loaded`, `Shared` and `Finding` are the whole train's, the
  kilograms are the period's, and a split train's `Cars` reads like `3 of 5`. Steady scale bias covers the
  trains shown.
- **A short train can borrow from outside the period.** If a pair of scales shows only trains that borrow,
  its row in Steady scale bias has 0 trains, and `-` for each rate.
- **A loading is in transit** from its date until its car's next later-dated loading or ticket, paired or
  not, or the day after `--max-days` runs out, whichever is first. So by default, a car that's loaded on
  January 1 is in transit at the close of January 22, but not of January 23. An unpaired loading is under
  "Loadings with no ticket" only in the period when its transit ends.
- **The statement** opens the report. It has the cars, loaded kilograms and value that were in transit at
  the close of the day before `--from`, were shipped, arrived, ended with no ticket, and were in transit
  at the close of `--to`. "Cars in transit" ends the report, and lists that last row's loadings.

## Limits
- **A name that's reused within three days makes one train,** with one bias. The cars of a run that's
  shorter than the other can then be in the second list. They can even be listed as leaks, if the runs
  share both days, or share one and have only a car or two on the other. A real leak is measured from both
  runs together, so its figure can include the difference between them. A unique name for each run cures that.
- **Two lost records can join two trips, if `--max-days` is too long.** If one trip's ticket and the next
  trip's loading are both lost, the other two records are paired, and can show a false leak.
- **With too long a `--max-days`, a lost loading leaves the trip before it unpaired too,** since its ticket
  looks like a second part of that trip.
- **A train's gain above `--max-bias` can hide a leak,** since neither list names more than a car's
  apparent loss.
- **At a rate of 5% or less, half a train's losses can still go unnamed.** Of three full cars that are 400,
  5,000 and 5,000 kg short, none is in either list.
- **On a train that's badly short, one odd ticket can put the other cars in the second list,** since they're
  measured from the car that's least short.
- **A train of one or two cars names no loss under 2,000 kg.**
- **A short train doesn't borrow from another grain,** since a steady rate includes whatever its grain's
  formulas leave unexplained. So a car of canola among trains of wheat has no scale bias.

## What's proved, and what's only tested
These are proved, for any records that were read. A train's cars are its paired ones, and what a car is
"short" by is counted after moisture and cleaning.

**Pairs and weights**
- **Pairing.** A ticket pairs only with an earlier loading of the same car and grain, within the days
  allowed. The car has no other record on the days between them, no other loading on the loading's day or
  the three before, and no other ticket on the ticket's day or the three after. Nor is that loading
  the last before another ticket that's within the days allowed. Every ticket that has such a loading is
  paired. Every loading and every ticket is either paired or left over, just once.
- **Trains.** Each paired car is counted once, in one train. A train's cars have one train name, elevator,
  terminal and grain, with no gap of more than three days between their loadings. Two such cars that were
  loaded within three days of each other are never in different trains.
- **The parts.** For each car, and in the report's totals, the four parts add up to the weight
  difference, in whole kilograms. An empty car's moisture and cleaning are 0.
- **Scale bias.** A train of three or more cars has its middle car's rate, rounded up to a millionth. It's
  steady if that rate is within `--max-bias` and most cars are within 300 kg of it. Each car's bias is then
  that share of its load, to the nearest kilogram, and otherwise 0. If fewer than half of the cars leak, the
  rate stays among those of the rest, though the train may no longer be steady.
- **Borrowing.** A train of one or two cars borrows if a steady train of its grain and scales has the same
  `Loaded` date, or one up to 60 days earlier. It takes the last one's rate, and each car's bias is that
  share of its load, to the nearest kilogram. That's never more than `--max-bias` allows. With no such train,
  its bias is 0. Borrowing changes no figure for a longer train.

**Cars that aren't named by mistake**

Here and below, a train's cars are *sound* if they're short by one share of their loads, of up to 5% either
way, give or take some kilograms of *noise*. No sound car's load is over twice another's.
- **A shared difference is no leak.** None of a train's cars is a leak if they're all short by exactly one
  amount, or exactly one share of their loads. On a train of three or more, none is in the second list either.
- **Nor is an amount plus a share** of up to 5%, either of which can be a gain, if every car fits that to the
  nearest kilogram. Such a car can still be in the second list.
- **A reused name makes no leaks** in a run that's short in one of those ways, if the run had its days to
  itself: at both ends, or at one end with three or more cars a day. Its cars can still be in the second list.
- **A sound car is in neither list,** if most of a train of three or more is sound, and `--leak-kg` is above
  three times the noise plus 2 kg. The default allows 99 kg of noise. On a train that's badly short, this only
  promises that it's no leak.
- **A named loss** is at least `--leak-kg`, and at most the car's apparent loss. No car is in both lists.
- **On a train of three or more, a named car stands out.** With its loss given back, it would still be as
  short as most of its train, to within a kilogram. On a train that's badly short, a loss of 2,000 kg or more
  only has to leave it at the smallest shortage and the smallest rate, or above. On any train, a leak stands
  out by at least `--leak-kg` from most of the train, and from each group of companions.

**Losses that are named**
- **A train of one or two cars** has no leaks. Its second list has just the cars whose apparent loss
  reaches both 2,000 kg and `--leak-kg`, for all of that loss.
- **On a longer train, a car that lost more than most of the cars is named for all of that,** whatever its
  days, its load or its list. Its loss is what it could be given back and still be as short as they are, both
  in kilograms and as a share of its load, with a kilogram to spare. That counts only up to its apparent loss.
  It has to reach `--leak-kg`, and either 2,000 kg or five times the train's scatter.
- **On a train that's badly short, it's enough to have lost more than any one other car.** That loss is counted
  in the same way, and has to reach both `--leak-kg` and 2,000 kg. The car is named for all of it.
- **Among mostly sound cars, a clear loss is named.** With 20 kg of noise, loads within 4 t of each other and
  the default `--leak-kg`, that's any loss of 753 kg or more beyond the sound cars' share.
  - In general, it has to be a *margin* above `--leak-kg`, and a margin above either 2,000 kg or 15 times the
    noise plus 10 kg. The margin is twice the noise, plus a tenth of the range of the sound cars' loads and
    its own, plus 3 kg.
  - This is for trains of three or more. It leaves out loads that differ more than twofold, and a shared gain
    that isn't put down to the scales.
- **That loss is listed as a leak,** and is right to within the margin, if the car has companions and most of
  each group are sound too. Here 2,000 kg isn't enough: it has to be a margin above 15 times the noise plus
  10 kg. On a train that's badly short, the figure can be too high by more than the margin.

None of this promises to name a car if half or more of a longer train lost grain, and its rate is 5% or less.

**Dollars and periods**
- **An appeal** is worth more than its fee, and its value is right to the nearest cent. None that clears the
  fee by a cent is missed, if the car is paired and both grades have a price.
- **The dollars.** Each car's loaded weight, ticket weight, moisture, cleaning and scale bias are valued to
  the nearest cent, and the totals are their sums. The four parts' values add up to the difference's. The
  values in Steady scale bias add up to the Weights table's scale bias, with or without a period.
- **In transit** at a statement's start and end are just the loadings that the rule in "Closing a period"
  gives for those days. So on the same files, each period starts with what the last one ended with.
- **A statement balances.** In transit at start plus shipped equals arrived plus no ticket plus in transit at
  end, in cars, kilograms and cents. The two sides hold the same loadings.
- **Back-to-back periods** on the same files choose the same paired cars and unpaired records as one long
  period, each once. A car's figures don't depend on the period, so their sums add up to the long period's.

The proofs start from the records and end at the figures, and don't rule out a crash. These are only
tested:
- Reading the files and their line numbers, telling that two spellings are one name or car, evaluating
  formulas, and looking up prices.
- That the command hands each step your options, and all that the step before it found.
- That the pairs are the real journeys when records are lost or doubled, and the reason given for a
  stray ticket.
- That smaller leaks are found, that greater noise isn't listed, and what a named loss is worth. On
  generated trains, each car's exact figure is compared with a plain model.
- That the order of the rows never changes a car's figures or its list, except by choosing between two
  lenders of one date.
- Which cars are gains to check, and the warning that counts them.
- A split train's row, the order of the trains, and the counts of cars with no price.
- Each row of Steady scale bias: its place, its count, its rates and its part of the value.
- That the report and the CSV show what the period chose. On generated weeks with returning cars and lost
  records, tests compare each statement with a plain model, and two periods with the report that has none.
- What's printed. On generated weeks of shipping, tests read back the report and the CSV. They check
  that these add up, agree on both lists, give the right appeals, name each car that clearly lost
  grain and leave out no record. On generated months of long and short trains, they compare what's
  borrowed with a plain model.

test/seasons.py checks the program on 100,000 made-up carloads with known biases and leaks. A report
on those takes about 2 seconds and 220 MB, or 270 MB with a period that covers them all.
test/short_trains.py checks it on 100,000 trains of one car, which take about 300 MB.
