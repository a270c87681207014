# railcars

A grain cooperative weighs each railcar as it's loaded, but is paid on what the port terminal says
arrived. This command pairs the cooperative's loading records with the terminal's unload tickets, and
explains the difference. It lists the cars that probably leaked and the grade changes worth appealing,
with their value.

## Try it
From this folder, build the program and run it on the sample files:

    stet release -o out/railcars
    cd example
    ../out/railcars loadings.csv tickets.csv --formulas formulas.txt --prices prices.csv --appeal-fee 60

The sample has twelve loadings and twelve tickets. These are the first rows of each file:

    car,date,train,elevator,grain,grade,kg,moisture,dockage
    CPWX 601201,2026-10-05,G401,Rosetown,Wheat,1 CWRS,93430,14.2,1.4
    CPWX 601202,2026-10-05,G401,Rosetown,Wheat,1 CWRS,97180,14.1,1.8
    CPWX 601203,2026-10-05,G401,Rosetown,Wheat,1 CWRS,95800,14.0,1.2

    ticket,car,date,terminal,grain,grade,kg,moisture,dockage
    88101,CPWX601201,2026-10-12,Vancouver,Wheat,1 CWRS,91580,14.1,1.5
    88102,CPWX601202,2026-10-12,Vancouver,Wheat,1 CWRS,94920,14.1,1.9
    88103,CPWX601203,2026-10-12,Vancouver,Wheat,1 CWRS,91710,13.9,1.3

Here are two parts of [the report](example/report.txt) that it prints:

    Weights of 11 paired cars
                            kg  Value as loaded
    Loaded           1,042,970      $520,302.67
    Paid on          1,016,650      $507,374.58
    Difference          26,320       $12,928.09
      Moisture           2,104        $1,151.41
      Cleaning          17,778        $9,030.95
      Scale bias         4,070        $2,004.23
      Apparent loss      2,368          $741.50

    Cars that probably leaked
    Car          Train  Loaded      Terminal   Ticket  Unloaded    Leaked kg    Value
    CPWX 601203  G401   2026-10-05  VANCOUVER  88103   2026-10-12      2,382  $743.18
    Total: 2,382 kg, worth $743.18

*Moisture* is the water that the grain lost. *Cleaning* is the dockage, the chaff and seeds that the
terminal deducts. *Scale bias* is a steady difference between the elevator's scale and the terminal's.
*Apparent loss* is what's left. Each is valued at the price of the grade that was loaded.

| List | What to do about it |
|-|-|
| Trains | Look into a train whose cars disagree, or whose difference is too large for scale bias. |
| Steady scale bias | If two scales differ on train after train, have them tested. |
| Cars that probably leaked | Have each car inspected, and consider a claim against the railway. |
| Losses that can't be told from a shared difference | Compare the car's records with the rest of its train's before you claim. |
| Gains to check | Look for a mistyped weight or car number. Do this first, since one slip can make other cars look short. |
| Grade changes worth appealing | Consider an appeal, since winning would pay more than the fee. |
| Grade changes that can't be valued | Add the missing price, and run it again. |
| Tickets with no loading, and Loadings with no ticket | Find or correct the other record. Until then, the car isn't in the weights. |
| Cars in transit (only with a period) | Expect their tickets in a later period. |

## Your own files
The CSV files are UTF-8, with their columns in any order, and other columns are ignored. Loadings and
tickets need the columns shown above, and prices need `grain`, `grade` and `price_per_tonne`. Moisture
and dockage are percentages. A loading's `kg` is all that went into the car, and a ticket's is the net
weight that was paid on.

The formulas file gives `moisture =` and `cleaning =` in kilograms, as
[example/formulas.txt](example/formulas.txt) does. Formulas under a heading such as `[Canola]` replace
the general ones for that grain. A formula can use numbers, `+ - * /`, parentheses, `min(a, b)`,
`max(a, b)`, `loaded_kg`, `loaded_moisture`, `loaded_dockage`, `ticket_kg`, `ticket_moisture` and
`ticket_dockage`. Cleaning can also use `moisture_kg`, the first formula's result. If your terminal prints
the weight before dockage, write `cleaning = 0`.

| Option | Default | Meaning |
|-|-|-|
| `--appeal-fee` | 0 | What one appeal costs, in dollars. |
| `--max-days` | 21 | The longest trip to the port. Keep it below a car's quickest round trip plus its quickest trip to the port. |
| `--leak-kg` | 300 | The smallest loss that's listed. |
| `--max-bias` | 2 | The largest difference that's put down to the scales, in percent. |
| `--from`, `--to` | | The first and last days of a period to show, as in `--from 2026-10-01 --to 2026-10-31`. Give both or neither. |
| `--csv` | | Print a row for each paired car, in place of the report. |

The CSV's last two columns, `leaked_kg` and `unclear_kg`, are the two lists of losses. It puts an
apostrophe before names like `0088101`, so that a spreadsheet won't change them. It quotes every cell of
a row that has such a name or a negative number. Warnings count any unpaired records and gains to check.

The program only reads the files that you name. It exits with 0, with 2 for a mistake in a file or an
option, and with 3 if its output was lost. A report on 100,000 carloads takes under 2 seconds and 400 MB.

## The rules
**Pairs.** A ticket goes with its car's last loading on an earlier day, which has to be of the same grain
and within `--max-days`. The pair isn't made if the car has another loading on that day or the three
before, or another ticket between the loading and three days after this one. Nor is it made if a later
ticket has the same last loading and is within `--max-days` of it, as when a car is unloaded in two parts.

**Trains.** A *train* is the paired cars with one train name, elevator, terminal and grain. A gap of more
than three days between loadings starts a new one. A *short train* has one or two cars, and a *long train*
has more. A car's *shortage* is its weight difference after moisture and cleaning, and its *rate* is that as
a share of its load. A long train's rate is its middle car's, which the report shows under `Shared`. Its
*scatter* is its cars' median distance from that rate, in kilograms.

**Scale bias.** A long train's cars *disagree* if its scatter is above 300 kg. If they don't, and its rate is
within `--max-bias`, the train is *steady*. A short train *borrows* the rate of the last steady train with the
same elevator, terminal and grain that began loading on its own first day, or up to 60 days earlier. On a train
that's steady or borrows, each car's bias is the rate's share of its load. Other trains have no bias.

**Losses.** A car is *named* if it's a leak or is in the *second list*, "Losses that can't be told from a shared
difference". No car is in both. A named loss is at least `--leak-kg`, and at most the car's apparent loss.
- On a long train, a car's loss is how far it exceeds both the middle shortage and the middle rate. It's
  named if it reaches 2,000 kg or five times the scatter, whichever is less.
- A *leak* has to reach five times the scatter, and also stand out from its *companions*. Those are two
  groups in its train: the cars loaded on its day, and those unloaded on its day. A group counts if it has
  three or more cars, and one of them has to. A car is no leak if a shared amount plus a shared rate would
  explain it.
- A long train is *badly short* if its rate is above 5%. Its cars are then also measured from its smallest
  shortage and smallest rate. That loss is named instead, if it reaches both 2,000 kg and `--leak-kg`.
- A short train has no leaks. A car's whole apparent loss is in the second list if it reaches 2,000 kg.

**Gains.** A car is a gain to check if its apparent loss is -2,000 kg or lower. Its whole gain is listed, and
stays in the totals.

**Periods.** To close a period, give the whole season's files with `--from` and `--to`. Every record is
still checked, paired and judged, and the period only chooses what's shown.
- A paired car or an unpaired ticket belongs to the period of the ticket's date.
- A loading is *in transit* until its car's next later-dated record, or the day after `--max-days` runs out,
  whichever is first. An unpaired loading belongs to the period when its transit ends.
- A *statement* opens the report. It counts what was in transit at the start, was shipped, arrived, ended
  with no ticket, and was in transit at the end.
- Later records can change a statement. A new ticket can undo a pair, or move the figures of its train and
  of those that borrow from it. Periods are only sure to add up if they're run on the same files.

## Limits
**Faulty records can mislead it.**
- If `--max-days` is too long, a lost loading leaves the trip before it unpaired too. If the earlier trip's
  ticket is also lost, the two trips are joined, and can show a false leak.
- A lost ticket also joins two trips if the next ticket has its own loading's date.
- A lost ticket or a misspelled name can split a train, and each part is then judged alone.
- A damaged file that's still valid CSV gets no warning.
- Poor moisture readings make false leaks and hide real ones.
- On a train that's badly short, one odd ticket can put the other cars in the second list.
- Two runs that use one train name within three days make one train, with one bias. One run's cars can then
  be in the second list, and a real leak's figure can include the difference between the runs. Its cars can
  even be leaks, if the runs share both days, or share one and have only a car or two on the other. Give each
  run its own name.

**Some losses go unnamed.**
- A short train names no loss under 2,000 kg.
- At a rate of 5% or less, half a train's losses can go unnamed. Of three 100-tonne cars that are 400, 5,000
  and 5,000 kg short, none is named.
- A train's gain above `--max-bias` can hide a leak. When its cars disagree, any shared gain can.
- An unpaired car's downgrade isn't listed.

**Scale bias is an estimate.**
- A three-car train can take two leaks for its bias, and lend that to a short train.
- An empty car still has scale bias, so it can be named for less than its load.
- A short train doesn't borrow from another grain, so a car of canola among trains of wheat has no bias.

## What's proved, and what's only tested
The compiler proves these for any records that were read. The claims in the code have the exact terms.
- **Pairs and trains** follow the rules above. Every record is paired or left over just once, and every
  paired car is in just one train.
- **The four parts add up** to the difference, in kilograms and cents. The values in Steady scale bias add
  up to the total bias's. An empty car's moisture and cleaning are 0.
- **Scale bias** follows the rules above, and is within `--max-bias` to the nearest kilogram. Borrowing
  changes no figure for a long train. If fewer than half of its cars leak, its rate stays among the rest's.
- **A shared difference is no leak.** No car is a leak if its train's cars are all short by exactly one amount,
  exactly one rate, or one amount plus a rate of up to 5%. In the first two cases, no car of a long train is
  named at all. A reused name makes no leaks in such a run, if it had its days to itself at both ends, or at
  one end with three or more cars a day.
- **A named loss** is in one list, and between `--leak-kg` and the apparent loss. A short train follows its
  rule exactly. On a long train, the car lost that much more than most of the others, to within a kilogram.
  If the train is badly short, a loss of 2,000 kg or more need only be beyond its smallest shortage and rate.
  A leak stands out by `--leak-kg` from most of its train and of its companions.
- **A clear loss is named in full,** up to the apparent loss. That's a loss beyond most of a long train, both in
  kilograms and as a rate, that reaches the limits above with a kilogram to spare. On a badly short train,
  it's enough to be 2,000 kg and `--leak-kg` beyond any one car in that way.
- **Noise isn't taken for a leak.** Cars are *sound* if they share one rate of up to 5%, give or take some
  kilograms of *noise*, and no load is over twice another. If most of a long train is sound, and the noise is
  small beside `--leak-kg` (up to 99 kg by default), no sound car is a leak. Nor is one named, unless the train
  is badly short.
- **A real loss is named** on such a train, if the car's load is in the same range and its loss is above
  `--leak-kg` by a margin, which grows with the noise and the range of loads. It's listed as a leak if it also
  stands well clear of the noise, and the car has companions, with most of each group sound. A leak's figure
  is then right to within the margin, or can be higher on a badly short train. None of this covers a train
  with a shared gain that isn't put down to the scales.
- **An appeal** is worth more than its fee, and its value is right to the nearest cent. None that clears the
  fee by a cent is missed, if the car is paired and both grades have a price.
- **A statement balances** in cars, kilograms and cents, and starts with what the last one ended with.
  Back-to-back periods choose the same cars and records as one long period, each once.

The proofs start from the records and end at the figures, and don't rule out a crash. These are only tested:
- Reading the files, matching two spellings of a name, working out formulas and looking up prices.
- That the command hands each step your options, and all that the step before it found.
- That the pairs are the real journeys when records are lost or doubled.
- That smaller leaks are found, that greater noise isn't named, and each loss's exact figure and value.
- That the order of the rows changes no car's figures or list, except by choosing between two lenders of
  one date.
- Which cars are gains to check, and each row of Steady scale bias.
- All that's printed. Tests make up weeks of shipping, read back the report and the CSV, and compare them
  with each other and with plain models.

## Changing it
Run `stet test` as you work, and `stet prove --thorough` and `stet test --thorough --scripts` when you finish.
[NOTES.md](NOTES.md) has the rules that must always hold, and the finer points of the others.

Start reading at src/findings.stet, which pairs the records and has settlement.stet settle the trains.
report.stet and sheet.stet print the result. detection.stet and sharing.stet hold only proofs. Unit tests
are beside their modules, tests of the whole command are in src/end_to_end/, and the scripts in test/ run
the built program on the sample and on 100,000 carloads.
