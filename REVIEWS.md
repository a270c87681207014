# Reviews

## 2027-01-07, at f190f62
**No bug was found.** Several rules give answers that could cost money, and are listed below.

### What was tried
- The 22 given cases, which all match.
- 2,000 random seasons against a separate model of README.md, with and without a period. They had
  returning cars, lost and doubled records, reused names, mixed grains, empty cars and missing prices.
  The pairs, parts, trains, borrowing, scales' rows, second list, appeals and statements all matched.
  The model didn't decide leaks. It checked their limits, and that the report and the CSV agree.
- The edges of 0 and 60 days, 2,000 kg and `--max-bias`, and extreme weights, prices, dates and options.
- Odd numbers, names, quotes, encodings and formulas. Files that were doubled, swapped, empty, cut short,
  linked or piped, and a full disk. Nothing panicked.
- 100,000 carloads as one train, as many short trains and on many scales, each in under a second. Only
  100 cars with 1,000 trips each were slower, at 7 s.

### For the owner to decide
Unless it says otherwise, each car is loaded with 100,000 kg of wheat at $312 a tonne, a train's cars share
their days, and both formulas are 0.

1. **If half of a train loses grain, even an empty car can be in neither list.** Of four cars, two are
   400 kg short and two arrive empty. No car is named for the $62,400. The train's row says "cars
   disagree", with a loss of 200,800 kg. Of three cars that are 400, 10,400 and 30,400 kg short, only the
   last is named, for 20,000 kg. On a train of one or two, each of these losses is named in full.
   Should a train that isn't steady be treated so too?
2. **Two leaks among three cars become scale bias, which is then lent.** A 100-car train shows 0.40%. Five
   days later, three cars are 400, 1,700 and 1,900 kg short, and are "steady" at 1.70%. Four days after
   that, a lone car is 3,400 kg short. It borrows 1,700 kg, and is in neither list. At 0.40%, it would be
   named for 3,000 kg. Should so small a train lend, when it's far from its scales' other trains?
3. **A car that's unloaded in two parts, four days apart, shows a false loss.** It has tickets for
   60,000 kg on January 8 and 39,600 kg on January 12. The second list names 40,000 kg, worth $12,480, and
   the later ticket is listed as unpaired. NOTES.md gives this rule. Should the pair be left in doubt?
4. **One lost ticket and one wrong date can join two trips.** A car is loaded on January 1, and that ticket
   is lost. It's loaded with 90,000 kg on January 21, and that ticket, for 89,600 kg, also says January 21.
   It's paired with January 1, for a false loss of 10,400 kg. Should a loading on the ticket's own day
   leave the pair in doubt?
5. **A damaged file that's still valid CSV gets no warning.**
   - With the example's formulas, a tickets file whose last dockage is cut from `1.9` to `1` gives a false
     leak of 905 kg. Should a last line with no line ending get a warning?
   - A ditto mark (`"`) that's typed by hand in a last, ignored column of two rows running makes them one
     row. If both files have that, the second car is nowhere in the output.
6. **A downgrade on an unpaired car isn't mentioned.** A car that takes 22 days and drops a grade is listed
   as unpaired, with no grades, and the appeals say "none".
7. **An empty car still has a scale bias.** On a train at 0.40%, or borrowing from one, it's named for
   99,600 kg. And with the example's formulas, a ticket of 20 kg and moisture 0 isn't empty, so a load at 14%
   has 14,000 kg put down to drying.
8. **A short train doesn't borrow from another grain,** though the ticket names only the scales. A canola
   car that's 400 kg short, three days after a steady wheat train, has a bias of 0. That's the open
   question in NOTES.md. One of the given cases needs it this way.
9. **The CSV puts an apostrophe before some numbers,** to keep a spreadsheet from changing them. Tickets
   `0088101`, `202601080001` and `12-3` get one, and so does train `007`. A lookup against the terminal's
   file can then miss them. Neither README.md nor NOTES.md mentions it.

The limits that the owner has already accepted were tried too, and are as README.md says:
- Two runs with one name and the same days, 400 and 1,400 kg a car short, give false leaks of 1,000 kg.
- A loading and the next trip's ticket, 21 days apart, are paired if the records between them are lost.
- A train's gain of 2.5% hides a leak of 2,400 kg.
- A lone car's loss of 1,999 kg isn't named.
- A train that's short by 9,000 kg less 8% of each load has its half load listed as a leak of 4,000 kg.

## 2027-01-07, at 29240dd
**One small bug was found.** This review looked where the one above didn't, and its cases are written the
same way: 100,000 kg of wheat a car at $312 a tonne, shared days and formulas of 0, unless it says otherwise.

### The bug: sorting the loadings file changes which cars leaked
**Input.** One train is loaded on January 1 and unloaded on January 8. Every car is 0.4% short, and CPWX 1
has lost 2,000 kg more.

| Car | Loaded kg | Ticket kg |
|-|-|-|
| CPWX 1 | 100,000 | 97,600 |
| CPWX 2 | 100,000 | 99,600 |
| CPWX 3 | 100,000 | 99,600 |
| CPWX 4 | 50,000 | 49,800 |
| CPWX 5 | 50,000 | 49,800 |

Run it with the loadings in that order, and again in the order 2, 3, 1, 4, 5.

**The right answer** is the same both times. README.md and NOTES.md decide a leak from the cars' weights and
days, and the order of the rows says nothing about a car. It should be a leak of 2,000 kg, since the other
four fit one share exactly, at both loads.

**What it did.** The first run says "Cars that probably leaked: none", and has CPWX 1 in the second list. The
second run lists it as a leak of 2,000 kg. The CSV's two columns switch in the same way.

The amount can change too. Give those five cars tickets of 97,600, 98,600, 98,600, 49,300 and 49,300 kg on
January 12, and add 95 full cars that are 400 kg short on January 8. In the first order, CPWX 1 is in the
second list for 2,000 kg. In the other, it's a leak of 1,000 kg.

With cars loaded to 90 or 100 t, shuffling the rows moved 26 of 9,910 named cars to the other list. With loads
spread over 8 t, it moved none. No car dropped out of both lists, and no bias changed.

### What else was tried
- 6,000 random formulas files against exact fractions, with headings, comments and both line endings. All
  matched, and 1,293 were rightly refused. A formula of 60 tiers takes 2 s on 100,000 carloads.
- 2,500 respellings of the example's CSV files, with moved and extra columns, line breaks in cells and headings,
  blank rows and byte-order marks. The report never changed, and every line number was right, in errors too.
- Other ways to write dates, weights, prices and options, and the program's own CSV as input. None was misread.
- 600,000 carloads with known leaks and noise, on trains of 3 to 100 cars. With 20 kg of noise, each leak of
  1,000 kg was named, and no train without one showed a leak. Case 5 has what more noise does.

### For the owner to decide
1. **The car that lost the most can be named for the least.** A 100-car train is 400 kg a car short. Three of its
   cars arrive four days late, and are 10,400, 10,400 and 10,900 kg short. The first two are in the second list
   for 10,000 kg ($3,120) each. The third is a leak of 500 kg ($156), and its other 10,000 kg is in neither list,
   nor in `leaked_kg` or `unclear_kg`. Had it lost 500 kg less, it would be named for 10,000 kg. This follows from
   two rules: a leak is the least of its excesses, and no car is in both lists. README.md's proved rule about a
   car that "lost more than most" reads as if it promised the amount, but for a leak it promises only that the car
   is named. Should such a car be named for all that it lost beyond its train?
2. **A gain within `--max-bias` can hide a leak too.** The limit that you accepted is for gains above it. Of nine
   cars, three gain 1,100 kg, two 1,500 and three 1,900, and the last is 1,500 kg short. The "cars disagree", and
   none is named. With gains of 1,200, 1,500 and 1,800 kg, the last is a leak of 3,000 kg. Is that accepted too?
3. **A figure that can't be right gets no warning.** Each of these is on a steady train of five.
   - A ticket of 94,620 kg that's typed as 946,200 makes the apparent loss -$265,692.96, and values the car's
     downgrade at $29,332.20. The same slip in a loading gives a leak of 851,580 kg.
   - With the example's formulas, a ticket's moisture of 1.4 in place of 14 hides a leak of 10,000 kg.
   - If the tickets of a 92 t and a 100 t car have each other's car numbers, one is a leak of 7,983 kg. The other's
     matching gain is nowhere in the report.

   Should the report list the cars that gained far more than their trains?
4. **A second copy of a ticket can take the car's next trip.** A car is loaded with 90,000 kg on January 1, and its
   ticket of January 8 is issued again on January 22, with a new number and date. The car was reloaded on January 21,
   so the copy is paired with that, for a false loss of 10,400 kg. The real ticket, of January 28, is left unpaired.
   Should there be a shortest trip, as there's a longest?
5. **Errors in moisture readings make false leaks on small trains, and hide real ones.** With the example's
   formulas, and readings that are off by about 0.2 points at each end, one in ten sound trains of three or five cars
   showed a leak, of up to 1,506 kg. At any size of train, fewer than half of the real 1,000 kg leaks were named. At
   0.1 points, it was one in twenty of those trains, and 55% to 100% were named. How good are your readings?
6. **A lost ticket or a stray space can split a train.** Every car here is 2,500 kg short, so a whole train is in
   neither list. Cars are loaded on January 1, 4, 7, 7 and 7, and the ticket for January 4 is lost. The first car is
   then a train by itself, and is named for 2,500 kg. So are two cars of G401 whose train is typed as `G 401`. Should
   an unpaired loading hold its train together?
