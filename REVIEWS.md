# Reviews

## 2027-01-07, at f190f62
**No bug was found.** Several rules give answers that could cost money, and are listed below.

### What was tried
- The 22 given cases, which all match.
- 2,000 random seasons against a separate model of README.md, with and without a period. They had
  returning cars, lost and doubled records, reused names, mixed grains, empty cars and missing prices.
  The pairs, parts, trains, borrowing, scales' rows, second list, appeals and statements all matched.
  The model didn't decide leaks. It checked their limits, and that the report and the CSV agree.
- The edges of 0 and 60 days, 2,000 kg and `--max-bias`, and extreme weights, prices, dates and options.
- Odd numbers, names, quotes, encodings and formulas. Files that were doubled, swapped, empty, cut short,
  linked or piped, and a full disk. Nothing panicked.
- 100,000 carloads as one train, as many short trains and on many scales, each in under a second. Only
  100 cars with 1,000 trips each were slower, at 7 s.

### For the owner to decide
Unless it says otherwise, each car is loaded with 100,000 kg of wheat at $312 a tonne, a train's cars share
their days, and both formulas are 0.

1. **If half of a train loses grain, even an empty car can be in neither list.** Of four cars, two are
   400 kg short and two arrive empty. No car is named for the $62,400. The train's row says "cars
   disagree", with a loss of 200,800 kg. Of three cars that are 400, 10,400 and 30,400 kg short, only the
   last is named, for 20,000 kg. On a train of one or two, each of these losses is named in full.
   Should a train that isn't steady be treated so too?
2. **Two leaks among three cars become scale bias, which is then lent.** A 100-car train shows 0.40%. Five
   days later, three cars are 400, 1,700 and 1,900 kg short, and are "steady" at 1.70%. Four days after
   that, a lone car is 3,400 kg short. It borrows 1,700 kg, and is in neither list. At 0.40%, it would be
   named for 3,000 kg. Should so small a train lend, when it's far from its scales' other trains?
3. **A car that's unloaded in two parts, four days apart, shows a false loss.** It has tickets for
   60,000 kg on January 8 and 39,600 kg on January 12. The second list names 40,000 kg, worth $12,480, and
   the later ticket is listed as unpaired. NOTES.md gives this rule. Should the pair be left in doubt?
4. **One lost ticket and one wrong date can join two trips.** A car is loaded on January 1, and that ticket
   is lost. It's loaded with 90,000 kg on January 21, and that ticket, for 89,600 kg, also says January 21.
   It's paired with January 1, for a false loss of 10,400 kg. Should a loading on the ticket's own day
   leave the pair in doubt?
5. **A damaged file that's still valid CSV gets no warning.**
   - With the example's formulas, a tickets file whose last dockage is cut from `1.9` to `1` gives a false
     leak of 905 kg. Should a last line with no line ending get a warning?
   - A ditto mark (`"`) that's typed by hand in a last, ignored column of two rows running makes them one
     row. If both files have that, the second car is nowhere in the output.
6. **A downgrade on an unpaired car isn't mentioned.** A car that takes 22 days and drops a grade is listed
   as unpaired, with no grades, and the appeals say "none".
7. **An empty car still has a scale bias.** On a train at 0.40%, or borrowing from one, it's named for
   99,600 kg. And with the example's formulas, a ticket of 20 kg and moisture 0 isn't empty, so a load at 14%
   has 14,000 kg put down to drying.
8. **A short train doesn't borrow from another grain,** though the ticket names only the scales. A canola
   car that's 400 kg short, three days after a steady wheat train, has a bias of 0. That's the open
   question in NOTES.md. One of the given cases needs it this way.
9. **The CSV puts an apostrophe before some numbers,** to keep a spreadsheet from changing them. Tickets
   `0088101`, `202601080001` and `12-3` get one, and so does train `007`. A lookup against the terminal's
   file can then miss them. Neither README.md nor NOTES.md mentions it.

The limits that the owner has already accepted were tried too, and are as README.md says:
- Two runs with one name and the same days, 400 and 1,400 kg a car short, give false leaks of 1,000 kg.
- A loading and the next trip's ticket, 21 days apart, are paired if the records between them are lost.
- A train's gain of 2.5% hides a leak of 2,400 kg.
- A lone car's loss of 1,999 kg isn't named.
- A train that's short by 9,000 kg less 8% of each load has its half load listed as a leak of 4,000 kg.
