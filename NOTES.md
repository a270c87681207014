# Notes

## Rules that must always hold
1. An unload ticket pairs with only one loading, which is an earlier loading of that car, and no
   loading is paired twice. Where the records leave a pair in doubt, it isn't made, so a lost record
   doesn't shift a car's other trips onto the wrong tickets.
2. Moisture, cleaning, scale bias and apparent loss add up to the weight difference, in whole
   kilograms. Their values add up to the difference's, and the values in Steady scale bias add up to
   the scale bias's, to the cent.
3. A difference shared by a whole train is never reported as individual leaking cars. A train of three
   or more, all short by one amount or one share, is in neither list of losses.
4. A car that clearly lost more than its train is named in just one list, for all of that, up to its
   apparent loss. That's whatever its days or its load, and the CSV agrees.
5. No appeal is advised unless winning would pay more than the appeal costs.
6. No record disappears: each is paired, listed as unpaired, or refused with its line number. On the
   same files, back-to-back periods show each paired car and unpaired record once, in the period that it
   belongs to, with the figures it has without a period. Their kilograms and dollars add up exactly to
   those of one long period.
7. In transit at start plus shipped equals arrived plus no ticket plus in transit at end, in cars,
   kilograms and cents. Each period starts with what the last one ended with.
8. One grain's weights never change another grain's bias or leaks.
9. The order of the rows never changes a car's figures or its list, except by choosing between two
   lenders of one date.

## Other rules
- One mistake in a file stops the run, and no report is printed. So does a formula that's missing for
  a paired car's grain, divides by zero or gives more than 1,000,000 kg either way. An empty car's
  formulas have to be there too, but aren't worked out.
- A mistake outside the period stops the run too. A mistake in the period's options is reported before
  any file is read, and of two impossible dates only the first is named.
- A weight is a whole number up to 1,000,000 kg, and only a ticket's can be 0. A percentage is below
  100, a price or a fee is at most $1,000,000, and each has at most two decimal places.
- Names ignore case and the kind and number of spaces, and are printed in capitals. A car's number also
  ignores spaces, hyphens and leading zeros.
- A ticket number that one terminal uses twice is refused, and so is a second price for a grade.
- Two tickets or two loadings for one trip are never added together. Two loadings that are more than
  three days apart look like two trips with a lost ticket, so the last is paired.
- A second ticket leaves the first unpaired whatever its grain, terminal or weight.
- Trains are in the order of their first loadings, and so are a train's cars in the CSV: by date, and
  then by line. A train that a period splits keeps the whole train's place.
- "Loadings with no ticket" and "Cars in transit" are in the order of the loadings file.
- The Statement's `Cars` counts loadings, so a car that's loaded twice counts twice. Two loadings of a
  car on one day don't end each other's transit.
- "Steady scale bias" counts a split steady train in each period that shows it, but values only the
  period's cars. Its rows are in the order of their first train shown that's steady or borrows.
- A train is short if it has one or two paired cars in all, however many were loaded and however many a
  period shows. So a long train borrows until its third car is paired.
- A steady rate of 0 is borrowed like any other.
- Of two middle cars or trains, the one that's shorter of weight counts as the median.
- If a train's scatter is above 300 kg, its cars "disagree". A leak has to be at least five times the
  scatter, of its train and of its companions.
- A car is a leak only if its apparent loss, and its excesses over its train and over its companions, all
  reach `--leak-kg` and five times the scatter.
- A car isn't a leak if an amount and a rate that its train could share explain it, to within a
  kilogram. The rate is at most 5% either way, and has to suit the train's lighter and heavier cars,
  give or take 300 kg. Of two cars with one load, the one that's shorter of weight counts as the heavier.
- Whether a train's rate is above 5% goes by its exact rate, so a train that shows `5.00%` can be. Its
  smallest rate is rounded up to a millionth, and can be a gain.
- The second list is ordered and valued as the leaks are, and is printed only if it has any cars.
- Rounding counts like any other noise in the second list. So with a `--leak-kg` of a few kilograms, a
  train whose one share was rounded to whole kilograms can have cars in it, for those few kilograms.
- A leak is valued at the loaded grade's price.
- `--leak-kg` has no effect on which gains are listed.
- An appeal is valued on the ticket's weight, with no regard to deadlines or the chance of winning.
- A leak or a grade change with no price is still listed, with no value. In a `Value as loaded` column,
  a car with no price is worth $0.00. A price of 0 is a price, so its cars aren't counted as having none.
- Halves of a kilogram or a cent round away from zero. A negative part is a gain.
- Formulas for a grain that wasn't loaded get a warning, and so do unpaired records under `--csv`.
  With a period, those are only the ones that its report lists as unpaired. The warning about gains
  comes last, and none of these changes the exit code.
