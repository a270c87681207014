# Notes

## Rules that must always hold
1. An unload ticket pairs with only one loading, which is an earlier loading of that car, and no
   loading is paired twice. Where the records leave a pair in doubt, it isn't made, so a lost record
   doesn't shift a car's other trips onto the wrong tickets.
2. Moisture, cleaning, scale bias and apparent loss add up to the weight difference, in whole
   kilograms. Their values add up to the difference's, and the values in Steady scale bias add up to
   the scale bias's, to the cent.
3. A difference shared by a whole train is never reported as individual leaking cars. A train of three
   or more, all short by one amount or one share, is in neither list of losses.
4. A car that clearly lost more than its train is named in just one list, for all of that, up to its
   apparent loss. That's whatever its days or its load, and the CSV agrees.
5. No appeal is advised unless winning would pay more than the appeal costs.
6. No record disappears: each is paired, listed as unpaired, or refused with its line number. On the
   same files, back-to-back periods show each paired car and unpaired record once, in the period that it
   belongs to, with the figures it has without a period. Their kilograms and dollars add up exactly to
   those of one long period.
7. In transit at start plus shipped equals arrived plus no ticket plus in transit at end, in cars,
   kilograms and cents. Each period starts with what the last one ended with.
8. One grain's weights never change another grain's bias or leaks.
9. The order of the rows never changes a car's figures or its list, except by choosing between two
   lenders of one date.

## Other rules
### Input
- One mistake in a file stops the run, even if it's outside the period, and no report is printed. So does a
  formula that's missing for a paired car's grain, divides by zero or gives more than 1,000,000 kg either way.
- A mistake in the period's options is reported before any file is read, and of two impossible dates only
  the first is named.
- A weight is a whole number up to 1,000,000 kg, and only a ticket's can be 0. A percentage is below
  100, a price or a fee is at most $1,000,000, and each has at most two decimal places.
- Names ignore case and the kind and number of spaces, and are printed in capitals. A car's number also
  ignores spaces, hyphens and leading zeros.
- A ticket number that one terminal uses twice is refused, and so is a second price for a grade.
- A formula is worked out exactly, and rounded once. An empty car's formulas have to be there, but aren't
  worked out.
- Formulas for a grain that wasn't loaded get a warning. The CSV's warnings count only what the report would
  list, and the one about gains comes last. No warning changes the exit code.

### Pairs, bias and losses
- Two tickets or two loadings for one trip are never added together. A second ticket leaves the first
  unpaired whatever its grain, terminal or weight.
- A train is short by its paired cars in all, however many were loaded and however many a period shows.
- Of two steady trains on one date, the later in the Trains table lends. It lends its exact rate, even if
  that's 0.
- Of two middle cars or trains, the one that's shorter of weight counts as the median.
- A rate is rounded up to a millionth, and can be a gain. Limits go by that rate, so a train that shows
  `5.00%` can be badly short.
- If a train's scatter is above 300 kg, its cars "disagree", whatever its rate.
- A car is a leak only if its apparent loss, and its excesses over its train and over its companions, all
  reach `--leak-kg` and five times the largest of those groups' scatters.
- A car isn't a leak if an amount and a rate that its train could share explain it, to within a
  kilogram. The rate is at most 5% either way, and has to suit the train's lighter and heavier cars,
  give or take 300 kg. Of two cars with one load, the one that's shorter of weight counts as the heavier.
- Rounding counts like any other noise in the second list. So with a `--leak-kg` of a few kilograms, a
  train whose one share was rounded to whole kilograms can have cars in it, for those few kilograms.

### Values
- Halves of a kilogram or a cent round away from zero. A negative part is a gain.
- A car's loaded weight, ticket weight, moisture, cleaning and scale bias are each valued to the cent, and
  then summed. The difference and the apparent loss take what's left, so 0 kg can be worth a few cents.
- An appeal is valued on the ticket's weight, with no regard to deadlines or the chance of winning.
- A loss, a gain or a grade change with no price is still listed, with no value. In a `Value as loaded`
  column, a car with no price is worth $0.00, and a line under the Statement or Weights table counts those.
  A price of 0 is a price.

### What's shown
- Losses and gains are listed largest first, at the loaded grade's price. The second list and the gains are
  printed only if they have any cars.
- Trains are in the order of their first loadings, and so are a train's cars in the CSV: by date, and
  then by line. "Loadings with no ticket" and "Cars in transit" are in the order of the loadings file.
- A train that borrows shows the lender's rate, and a `Finding` like `bias from G1 of 2026-01-01`.
- A period shows each train that has a car in it. Its place, `Loaded`, `Shared` and `Finding` are the whole
  train's, its kilograms are the period's, and a split train's `Cars` reads like `3 of 5`.
- "Steady scale bias" counts each steady train that's shown, and values only the cars shown. A train that
  borrows adds to the value alone, so a row can have 0 trains, and `-` for each rate. The rows are in the
  order of their first train that's steady or borrows.
- The Statement starts at the close of the day before `--from`, and ends at the close of `--to`. By default,
  a car that's loaded on January 1 is in transit at the close of January 22, but not of January 23.
- The Statement's `Cars` counts loadings, so a car that's loaded twice counts twice. "Cars in transit" ends
  the report, and lists its last row's loadings.
