# Notes

## Open questions for the owner
- **What form do the supplied formulas take?** The brief doesn't say. They're lines of arithmetic in a
  file that the user names, and the program has none of its own.
- **Which weight is on a ticket?** It's taken to be the net weight that was paid on, after dockage.
  A terminal that prints the weight before dockage needs the formula `cleaning = 0`.
- **Are the thresholds right for this cooperative?** 21 days in transit, 300 kg for a leak and 2% for
  the largest believable scale bias are guesses, so each is an option.

## Rules that must always hold
1. An unload ticket pairs with only one loading, which is an earlier loading of that car, and no
   loading is paired twice.
2. A ticket is never paired with a loading from another of the car's trips. Where the records leave
   that in doubt, it stays unpaired.
3. Moisture, cleaning, scale bias and apparent loss add up to the weight difference, in whole
   kilograms.
4. A difference shared by a whole train is never reported as individual leaking cars.
5. I'm never told to appeal a grade unless winning would pay more than the appeal costs.
6. No record disappears: each is paired, listed as unpaired, or refused with its line number.
