# Notes

## Open questions about the spec
- **Is a revised life the whole life, or what's left of it?** It's taken as the whole life, counted
  from the asset's start, so the `life` column means the same on every row.
- **Can a schedule switch back?** After a life is lengthened, declining balance may again write off
  more. The spec speaks of one switch, so the schedule stays on straight line.
- **What if a revised life is already over on its date?** Honoring it would change earlier months,
  and writing off the rest at once could hide a slip, so the file is refused.
- **Which year is meant?** The calendar year. There's no setting for another fiscal year.

## Rules that must always hold
1. Every schedule ends exactly at salvage value, to the cent, in the year that the life ends.
2. The value left never dips below salvage, and never goes up.
3. The books add up: each year's value left is the year before's less its depreciation.
4. The switch comes in the first year that straight line writes off more, with both methods
   compared over the same months.
5. A revised life never changes earlier years.
6. A file with a mistake in it gives no schedules, so nobody books from a partial report.
