# Notes

## Open questions
SPEC.md gives no numbers, so these are guesses for the owner to confirm.
- **Is a box a week right?** Each household has one delivery day a week.
- **When is an emergency meal aging, and what becomes of it?** After 90 days in the home. It isn't thrown out: the driver moves it to the daily meals, and a fresh one takes its place.
- **What is "eating much less"?** Half of the planned meals or fewer, out of at least five.
- **When is a dish piling up?** When a check finds three or more that have been there a week.

## Rules that must always hold
1. My box never has an ingredient that I've excluded.
2. My box never has more meals than my freezer is estimated to fit.
3. When stock is short, nobody gets a reserve meal that could have been my daily meal.
4. The boxes never hold more of a dish than the kitchen has counted.
5. I'm not left short of daily meals while there's room in my freezer and a dish that I can eat.
6. A delivery counts once, however often the driver sends it.
7. If I seem to be eating much less, a coordinator is asked to call me.
