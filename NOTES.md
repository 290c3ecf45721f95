# Notes

## Open questions
- **Should a week of uneaten daily meals raise a call if the reserve went while there were daily meals to eat?** It doesn't. Those reserve meals are taken to have been eaten in their place, so 7 daily meals left and 3 of the reserve gone is 4 uneaten. No report can tell that from a reserve that was eaten as well, or went to guests.
- **Should a client's next week come before other reserves while a sealed box of theirs is due, with only a meal or two to leave?** It doesn't until that box is dropped, since only one that's all held back is passed over.

## Rules that must always hold
1. My box never has an ingredient that I've excluded.
2. My box never has more meals than my freezer is estimated to fit.
3. Whatever the restock day, nobody gets a reserve meal that could have been my daily meal.
4. The boxes never hold more of a dish than the kitchen has counted.
5. My box isn't short of daily meals while there's room in my freezer and a spare meal that I can eat.
6. A delivery counts once, however often the driver sends it.
7. If I seem to be eating much less, a coordinator is asked to call me.
8. If a check shows a week of my meals uneaten, five or more, a coordinator is asked to call me.
9. If an excluded meal is left in my home, a coordinator is asked to call me.
10. A door report never makes up a meal, or takes my estimate over my freezer's capacity at its own place among the reports.
11. If nobody answers my door on a day when I'm meant to be home, a coordinator is asked to call me.
12. If a check finds that I have nothing to eat when you thought I had, a coordinator is asked to call me.
13. A swap never changes how many daily meals, or how many reserve meals, my box has.
14. A swap that's refused changes nothing.
15. If a dish that may be in my home becomes excluded for me, a coordinator is asked to call me.
16. Neither eating my reserve nor a lifted exclusion hides a later week of my uneaten meals.
17. A call about me is never closed with news that came after the coordinator read it.

## Other rules
Ingredients and dishes
- Dishes and exclusions may only name listed ingredients. Case is ignored, but otherwise names match exactly, so a dish with "peanut oil" has to list "peanut" too.
- A corrected recipe applies to meals that are already in boxes and freezers. A dish is never deleted, so retire it with a count of 0.

The estimate
- Meals are eaten at the plan's rate on days at home, after that day's visits. A new plan doesn't change earlier days.
- The oldest daily meal goes first, then dishes that the last check found piling up, and then the reserve. From the day that a dish is excluded until the day that it's allowed again, it takes room and isn't eaten.
- A check replaces the estimate, even if it finds more than the capacity. The meals that it finds are taken to be the newest that could be there. A reserve meal that nobody recorded is taken to be aging.
- A discard that follows a drop on the same day is taken to be of older meals, if they could all have been there. A door report between them doesn't change that, unless it's a `full` that could bring back an aging reserve. To throw out what has just come, record a check first. An excluded dish is discarded whatever its age, and from either the daily meals or the reserve, unless it's allowed again that same day.
- A `full` brings back the meals that were taken to be eaten since the last check or enrollment, the last eaten first, each with its dish, shelf and age. It stops at the capacity, as that was when it was recorded, or when none are left. A drop that follows it is added on top, even if the `full` was recorded later. It doesn't change `checked_on`, the pace or the piles.
- A meal that was thought eaten doesn't come back once a discard has accounted for it. That's the last eaten of the discarded dish, from the same shelf if possible, or else the last eaten of any dish. One that's then taken to have been eaten in its place can come back.
- If a check finds that a client eats more slowly than planned, that pace is assumed for 28 days. It's never under half of the plan, or over all of it.
- A check is asked for after 28 days, or after 7 if the client seems to be eating much less, or the last check showed more than half a week's plan uneaten, or found that they had run out. After a `full` or a `no_answer`, even on a day away, it's asked for until one follows that report.
- A report may be dated from enrollment to today. Removing a drop doesn't put its meals back in the kitchen's count.

Boxes
- Each household has one delivery day a week.
- A box tops up the daily meals to cover the days at home until the next delivery day, and the reserve to its target.
- A reserve meal is aging after 90 days in the home. It isn't thrown out: the driver moves it to the daily meals, and a fresh one takes its place.
- A client who's away on their delivery day gets a box on their first day back. After their first drop or delivery day, a box is due at once if the daily meals won't last the week, and either this week's box never came or they won't last the day. After a drop, that's tomorrow at the soonest.
- A shortage is spread so that each household has about the same fraction of what it needs. The odd meal goes to the box that's due soonest.
- Until the restock day comes, the boxes that are due before it share the daily meals first, and later boxes share the rest. Dishes are still traded between them. Reserves, seals and `unpack` count everyone's daily meals. Setting the day plans no boxes by itself, and a sealed box that's due after it doesn't give way to an earlier one.
- While someone is short of daily meals, a reserve is only packed from dishes that can't help them, even by a trade. If a shortage comes after it's sealed, the next run asks the kitchen to unpack it. Until they do, it can still be dropped. No run asks for a paused client's sealed daily meals, or held-back ones.
- A box favors the dishes that the freezer has fewest of, and a liked one comes up to twice as often, but hardly more if there are as many dishes as it has meals. One that's disliked or piling up is only picked when no other that the client can eat is left in stock.
- A dish is piling up from a check that finds three or more daily meals of it that have been there a week, until the next check. Its meals still count as food in the home until they're discarded.
- A dish is also piling up while daily meals of it were discarded on two or more days, among today and the 27 before, even for a box that's due later. A discard that was made while it was excluded doesn't count. Its count is the number discarded, unless the last check found it piling up. A check doesn't clear it.
- A household that's due a box, has none sealed with a meal that they can eat, and gets no meals has an empty box, if that day's slip would have something to `take_away` or `needs_check`. A run's `boxes` doesn't count it. It can't be sealed or dropped, so it stays until it's deleted or the next run replaces it.
- A run brings a sealed box forward if its household is due a box sooner, and never puts one off. If it falls short, the household gets a second box for the same day, or for their first day back.
- A sealed box that's all held back doesn't set the day of its client's next box, at a run, a seal or a swap. Those of its meals that they can eat, and that will fit by then, count toward that one. It keeps its meals until it's deleted or swapped.
- A box can't be sealed if its slip holds anything back, or its client isn't expecting it. One with a reserve also can't be if any of its dishes could feed someone whose daily meals aren't covered by their own boxes and the unpacked stock. Running the packing again clears each of those.
- Any of a box's meals can be dropped, even held-back ones, since a drop records what happened. The exception is an unsealed box's reserve, which gets the same test as at a seal. If that was left anyway, record it as a drop with no box.
- A box may be dropped early. Its slip is still for its own day, so it may overfill the freezer.
- A lower count, or a drop with no box, plans the unsealed boxes again if they no longer fit the count. It's refused if the sealed ones wouldn't.

Swaps
- A swap to a dish that the client excludes is refused, by rule 1.
- By rule 3, a swap of reserve meals is refused if any of the new ones would be needed: a run would pack more daily meals if it could use them. Unlike at a seal, the box's other dishes don't matter, and nor do unsealed boxes. If the box had nothing that its client can eat, their own next box counts as it did before the swap.
- By the same rule, a swap of daily meals is refused if more sealed reserve meals, in any box, would then be needed than before.
- Otherwise a swap of daily meals may take stock that someone else needs, unless it's planned in their box. The next run lists them as `short`, and if the swapped box has a reserve, it asks to have that box unpacked.
- Excluded meals can be swapped even after a second box has made up for them. That box keeps its meals, but its slip holds back any that no longer fit.
- A client's being away or paused doesn't stop a swap.

Calls
- A client is eating much less if, out of at least five planned meals, half or fewer were eaten, or more than a week's plan weren't. Exactly a week's plan is enough if that's five meals or more.
- Wherever an appetite is judged, a week's plan is the smallest that was in force on the report's day or the seven before. A plan that was replaced on the day that it began never was.
- A check is judged against an earlier check, and a discard of meals that were thought eaten, or a `full` that brings any back, against about the last two weeks. Days away and days with no daily meals don't count. Once a slow eater would have run out by keeping to the plan, a day only counts if the next check finds a daily meal that was there on it. The same goes for a day that only a `full` shows to have had meals.
- A reserve meal that's eaten on a day that doesn't count isn't among a call's `eaten`. The reserve meals that a check finds gone are put down to such days first, even ones on which all of the meals were excluded, and any others were eaten in place of daily meals. A slow eater's aging reserve that was moved after such a day is taken to have been eaten on it.
- If a check finds fewer of an excluded dish than were estimated, on both shelves together, the missing ones are judged as discarded and not as eaten. That goes by what was excluded when the check was recorded, or at the end of its day if it was recorded later.
- An `eating_less` call goes by the latest report that was judged. But if a late report or absence leaves a check from its day on showing a week's meals uneaten, that raises one too, unless there has been a call about that check's day or a later one.
- A drop that leaves a dish which the client excludes when it's recorded, whatever its day, succeeds and opens an `excluded_meal` call. A later one adds its dishes to that call, or opens another if it was closed. A late drop of a dish that's no longer excluded opens none.
- A change of recipe or exclusions does the same for each dish that the client could eat just before it and now can't, if it may be in their home. That's if their last check lists it, or a drop after that check left it, or any drop did if there's no check. Reports go by their day, and then by the order in which they were recorded. Both shelves count. Discards don't matter, nor does being paused or away. It's decided at the change, so a check that's recorded or removed afterward opens none.
- A `no_answer` opens a call unless the client is away that day. If a change to their absences makes it a day at home, the call opens then, unless a `no_answer` call of theirs, open or closed, has that day.
- A `worry` opens a call. Its note is kept only on that call, and stays there if the report is removed.
- A check opens a `ran_out` call if it finds no meal that the client can eat, on either shelf, and the estimate just before it had one. That's decided once, by what's known when it's recorded, whatever its day, and so is the early check that follows. Exclusions are timed as for a check's missing meals.
- A later `no_answer`, `worry` or running out adds its day to the open call for that reason, or opens another if it was closed.
- A report that only repeats what its call has, such as the same day or the same dish, leaves the `revision` as it is. So does closing the call.
- A household has at most one open call for each reason. Only a coordinator closes it, even if its report is removed. A report whose `eating_less` call was closed raises no other. Removing that report can raise one for an earlier report.
