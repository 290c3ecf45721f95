# Reviews

## 2027-01-08, at 95cbce8

I ran the built server on Postgres, and made days pass by moving the saved dates back. I tried odd text, nulls, extreme dates and paging, wrong roles and tokens, repeated writes, and swaps, drops and runs all at once. About 16,000 random steps on four homes gave no 500. After each of their runs, no slip had an excluded meal to leave, no listed shortage had stock or an unlisted reserve that could help it, and each new box that I tried to seal was sealed. No refused swap changed anything, though none of those was for `reserve_needed`. With 3,000 households, three years of visits and 300 dishes, a run took 10 to 22 seconds, and sealing a reserve in tight stock up to 24. I didn't try a restart while busy.

### Bug: a sealed box that's all held back hides its client's next week, and a reserve gets her daily meals

Everyone has 7 meals a week, room for 12 and a reserve target of 3, and today is their delivery day.

1. The kitchen has 10 Satay (peanut) and 0 Stew (beef). Enroll Ada, run the packing, and seal her box, number 1.
2. Ada now excludes peanut, so that slip holds everything back. Set the count of Stew to 24, and run the packing. Seal her second box, of 7 daily and 3 reserve Stew, and drop it. That leaves 14 Stew.
3. Box 1 is still there, since a drop with no meals gets 400.
4. Enroll Ben, who also excludes peanut, and run the packing.

**The right answer** is 7 daily Stew for Ben today, 7 for Ada next week, and no reserve. Ada has had this week's delivery, a run "plans the next box of every household", and SPEC.md and rule 3 put her daily meals before his reserve. That's what the run gives if box 1 is deleted first.

**The program** gives Ben 7 daily and 3 reserve Stew, and Ada no new box. `short` and `unpack` are both empty, so nothing warns the kitchen, and Ben's box is sealed and dropped. The runs of the next six days plan nothing for Ada and don't list her as short, so a kitchen that packs a day ahead has no box for her. On day 7 she gets 2 of her 7 meals, while Ben has 3 in reserve.

### For the owner to decide

README.md or NOTES.md names each of these, and some were settled before. I saw each happen, and each could hurt a client. The worst is first.

- **Nobody is called when a meal that's already in the home turns out to be excluded.** Ada excludes peanut and has 10 Stew, and the kitchen then adds peanut to Stew's recipe. No call opens, even when a check finds 4 of them left. They only show on her freezer and her next slip. If she's paused, she gets no slip and isn't in `GET /freezers`.
- **Excluded meals that go missing raise no call.** A check found 3 of 7 excluded Satay. The other 4 are taken to be thrown out, though she may have eaten them.
- **"peanut" doesn't match "peanut oil".** A client who excludes peanut was packed 10 meals of a dish that lists only peanut oil.
- **A drop with no box is refused if the kitchen's count is too low, even of an excluded dish.** Two Satay left with Ada, with the count at 0, got 409 `not_in_stock`. So they aren't in her freezer, and no call opens.
- **Throwing out today's drop can leave a bare freezer looking stocked.** Ada is left 7 Stew on days 0 and 7, and the new 7 spoil and are discarded that day, with no check. The estimate keeps 7, and her next box is a week off. The only warnings are an `eating_less` call and a request for a check.
- **Correcting a check loses that day's drop.** After a check and then a drop, a coordinator removes the check and records it again with the right count. It now follows the drop, so the estimate is 3 where the freezer has 10. The next day she's packed 7 more, which won't fit.
- **A swap of daily meals can take all that another client can eat** (open in NOTES.md). Swapping Ada's 7 Stew for the last 7 Risotto got 200, and left Ben, who excludes beef, with nothing.
- **A swap of excluded meals can push out a second box's reserve** (open in NOTES.md). Ada was then to be left 12 daily meals and no reserve.
- **A paused client's sealed daily meals are kept from others.** Ben was short of all 7, and `unpack` was empty.
- **A freezer can be estimated over its capacity.** A box dropped a week early made 17 in a freezer for 12, and so did a drop after a `full`.
- **A paused client is taken to go on eating,** unless an absence is noted too. After two weeks' pause, Ada's 10 meals were estimated at none, and she was packed 10 more.

### Noticed

README.md's words on `Idempotency-Key` are a little wide. `POST /accounts/:id/token` ignores the key, so a repeat makes the first token stop working. And only a drop with no box has its key remembered for good. A box's drop that's sent again without a key gets 404.
