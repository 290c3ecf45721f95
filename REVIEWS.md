# Reviews

## 2027-01-08, at 95cbce8

I ran the built server on Postgres, and made days pass by moving the saved dates back. I tried odd text, nulls, extreme dates and paging, wrong roles and tokens, repeated writes, and swaps, drops and runs all at once. About 16,000 random steps on four homes gave no 500. After each of their runs, no slip had an excluded meal to leave, no listed shortage had stock or an unlisted reserve that could help it, and each new box that I tried to seal was sealed. No refused swap changed anything, though none of those was for `reserve_needed`. With 3,000 households, three years of visits and 300 dishes, a run took 10 to 22 seconds, and sealing a reserve in tight stock up to 24. I didn't try a restart while busy.

### Bug: a sealed box that's all held back hides its client's next week, and a reserve gets her daily meals

Everyone has 7 meals a week, room for 12 and a reserve target of 3, and today is their delivery day.

1. The kitchen has 10 Satay (peanut) and 0 Stew (beef). Enroll Ada, run the packing, and seal her box, number 1.
2. Ada now excludes peanut, so that slip holds everything back. Set the count of Stew to 24, and run the packing. Seal her second box, of 7 daily and 3 reserve Stew, and drop it. That leaves 14 Stew.
3. Box 1 is still there, since a drop with no meals gets 400.
4. Enroll Ben, who also excludes peanut, and run the packing.

**The right answer** is 7 daily Stew for Ben today, 7 for Ada next week, and no reserve. Ada has had this week's delivery, a run "plans the next box of every household", and SPEC.md and rule 3 put her daily meals before his reserve. That's what the run gives if box 1 is deleted first.

**The program** gives Ben 7 daily and 3 reserve Stew, and Ada no new box. `short` and `unpack` are both empty, so nothing warns the kitchen, and Ben's box is sealed and dropped. The runs of the next six days plan nothing for Ada and don't list her as short, so a kitchen that packs a day ahead has no box for her. On day 7 she gets 2 of her 7 meals, while Ben has 3 in reserve.

### For the owner to decide

README.md or NOTES.md names each of these, and some were settled before. I saw each happen, and each could hurt a client. The worst is first.

- **Nobody is called when a meal that's already in the home turns out to be excluded.** Ada excludes peanut and has 10 Stew, and the kitchen then adds peanut to Stew's recipe. No call opens, even when a check finds 4 of them left. They only show on her freezer and her next slip. If she's paused, she gets no slip and isn't in `GET /freezers`.
- **Excluded meals that go missing raise no call.** A check found 3 of 7 excluded Satay. The other 4 are taken to be thrown out, though she may have eaten them.
- **"peanut" doesn't match "peanut oil".** A client who excludes peanut was packed 10 meals of a dish that lists only peanut oil.
- **A drop with no box is refused if the kitchen's count is too low, even of an excluded dish.** Two Satay left with Ada, with the count at 0, got 409 `not_in_stock`. So they aren't in her freezer, and no call opens.
- **Throwing out today's drop can leave a bare freezer looking stocked.** Ada is left 7 Stew on days 0 and 7, and the new 7 spoil and are discarded that day, with no check. The estimate keeps 7, and her next box is a week off. The only warnings are an `eating_less` call and a request for a check.
- **Correcting a check loses that day's drop.** After a check and then a drop, a coordinator removes the check and records it again with the right count. It now follows the drop, so the estimate is 3 where the freezer has 10. The next day she's packed 7 more, which won't fit.
- **A swap of daily meals can take all that another client can eat** (open in NOTES.md). Swapping Ada's 7 Stew for the last 7 Risotto got 200, and left Ben, who excludes beef, with nothing.
- **A swap of excluded meals can push out a second box's reserve** (open in NOTES.md). Ada was then to be left 12 daily meals and no reserve.
- **A paused client's sealed daily meals are kept from others.** Ben was short of all 7, and `unpack` was empty.
- **A freezer can be estimated over its capacity.** A box dropped a week early made 17 in a freezer for 12, and so did a drop after a `full`.
- **A paused client is taken to go on eating,** unless an absence is noted too. After two weeks' pause, Ada's 10 meals were estimated at none, and she was packed 10 more.

### Noticed

README.md's words on `Idempotency-Key` are a little wide. `POST /accounts/:id/token` ignores the key, so a repeat makes the first token stop working. And only a drop with no box has its key remembered for good. A box's drop that's sent again without a key gets 404.

## 2027-01-08, a second review, at 71b531f

I looked where the first review didn't, again on the built server, moving the saved dates back. The bugs came from following single clients for up to eight weeks, through storms, short boxes and lifted exclusions. These showed nothing wrong:

- **Restarts while busy.** Eight callers retried with their keys against two copies of the server, through 33 kills and 14 cuts of the database's connections. Each of 4,165 reports was saved once, no note was lost, and the kitchen's counts added up.
- **Tight stock.** In 624 small random services, about half with a restock day, 6,240 swaps got the same answers as a separate model, 489 of them `reserve_needed`. Each run packed as many daily meals as was possible, and had something to `unpack` whenever a sealed reserve could help.
- **Size.** With 3,000 households, a run that needed many trades took about 3 seconds, and one with five years of visits up to 13.
- Three time zones, and a refused drop that was sent again with its key.

I didn't try upgrading an older database, or restarting Postgres itself.

Unless a case says otherwise, the kitchen has 100 Stew (beef). Ada is enrolled on day 0, her delivery day, with 7 meals a week, room for 12 and a reserve target of 3. Each box is planned by a run, sealed and dropped whole.

### Bug 1: eating the reserve in a storm hides a later week of uneaten meals

1. On day 0, Ada's box has 7 daily and 3 reserve meals.
2. A storm holds up the next until day 10, so she eats her reserve on days 7 to 9. That box has 4 daily and 3 reserve.
3. She gets 7 daily on day 14, and 7 on day 21. From day 21 she eats nothing.
4. On day 28, when it's asked for, a check finds 7 daily and 3 reserve.

**The right answer** is an `eating_less` call. The check shows a whole week of her meals uneaten (rule 8), and NOTES.md says that days with no daily meals don't count. A call does open without the storm (21 eaten of 28), and with the storm but no reserve (18 of 25).

**The program** opens no call, though it lists those 7 Stew as piling up. It only asks for a check on day 35. There's no call either if, in place of the storm, day 7's box has only 4 meals because stock is short.

A larger reserve makes it worse. With a reserve of 7, room for 20 and boxes on days 0, 14 and 21, a check on day 28 finds 7 daily and 7 reserve. No call opens, and the next check isn't asked for until day 56, five weeks after she stopped eating.

### Bug 2: after an exclusion is lifted, throwing out a week of uneaten meals raises no call

1. On day 0, Ada's box has 7 daily and 3 reserve Stew. She eats none.
2. On day 1 a coordinator excludes beef for her by mistake, and on day 2 takes that back.
3. On day 7 the driver discards all 7 daily Stew, and then records a check of 3 reserve. That's the order that README.md advises.

**The right answer** is an `eating_less` call, with 0 eaten of 6 (rule 7). She had daily meals that she could eat on six days, and keeping to the plan wouldn't have used them up. That call opens if a check counts the 7 instead. Without step 2, it opens with 0 of 7.

**The program** opens no call. The same happens if she excludes peanut, and the kitchen lists that in Stew from day 1 to day 2. The next check then isn't asked for until day 35.

### Bug 3, a small one: with seven or eight dishes, a liked one comes hardly more often

The kitchen has 1,000 each of seven dishes, and Ada likes the first. She gets a box each week for eight weeks.

**The right answer** is about 14 daily meals of that dish and 7 of each other, since NOTES.md says that "a liked one comes about twice as often". With six dishes it's 16 and 8.

**The program** gives her 8 of each. With eight dishes, she gets 8 of the liked one, and 6 or 7 of each other.

### For the owner to decide

These keep to NOTES.md, and aren't on the first review's list. I saw each happen. The worst is first.

- **Closing a call also closes reports that the coordinator hasn't seen.** A coordinator reads a `worry` call that has one note. While they're on the phone, a driver adds another, about gas. The close gets 204 and leaves no open call, so the second note is only among the closed ones.
- **A new exclusion trusts the guess about which dishes were eaten.** Ada, who has no reserve, is left 4 Satay and 3 Stew, and on day 4 excludes peanut. The estimate has her eat the Satay first, so her freezer shows nothing excluded, and her next slip has no `take_away` or `needs_check`. All 3 meals that are really left may be Satay.
- **A client who eats nothing during a storm raises no call.** Ada has a reserve of 7 and room for 20, and day 7's box never comes. On day 14 a check finds the whole reserve and nothing else, so she has eaten 7 meals in 14 days. No call opens, and no early check is asked for, since days with no daily meals don't count.
- **Correcting a drop takes its meals off the kitchen's count twice.** A drop of 10 was removed, and recorded again as 9 with no box. The count fell from 100 to 81, so runs can't use 10 real meals until the kitchen counts again.
- **Variety doesn't look at earlier weeks.** The kitchen had 100 each of seven dishes, and 50 each of thirteen more. Ada got the same seven for eight weeks, and none of the others.
