# Reviews

## 8 January 2027, at 09d6902

### What was tried
All of it ran on the built server, with Chromium for the page.
- 70 random kitchens with meals, skips, closed dates, takes for meals, undos and set-aside food. A food's timeline and Plan's short total matched a separate day-by-day model in every one.
- Strangers, a cook on People, a disabled user, two managers demoting each other at once, and takes racing against setting aside. A repeated take across a killed server, and restarts with other values of ADMIN_EMAIL.
- The Take, correction and meal dialogs while someone else changed their rows, and a reload in the middle of recording a delivery.
- Odd amounts in English and German, dates in the years 0 and 9999, odd time zones, long names, and phones of 360 and 390 px.
- One food with 300 deliveries, 721 meals and 104 closed dates. The server answered in 0.1 s, and that food's screen took about 3 s to follow a typed need.

None of this lost saved data, let anyone do what they may not, or used a unit late or twice. The three bugs are all in the page.

### Bugs, worst first
**1. The Take dialog closes by itself when someone else takes the same food.**
- Input: 25 foods each have a delivery for use in 9 days. Milk has 2 liters for use by tomorrow, and more for use in 19 days. Ann opens Take on Milk in the Pantry, and types 6 for the later delivery. Before she saves, someone else takes the 2 liters, which sorts Milk onto the table's second page.
- Right: the dialog stays, and saves her 6 liters. NOTES.md says that a dialog saves what it was filled in with, or is refused, whatever others have done meanwhile.
- Seen: within 4 s the dialog and Milk's row are gone, and nothing is saved or refused. A notice says "This page has changed, and your text may not have been saved. You had typed: “6”", and names no food. Unless she finds Milk and starts again, the pantry keeps 6 liters that have left.
- Also: a cook's "Correct a delivery" closes with the same notice if a manager sets some of that delivery aside. It should be refused with the reason.

**2. On a phone, a manager can't read some weekly needs.**
- Input: Dill needs 12 bunches a week, and Chicken 150 portions. A manager opens Normal week at 390 px.
- Right: the fields show 12 and 150. That screen gives a manager the need nowhere else, and every surplus rests on it.
- Seen: both show "1..". On Chicken's own screen the field shows "1." beside "portions". 120 kg and 48 cartons fit, and the saved values are right.

**3. When two managers change a meal, one is asked about a food by its internal id.**
- Input: Pilaf needs 2 kg of Rice and 3 of Oil, and two managers open Change. The first types 20 for Rice. The second removes Rice, and saves. The first saves.
- Right: the question names Rice, since the manager has to know which of up to 20 foods they're keeping or dropping.
- Seen: "Lines: “06648fb40a8c38fe47042a1e974d5c04” was removed while you were editing, and you've changed it", with Keep mine and Use theirs. Nothing is overwritten unasked.

### For the owner to decide
Each of these follows a rule or a limit that's written down, and each was seen.
1. **Through rounding, a take for today's meal can move a unit on another date.** Milk needs 10 a week, and has 30 liters for use by today and 2 by tomorrow. Pudding today needs 6. After a take of 2 for no meal, today needs 5 and tomorrow 2. After a take of 6 for Pudding, today needs none and tomorrow 1, so one of tomorrow's liters becomes surplus. That follows NOTES.md's rounding, but the ticket says that such a take never comes off another date. Is one unit acceptable?
2. **Food can be taken for a meal that comes after its use-by date** (NOTES.md's open question). Chicken for use by today was taken for a stew in 6 days with no warning, and the stew was no longer short. Nothing then shows that its chicken will be 6 days past its date.
3. **Moving a meal hides what was taken for it.** With all 21 kg taken, Stew was moved by a day. Plan then said "21 short that day", and only the Log still tied the take to Stew. The ticket asks for that figure, but the kitchen may buy it all again. Should the meal's form warn of it?
4. **A wrong last date closes up to a year, with no question.** Closing tomorrow through 365 days ahead turned 90 of 100 cans that would have been used into surplus. Putting that right takes 365 presses of Reopen.
5. **A hand-over doesn't ask while other set-aside food could cover the need.** Two deliveries of rice each had 5 kg set aside, and a new meal needed 5. The first went with no question, and only the second asked. That matters if both were promised.
6. **A take that's noted after the food's date is refused, even from a manager.** Food that was cooked on its last evening and noted the next morning has to be logged as thrown out, unless a manager changes its date.
7. **One cook's script can stop everyone's Pantry, Plan and Normal week.** A million takes of one unit for a meal were accepted in 47 s, and those screens' queries then failed for lack of memory. README.md says that this lasts a week. With 540,000 they answered, in up to 4 s.
8. **A disabled manager's invitations still work.** One invited a second address as a manager, and was then disabled. The link still made a working manager. People does list the invitation, so it can be deleted.
