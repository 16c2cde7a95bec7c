# Reviews

## 8 January 2027, at 09d6902

### What was tried
All of it ran on the built server, with Chromium for the page.
- 70 random kitchens with meals, skips, closed dates, takes for meals, undos and set-aside food. A food's timeline and Plan's short total matched a separate day-by-day model in every one.
- Strangers, a cook on People, a disabled user, two managers demoting each other at once, and takes racing against setting aside. A repeated take across a killed server, and restarts with other values of ADMIN_EMAIL.
- The Take, correction and meal dialogs while someone else changed their rows, and a reload in the middle of recording a delivery.
- Odd amounts in English and German, dates in the years 0 and 9999, odd time zones, long names, and phones of 360 and 390 px.
- One food with 300 deliveries, 721 meals and 104 closed dates. The server answered in 0.1 s, and that food's screen took about 3 s to follow a typed need.

None of this lost saved data, let anyone do what they may not, or used a unit late or twice. The three bugs are all in the page.

### Bugs, worst first
**1. The Take dialog closes by itself when someone else takes the same food.**
- Input: 25 foods each have a delivery for use in 9 days. Milk has 2 liters for use by tomorrow, and more for use in 19 days. Ann opens Take on Milk in the Pantry, and types 6 for the later delivery. Before she saves, someone else takes the 2 liters, which sorts Milk onto the table's second page.
- Right: the dialog stays, and saves her 6 liters. NOTES.md says that a dialog saves what it was filled in with, or is refused, whatever others have done meanwhile.
- Seen: within 4 s the dialog and Milk's row are gone, and nothing is saved or refused. A notice says "This page has changed, and your text may not have been saved. You had typed: “6”", and names no food. Unless she finds Milk and starts again, the pantry keeps 6 liters that have left.
- Also: a cook's "Correct a delivery" closes with the same notice if a manager sets some of that delivery aside. It should be refused with the reason.

**2. On a phone, a manager can't read some weekly needs.**
- Input: Dill needs 12 bunches a week, and Chicken 150 portions. A manager opens Normal week at 390 px.
- Right: the fields show 12 and 150. That screen gives a manager the need nowhere else, and every surplus rests on it.
- Seen: both show "1..". On Chicken's own screen the field shows "1." beside "portions". 120 kg and 48 cartons fit, and the saved values are right.

**3. When two managers change a meal, one is asked about a food by its internal id.**
- Input: Pilaf needs 2 kg of Rice and 3 of Oil, and two managers open Change. The first types 20 for Rice. The second removes Rice, and saves. The first saves.
- Right: the question names Rice, since the manager has to know which of up to 20 foods they're keeping or dropping.
- Seen: "Lines: “06648fb40a8c38fe47042a1e974d5c04” was removed while you were editing, and you've changed it", with Keep mine and Use theirs. Nothing is overwritten unasked.

### For the owner to decide
Each of these follows a rule or a limit that's written down, and each was seen.
1. **Through rounding, a take for today's meal can move a unit on another date.** Milk needs 10 a week, and has 30 liters for use by today and 2 by tomorrow. Pudding today needs 6. After a take of 2 for no meal, today needs 5 and tomorrow 2. After a take of 6 for Pudding, today needs none and tomorrow 1, so one of tomorrow's liters becomes surplus. That follows NOTES.md's rounding, but the ticket says that such a take never comes off another date. Is one unit acceptable?
2. **Food can be taken for a meal that comes after its use-by date** (NOTES.md's open question). Chicken for use by today was taken for a stew in 6 days with no warning, and the stew was no longer short. Nothing then shows that its chicken will be 6 days past its date.
3. **Moving a meal hides what was taken for it.** With all 21 kg taken, Stew was moved by a day. Plan then said "21 short that day", and only the Log still tied the take to Stew. The ticket asks for that figure, but the kitchen may buy it all again. Should the meal's form warn of it?
4. **A wrong last date closes up to a year, with no question.** Closing tomorrow through 365 days ahead turned 90 of 100 cans that would have been used into surplus. Putting that right takes 365 presses of Reopen.
5. **A hand-over doesn't ask while other set-aside food could cover the need.** Two deliveries of rice each had 5 kg set aside, and a new meal needed 5. The first went with no question, and only the second asked. That matters if both were promised.
6. **A take that's noted after the food's date is refused, even from a manager.** Food that was cooked on its last evening and noted the next morning has to be logged as thrown out, unless a manager changes its date.
7. **One cook's script can stop everyone's Pantry, Plan and Normal week.** A million takes of one unit for a meal were accepted in 47 s, and those screens' queries then failed for lack of memory. README.md says that this lasts a week. With 540,000 they answered, in up to 4 s.
8. **A disabled manager's invitations still work.** One invited a second address as a manager, and was then disabled. The link still made a working manager. People does list the invitation, so it can be deleted.

## 8 January 2027, a second review, at c4d580e

### What was tried
This looked where the first review didn't. It ran on the built server with Chromium, apart from the scenes.
- Data from three earlier releases (f0512d9, f619a33 and a5d295c), upgraded under an open Take dialog, and going back to two of them. Store files that were cut short, damaged, missing, reached through a link or opened by a second server.
- Invitations that were repeated, withdrawn, disabled or sent to odd addresses, a mail relay that was down over a restart, password changes, and Back after signing out.
- Open dialogs through an outage, a session's end and a phone's rotation. In scenes, the take, delivery and surplus dialogs through a lost reply, a repeat, a late request and midnight.
- The meal form by keyboard, and eight ways for two managers' changes to meet in it. The Log's search, filters and months, and two Undo toasts at once.
- Every main screen at seven widths from 320 to 1,366 px, three of them in print, and browsers in five other languages and time zones.
- 1,500 foods with 6,000 deliveries, 1,100 meals and a full part of the Log. Each query took under 1 s, and each screen opened in under 3 s, except Surplus, which took 10 s (4 s with 300 foods).

`stet deploy` isn't installed here, so README.md's Dockerfile and backup weren't tried.

The program lost no saved data, and let nobody do what they may not. The three bugs are small, and all in the page.

### Bugs, worst first
**1. A delivery is confirmed in one unit and saved in another.**
- Input: Rice is counted in bags. Ann opens Record a delivery, and enters Rice, 12 and a date. A manager changes Rice's unit to kg. Ann presses Record 4 s later.
- Right: the dialog shows kg before she saves, as an open meal form does, or it refuses. NOTES.md says that a dialog saves the amount that it was filled in with, or is refused. The message afterward should say what was saved.
- Seen: the dialog still says "bags", and the message is "Recorded 12 bags of Rice." The Log has 12 kg, so she has no reason to correct it.

**2. The Take dialog hides a digit of a large amount, even on a wide screen.**
- Input: Rolls has 2,000 portions. At 1,280 px, a cook opens Take and types 1200.
- Right: the field shows 1200. Amounts go up to 100,000, and the dialog gives hers nowhere else.
- Seen: it reads "200 portions" while she's in the field, and "1… portions" once she leaves it. 1,200 are taken. It's cut off at every width that was tried, though 150 fits. The first review's bug 2 is in another field, and only on a phone.

**3. A meal that was saved leaves a warning that it may not have been.**
- Input: in Plan a meal, a manager types a name, then "oil" for the food Oil, and presses Enter. They enter the amount, and save.
- Right: there's no warning, since the field took Oil and nothing was lost. There's none after "Oil" and Enter, or "oil" and Tab.
- Seen: Enter brings up "This page has changed, and your text may not have been saved. You had typed: “oil”". The meal is saved, but the warning stays, even on other screens, until it's dismissed. At 700 px it covers the message that the meal was planned. Planning it again would double its need.

### More cases of the first review's bugs
- Its bug 1: the Log's "Undo this entry?" closes if someone's new entry pushes that row onto the next page. A notice says so, and nothing is undone.
- Its bug 3: the food is also named by its id if this manager removes it while the other changes its amount.

### For the owner to decide
Each of these was seen, and no written rule forbids it.
1. **A curly apostrophe, which an iPhone types by default, makes a second food.** The pantry had Goat's cheese, and 7 kg were recorded as Goat’s cheese. The dialog suggested the first and said that it would add a new food, but the names look alike. Plan then listed 7 kg as short, while the delivery had no forecast. Should they count as one name?
2. **A cook's slip in a correction can put good food out of reach.** Ann corrected a date to 20 January 2026, meaning 2027, and wasn't asked. All 30 liters were then past their date, and neither her take nor her second correction was accepted. Only a manager can mend that. Should a correction to a passed date ask first?
3. **A correction down to what's been taken can't be corrected again.** With 5 of 50 kg taken, the delivery was corrected to 5, as by a slip for 55. It left the food's screen, and its Correct went with it. The way back is to undo the take, or to record a second delivery.
4. **Today's meal still asks for food that was taken for no meal.** Stew today needed 21 kg, and a cook took 21 and left the choice at No meal. The forecast counted the need as met, but the Take dialog still offered "Stew (needs 21 kg)", and Plan showed none as taken. A second cook may take it again.
5. **A new unit rewrites the Log.** After Apples went from crates to kg, an earlier gift of 40 crates read "40 kg", in its entry and in the month's totals. The form says that no amounts are converted, but not that the record of past gifts changes too.
6. **Nobody is told of an invitation that can't be mailed.** The relay refused one address, and couldn't take another that had an accent. Both invitations were accepted, and People shows them as invited, like those that arrived. Only the server's log says otherwise.
