# Notes

## Open questions
None.

## Rules that always hold
### Who may do what
- Nobody sees or changes the pantry unless a manager has invited them, and hasn't disabled them since.
- There can be several managers.
- Everyone in the kitchen sees the whole pantry, the plan, the forecast and the log. Only managers see email addresses.
- A cook can add a food, record a delivery, take food and throw it out.
- A cook can correct a delivery that they recorded, unless some of it is set aside or has been given away. They can undo only their own entries in the log.
- Once a delivery's date on record has passed, only a manager can change that date. Its cook can still correct the amount and the source.
- Only a manager can set food aside, put it back or hand it over, or undo a gift or the throwing out of set-aside food.
- Only a manager changes the plan: its meals, their skips and the closed dates.
- Only a manager can set or change a person's name, their own or anyone's.
- Only a manager can enter a weekly need, change or remove a food, choose the cooking days and the time zone, or manage people. A manager can also do all that a cook can, to anyone's deliveries and entries.

### Dialogs
- Whatever others change in the pantry, the plan or the Log, an open dialog stays, and saves what it showed or says why it can't. That holds wherever its row or button goes, even on the screen of a food that's removed.
- No amount that's entered in a dialog is saved in a unit that it didn't show, even if that page hasn't heard of a change of unit. The refusal names the new unit, and the dialog then shows that, keeps what was typed, and can be saved.

### The shelves
- Nobody can take units that are set aside, even from a screen that was opened earlier.
- No more leaves a delivery than arrived in it.
- A removed food has nothing on the shelves.
- Food is good through its use-by date, until midnight in the kitchen's time zone.
- Nothing is taken, set aside or handed over after its date. So a take that's noted too late is refused, and those units have to be noted as thrown out.
- Only what the forecast leaves over can be set aside, and setting it aside never leaves the forecast short. So nothing that it uses for a meal can be, even from a screen that was opened earlier. To give away more, lower the food's weekly need or change the plan.
- An Undo isn't a new setting aside. A gift, or set-aside food that was thrown out, is set aside again when that's undone, even if it's needed or past its date by then.
- No hand-over has a larger shortfall than its manager confirmed, even from a screen that was opened earlier.
- Every delivery's counts agree with the log. Each entry is in the name of whoever made it, and is never removed or rewritten, only marked as undone.
- Each entry has the kitchen's date when it was made, and names its delivery's food. A delivery never changes its food.
- No request adds more than 50 entries to the log.

### The plan
- No change to a meal, and no removal, silently overwrites another manager's change. A skip counts as a change.
- A food can't be removed while a meal that's weekly, today or later names it. No meal is saved with a removed food.
- A date that's newly entered, for a meal, a skip or a closing, is from today to 365 days ahead.

### Takes for meals
- A take for a meal never comes off another meal, another date or a day's share.
- With no takes for meals, every figure is what the other rules give.
- A take can only be for a meal that names its food, on a date in the seven from today when that meal isn't skipped or off. That's judged when saving.
- A take for a meal is refused whole if any of its deliveries is for use before the meal's date, and the refusal gives that use-by date. That's judged when saving. A meal on the use-by date itself is fine.
- No unit counts for a meal after its use-by date, whether it's on the shelf or already taken. Taken units go by their delivery's date on record now, even if that was corrected, or an earlier release saved the take.
- Taken units that don't count stay off the shelves, and come off no other need.
- A take isn't a change to its meal, so it doesn't stop a manager's open form.

### The forecast
- It never uses a unit after its date.
- It never counts a unit twice: each is either used on one day, or left over.
- It never uses more than the kitchen needs.
- On every day, what it uses plus what's short is exactly what's needed.
- No day is short while a free unit that's good on that day is left over or used later.
- It uses the earliest dates first.
- It leaves nothing over that the kitchen would have needed in time.
- It counts each delivery once, and only its units that are on the shelf and not set aside.
- It spreads a week's need evenly over the days that the kitchen cooks, which are all seven until a manager chooses. Other days have no share.
- A meal's amounts are needed on its day, on top of any share, unless that date is skipped. What was taken for that meal on that date, and lasts until then, comes off, down to nothing. Days that have passed need nothing.
- A closed date needs nothing. Its share is dropped, and isn't moved to other days.
- A food's screen gives the server's figures, unless the manager is trying a need that isn't saved.

## Other rules
- Amounts are whole numbers of a food's unit, up to 100,000. The forecast rounds its running total to the nearest unit, with halves going up, after the takes have come off. So at 1 a week, it needs a unit on the fourth day.
- Every field for an amount shows all of its digits, with any unit, on screens from 360 px wide.
- What has been taken today for no meal comes off today's share and what its meals still need, together, down to nothing. Taking more or less than that doesn't change other days' needs, though it can change which of them are rounded up.
- Of two deliveries with the same date, the one that was recorded first is used first.
- Of a food with no weekly need, what meals use "will be used". The rest has no forecast, and can't be set aside. A need of 0 means that the rest will be left over.
- The forecast expects no more deliveries.
- What's set aside stays so until a manager puts it back, even if a higher need, a change of plan, a correction or spoiled food later leaves the kitchen short.
- Imagine all of a food's set-aside units that are still good put back. The extra units that its forecast would then use are "needed again". Surplus and the food's screen tell everyone how many, at the saved need.
- A hand-over's shortfall is how many fewer units that imagined forecast would use without those handed over. It's judged when saving. If it's more than the manager has confirmed, nothing is saved, and they're told the number and may confirm or cancel.
- Today's takes, and those of the last 7 days, go by the time zone that the kitchen has now. Changing it doesn't move an entry to another month of the log.
- A new delivery can't have a date that has passed, though a correction can give it one.
- Two foods can't have the same name, whatever their capitals. A food can only be removed when none of it is on the shelves, and its entries stay in the log.
- In a food's name that's typed, a run of spaces counts as one. Saved names stay until they're edited, so two foods may still differ only in their spaces. A delivery then goes to the one whose exact name was picked or typed, or else to the one with single spaces.
- When foods' names are compared, ‘ and ’ count as ', and “ and ” as ". A name is saved with the marks that were typed. Two saved foods that differ only in this way both stay usable, and a delivery goes to the one whose exact name was picked or typed, or else to the one with straight marks.
- Changing a food's unit only changes the word, and converts no amounts. Record a delivery keeps the unit that the food had when it was named, until a save is refused. Other dialogs show a new unit as soon as their page hears of it.
- A take can be from up to 50 deliveries. It's saved whole or not at all, and so is the Undo that's offered just after it.
- A dialog saves the amount and the food that it was filled in with, or is refused, whatever others have done meanwhile.
- A manager who's made a cook loses the People screen at once, with any dialog that's open there.
- Food can be thrown out before its date. What's set aside can only be thrown out by a manager, before or after its date. That takes one step, and gives no warning.
- A delivery can't be corrected to less than the log accounts for, or be removed once any of it is taken, set aside or thrown out.
- A take, a gift or a throwing out can be undone, once, unless its food has been removed.
- Throwing out set-aside food is logged as Put back and then Thrown out, and undoing the second undoes both. If a release from before the plan logged it, it comes back free.
- The log shows each entry under the name that its author has now.
- No account has a quota.
- A month of over 10,000 entries comes in parts of that size, counted from its newest entry, and the screen says so. Search, filters and sorting cover the part that's shown, and the totals cover the month.
- A month's totals go by the day that each entry was made, so a correction counts in its own month. They leave out what was undone.
- A screen that's left open moves on to a new day within five minutes of midnight.

### Meals, closed dates and running short
- A meal has a name of up to 60 characters, a date, and 1 to 20 different foods, each with an amount from 1 to 100,000. It happens once, or weekly from that date with no end.
- A meal reserves nothing, so cooks can take any free unit.
- A change to a weekly meal is to all of its dates. It can keep a first date that has passed. If it's then made a one-off, it leaves the plan, and its form says so.
- One date of a weekly meal can be skipped, and restored. Skips stay with their dates, so a change drops those that the meal no longer falls on, or all of them if it's no longer weekly.
- A run of dates is closed whole or not at all, and is reopened a date at a time. A closed date's meals are kept, and shown as off. Takes and hand-overs are still allowed.
- Closing, reopening, skipping or restoring a date that's already so changes nothing, and isn't refused.
- A food is short on a day by that day's need, less what the forecast uses on it, even if it has nothing on the shelves.
- Plan shows seven days, from today or from any later date. It marks a meal's foods that are short that day, unless the meal is skipped or off, or all of that food has been taken for it and will last. It lists each food that's short in those days, with its total and its first short day among them, earliest first and then by name.
- If a change of time zone brings back the day of a meal whose food has since been removed, the meal is shown, but that food isn't listed as short.
- The Pantry gives a food's first short day, if that's within the seven from today.
- A food's screen shows each day's meals, what's short and closed dates, at the need that's being tried, and each delivery's whole source. Its total of what's short is for the 14 days that are shown, and says through which date it runs, and from which if that isn't today.

### Taking food for a meal
- Anyone can choose one meal for a whole take. None is chosen at first. The units leave the shelves at once, and may be more than the meal needs.
- Once a meal is chosen, the Take dialog marks the deliveries that won't last until then.
- What lasts of the take counts whenever that meal is on that date, at the meal's amount then. If the meal is moved, skipped, closed or removed, nothing goes back on the shelves, and the take comes off no other need.
- An open Take dialog follows the plan, but keeps the meal that was chosen, so that the take is refused and isn't saved for no meal.
- Plan and a food's screen show all that has been taken for a meal on a date, even if that's more than it needs, or it's skipped or off. They show apart what won't last until then.
- The Log gives the meal's name and date as they were when the food was taken, even once that's undone. The take counts in every total of what's taken, on the day that it was made, whether or not it lasts.
