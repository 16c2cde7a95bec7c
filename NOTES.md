# Notes

## Rules that always hold
### Who may do what
- Nobody sees or changes the pantry unless a manager has invited them, and hasn't disabled them since.
- Everyone in the kitchen sees the whole pantry, the plan, the forecast and the log. Only managers see email addresses.
- A cook can add a food, record a delivery, take food, throw out what isn't set aside, and undo their own entries in the log.
- A cook can correct a delivery that they recorded, unless some of it is set aside or has been given away. Once its date on record has passed, they can correct only its amount and its source.
- Only a manager can set food aside, put it back, hand it over or throw it out from there, or undo a gift or such a throwing out.
- Only a manager can change the plan, a weekly need, a food, the cooking days, the time zone or anyone's name, even their own. Only a manager can remove a food or manage people.
- A manager can also do all that a cook can, to anyone's deliveries and entries.

### Dialogs
- Whatever others change in the pantry, the plan or the Log, an open dialog stays, even if its row or button goes or its food is removed. It then saves the food, the amount and the meal that it showed, or says why it can't.
- No amount is saved in a unit that its dialog didn't show, even if that page hasn't heard of a change of unit. The refusal names the new unit, and the dialog then shows that, keeps what was typed, and can be saved.

### The shelves and the log
- Nobody can take units that are set aside, even from a screen that was opened earlier.
- No more leaves a delivery than arrived in it.
- A removed food has nothing on the shelves.
- Food is good through its use-by date, until midnight in the kitchen's time zone. After that, none of it is taken, set aside or handed over. So a take that's noted too late is refused, and those units have to be noted as thrown out.
- Only what the forecast leaves over can be set aside, even from a screen that was opened earlier. So setting food aside never leaves the forecast short, for a meal or otherwise.
- An Undo isn't a new setting aside. A gift, or set-aside food that was thrown out, is set aside again when that's undone, even if it's needed or past its date by then.
- No hand-over has a larger shortfall than its manager confirmed, even from a screen that was opened earlier.
- Every delivery's counts agree with the log, and a delivery never changes its food.
- Each entry has its author, its delivery's food and the kitchen's date when it was made. It's never removed or rewritten, only marked as undone.
- No request adds more than 50 entries to the log.

### The plan
- No change to a meal, and no removal, silently overwrites another manager's change. A skip counts as a change, and a take for the meal doesn't.
- A food can't be removed while a meal that's weekly, today or later names it. No meal is saved with a removed food.
- A date that's newly entered, for a meal, a skip or a closing, is from today to 365 days ahead.

### Takes for meals
- A take can only be for a meal that names its food, on a date in the seven from today when that meal isn't skipped or off. None of its deliveries may be for use before that date. This is judged when saving, and a take that fails it is refused whole. A refusal for old food gives its use-by date.
- What's taken for a meal comes off that meal's amount on that date, down to nothing. It never comes off another meal, another date or a day's share.
- No unit counts for a meal after its use-by date, whether it's on the shelf or already taken. Taken units go by their delivery's date on record now, even if that was corrected, or an earlier release saved the take.
- Taken units that don't count for their meal stay off the shelves, as they do if it's moved, skipped, closed or removed.

### The forecast
- It counts each delivery once, and only its units that are on the shelf and not set aside. Each of those is either used on one day, or left over.
- It uses the earliest dates first, and never uses a unit after its date.
- On every day, what it uses plus what's short is exactly what's needed. So it never uses more than the kitchen needs.
- No day is short while a unit that it counts, and that's good on that day, is left over or used later. So it leaves nothing over that the kitchen would have needed in time.
- It spreads a week's need evenly over the days that the kitchen cooks, which are all seven until a manager chooses. Other days have no share.
- A meal's amounts are needed on its day, on top of any share, unless that date is skipped. Days that have passed need nothing.
- A closed date needs nothing. Its share is dropped, and isn't moved to other days.
- A food's screen gives the server's figures, unless the manager is trying a need that isn't saved.

## Other rules
### Foods and amounts
- Amounts are whole numbers of a food's unit, up to 100,000. Every field for one shows all of its digits, with any unit, on screens from 360 px wide.
- Two names are the same food's if they differ only in capitals, in runs of spaces, or in curly marks for straight ones (‘ and ’ for ', and “ and ” for "). A new name is refused if it's another food's, and is otherwise saved with single spaces and the marks that were typed.
- Foods that an earlier release saved keep their names until they're edited, and all stay usable, even if two differ only in spaces or marks. A delivery goes to the one whose exact name was picked or typed, or else to the one with straight marks, and then with single spaces.
- Changing a food's unit converts no amounts. Record a delivery keeps the unit that the food had when it was named, until a save is refused. Other dialogs show a new unit as soon as their page hears of it.
- A removed food's entries stay in the log.

### The forecast and surplus
- The forecast expects no more deliveries. Of two with the same date, it uses the one that was recorded first.
- What has been taken today for no meal comes off today's share and what its meals still need, together, down to nothing. It doesn't change other days' needs, though it can change which of them are rounded up.
- Of a food with no weekly need, what meals use "will be used". The rest has no forecast, and can't be set aside. A need of 0 means that the rest will be left over.
- What's set aside stays so until a manager moves it, even if a higher need, a change of plan, a correction or spoiled food later leaves the kitchen short.
- Imagine all of a food's set-aside units that are still good put back. The extra units that its forecast would then use are "needed again". Surplus and the food's screen tell everyone how many, at the saved need.
- A hand-over's shortfall is how many fewer units that imagined forecast would use without those handed over. If it's more than the manager has confirmed, they're told the number, and may confirm or cancel.

### Deliveries, takes and the Log
- A new delivery can't have a date that has passed, though a correction can give it one.
- A delivery can't be corrected to less than the log accounts for, or be removed once any of it is taken, set aside or thrown out.
- A take can be from up to 50 deliveries. It's saved whole or not at all, and so is the Undo that's offered just after it.
- Food can be thrown out before or after its date. Throwing out set-aside food takes one step, and gives no warning. It's logged as Put back and then Thrown out, and undoing the second undoes both. If a release from before the plan logged it, it comes back free.
- A take, a gift or a throwing out can be undone, once, unless its food has been removed.
- The log shows each entry under the name that its author has now.
- A month of over 10,000 entries comes in parts, counted from its newest entry, and the screen says so. Filters and sorting cover the part that's shown, and the totals cover the month.
- A month's totals go by the day that each entry was made, so a correction counts in its own month. They leave out what was undone.
- Today's takes, and those of the last 7 days, go by the time zone that the kitchen has now. Changing it doesn't move an entry to another month of the log.

### Meals and closed dates
- A meal has a name of up to 60 characters, a date, and 1 to 20 different foods, each with an amount of at least 1. It happens once, or weekly from that date with no end.
- A meal reserves nothing, so cooks can take any free unit.
- A change to a weekly meal is to all of its dates. It can keep a first date that has passed. If it's then made a one-off, it leaves the plan, and its form says so.
- One date of a weekly meal can be skipped, and restored. Skips stay with their dates, so a change drops those that the meal no longer falls on, or all of them if it's no longer weekly.
- A run of dates is closed whole or not at all. A closed date's meals are kept, and shown as off. Food can be taken and handed over on one.
- Closing, reopening, skipping or restoring a date that's already so changes nothing, and isn't refused.
- A whole take is for one meal or for none, which is the choice at first. Once a meal is chosen, the Take dialog marks the deliveries that won't last until then. Its list of meals follows the plan, but keeps the one that was chosen.
- A take for a meal leaves the shelves at once, and may be more than the meal needs. It counts whenever that meal is on that date, at the meal's amount then.

### What the screens show
- A food is short on a day by that day's need, less what the forecast uses on it, even if it has nothing on the shelves. The Pantry gives its first short day, if that's within the seven from today.
- Plan starts from today or from any later date. It marks a meal's foods that are short that day, unless the meal is skipped or off, or all of that food has been taken for it and will last. It lists each food that's short in its seven days, with its total and its first short day among them, earliest first and then by name.
- If a change of time zone brings back the day of a meal whose food has since been removed, the meal is shown, but that food isn't listed as short.
- A food's screen shows each day's meals, what's short and closed dates, at the need that's being tried, and each delivery's whole source. Its total of what's short is for the 14 days that are shown, and says through which date it runs, and from which if that isn't today.
- Plan and a food's screen show all that has been taken for a meal on a date, even if that's more than it needs, or it's skipped or off. They show apart what won't last until then.
- The Log gives a take's meal by the name and date that it had then, even once the take is undone. The take counts in every total of what's taken, on the day that it was made, whether or not it lasts.
- A screen that's left open moves on to a new day within five minutes of midnight.
- A manager who's made a cook loses the People screen at once, with any dialog that's open there.
