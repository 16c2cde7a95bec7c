# Will We Use It

A shared pantry list for a community kitchen. It plays each food's usual pace forward, earliest dates first, with the meals that are planned, to show how much of each delivery will expire before anyone gets to it, and where the kitchen will run short.

- **Pantry:** cooks record deliveries and note what they take, which can be for one meal of the next seven days if it will last until then. Each food has a day-by-day forecast, where the manager can try another weekly need before saving it.
- **Plan:** seven days at a time, with their meals and closed dates, what has been taken for each meal and whether it will last, and a shopping list of what runs short. Everyone sees it, and only managers change it.
- **Surplus:** the manager sets aside what will be left over, and notes who it was given to. Cooks can't take it. If some is needed again, the screen says how much, and a hand-over that would leave the kitchen short asks first.
- **Normal week:** how much of each food a week needs, and which days the kitchen cooks.
- **Log:** who did what, with Undo for mistakes, and each month's totals.

## Starting it

    stet build
    ADMIN_EMAIL=you@example.com ADMIN_PASSWORD=a-long-password SMTP=log MAIL_FROM=kitchen@example.com tmp/main

Sign in at http://127.0.0.1:8080 as that first manager, and invite the cooks from People, in the menu under your name. With SMTP=log their links are printed, and not mailed. The server also starts with no settings, but then nobody can sign in. Any manager can rename anyone there, and demote or disable another manager.

`stet test` runs the tests, which need Node 22.15 or later and Chromium, and `stet prove` checks the proofs. NOTES.md has the rules. Start reading at share/forecast.stet and src/state.stet.

## What's proved and what's tested
**Proved of the forecast,** for any pace, plan and deliveries (share/forecast.stet, pace.stet and food_plan.stet):
- No unit is used after its date, or counted twice.
- The earliest dates go first, no more is used than is needed, and nothing is left over that was needed in time.
- On every day, what's used plus what's short is exactly what's needed. On a short day, every free unit that's still good has been used by that night.
- A closed date needs nothing. Any other day needs its meals that aren't skipped, and an even share if it's a cooking day.
- Today's takes for no meal come off today's need alone, down to nothing.
- What's taken for a meal comes off that meal's amount on that date, down to nothing, and never off another meal, another date or a share. On a date with no such takes, each meal needs its whole amount.
- After the takes have come off, the running total is rounded to the nearest unit, with halves going up. So a take for no meal, or for one of today's, can still move a later day's figure by one unit.
- With an empty plan, any seven days in a row after today need exactly the weekly need. So do the seven from today, if nothing is taken yet or the kitchen doesn't cook today.

**Proved of the figures that people are shown** (src/outlook.stet, src/pantry.stet and site/src/fates.stet):
- The forecast gets each of a food's deliveries once, without what's taken, set aside, given away or thrown out.
- It goes by the saved need and cooking days, and by all of that food's takes today that were for no meal and weren't undone.
- Every closed date from today on is found, and so is each meal that names the food and is weekly, today or later. Handing those to the forecast, with each meal's amount and dates, is only tested.
- For each meal that it has, the forecast counts just what the log has as taken for that meal and date, and not undone, from deliveries whose date on record is that day or later. So food that's too old by then covers none of the meal, even if its date was corrected after the take.
- What a food's screen gives as taken today has the takes for meals too.
- The pantry lists every food that isn't removed. A food lists each delivery that's on its shelf once. Its surplus is what the forecast leaves of that very delivery, or none once its date has passed or if the food has no weekly need.
- The Pantry's first short day is the forecast's, within seven days.
- Plan lists every food that's short in its seven days and isn't removed. Each one's total and first short day are worked out from the forecast. Putting those in the list, its order, and which days and meals Plan shows are only tested.
- What's needed again is how many more units the forecast would use with all that's set aside put back, or none if nothing is set aside.
- At the saved need, the forecast that a food's screen works out has the server's days and leftovers.
- The page counts each unit on the shelf under just one heading, such as "will be used" or "left over".

**Proved of every change that the server can save,** and checked on each save too (src/state.stet and rows.stet):
- Nobody takes units that were set aside, and a cook can't throw them out or correct them away. No more leaves a delivery than came in it.
- Only a manager can change what's set aside or given away, a person's name, a weekly need, the plan, the cooking days or the time zone.
- Nothing is taken, set aside or handed over after the date that's on record. Once that date has passed, only a manager can change it. Undoing a gift, or the throwing out of set-aside food, doesn't count as setting aside, here or in the next line.
- Only a delivery's surplus is set aside, and the forecast then uses as much of that food as it did before, for meals too. A later change can still leave the kitchen short.
- A food isn't removed while any is on the shelves, and gets none back afterward. Nor is it removed while a meal that's weekly, today or later names it, and no meal is added or changed to have a removed food.
- A new date in the plan is from today to 365 days ahead.
- A take is only for a meal that names its food, on one of that meal's dates in the seven from today that isn't skipped or closed. It's only from deliveries that last until that date.
- A cook corrects only their own deliveries, and undoes only their own entries.
- Each delivery's counts agree with the log, whose entries are never removed or rewritten, only marked as undone. A new entry has today's date and its delivery's food.
- No change adds more than 50 entries. Nothing limits how many changes there are.

**Checked on every hand-over** (src/giving.stet): it's proved to be refused if it leaves the kitchen shorter than the manager has confirmed. That counts all other set-aside food as if it were put back. The claim covers the one request that gives food away. That the page sends the number that the manager saw is only tested.

**Proved of taking, giving and undoing** (src/shelves.stet, giving.stet and log.stet):
- A take's checks pass any amount that's free and still good, and any meal that it may be for, up to and on the use-by date. That the whole take is then accepted is only tested.
- A take changes no meal.
- While a delivery is good, a manager can set aside any of its surplus. They can hand over any of that, once they've confirmed any shortfall. Both are refused if the request names a unit that the food doesn't have.
- The Log offers to undo an entry just when the server would accept that. Which entries those are is only tested.
- Undoing a gift in the Log sets all of it aside again, and frees none. So does undoing an entry that says set-aside food was thrown out.

**Proved of recording** (src/deliveries.stet): a delivery whose request names a unit is only saved if its food has that unit.

**Proved of the Log** (src/log.stet): no reply has more than 10,000 entries. That a month's parts have each of its entries once is only tested.

**Where the proofs stop:**
- They say nothing of a call that panics, which saves nothing. Working out a need is proved not to, for any date and up to a million meals of one food. They take Stet's word for its store, and for who is signed in.
- They take today's date from `State.today`, and when it starts and ends from `State.start_of`. Those are only tested, over generated changes of time zone.
- Of rows that an earlier release saved, a start checks the counts and the foods, but not the entries' days and times, or that removed foods have no stock.
- They end at the figures. Passing those to a view and drawing them is only tested.

**Only tested:**
- That takes and the other requests are accepted when they should be, and are saved as they were asked for. src/routes.tests compares the server with a plain model over generated days.
- That a request is saved just once, through races, lost replies and crashes.
- That a meal's change or removal doesn't overwrite another manager's, that its foods differ, and that changing the plan puts nothing back.
- Which meals the Take dialog lists and which deliveries it marks, what Plan and a food's screen show as taken or as not lasting, what Plan marks as short for a meal, and the meal's name and date in the Log.
- That a dialog saves what it showed, whatever others change while it's open (src/open_dialogs.tests and take_form.tests), and that a take is undone whole.
- That every dialog stays open when its row or button goes, and that each sends the unit that it shows and is refused if that has changed (src/every_dialog.tests).
- That every field for an amount shows all of its digits, in Chromium at widths from 360 to 1,280 px (src/amount_fields.tests).
- That the first of two deliveries with one date is used first, the takes of the last 7 days, and each month's totals.
- That no name which is typed makes a second food by its capitals, its spaces or its curly marks, and which food a name then means.
- That strangers see nothing, only managers manage people, and cooks see no email addresses. No table is private, since the whole kitchen shares them all.
- The rest of the page.

## Limits
These may surprise you:
- An invitation still works after its sender is disabled or demoted, and People doesn't show that one couldn't be mailed.
- Closing a run of dates asks no question, and they reopen one at a time.
- A moved meal doesn't keep what was taken for it.
- A delivery that's corrected down to what has left it can't be corrected again from its food's screen.
- A new unit also changes the Log's earlier entries.
- The meal form may name a food by its id when two managers' changes meet, or warn of unsaved text that was saved.

Nobody has a quota, so the rest are what the server can bear. The figures are from one run on an 8-core machine.
- The Log shows 10,000 of a month's entries at a time, and a search covers just those.
- It reads the whole month for its totals, in about 0.3 s for each million entries. A month of 5 million opened. A request gets 10 s, so one of some 30 million wouldn't.
- Every entry stays in memory, at about 300 MB for each million, and they have to fit in half of the server's.
- The forecast reads one food's entries for a day all at once. That worked with 500,000 in a day, and not with a million. The screens that list foods then fail until that day is a week old, though the Log still opens.
- It also reads all of a food's takes for meals from today on. That took 3 s with 300,000, and failed with 500,000. Those screens then fail until the meals' dates have passed, and the takes are a week old.
- With 1,095 one-off and 70 weekly meals of 20 foods each, every second week skipped and 351 dates closed, the Pantry and Plan take about 1 s (test/full_plan.py). That grows with the meals times the closed dates. Meals that have passed are kept, and are read too.

## Stet's parts
The page uses the starter's look, data_table and its pagination, dialog, toasts, tabs, menus, tooltips, combobox and icons. The timeline doesn't use data_table, since it's a chart whose rows have to stay in date order, and in line with the days on a phone. Weekly needs don't use its grid, since each is a form that has to notice another manager's change. The shopping list doesn't use it either, since it has one order, and a line for each food reads better on a phone than a card. A meal's foods use the combobox, but not its MultiSelect, since each has an amount. The Take dialog's meal is a plain select and not the combobox, since a week has few to choose from, and a phone needs no keyboard for it. The Log's Undo asks in an ordinary dialog, since `dialog.confirm` withdraws its question when the button's row leaves the page. There are no shortcuts, as cooks will mostly be on phones and tablets.

## Putting it online
Stet's pages are experimental, and `stet doc KNOWN.pages` lists their known bugs.

For a hosting service, run `stet release --verify --target x86_64-linux-gnu` and then `stet deploy docker`, which adds a Dockerfile and out/backup. Ship everything in out/, and give it these settings. `stet doc DEPLOY BACKUPS` has the rest.
- HOST=0.0.0.0 serves other machines, and PORT is 8080 by default. HOSTS lists the names that people call it by, separated by commas, such as notes.example.com or a router's nas.lan or nas.fritz.box. The server refuses any other, apart from an address or a local name such as localhost.
- STET_BEHIND_PROXY=https says that a proxy in front of it handles TLS. With no proxy, as on a local network, set it to `none`. Passwords and cookies then travel unencrypted.
- DATA is the folder that it saves in, which has to be on a disk that lasts. After the first start, set DATA_THERE=1, so that it won't start empty if that disk is missing. Back it up with `out/backup --from FOLDER --to NEW_FOLDER`, and never with cp.
- ADMIN_EMAIL and ADMIN_PASSWORD add a manager. Use an address that's yours, since its mail can reset the password. If no manager can sign in, a new address adds another.
- SMTP is the mail relay's HOST:PORT, and SMTP_LOGIN is user:password@HOST if it needs a login. MAIL_FROM is the sender's address, and SITE_URL is where a mail's links lead.
