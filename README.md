# Will We Use It

This is a shared pantry list for a community kitchen, which its people use in a browser. Cooks record each delivery with its use-by date, and note what they take. A manager enters how much of each food a normal week needs, and plans any extra meals. The app then forecasts how much of each delivery will still be there when its date comes. That's the *surplus*, which the manager can set aside and give away while it's still good.

It has five main screens:
- **Pantry** lists the foods, and is where cooks record and take them. Each food's name leads to its forecast, day by day.
- **Plan** shows seven days of meals and closed dates, with a shopping list of what will run short.
- **Surplus** lists what will be left over, and is where a manager sets it aside and hands it over.
- **Normal week** has each food's weekly need, the days that the kitchen cooks and its time zone.
- **Log** says who did what, with Undo for mistakes and each month's totals.

## Try it
Run these in the project's folder. They build the server, and start it with a new, empty folder for its data.

    stet build
    DATA=$(mktemp -d) ADMIN_EMAIL=you@example.com ADMIN_PASSWORD=a-long-password SMTP=log MAIL_FROM=kitchen@example.com tmp/main

Open http://127.0.0.1:8080, and sign in as you@example.com with a-long-password. You're the first manager, and the shelves are empty. Below, "today" is the date under the Pantry's heading, which goes by UTC until you choose a time zone. The figures are the same on any day, so long as that date doesn't change before you finish.

1. Go to **Normal week**, and press **Add a food**. Enter the name Milk, choose liters, and press **Add**.
2. Type 14 in Milk's row, under "A week needs", and press **Save**. The kitchen cooks on all seven days, so it needs 2 liters a day.
3. Go to **Pantry**, and press **Record a delivery**. Enter Milk, 5 liters and the date two days after today, and press **Record**. Then record 9 liters for use by four days after today.
4. Milk's row now says "14 liters", "10 will be used" and "4 left over". That's because today and the next four days need 10 liters, and the rest will then be past its date.
5. Press **Take**, type 2 for the earlier delivery, and press **Take it**. The row says "12 liters", "8 will be used" and still "4 left over", since you took just what today needed.
6. Go to **Surplus**, which shows "4 liters of 9 on the shelf". Press **Set aside**, and then **Set it aside**. The 4 liters move to "Set aside to give away".
7. Back in the Pantry, Milk's row says "8 liters", "8 will be used" and "4 set aside". Nobody can take those 4 now.

Stop the server with Ctrl-C. To keep a real kitchen's data, leave out `DATA=…`, and it's saved in the folder data/. Invite cooks and other managers from People, in the menu under your name. With SMTP=log, their links are printed and not mailed. Any manager can rename anyone there, and demote or disable another manager.

## How the forecast works
A food's weekly need is spread evenly over the days that the kitchen cooks, and one day's part is called its *share*. A day needs its share and its planned meals, unless a manager has closed that date. What cooks have already taken for today, or for a meal, comes off that need.

The forecast meets each day's need from the *free* units, which are those on the shelves that aren't set aside. It uses the earliest dates first. Units that it doesn't reach by their date are *left over*, and a need that it can't meet is *short*. Only what's left over can be set aside, so to give away more, lower the weekly need or change the plan.

Amounts are whole numbers. Once the takes have come off, the running total of what's needed is rounded to the nearest unit, with halves going up. So at 1 a week, the kitchen needs a unit on the fourth day. It also means that a take for today can move a later day's figure by one unit.

NOTES.md has the rest of the rules.

## What's proved and what's only tested
A rule that's *proved* holds for every input, and `stet prove` checks that. A rule that's *tested* holds in the cases that `stet test` tries, which needs Node 22.15 or later and Chromium.

### Proved
**The forecast** (in share/) never uses a unit after its date, and never counts one twice. It uses the earliest dates first, and leaves nothing over that was needed in time. On every day, what's used plus what's short is exactly what's needed, and no day is short while a free unit that's still good is left unused.

**Each day's need** is its share and its meals that aren't skipped, rounded as above, or nothing if it's closed. A take for a meal comes off only that meal on that date, and a take for no meal off only today. With nothing planned or closed, any seven days in a row after today need exactly the weekly need.

**The forecast starts from what's saved** (src/outlook.stet and takes.stet). It gets each delivery's free units once, the weekly need, the cooking days and the takes that weren't undone. Food that was taken for a meal counts only if it lasts until that meal, even if its date was corrected later. It's proved that the food's meals and the closed dates are all found, but handing those to the forecast is only tested.

**The figures for the screens are the forecast's** (src/pantry.stet and plan.stet). The Pantry has every food and every delivery on the shelves, with the right surplus and first short day, and with how much set-aside food the kitchen needs again. At the saved need, a food's screen works out the same forecast as the server, and the page counts each unit under just one heading, such as "left over". Plan lists every food that runs short in its seven days, and works out its total from the forecast. Putting that total in the list is only tested.

**Every change that the server can save keeps these rules** (src/state.stet), which are checked on each save too:
- Nobody takes units that are set aside, and no more leaves a delivery than came in it.
- Only surplus is set aside, so doing that leaves the kitchen no shorter. Nothing is taken, set aside or handed over after its date. Neither rule stops an Undo from returning food to what's set aside.
- Only a manager changes what's set aside or given away, a weekly need, the plan, the cooking days, the time zone, a person's name or a use-by date that has passed. A cook corrects only their own deliveries, and undoes only their own entries.
- A food isn't removed while it's on the shelves or a meal to come needs it. Once removed, it gets no stock and joins no meal.
- A new date in the plan is from today to 365 days ahead. A take for a meal is for one that uses that food and is being cooked in the seven days from today, and the food lasts until then.
- Each delivery's counts agree with the Log, whose entries are dated when they're made, and are never removed or rewritten, only marked as undone. No change adds more than 50.

**Some requests are proved to do their job** (src/giving.stet, shelves.stet, deliveries.stet and log.stet):
- While a delivery is good, a manager can set aside any of its surplus, and hand that over. Every hand-over is checked, and is refused if it would leave the kitchen shorter than the manager has confirmed, even with all other set-aside food put back.
- A take's checks pass any amount that's free, still good and in its food's unit, and any meal that it may be for. That the whole take is then accepted is only tested. A take changes no meal.
- A request to record, set aside or hand over is refused if it names a unit that the food doesn't have.
- The Log offers Undo just when the server would accept it. Undoing a gift, or the throwing out of set-aside food, sets all of it aside again. No reply has more than 10,000 entries.

### Where the proofs stop
They end at the figures, so drawing those on the page is only tested. So is working out the kitchen's date from its time zone. They take Stet's word for its store and for who is signed in, and say nothing of a request that crashes, which saves nothing. They cover changes, so of the data that an earlier release saved, a start checks only that the counts and the foods agree with the Log.

### Only tested
- Requests are accepted when they should be, and are saved as they were asked for. src/routes.tests compares the server with a plain model of the kitchen over generated days.
- A request is saved just once, through races, lost replies and crashes, and a take is undone whole.
- Every dialog stays open while others make changes, and then saves what it showed, in the unit that it showed, or says why it can't. A hand-over sends the shortfall that its manager saw.
- One manager's change to a meal doesn't overwrite another's, and changing the plan puts no set-aside food back.
- A name that's typed makes no second food by its capitals, its spaces or its curly marks.
- The first of two deliveries with one date is used first. The takes of the last 7 days and each month's totals are right, the Log shows each entry once, and the right entries can be undone.
- Strangers see nothing, only managers manage people, and cooks see no email addresses.
- The screens show the right meals, takes and lists, every field for an amount shows all of its digits, and the example above gives its figures.

## Limits
These may surprise you:
- An invitation still works after its sender is disabled or demoted, and People doesn't show that one couldn't be mailed.
- Closing a run of dates asks no question, and they reopen one at a time.
- A moved meal doesn't keep what was taken for it.
- A delivery that's corrected down to what has left it can't be corrected again from its food's screen.
- A new unit also changes the Log's earlier entries.
- The meal form may name a food by its id when two managers' changes meet, or warn of unsaved text that was saved.

Nobody has a quota, so the rest are what the server can bear. The figures are from one run on an 8-core machine.
- The Log shows 10,000 of a month's entries at a time, and a search covers just those.
- It reads the whole month for its totals, in about 0.3 s for each million entries. A month of 5 million opened. A request gets 10 s, so one of some 30 million wouldn't.
- Every entry stays in memory, at about 300 MB for each million, and they have to fit in half of the server's.
- The forecast reads one food's entries for a day all at once. That worked with 500,000 in a day, and not with a million. The screens that list foods then fail until that day is a week old, though the Log still opens.
- It also reads all of a food's takes for meals from today on. That took 3 s with 300,000, and failed with 500,000. Those screens then fail until the meals' dates have passed, and the takes are a week old.
- With 1,095 one-off and 70 weekly meals of 20 foods each, every second week skipped and 351 dates closed, the Pantry and Plan take about 1 s (test/full_plan.py). That grows with the meals times the closed dates. Meals that have passed are kept, and are read too.

## Stet's parts
The page uses the starter's look, data_table and its pagination, dialog, toasts, tabs, menus, tooltips, combobox and icons. The timeline doesn't use data_table, since it's a chart whose rows have to stay in date order, and in line with the days on a phone. Weekly needs don't use its grid, since each is a form that has to notice another manager's change. The shopping list doesn't use it either, since it has one order, and a line for each food reads better on a phone than a card. A meal's foods use the combobox, but not its MultiSelect, since each has an amount. The Take dialog's meal is a plain select and not the combobox, since a week has few to choose from, and a phone needs no keyboard for it. The Log's Undo asks in an ordinary dialog, since `dialog.confirm` withdraws a button's question when its row leaves the page. There are no shortcuts, as cooks will mostly be on phones and tablets.

## Putting it online
Stet's pages are experimental, and `stet doc KNOWN.pages` lists their known bugs.

For a hosting service, run `stet release --verify --target x86_64-linux-gnu` and then `stet deploy docker`, which adds a Dockerfile and out/backup. Ship everything in out/, and give it these settings. `stet doc DEPLOY BACKUPS` has the rest.
- HOST=0.0.0.0 serves other machines, and PORT is 8080 by default. HOSTS lists the names that people call it by, separated by commas, such as notes.example.com or a router's nas.lan or nas.fritz.box. The server refuses any other, apart from an address or a local name such as localhost.
- STET_BEHIND_PROXY=https says that a proxy in front of it handles TLS. With no proxy, as on a local network, set it to `none`. Passwords and cookies then travel unencrypted.
- DATA is the folder that it saves in, which has to be on a disk that lasts. After the first start, set DATA_THERE=1, so that it won't start empty if that disk is missing. Back it up with `out/backup --from FOLDER --to NEW_FOLDER`, and never with cp.
- ADMIN_EMAIL and ADMIN_PASSWORD add a manager. Use an address that's yours, since its mail can reset the password. If no manager can sign in, a new address adds another.
- SMTP is the mail relay's HOST:PORT, and SMTP_LOGIN is user:password@HOST if it needs a login. MAIL_FROM is the sender's address, and SITE_URL is where a mail's links lead.
