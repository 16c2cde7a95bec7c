# Will We Use It

A shared pantry list for a community kitchen. It plays each food's usual pace forward, earliest dates first, to show how much of each delivery will expire before anyone gets to it.

- **Pantry:** cooks record deliveries and note what they take. Each food has a day-by-day forecast, where the manager can try another weekly need before saving it.
- **Surplus:** the manager sets aside what will be left over, and notes who it was given to. Cooks can't take it.
- **Normal week:** how much of each food a week needs, and which days the kitchen cooks.
- **Log:** who did what, with Undo for mistakes, and each month's totals.

## Starting it

    stet build
    ADMIN_EMAIL=you@example.com ADMIN_PASSWORD=a-long-password SMTP=log MAIL_FROM=kitchen@example.com tmp/main

Sign in at http://127.0.0.1:8080 as that first manager, and invite the cooks from People, in the menu under your name. With SMTP=log their links are printed, and not mailed. The server also starts with no settings, but then nobody can sign in. Any manager can demote or disable another.

`stet test` runs the tests, which need Node 22.15 or later and Chromium, and `stet prove` checks the proofs. NOTES.md has the rules and the open questions. Start reading at share/forecast.stet and src/state.stet.

## What's proved and what's tested
**Proved of the forecast,** for any pace and deliveries that it's given:
- No unit is used after its date, or counted twice.
- The earliest dates go first, no more is used than is needed, and nothing is left over that was needed in time.
- With nothing taken yet today, the next seven days need exactly the weekly need.

**Proved of every change that the server can save:**
- Only a manager can change what's set aside or given away, a weekly need, the cooking days or the time zone.
- Nothing is taken, set aside or handed over after its date, and no more is set aside than the server works out as surplus.
- A cook corrects only their own deliveries, and undoes only their own entries.
- Each delivery's counts agree with the log, whose entries are never removed or rewritten, only marked as undone.

It's also proved that the check on a take accepts just those amounts that are on the shelf and not set aside. That no more leaves a delivery than came in it is checked on every save.

**Only tested:**
- How a week's need falls on single days, and that giving surplus away never leaves the forecast short. Both are tried on generated kitchens.
- Finding today's date, passing the saved rows to the forecast, and reading the surplus from its answer.
- That what's allowed is saved as it was asked for, and just once, through races, lost replies and crashes.
- That strangers see nothing, and cooks see no email addresses. No table is private, since the whole kitchen shares them all.
- Everything on the page.

## Stet's parts
The page uses the starter's look, data_table, dialog, toasts, tabs, menus, tooltips, combobox and icons. The timeline doesn't use data_table, since it's a chart whose rows have to stay in date order, and in line with the days on a phone. Weekly needs don't use its grid, since each is a form that has to notice another manager's change. There are no shortcuts, as cooks will mostly be on phones and tablets.

## Putting it online
Stet's pages are experimental, and `stet doc KNOWN.pages` lists their known bugs.

For a hosting service, run `stet release --verify --target x86_64-linux-gnu` and then `stet deploy docker`, which adds a Dockerfile and out/backup. Ship everything in out/, and give it these settings. `stet doc DEPLOY BACKUPS` has the rest.
- HOST=0.0.0.0 serves other machines, and PORT is 8080 by default. HOSTS lists the names that people call it by, separated by commas, such as notes.example.com or a router's nas.lan or nas.fritz.box. The server refuses any other, apart from an address or a local name such as localhost.
- STET_BEHIND_PROXY=https says that a proxy in front of it handles TLS. With no proxy, as on a local network, set it to `none`. Passwords and cookies then travel unencrypted.
- DATA is the folder that it saves in, which has to be on a disk that lasts. After the first start, set DATA_THERE=1, so that it won't start empty if that disk is missing. Back it up with `out/backup --from FOLDER --to NEW_FOLDER`, and never with cp.
- ADMIN_EMAIL and ADMIN_PASSWORD add a manager. Use an address that's yours, since its mail can reset the password. If no manager can sign in, a new address adds another.
- SMTP is the mail relay's HOST:PORT, and SMTP_LOGIN is user:password@HOST if it needs a login. MAIL_FROM is the sender's address, and SITE_URL is where a mail's links lead.
