# Cleared for This Wind

A sailing school's parent portal. Instructors log each child's outings and enter today's wind, and a board lists who sails alone, who sails with an instructor and who stays ashore. Parents read the reports, set the strongest wind that they allow, and see why their child is placed as they are and what would change it. NOTES.md has the rules.

    ADMIN_EMAIL=you@example.com ADMIN_PASSWORD=a-long-password stet run --watch

That needs Node 22.15 or later, and prints any mail in place of sending it. Open http://127.0.0.1:8081, and then:

1. Sign in as the admin. Add the boat types and the time zone under **School**, and invite instructors under **People**. Any admin can demote or disable another.
2. A parent creates an account, and registers a child with a limit.
3. An instructor enrolls the child and enters the wind, under **Today**.

## What's proved
`stet prove` shows these, taking Stet's store and sign-in on trust.

- **Placing.** Once there's a wind, each enrolled child that the server lists is ashore just when that's over one of their parents' limits. Otherwise they sail alone just when they have two unaided outings in their boat type, in that wind or stronger. Fetching the children, their outings and the latest reading is only tested.
- **No surprises.** More wind never gives a child more freedom, and one unaided outing is never enough.
- **What would change it.** The count of missing outings is exact: within the limit, that many more clear the child, and fewer don't. The sentences around it are only tested.
- **Limits.** No call lets anyone set another person's limit, or lets someone outside the family raise a child's. Nobody becomes a second parent unless the first invited their address.
- **Records.** Only staff enroll children, enter the wind or change a logbook, except that a deleted child's logbook goes with them. An outing names who logged it and who last corrected it.
- **Dates.** No outing is saved with a date after today, and only today's readings are used. Working out the school's date is only tested.
- **Privacy.** Only staff and a child's parents can open that child's record, apart from someone invited to be their second parent. That an invitation shows only the child's name and who sent it, and that nothing leaks by a count or a refusal, are only tested.

## What's only tested
Everything else, including all of the page, and that the calls which should succeed do. `stet test` plays each screen as several people, with stale screens, races, lost replies and crashes. `stet test --scripts` also compares the built server's board with a plain model, for 200 children and 20,000 outings. That needs Python 3. The board reads every outing, and took about 35 ms at that size.

## Finding your way
- share/placing.stet is the rule that places a child.
- src/ is the server. state.stet has what's saved and the rules for changing it, access.stet says who may see what, and sailors.stet is what the screens are sent.
- site/src/ is the page, which starts in app.stet.

The page uses Stet's look, data tables, dialogs, menus, toasts, combobox and icons. The wind chart is drawn by hand, since Stet has no part for charts. The board is three plain lists and not a grouped data table, so that all three placings show side by side.

After changing a saved type, run `stet accept` and commit what it writes.

## Putting it online
Stet's pages are experimental.

For a hosting service, run `stet release --verify --target x86_64-linux-gnu` and then `stet deploy docker`, which adds a Dockerfile and out/backup. Ship everything in out/, and give it these settings. `stet doc DEPLOY BACKUPS` has the rest.
- HOST=0.0.0.0 serves other machines, and PORT is 8080 by default. HOSTS lists the names that people call it by, separated by commas, such as sailing.example.com or a router's nas.lan or nas.fritz.box. The server refuses any other, apart from an address or a local name such as localhost.
- STET_BEHIND_PROXY=https says that a proxy in front of it handles TLS. With no proxy, as on a local network, set it to `none`. Passwords and cookies then travel unencrypted.
- DATA is the folder that it saves in, which has to be on a disk that lasts. After the first start, set DATA_THERE=1, so that it won't start empty if that disk is missing. Back it up with `out/backup --from FOLDER --to NEW_FOLDER`, and never with cp.
- ADMIN_EMAIL and ADMIN_PASSWORD add an admin. Use an address that's yours, since its mail can reset the password. If no admin can sign in, a new address adds another.
- SMTP is the mail relay's HOST:PORT, and SMTP_LOGIN is user:password@HOST if it needs a login. MAIL_FROM is the sender's address, and SITE_URL is where a mail's links lead.
