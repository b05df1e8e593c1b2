# Cleared for This Wind

A sailing school's parent portal. Instructors log each child's outings and enter today's wind, and a board lists who sails alone, who sails with an instructor and who stays ashore. From the board they launch children, see who is afloat and who needs attention, land them, put back one who was landed by mistake, log their trips and close the water. Parents read the reports, set the strongest wind that they allow, and see why their child is placed as they are, what would change it and whether they're afloat. NOTES.md has the rules.

    ADMIN_EMAIL=you@example.com ADMIN_PASSWORD=a-long-password stet run --watch

That needs Node 22.15 or later, and prints any mail in place of sending it. Open http://127.0.0.1:8081, and then:

1. Sign in as the admin. Add the boat types and the time zone under **School**, and invite instructors under **People**. Any admin can demote or disable another.
2. A parent creates an account, and registers a child with a limit.
3. An instructor who isn't the child's parent enrolls them and enters the wind, under **Today**.
4. There, tick children to launch them. Tick them under **afloat** to land them or change their escort, and under **trips to log** to log or dismiss their trips. If a child was landed by mistake, tick their trip and press **Still afloat**.

## What the school should know
- **The app can't tell who is behind an address.** An instructor who has a second address can register a child as someone else. So before enrolling a child, check that you know the parent's address, above all if you're told that another child has that name.
- **An alert only shows on an open screen.** Nothing rings, and no mail is sent. A screen that can't reach the server says so, and can't launch, land or hear of a new alert until it's back.
- **A child is put back only with the escort that they had.** If that would give the escort more than six, hand one of the others on first. If the escort has since been disabled or made a parent, an admin has to undo that first.
- **A second parent who has accepted can't be removed.** If the wrong person has accepted and won't leave, have an instructor take the child off the roll. The parent who registered the child can then delete them, and register them again. The logbook and both limits are lost.
- **There's no rate limit.** Anyone may join, and one account that saved as fast as it could added about 70 MB of memory and 90 MB of disk in half a minute. `calls_per_tenant_per_second` in src/routes.stet would slow that.

## What's proved
`stet prove` shows these of the server, taking Stet's store and sign-in on trust. Nothing is proved of how the page draws what it's sent, or of a call that panics.

- **Placing.** Once there's a wind, each enrolled child is ashore just when that's over one of their parents' limits. Otherwise they sail alone just when they have two unaided outings in their boat type, in that wind or stronger. This compares what's sent for the board, the roll and a child's screen with the saved children and outings. The wind is the last that was entered today.
- **Figures.** The limit that's sent is the lower of the parents'. A child is cleared up to just the strongest wind in which they'd sail alone.
- **What would change it.** The count of missing outings is exact: within the limit, that many more clear the child, and fewer don't. The next step is the lightest wind that their experience doesn't cover. The sentences around these are only tested.
- **Launching.** No call launches a child who is ashore or unplaced at that moment, who needs an escort and has none, or while the water is closed. Their trip is in their own boat, and keeps the time of its launch. The only other way onto the water is to be put back. Today's launching call also refuses anyone who is already afloat. When it succeeds, each child that it was sent is afloat with the chosen escort, and nobody else's trip has changed. The words of a refusal are only tested.
- **Escorts.** No call gives a child an escort who isn't staff, is disabled or only invited, or would then have more than six. The one call that disables an account, and the one function that sets a role, refuse to disable an escort with children afloat or to make them a parent.
- **Afloat.** A trip ends only by being landed, and until then only its escort can change. Those same replies show a child as afloat just while they're on a trip, with its boat, time and escort. There's an alert just when one is due, and the reason that it gives is true. Landing ends each trip that it was sent, and no other. A child's saved landing is sent just if it was today. Each landing is saved with the time of its call, as the child's latest, and with the time of the one before it. What a cut-off screen shows after midnight is only tested.
- **Putting back.** Any call that gets a child afloat without the checks for a launch puts them on the very trip that they were last landed from, with its boat, launch time and escort. That trip was waiting and no longer is, and the child's saved landing is the one before it again, or none. Today's call does that for each trip that it was sent, and only if it was sent the id of that trip's latest landing, taking on trust that Stet never gives out an id twice. It changes nobody else's trip or landing, no outing and no closure. These are only tested: that it isn't refused for closed water, a placing or a new day, the words of a refusal, and which landing shows after taking back one that an earlier release saved.
- **Closing the water.** It's sent as closed, with its reason, just when it was closed today and hasn't been reopened. A closure that a wrong clock dated later counts too. Reopening only lifts the closure that was shown.
- **Logging trips.** A trip starts waiting only as it's landed. Logging needs it to be waiting, ends the wait and adds one outing, with the launch's date and boat and the wind, outcome and note that were sent. It changes no other outing, and dismissing changes none. So one trip never becomes two outings, taking on trust that Stet never gives out an id twice. A new call that logs trips would need its own claim, and an instructor can still log the same sail by hand, by confirming that it's a different one. No call changes the boat of a child who is afloat or has a trip waiting, or takes them off the roll. The list of waiting trips is only tested.
- **No surprises.** More wind never gives a child more freedom, and one unaided outing is never enough. Each child whom someone may see is listed just once.
- **Privacy.** Those three queries send a child only to staff and that child's parents, and with that child's own name, parents, outings and trip. A logbook has each outing once. An invitation is listed only for its address, with just the child's id and name and who sent it. That nothing leaks by another call, an order or the words of a refusal is only tested.
- **Limits.** As long as a child is registered, no call lets anyone set, change or lift another person's limit, and only a parent can delete the child. A parent whose screen is up to date isn't refused a new limit, and the one that they ask for is saved. That leaves the other parent's as it was, and renaming, inviting and declining change no limit. The second parent lifts their limit by leaving, but only by a call that says what that limit is. Nobody becomes a second parent unless the first invited their address.
- **Parents' accounts.** No call enrolls a child while either parent is disabled. Only one call disables an account, and it's refused for a parent of an enrolled child. That someone who is disabled can't accept an invitation is left to Stet's accounts, and is tested.
- **Records.** Only staff enroll children, enter the wind, launch, land, put a child back, change an escort, dismiss a trip, close or reopen the water, set another person's name or change a logbook, except that a deleted child's whole logbook goes with them. Nobody enrolls a child whose parent they are. Only an admin changes the boat types or the time zone. A new outing or wind is saved as it was sent, and names who entered it. A correction is saved as it was sent, and names who made it. Correcting or deleting an outing changes no other. Logging an outing, or moving one to another day, needs the id of each that the child already has on that day. For two trips that are logged in one call, that's only tested. A child is enrolled in the boat that was chosen, and keeps their name while they're enrolled.
- **Renaming.** Once a child has outings, no call loses the name that they had then, until they're next enrolled. No call logs an outing while an earlier name awaits confirming. The call that enrolls a child who has been renamed needs that name to be sent back. A new call that enrolls would need its own claim. It's only tested that the page shows the name and asks, that other children need no confirming, and which names count as the same.
- **Dates.** No outing is saved with a date after today. A reading keeps the time at which it was entered, and only today's are used. None of those is left out, unless a clock that was wrong gave a later reading another date. Working out the school's date, and when it ends, is only tested.

The rules about who may change what cover every change that this build makes. They say nothing of rows that another build saved. To a proof, a child is a record: nothing shows that it has the right child's name, or that a child has only one.

## What's only checked at run time
- **The limits on values,** such as a wind of 0 to 60 knots, the length of a name or a blank reason for closing, are checked as each call is read.
- **Some refusals are made only by the call that needs them,** so a new call could leave one out. Each is tested. They refuse:
  - a thirteenth child, or a sibling's name;
  - a save from a screen that's behind;
  - enrolling a child when the instructor hasn't been told of each namesake;
  - an unknown boat type or time zone, a second spelling of a boat type, or removing one that's in use;
  - a second parent who tries to rename or delete the child;
  - a role that's given by anyone but an admin.
- **Sessions, and who may disable whom,** are checked by Stet's accounts on each call.
- **That an outing's or a trip's row belongs to its child, that a trip that's put back was saved under its own id, and that the saved time zone exists,** are checked as they're read. The request panics if not.

Every rule in `State.rules` is checked after each change. All are also proved, apart from the one that an escort isn't made a parent, which is proved of the function that sets a role instead. No call skips the proof.

## What's only tested
Everything else, including all of the page, and that the other calls which should succeed do.

- **Scenes** play each screen as several people, with stale screens, races, lost replies and crashes. They cut a board off while a limit is lowered or the wind rises, and see that it says so until it catches up. They cut each screen off before midnight, and see that it then drops the wind and the placings, even if its clock is fast. No scene has a slow clock. They launch, land, put back and log from screens that are behind, and race two instructors for an escort's sixth place and for one trip. They draw launches, landings, corrections and dismissals, and compare what a parent is sent with a plain model. Two check the board's layout at a phone's size, and need Chromium. They draw renames, outings and enrollments, and compare the name to confirm with a plain model. They also retype a name in eight ways, to see that namesakes are told apart, on the waiting list too, and that a boat type keeps one spelling.
- **Two-worlds tests** change a secret about a child, and compare all that outsiders are sent. Those are a visitor, another parent, someone who is only invited, a second parent who has left and a former instructor. One launches a child, gives them an escort, lands them and puts them back, and compares what's sent to the parent of another child afloat. They don't compare timing.
- **Two request searches** look for a call that breaks a rule or gets a 500. Between them they get every mutation to save a change. One runs 6 fixed seeds, and the other 4.
- **`stet test --scripts`** compares the built server's board with a plain model, for 200 children and 20,000 outings. It launches them all, compares their alerts in five winds, and lands them, puts them back and logs them. That needs Python 3. The board reads every outing, and took about 40 ms at that size.

## Finding your way
- share/placing.stet is the rule that places a child, and share/afloat.stet says who may be out and who has an alert.
- src/ is the server. state.stet has what's saved and the rules for changing it, access.stet says who may see what, and sailors.stet is what the screens are sent. trips.stet launches and lands, put_back.stet takes a landing back, landed.stet logs trips, and water.stet closes the water.
- src/sailors_spec.stet says what those replies have to be, in terms of the saved rows that src/records.stet reads. Only proofs use these two.
- site/src/ is the page, which starts in app.stet.

The page uses Stet's look, data tables, dialogs, menus, toasts, combobox and icons. The wind chart is drawn by hand, since Stet has no part for charts. The board is three plain lists and not a grouped data table, so that all three placings show side by side. Those afloat and the trips to log are plain lists too, and not selectable data tables, since they have no columns to sort and a whole row has to be one tap on a phone.

After changing a saved type, run `stet accept` and commit what it writes.

## Putting it online
Stet's pages are experimental.

For a hosting service, run `stet release --verify --target x86_64-linux-gnu` and then `stet deploy docker`, which adds a Dockerfile and out/backup. Ship everything in out/, and give it these settings. `stet doc DEPLOY BACKUPS` has the rest.
- HOST=0.0.0.0 serves other machines, and PORT is 8080 by default. HOSTS lists the names that people call it by, separated by commas, such as sailing.example.com or a router's nas.lan or nas.fritz.box. The server refuses any other, apart from an address or a local name such as localhost.
- STET_BEHIND_PROXY=https says that a proxy in front of it handles TLS. With no proxy, as on a local network, set it to `none`. Passwords and cookies then travel unencrypted.
- DATA is the folder that it saves in, which has to be on a disk that lasts. After the first start, set DATA_THERE=1, so that it won't start empty if that disk is missing. Back it up with `out/backup --from FOLDER --to NEW_FOLDER`, and never with cp.
- ADMIN_EMAIL and ADMIN_PASSWORD add an admin. Use an address that's yours, since its mail can reset the password. If no admin can sign in, a new address adds another.
- SMTP is the mail relay's HOST:PORT, and SMTP_LOGIN is user:password@HOST if it needs a login. MAIL_FROM is the sender's address, and SITE_URL is where a mail's links lead.
