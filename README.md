# Cleared for This Wind

A sailing school's parent portal. Instructors log each child's outings and enter today's wind, and a board lists who sails alone, who sails with an instructor and who stays ashore. From the board they launch children, see who is afloat and who needs attention, land them, put back one who was landed by mistake, log their trips and close the water. Parents read the reports, set the strongest wind that they allow, and see why their child is placed as they are, what would change it and whether they're afloat. NOTES.md has the rules.

    ADMIN_EMAIL=you@example.com ADMIN_PASSWORD=a-long-password stet run --watch

That needs Node 22.15 or later, and prints any mail in place of sending it. Open http://127.0.0.1:8081, and then:

1. Sign in as the admin. Add the boat types and the time zone under **School**, and invite instructors under **People**. Any admin can demote or disable another.
2. A parent creates an account, and registers a child with a limit.
3. An instructor who isn't the child's parent enrolls them and enters the wind, under **Today**.
4. There, tick children to launch them. Tick them under **afloat** to land them or change their escort, and under **trips to log** to log one day's trips, or to dismiss any. If a child was landed by mistake, tick their trip and press **Still afloat**.

## What the school should know
- **The app can't tell who is behind an address.** An instructor who has a second address can register a child as someone else. So before enrolling a child, check that you know the parent's address, above all if you're told that another child has that name.
- **An alert only shows on an open screen.** Nothing rings, and no mail is sent. A screen that can't reach the server says so within five seconds, and can't launch, land or hear of a new alert until it's back.
- **A child is put back only with the escort that they had.** If that would give the escort more than six, tick one of the others under **afloat** and press **Give an escort** first. If the escort has since been disabled or made a parent, an admin has to undo that under **People** first. Then press **Still afloat** again. Until then the board counts one too few and has no alert for that child, so tell the other instructors.
- **Once a trip is logged, only the date can show a repeat.** Logging by hand shows the child's trips that haven't been logged, and asks whether this is a different sail. But if the trip has been logged already, it only asks if both have the same date. So check the logbook, and give the day of the sail.
- **A second parent who has accepted can't be removed.** If the wrong person has accepted and won't leave, have an instructor take the child off the roll. The parent who registered the child can then delete them, and register them again. The logbook and both limits are lost.
- **There's no rate limit.** Anyone may join, and one account that saved as fast as it could added about 70 MB of memory and 90 MB of disk in half a minute. `calls_per_tenant_per_second` in src/routes.stet would slow that.

## What's proved
`stet prove` shows these of the server. It takes on trust Stet's store and sign-in, and that Stet never gives out an id twice. "The screens" here are the board, the roll and a child's own screen.

- **Placing.** Once there's a wind, an enrolled child is ashore just when it's over one of their parents' limits. Otherwise they sail alone just when they have two unaided outings in their boat type, in that wind or stronger. The wind is the last that was entered today.
- **Figures.** The screens are sent the lower of the parents' limits, and the strongest wind in which the child would sail alone.
- **What would change it.** The count of missing outings is exact: within the limit, that many more clear the child, and fewer don't. The next step is the lightest wind that their experience doesn't cover.
- **No surprises.** More wind never gives a child more freedom, and one unaided outing is never enough. Each child whom someone may see is listed just once.
- **Launching.** Nobody is launched who is ashore, unplaced or already afloat, who needs an escort and has none, or while the water is closed. A launch sends out each child that it names, in their own boat and with the chosen escort, and changes nobody else's trip. The only other way onto the water is to be put back.
- **Escorts.** No child is given an escort who isn't staff, is disabled or has only been invited. Nobody is given a seventh child, or is disabled or made a parent while they have children afloat. Counting an escort's children is only tested, and both of those rules rest on it.
- **Afloat.** A trip ends only by being landed, and until then only its escort can change. The screens are sent a child as afloat just while they're on a trip, with its boat, launch time and escort. There's an alert just when one is due, and its reason is true.
- **Landing.** Landing ends each trip that it names, and no other. It skips a child who has been put back since the screen was sent their trip. That a tick keeps what the screen was sent when it was made is only tested. It saves the time as the child's latest landing, and remembers the one before. The screens are sent that latest landing just if it was today.
- **Putting back.** A child is put back only on the very trip that they were last landed from, with its boat, launch time and escort. The trip has to be waiting, and the screen has to have shown its latest landing. The trip then stops waiting, and the child's landing goes back to the one before, if any. Nobody else's trip or landing changes, nor any outing or closure. For a landing that an earlier release saved, which landing it goes back to is only tested.
- **Closing the water.** The screens are sent a closure, with its reason, just if it's saved and is from today, or from a later date if the clock was wrong. No new reason has more than 200 characters. Reopening lifts only the closure that the screen showed.
- **Logging trips.** A trip starts waiting only as it's landed, and can be logged only while it waits. Logging ends the wait and adds one outing, with the launch's date and boat, and the wind, outcome and note that were given. It changes no other outing, and dismissing changes none. So one trip is never logged twice. Trips are logged together only if they were launched on the same day.
- **Logging by hand.** An outing is logged by hand only if the call confirms it as different from the trip that the child is on, and from each that's waiting. That the form shows those trips and asks is only tested.
- **Boats.** A child is enrolled in the boat type that was chosen. While they're afloat or have a trip waiting, they keep it and stay on the roll. Finding a child's waiting trips is only tested, for this rule and for the lists on the board and in the log form.
- **Privacy.** The screens' replies send a child only to staff and that child's parents, and with that child's own name, parents, outings and trip. A logbook has each outing once. That nothing leaks by another call, by the order of a list or in a refusal is only tested.
- **Invitations.** Nobody becomes a second parent unless the first has invited their address. An invitation is listed only for that address, with just the child's id and name and who sent it. Saving the address that was typed, and matching it to an account, are only tested.
- **Limits.** As long as a child is registered, nobody can set, change or lift another person's limit, and only a parent can delete the child. A parent whose screen is up to date always gets the limit that they ask for. Renaming, inviting and declining change no limit. A second parent's limit goes when they leave, which is refused unless their screen showed that limit.
- **Parents' accounts.** No child is enrolled while a parent is disabled, and no parent of an enrolled child can be disabled. That someone who is disabled can't accept an invitation is only tested.
- **Who may do what.** Only staff enroll children, enter the wind, launch, land, put a child back, change an escort, dismiss a trip, close or reopen the water, or set another person's name. Only they change a logbook, except that a deleted child's goes with them. Nobody enrolls their own child. Only an admin changes the boat types or the time zone.
- **Records.** A new outing, a correction or a wind is saved as it was sent, and says who entered it. Correcting or deleting an outing changes no other. Before an outing is logged or moved to another day, each that the child already has on that day has to be confirmed as a different one. For two trips that are logged together, that's only tested.
- **Names.** An enrolled child keeps their name. If a child who has outings is renamed, the earlier name is kept until they're enrolled or have it back. Until then no outing is logged for them, and enrolling them needs that name to be confirmed. Which names count as the same is only tested. So is that other children need no confirming.
- **Dates.** No outing is saved with a date after today, or is given one before 2000. A reading keeps the time at which it was entered, and only today's are used. None of those is left out, unless a wrong clock gave a later reading another date.

These gaps apply to all of the above:
- **The page isn't proved.** That includes its sentences, the questions that it asks, and what a cut-off screen shows. Nor are the words of a refusal, or a call that panics.
- **Most rules say what's refused, and not what's allowed.** For instance, it's only tested that closed water, a placing or a new day doesn't stop a child from being put back.
- **What's said of one action is proved of the call that does it now.** A new call would need its own claims. Nor is it proved that staff's other calls leave those rows alone: that entering the wind doesn't lift a closure, say, or that nothing else drops a landing, a waiting trip, a reading or an outing. But who may do what, who may be launched and who may change a limit are proved of every change that this build makes.
- **Working out the school's date,** and when it ends, is only tested.
- **To a proof, a child is a record.** Nothing shows that it has the right child's name, or that a child has only one. Nor is it shown that rows which another build saved kept these rules.

## What's only checked at run time
- **The limits on values,** such as a wind of 0 to 60 knots, the length of a name or a reason for closing, are checked as each call is read.
- **Some refusals are made only by the call that needs them,** so a new call could leave one out. Each is tested. They refuse:
  - a thirteenth child, or a sibling's name;
  - a save from a screen that's behind;
  - enrolling a child when the instructor hasn't been told of each namesake;
  - an unknown boat type or time zone, a second spelling of a boat type, or removing one that's in use;
  - a second parent who tries to rename or delete the child;
  - a role that's given by anyone but an admin.
- **Sessions, and who may disable whom,** are checked by Stet's accounts on each call.
- **That an outing's or a trip's row belongs to its child, that a trip that's put back was saved under its own id, and that the saved time zone exists,** are checked as they're read. The request panics if not.

Every rule in `State.rules` is checked after each change. All are also proved, apart from the one that an escort isn't made a parent, which is proved of the function that sets a role instead. No call skips the proof.

## What's only tested
Everything else, including all of the page, and that the other calls which should succeed do.

- **Scenes** play each screen as several people, with stale screens, races, lost replies and crashes. They cut a board off while a limit is lowered or the wind rises, and see that it says so until it catches up. They do that during four kinds of save and in four kinds of outage, and with each form's dialog and two questions open. They cut each screen off before midnight, and see that it then drops the wind and the placings, even if its clock is fast. No scene has a slow clock. They launch, land, put back and log from screens that are behind, try old ticks on children who were put back, and race two instructors for an escort's sixth place and for one trip. They draw launches, landings, corrections and dismissals, and compare what a parent is sent with a plain model. Four check the layout at a phone's size, and need Chromium. They draw renames, outings and enrollments, and compare the name to confirm with a plain model. They also retype a name in eight ways, to see that namesakes are told apart, on the waiting list too, and that a boat type keeps one spelling.
- **Two-worlds tests** change a secret about a child, and compare all that outsiders are sent. Those are a visitor, another parent, someone who is only invited, a second parent who has left and a former instructor. One launches a child, gives them an escort, lands them and puts them back, and compares what's sent to the parent of another child afloat. They don't compare timing.
- **Two request searches** look for a call that breaks a rule or gets a 500. Between them they get every mutation to save a change. One runs 6 fixed seeds, and the other 4.
- **`stet test --scripts`** compares the built server's board with a plain model, for 200 children and 20,000 outings. It launches them all, compares their alerts in five winds, and lands them, puts them back and logs them. That needs Python 3. The board reads every outing, and took about 40 ms at that size.

## Finding your way
- share/placing.stet is the rule that places a child, and share/afloat.stet says who may be out and who has an alert.
- src/ is the server. state.stet has what's saved and the rules for changing it, access.stet says who may see what, and sailors.stet is what the screens are sent. trips.stet launches and lands, put_back.stet takes a landing back, landed.stet logs trips, and water.stet closes the water.
- src/sailors_spec.stet says what those replies have to be, in terms of the saved rows that src/records.stet reads. Only proofs use these two.
- site/src/ is the page, which starts in app.stet. status_notices.stet draws the warning that a screen is behind, and contact.stet asks the server every second and a half whether it's still there.

The page uses Stet's look, data tables, dialogs, menus, toasts, combobox and icons. The wind chart is drawn by hand, since Stet has no part for charts. The board is three plain lists and not a grouped data table, so that all three placings show side by side. Those afloat and the trips to log are plain lists too, and not selectable data tables, since they have no columns to sort and a whole row has to be one tap on a phone.

After changing a saved type, run `stet accept` and commit what it writes.

## Putting it online
Stet's pages are experimental.

For a hosting service, run `stet release --verify --target x86_64-linux-gnu` and then `stet deploy docker`, which adds a Dockerfile and out/backup. Ship everything in out/, and give it these settings. `stet doc DEPLOY BACKUPS` has the rest.
- HOST=0.0.0.0 serves other machines, and PORT is 8080 by default. HOSTS lists the names that people call it by, separated by commas, such as sailing.example.com or a router's nas.lan or nas.fritz.box. The server refuses any other, apart from an address or a local name such as localhost.
- STET_BEHIND_PROXY=https says that a proxy in front of it handles TLS. With no proxy, as on a local network, set it to `none`. Passwords and cookies then travel unencrypted.
- DATA is the folder that it saves in, which has to be on a disk that lasts. After the first start, set DATA_THERE=1, so that it won't start empty if that disk is missing. Back it up with `out/backup --from FOLDER --to NEW_FOLDER`, and never with cp.
- ADMIN_EMAIL and ADMIN_PASSWORD add an admin. Use an address that's yours, since its mail can reset the password. If no admin can sign in, a new address adds another.
- SMTP is the mail relay's HOST:PORT, and SMTP_LOGIN is user:password@HOST if it needs a login. MAIL_FROM is the sender's address, and SITE_URL is where a mail's links lead.
