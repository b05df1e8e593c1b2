# Cleared for This Wind

This is a sailing school's parent portal, which shows who may sail in today's wind. Instructors log each child's outings, and parents set the strongest wind that they allow. When an instructor enters the wind, a board lists who sails alone, who sails with an instructor and who stays ashore. Sailing alone takes two unaided outings in the child's boat type, in that wind or stronger, and a parent's limit overrides any experience.

From the board, instructors also launch children, see who needs attention, land them, log their trips and close the water. Parents see why their own child is placed as they are, what would change it and whether they're afloat. NOTES.md has the detailed rules.

## Try it
You need Stet, and Node 22.15 or later. This command starts an empty school, and prints any mail in place of sending it.

    ADMIN_EMAIL=you@example.com ADMIN_PASSWORD=a-long-password stet run --watch

1. Open http://127.0.0.1:8081, and sign in with that address and password. You are the admin, who is also an instructor.
2. Under **School**, add the boat type Topper, and save your time zone.
3. Open the same address in a private window, and press **Create an account**. Join as Ann, with ann@example.com and a password. Enter the code that's printed in the terminal.
4. As Ann, press **Register a child**, and register Isla with a limit of 20 knots.
5. As the admin, go to **Today**. Press **Enroll** beside Isla, and choose Topper.
6. Enter a wind of 12 knots. Isla is listed under **Sailing with an instructor**, since she has no outings.
7. Press **Log** beside her, enter 15 knots, choose **Yes, unaided** and save. Do that again, and this time also tick **This is a different outing**. Isla is now under **Sailing alone**.
8. Enter a wind of 22 knots. Isla moves to **Staying ashore**, and Ann's screen says "Today's wind of 22 knots is over the parent's limit of 20 knots."

On a sailing day, tick children on the board to launch them. Tick them under **afloat** to land them or change their escort, and under **trips to log** to log or dismiss their trips. If a child was landed by mistake, tick their trip and press **Still afloat**.

Admins invite instructors under **People**. Any admin can demote or disable another.

## What the school should know
### Before enrolling a child
- **The app can't tell who is behind an address.** An instructor who has a second address can register a child as someone else. Check that you know the parent's address, above all if another child has that name.
- **A parent's name can contain someone else's address, and Sailors shows no address.** A stranger who calls herself "Ann (ann@example.com), Dan" looks like two parents on the board. Before you enroll a child, open their own screen and read **Family**, which has each real address under its parent's name.
- **Some spellings of one name aren't matched.** Names count as different if they differ by an unusual hyphen or apostrophe, an added or missing space, or Turkish capitals, as "Al McDonald" and "Al Mc Donald" do. Nothing then warns of a namesake or of a repeated boat type, so look through the list for a similar name first.
- **Deleting a child sheds the second parent's limit.** The first parent can delete a child who is off the roll and register them again, and the second parent isn't told. If a child you know is waiting again, ask whether both parents have set a limit.
- **A second parent who has accepted can't be removed.** If the wrong person has accepted and won't leave, take the child off the roll, so that the first parent can delete them and register them again. The logbook and both limits are lost.

### On the water
- **The day ends at midnight in UTC until a time zone is chosen.** That can lift a closure during sailing hours, or keep yesterday's wind. Choose the zone before anyone sails.
- **An alert only shows on an open screen.** Nothing rings, and no mail is sent. Alerts aren't on **Sailors**, **People** or another child's screen, and they can be scrolled away. Have someone watch the top of **Today** while children are afloat.
- **A cut-off screen can't launch, land or hear of a new alert.** It says that it's behind within five seconds. Following a link then loses its list of who is afloat, and Back doesn't restore it, so stay on **Today** until it has caught up.
- **A tick for launching outlasts a trip that a colleague launched.** Your next launch could then list a child as afloat who isn't. Read the ticked names before you launch, or press **Clear**.
- **A device whose clock is slow makes an old wind look new.** It can say that the wind was entered "now", so keep each device's clock right.
- **A child is put back only with the escort that they had.** If that would give the escort more than six, first give one of the others another escort. If the escort has been disabled or made a parent, an admin has to undo that first. Until then the board has no alert for that child and counts one too few, so tell the other instructors.
- **Putting back a trip from before "Still afloat" existed can show too early a landing.** It only happens on the day of that upgrade. Tell the parent to go by the line that says their child is afloat.

### Logging
- **A "Log trips" form can't be saved once one of its trips is gone.** That happens if a colleague logs it, dismisses it or puts the child back. Copy any notes before you cancel, and then tick the remaining trips again.
- **Once a trip is logged, only the date can show a repeat.** Logging the same sail by hand under another date asks nothing, and counts it twice. Check the logbook, and give the day of the sail.

## What's proved
`stet prove` shows the following of the server. It takes on trust Stet's store and sign-in, and that Stet never gives out an id twice.

- **Each enrolled child is placed by the rule above,** in the last wind that was entered today, and by the lower of their parents' limits. What's said to be missing is exact, and more wind never gives a child more freedom.
- **A limit belongs to the parent who set it.** While the child is registered, nobody else can change or lift it. Nobody becomes a second parent uninvited. No child is enrolled while a parent is disabled, and no parent of an enrolled child can be disabled.
- **Parents are sent only their own children** by the board, the roll and a child's own screen. Each child whom someone may see is listed once, and an invitation is listed only for its address.
- **Only staff run the school's day.** Only they enroll children, enter the wind, write in logbooks, say who is on the water and close it. A deleted child's logbook goes with them, though. Nobody enrolls their own child, and only an admin changes the boat types or the time zone.
- **Nobody is launched against their placing or onto closed water.** An escort is an instructor or an admin who can sign in, and has at most six children. Counting an escort's children is only tested.
- **The screens are sent a closure until it's reopened or its day ends,** and reopening lifts only the one that the screen showed.
- **A child is sent as afloat until they're landed,** with an alert just when one is due. A late landing skips a child who has been put back, and a child is put back only on the very trip that they were last landed from.
- **One trip never becomes two outings,** and trips from different days never share a wind. A second outing on one day, or one that's logged by hand beside an unlogged trip, has to be confirmed. For two trips that are logged together, that's only tested.
- **An outing or a wind is saved as it was sent,** and says who entered it. No outing is given a date in the future or before 2000.
- **A new name doesn't hand over a child's experience unnoticed.** An enrolled child keeps their name, and a renamed child who has outings is enrolled only once the earlier name is confirmed. Which names count as the same is only tested.
- **A child keeps their boat and stays on the roll** while they're afloat or have a trip waiting. Finding their waiting trips is only tested.

The proofs have these limits.
- Most of them say what's refused, and not that the rest is allowed. They say nothing of a call that panics.
- What's said of one action is proved of the call that does it now, so a new call needs its own claims. It isn't proved that staff's other calls leave those rows alone, such as that entering the wind doesn't lift a closure.
- The rules in `State.rules` do cover every change, and are checked after each. One of them, that an escort isn't made a parent, is proved only of the function that sets a role.
- A day's earlier readings may be left out if a wrong clock gave a later one another date.
- To a proof, a child is a record. Nothing shows that a real child has only one, that it has their name, or that rows which another build saved kept these rules.

## What's only tested
Everything else is only tested, and that includes the whole page: its words, its questions, its ticks and what a cut-off screen shows. On the server it includes the words of each refusal, working out the school's date, matching an invitation to an account, that a disabled person can't accept one, and which landing a child from an earlier release goes back to. It's also only tested that nothing leaks by another call, by the order of a list or in a refusal.

The limits on values and people's sessions are checked on every call. Some refusals are made only by the call that needs them, so a new call could leave one out. Those refuse a thirteenth child or a sibling's name, most saves from a screen that's behind, an unconfirmed namesake, a bad change of boat types or time zone, a second parent's renaming or deleting, and a role that isn't given by an admin. A request panics if a saved row isn't under its own child or id, or if the saved time zone doesn't exist.

- Scenes play each screen as several people, with stale screens, races, lost replies and crashes. One follows the example above. None has a slow clock, and those that check a phone's layout need Chromium.
- src/access.tests changes a secret about a child, and compares all that outsiders are sent, though not its timing. It also searches for a call that breaks a rule or gets a 500.
- test/large_school.py needs Python 3. It compares the built server with a plain model, for 200 children and 20,000 outings. The board reads every outing, and takes about 40 ms at that size.

Before a change lands, run `stet prove --thorough` and then `stet test --thorough --scripts`. Together they take about ten minutes.

## Finding your way
- share/ has what both sides use. placing.stet places a child, afloat.stet says who may be out, namesake.stet says whose a child is, and shown_trip.stet has the ways in which a call names a trip.
- src/ is the server. state.stet has what's saved and lists the rules for changing it, and rules.stet has their conditions. access.stet says who may see what, and sailors.stet is what the screens are sent. Only proofs use records.stet and sailors_spec.stet.
- The tests are in src/, by subject, and share the helpers in src/helpers/.
- site/src/ is the page, which starts in app.stet.

The page uses Stet's look, data tables, dialogs, menus, toasts, combobox and icons. The wind chart is drawn by hand, since Stet has no part for charts. The board's lists aren't data tables, since the three placings have to show side by side, and a whole row has to be one tap on a phone.

After changing a saved type, run `stet accept` and commit what it writes.

## Putting it online
Stet's pages are experimental. There's also no rate limit, and anyone may join. One account that saved as fast as it could added about 70 MB of memory and 90 MB of disk in half a minute. Setting `calls_per_tenant_per_second` in src/routes.stet would slow that.

For a hosting service, run `stet release --verify --target x86_64-linux-gnu` and then `stet deploy docker`, which adds a Dockerfile and out/backup. Ship everything in out/, and give it these settings. `stet doc DEPLOY BACKUPS` has the rest.
- HOST=0.0.0.0 serves other machines, and PORT is 8080 by default. HOSTS lists the names that people call it by, separated by commas, such as sailing.example.com or a router's nas.lan or nas.fritz.box. The server refuses any other, apart from an address or a local name such as localhost.
- STET_BEHIND_PROXY=https says that a proxy in front of it handles TLS. With no proxy, as on a local network, set it to `none`. Passwords and cookies then travel unencrypted.
- DATA is the folder that it saves in, which has to be on a disk that lasts. After the first start, set DATA_THERE=1, so that it won't start empty if that disk is missing. Back it up with `out/backup --from FOLDER --to NEW_FOLDER`, and never with cp.
- ADMIN_EMAIL and ADMIN_PASSWORD add an admin. Use an address that's yours, since its mail can reset the password. If no admin can sign in, a new address adds another.
- SMTP is the mail relay's HOST:PORT, and SMTP_LOGIN is user:password@HOST if it needs a login. MAIL_FROM is the sender's address, and SITE_URL is where a mail's links lead.
