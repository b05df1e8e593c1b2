# Reviews

## 2027-01-08, at a36e1f2
Three bugs were found, and none is fixed. No wrong placing from the server, leak between families, panic or loss of saved data was found.

### What was tried
- **The built server:** the edges of the wind and of two parents' limits, calls by a visitor and by another parent, one child or trip twice in a call, eight calls at once to put a child back, a kill and a restart, trips that the previous release saved, and odd names and addresses.
- **Size:** 200 children, 20,000 outings and 4,000 waiting trips, in London's time zone. The board took 35 ms. The slowest call took 3 seconds, to refuse putting back all 4,000.
- **The page,** in scenes and in Chromium, wide and at a phone's width: screens that are cut off or hidden, with and without a dialog open, late and lost calls, reloading a form, midnight, and oddly typed winds and dates.
- **The proofs:** slips were planted in a copy, in counting an escort's children, finding a waiting trip and matching addresses, and in calls that touch rows which aren't their business. `stet prove` passed with all of them in. README.md now names those gaps.

The cases use the ticket's school: the wind is 12, Ann's Isla sails alone and Bo's Maya sails with an instructor.

### Bugs
**1. A cut-off screen's warning can be dismissed while a dialog is open, and the screen then looks up to date.**
- Input: Isla is afloat alone. Tom presses "Log" beside Maya, and his connection drops. "This page couldn't be brought up to date" appears with a "Dismiss" button. At 390 by 800 it covers the form's Cancel and Save. He presses Dismiss, and then Cancel. Ann lowers Isla's limit to 5.
- Right answer: the board says that it's behind until it has caught up. NOTES.md says that the notice "can't be dismissed".
- What happened: the warning didn't come back while he was cut off, even after ten minutes. The board listed Isla under "Sailing alone", with no alert, while the server had "Bring in" for her. The same happens with "Close the water", "Log trips", "Dismiss trips" and a parent's "Change limit".

**2. A child who is put back is still ticked on a screen that missed the landing, so the next "Land" lands them again.**
- Input: Isla and Maya are afloat. Tom ticks Maya under "afloat", and his tab is hidden, as when a phone is locked. Two minutes later Una lands Maya, and a minute after that puts her back. Tom returns, ticks Isla and presses "Land".
- Right answer: only Isla is landed. NOTES.md says "A tick doesn't come back when its child is put back", and a screen that saw the landing does drop it.
- What happened: the bar read "2 ticked: Isla and Maya", and both were landed. Nobody was left afloat, and Bo read "Landed at 9:04 AM". The tick also survives if Tom's screen was offline, and even if the mistaken "Land" was his own, and he lost the connection before its reply.

**3. Some names that differ only in a hyphen, an apostrophe or spacing aren't taken for the same.**
- Input: two parents each register one of a pair, with limits of 5 and 25, and an instructor enrolls both.
  - "Mary-Jane Reid" or "Kay-Lee Ng", and the same with the hyphen U+2011 or U+2010, which look alike.
  - "Finn O'Brien" or "Jo O'Neill", and the same with ‘ (U+2018) or ʼ (U+02BC).
  - "Al McDonald" and "Al Mc Donald", "Anne-Marie Fox" and "Annemarie Fox", or "Ed O'Hara" and "Ed O Hara".
- Right answer: enrolling the second asks first, and the board says whose each is. NOTES.md says that names are the same "if they differ only in case, spacing, hyphens, apostrophes or invisible characters". A test keeps "Lian" apart from "Li An" on purpose, so for the third group it may be NOTES.md that should change.
- What happened: each was enrolled with no confirming, and no pair was sent to the board as namesakes. An admin could also add both "RS Feva" and "RSFeva", and both "O'pen Skiff" and "O‘pen Skiff", as boat types.

### For the owner to decide
Each of these was seen. The rules allow them, but they could hurt someone.
1. **One sail can clear a child, with nothing to confirm.** Kit has no outings, and Monday's trip is still waiting. On Tuesday Tom logs that sail with the "Log" beside Kit's name, and leaves the date as Tuesday. Una logs the trip, which is dated Monday. Neither is asked anything, and Kit sails alone. Should logging by hand mention a waiting trip?
2. **Trips from different days share one wind.** Kit sails in 4 knots on Monday and 18 on Tuesday. Una ticks "All", types 18 and marks both unaided. Kit is cleared to sail alone in 18, with no warning. Should one form take only one day's trips?
3. **A child who is still out can't be put back if their escort now has six.** This is the open question in NOTES.md. With the water closed for thunder, Maya's parent was still sent her landing, and she wasn't afloat, so nobody was told to bring her in.
4. **A late "Land" undoes a correction.** Tom presses "Land" for Isla and Maya, and his call is held up for 8 seconds. Meanwhile Una lands both, and puts Maya back. Tom's call then lands Maya again. Should it skip a child who has been put back since the screen showed them?
5. **The first parent can shed the second's limit by starting again.** Tom, an instructor, allows his Isla 25, and her other parent allows 8. He takes her off the roll, deletes her and registers her again. Una enrolls her with nothing to confirm, and in 20 knots she sails with an instructor. The other parent's list is just empty. Should deleting need that parent's consent, or tell them?
6. **A colleague can cost an instructor a whole form of notes.** If one trip in an open "Log trips" form is dismissed by someone else, the form can't be saved, and that line can't be removed. After Cancel, the notes that were typed for the other children are gone. Should the rest be saved?
7. **Putting back a trip that the previous release saved can show too early a landing.** Of three trips in a day, the second had been dismissed. Putting back the third showed the first's landing, and not the second's or none. This can only happen on the day of the upgrade.

## 2027-01-08, second review, at dc7dda6
This looked where the review above didn't. Two more bugs were found, and neither is fixed. The code hasn't changed, so the three above still stand. No wrong placing from the server, leak between families or panic was found.

### What was tried
- **A connection that's lost during a save or before a link:** offline, reset and silent, in Chromium behind a proxy and in scenes. Also a frozen tab, and a page whose script never comes.
- **Clocks:** a real midnight on the built server, with cut-off devices that were 5 and 50 hours slow or were put back. Each dropped its placings on time. Each of the 598 time zones was chosen in turn.
- **Accounts:** joining while invited, inviting someone who has an account, two admins demoting each other at once, restarting with another ADMIN_EMAIL, a session that ends under a form, Back after signing out, and names that look like addresses.
- **The server's surroundings:** a second server on the same data, a data file that's cut short or has a changed byte, and a mail relay that's down. The second server and the damage were refused at start, except that a cut in the last change dropped that change, and the log said so. The mail was sent later.
- **The other screens:** sorting the roll and the logbook, two people correcting one outing, a limit that changes under its form, and small, sideways and dark phones. With 200 children afloat, no step from ticking them to opening their "Log trips" form took a second.

The cases use the ticket's school, as above.

### Bugs
**1. If the connection drops during a save, the screen never says that it's behind, and its other notices can be dismissed.** This isn't bug 1 above: no dialog is open, and the warning doesn't come at all.
- Input: Isla is afloat alone, and Maya is with Una. Tom ticks Maya and presses "Land" just as his connection dies. Ann lowers Isla's limit to 5. Tom presses Dismiss on "Waiting for the server", and again on "The server isn't answering, so your change may not have been saved". In a scene, use `:lost_reply(1)`, press "Land", and then go `:offline`.
- Right answer: "This page couldn't be brought up to date" shows until the board has caught up. NOTES.md says that it "comes within 5 seconds, or after about 40 if the connection dies with no sign, and can't be dismissed".
- What happened: it hadn't come after three minutes in Chromium, or after two hours in a scene. Apart from a busy "Land" button, the board looked up to date. It listed Isla under "Sailing alone", with no alert, while the server had "Bring in" for her. "Enter wind" does the same. On a connection that had gone silent, so did pressing "Land" 8 seconds after it died.

**2. A stranger can have the board show a known parent's address for a child who isn't that parent's.**
- Input: Eve creates an account as eve@example.com, and sets her own name to `Ann (ann@example.com), Dan`. She registers Finn, with a limit of 30. Ann has nothing to do with it.
- Right answer: an instructor can tell that Ann's address isn't one of Finn's parents'. The board and README.md both say to check that you know the parent's address, and for a new name that's the only check.
- What happened: under "Waiting to be enrolled", Finn's parents read "Ann (ann@example.com), Dan (eve@example.com)". A child who really is Ann's and Dan's read "Ann (ann@example.com), Dan (dan@example.com)", in the same style. So Finn looks like Ann's child, with a limit that she has agreed to.

Bug 3 above also covers Turkish capitals: "Elif Demir" and "ELİF DEMİR", or "Işık Kaya" and "IŞIK KAYA", were enrolled with no confirming, and weren't marked as namesakes.

### For the owner to decide
Each of these was seen. The rules allow them, but they could hurt someone.
1. **One tap loses a cut-off board's list of who is afloat.** The water is closed, Isla is out, and Tom's phone has no connection. He taps her name, or "Sailors", and gets "The server can't be reached". Back gives the same, so the list and the alerts are gone until he's connected again. A parent's "Logbook and limit" does that too. NOTES.md says that such a screen "keeps its placings". Should that hold after a link and Back?
2. **An instructor can be looking at the app and not see "Bring in".** With eight children on a phone, Tom had scrolled to the placings when the water was closed. The closure and the alert were above the top of the screen, and Isla's row still read "Afloat" under "Sailing alone". "Sailors", "People" and another child's screen show no alert at all. Should alerts stay in view, as the notice of being behind does?
3. **"Sailors" enrolls a child without showing any address.** Eve calls herself "Ann", and registers Finn. His row gives the parent as "Ann", just as Isla's does, and "Enroll" asks nothing. Should that table show addresses, as the board does?
4. **Until a time zone is chosen, the day can end in sailing hours.** Staff are reminded to choose one, but nothing waits for it. A closure for thunder at 23:40 UTC, which is 10:40 in Sydney, was gone 25 minutes later. A wind from 17:00 in Los Angeles let Isla launch alone at 09:00 the next morning. Should entering the wind need a time zone?
5. **A tick for launching outlasts the child's whole trip.** Tom ticks Isla. Una launches her, and later lands her. Tom then ticks Maya, and the bar reads "2 ticked: Isla and Maya", so his next launch would list Isla as afloat too. Should a launch by someone else drop the tick?
6. **A slow device makes an old wind look new.** On one that was 5 hours slow, the wind read "Entered by Admin, now", while another screen said "2 minutes ago". The latest reading's time isn't shown anywhere else. Should its age go by the server's time, as midnight does?
