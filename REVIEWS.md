# Reviews

## 2027-01-08, at a36e1f2
Three bugs were found, and none is fixed. No wrong placing from the server, leak between families, panic or loss of saved data was found.

### What was tried
- **The built server:** the edges of the wind and of two parents' limits, calls by a visitor and by another parent, one child or trip twice in a call, eight calls at once to put a child back, a kill and a restart, trips that the previous release saved, and odd names and addresses.
- **Size:** 200 children, 20,000 outings and 4,000 waiting trips, in London's time zone. The board took 35 ms. The slowest call took 3 seconds, to refuse putting back all 4,000.
- **The page,** in scenes and in Chromium, wide and at a phone's width: screens that are cut off or hidden, with and without a dialog open, late and lost calls, reloading a form, midnight, and oddly typed winds and dates.
- **The proofs:** slips were planted in a copy, in counting an escort's children, finding a waiting trip and matching addresses, and in calls that touch rows which aren't their business. `stet prove` passed with all of them in. README.md now names those gaps.

The cases use the ticket's school: the wind is 12, Ann's Isla sails alone and Bo's Maya sails with an instructor.

### Bugs
**1. A cut-off screen's warning can be dismissed while a dialog is open, and the screen then looks up to date.**
- Input: Isla is afloat alone. Tom presses "Log" beside Maya, and his connection drops. "This page couldn't be brought up to date" appears with a "Dismiss" button. At 390 by 800 it covers the form's Cancel and Save. He presses Dismiss, and then Cancel. Ann lowers Isla's limit to 5.
- Right answer: the board says that it's behind until it has caught up. NOTES.md says that the notice "can't be dismissed".
- What happened: the warning didn't come back while he was cut off, even after ten minutes. The board listed Isla under "Sailing alone", with no alert, while the server had "Bring in" for her. The same happens with "Close the water", "Log trips", "Dismiss trips" and a parent's "Change limit".

**2. A child who is put back is still ticked on a screen that missed the landing, so the next "Land" lands them again.**
- Input: Isla and Maya are afloat. Tom ticks Maya under "afloat", and his tab is hidden, as when a phone is locked. Two minutes later Una lands Maya, and a minute after that puts her back. Tom returns, ticks Isla and presses "Land".
- Right answer: only Isla is landed. NOTES.md says "A tick doesn't come back when its child is put back", and a screen that saw the landing does drop it.
- What happened: the bar read "2 ticked: Isla and Maya", and both were landed. Nobody was left afloat, and Bo read "Landed at 9:04 AM". The tick also survives if Tom's screen was offline, and even if the mistaken "Land" was his own, and he lost the connection before its reply.

**3. Some names that differ only in a hyphen, an apostrophe or spacing aren't taken for the same.**
- Input: two parents each register one of a pair, with limits of 5 and 25, and an instructor enrolls both.
  - "Mary-Jane Reid" or "Kay-Lee Ng", and the same with the hyphen U+2011 or U+2010, which look alike.
  - "Finn O'Brien" or "Jo O'Neill", and the same with ‘ (U+2018) or ʼ (U+02BC).
  - "Al McDonald" and "Al Mc Donald", "Anne-Marie Fox" and "Annemarie Fox", or "Ed O'Hara" and "Ed O Hara".
- Right answer: enrolling the second asks first, and the board says whose each is. NOTES.md says that names are the same "if they differ only in case, spacing, hyphens, apostrophes or invisible characters". A test keeps "Lian" apart from "Li An" on purpose, so for the third group it may be NOTES.md that should change.
- What happened: each was enrolled with no confirming, and no pair was sent to the board as namesakes. An admin could also add both "RS Feva" and "RSFeva", and both "O'pen Skiff" and "O‘pen Skiff", as boat types.

### For the owner to decide
Each of these was seen. The rules allow them, but they could hurt someone.
1. **One sail can clear a child, with nothing to confirm.** Kit has no outings, and Monday's trip is still waiting. On Tuesday Tom logs that sail with the "Log" beside Kit's name, and leaves the date as Tuesday. Una logs the trip, which is dated Monday. Neither is asked anything, and Kit sails alone. Should logging by hand mention a waiting trip?
2. **Trips from different days share one wind.** Kit sails in 4 knots on Monday and 18 on Tuesday. Una ticks "All", types 18 and marks both unaided. Kit is cleared to sail alone in 18, with no warning. Should one form take only one day's trips?
3. **A child who is still out can't be put back if their escort now has six.** This is the open question in NOTES.md. With the water closed for thunder, Maya's parent was still sent her landing, and she wasn't afloat, so nobody was told to bring her in.
4. **A late "Land" undoes a correction.** Tom presses "Land" for Isla and Maya, and his call is held up for 8 seconds. Meanwhile Una lands both, and puts Maya back. Tom's call then lands Maya again. Should it skip a child who has been put back since the screen showed them?
5. **The first parent can shed the second's limit by starting again.** Tom, an instructor, allows his Isla 25, and her other parent allows 8. He takes her off the roll, deletes her and registers her again. Una enrolls her with nothing to confirm, and in 20 knots she sails with an instructor. The other parent's list is just empty. Should deleting need that parent's consent, or tell them?
6. **A colleague can cost an instructor a whole form of notes.** If one trip in an open "Log trips" form is dismissed by someone else, the form can't be saved, and that line can't be removed. After Cancel, the notes that were typed for the other children are gone. Should the rest be saved?
7. **Putting back a trip that the previous release saved can show too early a landing.** Of three trips in a day, the second had been dismissed. Putting back the third showed the first's landing, and not the second's or none. This can only happen on the day of the upgrade.
