# Notes

## Open questions
None.

## Rules that always hold
1. A child sails alone only after two unaided outings in their boat type, in today's wind or stronger.
2. A child stays ashore when the wind is over a parent's limit, whatever their experience.
3. Any other enrolled child sails with an instructor.
4. As long as a child is registered, nobody but the parent who set a limit can change or lift it, not even the other parent or an admin.
5. Nobody becomes a child's parent unless the parent who registered the child has invited them.
6. Parents see only their own children, and learn nothing of others, not even how many are afloat.
7. Only instructors log outings, enter the wind, enroll children and choose their boats.
8. An outing says who logged it, and can't be dated in the future, or be given a date before 1 January 2000.
9. Yesterday's wind clears nobody for today, on any screen.
10. An enrolled child keeps the name that they were enrolled under.
11. No change leaves an enrolled child with a parent who is newly locked out.
12. Nobody enrolls their own child, not even an admin.
13. A child who is renamed when they have outings is enrolled only once the instructor has been shown the earlier name, and confirms that it's the same child. Until then, or until they have that name back, no new outing is logged for them.
14. Nobody is launched against their placing at that moment, or onto closed water. A child who is placed with an instructor needs an escort, and one who is ashore, unplaced or already afloat can't go. Putting a child back isn't a launch.
15. No escort has more than six children afloat, and each is an instructor or an admin who can sign in.
16. A launched child is shown as afloat until an instructor lands them, with an alert whenever they may not be out as they are.
17. One trip never becomes two outings.
18. A child who is afloat, or has a trip waiting to be logged, stays enrolled in the same boat type.
19. Only staff launch, land, put children back, change escorts, dismiss trips, and close or reopen the water.
20. A child who is put back is on the very trip that was landed, and nobody else's trip changes.
21. A landing that has been taken back is no longer shown as one.
22. A screen that has lost the server says that it's behind until it has caught up, whatever is pressed.
23. A tick that was made before a child was landed never lands them once they've been put back.
24. Trips from different days never share a wind.
25. Nothing is logged by hand beside an unlogged trip without confirming.

## Other rules
Who may do what:
- Anyone may create an account, and is then a parent. A visitor sees only the sign-in screen.
- Instructors see every child, with their limits, their outings and their parents' names and email addresses.
- An admin is an instructor who also gives out roles, and sets the school's boat types and time zone. The board asks for whichever of those is missing.
- Staff may register children of their own, and are ordinary parents to those. Once a colleague has enrolled such a child, they may change the boat or take them off the roll. Being invited as a second parent doesn't stop them from enrolling a child.
- Nobody can disable a parent of an enrolled child, and the refusal names the children to take off the roll. A child can't be enrolled while a parent is disabled, and the refusal names that parent. Someone who is only invited doesn't count.
- A child who is already enrolled with a disabled parent stays enrolled, and can be moved to another boat type.

Wind:
- It's in whole knots, from 0 to 60. A wind that equals a limit is allowed.
- The latest reading counts, until midnight in the school's time zone. That's UTC until an admin chooses one.
- There's no wind in which the app stops everyone. Instructors call off sailing by closing the water.
- Nobody is placed until today's wind has been entered.
- A reading is refused if someone has entered another that the screen hadn't shown yet.
- A screen that can't reach the server says so, and catches up by itself. The warning comes within 5 seconds, even during an unanswered save, and can't be dismissed. While a dialog is open, it's at the top of that dialog. A connection or a save that takes over 3 seconds to answer can bring it too.
- Such a screen keeps its placings until the school's midnight. After that it shows no wind and no placing, and the notice stays. It goes by the server's time as it last heard it, and not by the device's clock.

On the water:
- A launch is all or none, and goes by the placings and the boats when it's saved. A refusal names each child who can't go, and why. A tick stays if its child is placed anew, so nobody is quietly left out.
- Staff may launch and escort their own children. An escort with children afloat can't be disabled or made a parent.
- Any child afloat can be given an escort or another one, whatever their alert. That's refused if the screen hadn't shown their present trip and escort.
- "Bring in" is for a child afloat who launched before today, is on closed water, or is now ashore or unplaced. It gives the first of those reasons that applies. Otherwise "Needs an instructor" is for one who has no escort and is no longer placed as sailing alone.
- An alert lasts just as long as its reason. No wind, limit or correction is refused because someone is afloat.
- After the school's midnight, a screen that's cut off still lists everyone afloat, each with "Bring in". It drops the closure and the day's landings.
- Closing the water takes a reason of up to 200 characters, which every parent sees. A longer one that's already saved stays. It lasts until an instructor reopens it or the school's midnight, and changes no placing.
- Closing it again replaces the reason. Reopening asks first, and is refused if the screen hadn't shown the latest closure.
- Landing skips anyone who has been landed since the screen showed them, even if they've been put back, and says so.
- Parents see that their child is afloat, since when and with whom, and any alert. They see the day's latest landing, even once the trip is logged or dismissed. Times are in the device's zone.
- A mistaken launch is landed and dismissed. A child leaves an escort only by landing or being given another.
- A child's card, their own screen and their wind chart word a placing as what the child is cleared for, so that it isn't taken for where they are.

Putting a child back:
- "Still afloat" puts the children of the ticked trips back afloat, all or none, each with the trip's boat, launch time and escort. A refusal names each child who can't be put back, and why.
- The trip has to be waiting, and the child's latest, even if a later one has been logged or dismissed. It's refused if the screen hadn't shown that trip's latest landing, or if it would break rule 15.
- So a child isn't put back if their escort now has six, or has been disabled or made a parent. No other escort is offered.
- Closed water, the placing and a new day don't stop it. The child gets whatever alert is due.
- The trip can't be logged or dismissed until it's next landed.
- Parents see the landing before the mistaken one again, if that was today. For a landing that was saved before "Still afloat" existed, that's known only if the earlier trip is still waiting.
- A tick doesn't come back when its child is put back, or is then landed again. A screen that missed the landing drops the tick as it catches up.

Children:
- A parent registers a child and chooses a limit in the same step, so no child is without one.
- A child is placed only once an instructor has enrolled them in a boat type. They have one boat type at a time.
- A child who is taken off the roll keeps their outings and limits, and can be enrolled again.
- An account that has 12 children can't register another, or a second of the same name.
- If two children share a name, the board says whose each is, in its alerts and its lists of trips too. The waiting list marks a child who shares a name with any other, whether that one is enrolled, waiting or off the roll, and gives the other's parents. If there are more than three others, a button shows the rest.
- Enrolling a child who shares a name first says whose each of the others is, on any screen. It's refused if there's one that the instructor wasn't told of. Changing boat doesn't ask.
- Two names, of children or of boat types, are the same if they differ only in case, spacing, hyphens, apostrophes or invisible characters. Accents count.
- Unless a child is enrolled, the parent who registered them may correct their name, or delete them with all their outings.
- Enrolling a child is refused if their name has changed since the screen showed it.
- After several renames, the name to confirm is the one before the first of them. Enrolling settles it, and so does going back to that name, however it's typed. Deleting the outings doesn't.

A second parent:
- The parent who registered a child may invite one more, by email address. No mail is sent: the invitation shows when that person signs in.
- Each parent has a limit of their own, and the lower one applies, even in the chart that previews a new limit.
- An invitation can be withdrawn until it's accepted. After that nobody can remove the second parent, and the invitation form warns of it.
- The second parent may leave. Their limit goes with them, so this is refused if the screen hadn't shown that limit.

Outings and boats:
- A new outing's wind starts blank, and has to be typed. A correction starts from the saved wind.
- A landed trip waits on the board until it's logged or dismissed, and doesn't stop another launch. Logging or dismissing several is all or none, and is refused if one is no longer waiting. Dismissing asks first.
- Trips that are logged together share one wind, so they have to have been launched on one day, in the school's time zone. Otherwise "Log trips" names the days, and opens no form. Trips from several days can be dismissed or put back together.
- A trip's outing has its launch's boat, and its launch's date in the school's time zone.
- To log a second outing for a child on one day, or to move one to such a day, the instructor has to confirm that it's a different one. So one outing isn't counted twice by accident. That includes two trips that are logged together.
- If a child is afloat or has trips waiting, the form for logging by hand lists those trips, whatever their dates, and the instructor has to confirm that this is a different sail. It's refused if there's one that the form hadn't shown. The trips stay as they are. A correction doesn't ask.
- Experience doesn't wear off, and an outing in more wind than the limit is accepted.
- An outing that's already saved with a date before 2000 still counts. It can be given its right date, or deleted.
- Any instructor may correct or delete an outing. A corrected one says who corrected it.
- A boat type can't be removed while a child is enrolled in it. Outings in a removed type are kept. If it's put back, it takes their spelling, and they count again.
