# Notes

## Open questions
None.

## Rules that always hold
1. A child stays ashore when the wind is over a parent's limit, whatever their experience. Otherwise an enrolled child sails alone after two unaided outings in their boat type, in today's wind or stronger, and with an instructor until then.
2. Yesterday's wind clears nobody for today, on any screen.
3. A screen that has lost the server says that it's behind until it has caught up, whatever is pressed. The warning comes within 5 seconds, even during an unanswered save, and is at the top of any open dialog.
4. As long as a child is registered, nobody but the parent who set a limit can change or lift it, not even the other parent or an admin.
5. Nobody becomes a child's parent unless the parent who registered the child has invited them.
6. Parents see only their own children, and learn nothing of others, not even how many are afloat.
7. Only staff enroll children, choose their boats, enter the wind, log outings, launch, land, put children back, change escorts, dismiss trips, and close or reopen the water.
8. Nobody enrolls their own child, not even an admin.
9. No change leaves an enrolled child with a parent who is newly locked out. So a parent of an enrolled child can't be disabled, and no child is enrolled while a parent is. The refusal names the children or the parent.
10. An enrolled child keeps the name that they were enrolled under. One who is renamed when they have outings is enrolled only once the instructor has been shown the earlier name, and confirms that it's the same child. Until then, or until they have that name back, no new outing is logged for them.
11. Nobody is launched against their placing at that moment, or onto closed water. A child who is placed with an instructor needs an escort, and one who is ashore, unplaced or already afloat can't go. Putting a child back isn't a launch.
12. No escort has more than six children afloat, and each is an instructor or an admin who can sign in. So one who has children afloat can't be disabled or made a parent.
13. A launched child is shown as afloat until an instructor lands them, with an alert just while they may not be out as they are.
14. A child who is afloat, or has a trip waiting to be logged, stays enrolled in the same boat type.
15. A child who is put back is on the very trip that was landed, with its boat, launch time and escort. That landing is no longer shown as one, and nobody else's trip changes.
16. A tick that was made before a child was landed never lands them once they've been put back or launched again. The tick goes as its screen catches up, and a "Land" that comes too late skips that child and says so.
17. An outing says who logged it and who corrected it. It can't be dated in the future, or be given a date before 1 January 2000.
18. One trip never becomes two outings.
19. Trips from different days, in the school's time zone, never share a wind. If such trips are ticked, "Log trips" names the days and opens no form.
20. Nothing is logged by hand beside an unlogged trip without confirming. The form lists the trip that the child is on and each that's waiting, whatever their dates, and asks whether this is a different sail. It's refused if there's one that the form hadn't shown.

## Other rules
Who may do what:
- Whoever creates an account is a parent. A visitor sees only the sign-in screen.
- Instructors see every child, with their limits, their outings and their parents' names and email addresses.
- An admin is an instructor who also gives out roles, and sets the school's boat types and time zone. The board asks for whichever of those is missing.
- Staff may register children of their own, and are ordinary parents to those. Once a colleague has enrolled such a child, they may change the boat, take them off the roll, launch them and escort them.
- Someone who has only been invited as a second parent doesn't count as a parent for rules 8 and 9.

Wind:
- It's in whole knots, from 0 to 60. A wind that equals a limit is allowed.
- The latest reading counts, until midnight in the school's time zone. The four before it are listed under "Earlier".
- There's no wind in which the app stops everyone. Instructors call off sailing by closing the water.
- Nobody is placed until today's wind has been entered.
- A reading is refused if someone has entered another that the screen hadn't shown yet.

A screen that's cut off:
- It catches up by itself. A connection or a save that takes over 3 seconds to answer can bring the warning too.
- Unless a link is followed, it keeps its placings until the school's midnight. It goes by the server's time as it last heard it, and not by the device's clock.
- After midnight it shows no wind, placing, closure or landing. It still lists everyone afloat, each with "Bring in".

On the water:
- A launch is all or none, and goes by the placings and the boats when it's saved. A refusal names each child who can't go, and why. A tick stays if its child is placed anew, so nobody is quietly left out.
- Any child afloat can be given an escort or another one, whatever their alert. That's refused if the screen hadn't shown their present trip and escort, but not because they've been landed and put back since.
- "Bring in" is for a child afloat who launched before today, is on closed water, or is now ashore or unplaced. It gives the first of those reasons that applies. Otherwise "Needs an instructor" is for one who has no escort and is no longer placed as sailing alone.
- Closing the water takes a reason of up to 200 characters, which every parent sees. It lasts until an instructor reopens it or the school's midnight, and changes no placing.
- Closing it again replaces the reason. Reopening asks first, and is refused if the screen hadn't shown the latest closure.
- Parents see that their child is afloat, since when and with whom, and any alert. They see the day's latest landing, even once the trip is logged or dismissed. Times are in the device's zone.
- A mistaken launch is landed and dismissed. A child leaves an escort only by landing or being given another.
- A child's card, their own screen and their wind chart word a placing as what the child is cleared for, so that it isn't taken for where they are.

Putting a child back:
- "Still afloat" puts the children of the ticked trips back afloat, all or none. A refusal names each child who can't be put back, and why.
- The trip has to be waiting, and the child's latest, even if a later one has been logged or dismissed. It's refused if the screen hadn't shown that trip's latest landing, or if it would break rule 12.
- Closed water, the placing and a new day don't stop it. The child gets whatever alert is due.
- The trip can't be logged or dismissed until it's next landed, and has to be ticked again then.
- Parents see the landing before the mistaken one again, if that was today. For a landing that was saved before "Still afloat" existed, that's known only if the earlier trip is still waiting.

Children:
- A parent registers a child and chooses a limit in the same step, so no child is without one.
- A child is placed only once an instructor has enrolled them in a boat type. They have one boat type at a time.
- A child who is taken off the roll keeps their outings and limits, and can be enrolled again.
- An account that has 12 children can't register another, or a second of the same name.
- Unless a child is enrolled, the parent who registered them may correct their name, or delete them with all their outings.
- Enrolling a child is refused if their name has changed since the screen showed it.
- After several renames, the name to confirm is the one before the first of them, even if the outings have been deleted. Enrolling settles it, and so does going back to that name.

Names:
- Two names, of children or of boat types, are the same if they differ only in case, in the kind or number of spaces at a gap or at either end, in a hyphen (-) for a space, in the apostrophes ' and ’, or in invisible characters. Accents count. So do other hyphens and apostrophes, a gap that only one name has, and the Turkish capitals of i and ı.
- If two children share a name, the board says who registered each, in its alerts and its lists of trips too. So does a refusal that's about both.
- The waiting list marks a child who shares a name with any other, whether that one is enrolled, waiting or off the roll, and gives the other's parents. If there are more than three others, a button shows the rest.
- Enrolling a child who shares a name first says whose each of the others is, on any screen. It's refused if there's one that the instructor wasn't told of.
- If two instructors have the same name, the menu of escorts gives their addresses.

A second parent:
- The parent who registered a child may invite one more, by email address. No mail is sent: the invitation shows when that person signs in. It can be withdrawn until it's accepted.
- Each parent has a limit of their own, and the lower one applies, even in the chart that previews a new limit.
- The invitation form warns that a second parent can't be removed. They may leave, and their limit goes with them, so that's refused if the screen hadn't shown that limit.

Outings and boats:
- A new outing's wind starts blank, and has to be typed. A correction starts from the saved wind.
- A landed trip waits on the board until it's logged or dismissed, and doesn't stop another launch. Logging or dismissing several is all or none, and is refused if one is no longer waiting. Dismissing asks first.
- A trip's outing has its launch's boat, and its launch's date in the school's time zone.
- To log a second outing for a child on one day, or to move one to such a day, the instructor has to confirm that it's a different one. That includes two trips that are logged together.
- Experience doesn't wear off, and an outing in more wind than the limit is accepted.
- Any instructor may correct or delete an outing.
- A boat type can't be removed while a child is enrolled in it. Outings in a removed type are kept, and a correction may keep that type. If it's put back, it takes their spelling, and they count again.
