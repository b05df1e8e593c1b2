# Notes

## Open questions
- **Should a namesake be marked wherever a child can be enrolled?** Only the waiting list marks one. The Sailors table and a child's own screen can enroll too, and an instructor can move a copy of their own off the waiting list with "Don't enroll". It still takes a colleague to enroll it. The menu could instead ask about a namesake, as it does about an earlier name.
- **Should going back to a name settle it, if outings were logged in between?** It does. So outings that were logged for Rory, while off the roll, count for Isla once she has her name back, and nobody is asked. Enrolling could ask in that case too.

## Rules that always hold
1. A child sails alone only after two unaided outings in their boat type, in today's wind or stronger.
2. A child stays ashore when the wind is over a parent's limit, whatever their experience.
3. Any other enrolled child sails with an instructor.
4. As long as a child is registered, nobody but the parent who set a limit can change or lift it, not even the other parent or an admin.
5. Nobody becomes a child's parent unless the parent who registered the child has invited them.
6. Parents see only their own children.
7. Only instructors log outings, enter the wind, enroll children and choose their boats.
8. An outing says who logged it, and can't be dated in the future.
9. Yesterday's wind clears nobody for today, on any screen.
10. An enrolled child keeps the name that they were enrolled under.
11. No change leaves an enrolled child with a parent who is newly locked out.
12. Nobody enrolls their own child, not even an admin.
13. A child who is renamed when they have outings is enrolled only once the instructor has been shown the earlier name, and confirms that it's the same child.

## Other rules
Who may do what:
- Anyone may create an account, and is then a parent. A visitor sees only the sign-in screen.
- Instructors see every child, with their limits, their outings and their parents' names and email addresses.
- An admin is an instructor who also gives out roles, and sets the school's boat types and time zone.
- Staff may register children of their own, and are ordinary parents to those. Once a colleague has enrolled such a child, they may change the boat or take them off the roll. Being invited as a second parent doesn't stop them from enrolling a child.
- Nobody can disable a parent of an enrolled child, and the refusal names the children to take off the roll. A child can't be enrolled while a parent is disabled, and the refusal names that parent. Someone who is only invited doesn't count.
- A child who is already enrolled with a disabled parent stays enrolled, and can be moved to another boat type.

Wind:
- It's in whole knots, from 0 to 60. A wind that equals a limit is allowed.
- The latest reading counts, until midnight in the school's time zone. That's UTC until an admin chooses one.
- There's no wind in which the app stops everyone. Calling off sailing is left to the instructors.
- Nobody is placed until today's wind has been entered.
- The board flags each child whom today's lightest reading would place differently, and each whose limit was set after the day's first reading, since they may be afloat.
- A reading is refused if someone has entered another that the screen hadn't shown yet.
- A screen that can't reach the server says so, and catches up by itself. The notice comes within 5 seconds, or after about 40 if the connection dies with no sign, and can't be dismissed.
- Such a screen keeps its placings until the school's midnight. After that it shows no wind and no placing, and the notice stays. It goes by the server's time as it last heard it, and not by the device's clock.

Children:
- A parent registers a child and chooses a limit in the same step, so no child is without one.
- A child is placed only once an instructor has enrolled them in a boat type. They have one boat type at a time.
- A child who is taken off the roll keeps their outings and limits, and can be enrolled again.
- An account that has 12 children can't register another, or a second of the same name.
- If two children share a name, the board says whose each is. The waiting list marks a child who shares a name with any other, whether that one is enrolled, waiting or off the roll, and gives the other's parents. If there are more than three others, a button shows the rest.
- Two names, of children or of boat types, are the same if they differ only in case, spacing, hyphens, apostrophes or invisible characters. Accents count.
- Unless a child is enrolled, the parent who registered them may correct their name, or delete them with all their outings.
- Enrolling a child is refused if their name has changed since the screen showed it.
- After several renames, the name to confirm is the one before the first of them. Enrolling settles it, and so does going back to that name, however it's typed. Deleting the outings doesn't.

A second parent:
- The parent who registered a child may invite one more, by email address. No mail is sent: the invitation shows when that person signs in.
- Each parent has a limit of their own, and the lower one applies, even in the chart that previews a new limit.
- An invitation can be withdrawn until it's accepted. After that nobody can remove the second parent, and the invitation form warns of it.
- The second parent may leave. Their limit goes with them, so this is refused if the screen hadn't shown that limit.

Outings and boats:
- A new outing's wind starts blank, and has to be typed. A correction starts from the saved wind.
- To log a second outing for a child on one day, or to move one to such a day, the instructor has to confirm that it's a different one. So one outing isn't counted twice by accident.
- Experience doesn't wear off, and an outing in more wind than the limit is accepted.
- Any instructor may correct or delete an outing. A corrected one says who corrected it.
- A boat type can't be removed while a child is enrolled in it. Outings in a removed type are kept. If it's put back, it takes their spelling, and they count again.
