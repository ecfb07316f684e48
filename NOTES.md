# Notes

## Open questions
None.

## Rules that must always hold

### The count
- Each occupant is counted once. Nobody appears or vanishes on the way through a room.
- No door carries more than its capacity, which is rounded down to whole people.
- An unmeasured door carries nobody, and nor does one that's under the minimum width.
- The number who get out is the most that any choice of routes could get out.

### The marks and the what-if figures
- A door that's marked as limiting carries all that it can, and widening the unmarked doors gets nobody else out.
- A floor where everyone gets out has no marked door or room. Everyone gets out of a room that isn't marked.
- A room's spare places, and the number left inside by a blocked door, are what she'd find by trying it.
- A width that she only tried is never saved, and never reaches an inspector.

### The capacity rule
- The office's rules are numbered from 1 with no gap, in the order that they were set.
- The one in force is the last that was set. Once there is one, the starting rule never comes back by itself.

### Who may see and do what
- A visitor can only join or sign in. Everyone who joins is an applicant.
- An applicant sees only their own worksheets, and can't tell whether anyone else's exists.
- Only its applicant can change, submit, copy or delete a worksheet.
- An inspector sees what has been submitted, as it was submitted. They never see a draft, or the changes to a returned worksheet before it's submitted again.
- Only an inspector can set the capacity rule. Everyone who is signed in can read it, and its earlier versions are never rewritten.
- Only an inspector can approve, return or deny a worksheet, and never their own.
- An admin is an inspector who also gives out roles.

### Submitting and deciding
- A submitted worksheet can't be changed unless an inspector returns it.
- What's submitted is the worksheet as it stands, with the rule that's in force.
- What was submitted and decided stays on the record. A decision is made once, and a worksheet that has ever been submitted can't be deleted.
- No worksheet is approved if somebody couldn't get out.
- A waiting worksheet says "Everyone can get out" only if that's so under both its own rule and today's.
- No approval is given before an inspector has set a capacity rule.
- Nobody submits, decides on or overwrites something that has changed since they saw it. For a submission or a decision, that includes the capacity rule.

## Other rules that a user would notice
- What a width serves is a head count, in proportion to the width, and not a rate. Time, distance, stairs and the way that a door swings aren't counted, and every door works in both directions.
- Widths are in inches, to two decimal places.
- A floor that somebody can't get out of can be submitted, after a warning, but only returned or denied.
- Until an inspector saves a rule, the figures use 5 people an inch, and nobody through a door under 32 inches. Worksheets can be submitted, returned and denied meanwhile. Saving those figures unchanged counts as setting a rule, and an approval that's already on the record stands.
- A submitted worksheet keeps the rule, and so the figures, that it was submitted with. To be approved, it has to pass under today's rule as well. While it waits, if only today's rule fails it, its verdict says how many can't get out under that. Any other keeps its own verdict, even one that fails under both.
- An approval or a denial is final. To try again, the applicant makes a copy.
- Returning or denying a worksheet takes a reason.
- The inspector's list of changes follows each room and door itself, and not its name or number. A new door takes the first free number, so the list can say that one Door 2 was removed and another added. A removal that was undone isn't listed.
- A worksheet with no occupants can't be submitted.
- A door is marked as limiting if it leads out of the rooms where a crowd backs up, and toward the outside. A door further along that's also at capacity is marked as full, and the suggested widths cover both.
- When no one door is to blame, the limiting doors are those nearest the crowd. Of two equal doors in a row only the first is red, and widening it alone gets nobody else out. An unmeasured door between two crowded rooms can be red too, though measuring it alone wouldn't help.
- People left inside are counted for a group of connected rooms, and not room by room, since which of them are left is a matter of chance.
- The number that each door carries is one best answer, using the fewest doors. Another might spread the same people differently.
- Suggested widths are whole inches. Trying them never fills in an unmeasured door.
- During a trial of the suggested widths, the drawing, verdict and figures use them, and each is shown beside the measured one. She can't submit from that window. Her other edits are saved as usual, and her list and any copy use the measured widths.
- A door's trial ends when she types its width, even the same one, or removes it, or when Undo or Redo changes its measurement. The whole trial ends when she presses "Stop trying", reloads or leaves, or another window changes or submits the floor. Undo neither starts nor stops one.
- Each change to a floor is saved as it's made, and a field's when she leaves it or presses Enter. Escape drops what she was typing, and after a reload or Back it's quoted in a notice. Undo lasts until she leaves the screen, or the floor is changed in another window.
- The drawing isn't to scale, and doesn't affect the count. Rooms can't overlap. Removing a room removes its doors. A door that would cover another is drawn aside, on a dashed line, if there's space.
- A room can't be added or renamed with another room's name, or with "Outside". Case and the spaces at either end are ignored, and any run of spaces, of any kind, counts as one. A worksheet that already has such names keeps them, and can be edited, copied, submitted and decided. If she removes or renames such a room, Undo can bring it back.
- A worksheet holds up to 60 rooms of 9,999 people, and 120 doors of 1 to 480 inches. An account holds up to 100 worksheets, not counting those that have been approved or denied.
- Inspectors can have worksheets of their own. They can also see every account's name and email address, and invite or disable applicants.
- No mail is sent about a submission or a decision. Each shows in the app as it happens.
