# Notes

## Open questions
None.

## Rules that must always hold

### The count
- Each occupant is counted once. Nobody appears or vanishes on the way through a room.
- No door carries more than its capacity, which is rounded down to whole people.
- An unmeasured door carries nobody, and nor does one that's under the minimum width.
- The number who get out is the most that any choice of routes could get out.

### The marks and the what-if figures
- A door that's marked as limiting carries all that it can, and widening the unmarked doors gets nobody else out.
- A floor where everyone gets out has no limiting door, and no room that's marked as backing up. Everyone gets out of a room that isn't marked.
- A room's spare places, and the number left inside by a blocked door, are what she'd find by trying it.
- Every suggested door is needed, given the others: with it left alone, fewer would get out or more doors would be critical.
- A width that she only tried is never saved, and never reaches an inspector.

### A second way out
- A door is critical if, with just that door blocked, more than the rule's allowance would be left inside, and somebody would be even if each room held only the rule's share of its occupants, rounded up room by room.
- No door is critical if the rule has no allowance and share, or if the floor leaves people inside with nothing blocked.
- A door is marked critical just when that's so, and its count is what she'd find by removing it.
- A floor passes when everyone gets out and no door is critical. Widening or adding a door, or taking people out of a room, never makes a passing floor fail.

### The capacity rule
- A rule has both an allowance of 0 to 9,999 people and a share of 1 to 100 percent, or neither.
- The office's rules are numbered from 1 with no gap, in the order that they were set.
- The one in force is the last that was set. Once there is one, the starting rule never comes back by itself.

### Who may see and do what
- A visitor can only join or sign in. Everyone who joins is an applicant.
- An applicant sees only their own worksheets, and can't tell whether anyone else's exists.
- Only its applicant can change, submit, copy or delete a worksheet.
- An inspector sees what has been submitted, as it was submitted. They never see a draft, or the changes to a returned worksheet before it's submitted again.
- Only an inspector can set the capacity rule. Everyone who is signed in can read it, and its earlier versions are never rewritten.
- Only an inspector can approve, return or deny a worksheet, and never their own.
- An admin is an inspector who also gives out roles.

### Submitting and deciding
- A submitted worksheet can't be changed unless an inspector returns it.
- What's submitted is the worksheet as it stands, with the rule that's in force.
- What was submitted and decided stays on the record. A decision is made once, and a worksheet that has ever been submitted can't be deleted.
- No worksheet is approved if somebody couldn't get out.
- No worksheet is approved with a door that's critical under its own rule or today's.
- A waiting worksheet says "Everyone can get out" only if it passes under both its own rule and today's.
- No approval is given before an inspector has set a capacity rule.
- A worksheet is never submitted again by someone who hasn't been shown that it was returned.
- Nobody submits, decides on or overwrites something that has changed since they saw it. For a submission or a decision, that includes the capacity rule.

### Undo
- Until she leaves the screen or another window changes the floor, Undo takes back her saved changes one by one, up to 100, whatever failed to save in between.
- A change that isn't saved, even an Undo or a Redo, leaves both as they were before it.

### Other worksheets for the same address
- A worksheet never lists itself, or one for another address.
- Other worksheets never change a worksheet's figures or verdict, or whether it can be submitted or approved.
- On an applicant's screen, the list, its "and 2 more" and the warning before she submits cover only her own worksheets, even if she's an inspector. So she isn't warned that someone else's is waiting.
- On an inspector's screen, the list covers only what has been submitted, by anyone. Each worksheet, like the one that's open, goes by the address, name and occupants that it was last submitted with.

## Other rules that a user would notice
- What a width serves is a head count, in proportion to the width, and not a rate. Time, distance, stairs and the way that a door swings aren't counted, and every door works in both directions.
- Widths are in inches, to two decimal places.
- A floor with a critical door has the verdict "Too many depend on one door", though its figures show everyone getting out.
- A floor that doesn't pass can be submitted, after a warning, but only returned or denied.
- Until an inspector saves a rule, the figures use 5 people an inch, and nobody through a door under 32 inches, with no allowance or share. Worksheets can be submitted, returned and denied meanwhile. Saving those figures unchanged counts as setting a rule, and an approval that's already on the record stands.
- A submitted worksheet keeps the rule, and so the figures, that it was submitted with. To be approved, it has to pass under today's rule as well. While it waits, if only today's rule fails it, its verdict says how many can't get out under that, or that too many depend on one door. Its two screens then name those doors, but mark only what its own rule finds. Any other keeps its own verdict, even one that fails under both.
- An approval or a denial is final. To try again, the applicant makes a copy.
- Returning or denying a worksheet takes a reason.
- The inspector's list of changes follows each room and door itself, and not its name or number. A new door takes the first free number, so the list can say that one Door 2 was removed and another added. A removal that was undone isn't listed.
- "Submit this worksheet?" closes when its window hears of another submission. If the window hasn't heard, its Submit is refused, and she's told why. Once she has been shown a return, she can submit again without changing anything.
- A worksheet with no occupants can't be submitted.
- A door is marked as limiting if it leads out of the rooms where a crowd backs up, and toward the outside. A door further along that's also at capacity is marked as full, and the suggested widths cover both.
- When no one door is to blame, the limiting doors are those nearest the crowd. Of two equal doors in a row only the first is red, and widening it alone gets nobody else out. An unmeasured door between two crowded rooms can be red too, though measuring it alone wouldn't help.
- People left inside are counted for a group of connected rooms, and not room by room, since which of them are left is a matter of chance.
- The number that each door carries is one best answer, using the fewest doors. Another might spread the same people differently.
- A critical door is listed with how many it would leave inside at full occupancy, and the rooms that would back up, which include any empty ones that the crowd could reach. Picking the door, anywhere on the screen, shades them.
- The widths that are suggested for critical doors together clear each one that any widths could. A lone suggestion is the fewest whole inches at which that door would do. Several may add more width than is needed.
- If no widths could clear a critical door, the rooms that need another way out are those of its rooms that would still back up with every other door at 480 inches.
- If the rule has an allowance and a share, and the floor passes, a room's panel also says how many more it could hold with the floor still passing, up to 9,999 in all.
- Where either of two suggested doors would do, the one that takes less rebuilding is kept, and measuring comes before widening.
- Suggested widths are whole inches. Trying them never fills in an unmeasured door.
- During a trial of the suggested widths, the drawing, verdict and figures use them, and each is shown beside the measured one. She can't submit from that window. Her other edits are saved as usual, and her list and any copy use the measured widths.
- A door's trial ends when she types its width, even the same one, or removes it, or when Undo or Redo changes its measurement. The whole trial ends when she presses "Stop trying", reloads or leaves, or another window changes or submits the floor. Undo neither starts nor stops one.
- Each change to a floor is saved as it's made, and a field's when she leaves it or presses Enter. Escape drops what she was typing, and after a reload or Back it's quoted in a notice.
- If she's told that a change may or may not have been saved, and it was, Undo can take it back. Her next change from the same field or button is stopped once, with a notice that the earlier one was saved.
- The drawing isn't to scale, and doesn't affect the count. Rooms can't overlap. Removing a room removes its doors. A door that would cover another is drawn aside, on a dashed line, if there's space. A door on a dashed line, and its line, keep clear of rooms' names and occupants and of other doors' figures, where there's space nearby.
- A printout has the whole floor, however the drawing is zoomed or panned, and the screen stays zoomed as it was.
- A room can't be added or renamed with another room's name, or with "Outside". Case and the spaces at either end are ignored, and any run of spaces, of any kind, counts as one. Unlike in an address, ı and İ aren't i. A worksheet that already has such names keeps them, and can be edited, copied, submitted and decided. If she removes or renames such a room, Undo can bring it back.
- A worksheet holds up to 60 rooms of 9,999 people, and 120 doors of 1 to 480 inches. An account holds up to 100 worksheets, not counting those that have been approved or denied.
- "Also at this address" gives the ten most recently changed, and counts the rest. It keeps up without a reload, isn't printed, and is left out if there are none. Her screen has them in the order of "My worksheets", where a decision isn't a change. The inspector's goes by when each was last submitted or decided.
- She's warned before submitting if another of hers for the address is waiting, even one that's past the first ten. She can still submit.
- If everyone gets out, an exit that would leave more than the allowance inside, but isn't critical, adds "All get out at 50 percent" to its line, with the rule's share. Like the figure beside it, that goes by a submitted worksheet's own rule, and follows a trial.
- A long list of worksheets opens with every verdict, and the pictures further down follow a moment later.
- Inspectors can have worksheets of their own. They can also see every account's name and email address, and invite or disable applicants.
- No mail is sent about a submission or a decision. Each shows in the app as it happens.
