# Notes

## Open questions
None.

## Rules that must always hold

### The count
- Each occupant is counted once. Nobody appears or vanishes on the way through a room.
- No door carries more than its capacity, which is rounded down to whole people. One that's unmeasured, or under the minimum width, carries nobody.
- The number who get out is the most that any choice of routes could get out.

### The marks and the what-if figures
- A door that's marked as limiting carries all that it can, and widening the unmarked doors gets nobody else out.
- A floor where everyone gets out has no limiting door, and no room that's marked as backing up. Everyone gets out of a room that isn't marked.
- A room's spare places, and the number left inside by a blocked door, critical or not, are what she'd find by trying it.
- Every suggested door is needed, given the others: with it left alone, fewer would get out or more doors would be critical.
- A width that she only tried is never saved, and never reaches an inspector.

### Passing
- A door is critical, and is marked so, just when blocking it alone would leave more than the rule's allowance inside, and would leave somebody inside even if each room held only the rule's share of its occupants, rounded up room by room. None is critical if the rule has no allowance and share, or if the floor leaves people inside with nothing blocked.
- A floor passes when everyone gets out and no door is critical. Widening or adding a door, or taking people out of a room, never makes a passing floor fail.
- A waiting worksheet says "Everyone can get out", or is approved, only if it passes under both its own rule and today's. An approval also needs an inspector to have set a rule.

### The capacity rule
- A rule has both an allowance of 0 to 9,999 people and a share of 1 to 100 percent, or neither.
- The office's rules are numbered from 1 with no gap, in the order that they were set, and are never rewritten. The last is in force, so once there is one, the starting rule never comes back by itself.

### Who may see and do what
- A visitor can only join or sign in. Everyone who joins is an applicant, and an admin is an inspector who also gives out roles.
- An applicant sees only their own worksheets, and can't tell whether anyone else's exists. Only its applicant can change, submit, copy or delete a worksheet.
- An inspector sees what has been submitted, as it was submitted. They never see a draft, or the changes to a returned worksheet before it's submitted again.
- Only an inspector can set the capacity rule, which everyone who is signed in can read.
- Only an inspector can approve, return or deny a worksheet, and never their own.

### Submitting and deciding
- What's submitted is the worksheet as it stands, with the rule that's in force. It can't then be changed unless an inspector returns it.
- What was submitted and decided stays on the record, whatever rule is set later. A decision is made once, and a worksheet that has ever been submitted can't be deleted.
- Nobody submits, decides on or overwrites something that has changed since they saw it. For a submission or a decision, that includes the capacity rule. For a submission, it also includes a return that she hasn't been shown.

### Undo
- Until she leaves the screen or another window changes the floor, Undo takes back her saved changes one by one, up to 100. A change that isn't saved, even an Undo or a Redo, leaves both as they were before it.

### Other worksheets for the same address
- A worksheet never lists itself, or one for another address.
- Other worksheets never change a worksheet's figures or verdict, or whether it can be submitted or approved.
- On an applicant's screen, the list, its "and 2 more" and the warning before she submits cover only her own worksheets, even if she's an inspector.
- On an inspector's screen, the list covers only what has been submitted, by anyone. Each worksheet, like the one that's open, goes by the address, name and occupants that it was last submitted with.

## Other rules that a user would notice

### Entering a floor
- A worksheet holds up to 60 rooms of 9,999 people, and 120 doors of 1 to 480 inches, to two decimal places. An account holds up to 100 worksheets, not counting those that have been approved or denied.
- A room can't be added or renamed with another room's name, or with "Outside". Case and the spaces at either end are ignored, and any run of spaces, of any kind, counts as one. The letters ı and İ aren't i. A room that was saved with such a name keeps it, and Undo can bring it back.
- Rooms can't overlap. Removing a room removes its doors.
- Each change to a floor is saved as it's made, and a field's when she leaves it or presses Enter. Escape drops what she was typing or dragging. After a reload or Back, what she was typing is quoted in a notice.
- If she's told that a change may or may not have been saved, and it was, Undo can take it back. Her next change from the same field or button is stopped once, with a notice that the earlier one was saved.

### The figures and the marks
- Every door works in both directions.
- The number that each door carries is one best answer, in which people cross doors the fewest times in all. Another might spread the same people differently, or use fewer doors.
- People left inside are counted for a group of connected rooms, and not room by room, since which of them are left is a matter of chance.
- A door is marked as limiting if it leads out of the rooms where a crowd backs up, and toward the outside. So of two equal doors in a row, only the first is red, and the second is marked as full. An unmeasured door between two crowded rooms can be red too, though measuring it alone wouldn't help.
- A floor with a critical door has the verdict "Too many depend on one door", though its figures show everyone getting out.
- A critical door is listed with how many it would leave inside at full occupancy, and the rooms that would back up, which include any empty ones that the crowd could reach. Picking the door, anywhere on the screen, shades them.
- If everyone gets out, an exit that would leave more than the allowance inside, but isn't critical, adds "All get out at 50 percent" to its line, with the share of the rule that its figures use.
- If the rule has an allowance and a share, and the floor passes, a room's panel also says how many more it could hold with the floor still passing, up to 9,999 in all.

### Suggested widths
- Suggested widths are whole inches. Together they get out as many as any widths could, or clear each critical door that any widths could. For critical doors, a lone suggestion is the fewest inches at which that door would do, and several may add more width than is needed.
- Where either of two suggested doors would do, the one that takes less rebuilding is kept, and measuring comes before widening.
- If no widths could clear a critical door, the rooms that need another way out are those of its rooms that would still back up with every other door at 480 inches.
- During a trial of the suggested widths, the drawing, verdict and figures use them, and each is shown beside the measured one. A trial never fills in an unmeasured door. She can't submit from that window, but her other edits are saved, and her list and any copy use the measured widths.
- A door's trial ends when she types its width, even the same one, or removes it, or when Undo or Redo changes its measurement. The whole trial ends when she presses "Stop trying", reloads or leaves, or another window changes or submits the floor. Undo neither starts nor stops one.

### Submitting and deciding
- A worksheet with no occupants can't be submitted. One that doesn't pass can, and so can one for an address where another of hers is waiting, even past the first ten. In both cases she's warned first.
- "Submit this worksheet?" closes when its window hears of another submission. If the window hasn't heard, its Submit is refused, and she's told why. Once she has been shown a return, she can submit again without changing anything.
- Until an inspector saves a rule, the figures use 5 people an inch, and nobody through a door under 32 inches, with no allowance or share. Saving those figures unchanged counts as setting a rule.
- A submitted worksheet keeps the rule, and so the figures and the verdict, that it was submitted with. The exception is one that's waiting, and that only today's rule fails. Its verdict says how many can't get out under that, or that too many depend on one door. Its two screens then name those doors, but mark only what its own rule finds.
- Returning or denying a worksheet takes a reason. An approval or a denial is final, so to try again, the applicant makes a copy.
- The inspector's list of changes follows each room and door itself, and not its name or number. A new door takes the first free number, so the list can say that one Door 2 was removed and another added. A removal that was undone isn't listed.
- No mail is sent about a submission or a decision. Each shows in the app as it happens.
- Inspectors can have worksheets of their own. They can also see every account's name and email address, and invite or disable applicants.

### The drawing and the lists
- The drawing isn't to scale, and doesn't affect the count. A door that would cover another is drawn aside, on a dashed line, if there's space. A door on a dashed line, and its line, keep clear of rooms' names and occupants and of other doors' figures, where there's space nearby.
- A printout has the whole floor, however the drawing on the screen is zoomed or panned.
- "Also at this address" gives the ten most recently changed, and counts the rest. It keeps up without a reload, isn't printed, and is left out if there are none. Her screen has them in the order of "My worksheets", where a decision isn't a change. The inspector's goes by when each was last submitted or decided.
- A long list of worksheets opens with every verdict, and the pictures further down follow a moment later.
