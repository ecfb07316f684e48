# Reviews

## 2027-01-09, of b837806

Two bugs, both in Undo. I found no wrong count, verdict or approval, and no way to see or change someone else's worksheet.

### What I tried
All of it was on the built server, and the page in Chromium.
- 556 random floors under odd rules, against a separate count of my own: the verdict, the crowded rooms, the critical doors, the blocked exits, a room's spare places, and whether the suggested widths work. All agreed.
- A stranger, a visitor, a repeated call, three decisions at once, a kill with edits on their way, and 200 returns of one worksheet.
- Odd numbers, addresses and searches, a double click, Back from a confirmation, a slow or lost network, typing while another device edits, a trial with other edits and a copy, and the print layout.
- Speed. An edit takes about 0.1 s at 20 rooms and 40 doors. The worst that I found is 1.5 s, with 60 rooms and 120 doors that are all critical.

### Bugs
NOTES.md says "Undo lasts until she leaves the screen, or the floor is changed in another window." Removing a room doesn't ask first, so Undo is her only way back. In both cases she does neither of those things.

**1. One change that can't be saved ends Undo for everything before it.**
- Input: in the example studio, pick Studio B and press "Remove room and its doors". Once that's saved, go offline, press Undo, wait 40 seconds, and go back online.
- Right answer: she's told that the Undo wasn't saved, and can press it again to get back Studio B, its 35 people, and Doors 5 and 6.
- What it did: the room came back, and then went again with "The server can't be reached. Please try again." But Undo and Redo were both disabled, and stayed so once she was online. The room and its two measurements were lost.
- It's the same if the change that fails is another one, such as giving the Lobby 16 people, and if it's the server that's down for 45 seconds. After a further edit, Undo takes back just that one. An outage of 10 seconds does no harm.

**2. Undo forgets all but the last 100 steps, and each square that an arrow key moves a room is one.** This is minor.
- Input: in the example studio, remove Studio B. Click Office in the drawing, and press Down 50 times and Up 50 times, which is a few seconds of holding the keys. Press Undo until it's disabled.
- Right answer: Studio B and its doors come back. No limit is given on the screen, or in README.md or NOTES.md.
- What it did: Undo was disabled after 100 presses, with Studio B still gone.

### For the owner to decide
These look deliberate, and most are gaps that README.md or NOTES.md names. I saw each one. The rule is 5 people an inch, a minimum of 32 in, an allowance of 49 and a share of 50 percent.

1. **An inspector can still miss an earlier attempt at the same address.**
   - A hall that's returned with 150 people, and submitted again with 40, is listed beside the others with 40. Once it's approved, its own screen doesn't show the 150 either.
   - A denied worksheet drops out of the list after ten newer ones, even the same applicant's, and "and 1 more" isn't a link.
   - Some addresses that look alike don't match, which the "Ln" example doesn't suggest: "St John's" with a straight and with a curly apostrophe, as a phone types it, one with a full-width comma (，), and one that was pasted with invisible direction marks.
2. **A door that's failing under today's rule can be shown in green.** Submit a hall of 300 with exits of 72 and 32 in, and then raise the share to 100. The verdict rightly names Exit 1 as critical today, and says that the figures are as submitted. But below it Exit 1 is "Clear", with "All get out at 50 percent", and the room "could hold 20 more with the floor still passing".
3. **A door that has to be widened can be "Clear".** A hall of 200 has a 36 in door to an empty lobby, which has a 32 in exit. Only the exit is red. The door is green, though it serves just 180. The suggested widths do cover both.
4. **A red door may not matter.** Two rooms of 200 each have a 36 in exit, and an unmeasured door joins them. It's "Limiting: unmeasured", though measuring it would get nobody else out.
5. **"Using the fewest doors", in NOTES.md, doesn't mean the fewest in use.** A hall of 200 with a 36 in Exit 1 and a 72 in Exit 2 sends 180 and 20, so Exit 1 has the amber "Full". If the wider exit is entered first, it takes all 200, and both are "Clear".
6. **Bo isn't warned that Ann's worksheet for his address is waiting.** That follows from the rule that applicants see only their own.
7. **The drawing prints as it's zoomed.** After two presses of "Zoom in", the print layout of the example shows one of its seven doors, and none of the red ones.
