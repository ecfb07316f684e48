# Reviews

## 2027-01-09, of 2640508

A second look, where the review below didn't go. One new bug, which is minor. I found no wrong count, verdict or approval, and no leak. The code hasn't changed since that review, so its two bugs are still open.

### What I tried
All of it was on the built server, and the page in Chromium. The rule was 5 people an inch, a minimum of 32 in, an allowance of 49 and a share of 50 percent.
- 600 random floors, reading the page's words back against a separate count of my own: each bottleneck's figures, "No door leads from here", the routes and loads in the table of doors, the rooms that a critical door would back up, and who needs another way out. All agreed.
- Leaving a half-typed field by a link, another room, a drag, Undo, Submit or Sign out. A reload or a copy with saves on their way, and 60 quick edits and their Undo at five network speeds.
- A touch screen, the keyboard in a door's panel, nine tabs at once, numbers written in other countries' ways, and a PDF printed from dark mode.
- Invitations that are repeated, withdrawn, or from an admin who is then disabled. A demotion in the middle of an approval, a session that ends while she types, and a rule that changes under an inspector's form.
- Data saved by the release before 8f1d7cc, which carries over. A journal that's cut short or has a flipped bit, and a second server on one folder, which are each refused at the start.

I didn't try `stet release`, a backup, or a real mail relay.

### Bugs
**1. Case matters in an address that has a Turkish İ.** This is minor.
- Input: Ann submits Tango Hall, a hall of 150 at "5 Bağdat Caddesi", and it's denied. Bo submits Salsa Loft at "5 BAĞDAT CADDESİ", which is the same address in capitals.
- Right answer: the inspector's screen for Salsa Loft lists Tango Hall, Ann, Denied, 150 people. README.md and the ticket say that case doesn't matter, with no exception.
- What it did: the screen has no "Also at this address". It does with the misspelling "CADDESI". One applicant's "12 İstiklal Caddesi" and "12 istiklal caddesi" don't match either.

**The earlier review's bug 1 needs no outage.** Remove Studio B from the example, pick the Lobby, and type 66 in Occupants without leaving the field. Change the account's password on another device, and sign in again where the page asks. The 66 is quoted back, but Undo is disabled, so Studio B is lost. If nothing was being typed, Undo stays on.

### For the owner to decide
1. **A suggestion can have her rebuild a door for nothing.** A studio of 20 and a lobby of 10 are joined by a 36 in door, and each has a 30 in exit. "One way to fix it" says to widen both exits to 32 in, but the floor passes once Exit 1 alone is. Of my 600 floors' suggestions, 8 could be dropped like that. NOTES.md warns of extra width only for critical doors.
2. **She can resubmit without having seen that it was returned.** She leaves "Submit this worksheet?" open in one window, and submits from elsewhere. An inspector returns it with "Measure Exit 2 again". The dialog stays open and says nothing of that, and its Submit sends the same floor again, which locks it. The floor hasn't changed, so NOTES.md's rule about submitting what has changed may not cover this.
3. **Two applicants with one name look like one person.** If a second account is also called Ann, the inspector's screen says "From Ann" and lists the other's worksheet under "Ann", with no email address for either.
4. **The capacity rule's history stops at the latest 50,** and doesn't say that there are more.
5. **The arrow keys can't get past a door's own room in its closed "And" list.** On Door 5 in the example, Up saves Lobby and then Changing room, and each further press is refused, so it never reaches Main studio or Outside.
6. **A long door name runs off a phone's screen** under "Critical doors". "Double doors beside the sound desk, east" makes a 360 px page 420 px wide.

## 2027-01-09, of b837806

Two bugs, both in Undo. I found no wrong count, verdict or approval, and no way to see or change someone else's worksheet.

### What I tried
All of it was on the built server, and the page in Chromium.
- 556 random floors under odd rules, against a separate count of my own: the verdict, the crowded rooms, the critical doors, the blocked exits, a room's spare places, and whether the suggested widths work. All agreed.
- A stranger, a visitor, a repeated call, three decisions at once, a kill with edits on their way, and 200 returns of one worksheet.
- Odd numbers, addresses and searches, a double click, Back from a confirmation, a slow or lost network, typing while another device edits, a trial with other edits and a copy, and the print layout.
- Speed. An edit takes about 0.1 s at 20 rooms and 40 doors. The worst that I found is 1.5 s, with 60 rooms and 120 doors that are all critical.

### Bugs
NOTES.md says "Undo lasts until she leaves the screen, or the floor is changed in another window." Removing a room doesn't ask first, so Undo is her only way back. In both cases she does neither of those things.

**1. One change that can't be saved ends Undo for everything before it.**
- Input: in the example studio, pick Studio B and press "Remove room and its doors". Once that's saved, go offline, press Undo, wait 40 seconds, and go back online.
- Right answer: she's told that the Undo wasn't saved, and can press it again to get back Studio B, its 35 people, and Doors 5 and 6.
- What it did: the room came back, and then went again with "The server can't be reached. Please try again." But Undo and Redo were both disabled, and stayed so once she was online. The room and its two measurements were lost.
- It's the same if the change that fails is another one, such as giving the Lobby 16 people, and if it's the server that's down for 45 seconds. After a further edit, Undo takes back just that one. An outage of 10 seconds does no harm.

**2. Undo forgets all but the last 100 steps, and each square that an arrow key moves a room is one.** This is minor.
- Input: in the example studio, remove Studio B. Click Office in the drawing, and press Down 50 times and Up 50 times, which is a few seconds of holding the keys. Press Undo until it's disabled.
- Right answer: Studio B and its doors come back. No limit is given on the screen, or in README.md or NOTES.md.
- What it did: Undo was disabled after 100 presses, with Studio B still gone.

### For the owner to decide
These look deliberate, and most are gaps that README.md or NOTES.md names. I saw each one. The rule is 5 people an inch, a minimum of 32 in, an allowance of 49 and a share of 50 percent.

1. **An inspector can still miss an earlier attempt at the same address.**
   - A hall that's returned with 150 people, and submitted again with 40, is listed beside the others with 40. Once it's approved, its own screen doesn't show the 150 either.
   - A denied worksheet drops out of the list after ten newer ones, even the same applicant's, and "and 1 more" isn't a link.
   - Some addresses that look alike don't match, which the "Ln" example doesn't suggest: "St John's" with a straight and with a curly apostrophe, as a phone types it, one with a full-width comma (，), and one that was pasted with invisible direction marks.
2. **A door that's failing under today's rule can be shown in green.** Submit a hall of 300 with exits of 72 and 32 in, and then raise the share to 100. The verdict rightly names Exit 1 as critical today, and says that the figures are as submitted. But below it Exit 1 is "Clear", with "All get out at 50 percent", and the room "could hold 20 more with the floor still passing".
3. **A door that has to be widened can be "Clear".** A hall of 200 has a 36 in door to an empty lobby, which has a 32 in exit. Only the exit is red. The door is green, though it serves just 180. The suggested widths do cover both.
4. **A red door may not matter.** Two rooms of 200 each have a 36 in exit, and an unmeasured door joins them. It's "Limiting: unmeasured", though measuring it would get nobody else out.
5. **"Using the fewest doors", in NOTES.md, doesn't mean the fewest in use.** A hall of 200 with a 36 in Exit 1 and a 72 in Exit 2 sends 180 and 20, so Exit 1 has the amber "Full". If the wider exit is entered first, it takes all 200, and both are "Clear".
6. **Bo isn't warned that Ann's worksheet for his address is waiting.** That follows from the rule that applicants see only their own.
7. **The drawing prints as it's zoomed.** After two presses of "Zoom in", the print layout of the example shows one of its seven doors, and none of the red ones.
