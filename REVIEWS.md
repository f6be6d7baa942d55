# Reviews

## 2027-01-08, of "Let people correct their names" (1a71533)
One small bug was found, in the search. None was found in handovers, full circles, times or who may change a name.

### Bug: the search misses the reason for a change of times
- **Input.** Ann writes "Airport taxi" and hands over to Bo. He presses Change times, sets a Due by, and gives the reason "Mr Okafor's flight LH4711 is delayed". On Loose ends he searches for "Okafor", or for "LH4711".
- **Right answer.** "Airport taxi". That screen says "Search by guest, room or anything that a shift noted", and Bo's words are on the loose end's card and in its journey. The same words are found if he puts them in his mark's note.
- **What it did.** It said "No results".

### For the owner to decide
1. **A worker can put their past under a supervisor's name.** This is the open question in NOTES.md. Ann notes "Approved a refund of 500", hands over, and changes her name to "Ruth". Bo's card then says "Ruth: Approved a refund of 500", her message is "From Ruth", and the log has "Ruth's Monday morning". Once she changes it back, nothing shows that it happened.
2. **A name can be invisible.** One that's only U+3164, U+2800 or U+200E doesn't count as blank, and is saved. One that starts with U+202E turns the words after it around, so a past shift is headed "gninrom yadnoM s'nnA".
3. **After a backup is restored, a list can be accepted that wasn't read.** README.md names this gap. Bo read a list with "Safe" untouched. The data was put back to one change earlier, and Ann marked it finished. Bo's acceptance of the list that he had read then went through, and "Safe" left the desk.
4. **A very large desk can't be handed over,** as README.md says. With 1,000 loose ends and the longest note on each in every shift, accepting was refused in shift 69, with "ask for less at once", and a supervisor couldn't take any off. A real desk is far from that.
5. **A search for "Room 412" doesn't find a loose end whose card says "Room 412",** unless its words also have "room". "412" does. A handover's message isn't searched either.

### What was tried
- **On the built server:** a stranger, a call from another site, workers and supervisors acting above their rank, inviting an address again, a repeated acceptance, 200 handovers with ten acceptances at once, restarts, and killing it during writes. Each handover had one winner, and no write that had been answered was lost.
- **Size:** 2,500 shifts with 37,000 loose ends, 15 of which stayed on the desk throughout. The board, a journey, a search and 100 past shifts each took 0.2 s or less. The page also drew a list of 1,000, and told its reader of a change to the last.
- **Names:** emoji, markup, Arabic, control characters and Unicode spaces, a canceled form, a lost reply, two people at one computer, and six open screens across a restart.
- **The handover:** eight changes and a swap of names during one reading, a hidden tab, a lost reply, and dialogs left open across a mark or a change of shift. Each stale save was refused, and said so.
- **Times:** the hours that the clocks skip and repeat, zones from UTC−11 to UTC+14, the years 1 and 9999, a half-typed date, and two people changing one time.
- **Other:** bad numbers in addresses, quick marks on a slow network, and 300 random steps in Chromium.

Not tried: opening an earlier release's data, a real mail relay, and putting the server's clock back.

## 2027-01-08, a second review, of what the first left out (7193c02)
One very small bug was found, in a journey's drawing. Nothing that had been saved was lost, and nobody could see or change what isn't theirs. The code hasn't changed since the review above, so what that found still stands.

### Bug: a lap's tooltip puts the full circle in the wrong shift
- **Input.** On Monday morning Ann writes "Safe" and marks it worked on. Bo and Cy mark it untouched, and Ann accepts it back on Tuesday morning. On its own page, point at the top bead of each lap.
- **Right answer.** It came full circle on Tuesday morning. The list under the laps says so, and its beads for those two shifts say "Monday morning. Ann: worked on." and "Tuesday morning. Ann: full circle, not marked." A loose end can't come full circle in the shift that wrote it (rule 9 in NOTES.md).
- **What it did.** Lap 1's bead said "Monday morning. Ann: full circle, worked on.", and lap 2's said "Tuesday morning. Ann: not marked."

### For the owner to decide
1. **A click outside a dialog throws away what was typed, with no warning.** Ann typed a new loose end's title and background, and clicked beside the dialog. It closed, and was empty when she opened it again. A note's dialog closes in the same way. After a reload, or when its card moves, the page does quote the text.
2. **Full circle says "Nothing is waiting for a supervisor" while something is drifting.** It showed that, with a tick, above a loose end that had been through 42 hands with nothing done, and whose author hadn't come back. Its card had both of a supervisor's buttons.
3. **The status "On the desk" leaves out what's raised.** With three loose ends on the desk, one of them raised, that filter on Loose ends listed two. The third is only under "Full circle".
4. **An invisible note counts as a note.** README.md names this gap. "Worked on" with only U+3164 was saved, and kept a loose end from coming full circle. "Finished" with only U+2800 took a raised one out of the red count.
5. **Putting the server's clock back can leave a wrong record for good.** README.md says that a loose end can stop being late. One that was an hour late, with the clock put back four hours, was finished with no note and handed over. That shift's page reads "From Mar 8, 7:00 AM until Bo accepted the list on Mar 8, 6:00 AM".
6. **Nobody on People is told that an invitation wasn't delivered.** When the relay refused the address, inviting succeeded and the person was listed as "Invited". Only the server's log said that the mail was given up.
7. **A trail can give two people one label.** Christopher and Christina are both "Christ…", so a loose end that goes back and forth between them looks as if one person had kept it.

### What was tried
- **An upgrade,** from the release before times (63d3784), with a raised loose end, decisions, an offer and two screens open. The board, journeys, log and people were the same afterwards. The old screens asked for a reload and saved nothing, and the old release then refused the data.
- **The data folder:** each of the store's files cut short, emptied, removed and with a bit changed, the folder behind a link or replaced while in use, and a second server on it. Each time the server had the whole desk, or refused to start or to write.
- **Mail, through a small SMTP relay on loopback:** 60 invitations at once, a refused address among good ones, and no mail settings. A deferred mail came five minutes after the server was killed and restarted.
- **Accounts:** the link of someone who was promoted, disabled or withdrawn, `ADMIN_EMAIL` set to a worker's address, wrong passwords, a supervisor demoted with People open, a session that ends during a reading or a note, and someone else signing in over it.
- **The page, in Chromium:** a whole handover at one computer, also over plain HTTP under a host name, a Step in question left open across a handover, a slow reply to an acceptance, double clicks, pasted control characters, notes of 1,000 and 1,001 characters, a lap of 42 shifts, three browser languages, and eight screens at 320 pixels. In scenes: saving while offline, and again after lost replies.
- **The search:** curly apostrophes, accents, six scripts, punctuation, typing on a slow network, and pages past the end.

Not tried: a relay with TLS or a login, `stet release` and its backup tool, and any browser but Chromium.
