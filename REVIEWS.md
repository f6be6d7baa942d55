# Reviews

## 2027-01-08, of "Let people correct their names" (1a71533)
One small bug was found, in the search. None was found in handovers, full circles, times or who may change a name.

### Bug: the search misses the reason for a change of times
- **Input.** Ann writes "Airport taxi" and hands over to Bo. He presses Change times, sets a Due by, and gives the reason "Mr Okafor's flight LH4711 is delayed". On Loose ends he searches for "Okafor", or for "LH4711".
- **Right answer.** "Airport taxi". That screen says "Search by guest, room or anything that a shift noted", and Bo's words are on the loose end's card and in its journey. The same words are found if he puts them in his mark's note.
- **What it did.** It said "No results".

### For the owner to decide
1. **A worker can put their past under a supervisor's name.** This is the open question in NOTES.md. Ann notes "Approved a refund of 500", hands over, and changes her name to "Ruth". Bo's card then says "Ruth: Approved a refund of 500", her message is "From Ruth", and the log has "Ruth's Monday morning". Once she changes it back, nothing shows that it happened.
2. **A name can be invisible.** One that's only U+3164, U+2800 or U+200E doesn't count as blank, and is saved. One that starts with U+202E turns the words after it around, so a past shift is headed "gninrom yadnoM s'nnA".
3. **After a backup is restored, a list can be accepted that wasn't read.** README.md names this gap. Bo read a list with "Safe" untouched. The data was put back to one change earlier, and Ann marked it finished. Bo's acceptance of the list that he had read then went through, and "Safe" left the desk.
4. **A very large desk can't be handed over,** as README.md says. With 1,000 loose ends and the longest note on each in every shift, accepting was refused in shift 69, with "ask for less at once", and a supervisor couldn't take any off. A real desk is far from that.
5. **A search for "Room 412" doesn't find a loose end whose card says "Room 412",** unless its words also have "room". "412" does. A handover's message isn't searched either.

### What was tried
- **On the built server:** a stranger, a call from another site, workers and supervisors acting above their rank, inviting an address again, a repeated acceptance, 200 handovers with ten acceptances at once, restarts, and killing it during writes. Each handover had one winner, and no write that had been answered was lost.
- **Size:** 2,500 shifts with 37,000 loose ends, 15 of which stayed on the desk throughout. The board, a journey, a search and 100 past shifts each took 0.2 s or less. The page also drew a list of 1,000, and told its reader of a change to the last.
- **Names:** emoji, markup, Arabic, control characters and Unicode spaces, a canceled form, a lost reply, two people at one computer, and six open screens across a restart.
- **The handover:** eight changes and a swap of names during one reading, a hidden tab, a lost reply, and dialogs left open across a mark or a change of shift. Each stale save was refused, and said so.
- **Times:** the hours that the clocks skip and repeat, zones from UTC−11 to UTC+14, the years 1 and 9999, a half-typed date, and two people changing one time.
- **Other:** bad numbers in addresses, quick marks on a slow network, and 300 random steps in Chromium.

Not tried: opening an earlier release's data, a real mail relay, and putting the server's clock back.
