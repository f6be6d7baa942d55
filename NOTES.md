# Notes

## Open questions about the spec
There are none.

## Rules that must always hold
### Who may see and do what
- A **visitor** sees nothing of the desk. Nobody gets an account without an invitation.
- A **worker** reads everything about the desk, and may accept a handover from someone else.
- **The worker on the desk** is the only one who writes loose ends down and marks them.
- A **supervisor** may do what a worker does. They also decide on what's raised or drifting, step in for a worker who has left, and invite and disable workers. Only supervisors and admins see email addresses.
- An **admin** may do what a supervisor does, and gives out roles.

### The desk
1. Once the desk has been opened, exactly one worker is responsible for it.
2. They stay responsible until they, or a supervisor, have offered the list and one other person has accepted it. Nobody accepts for someone else.
3. Accepting fails if the list has changed since it was shown, even if it was changed back.
4. The desk doesn't change hands until every loose end is marked finished, worked on or untouched, unless a supervisor has stepped in. Nobody steps in for a worker who has marked the list and offered it.
5. A shift starts with no offer and no message. Only its worker writes the message, even if a supervisor steps in.
6. The log has one entry for each handover, with its true workers, message and list, and nothing else. No entry ever changes.

### Loose ends
7. Nothing is dropped. A handover gives the incoming worker every loose end that wasn't marked finished, and adds one to its count of hands.
8. Once a shift has handed a loose end on, nobody can reword it, delete it or change what that shift said.
9. A loose end comes full circle exactly when its author accepts it back, every other shift since they last held it marked it untouched, and it wasn't sent around in the shift that's ending.
10. It then stays raised until a supervisor decides on it, or a shift finishes it.
11. Only a supervisor takes a loose end off the desk or sends it around again, and only while it's raised or drifting. Their decision takes effect at once. It's never sent around without instructions, or while it's marked finished.
12. "Worked on" needs a note that says what was done. No shift can mark a loose end finished without a note while it's raised or has instructions. A blank note doesn't count.
13. A loose end's number is never used again, even if it's deleted.
14. No loose end is added while there are 1,000 on the desk, so one worker can't make the list too large to hand over.

## Other rules that a user would notice
- There's one desk. The first person to open it starts shift 1.
- The author's own mark doesn't matter to a full circle, and one other shift is enough for one.
- Hands are shifts, counting the one that wrote it and the one that holds it. Someone who holds it twice counts twice.
- If a worker leaves without handing over, a supervisor can step in and offer the list as it stands. What they hadn't marked is recorded as "not marked", which isn't "untouched", so that lap can't come full circle.
- A supervisor may decide on their own loose end, or step in and then accept. The record names them.
- A past shift's page and totals have only the list that was accepted. Its work on a loose end that was then taken off is in that one's journey.
- Two people may share a name, and the board and the log don't tell them apart. A name can't be changed once its invitation has been used.
- A note is optional for "untouched", and for "finished" if the loose end isn't raised and has no instructions.
- Where "finished" needs a note, its button asks for one, starting from whatever this shift has already written.
- Marks, decisions and full circles stay as they were saved, even under an earlier release's rules. So a loose end that's already marked finished with no note still leaves at the handover.
- Marks can be changed until the handover is accepted. A finished loose end stays on the list until then, so the incoming worker sees it.
- A raised loose end doesn't hold up a handover. It's marked and passed along like any other.
- While a raised loose end is marked finished, it's left out of the red count, and Full circle lists it under "Marked finished". A supervisor can still take it off.
- A supervisor leaves a note when they take a loose end off, too.
- The latest instructions stay on a loose end until it leaves the desk.
- An author can reword or delete a loose end until their shift ends.
- A shift is named by when it started on the reader's clock: morning from 04:00, evening from 12:00, and night from 20:00.
- The list has full circles first, then what was passed along, then what's new. In each group the urgent come first, and then the oldest.
- A worker can go on writing and marking after they've offered the list. A new loose end holds the handover up until it's marked, unless a supervisor has stepped in.
- If the list changes while someone is reading it, or the desk changes hands, they have to say that they've read the changes before they can accept. That goes for a change made while they were on another screen too. Reloading the page starts a new reading.
- Only the worker on the desk can withdraw an offer, including one that a supervisor made for them.
- A loose end on the desk is drifting if it isn't raised, the present shift and the three before it have all held it, each has marked it untouched or not at all, and it wasn't sent around in any of the four.
- Full circle lists a drifting loose end under "Drifting" alone, even if it has older instructions. Drifting isn't a full circle, and isn't in the red count.
- A trail shows the last 7 shifts, and a journey the last 8 laps. The list under the laps has every shift.
- The desk, handover and Full circle screens don't download more as journeys lengthen.
- A search is refused if it has over 2,000 characters, counting its filters and its order.
