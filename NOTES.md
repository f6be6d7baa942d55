# Notes

## Open questions about the spec
None.

## Rules that must always hold
### Who may see and do what
- A **visitor** sees nothing of the desk. Nobody gets an account without an invitation.
- A **worker** reads everything about the desk, and may accept a handover from someone else.
- **The worker on the desk** is the only one who writes loose ends down and marks them.
- A **supervisor** may do what a worker does. They also decide, change times and step in as the rules below say, and invite and disable workers. Only supervisors and admins see email addresses.
- An **admin** may do what a supervisor does, and gives out roles.

### The desk
1. Once the desk has been opened, exactly one worker is responsible for it. They stay so until they, or a supervisor, have offered the list and one other person has accepted it. Nobody accepts for someone else.
2. Accepting fails if the list has changed since it was shown, even if it was changed back, or a backup was restored meanwhile. A change of times is a change to the list. Time passing isn't one, and nor is a change of name.
3. The desk doesn't change hands until every loose end is marked finished, worked on or untouched, unless a supervisor has stepped in. Nobody steps in for a worker who has marked the list and offered it.
4. A shift starts with no offer and no message. Only its worker writes the message, even if a supervisor steps in.
5. The log has one entry for each handover, with its true workers, message and list, and nothing else. No entry ever changes.

### Loose ends
6. Nothing is dropped. A handover gives the incoming worker every loose end that wasn't marked finished, and adds one to its count of hands.
7. Once a shift has handed a loose end on, nobody can reword it, delete it or change what that shift said.
8. A loose end comes full circle exactly when its author accepts it back, every other shift since they last held it marked it untouched and wasn't excused, and it wasn't sent around in the shift that's ending. It then stays raised until a supervisor decides on it, or a shift finishes it.
9. Only a supervisor takes a loose end off the desk or sends it around again, and only while it's raised, drifting or late. If it's only late, it must have been handed on, and not sent around in this shift. Their decision has a note, and takes effect at once. What's marked finished is never sent around.
10. "Worked on" needs a note that says what was done. No shift can mark a loose end finished without a note while it's raised or has instructions, or once its Due by has come. A blank note doesn't count.
11. A loose end's number is never used again, even if it's deleted.
12. No loose end is added while there are 1,000 on the desk, so one worker can't make the list too large to hand over.

### Times
13. A loose end may have a Not before, a Due by, both or neither, each to the minute. A time that's set or moved is in the future, by at most 366 days of 24 hours. Not before is earlier than Due by.
14. Until a loose end is handed on, only its author edits its times. After that they never change without a lasting record of who changed them, when, from what, to what and why.
15. Such a change is made by the worker on the desk or a supervisor, and only by a supervisor while it's raised or once its Due by has come. A loose end takes at most ten in a shift, whoever makes them, and none once it has left the desk. A change isn't a mark, and what's raised stays raised.
16. A loose end is late exactly when it's on the desk, its Due by has come by the server's clock and it isn't marked finished.
17. A shift is excused from a loose end if its Not before, as that shift leaves it, is later than the shift's start, even if that shift set it. Later changes never alter that. An excused shift never counts as neglect, towards a full circle or towards drifting, but it still marks the loose end.

### Names
18. A name is only changed by that person, or by someone who may disable them. That's a supervisor for a worker, and an admin for anyone else.
19. A change of name never alters who has the desk, who is a loose end's author, what anyone may do, or the name under which a past shift, a change of times or a decision was recorded.

## Other rules that a user would notice
### Shifts and handovers
- There's one desk. The first person to open it starts shift 1.
- A shift is named by when it started on the reader's clock: morning from 04:00, evening from 12:00, and night from 20:00.
- Until the list is accepted, its worker can go on writing and marking, and can reword or delete what they wrote in this shift. A loose end that's written after the offer holds the handover up until it's marked, unless a supervisor has stepped in. A finished one stays on the list, so the incoming worker sees it.
- Only the worker on the desk can withdraw an offer, including one that a supervisor made for them.
- After a step-in, what the worker hadn't marked is recorded as "not marked". That isn't "untouched", so that lap can't come full circle.
- If the list changes while someone is reading it, or the desk changes hands, they have to say that they've read the changes before they can accept, even if they were on another screen. Reloading the page starts a new reading, and restarting the server doesn't interrupt one.

### Marks and decisions
- A note is optional wherever rule 10 doesn't ask for one. Where it does, the button asks, starting from whatever this shift has already written. A loose end that was marked finished before it needed a note still leaves at the handover.
- The author's own mark doesn't matter to a full circle, and one other shift is enough for one. A raised loose end is marked and passed along like any other.
- A loose end isn't drifting if it was sent around in any of its last four shifts. The latest instructions stay on it until it leaves the desk.
- A supervisor may decide on their own loose end, take off one that's raised and marked finished, or step in and then accept.

### Times
- Times are typed and shown on the person's own clock, and are shown with their weekday first. One that has passed can be kept while the words or the other time are changed.
- A change of times needs a reason of up to 200 characters that isn't blank, and is refused if it leaves both times as they were. A journey lists every such change, and a card the latest. The author's edits before the first handover aren't listed.
- An open screen shows within a minute that a loose end is late, on its card, in the desk's banner and in the red count. Sending it around leaves it late.

### Names
- A name has up to 100 characters and isn't blank. Two people may share one, and the board and the log don't tell them apart.
- People change their own name on "Your account", and someone else's on People, even if that person is invited or disabled. If someone else has changed it meanwhile, the form asks which to keep. It signs nobody out, sends no mail and ends no invitation.
- Wherever a past shift is shown, its people have the names that they had when its list was accepted, and a change of times or a decision has its maker's name at that moment. If that name has changed, a past shift's page and the list under a journey's laps add the present one, as in "Bo (now Cy)". Everything else goes by the present name, including the present shift, a loose end's author and the search, and an open screen follows it.

### The screens
- The desk lists full circles first, then what was passed along, then what's new. In each of those the urgent come first, then the soonest Due by, then those with none, with the oldest first in a tie. Whatever isn't raised and hasn't reached its Not before is in a last group, "Later", soonest first and then oldest, even if it's urgent or new.
- Full circle lists a loose end once. If it's raised, it's under "Waiting for a supervisor" or "Marked finished". Otherwise it's under the first that fits of "Late", "Drifting" and "Going around again". "Late" is at the top, and each group starts with what has been through the most hands.
- A drifting loose end's card and its own page say "Drifting".
- A trail shows the last 7 shifts, and a journey the last 8 laps. The list under the laps has every shift. They show which shifts were excused, with the present one as it would be if it handed over now.
- A bead's label is a first name, cut short if it has over 8 characters. A lap of over 10 shifts only labels its author's.
- Pointing at a bead says what's true of the shift that it names. So a full circle is drawn at the top of the lap that it ends, but it's the next lap's top bead that tells of it.
- A past shift's page and totals have only the list that was accepted, with each loose end's times, and whether it was late, as of that moment. Its work on one that was taken off meanwhile is in that one's journey.
- A click outside a dialog that has a field leaves it open, with all that was typed. Cancel and Escape close it, and save nothing. If the clock moves its card to another group, it closes, and a notice quotes what had been typed.
- A search finds a loose end that has each of its words somewhere: in its number, title, background or author's name, its room as the card words it ("Room 412"), any shift's or supervisor's note, or the reason for any change of times. A handover's message isn't searched. A search is refused if it has over 2,000 characters, counting its filters and its order.
