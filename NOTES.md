# Notes

## Open questions about the spec
None.

## Rules that must always hold
### Who may see and do what
- A **visitor** sees nothing of the desk. Nobody gets an account without an invitation.
- A **worker** reads everything about the desk, and may accept a handover from someone else.
- **The worker on the desk** is the only one who writes loose ends down and marks them.
- A **supervisor** may do what a worker does. They also decide on what's raised, drifting or late, change the times of what has been handed on, step in for a worker who has left, and invite and disable workers. Only supervisors and admins see email addresses.
- An **admin** may do what a supervisor does, and gives out roles.

### The desk
1. Once the desk has been opened, exactly one worker is responsible for it.
2. They stay responsible until they, or a supervisor, have offered the list and one other person has accepted it. Nobody accepts for someone else.
3. Accepting fails if the list has changed since it was shown, even if it was changed back, or a backup was restored meanwhile. A change of times is a change to the list. Time passing isn't one.
4. The desk doesn't change hands until every loose end is marked finished, worked on or untouched, unless a supervisor has stepped in. Nobody steps in for a worker who has marked the list and offered it.
5. A shift starts with no offer and no message. Only its worker writes the message, even if a supervisor steps in.
6. The log has one entry for each handover, with its true workers, message and list, and nothing else. No entry ever changes.

### Loose ends
7. Nothing is dropped. A handover gives the incoming worker every loose end that wasn't marked finished, and adds one to its count of hands.
8. Once a shift has handed a loose end on, nobody can reword it, delete it or change what that shift said.
9. A loose end comes full circle exactly when its author accepts it back, every other shift since they last held it marked it untouched and wasn't excused, and it wasn't sent around in the shift that's ending.
10. It then stays raised until a supervisor decides on it, or a shift finishes it.
11. Only a supervisor takes a loose end off the desk or sends it around again, and only while it's raised, drifting or late. If it's only late, it must have been handed on, and not sent around in this shift. Their decision takes effect at once. It's never sent around without instructions, or while it's marked finished.
12. "Worked on" needs a note that says what was done. No shift can mark a loose end finished without a note while it's raised or has instructions, or once its Due by has come. A blank note doesn't count.
13. A loose end's number is never used again, even if it's deleted.
14. No loose end is added while there are 1,000 on the desk, so one worker can't make the list too large to hand over.

### Times
15. A loose end may have a Not before, a Due by, both or neither, each to the minute. A time that's set or moved is in the future, by at most 366 days. Not before is earlier than Due by.
16. Until a loose end is handed on, only its author edits its times. After that they never change without a lasting record of who changed them, when, from what, to what and why.
17. Such a change is made by the worker on the desk or a supervisor, and only by a supervisor while it's raised or once its Due by has come. A loose end takes at most ten in a shift, and none once it has left the desk. A change isn't a mark, and what's raised stays raised.
18. A loose end is late exactly when it's on the desk, its Due by has come and it isn't marked finished.
19. A shift is excused from a loose end if its Not before, as that shift leaves it, is later than the shift's start. Later changes never alter that. An excused shift never counts as neglect, towards a full circle or towards drifting, but it still marks the loose end.

### Names
20. A name is only changed by that person, or by someone who may disable them. That's a supervisor for a worker, and an admin for anyone else.
21. A change of name never alters who has the desk, who is a loose end's author, or what anyone may do. It isn't a change to the list.
22. No change of name alters the name under which a past shift, a change of times or a decision was recorded.

## Other rules that a user would notice
- There's one desk. The first person to open it starts shift 1.
- The author's own mark doesn't matter to a full circle, and one other shift is enough for one.
- Hands are shifts, counting the one that wrote it and the one that holds it. Someone who holds it twice counts twice.
- If a worker leaves without handing over, a supervisor can step in and offer the list as it stands. What they hadn't marked is recorded as "not marked", which isn't "untouched", so that lap can't come full circle.
- A supervisor may decide on their own loose end, or step in and then accept. The record names them.
- A past shift's page and totals have only the list that was accepted. Its work on a loose end that was then taken off is in that one's journey.
- A name has up to 100 characters and isn't blank. Two people may share one, and the board and the log don't tell them apart.
- People change their own name on "Your account", and someone else's on People, even if that person is invited or disabled. Saving the same name again is allowed. If someone else has changed it meanwhile, the form asks which to keep.
- A past shift keeps its worker, who accepted and who stepped in under the names that they had when the list was accepted. Trails, journeys, cards' notes and the last message call its worker by that name too. A change of times or a decision keeps the name that its maker had then. Changes of name have no other record.
- If that person's name is different now, a past shift's page and the list under a journey's laps add it, as in "Bo (now Cy)". The page adds its worker's once, under the heading, and not again on their message.
- Everything else goes by the present name, including the present shift, a loose end's author and the search, and an open screen follows it. A name that was typed in a note stays as it was typed.
- A change of name signs nobody out, sends no mail, and leaves an invitation's link working.
- A note is optional for "untouched", and for "finished" if the loose end isn't raised, has no instructions and hasn't reached its Due by. One that was marked finished with no note before its Due by stays so, and leaves at the handover.
- Where "finished" needs a note, its button asks for one, starting from whatever this shift has already written.
- Marks, decisions and full circles stay as they were saved, even under an earlier release's rules. So a loose end that's already marked finished with no note still leaves at the handover.
- Marks can be changed until the handover is accepted. A finished loose end stays on the list until then, so the incoming worker sees it.
- A raised loose end doesn't hold up a handover. It's marked and passed along like any other.
- While a raised loose end is marked finished, it's left out of the red count, and Full circle lists it under "Marked finished". A supervisor can still take it off.
- A supervisor leaves a note when they take a loose end off, too.
- The latest instructions stay on a loose end until it leaves the desk.
- An author can reword or delete a loose end until their shift ends.
- A shift is named by when it started on the reader's clock: morning from 04:00, evening from 12:00, and night from 20:00.
- The list has full circles first, then what was passed along, then what's new. In each of those the urgent come first, then the soonest Due by, then those with none, with the oldest first in a tie.
- Whatever isn't raised and hasn't reached its Not before is in a last group, "Later", soonest first and then oldest, even if it's urgent or new.
- A click outside a dialog that has a field leaves it open, with all that was typed. Cancel and Escape close it, and save nothing.
- When the clock moves a card to another group, a dialog that's open on it closes, and a notice quotes what had been typed.
- A worker can go on writing and marking after they've offered the list. A new loose end holds the handover up until it's marked, unless a supervisor has stepped in.
- If the list changes while someone is reading it, or the desk changes hands, they have to say that they've read the changes before they can accept. That goes for a change made while they were on another screen too. Reloading the page starts a new reading, and restarting the server doesn't interrupt one. A change of name is never among those changes.
- Only the worker on the desk can withdraw an offer, including one that a supervisor made for them.
- A loose end on the desk is drifting if it isn't raised, the present shift and the three before it have all held it, each has marked it untouched or not at all, none of the four is excused, and it wasn't sent around in any of them. Its card and its own page say "Drifting".
- Full circle lists a drifting loose end under "Drifting" alone, even if it has older instructions, unless it's late. Drifting isn't a full circle, and isn't in the red count.
- A late loose end's card says "Late", and the desk's banner counts them. That goes by the server's clock, and an open screen shows it within a minute.
- The red count has each late loose end, once even if it's raised too. Full circle lists it under "Late" alone, at the top, unless it's raised. Sending it around leaves it late.
- Each group on Full circle, "Late" included, starts with what has been through the most hands.
- A Not before or a Due by is shown with its weekday first, in a change of times too. The field that it's typed in is the browser's own, and has no weekday.
- Times are typed and shown on the person's own clock. 366 days are 366 times 24 hours. A time that has passed can be kept while the words or the other time are changed.
- A change of times needs a reason of up to 200 characters that isn't blank, and is refused if it leaves both times as they were. Supervisors' changes count towards a shift's ten.
- A journey has every change of times, and a card has the latest. The author's edits before the first handover aren't listed.
- The worker on the desk may excuse their own shift with a Not before. Nobody is alerted, as the recorded reason is enough.
- A journey shows which shifts were excused. The shift that holds the loose end is shown as it would be if it handed over now.
- A past shift's page has each loose end's times, and whether it was late, as of the moment that the list was accepted.
- A trail shows the last 7 shifts, and a journey the last 8 laps. The list under the laps has every shift.
- Pointing at a bead says what's true of the shift that it names. So a full circle is drawn at the top of the lap that it ends, but it's the next lap's top bead that tells of it.
- The desk, handover and Full circle screens don't download more as journeys lengthen.
- A search finds a loose end that has each of its words somewhere: in its number, title, background or author's name, its room as the card words it ("Room 412"), any shift's or supervisor's note, or the reason for any change of times. A handover's message belongs to no loose end, and isn't searched.
- A search is refused if it has over 2,000 characters, counting its filters and its order.
