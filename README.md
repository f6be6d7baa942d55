# Passed Along Again

A shift handover board for a hotel's front desk, written in Stet. It counts how many hands each loose end has passed through, and notices when one comes back to its author with nothing done.

- **Desk.** The worker on duty writes loose ends down, marks each one finished, worked on or untouched, and offers the list. The next worker reads it, is told of anything that changes meanwhile, and accepts it.
- **Times.** A loose end may have a Not before and a Due by. Shifts that began earlier than the first are excused from it, and it's late once the second has come.
- **Full circle.** A supervisor takes what's raised, drifting or late off the desk, or sends it around again with instructions.
- **Loose ends** and **Shifts** keep the record: each journey, drawn lap by lap, and each list as it was accepted.
- **Names.** Anyone can change their own on Your account. Whoever may disable a person can change that person's on People. Past shifts, changes of times and decisions keep the names that they were recorded under.

NOTES.md has the rules.

## Starting it

    ADMIN_EMAIL=you@example.com ADMIN_PASSWORD=… stet run --watch

Open http://127.0.0.1:8081, sign in as that admin, and invite your supervisors and workers from People. Nobody can join without an invitation. `stet run` prints the mail in place of sending it, and so does a built server with `SMTP=log`. Any admin can demote or disable another.

`stet test` runs the tests, and `stet prove` the proofs. The tests and `stet run --watch` need Node 22.15 or later. The tests of layout, dialogs and time zones need Chromium, and `stet test --scripts` needs Python 3.9 or later. slow/long_journeys.py takes about two minutes, so run it by hand, after `stet build`. After changing a saved type, run `stet accept`.

## What's proved, and what's only tested

### Proved of every change to the data, even by code that's added later
- Once it's open, the desk only changes hands when the list is on offer and someone else accepts it for themselves. Only the outgoing worker or a supervisor offers it, and only that worker writes its message. Nobody steps in for a worker who has marked the list and offered it. A shift starts with no offer and no message.
- Any change to the desk or a loose end gives the list a new revision, whose count is higher than the last. Accepting fails unless it names the current revision, and there's no other way to hand over.
- Each handover adds one entry to the log, with both shifts, the offer, the message, the names that its people had then and just the loose ends that were on the desk. Nothing else adds one, and none is changed or removed.
- Only the worker on the desk writes or marks, and "worked on" has a note. Nothing is handed on unmarked unless a supervisor has stepped in.
- Nothing is marked finished with a blank note while it's raised or has instructions, or once its Due by has come, and nor is that note then erased.
- Every loose end is with the shift that has the desk, until it leaves. One only leaves by being handed over as finished, by being taken off, or by being deleted before its first handover. Its number isn't used again.
- A journey begins with its author, and has one entry for each shift until it leaves the desk. What has been handed on is never reworded or deleted, and nor are earlier shifts' marks, notes and times, which say whether they were excused.
- A loose end that's handed on comes full circle, and is raised, exactly when it's back with its author, every other shift since they last held it marked it untouched and wasn't excused, and it wasn't sent around in the shift that's ending.
- It stays raised until it's finished or a supervisor decides. Only a supervisor takes a loose end off or sends it around, only while it's raised, drifting or late, and the decision takes effect at once and has their name as it was then. One that's only late has to have been handed on, and not sent around in this shift. What's marked finished is neither handed on nor sent around.
- A time that's set or moved is a whole minute, in the future by at most 366 days, and leaves Not before earlier than Due by.
- Until a loose end is handed on, only the worker on the desk, who wrote it, edits its times. After that each change adds one record, with who made it and their name, when, the old and new times and a reason. Nothing else adds one, and none is changed or removed.
- Only the worker on the desk or a supervisor makes such a change, and only a supervisor while it's raised or once its Due by has come. A loose end takes at most ten in a shift, and none once it has left the desk. A change leaves the mark and the status as they were.
- A name is only changed by that person, by a supervisor if it's a worker's, or by an admin. A worker can't choose a new person's name either.
- Nothing that changes a name also changes the desk, a loose end, the log or the list's revision. Nothing changes the name that someone had at the upgrade, which older records go by.

### Proved of today's calls and page
A request is fair if NOTES.md allows it, and it's made from a screen that's up to date.
- A fair request to open the desk, write, reword, delete, mark, offer, withdraw, step in, accept, decide or change the times isn't refused, unless it would add to a full desk. Each saves what was typed, and a step-in leaves a list that can be accepted.
- A fair use of Change name isn't refused, and saves what was typed. It leaves every other name, and the rest of the desk's data, as they were. On People, it leaves all accounts as they were too.
- Names make no difference to who has the desk, or to who may accept, step in, reword, delete or change the times.
- On a card, a loose end's own page and a past shift's page, the server sends each ended shift, change of times and decision under its recorded name, and no change of name alters that. Those two pages are sent each such person's present name too.
- The board that the server sends has the revision, the worker on the desk, their message to the next shift, and one card for each loose end on the desk.
- A card has its loose end's words, times, author, status, count of full circles, latest instructions and latest change of times, and the newest note from an earlier shift. Its trail is the last seven shifts and no more, and says which were its author's and which were excused. It says whether the loose end is drifting, whether its Not before is still to come, and whether finishing it needs a note. Its count of hands is the number of shifts from the one that wrote it to the one that holds it. It warns a reader just when it would come full circle if they accepted.
- A card says that it's late exactly when it's on the desk, its Due by has come and it isn't marked finished. The red count that the server sends has each loose end that's raised or late once, unless it's marked finished.
- A loose end's own page is sent every shift of its journey, with each mark, note and decision and whether it was excused, and every change of times.
- Nothing is called drifting if it was written in the last three shifts, or was worked on or sent around in the last four, or one of those was excused. Those count the present shift. Nothing is newly raised at a handover, or drifting just before one, while its Not before is still to come.
- A past shift's page is sent the workers, times, message and loose ends' numbers that were logged. Each loose end has the times that the shift left it with, and whether it was late when the list was accepted.
- The page only ever accepts the list that it counts as read. When it counts one as read is only tested.
- The changes that it finds between that list and the present one are just these: a new shift, or else the offer, the message, and each loose end that was added, edited, marked, given other times or instructions, or removed. A change of name isn't one.

### Where the proofs stop
- They take Stet's store and page runtime on trust, and say nothing of a call that panics.
- They take each person's account and role as given. Signing in, and who may invite, disable or give a role, are only tested.
- What was saved before names were recorded keeps the names that people had at the upgrade, since their earlier ones weren't kept. That the upgrade takes those names is only tested.
- A card's proofs take it that each ended shift is in the log. The server checks that as it looks the name up.
- The server can still refuse a fair request if it's short of disk or memory. "How large the desk can grow", below, says when.
- The time is whatever the server's clock says. If that's put back, a loose end can stop being late.
- They don't see a restore from a backup, which takes every counter back. So a revision also has a random id, which is only tested. The numbers of the shifts and loose ends that a restore loses are used again.
- What's said of every loose end holds for data that this code has saved from an empty store. Data that came any other way isn't checked at the start.
- Accepting is the only way to hand over as long as `State.log_handover` is the only code in src/state.stet that writes the log. No other file can.
- The claims look a person's name up, and count the desk's loose ends, with the same functions as the code.

### Checked at run time
On every change, that a visitor or a job doesn't take the desk, that a name is only removed with its account, and that the list doesn't grow past 1,000 loose ends. On every request, the lengths of what's typed, and that a name, a title, a supervisor's note or the reason for a change of times isn't blank. Blank means empty or only whitespace, so some invisible characters pass.

### Only tested
- That the page only counts a list as read when it first shows the handover, after a load or an acceptance, or when the person says that they've read the changes.
- The rest of the board: the message from the last shift and who it's from, whether the list is on offer, who stepped in, how many are unmarked, and which buttons each person gets.
- All that the page draws, including the figures above: its sentences, groups, order, trails and laps, each bead's tooltip, "Bo (now Cy)", and the banner's count of what's late.
- That those who may change a person's name are just those who may disable them, since Stet's library decides the second.
- That open screens and the search follow a new name, and that its owner stays signed in, keeps their password, role and invitation link, and gets no mail.
- That times are typed and shown on the person's own clock, with their weekdays, that an open screen shows what's late within a minute, and that time passing doesn't make the page ask a reader to catch up.
- That the desk, handover and Full circle screens don't download more as journeys lengthen. src/long_journeys.tests counts their bytes under generated rotas.
- That Shifts lists every past shift and each one opens, and its titles, marks, notes and totals.
- The search, with its own column of hands. src/archive.tests compares what it finds with what each loose end's own page shows.
- That a click beside a form's dialog leaves it open. package.stet forbids the library's dialogs that such a click closes.
- That visitors and former workers learn nothing, and that workers see no email addresses.
- That a full desk with 70 MB of notes, 10,000 changes of times and the longest names can be handed over, and that a long search is answered or refused quickly. The scripts in test/ try those on the built server, and the one in slow/ goes on to 160 MB.
- That a list which was read before a restore can't be accepted in place of another. src/restoring.tests tries that under generated histories of backups and restores.
- What happens in races, crashes and lost replies. src/races.tests sets an acceptance against each other thing that can be done to the list, though in only a few orders of tasks.

src/model.tests also plays generated weeks through the server, with wrong callers, stale acceptances, passing hours, changes of name and restarts. It compares what's allowed and refused, the board, the red count, the log, the list of all loose ends and their journeys with a plain model, src/desk_model.tests.

## How large the desk can grow

A handover rewrites every open loose end with its whole journey, in one request, which may use 384 MiB. So there's still a size at which the desk can't be handed over. Each shift of each open loose end takes about 400 bytes of that, plus its note, any instructions and any changes of times, with their makers' names. What has left the desk doesn't count. These were measured on the built server:

| The desk has | Accepting is first refused in |
|-|-|
| 1,000 loose ends, each with a note of 1,000 emoji in every shift | shift 91, at about 360 MB of notes (413) |
| the same, on a server with only 1 GB of memory (`STET_MEMORY=1G`) | shift 52 (507) |
| those notes, and ten changes of times to each in every shift, with reasons of 200 emoji | shift 26 (413), or 21 if their makers' names are 100 emoji |
| 1,000 loose ends with no notes | shift 1,003 (413) |

At that rate, 20 loose ends with short notes could stay on the desk for decades. `slow/long_journeys.py 95` repeats the first measurement, and `slow/long_journeys.py 30 retimed` the third.

The board still loads at that size, and the list can be accepted once a supervisor has taken enough off. Marking them finished doesn't help, since that handover rewrites them too. If none is raised, drifting or late, it takes a release with a higher `handover_memory` in src/routes.stet. With no limit there, the first desk was still changing hands in shift 115, where the trial was stopped.

So that an open screen notices the time, the server works out its board and red count again every two seconds, and sends them if they've changed. With 160 MB of notes on the desk, that takes about 0.1 s for each screen.

## Reading the code

Start with src/loose_end.stet, src/times.stet, src/circle.stet and src/desk.stet, which are plain values. src/rules.stet has the rules that src/state.stet holds every change to, src/card_rules.stet says what a card and a journey have to show, src/recorded_names.stet says which name the past goes by, and src/access.stet says who may do what. The page starts in site/src/app.stet. src/busy_hotel.tests plays two days at a hotel, which is handy for screenshots, and src/week.tests has a rota for scenes in which the time matters. src/old_data is a small store that an earlier release saved, for src/upgrade.tests.

The page uses Stet's look, data table, dialogs, menus, toasts, tooltips, icons and relative times. A form goes in `FormDialog`, from site/src/layout.stet, which a click outside doesn't close. The loose ends on the desk are cards and not a data table, since each has a drawing and its own buttons. It leaves out tabs, since each screen has an address, and shortcuts, since a stray key shouldn't mark a loose end. The drawings are SVG written by hand, as Stet has no part for charts. Times are typed in the browser's own date and time field.

## Putting it online
Stet's pages are experimental, and `stet doc KNOWN.pages` lists their known bugs.

For a hosting service, run `stet release --verify --target x86_64-linux-gnu` and then `stet deploy docker`, which adds a Dockerfile and out/backup. Ship everything in out/, and give it these settings. `stet doc DEPLOY BACKUPS` has the rest.
- HOST=0.0.0.0 serves other machines, and PORT is 8080 by default. HOSTS lists the names that people call it by, separated by commas, such as notes.example.com or a router's nas.lan or nas.fritz.box. The server refuses any other, apart from an address or a local name such as localhost.
- STET_BEHIND_PROXY=https says that a proxy in front of it handles TLS. With no proxy, as on a local network, set it to `none`. Passwords and cookies then travel unencrypted.
- DATA is the folder that it saves in, which has to be on a disk that lasts. After the first start, set DATA_THERE=1, so that it won't start empty if that disk is missing. Back it up with `out/backup --from FOLDER --to NEW_FOLDER`, and never with cp.
- ADMIN_EMAIL and ADMIN_PASSWORD add an admin. Use an address that's yours, since its mail can reset the password. If no admin can sign in, a new address adds another.
- SMTP is the mail relay's HOST:PORT, and SMTP_LOGIN is user:password@HOST if it needs a login. MAIL_FROM is the sender's address, and SITE_URL is where a mail's links lead.

Data from any earlier release opens as it is, but that release won't start on it afterwards, so take a backup before you upgrade. Shifts, changes of times and decisions from before names were recorded keep the names that people have at the upgrade, so correct any that are wrong first.
