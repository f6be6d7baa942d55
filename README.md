# Passed Along Again

This is a handover board for a hotel's front desk. Workers write down the **loose ends** that their shift leaves, such as a safe that won't lock. They end the shift by marking each one finished, worked on or untouched, and they stay responsible until the next worker has read the list and accepted it. The board counts how many hands each loose end has passed through, draws its journey, and shows a supervisor the ones that nobody is dealing with. It's a web app with its own server, written in Stet.

## The words that it uses

- A loose end's **hands** are the shifts that have held it, from the one that wrote it to the one that has it now.
- It comes **full circle** when its author accepts it back, and every other shift since they last held it marked it untouched. It's then **raised**, which means that it's flagged for a supervisor until one decides on it or a shift finishes it.
- It's **drifting** if it isn't raised, and the present shift and the three before it have all left it untouched or unmarked. That catches one whose author is away.
- It may have a **Due by**, and it's **late** once that has come, unless it's marked finished.
- It may have a **Not before**. A shift that began earlier than that is **excused**, and doesn't count towards a full circle or drifting.
- **The red count** is the number beside "Full circle" in the menu. It counts each loose end that's raised or late once, unless it's marked finished.
- A supervisor **decides** on what's raised, drifting or late. They take it off the desk, or send it around again with instructions. They can also **step in**, and offer the list for a worker who has left without handing over.

NOTES.md has the exact rules.

## An example

Ann and Bo share one browser here. Ann is the first admin, so she can also do all that a supervisor does. Start the server from this folder, with no data/ folder left from an earlier run:

    ADMIN_EMAIL=ann@example.com ADMIN_PASSWORD=front-desk-demo stet run

1. **Ann signs in.** Once the terminal says `ready 8080`, open http://127.0.0.1:8080, and sign in with that address and password. She's called "Admin" at first. Choose "Your account" from the menu at the top right, type "Ann" as your name, and press "Change name".
2. **She invites Bo,** since nobody can join without an invitation. On People, press "Invite someone", type "Bo" and bo@example.com, and press "Invite". The terminal prints his mail in place of sending it. It has a link that starts with `http://127.0.0.1:8080/reset#`, which you'll need in step 4.
3. **She works a shift.** On Desk, press "Open the desk" and then "New loose end". Type "The safe in 207 won't lock", and press "Put it on the desk". Press "Untouched", "Hand over" and "Offer the list".
4. **Bo takes over.** Open his link, type the password `night-shift-demo`, and press "Set password" and "Sign in with it". Sign in as bo@example.com, and press "Read the handover" and "Accept the list". The page says "You have the desk", and the safe has 2 hands.
5. **He does nothing about it.** Press "Untouched", "Hand over", "Offer the list" and "Sign out for the next worker".
6. **It comes full circle.** Sign in as Ann, who is warned: "This is yours. It comes full circle if you accept the list." Press "Accept the list". The red count is now 1.
7. **A supervisor decides.** Full circle lists the safe under "Waiting for a supervisor". Press "Send around again", type "Ring the locksmith", and press "Send around again" in the dialog. The red count goes, and the safe is under "Going around again", with "Instructions from Ann: Ring the locksmith".

Press the safe's title to see its journey, lap by lap. Loose ends searches all that were ever written, and Shifts has each list as it was accepted. Ctrl+C stops the server, whose data stays in data/.

## What's proved, and what's only tested

In short, it's proved that one worker is responsible until another accepts the current list, that no loose end is dropped, that a loose end is raised exactly when it comes full circle, and that the log of handovers is never rewritten. Signing in, privacy, the search, what the page draws, and what happens in a crash or a restore are only tested.

### Proved of every change to the data
These also hold for code that's added later.
- **The desk** only changes hands when its worker or a supervisor has offered the list, and someone else accepts it for themselves. Only that worker writes the message, and nobody steps in for one who has marked the list and offered it.
- **The list** gets a new revision whenever it changes. Accepting is the only way to hand over, and it fails unless it names the current revision.
- **The log** gains one true entry for each handover, and no other. No entry is changed or removed.
- **Marks** are only made by the worker on the desk, and have a note wherever NOTES.md asks for one. Nothing is handed on unmarked unless a supervisor has stepped in.
- **A loose end** stays with the shift that has the desk until it's handed over as finished, taken off, or deleted before its first handover. Its journey has each shift once, what has been handed on is never reworded, and its number isn't used again.
- **Full circles** are raised exactly as NOTES.md says. Only a supervisor decides, only on what's raised, drifting or late, and the decision takes effect at once.
- **Times** stay within NOTES.md's limits, and are only changed by those whom it allows. After the first handover, each change has a lasting record.
- **A name** is only changed by that person, by a supervisor if it's a worker's, or by an admin. That never alters the desk, a loose end or a name that has been recorded.

### Proved of today's calls and page
- A request to open the desk, write, reword, delete, mark, offer, withdraw, step in, accept, decide, or change times or a name isn't refused, if NOTES.md allows it and it comes from a screen that's up to date. It saves what was typed. Names make no difference to who has the desk, or may accept, step in, reword, delete or change times.
- The server sends one card for each loose end on the desk, with its true words, times, hands, last seven shifts and latest instructions. A card rightly says whether it's raised, drifting or late, and whether it would come full circle if the reader accepted. The red count is right too.
- A loose end's own page is sent its whole journey. A past shift's page is sent the workers, message and loose ends' numbers that were logged, with each one's times as they were then. Both get the past under its recorded names.
- The page only accepts the list that it counts as read. The changes that it finds since then are just those to the shift, the offer, the message, and each loose end's presence, words, mark, times and instructions.

The proofs take Stet's store, its page runtime, the server's clock and each person's role on trust, and they say nothing of a call that panics or a server that's short of memory or disk. What they say of every loose end holds for data that this code has saved from an empty store, and they don't see an upgrade or a restore. They look up a name and count the desk's loose ends with the same functions as the code. They also rely on `State.log_handover` staying the only code in src/state.stet that writes the log.

### Checked as it runs
Every change is checked so that a visitor or a job can't take the desk, a name is only removed with its account, and the list doesn't grow past 1,000 loose ends. Every request is checked for the length of what was typed, and for a blank name, title, decision or reason. The server also checks that each ended shift is in the log as it looks up its worker's name.

### Only tested
- Signing in is only tested, as is who may invite, disable or give a role, and that those who may disable someone are just those who may change their name. It's also only tested that visitors and former workers learn nothing, and that workers see no email addresses.
- All that the page draws is only tested, including its groups, drawings, buttons, dialogs and time zones, when it counts a list as read, and that open screens keep up. So is that the desk, handover and Full circle screens don't download more as journeys lengthen.
- Only tests cover the search, the list of past shifts, a past shift's titles, marks, notes and totals, and the rest of the board, such as the last shift's message and whether the list is on offer.
- Scenes try races, crashes, lost replies, restores and an earlier release's data, though races run in only a few orders. The scripts in test/ try a full desk and long searches on the built server.
- src/model.tests plays generated weeks through the server, and compares its answers with a plain model.

## Known limits

- Full circle can say that nothing is waiting while something is drifting.
- On Loose ends, the filter "On the desk" leaves out what's raised, which is under "Full circle".
- A name can be invisible, or reverse the words after it. An invisible note counts as a note too, since only whitespace is blank.
- A trail, which is the row of beads on a card, can give two people one label. Christopher and Christina are both "Christ…".
- People doesn't show that an invitation wasn't delivered. Only the server's log does.
- If the server's clock is put back, a shift can be logged as ending before it began, and a loose end can stop being late.
- A restore from a backup reuses the numbers of the shifts and loose ends that it loses. So a mark, decision or change of times from an old screen can land on another loose end with the same number.
- Stet's pages are experimental.
- A very large desk can't be handed over, since a handover rewrites every open journey in one request, which may use 384 MiB. Each shift of each open loose end takes about 400 bytes, plus what was typed, so 20 with short notes could stay for decades.

These sizes were measured on the built server:

| The desk has 1,000 loose ends | Accepting is first refused in |
|-|-|
| with no notes | shift 1,003 (413) |
| each with a note of 1,000 emoji in every shift | shift 91, at about 360 MB of notes (413) |
| with those notes, on a server that has 1 GB of memory (`STET_MEMORY=1G`) | shift 52 (507) |
| with those notes, and ten changes of times to each in every shift, with reasons of 200 emoji | shift 26 (413), or 21 if their makers' names are 100 emoji |

The board still loads then, and the list can be accepted once a supervisor has taken enough off. Marking them finished doesn't help. If none is raised, drifting or late, it takes a release with a higher `handover_memory` in src/routes.stet. The server also works out each open screen's board every two seconds, which takes about 0.1 s with 160 MB of notes.

## Putting it online

For a hosting service, run `stet release --verify --target x86_64-linux-gnu` and then `stet deploy docker`, which adds a Dockerfile and out/backup. `stet help deploy` lists the other targets. Ship everything in out/, and give it these settings:
- HOST=0.0.0.0 serves other machines, and PORT is 8080 by default. HOSTS lists the names that people call it by, separated by commas, such as desk.example.com or a router's nas.lan. The server refuses any other, apart from an address or a local name such as localhost.
- STET_BEHIND_PROXY=https says that a proxy in front of it handles TLS. With no proxy, as on a local network, set it to `none`. Passwords and cookies then travel unencrypted.
- DATA is the folder that it saves in, which has to be on a disk that lasts. After the first start, set DATA_THERE=1, so that it won't start empty if that disk is missing. Back it up with `out/backup --from FOLDER --to NEW_FOLDER`, and never with cp.
- ADMIN_EMAIL and ADMIN_PASSWORD add an admin. Use an address that's yours, since its mail can reset the password. Any admin can demote or disable another. If no admin can sign in, a new address adds one.
- SMTP is the mail relay's HOST:PORT, or `log` to print the mail. SMTP_LOGIN is user:password@HOST, if the relay needs a login. MAIL_FROM is the sender's address, and SITE_URL is where a mail's links lead.

Data from any earlier release opens as it is, but that release may not start on it afterwards, so take a backup before you upgrade. Records from before names were saved with them keep the names that people have at the upgrade, so correct any that are wrong first.

## Reading the code

Start with src/loose_end.stet, src/times.stet, src/circle.stet and src/desk.stet, which are plain values. src/state.stet lists the rules that every change has to pass, src/rules.stet defines them, and src/terms.stet says what they mean by words such as "drifting". src/card_rules.stet says what a card has to show, src/recorded_names.stet which name the past goes by, and src/access.stet who may do what. The page starts in site/src/app.stet, and AGENTS.md says where the tests' helpers are.

`stet test` runs the tests, and `stet prove` the proofs. The tests need Node 22.15 or later, some need Chromium, and `stet test --scripts` needs Python 3.9 or later. Run slow/long_journeys.py by hand after `stet build`. It takes about two minutes, and with `95` or `30 retimed` it repeats the table's second or last row. After changing a saved type, run `stet accept`.

The page uses Stet's look, data table, dialogs, menus, toasts, tooltips, icons and relative times. The desk has cards and not a data table, since each has a drawing and its own buttons. It leaves out tabs, since each screen has an address, and shortcuts, since a stray key shouldn't mark a loose end. The drawings are SVG written by hand, as Stet has no part for charts, and times are typed in the browser's own field.
