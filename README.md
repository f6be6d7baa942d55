# Passed Along Again

A shift handover board for a hotel's front desk, written in Stet. It counts how many hands each loose end has passed through, and notices when one comes back to its author with nothing done.

- **Desk.** The worker on duty writes loose ends down, marks each one finished, worked on or untouched, and offers the list. The next worker reads it, is told of anything that changes meanwhile, and accepts it.
- **Full circle.** A supervisor takes what has been raised off the desk, or sends it around again with instructions.
- **Loose ends** and **Shifts** keep the record: each journey, drawn lap by lap, and each list as it was accepted.

NOTES.md has the rules, and the questions that the spec left open.

## Starting it

    ADMIN_EMAIL=you@example.com ADMIN_PASSWORD=… stet run --watch

Open http://127.0.0.1:8081, sign in as that admin, and invite your supervisors and workers from People. Nobody can join without an invitation. `stet run` prints the mail in place of sending it, and so does a built server with `SMTP=log`. Any admin can demote or disable another.

`stet test` runs the tests, and `stet prove` the proofs. The tests and `stet run --watch` need Node 22.15 or later. After changing a saved type, run `stet accept`.

## What's proved, and what's only tested

These are proved for every mutation, including any that's added later. The proofs take the store's own code on trust.
- Once it's open, the desk only changes hands when the list is on offer, and then to the caller, who isn't the outgoing worker. Only that worker or a supervisor offers it.
- Any change to the desk or a loose end gives the list a new revision.
- Only the worker on the desk writes or marks, and nothing is handed on unmarked unless a supervisor has stepped in.
- Every open loose end is with the shift that has the desk. One only leaves by being handed over as finished, by being taken off, or by being deleted before its first handover.
- What has been handed on is never reworded or deleted, and nor are earlier shifts' marks and notes, or the log.
- A loose end that's handed on comes full circle, and is raised, exactly when it's back with its author and every other shift since marked it untouched.
- It stays raised until it's finished or a supervisor decides, and a supervisor only decides on what's raised.

It's also proved that `accept` fails unless it's given the current revision. That the page sends the revision which the worker read is only tested.

The rest is only tested too: that a fair request succeeds and saves what was typed, that visitors and former workers learn nothing, what happens in races, crashes and lost replies, accounts and roles, and every figure, list and drawing on the page, including the count of hands.

## Reading the code

Start with src/loose_end.stet, src/circle.stet and src/desk.stet, which are plain values. src/rules.stet has the rules that src/state.stet holds every change to, and src/access.stet says who may do what. The page starts in site/src/app.stet. src/busy_hotel.tests plays two days at a hotel, which is handy for screenshots.

The page uses Stet's look, data table, dialogs, menus, toasts, tooltips, icons and relative times. The loose ends on the desk are cards and not a data table, since each has a drawing and its own buttons. It leaves out tabs, since each screen has an address, and shortcuts, since a stray key shouldn't mark a loose end. The drawings are SVG written by hand, as Stet has no part for charts.

## Putting it online
Stet's pages are experimental, and `stet doc KNOWN.pages` lists their known bugs.

For a hosting service, run `stet release --verify --target x86_64-linux-gnu` and then `stet deploy docker`, which adds a Dockerfile and out/backup. Ship everything in out/, and give it these settings. `stet doc DEPLOY BACKUPS` has the rest.
- HOST=0.0.0.0 serves other machines, and PORT is 8080 by default. HOSTS lists the names that people call it by, separated by commas, such as notes.example.com or a router's nas.lan or nas.fritz.box. The server refuses any other, apart from an address or a local name such as localhost.
- STET_BEHIND_PROXY=https says that a proxy in front of it handles TLS. With no proxy, as on a local network, set it to `none`. Passwords and cookies then travel unencrypted.
- DATA is the folder that it saves in, which has to be on a disk that lasts. After the first start, set DATA_THERE=1, so that it won't start empty if that disk is missing. Back it up with `out/backup --from FOLDER --to NEW_FOLDER`, and never with cp.
- ADMIN_EMAIL and ADMIN_PASSWORD add an admin. Use an address that's yours, since its mail can reset the password. If no admin can sign in, a new address adds another.
- SMTP is the mail relay's HOST:PORT, and SMTP_LOGIN is user:password@HOST if it needs a login. MAIL_FROM is the sender's address, and SITE_URL is where a mail's links lead.
