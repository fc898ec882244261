# Earthquake Calling Tree

A staff roll call for a bank. A planner lists the staff by branch, and starts a roll call after an earthquake or as a drill. Everyone gets an email, and says with one press whether they're safe. Those who volunteer are each given a few missing colleagues to phone, and the calls are shared out again when someone doesn't pick up or a caller goes quiet. The planner's board shows, as it happens, who needs help, who is missing and which branches can open. NOTES.md has the rules and the open questions.

## Starting it
    ADMIN_EMAIL=you@example.com ADMIN_PASSWORD=… stet run --watch

1. Open http://127.0.0.1:8081, and sign in with those. You're the first planner.
2. Under Staff, paste a spreadsheet, or add branches and people one at a time. List yourself too.
3. In another browser, choose "Create an account" with an address from the list. `stet run` prints the mail that has the code.
4. Start a drill from the board.

It needs Node 22.15 or later. To check it, run `stet prove --thorough` and `stet test --thorough --scripts`, which also use Chromium and Python.

## What's proved, and what's tested
Proved for every change that the server can make (src/rules.stet), and also checked as each is saved:
- Each missing person is assigned to exactly one available caller or to the planner, and nobody else is assigned. So nobody who needs help has calls to make, or is on a list.
- Only the account that has a person's address can answer or volunteer for them, and that address can't be changed once they've answered. Until then, a planner is trusted to list the right one. Finding the person from the account is only tested.
- Only a planner, or someone who is on record as having been given the call, can report on another person. Keeping that record is only tested.
- A caller's deadline is set to 15 minutes ahead when their list stops being empty. A call that joins the list later takes that deadline, and only a change that the caller makes can restart it.
- A change that an employee makes to a roll call leaves them a full 15 minutes. That's only tested for a caller who is also a planner, and for volunteering when they already have.
- Before a caller's deadline, or while their list is empty, only they or a planner can take them off calls. That they are taken off when it comes is only tested.
- Everyone on the staff list is in the open roll call, and nobody drops out of it.
- Only a planner changes the staff or the branches, or starts or ends a roll call.
- A past roll call, or a line in a timeline, is never changed or removed.

Proved of the functions that decide (src/entry.stet, src/tally.stet and src/access.stet):
- Whoever has answered has the status that they gave, whatever is reported.
- A new report that someone needs help either counts, or puts their own answer in doubt. Another colleague's first report can't undo one that counts. That their later ones can't is only tested.
- A branch can open exactly when enough people are safe and can come in, and never thanks to someone who needs help or is missing. Picking out each branch's people is only tested.
- The function that gives an employee phone numbers gives only their own, and those of people who are on their list now. The compiler checks that only it and two others in that file can open a private row.

Only tested:
- That calls do go to callers, evenly and at most five each, and move on after "No answer" or a quiet 15 minutes, even if those ran out while the server was down. Who goes quiet is also compared with a model, on generated drills.
- That an employee isn't sent a colleague's answer, notes or address. A caller may still guess, from their list getting shorter, that someone has volunteered.
- Screens that are out of date, late answers to a drill, people acting at once, lost replies, crashes and restarts.
- Joining, mail, pasting, and all that the page shows.
- A roll call of 3,000 people and 60 callers on the built server (test/large_bank.py). Thousands of open pages haven't been tried.

## The code
Start at src/entry.stet, which says whose word counts, and src/sharing.stet, which shares out the calls. src/state.stet and its parts have what's saved. The other files in src/ export what the screens in site/src/ call.

The page uses Stet's look, data_table, tree_view, dialog, tabs, menus, toasts and icons. It leaves out uploads, since a staff list is pasted and no file is kept, and combobox, since a plain select is enough to pick a branch.

## Putting it online
Run it, and its mail relay, somewhere that the same earthquake won't reach. Stet's pages are experimental.

For a hosting service, run `stet release --verify --target x86_64-linux-gnu` and then `stet deploy docker`, which adds a Dockerfile and out/backup. Ship everything in out/, and give it these settings. `stet doc DEPLOY BACKUPS` has the rest.
- HOST=0.0.0.0 serves other machines, and PORT is 8080 by default. HOSTS lists the names that people call it by, separated by commas, such as notes.example.com or a router's nas.lan or nas.fritz.box. The server refuses any other, apart from an address or a local name such as localhost.
- STET_BEHIND_PROXY=https says that a proxy in front of it handles TLS. With no proxy, as on a local network, set it to `none`. Passwords and cookies then travel unencrypted.
- DATA is the folder that it saves in, which has to be on a disk that lasts. After the first start, set DATA_THERE=1, so that it won't start empty if that disk is missing. Back it up with `out/backup --from FOLDER --to NEW_FOLDER`, and never with cp.
- ADMIN_EMAIL and ADMIN_PASSWORD add a planner. Use an address that's yours, since its mail can reset the password. If no planner can sign in, a new address adds another. Planners can demote or disable each other.
- SMTP is the mail relay's HOST:PORT, and SMTP_LOGIN is user:password@HOST if it needs a login. MAIL_FROM is the sender's address, and SITE_URL is where a mail's links lead.
