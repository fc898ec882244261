# Earthquake Calling Tree

This is a staff roll call for a bank. After an earthquake, or as a drill, a planner starts one for the whole bank or for some branches. Their staff get an email, and say with one press whether they're safe. Those who volunteer are each given a few missing colleagues to phone, and the calls are shared out again when someone can't be reached. The planner's board shows who needs help, who is missing and which branches can open.

## Your first drill
You need Stet, and Node 22.15 or later. Start the app:

    ADMIN_EMAIL=you@example.com ADMIN_PASSWORD=a-long-password stet run --watch

1. Open http://127.0.0.1:8081, and sign in with that address and password. You're the first planner.
2. Under Staff, press "Paste a spreadsheet", paste these rows, and press "Add them".

```
Name,Branch,Needed to open,Phone,Email
Ann Lee,Petone,2,021 555 0101,ann@example.com
Bo Tan,Petone,,021 555 0102,bo@example.com
Fay Ng,Karori,1,021 555 0103,
```

3. Under Board, press "Start a drill" and then "Start now". All three are missing, and are yours to phone.
4. Open the app in a private window, press "Create an account", and join as ann@example.com. No mail is sent, so look for her code in the terminal.
5. As Ann, press "I'm safe, and can come to work" and then "I can make calls". She's given Bo and Fay.
6. Press "Call" beside Bo, choose "Safe, can come in", and press "Record".

Your board now says "2 of 3 accounted for". Petone has "Can open", Karori has "Needs 1 more", and the calling tree shows that Ann still has Fay to phone.

## What's proved, and what's only tested
The proofs are about requests that the server finishes, and they trust Stet's store and server library. They cover the three promises in SPEC.md:
- **Every missing person is assigned to exactly one available caller or to the planner,** after any change that the server can make.
- **Nobody whose status is "Needs help" has calls to make, or counts toward opening a branch.** The board's verdict is "Can open" exactly when enough of that branch's people can come in.
- **A report never overrides a person's own answer,** and only the account at their address can give that answer.

These are proved too:
- Anyone on the list who is signed in can ask for help in the open roll call. While one colleague's report that someone needs help stands, no other colleague can take that person off the list for help.
- A "safe" is refused if it comes with an old count of the person's own calls for help. A roll call ends only if the request lists everyone who needs help, counts every call for it, and gives at least the number who are missing. That the page sends what it showed is only tested.
- No caller has more than five calls, and the planner has only those that no caller can take. The step that passes on quiet callers' calls takes off exactly those who are overdue. That it runs on time is only tested.
- Everyone at a covered branch is in the roll call, and nobody drops out of it. A past roll call never changes.
- Only a planner changes the staff list, or starts, widens or ends a roll call.
- Once it's saved, "Record for several" accounts for everyone who is ticked, and changes no answer or report of anyone else.
- What an employee's four queries return doesn't depend on what a colleague answered, or on others' reports and notes about them. They may say that a colleague has answered, and a caller may guess from their list that someone has volunteered or stopped. The function that gives an employee phone numbers gives only their own, and those of the people on their list. That employees have no other queries is only tested.

Three rules are only checked as each change is saved. Only a planner sets up someone else's account, no branch is given another's name, and only a planner's account passes to someone along with an address.

The following are only tested: all that the page shows, the board's lists of names, which branches it counts as covered, notes, mail, joining, how pasted rows are read, and who is phoned first. So are people acting at once, lost replies, crashes, and a bank of 3,000.

To check it all, run `stet prove --thorough` and `stet test --thorough --scripts`, which need Chromium and Python. `stet prove --list-claims` lists every claim. Run slow/flood.py by hand, after `stet build`.

## Known limits
### These could cost someone help
- **A note is never a call for help.** "I'm trapped" from someone who answered "safe" isn't on the board's overview, and doesn't stop the roll call from ending. A new note doesn't clear "Help on its way" either.
- **Email is the only alarm, and the board doesn't say when it isn't going out.** Once the relay is back, the next try can be several minutes away.
- **Some people can't join when they're told to.** Only 600 can join in an hour from one network address, such as the bank's own. An expired invitation keeps its person out until a planner renews or withdraws it.
- **A card for help can lose a note,** which is then only in the person's timeline. That happens if two reporters have the same name. It also happens when a planner's mistaken "safe" is taken back, and the person can then lose their place in the list too.
- **Only the newest 1,000 lines of a timeline are read,** so a flood of them hides earlier notes everywhere.
- **Taking back a report isn't an undo.** If a planner records "Needs help", ticks that person as safe by mistake and takes that back, the person is just missing.
- **The last request to arrive counts as the newest.** A late answer clears newer reports, even of needing help. "Record for several" overrides newer news that the planner hasn't seen, apart from a call for help.
- **One volunteer could mark the whole bank safe,** and collect every phone number, by recording each call as it came. Disabling their account leaves those reports, which are taken back one at a time.
- **A caller who asks for help loses "Earlier calls",** so they can't record what they last heard, or take back a wrong "safe".
- **Someone who said "safe" and is then reported as needing help keeps their calls, and can be why a branch opens.** They're on the list for help and their branch's card warns of it, but the totals don't.
- **A paste skips someone who shares a name and a number with another,** even at another branch, unless both have addresses.
- **The link for a number such as `0064 (0)21 555 0002` dials the zero in brackets.** Dial it by hand, or list it as `+64 (0)21 …`.

### Other limits
- A paste can list someone twice, so that they could count twice toward opening. That happens if the row doesn't have their address, and either their name has stray spaces, or their number is written once as `021 …` and once as `+64 21 …`.
- A name such as `Ann "Annie" Lee` refuses a whole paste, unless it's quoted as in a CSV file.
- It's made for up to 3,000 staff, though nothing refuses more. With 10,000 it fell behind, and refused nearly half of the answers.
- Planners are trusted. One could list a mailbox of their own under someone's name, and give that person's "own answer". During a roll call that only works on someone who has no account, and a change of address shows in their timeline. Between roll calls it leaves no trace.
- An account goes with its address. So remove a leaver instead of typing a new name over theirs, and disable a planner who leaves before their address is reused. An early release let leavers' accounts pass on. To close one of those, clear the address and put it back, between roll calls.

## Putting it online
Run it, and its mail relay, somewhere that the same earthquake won't reach. Stet's pages are experimental.

Run `stet release --verify --target x86_64-linux-gnu` and then `stet deploy docker`, which adds a Dockerfile and out/backup. Ship everything in out/, and give it these settings. `stet doc DEPLOY BACKUPS` has the rest.
- HOST=0.0.0.0 serves other machines, and PORT is 8080 by default. HOSTS lists the names that people call it by, separated by commas.
- STET_BEHIND_PROXY=https says that a proxy in front of it handles TLS. With no proxy, set it to `none`, and passwords then travel unencrypted.
- DATA is the folder that it saves in, on a disk that lasts. After the first start, set DATA_THERE=1, so that it won't start empty if that disk is missing.
- ADMIN_EMAIL and ADMIN_PASSWORD add a planner. Use your own address, since its mail can reset the password. If no planner can sign in, a new address adds another.
- SMTP is the mail relay's HOST:PORT, and SMTP_LOGIN is user:password@HOST if it needs a login. MAIL_FROM is the sender's address, and SITE_URL is where a mail's links lead.

**Take a backup before each upgrade,** since an earlier release may not start on what a later one has saved. Use `out/backup --from FOLDER --to NEW_FOLDER`, and never cp. Pages that were open may need a reload afterward, so upgrade between roll calls if you can.

## The code
Start at src/entry.stet, which says whose word counts. Then read src/sharing.stet, which shares out the calls, and src/rules.stet, which every change has to pass. The screens are in site/src/. NOTES.md has the rules in words, and AGENTS.md says how to work here.

The page uses Stet's ready-made parts, with three exceptions. It has no uploads, since no file is kept. Branches are ticked in a Combobox and not a MultiSelect, so that their head counts stay in view. "Record for several" has plain checkboxes, since a data_table's select-all would tick those who need help, and a MultiSelect has no room for their status.
