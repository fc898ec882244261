# Earthquake Calling Tree

A staff roll call for a bank. A planner lists the staff by branch, and starts a roll call after an earthquake or as a drill, for the whole bank or the branches that were hit. Their staff get an email, and say with one press whether they're safe. Anyone else can answer too, to ask for help or to make calls, and the planner can add branches or people as news comes in. Those who volunteer are each given a few missing colleagues to phone, from the most silent branch first, and the calls are shared out again when someone doesn't pick up or a caller goes quiet. When a branch's manager rings, the planner records all of its people at once. The planner's board shows, as it happens, who needs help, who is missing and which branches can open. NOTES.md has the rules and the open questions.

## Starting it
    ADMIN_EMAIL=you@example.com ADMIN_PASSWORD=… stet run --watch

1. Open http://127.0.0.1:8081, and sign in with those. You're the first planner.
2. Under Staff, paste a spreadsheet, or add branches and people one at a time. List yourself too.
3. In another browser, choose "Create an account" with an address from the list. `stet run` prints the mail that has the code.
4. Start a drill from the board.

It needs Node 22.15 or later. To check it, run `stet prove --thorough` and `stet test --thorough --scripts`, which also use Chromium and Python. slow/flood.py is run by hand, after `stet build`.

## What planners are trusted with
An account belongs to whoever is listed under its address, and the app can't tell who reads a mailbox.
- **A planner could list a mailbox that they control,** join with it, and give that person's "own answer". During a roll call that only works on someone who has no account, and their timeline names the planner. Between roll calls it works on anyone, and leaves no such line.
- **A planner's account is never closed by giving its address to someone.** So disable a planner who leaves before their address is reused.
- **Remove a leaver, and add the new person.** Typing a new name over the old row keeps its account, if the address stays.
- **An earlier release let a leaver's account pass to whoever was given their address,** and those can't be told from the rest. To close one, clear that address and put it back, between roll calls.

## What's proved, and what's tested
The proofs are about requests that the server finishes, and they trust the store and the server library. Several share these gaps:
- **The page.** What it shows, and that it sends what it showed, are only tested.
- **Notes.** That a note is saved and shown, and what a line in a timeline says, are only tested.
- **The order of requests.** "Newest" means the last to reach the server, which may not be the last that was pressed. So a late "I need help" replaces a newer "safe", one late "safe" replaces the other, and a late answer clears newer reports. The exception is a "safe" whose page didn't know of the person's latest "I need help", which isn't saved.
- **Covered branches.** The proofs about who is brought in, and which branches the board lists, trust the few lines that say whether a branch is covered (share/coverage.stet). Those are only tested.

REVIEWS.md lists the known bugs.

### Proved for every change that the server can make
These are in src/rules.stet. All but the second are also checked as each change is saved.
- Each missing person is assigned to exactly one available caller or to the planner, and nobody else is assigned. So nobody whose status is "Needs help" has calls to make, or is on a list.
- The calls are always fairly shared (src/fairness.stet). No caller has more than five. Nobody is given a person whom they've tried, or whom three callers have. The planner has only the calls that no caller can take. A call that hasn't been opened doesn't stay on a list that's two or more longer than another that it could join.
- A caller can mark a person as tried only by themselves, and not by another caller. Only a planner clears tries.
- Only the account that has a person's address can answer or volunteer for them, and once they've answered, that address stays until the roll call ends. An account's own address never changes.
- During a roll call, an address that has an account is never changed or cleared. Nobody who is already on the list gets a new address that still has an account, even a planner's. Any change of address adds a line to that person's timeline.
- No change to the staff list closes the account of someone who was on it.
- Only a planner, or a caller who has been given that person in this roll call, can report on someone else. The caller still may after the call has moved on.
- Nobody can report as someone else, or as a planner if they aren't one. Only a planner can remove another's report, apart from the person's own answer, which clears them all.
- No answer or report is added, changed or removed without a new line in that person's timeline, even by a planner. That doesn't prove that an edit to the staff list keeps every report, since a change of address adds a line anyway.
- Each new answer or report that says "Needs help" raises that person's count of calls for help, and nothing lowers it. The same goes for the count of their own such answers.
- While one colleague's call for help stands, no other colleague can take that person off the list for help, whether by a report or by taking one back. A planner can, and so can the person's own answer.
- A caller's deadline is set to 15 minutes ahead when their list stops being empty. A call that joins the list later takes that deadline, and only a change that the caller makes before it can restart it.
- A change that an employee makes to a roll call leaves them a full 15 minutes. That's only tested for a caller who is also a planner, and for volunteering when they already have.
- Before a caller's deadline, or while their list is empty, only they or a planner can take them off calls.
- Everyone at a covered branch is in the open roll call, and nobody drops out of it. Each is in it at the branch that the list gives. Nobody else comes in except with their own answer, or by a planner's change, with nothing known of them.
- No branch is taken off those that were ticked, and a roll call of the whole bank stays one. That a ticked branch can't be deleted is only tested.
- A change that adds a branch or a person to a roll call leaves everyone who was in it with their answer, reports, tries and offer to call. That their calls stay with them is only tested, with generated cases too.
- Only a planner changes the staff or the branches, or starts, widens or ends a roll call.
- A roll call starts only once the last has ended, with an id of its own and nothing known of anyone. When it ends, what's known of each person goes into the history unchanged.
- A past roll call, or a line in a timeline, is never changed or removed. Lines are only added to the open roll call.

### Proved of today's functions
A query or a mutation that's added later needs its own claims. A test notices a new one that employees may call.
- **Whose word counts** (src/entry.stet). Whoever has answered has the status that they gave, whatever is reported. A report of needing help either counts or puts their own answer in doubt, until its reporter, a planner or a new answer ends it. A planner who is making calls can't hide one from their check-in page, and nothing that's recorded on that page but "Needs help" puts a person on the list for help. That taking back a planner's report brings back what it had settled is only tested, against a model too.
- **A late "safe"** (src/check_in.stet). The page is sent how often its person has asked for help, and each "I need help" raises that. A "safe" is saved exactly when it comes with that count as it now is, and "I need help" is saved whatever it comes with. That the page sends the count that it had at the press is only tested, with generated cases too.
- **The wait for help** (src/entry.stet). It starts at the call for help that puts someone on the list, and no answer or report restarts it while they stay there. Nothing is proved of the wait of someone who comes back onto the list because a planner's report was taken back.
- **Long timelines** (src/roll.stet). The function that reads a timeline gives its newest 1,000 lines. That the board and the person's own page outlast a flood of notes is only tested (slow/flood.py).
- **Valid requests are accepted** (src/check_in.stet, src/calling.stet). Anyone on the list who is signed in is sent the open roll call and can answer, whatever their branch, and that answer is saved, unless it's a late "safe". Whoever was given a call can record it. The outcome that a caller or a planner chooses is the one that's saved, and "No answer" reports nothing. After a caller's "Needs help" the person is on the list for help, and after their "No answer" the call leaves them. That other requests are accepted is only tested.
- **Recording several people** (src/branch_call.stet).
  - Each person who is ticked gets the planner's report and one line in their timeline, and is then neither missing nor on a caller's list. The report gives their status, unless they've answered. The count that's returned is how many were ticked.
  - Nobody else's answer, reports, tries or timeline changes.
  - Nobody comes off the list for help unless the request shows that the planner saw them there, after their latest call for help.
  - A planner's request is accepted if the roll call is open, at least one person is ticked, and all who are ticked are in it and aren't on the list for help. That someone on that list can be ticked by hand and recorded, and that nobody is mailed, are only tested.
- **Who is brought in** (src/roll_calls.stet, src/widening.stet, src/staff.stet). Starting covers what the planner chose, and adding branches covers just those besides. Each brings in only the staff of covered branches. Bringing in a person adds only them, and changes nothing if they were in. The function that saves someone on the list brings them in just if their branch is covered. Asking for callers brings nobody in. Who is mailed, and that adding a branch twice changes nothing, are only tested.
- **Pasted branches** (src/staff_import.stet). A paste changes no branch that was there, and adds none without staff. That each row is added with its own details, at the right branch, is only tested.
- **Who is phoned first** (src/waiting.stet, src/sharing.stet). The function that picks the next person takes them from the branch with the largest share waiting, among those that have someone left to offer. Those shares are right when it starts, and giving out a call takes none back. That they keep up as calls go out, that a tie goes by name, and so the whole order, are only tested, against a slow model.
- **Roll calls are kept apart.** A request that names a roll call changes nothing unless that one is open. That an ended one's mail is dropped is only tested.
- **Ending** (src/roll_calls.stet). A roll call ends only if the planner's request lists everyone who needs help or is in doubt, counts every call for help so far, and gives at least the number who are missing. A note isn't a call for help, whatever it says. That the request has the number that the question gave, and that other news doesn't stop the end, are only tested.
- **Closing accounts** (src/people.stet). The function that closes accounts at an address unlinks all of them from the list, apart from those of planners who aren't disabled, and no others. The compiler checks that only it calls the library to remove an account, apart from withdrawing an invitation. Telling which are planners', and that a closed account's sign-ins, password and codes stop working, are only tested.
- **The board** (src/board.stet, src/history.stet), open or past.
  - It lists each covered branch once and no other, and counts that branch's own people who can come in and who need help.
  - Its totals of people, of those who need help and of those who are missing take in everyone in the roll call. It says how many are from other branches.
  - It says "can open" exactly when enough can come in, so never thanks to someone whose status is "Needs help" or "Missing".
  - A "safe" that's in doubt still counts. It gives the number of those, and marks a branch exactly when it has some and would be short without them.
  - Its lists of names are only tested: who needs help, who is missing and who is phoning whom. So are its other figures, such as how many are missing at each branch, and those in the list of past roll calls.
- **Quiet callers** (src/quiet_callers.stet). The step that passes on calls takes off every overdue caller and nobody else, and leaves no call past its deadline. That the server runs that step, as it starts and at each deadline, is only tested.
- **Secrets** (src/privacy.stet). The four queries that are open to employees give the same reply whatever a colleague answered, whatever others reported or noted of them, and whatever their address is. They may say that a colleague has answered. The proof leaves out who is given which calls, so a caller may still guess, from their list changing, that someone has volunteered or stopped. That no other query lets an employee in, and that a mutation's refusal gives nothing away, are only tested.
- **Phone numbers** (src/access.stet). The function that gives an employee phone numbers gives only their own, and those of people who are on their list now. The compiler checks that only it and two others in that file can open a private row.

### Only checked as each change is saved
- Only a planner sets up someone else's account.
- No branch is given a name that differs from another's only by capitals or spaces.
- When someone is given an address, no account is left at it, unless it's that of a planner who isn't disabled.

### Only tested
- That a call stays with a caller who has opened it, that the same branch is preferred, and that sharing out always finishes.
- That calls move on after a quiet 15 minutes, even if those ran out while the server was down. Who goes quiet is also compared with a model, on generated drills.
- People acting at once. Eleven races are each simulated about 80 to 180 times, which is a sample of their orders. Five changes that bear on each other are also sent in all 120 orders.
- Screens that are out of date, lost replies, crashes and restarts.
- Joining, mail and pasting. Generated cases check who is in a roll call and is mailed, whose account is whose, who counts as joined, how pasted cells are read, which rows are skipped or refused, which branches a paste adds, names with stray spaces, and when ending is refused.
- A roll call of 3,000 people and 60 callers on the built server, and one of four branches that's widened to all 100, whose people are then all recorded at once (test/large_bank.py).

### Tried by hand
On eight cores, with 3,000 people, 2,400 answered in a minute and half of those volunteered. Each kept a simulated page open, and no reply took a second. A paste of 3,000 people that closed 3,000 accounts took 0.2 seconds, and widening four branches to all 100, with 500 callers, took 0.1. So did recording all 3,000 at once. The bank is no larger than that. With 10,000 people and 8,000 answers in two minutes, the server fell behind and refused nearly half with 503, since each change shares out the whole roll.

## The code
Start at src/entry.stet, which says whose word counts, and src/sharing.stet, which shares out the calls in the order that src/waiting.stet gives. src/state.stet and its parts have what's saved. src/fairness.stet and src/privacy.stet are only for proofs. The other files in src/ export what the screens in site/src/ call.

The page uses Stet's look, data_table, tree_view, dialog, tabs, menus, toasts, combobox and icons. It leaves out uploads, since a staff list is pasted and no file is kept. Branches are ticked in a Combobox and not a MultiSelect, so that the list stays in view with its ticks and head counts. "Record for several" has plain checkboxes. A data_table's select-all would tick those who need help, and a MultiSelect's 30 chips would have no room for each person's status.

## Putting it online
Run it, and its mail relay, somewhere that the same earthquake won't reach. Stet's pages are experimental.

For a hosting service, run `stet release --verify --target x86_64-linux-gnu` and then `stet deploy docker`, which adds a Dockerfile and out/backup. Ship everything in out/, and give it these settings. `stet doc DEPLOY BACKUPS` has the rest.
- HOST=0.0.0.0 serves other machines, and PORT is 8080 by default. HOSTS lists the names that people call it by, separated by commas, such as notes.example.com or a router's nas.lan or nas.fritz.box. The server refuses any other, apart from an address or a local name such as localhost.
- STET_BEHIND_PROXY=https says that a proxy in front of it handles TLS. With no proxy, as on a local network, set it to `none`. Passwords and cookies then travel unencrypted.
- DATA is the folder that it saves in, which has to be on a disk that lasts. After the first start, set DATA_THERE=1, so that it won't start empty if that disk is missing. Back it up with `out/backup --from FOLDER --to NEW_FOLDER`, and never with cp.
- ADMIN_EMAIL and ADMIN_PASSWORD add a planner. Use an address that's yours, since its mail can reset the password. If no planner can sign in, a new address adds another. Planners can demote or disable each other.
- SMTP is the mail relay's HOST:PORT, and SMTP_LOGIN is user:password@HOST if it needs a login. MAIL_FROM is the sender's address, and SITE_URL is where a mail's links lead.
