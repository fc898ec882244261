# Notes

## Rules that always hold
Who may see and do what:
- A **planner** keeps the branches and the staff list, starts, widens and ends roll calls, sees everything,
  and can record a call to anyone. There can be several, who share one list of calls.
- An **employee** answers for themselves, and records calls to the people whom they've been given in
  this roll call. They see a colleague's phone numbers only while that colleague is theirs to phone.
  They may be told that a colleague has answered, but never what.
- **Anyone else** sees nothing. Only an address on the staff list can join, unless a planner invites
  it as another planner.
- Planners apart, nobody's password or sign-in passes to another person on the list.

The roll call:
1. Every unaccounted person is assigned to exactly one available caller, or to the planner. Nobody
   else is assigned to anyone.
2. Nobody who needs help is given calls to make, is on a caller's list, or counts toward opening a branch.
3. Only you can give or change your own answer. No secondhand report overrides it, not even a planner's.
4. One colleague's "safe" never hides another's "needs help".
5. Whoever is on the list and has joined can answer until the roll call ends, whatever their branch, unless
   their account is disabled. If they ask for help, the planner sees it, and no "safe" that they pressed
   before then takes them off the list for help.
6. Everyone at a covered branch is in the open roll call, and nobody drops out of it. Nobody else enters it,
   except by their own answer or a planner's choice, which changes nothing that's known of those who are in.
7. No caller holds calls through more than 15 unbroken minutes of their own silence, however their list
   changes, and none is taken off as quiet within 15 minutes of their own last action.
8. Once a record for several is saved, nobody who was ticked is missing or on a caller's list, and nothing
   that's known of anyone else has changed.
9. A roll call never ends over a call for help that the planner hasn't seen, or with more people missing
   than they were told.
10. Only one roll call is open at a time, and what was meant for one never lands in another.
11. A roll call that has ended never changes, and nor does a line in anyone's timeline.
12. Every row of an accepted paste is added with its own details, or counted as already listed.

## Other rules

### Who is in a roll call
- A roll call **covers** the whole bank, or the branches that the planner ticks, who is told how many people
  that is. A choice that has no staff is refused. Those from before there was a choice cover the whole bank.
- A new branch is covered at once only in a roll call of the whole bank. Ticking every branch isn't the same.
- Whoever isn't in the roll call isn't missing, gets no alarm and is on nobody's list. Their page says that their
  branch isn't being asked. Answering brings them in, and only then can they volunteer or send a note.
- A planner can add branches, even empty ones, or bring in one person, and doing it twice changes nothing.
  Someone who is added, pasted or moved to a covered branch is brought in too. They come in as missing, and
  everyone else keeps their calls and deadlines.
- Until the roll call ends, no ticked branch can be taken out or deleted, and nobody can be removed from the
  staff list, even if they aren't in it.

### Answers and reports
- Someone in the roll call is unaccounted for, or **missing**, until they answer or are reported on.
- Of several reports the newest counts, except that "needs help" stands until its reporter changes it, a planner
  records something newer on the board, or the person answers.
- On their check-in page a planner reports as a colleague. That settles no call for help, and unsettles none.
  What they settled on the board comes back if their report is taken back, or they record "Needs help" there.
- A report can be taken back by whoever made it, or by a planner.
- A "safe" isn't saved if its page hadn't heard, at the press, that the person's latest "I need help" was saved.
  The page says so, and pressing again works. "I need help" is never refused as out of date, and no report stops
  an answer. Someone who has asked for help is told so while they change their answer.
- After 30 seconds with no network, the page says that it couldn't send an answer, which has to be pressed again.
- A note can't be blank, and has up to 500 characters. There can be any number, and none is ever deleted.

### The list for help
- Someone who answered "safe" and is then reported as needing help is **in doubt**. They're on this list too.
- The longest wait comes first, and asking again keeps someone's place. Those with help on its way come last.
  That's cleared by each new answer, or report of needing help, so that they're seen afresh.
- A card shows the person's own latest note, and each reporter's latest that came with "Needs help".
- A planner's action on one person is refused if that person's timeline has a line that they haven't seen.

### Sharing out the calls
- An **available caller** has said themselves that they're safe and can make calls, and hasn't been taken off
  since. A planner can take them off, and so does disabling their account. They can volunteer again.
- Someone is **waiting** if they're missing and on no caller's list, even if no caller can take them. Calls are
  given out one at a time, and none is taken back for the sake of this order. Of those whom a caller can take,
  the next is from the branch where the largest share of its people in the roll call is waiting, covered or not.
  A tie goes by the board's order, so "Porirua 9" is before "Porirua 10". Within a branch, whoever was listed
  first goes first.
- A call goes to whoever has the fewest, and among those to someone from the same branch. It moves to even out
  the lists, but not once its caller has opened it. A caller can still record it after it has moved on.
- After "No answer", the call goes to a caller who hasn't tried. When three have tried, or nobody else can, it
  goes to the planner, who can send it round again.

### Quiet callers
- A caller's 15 minutes (rule 7) run from the later of their own last action, and when their list last stopped
  being empty. They don't run while it's empty, and a list whose last call is replaced in the same change was
  never empty. They do run while the server is down.
- An **action** is anything that they save on their check-in page: volunteering, answering, sending a note,
  opening a call, recording one, or taking back a report. Having the page open isn't one, nor is anything that's
  refused, nor a planner's own work on the board.
- An action that comes too late doesn't keep them on, though what they answer or report is saved.

### Which branches can open
- Only those who are safe and can come in count. A colleague's word will do, and the board says how many are
  secondhand.
- Each branch, in past roll calls too, says how many of those are in doubt. If it has some and would be short
  without them, it warns the planner to check before opening, even if it's short with them too.
- Only covered branches get a card and a verdict. Everyone else in the roll call is in the totals and the lists,
  and on one card, "From other branches". They count toward opening only their own branch, once it's covered.

### Record for several
- Each covered branch's card on the open board has this form. It saves "Safe, can come in" or "Safe, can't come
  in" as the planner's report on each person who is ticked, with the note in their timeline. It's refused if nobody
  is ticked. The planner is told how many were recorded, including those whose own answer stands.
- It lists those who were at the branch when it opened, even if they then move away. All start ticked, apart from
  those on the list for help, whom the planner has to tick by hand.
- A call for help unticks its person, and the form says so. If the save gets there before the form has heard, and
  they're still on the list for help, nothing is saved and the form keeps what was filled in.

### Ending
- A planner can end a roll call while people are missing or need help, after being told how many. It's refused
  (rule 9) if, since they looked, the list for help has changed, or there's been any call for help, even one that's
  over or from someone who was already on the list. It's also refused if more are missing than the question said,
  and asking again gives the new number. The same number or fewer doesn't stop it, even if they're other people.

### Mail
- The alarm goes to everyone whom a planner's change brings in, and to anyone in the roll call who gets a new
  address. Widening mails nobody else, and a record for several mails nobody.
- A planner can ask for callers, which mails everyone who has joined and isn't in the roll call, and brings nobody
  in. Asking again mails them again. A mail that hasn't gone yet is dropped if its person comes in.
- Both say if it's a drill. If one fails or is refused, it's tried again until the roll call ends.

### Accounts and addresses
- An account's address never changes. So someone who is removed, or gets a new address, keeps their account, which
  then shows nothing. Someone with no address can only be phoned.
- When adding, editing or pasting gives someone an address that they didn't have, any account at it is closed, even
  one that was once their own, unless it's a planner's. Its sign-ins, password and mailed codes stop working, and
  they join by a new code. A refused change closes nothing, nor does a skipped row.
- During a roll call, an address that has an account can't be changed or cleared, even if that's disabled or only an
  invitation, and nobody who is already listed can be given a planner's address. Any other change is allowed, and the
  person's timeline names the planner. All of that holds for those who aren't in the roll call too.
- Someone whose account is disabled, or who hasn't accepted their invitation, shows as not joined and counts under
  "Would have to be phoned". They get the alarm, but not the mail that asks people to join.
- A planner is one from when they're invited until another planner demotes or disables them.
- A sign-in lasts a year.

### Branches and phone numbers
- A branch that has staff can't be deleted, and no branch can be given another's name, however it's capitalized.
- In a branch's name, and in a search for it, any run of spaces counts as one, no-break ones too, and is saved as one.
  Look-alikes that an earlier release saved can still be found and have their numbers changed, but a paste that names
  them is refused until one is renamed or deleted.
- A phone number may have a no-break space wherever it may have a plain one.

### Pasting
- A paste adds everyone or nobody, and never changes an existing branch. It needs the columns Name, Branch and Phone.
  It refuses a column that it doesn't know, a heading that's there twice and a cell with no heading.
- It never guesses what a ditto mark means. It refuses a cell that runs over more than one line, and names the row
  where that starts. It also refuses a quoted cell that begins and ends with the separator, since that's how two
  ditto marks in one row are read.
- A new branch's first row gives its number under "Needed to open". A later row may repeat that or leave it blank,
  and anything else refuses the paste, with the branch and both values named. Skipped rows count for this, but the
  branch is added only if someone is added there.
- It skips a row that has a listed person's name and address. Any other row is compared with each listed person and
  earlier row, even a skipped one, that has its name and phone number. If there's none, it's added. If any has a
  different address, the paste is refused, and that person has to be added or edited by hand. Otherwise it's skipped.
