# Notes

## Open questions
None.

## Rules that always hold
Who may see and do what:
- A **planner** keeps the branches and the staff list, starts, widens and ends roll calls, sees everything,
  and can record a call to anyone. There can be several, who share one list of calls.
- An **employee** answers for themselves, and records calls to the people whom they've been given in
  this roll call. They see a colleague's phone numbers only while that colleague is theirs to phone.
  They may be told that a colleague has answered, but never what.
- **Anyone else** sees nothing. Only an address on the staff list can join, unless a planner invites
  it as another planner.
- Planners apart, nobody's password or sign-in passes to another person on the list.

The roll call:
1. Every unaccounted person is assigned to exactly one available caller, or to the planner. Nobody
   else is assigned to anyone.
2. Nobody who needs help is given calls to make, or is on a caller's list.
3. Nobody who needs help counts toward opening a branch.
4. A secondhand report never overrides a person's own answer, and a planner's word is secondhand too.
5. Only you can give or change your own answer.
6. One colleague's "safe" never hides another's "needs help".
7. Everyone at a covered branch is in the open roll call, and nobody drops out of it. Nobody else enters it,
   except by their own answer or a planner's choice.
8. Only one roll call is open at a time, and what was meant for one never lands in another.
9. A roll call that has ended never changes, and nor does a line in anyone's timeline.
10. No caller holds calls through more than 15 unbroken minutes of their own silence, however their
    list changes.
11. Nobody is taken off as quiet within 15 minutes of their own last action.
12. Whoever is on the list and has joined can answer for themselves until the roll call ends, whatever their
    branch, unless their account is disabled. If they ask for help, the planner sees it. Rule 17 may make them
    press "safe" twice.
13. A roll call never ends over a call for help that the planner hasn't seen.
14. Bringing in a branch or a person never changes what's known of anyone who is already in the roll call.
15. Once a record for several is saved, nobody who was ticked is missing or on a caller's list.
16. A record for several changes nothing that's known of anyone who wasn't ticked.
17. Nobody comes off the list for help by a "safe" that they pressed before they last asked for help.
18. Every row of an accepted paste is added with its own details, or counted as already listed.
19. A roll call never ends with more people missing than the planner was told.

## Other rules
- A roll call **covers** the whole bank, or the branches that the planner ticks, who is told how many people that
  is. A choice that has no staff is refused. Roll calls from before there was a choice cover the whole bank.
- Whoever isn't in the roll call isn't missing, gets no alarm and is on nobody's list. Their check-in page says that
  their branch isn't being asked. Answering brings them in, and only then can they volunteer or send a note.
- A planner can add branches, even empty ones, or bring in one person. Those who are new to the roll call are missing
  and get the alarm. The rest keep their calls and deadlines, and aren't mailed. Doing it twice changes nothing.
- Widening is by ticking branches, and no one press widens a roll call to the whole bank.
- No branch can be taken out, so a ticked one can't be deleted until the roll call ends, even if it has no staff.
- A new branch is covered at once only in a roll call of the whole bank. Ticking every branch isn't the same.
- A planner can ask for callers, which emails everyone who has joined and isn't in the roll call, and brings nobody
  in. Asking again mails them again. A mail that hasn't gone yet is dropped if its person comes in.
- Only covered branches get a card and a verdict, or count in "can open". Everyone else in the roll call is in the
  totals and the lists, and on one card, "From other branches". They count toward opening only their own branch,
  once it's covered.
- A person in the roll call is unaccounted for, or "missing", until they answer or someone reports on them.
- Each answer says whether the person can come to work, and only those who are safe and can come count
  toward opening a branch. A colleague's word for that counts, and the board says how many are secondhand.
- If someone says that they're safe, and a colleague then hears that they need help, their own answer
  stands, so they still count and keep their calls. They're **in doubt**, and the board asks the planner to
  check on them.
- Each branch, in past roll calls too, says how many of those who can come in are in doubt. If it would be
  short without them, it warns the planner to check before opening, even if it's short with them too.
- A planner can't mark someone safe who asked for help themselves. The planner can note that help is on
  its way, and the person stays on the list.
- An available caller has said themselves that they're safe and can make calls, and hasn't been taken
  off calls since.
- A caller has at most 5 calls at a time. The rest wait with the planner until someone has room.
- Someone is **waiting** if they're missing and on no caller's list, even if no caller can take them. Calls are given
  out one at a time. Of the waiting people whom a caller can take, the next is from the branch where the largest share
  is waiting, out of its people in the roll call. No call is taken back for this.
- For that, a branch that isn't covered counts as a branch of its own. A tie goes to the first branch by name, in the
  board's order, so "Porirua 9" is before "Porirua 10". Within a branch, whoever was listed first goes first.
- A call goes to whoever has the fewest, and among those to someone from the same branch. It moves to
  even out the lists, but not once its caller has opened it. So a caller may guess, from their list changing,
  that a colleague has volunteered or stopped.
- "Can't be reached" means both a person who doesn't pick up and a caller who goes quiet. Either way the
  calls are shared out again.
- After "No answer", the call goes to a caller who hasn't tried. When 3 have tried, or nobody else
  can, it goes to the planner, who can send it round again.
- A caller who has calls and does nothing for 15 minutes is taken off calls. So is one whose account
  is disabled, or whom a planner takes off. They can volunteer again. Time counts while the server is down.
- The 15 minutes run from the later of the caller's own last action, and when their list last stopped
  being empty. Calls that join or leave it give no more time, and a list whose last call is replaced in
  the same change was never empty. A caller with an empty list is never taken off for being quiet.
- An action that comes after the 15 minutes doesn't keep a caller on. What they answer or report is
  still saved.
- An action is anything that they save on their check-in page: volunteering, answering, sending a note,
  opening a call, recording one, or taking back a report. Having the page open isn't one, nor is anything
  that's refused, nor anything that someone else does, nor a planner's own work on the board.
- A caller can still record what they learned after the call has moved on.
- Of several reports the newest counts, except that "needs help" stands until its reporter changes it,
  a planner records something newer, or the person answers.
- On their check-in page a planner reports as a colleague, so they can't settle a call for help there. What their
  "safe" on the board has settled stays settled, whatever they report there. It comes back if their report is taken back,
  or if they record "Needs help" on the board.
- A report can be taken back by whoever made it, or by a planner. That doesn't bring back the same
  reporter's earlier one.
- Those who need help are listed with the longest wait first, and asking again keeps their place. Those who
  have help on its way come last.
- A card for help shows the person's own latest note, and each reporter's latest that came with "Needs help".
  The other notes are in their timeline.
- "Help is on its way" is cleared by each new answer, or report of needing help, so that it's seen afresh.
- Someone who is added, pasted or moved to a covered branch is brought in, and someone who is moved out of one stays
  in. Nobody can be removed from the list during a roll call, even if they aren't in it.
- During a roll call, an address that has an account can't be changed or cleared, even if that's disabled, or
  is only an invitation. Nobody who is already on the list can be given a planner's address. Any other
  change of address is allowed, and the person's timeline names the planner who made it. All of that holds for
  those who aren't in the roll call too.
- An account belongs to the person on the list who has its email address, and an account's address never
  changes. Someone with no address can only be phoned.
- A new name keeps the account, if the address stays, since it may be a correction or a marriage.
- Someone whose account is disabled, or who hasn't accepted their invitation, shows as not joined and counts
  under "Would have to be phoned". They get the alarm, but not the mail that asks people to join.
- A branch that has staff can't be deleted, and no branch can be given another's name.
- In a branch's name, and in a search for it, any run of spaces counts as one, no-break ones too, and it's saved as one.
  Look-alikes that an earlier release saved keep their names and people, and their numbers can still be changed. A
  search finds both, and a paste that names them is refused until one is renamed or deleted.
- A phone number may have a no-break space wherever it may have a plain one.
- A planner can end a roll call while people are missing or need help, after being told how many.
  It's refused if, since they looked, who needs help has changed, or anyone has asked for help or been
  reported as needing it. That holds even if they were already on the list, or have since said they're safe.
  It's also refused if more are missing than the question said, and asking again gives the new number. The same number
  or fewer doesn't stop it, even if they're other people.
- Only the newest 1,000 lines of a person's timeline are shown, or used for their notes and tries.
- A planner's action on one person is refused if that person's timeline has a line that they haven't seen.
- Each covered branch's card on the open board has **Record for several**, which saves "Safe, can come in" or "Safe,
  can't come in" as the planner's report on each person who is ticked. Each gets a line in their timeline, with the
  note, and each report is taken back by itself. Nobody is mailed, and it's refused if nobody is ticked.
- Its form lists those who were at the branch when it opened, even if they then move away, and nobody who comes later.
  All start ticked, apart from those who need help or are in doubt, whom the planner has to tick by hand.
- The planner is told how many people were recorded. That includes those who have answered, whose own answer stands.
- A call for help that comes while the form is open unticks its person, and the form says so. If the save gets there
  before the form has heard, and they still need help or are in doubt, nothing is saved, and the form keeps what was
  filled in. No other news of a person stops it.
- Email is the only alarm that the app sends. Whoever doesn't see it is phoned.
- Someone who is brought in by a change to the list, or gets a new address while they're in the roll call, gets the
  alarm too. An alarm or a request for callers says if it's a drill. If it fails or is refused, it's tried again
  until the roll call ends, and is then dropped.
- A paste adds everyone or nobody. It refuses a column that it doesn't know, a heading that's there twice and
  a cell with no heading. It never changes an existing branch.
- A paste never guesses what a ditto mark means. It refuses a cell that runs over more than one line, and names the row
  where that starts. It also refuses a quoted cell that begins and ends with the separator, since that's how two ditto
  marks in one row are read (rule 18).
- A new branch's first row gives its number under "Needed to open". A later row may repeat that or leave it blank, and
  anything else refuses the paste, with the branch and both values named. Skipped rows count for this, but the branch is
  added only if someone is added there.
- A paste skips a row that has a listed person's name and address. Any other row is compared with each listed
  person and earlier row, even a skipped one, that has its name and phone number. If any has a different
  address, the paste is refused, and that person has to be added or edited by hand. Otherwise the row is
  skipped, as when either has no address.
- Someone who is removed from the list, or gets a new address, keeps their account, which then shows nothing.
- When adding, editing or pasting gives someone an address that they didn't have, any account at it is closed,
  even one that was once their own. Its sign-ins, password and mailed codes stop working, and they join by a
  new code. Only a planner's account is left alone. A refused change closes nothing, nor does a skipped row.
- A planner is one from when they're invited until they're demoted or disabled.
- A sign-in lasts a year.
- After 30 seconds with no network, the page says that it couldn't send an answer, and the person has to press
  again.
- Neither "safe" answer is saved if, when it was pressed, its page hadn't heard that the person's latest "I need help"
  was saved. The page says so, and pressing again works, though a page from before this rule has to be reloaded first.
  "I need help" is never refused as out of date, and nothing that others report stops an answer.
- Someone who has asked for help is told so while they change their answer.
- The bank has up to 3,000 staff, though nothing refuses more. Notes are unlimited, and none is ever deleted.
