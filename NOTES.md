# Notes

## Open questions
- **Should a new name close the account, if the address stays?** It doesn't, since it may be a correction or a
  marriage. So a planner who types a new employee over a leaver's row hands her the leaver's account. The
  alternative is to ask, when a name changes, whether it's the same person.

## Rules that always hold
Who may see and do what:
- A **planner** keeps the branches and the staff list, starts and ends roll calls, sees everything,
  and can record a call to anyone. There can be several, who share one list of calls.
- An **employee** answers for themselves, and records calls to the people whom they've been given in
  this roll call. They see a colleague's phone numbers only while that colleague is theirs to phone.
  They may be told that a colleague has answered, but never what.
- **Anyone else** sees nothing. Only an address on the staff list can join, unless a planner invites
  it as another planner.
- Planners apart, nobody's password or sign-in passes to another person on the list.

The roll call:
1. Every unaccounted person is assigned to exactly one available caller, or to the planner. Nobody
   else is assigned to anyone.
2. Nobody who needs help is given calls to make, or is on a caller's list.
3. Nobody who needs help counts toward opening a branch.
4. A secondhand report never overrides a person's own answer, and a planner's word is secondhand too.
5. Only you can give or change your own answer.
6. One colleague's "safe" never hides another's "needs help".
7. Everyone on the staff list is in the open roll call, and nobody drops out of it.
8. Only one roll call is open at a time, and what was meant for one never lands in another.
9. A roll call that has ended never changes, and nor does a line in anyone's timeline.
10. No caller holds calls through more than 15 unbroken minutes of their own silence, however their
    list changes.
11. Nobody is taken off as quiet within 15 minutes of their own last action.
12. Whoever has joined can answer for themselves until the roll call ends, unless their account is disabled.
13. A roll call never ends over a call for help that the planner hasn't seen.

## Other rules
- A person is unaccounted for, or "missing", until they answer or someone reports on them.
- Each answer says whether the person can come to work, and only those who are safe and can come count
  toward opening a branch. A colleague's word for that counts, and the board says how many are secondhand.
- If someone says that they're safe, and a colleague then hears that they need help, their own answer
  stands, so they still count and keep their calls. They're **in doubt**, and the board asks the planner to
  check on them.
- Each branch, in past roll calls too, says how many of those who can come in are in doubt. If it would be
  short without them, it warns the planner to check before opening, even if it's short with them too.
- A planner can't mark someone safe who asked for help themselves. The planner can note that help is on
  its way, and the person stays on the list.
- An available caller has said themselves that they're safe and can make calls, and hasn't been taken
  off calls since.
- A caller has at most 5 calls at a time. The rest wait with the planner until someone has room.
- A call goes to whoever has the fewest, and among those to someone from the same branch. It moves to
  even out the lists, but not once its caller has opened it. So a caller may guess, from their list changing,
  that a colleague has volunteered or stopped.
- "Can't be reached" means both a person who doesn't pick up and a caller who goes quiet. Either way the
  calls are shared out again.
- After "No answer", the call goes to a caller who hasn't tried. When 3 have tried, or nobody else
  can, it goes to the planner, who can send it round again.
- A caller who has calls and does nothing for 15 minutes is taken off calls. So is one whose account
  is disabled, or whom a planner takes off. They can volunteer again. Time counts while the server is down.
- The 15 minutes run from the later of the caller's own last action, and when their list last stopped
  being empty. Calls that join or leave it give no more time, and a list whose last call is replaced in
  the same change was never empty. A caller with an empty list is never taken off for being quiet.
- An action that comes after the 15 minutes doesn't keep a caller on. What they answer or report is
  still saved.
- An action is anything that they save on their check-in page: volunteering, answering, sending a note,
  opening a call, recording one, or taking back a report. Having the page open isn't one, nor is anything
  that's refused, nor anything that someone else does, nor a planner's own work on the board.
- A caller can still record what they learned after the call has moved on.
- Of several reports the newest counts, except that "needs help" stands until its reporter changes it,
  a planner records something newer, or the person answers.
- A report can be taken back by whoever made it, or by a planner. That doesn't bring back the same
  reporter's earlier one.
- Those who need help are listed with the longest wait first, and asking again keeps their place. Those who
  have help on its way come last.
- A card for help shows the person's own latest note, and each reporter's latest that came with "Needs help".
  The other notes are in their timeline.
- "Help is on its way" is cleared by each new answer, or report of needing help, so that it's seen afresh.
- Someone who is added during a roll call joins it. Nobody can be removed from the list during one.
- During a roll call, an address that has an account can't be changed or cleared, even if that's disabled, or
  is only an invitation. Nobody who is already in the roll call can be given a planner's address. Any other
  change of address is allowed, and the person's timeline names the planner who made it.
- An account belongs to the person on the list who has its email address, and an account's address never
  changes. Someone with no address can only be phoned.
- Someone whose account is disabled, or who hasn't accepted their invitation, shows as not joined and counts
  under "Would have to be phoned". They get the alarm, but not the mail that asks people to join.
- A branch that has staff can't be deleted, and no two branches share a name.
- A planner can end a roll call while people are missing or need help, after being told how many.
  It's refused if, since they looked, who needs help has changed, or anyone has asked for help or been
  reported as needing it. That holds even if they were already on the list, or have since said they're safe.
- Only the newest 1,000 lines of a person's timeline are shown, or used for their notes and tries.
- A planner's action on a person is refused if that person's timeline has a line that they haven't seen.
- Email is the only alarm that the app sends. Whoever doesn't see it is phoned.
- Someone who is added, or gets a new address, during a roll call is emailed too. Mail that fails or is
  refused is tried again until the roll call ends, and is then dropped.
- A paste adds everyone or nobody. It refuses a column that it doesn't know, a heading that's there twice and
  a cell with no heading. It never changes an existing branch.
- A paste skips a row that has a listed person's name and address. Any other row is compared with each listed
  person and earlier row, even a skipped one, that has its name and phone number. If any has a different
  address, the paste is refused, and that person has to be added or edited by hand. Otherwise the row is
  skipped, as when either has no address.
- Someone who is removed from the list, or gets a new address, keeps their account, which then shows nothing.
- When adding, editing or pasting gives someone an address that they didn't have, any account at it is closed,
  even one that was once their own. Its sign-ins, password and mailed codes stop working, and they join by a
  new code. Only a planner's account is left alone. A refused change closes nothing, nor does a skipped row.
- A planner is one from when they're invited until they're demoted or disabled.
- A sign-in lasts a year.
- After 30 seconds with no network, the page says that it couldn't send an answer, and the person has to press
  again. So an old "safe" can't arrive long after newer news.
- The bank has up to 3,000 staff, though nothing refuses more. Notes are unlimited, and none is ever deleted.
