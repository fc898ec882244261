# Reviews
What has been fixed is taken out, and the bugs that are left keep their numbers.

## 2027-01-08, at a587c5c
I read the spec, the notes, the server and the page. Scenes in a scratch copy tried "Record for several" with
reloads, late saves and a branch of 1,000, taking reports back, ending, an offline board, and answers over a bad
network. On the built server I tried odd pastes, a stranger's and an employee's requests, 160 roll calls of 3,000
people, a mail relay that refuses up to 300 addresses, and a kill while alarms were going out. Everyone whose address
worked got the alarm, and the history of those 160 loaded in a second. I found no way to break the sharing of calls,
to override someone's own answer with a report, or to read a colleague's data.

### Bugs, worst first
Each was seen in the program as committed. The names are those of `Bank` in src/branch_call.tests.

**3. Taking back a planner's "safe" loses a standing call for help's note, and its place in the list.**
- Input: Fay and Bo have both been given Ann. Fay reports that she needs help, with the note "Trapped at 12 Jackson
  St". Two minutes later Cy asks for help, and two minutes after that Bo reports that Ann needs help, with no note.
  The planner records Ann as safe by mistake, alone or in "Record for several", and takes that report back.
- Right: both reports stand again, so Ann's card is as it was, ahead of Cy's and with Fay's note. NOTES.md says that
  the longest wait comes first, and that a card shows each reporter's latest note that came with "Needs help".
- Seen: Ann is behind Cy, and her card has no note. If Bo then takes his report back, it reads "Reported by fay
  4 minutes ago · first raised now", still with no note. The note is only in her timeline.

**4. A reporter's note vanishes from a card for help if another reporter has the same name.**
- Input: two callers are both named Wei Chen, and both have been given Cy. One reports "Needs help" with "Trapped at
  12 Jackson St". The other reports "Needs help" with "Sounded scared", and then takes that back.
- Right: the card has both notes, and then just the first, by the same rule as in 3.
- Seen: it has only "Sounded scared", and then no note at all, though the first report stands.

### For the owner to decide
README.md or NOTES.md allows each of these. I tried them, and each could hurt someone.
- **A note is never a call for help.** Bo answers that he's safe, and then sends the note "Wall just came down, I'm
  trapped". The board's overview doesn't show it, and the roll call ended over it at the first press. A new note
  from someone who has help on its way shows, but leaves them marked as handled.
- **Taking back a record for several isn't an undo.** A planner records that Ann needs help, later ticks her by
  mistake, and takes that back. She's then missing, and isn't on the list for help.
- **A record for several overrides newer news that the planner hasn't seen.** Fay reports that Ann can't come in
  while the save is on its way, and Ann then counts as able to come in.
- **A paste skips a namesake who has the same number, even at another branch.** Of Wei Chen at Petone and Wei Chen at
  Karori, who both gave the bank's 0800 number, the second is counted as "already listed" unless both have addresses.
- **A name such as `Ann "Annie" Lee` refuses a whole paste,** unless it's quoted as in a CSV file.
- **Someone who is in doubt still has calls to make, and can be why a branch opens.** The branch's card warns of it,
  but the totals say "Needs help 0" and "1 of 2 branches can open".
- **1,000 lines in a timeline hide the notes before them.** After a caller's script recorded "No answer" that often,
  the person's card for help had lost their own note of where they were.
- **An expired invitation keeps a listed person from joining.** The alarm tells them to create an account, which is
  refused until a planner invites them again or withdraws it.
- **What planners are trusted with is as README.md says.** Between roll calls, one moved Ann to a mailbox of their
  own, and then gave her "Own answer" with no trace in her timeline. Ann's own call for help was refused. A planner's
  account, or the account under a row that's renamed, passes to whoever is then listed there.

## 2027-01-08, at b999d0c
The code is as it was for the review above, so I looked elsewhere, and its bugs still stand. I drove the built
server from Chromium, at a phone's size and a desktop's, with a mail relay of my own, and ran scenes in a scratch copy.
These all held:
- Double presses, a caller's page through an outage, a drill's unsent note in the next roll call, and a clock set back.
- Ending over a call for help that comes while the planner's own save is delayed or lost.
- 29 odd addresses, control characters in the alarm, joining again when disabled, a new ADMIN_EMAIL, and two planners
  demoting each other at once.
- An upgrade from c65dc83 in the middle of a drill, a kill, a second server on the same data, and a data file cut short.
- A board of 3,000 in a slowed browser, which was about a second behind as 500 answers came in.

### Bugs, worst first
Each was seen on the built server, and on its page in Chromium.

**4. The link for a number such as `0064 (0)21 555 0002` dials a digit too many.**
- Input: list someone with that number, start a roll call, and press "Call" beside them.
- Right: `tel:0064215550002`. The zero in brackets isn't dialed after a country's code, and the link for
  `+64 (0)21 …` leaves it out.
- Seen: `tel:00640215550002`. The number is shown as it was typed, so it can still be dialed by hand.

### For the owner to decide
The documents allow each of these, or don't say. I tried them, and each could hurt someone.
- **One employee can collect every phone number, and mark the whole bank safe.** A volunteer's script recorded each
  call as it came, and had done all 2,999 colleagues in 20 seconds. Disabling the account left those reports
  counting, and a planner can only take them back one at a time.
- **The board doesn't say that the alarm isn't going out.** With the relay down for the first 20 minutes of a roll
  call, it showed no warning. Once the relay was back, the alarms waited another seven minutes.
- **Only 600 people can join in an hour from one network address,** such as the bank's own. The rest are told to try
  later. That's the server library's default, and the alarm asks everyone who hasn't joined to do so at once.
- **A caller who asks for help loses "Earlier calls",** so they can't record what they last heard, or take back a
  wrong "safe". They can only send a note.
- **A paste doesn't know `021 555 0009` and `+64 21 555 0009` for one number.** Someone with no address is then listed
  twice, and so could count twice toward opening.
