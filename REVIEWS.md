# Reviews

## 2027-01-09, at 110fabb

**What I tried.** On the built server: some 5,800 random applications, acceptances, moves, withdrawals and strangers' moves, eight at a time and with 12 kills; a move repeated after a restart; a slow mail relay; odd titles and years; 30 studies with up to 480 offered dates each; and thousands of drawn plans against an exact search. In scenes: Move with a lost or late reply, offline, pressed twice, with its row shifting, from a far time zone, with 36 dates and on a phone; a page left open as a session begins; and the gaps that README.md and NOTES.md name. No booking was lost, doubled or put in a spoiling order, and no stranger moved one.

### Bugs

**1. A plan of four studies gives up on one, though all four can be done.**
- *Input.* Vic sets a rest of 240 minutes, and shortlists these in this order. Each date has one place.

  | Study | Minutes | Spoiled by | Days in March | Times on each day |
  |-|-|-|-|-|
  | Doors | 30 | Rooms | 2, 3, 4 | 12:00, 12:30, 13:00, 13:30 |
  | Hands | 120 | Maze | 2, 3, 4 | 13:00, 13:30, 14:00, 14:30 |
  | Maze | 60 | | 2, 4 | each hour from 11:00 to 18:00 |
  | Rooms | 120 | | 2, 3, 4 | 09:00 |
- *Right answer.* A date for each, such as Doors on the 2nd at 12:00, Hands on the 3rd at 13:00, and Rooms at 09:00 and Maze at 15:00 on the 4th. I booked those four, and none had a warning or was too close. SPEC.md asks for an order that keeps the studies open, and NOTES.md only lets the search give up "on a very crowded plan".
- *What it did.* The plan suggests Doors on the 2nd, Rooms on the 3rd and Hands on the 4th, and says that none of Maze's dates fits with Doors and Hands. It warns that its own date for Hands would leave no date for Maze, and suggests no other.
- *How often.* A study was left out on 2 of 1,000 drawn boards of three to eight studies that could all be done. In other runs it also happened once with five studies and no rest.

**2. A mail that has been replaced still goes out, after the one that replaced it.**
- *Input.* Vic offered January 11, 18 and 25, and is booked for the 11th. Rae moves Vic to the 18th, and the relay takes 8 seconds to answer that mail's `RCPT TO`. After 4 seconds, Rae moves Vic to the 25th, and the relay takes that mail at once.
- *Right answer.* The last mail that Vic gets says the 25th. The ticket and NOTES.md say that a newer answer replaces a mail that hasn't gone out yet, and none of the first mail's text had been sent.
- *What it did.* "It's now on 2027-01-25" arrived, and 4 seconds later, "It's now on 2027-01-18". With Unbook as the second step, "Your booking is canceled" was followed by "Your booking has moved", though Vic had no booking. The mails' Date headers are in the right order, and the screens are right.

### For the owner to decide
I saw each of these. The rules allow them, but they could hurt someone.
1. **Whoever applies from My plan can't be moved.** "Apply for this date" offers just one, so Move lists the rest as "Not offered", and the researcher is back to unbooking. This is the open question in NOTES.md, but it affects the app's main way to apply.
2. **A move can cost me a study, with no warning.** Vic offered March 2, 9 and 16 to Doors, is booked for the 2nd, and then applies for its spoiler's only date, the 10th. Nothing warns of that. Rae moves Vic to the 16th, and the spoiler is lost, which the mail doesn't say. Once booked, Vic can neither see nor take back the other offered dates.
3. **A move needs no notice.** Two minutes before a spoiler's session on the 2nd, Vic is moved there from the 16th. Five minutes later Vic can't withdraw, and is told "You've done “Rooms”, which spoils it", until its researcher marks it as missed.
4. **Mail can leave me with the wrong date or room.** After an outage of 80 hours, the mail about a move never went out, though the session was still days away. If Vic is moved from the 2nd to the 9th and that's canceled, all while mail is down, the only mail cancels the 9th, which Vic never heard of. A new room is never mailed.
5. **A disabled researcher's bookings come to count as done.** Vic isn't told that the researcher has gone. Once the session's time comes, it rules Vic out of the studies that it spoils, and not even an admin can mark it as missed.
6. **My plan can mislead about a booking.** One that's on a loop shows no date, even after a move. And if Maze spoils Rooms, Rooms spoils Doors, and Maze is booked for the 3rd, "Do them in this order" lists Doors on the 10th, Rooms with no date, and then Maze on the 3rd.
7. **"Save my dates" drops an offered date that's full just then,** without asking. If its place is freed, Vic can't be accepted for it without offering it again, and once booked can't be moved to it.
8. **The limits in README.md still hold.** Two dates with no warning each cost Vic a third study. A researcher learned which other study Vic had booked, by naming one spoiler at a time and opening Move. A plan of 30 studies with 480 offered dates each took 2 seconds on my board.
9. **"Two years ahead" is loose.** On 2027-01-09, a date on 2029-01-09 is refused, while weekly repeats are saved up to 2029-03-26.
