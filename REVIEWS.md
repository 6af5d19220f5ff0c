# Reviews

## 2027-01-09, at 110fabb

**What I tried.** On the built server: some 5,800 random applications, acceptances, moves, withdrawals and strangers' moves, eight at a time and with 12 kills; a move repeated after a restart; a slow mail relay; odd titles and years; 30 studies with up to 480 offered dates each; and thousands of drawn plans against an exact search. In scenes: Move with a lost or late reply, offline, pressed twice, with its row shifting, from a far time zone, with 36 dates and on a phone; a page left open as a session begins; and the gaps that README.md and NOTES.md name. No booking was lost, doubled or put in a spoiling order, and no stranger moved one.

### Bugs

**1. A plan of four studies gives up on one, though all four can be done.**
- *Input.* Vic sets a rest of 240 minutes, and shortlists these in this order. Each date has one place.

  | Study | Minutes | Spoiled by | Days in March | Times on each day |
  |-|-|-|-|-|
  | Doors | 30 | Rooms | 2, 3, 4 | 12:00, 12:30, 13:00, 13:30 |
  | Hands | 120 | Maze | 2, 3, 4 | 13:00, 13:30, 14:00, 14:30 |
  | Maze | 60 | | 2, 4 | each hour from 11:00 to 18:00 |
  | Rooms | 120 | | 2, 3, 4 | 09:00 |
- *Right answer.* A date for each, such as Doors on the 2nd at 12:00, Hands on the 3rd at 13:00, and Rooms at 09:00 and Maze at 15:00 on the 4th. I booked those four, and none had a warning or was too close. SPEC.md asks for an order that keeps the studies open, and NOTES.md only lets the search give up "on a very crowded plan".
- *What it did.* The plan suggests Doors on the 2nd, Rooms on the 3rd and Hands on the 4th, and says that none of Maze's dates fits with Doors and Hands. It warns that its own date for Hands would leave no date for Maze, and suggests no other.
- *How often.* A study was left out on 2 of 1,000 drawn boards of three to eight studies that could all be done. In other runs it also happened once with five studies and no rest.

**2. A mail that has been replaced still goes out, after the one that replaced it.**
- *Input.* Vic offered January 11, 18 and 25, and is booked for the 11th. Rae moves Vic to the 18th, and the relay takes 8 seconds to answer that mail's `RCPT TO`. After 4 seconds, Rae moves Vic to the 25th, and the relay takes that mail at once.
- *Right answer.* The last mail that Vic gets says the 25th. The ticket and NOTES.md say that a newer answer replaces a mail that hasn't gone out yet, and none of the first mail's text had been sent.
- *What it did.* "It's now on 2027-01-25" arrived, and 4 seconds later, "It's now on 2027-01-18". With Unbook as the second step, "Your booking is canceled" was followed by "Your booking has moved", though Vic had no booking. The mails' Date headers are in the right order, and the screens are right.

### For the owner to decide
I saw each of these. The rules allow them, but they could hurt someone.
1. **Whoever applies from My plan can't be moved.** "Apply for this date" offers just one, so Move lists the rest as "Not offered", and the researcher is back to unbooking. This is the open question in NOTES.md, but it affects the app's main way to apply.
2. **A move can cost me a study, with no warning.** Vic offered March 2, 9 and 16 to Doors, is booked for the 2nd, and then applies for its spoiler's only date, the 10th. Nothing warns of that. Rae moves Vic to the 16th, and the spoiler is lost, which the mail doesn't say. Once booked, Vic can neither see nor take back the other offered dates.
3. **A move needs no notice.** Two minutes before a spoiler's session on the 2nd, Vic is moved there from the 16th. Five minutes later Vic can't withdraw, and is told "You've done “Rooms”, which spoils it", until its researcher marks it as missed.
4. **Mail can leave me with the wrong date or room.** After an outage of 80 hours, the mail about a move never went out, though the session was still days away. If Vic is moved from the 2nd to the 9th and that's canceled, all while mail is down, the only mail cancels the 9th, which Vic never heard of. A new room is never mailed.
5. **A disabled researcher's bookings come to count as done.** Vic isn't told that the researcher has gone. Once the session's time comes, it rules Vic out of the studies that it spoils, and not even an admin can mark it as missed.
6. **My plan can mislead about a booking.** One that's on a loop shows no date, even after a move. And if Maze spoils Rooms, Rooms spoils Doors, and Maze is booked for the 3rd, "Do them in this order" lists Doors on the 10th, Rooms with no date, and then Maze on the 3rd.
7. **"Save my dates" drops an offered date that's full just then,** without asking. If its place is freed, Vic can't be accepted for it without offering it again, and once booked can't be moved to it.
8. **The limits in README.md still hold.** Two dates with no warning each cost Vic a third study. A researcher learned which other study Vic had booked, by naming one spoiler at a time and opening Move. A plan of 30 studies with 480 offered dates each took 2 seconds on my board.
9. **"Two years ahead" is loose.** On 2027-01-09, a date on 2029-01-09 is refused, while weekly repeats are saved up to 2029-03-26.

## 2027-01-09, a second look, at e246bb5

**What I tried.** I looked where the review above didn't. The code hasn't changed since, so its bugs and questions still stand.
- *In Chromium, on the built server:* the study form and the dates form through reloads, Back and other people's changes; questions left open during a change; odd amounts of pay; long names, titles and links, at widths from 360 to 1,920 pixels; and plans of 30 studies with up to 435 loops, which opened in half a second or less.
- *Accounts:* invitations that are bypassed or outlive their sender, one address spelled two ways, two admins removing each other at once, posting while being disabled, and a restart with the first admin disabled.
- *Data and mail:* an upgrade from the first saved layout with mail still unsent, a downgrade, a journal cut short, two servers on one folder, and a relay that refuses, defers or hangs on some addresses.
- *Load:* over 50 drawn, crowded plans of 30 studies with 24 dates each, none of which took over 0.4 seconds, and eight large plans left open while someone else worked. Also some 20,000 random steps that mix bookings with edits, cancellations, closings, attendance and sessions beginning. None panicked, and the volunteers' lists agreed with the researchers'.

I found no fault in the server. The three bugs are all in the page.

### Bugs

**1. A date that I've unticked ticks itself again, and I can then be booked for it.**
- *Input.* Doors has January 11, 18 and 25, with one place each. Vic is waiting, and offered all three. On Doors's page, Vic unticks the 18th. Before Vic saves, Rae accepts Wen for the 18th, and then raises its places to 2. Vic presses "Save my dates".
- *Right answer.* Vic offers the 11th and the 25th, since those are the dates that Vic left ticked. NOTES.md says "I'm only accepted for a date that I offered".
- *What it did.* The 18th's box went when it filled, and came back ticked, with no notice. All three dates were saved, and Rae booked Vic for the 18th.
- *Other ways in.* It also happens on a first application, after "Tick all that suit me", and when the place is freed by a withdrawal. A date that Vic ticked by hand comes back unticked. In each case the date has to fill and be freed while the page is open.

**2. A long link in a study's description hides other text on its page.**
- *Input.* The description is "You will walk through a series of virtual rooms and judge how wide each door is. It takes about an hour with breaks. Please fill in the consent form first: `https://docs.example.com/forms/d/e/1FAIpQLSdK3m9xQw7ZrT2vB8nYcH5uJ0aPeL6sG4iWoE1tXyRbNq7MfA/viewform?usp=sf_link`". "Who can take part" is "Adults with normal or corrected vision, who have not used a headset in the past week. Do not take part if you have epilepsy or migraines, or are pregnant." The study has six dates. Vic opens its page in a window 1,024 pixels wide.
- *Right answer.* Vic can read all of it before applying.
- *What it did.* The text runs 136 pixels under the Dates card, and no scrolling brings it out. The words "Do not take" are hidden, so it reads "…in the past week. part if you have epilepsy or migraines, or are pregnant." Part of the link is hidden too, even at 1,280 pixels. On a phone that's 390 pixels wide, the page becomes 722 wide.

**3. On a tablet, the top bar runs over itself.** This only looks wrong, and the links still work.
- *Input.* An admin called Alexandra Richardson opens Studies in a window 820 pixels wide.
- *Right answer.* Each part of the bar can be read, and Sign out is in view.
- *What it did.* "People" is printed over her avatar, the app's name is cut off, and Sign out is off the right edge. At 800 pixels, a volunteer with a name of 36 characters gets the same with "My sessions".

### For the owner to decide
I saw each of these. The rules allow them, but they could hurt someone.
1. **One click on "Came" cancels a later booking, with no question and no way back.** Vic missed a session, applied again and is booked for the 18th. Rae presses "Came" on the old line by mistake, and then "Missed it". The booking stays canceled, and Vic is mailed so. Unbook asks first.
2. **A spoiler that's typed but not picked is dropped without a word.** Rae types "Rooms" under "Studies that would spoil this one", and clicks "Post study" or Save. The study is saved with no spoiler, and the screen that follows doesn't list spoilers.
3. **A spoiler that's named late is easy to miss.** Vic is booked for Rooms on the 11th and Doors on the 18th, and Rae then names Rooms as a spoiler of Doors. The screen that follows says nothing of a clash, no count in the bar changes, and nobody is mailed. Unless someone looks at the booking, Vic goes to both.
4. **Two kinds of people who know the trick can still be accepted.** One is the researcher who runs the spoiler. The other is a volunteer with a second account, for which vic+2@example.com is enough.
5. **Closing a study for a while takes away its warnings.** Vic has shortlisted Doors, and Rae closes it, though it has dates to come. The page of its spoiler then says "Any order will do", and doesn't warn of a date that rules Vic out should Doors reopen.
6. **I can't take back one offered date once the study is closed.** My plan says "You're busy then. Change your dates", but that link leads to a page with no form. Rae can still book me for that day, unless I withdraw altogether.
7. **Canceling a date tells nobody who is waiting for it.** The question says only "Nobody is booked for it." Those who offered just that date get no mail and can't be accepted, even if the same date is added again.
8. **An admin has no button to close a study that its researcher has already closed,** though NOTES.md allows for that. So the admin can't stop it from being reopened.
