# Notes

A study that gives away the trick of another *spoils* it, and is its *spoiler*. The other is the *sensitive* one, and has to be done first.

*My times* are my weekly busy hours and my days away, which are *entries*, and my *rest* between sessions. I'm *busy* for a session if any part of it, at its study's present length, falls in an entry. Touching one doesn't count. Two sessions of different studies are *too close* if they don't overlap, but one starts less than my rest after the other ends. A date *suits* me unless I'm busy for it, or it's too close to a session that I'm booked for or have done.

## Open questions
None.

## Rules that always hold
**Who may do what**
- Anyone can join as a volunteer. Only an admin makes someone a researcher or an admin, and only an admin sees the list of accounts.
- Everyone who is signed in sees every study, its dates and how many places are left. Visitors see none of it.
- Only a researcher or an admin posts a study, and only the one who posted it edits it, gives it dates and answers its applicants. An admin can also close anyone's study.
- Only an admin undoes an admin's closing.
- Researchers see only the applicants to their own studies. So do admins.
- Nobody else sees or changes my shortlist, not even an admin.
- My times are mine alone. Nothing that anyone else sees or is refused depends on them, not even for an admin.
- Nobody applies or withdraws in my name, and nobody applies to their own study.

**Order**
- I'm never accepted for a study on or before the day of one that it spoils, or on or after the day of one that spoils it, whichever was arranged first.
- My plan never puts a study before one that it spoils. If a loop makes that impossible, it shows me the loop.
- I could be accepted for all the dates that my plan suggests, together. A study in its order only goes without a date if none that suits me would fit with those and my bookings, and leave me my rest.
- With up to six studies to book, of up to 24 open dates each, my plan has a date for every one if they can all be done at times that suit me.
- Bookings aside, my plan never gives me a date that I'm busy for, or that's too close to a booking or another of its dates.
- A session that has begun never leaves my record, whatever I do. I can't withdraw from it, it can't be canceled, and only its researcher says whether I came.
- A study is never deleted, and a session never moves to another time.

**Warnings**
- If another study has a date in my plan, and would have none once I was accepted for this date, I'm warned of that study before I apply.
- Where my plan has a date for each of up to six studies to book, one of their dates has the warning "This would leave no date for" just when taking it would leave no way to do them all.
- My warnings are mine alone. Nothing that anyone else sees or is refused depends on them or on my shortlist.
- With 30 studies in my plan, 24 dates offered to each, 50 entries and a rest, every screen opens within a second.

**Bookings**
- Every rule about being accepted for a date also holds for being moved to it, here and under Order.
- I never offer a date that I left unticked.
- I'm only accepted for a date that I offered, that hasn't begun and that isn't canceled.
- No session has more people than places.
- I'm never accepted for two sessions at the same time, and I take part in a study at most once.
- I'm never booked for longer, or for less pay, than I agreed to when I applied.
- A move happens whole or not at all. It never leaves me with two places in a study, or none.
- A move never changes my pay.
- Only the study's researcher moves my booking, and not even an admin can do it for them.
- I never get a mail about a study after a newer one about it.
- Changing my times never changes an application or a booking, or which dates a researcher can accept.

## Other rules
- Spoiling isn't passed on. If A spoils B and B spoils C, then A doesn't spoil C unless C names it.
- While the box for a study's spoilers holds anything but spaces, "Post study" and Save save nothing, keep all that was entered, and say beside it "Pick a study from the list, or clear this box." Even a study's whole name has to be picked.
- A researcher may name a spoiler after people are booked. The edit is saved and no booking is canceled, and the volunteer and the researchers are shown that it clashes.
- A study can't be made longer while anyone is waiting for it, or is booked for, came to or missed a session that wouldn't yet have ended at the new length. A missed one counts even if they've applied again since. The refusal says why, and none of that edit is saved. It can always be shortened.
- A researcher learns which of an applicant's offered dates can't be booked, and whether a booking has come to clash, but is never told the other study or its date. They may be able to work it out, and I'm told so wherever I can apply.
- "Now clashes with another study" stays on someone who came, or appears later, for as long as spoiling puts that session in the wrong order with another that they're booked for or have done. An overlap alone doesn't mark someone who came.
- A session that has begun counts as done until its researcher marks it as missed, and then it spoils nobody. If they correct that to "came", it counts again, even if it then clashes with a booking that was made meanwhile.
- Anyone, even a researcher, may volunteer for any study but their own.
- A volunteer has one application to a study at a time. They offer any number of its dates, and the researcher picks one.
- I'm owed the pay that was shown when I applied. While I'm waiting, saving my dates keeps my place among the applicants, and gives me the higher of my pay and the one now shown. I see my pay on the study's page, and its researcher sees it where they accept me.
- Apply, "Save my dates" and Withdraw are refused if my application has changed since the page showed it, and so are Move and Unbook. A move is a change, even if I've since been moved back.
- A date that's full, or that clashes with one of my bookings, can't be offered. One that would only cost me a study in my plan, or the dates that I've offered to it, can, after a warning.
- A date that's full or clashes has no box and isn't sent. While the page is open, a box that goes comes back as I left it, by hand or by "Tick all that suit me", even if the study was closed meanwhile. A box that I haven't set shows whether I've offered its date, and so does each one that's there when I apply or save my dates, from any tab.
- "This would leave no date for" names, once each, the other studies that have a suggested or offered date in my plan and would have none in the plan that I'd see once accepted. It also names any unbooked study in my plan whose every open date clashes with this one or is too close to it, or that has no open date and is spoiled by this study. Only its dates that suit me count. A date that doesn't suit me still gets its own warnings.
- "This would rule out every date that you offered for" names each other study where my application is waiting and could be accepted for some offered date now, but for none once I was accepted for this one. My times play no part in that. A study that the first warning names isn't named in this one, even where the two come from different dates of one study.
- A warning shows beside the date on the study's page, in the question before I apply there, and in My plan for the suggested date and those that I've offered. There it says "A date that you offered" if one of those would do the harm, and otherwise "That date".
- I can apply again after withdrawing, being declined or canceled, or missing a session. That starts afresh, and replaces the earlier application. But every missed session stays, with its date and pay, in My sessions and among the study's participants.
- Its researcher can correct a missed session to "came" after I've applied again. That cancels my later application, if it's waiting or booked for a session that hasn't begun, and I'm mailed. The later one stays in both lists. The correction is refused while another of my sessions of that study has begun and isn't marked as missed.
- A study's researcher sees an applicant's name, email address and note, even after they withdraw.
- A plan has my shortlist, my waiting applications and my bookings. It suggests the earliest dates that fit, and keeps to those that I've offered to each study, unless another date for that one would fit in more studies. If none that I've offered to a study fits, it suggests another that does.
- The plan moves a study to a later date if that makes room for another. Its search for room can only give up if over six unbooked studies have dates that suit me.
- My plan and its chart use only dates that suit me, as if the others weren't there, even ones that I've offered. If I'm busy for all of a study's open dates, it keeps its place in the order and says so, unless they're all offers that really clash, when it names the bookings that they clash with. Otherwise "None of its dates fits with" names the studies that clash with, or are too close to, a date that I'm not busy for.
- The studies on a loop get no place in the order, and no suggested date, until I drop one. That holds even if the rest of the loop is booked, and a date would fit between those bookings.
- A shortlist holds 30 studies.
- A closed study leaves the board and takes no new applications. Those that are waiting can still be accepted, and it still spoils others.
- A date can be up to two years ahead, and repeat weekly up to 12 times. A study can't have two sessions that start together. A date shows its year unless that's this year.
- A volunteer is mailed when they're accepted, moved, declined or canceled. A mail that hasn't gone out yet is dropped if they withdraw, apply again or get a newer answer. One that the relay has already started on may still go out, and a newer one to them about that study waits for it. A slow mail holds up no screen and no other mail. Nobody is mailed about an edit to a study, such as a new room.
- If an admin closes someone else's study, even one that was closed already, its researcher sees "Closed by an admin". Any admin can reopen it, from Closed studies, which People links to. An admin who closes their own study does so as its researcher.
- Disabling someone, or making them a volunteer, closes their open studies in the same way, and they can no longer see or answer their applicants. Bookings and waiting applications stay. Their studies that were already closed count as closed by them, as do all that were closed before the board recorded who did it.
- A study that an admin closed can't be reopened unless its researcher is an enabled researcher or admin. Enabling them doesn't reopen it.
- Accepting or moving a disabled volunteer is refused, and says why. They can still be declined or unbooked.
- The board adds up what people have earned, but doesn't pay them.
- On every screen, from 360 to 1,920 pixels wide, long text that someone has typed never hides other text, is hidden by it or widens the page. A study's page shows all of it. The top bar, the board's cards and the plan's chart may end it with an ellipsis.

**Moving a booking**
- In Participants, a booking that hasn't begun has Move, beside Unbook. It stays the same booking, with its pay and note. It can be moved again, or back, and on a closed study too.
- I can't be moved to a date that I didn't offer, even one that was added after I applied.
- Move lists the study's other dates that haven't begun and aren't canceled, earliest first. One that can't be picked says "Full", or else "Not offered", or else "Clashes with another study". If none can be picked, it says "There's no other date to move them to."
- A move that can't be made is refused, says why, changes nothing and mails nobody. My times never stop one.
- "Your booking has moved" gives the study, the old and the new date and time, and the place. The old date is the one just before that move, even if the mail about it never went out.

**My times**
- Anyone can see and change their own, from My plan. They start with no entries and no rest.
- Weekly hours are a weekday, from one time until a later one that day, or until midnight, which is entered as 00:00. Days away are a first and a last day, both included. A rest is 0 to 240 minutes. Times are whole minutes. Anything else is refused, and says why.
- I add and remove entries one at a time, up to 50 in all. They may overlap or repeat, and days away that have passed count until I remove them.
- Entries go by what the lab's clock shows at each moment of a session, even if the clocks change during it. A rest is time that really passes.
- A date that doesn't suit me says "You're busy then.", or else names a session that it's too close to. I can still offer it, after a question that gives that reason. Where I tick dates, a real clash shows instead, and still bars it.
- "Tick all that suit me" leaves just those dates ticked that can be offered, suit me and have no warning, so one that has no box just then comes back unticked. It sends nothing.
- Each offered date or booking that's still to come and doesn't suit me shows its reason on its study's page, in My plan and in My sessions, even if it's also full or is on a loop. In My plan, such an offer gives its date, with a link to change my dates.
- An offered date that really clashes shows only that, wherever it's listed, and My plan doesn't say that it doesn't suit me. A booking that clashes shows both.
