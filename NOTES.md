# Notes

## Open questions
None.

## Words
README.md says what *spoil*, *clash* and *done* mean.
- A study that spoils another is its *spoiler*, and the other is the *sensitive* one.
- To *move* a booking is to give it another date of the same study.
- *My times* are my weekly busy hours and my days away, which are *entries*, and my *rest* between sessions.
- I'm *busy* for a session if any part of it, at its study's present length, falls in an entry. Touching one doesn't count.
- Two sessions of different studies are *too close* if they don't overlap, but one starts less than my rest after the other ends. That is no clash.
- A date *suits* me unless I'm busy for it, or it's too close to a session that I'm booked for or have done.

## Rules that always hold
**Who may do what**
- Anyone can join as a volunteer. Only an admin makes someone a researcher or an admin, and only an admin sees the list of accounts.
- Everyone who is signed in sees every study, its dates and how many places are left. Visitors see none of it.
- Only a researcher or an admin posts a study. Only the one who posted it edits it, gives it dates, sees and answers its applicants, and moves their bookings.
- An admin can close anyone's study, and only an admin undoes that.
- My shortlist, my times and my warnings are mine alone. Nobody else sees or changes them, not even an admin, and nothing that anyone else sees or is refused depends on them.
- Anyone, even a researcher, may volunteer for any study but their own. Nobody applies or withdraws in my name.

**Bookings**
- I'm never accepted for or moved to a date that clashes with a session that I'm booked for or have done, whichever was arranged first.
- I'm only accepted for or moved to a date that I offered, that hasn't begun and that isn't canceled. I never offer a date that I left unticked.
- No session has more people than places, and I take part in a study at most once.
- I'm never booked for longer, or for less pay, than I agreed to when I applied.
- A move happens whole or not at all. It never changes my pay, or leaves me with two places in a study, or none.
- Changing my times never changes an application or a booking.
- A session that has begun never leaves my record, whatever I do. I can't withdraw from it, it can't be canceled, and only its researcher says whether I came.
- A study is never deleted, and a session's day and time never change.
- I never get a mail about a study after a newer one about it.

**My plan and its warnings**
- My plan never puts a study before one that it spoils. If a loop makes that impossible, it shows me the loop.
- I could be accepted for all the dates that my plan suggests, together. Bookings aside, each of its dates suits me, and none is too close to another.
- A study in its order only goes without a date if none that suits me would fit with those dates and my bookings, and leave me my rest.
- With up to six studies to book, of up to 24 open dates each, my plan has a date for every one if they can all be done at times that suit me. One of their dates then has the warning "This would leave no date for" just when taking it would leave no way to do them all.
- If another study has a date in my plan, and would have none once I was accepted for this date, I'm warned of that study before I apply.
- With 30 studies in my plan, 24 dates offered to each, 50 entries and a rest, every screen opens within a second.

## Other rules
**Studies and their dates**
- Spoiling isn't passed on. If A spoils B and B spoils C, then A doesn't spoil C unless C names it.
- While the box for a study's spoilers holds anything but spaces, "Post study" and Save save nothing, keep all that was entered, and say beside it "Pick a study from the list, or clear this box." Even a study's whole name has to be picked.
- If naming a spoiler makes two bookings clash, neither is canceled, and the volunteer and the researchers are shown that they clash.
- A study can always be shortened. README.md says when it can't be made longer. The refusal says why, and none of that edit is saved.
- A date can be up to two years ahead, and repeat weekly up to 12 times. A study can't have two sessions that start together. A date shows its year unless that's this year.

**Applying and being answered**
- I offer any number of a study's dates, and its researcher picks one.
- A date that's full or clashes has no box, and can't be offered. One that has a warning or doesn't suit me can, after a question that says why.
- While the page is open, a box that goes comes back as I left it, even if the study was closed meanwhile. A box that I haven't set shows whether I've offered its date, and so does each one that's there when I apply or save my dates, from any tab.
- "Tick all that suit me" leaves just those dates ticked that have a box, suit me and have no warning, so one that has no box just then comes back unticked. It sends nothing.
- While I'm waiting, saving my dates keeps my place among the applicants, and gives me the higher of my pay and the one now shown. I see my pay on the study's page, and its researcher sees it where they accept me.
- Apply, "Save my dates", Withdraw, Move and Unbook are refused if my application has changed since the page showed it. A move is a change, even if I've since been moved back.
- A study's researcher sees my name, email address and note, even after I withdraw. They learn which of my offered dates can't be booked, and whether my booking has come to clash, but are never told the other study or its date. Wherever I can apply, I'm told that they may work it out.
- I can apply again after withdrawing, being declined or canceled, or missing a session. That starts afresh, and replaces the earlier application. But every missed session stays, with its date and pay, in My sessions and among the study's participants.

**Moving a booking**
- In Participants, a booking that hasn't begun has Move, beside Unbook. It stays the same booking, with its note. It can be moved again, or back, and on a closed study too.
- Move lists the study's other dates that haven't begun and aren't canceled, earliest first. One that can't be picked says "Full", or else "Not offered", or else "Clashes with another study". If none can be picked, it says "There's no other date to move them to."
- A move that's refused says why, and mails nobody.

**Who came**
- If a missed session is corrected to "came", it counts again, even if it then clashes with a booking that was made meanwhile.
- That correction cancels my later application to the study, if it's waiting or booked for a session that hasn't begun, and I'm mailed. The later one stays in both lists. The correction is refused while another of my sessions of that study is done.
- "Now clashes with another study" stays on someone who came, or appears later, for as long as spoiling puts that session in the wrong order with another that they're booked for or have done. An overlap alone doesn't mark someone who came.
- The board adds up what people have earned, but doesn't pay them.

**My plan**
- A shortlist holds 30 studies.
- My plan suggests the earliest dates that fit, and gives a study a later one if that makes room for another. It keeps to the dates that I've offered to a study, unless none of them fits, or another would fit in more studies.
- My plan and its chart use only dates that suit me, as if the others weren't there, even ones that I've offered.
- A study with no date keeps its place in the order, and says why, going by its open dates. A closed study only has those that I've offered.
  - If it has none, it says so.
  - If I'm not busy for some, "None of its dates fits with" names the studies that clash with those, or are too close to them.
  - If I'm busy for them all, it says so, unless they're all offers that clash. It then names the bookings that they clash with.
- The studies on a loop get no place in the order, and no suggested date, until I drop one. That holds even if the rest of the loop is booked, and a date would fit between those bookings.

**Warnings**
- "This would leave no date for" names, once each, the other studies that have a suggested or offered date in my plan and would have none in the plan that I'd see once accepted. It also names any unbooked study in my plan whose every open date clashes with this one or is too close to it, or that has no open date and is spoiled by this study. Only that study's dates that suit me count, though this date needn't.
- "This would rule out every date that you offered for" names each other study where my application is waiting and could be accepted for some offered date now, but for none once I was accepted for this one. My times play no part in that. A study that the first warning names isn't named in this one, even where the two come from different dates of one study.
- A warning shows beside the date on the study's page, in the question before I apply there, and in My plan for the suggested date and those that I've offered. There it says "A date that you offered" if one of those would do the harm, and otherwise "That date".

**My times**
- Anyone can see and change their own, from My plan. They start with no entries and no rest.
- Weekly hours are a weekday, from one time until a later one that day, or until midnight, which is entered as 00:00. Days away are a first and a last day, both included. A rest is 0 to 240 minutes. Times are whole minutes. Anything else is refused, and says why.
- I add and remove entries one at a time, up to 50 in all. They may overlap or repeat, and days away that have passed count until I remove them.
- Entries go by what the lab's clock shows at each moment of a session, even if the clocks change during it. A rest is time that really passes.
- A date that doesn't suit me says "You're busy then.", or else names a session that it's too close to. It says so where I tick dates. If I've offered it or am booked for it, and it's still to come, it also says so in My plan and My sessions, even if it's full or on a loop. In My plan, such an offer gives its date, with a link to change my dates.
- A date that clashes shows only that, wherever it's listed. But a booking that clashes and doesn't suit me shows both.

**Mail**
- I'm mailed when I'm accepted, moved, declined or canceled. Nobody is mailed about an edit to a study.
- A mail that hasn't gone out yet is dropped if I withdraw, apply again or get a newer answer. One that the relay has already started on may still go out, and a newer one to me about that study waits for it. A slow mail holds up no screen and no other mail.
- "Your booking has moved" gives the study, the old and the new date and time, and the place. The old date is the one just before that move, even if the mail about it never went out.

**Closing a study, and disabling someone**
- A closed study leaves the board and takes no new applications. Those that are waiting can still be accepted, and it still spoils others.
- If an admin closes someone else's study, even one that was closed already, its researcher sees "Closed by an admin". An admin who closes their own study does so as its researcher.
- Any admin can reopen such a study, from Closed studies, which People links to, but only while its researcher is an enabled researcher or admin. Enabling them doesn't reopen it.
- Disabling someone, or making them a volunteer, closes their open studies as an admin would, and they can no longer see or answer their applicants. Bookings and waiting applications stay. Their studies that were already closed count as closed by them, as do all that were closed before the board recorded who did it.
- Accepting or moving a disabled volunteer is refused, and says why. They can be declined or unbooked.

**Long text**
- On every screen, from 360 to 1,920 pixels wide, long text that someone has typed never hides other text, is hidden by it or widens the page. A study's page shows all of it. The top bar, the board's cards and the plan's chart may end it with an ellipsis.
