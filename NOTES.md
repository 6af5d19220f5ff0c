# Notes

A study that gives away the trick of another *spoils* it, and is its *spoiler*. The other is the *sensitive* one, and has to be done first.

## Open questions
- **What if a researcher names a spoiler after people are booked?** The brief only speaks of acceptances. For now the edit is saved, since the trick is given away whether or not the board admits it. No booking is canceled, and the volunteer and the researchers are shown that it clashes.
- **How much may a refusal tell a researcher?** Refusing an acceptance has to reveal that the applicant has something else. For now the researcher learns which of the offered dates can't be booked, and never the other study or its date. One whose study is linked to just one other can guess it, and so can one who edits their list of spoilers to find out.
- **Does a missed session spoil anyone?** For now it doesn't, once its researcher has marked it as missed. Until then it counts as done.

## Rules that always hold
**Who may do what**
- Anyone can join as a volunteer. Only an admin makes someone a researcher or an admin, and only an admin sees the list of accounts.
- Everyone who is signed in sees every study, its dates and how many places are left. Visitors see none of it.
- Only a researcher or an admin posts a study, and only the one who posted it edits it, gives it dates and answers its applicants. An admin can also close anyone's study.
- Researchers see only the applicants to their own studies. So do admins.
- Nobody else sees or changes my shortlist, not even an admin.
- Nobody applies or withdraws in my name, and nobody applies to their own study.

**Order**
- I'm never accepted for a study on or before the day of one that it spoils, or on or after the day of one that spoils it, whichever was arranged first.
- My plan never puts a study before one that it spoils. If a loop makes that impossible, it shows me the loop.
- Once a session has begun, I can't withdraw from it and it can't be canceled, so what I've seen stays on record.
- A study is never deleted, and a session never moves to another time.

**Bookings**
- I'm only accepted for a date that I offered, that hasn't begun and that isn't canceled.
- No session has more people than places.
- I'm never accepted for two sessions at the same time, and I take part in a study at most once.
- I'm owed the pay that was shown when I applied.
