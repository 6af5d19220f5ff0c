# Which Study First

A board for paid studies of how people see in virtual reality, some of which give away the trick of others.

- **Volunteers** shortlist studies, and get an order and dates that keep them all open, with any loop pointed out. They're warned before a date would cost them another study, or every date that they've offered to one. They can say when they're busy and how long a rest they need, and the plan works around that.
- **Researchers** post studies and their dates, name the studies that would spoil theirs, accept applicants, move bookings to other dates and record who came.
- **Admins** make people researchers, and can close any study. Any admin can demote or disable another.

NOTES.md has the rules, and the questions that are open.

## Starting it

    ADMIN_EMAIL=you@example.com ADMIN_PASSWORD=a-long-password stet run --watch

Open http://127.0.0.1:8081, sign in, and post a study under My lab. Mail, such as the code that a volunteer needs to join, is printed. It also starts with no settings, but then has no admin to appoint researchers. This and the tests need Node 22.15 or later, and the tests also need Chromium.

    stet prove
    stet test --scripts

Start reading at src/state.stet, which has the tables and lists the rules, and src/access.stet, which says who may see what. src/planning/ works out clashes, what suits a volunteer's times, orders and dates, and src/warnings.stet asks it what each date would cost. The page is in site/src/.

## What's proved
The proofs are about calls that return, so none rules out a panic, which fails that one request. They take the store's word for what it saves, and sign-in's for who is calling. Most are about what's saved. Except where a rule below says so, that a screen or a mail gives the right date and pay is only tested, as is all that the page draws.

Two sessions *clash* if they overlap, or if one is on or before the day of a study that it spoils. A session counts as *done* once it has begun, unless it's marked as missed.

**Every change that the server can save** keeps these rules (src/state.stet). Those about an acceptance also hold for a move.
- No acceptance puts a spoiler on or before the day of a study that it spoils, whichever was arranged first. That goes by the spoilers that are named at the time. A later edit, or a correction of who came, can still make two bookings clash.
- An acceptance is for a date that was offered, hasn't begun, isn't canceled and has a place, and that overlaps none of the volunteer's other sessions. Nobody is accepted while their account is disabled.
- The places taken are just those of the people whose current application says that they're booked, came or missed it. A session ends its study's minutes after it starts.
- No study is made longer while anyone is waiting for it, or is booked for, came to or missed a session that wouldn't yet have ended at the new length. A missed one counts even if they've applied again since.
- A session's day and time never change. It's never shrunk or canceled in a way that leaves someone booked without a place.
- Nobody applies or withdraws in someone else's name, and only the study's researcher answers an application.
- An application starts at the study's pay. While it's waiting it keeps the time that it was sent, and its pay can only rise to the study's. An answer doesn't change the pay.
- Only the study's researcher moves a booking, and only before it has begun. A move changes its date and its count of moves, and nothing else, so never its pay.
- A session that has begun stays saved, with its date and pay. All that can change is whether its researcher says that the volunteer came. That every saved session is then listed is only tested.
- A volunteer has at most one application to a study that's waiting, booked or done.
- Only its researcher changes a study or its dates, though an admin may close it. Once a study is saved as closed by an admin, only an admin reopens it, and only while its researcher is an enabled researcher or admin. No study is deleted.
- Only their owner changes a shortlist or someone's times.

**Applying, accepting and moving** (src/facts.stet has the exact conditions):
- An application is refused if the study's pay, length or place has changed since the page showed it, or if the volunteer's earlier one has since been answered, moved or withdrawn. That it's also refused once they've saved other dates or applied again, as from another tab, is only tested.
- Otherwise it goes through if the study is open and someone else's, the volunteer isn't booked for it and hasn't done it, and each date is still to come, has a place and clashes with none of their sessions. It's saved with those dates, at the pay that they were shown, or at their own if they were already waiting for more.
- A researcher can accept a waiting application, as their page showed it, for any date that the rules above allow. That books the volunteer for that session, and changes nothing else on the board.
- They can likewise move a booking that hasn't begun to any other such date, so only to one that the volunteer offered. That leaves the volunteer with a place there and at no other session of the study, and changes nothing else on the board. A refused move changes nothing on it.
- Move, Unbook and Withdraw are refused if the booking has been moved since their page showed it, even if it has been moved back.
- A new session starts when the lab's clock shows its saved day and time. That those are the ones that the researcher asked for is only tested.

**A researcher's lists and account** (src/applicants.stet and src/people.stet):
- Someone who came is marked as clashing just when spoiling puts that session in the wrong order with another that they're booked for or have done. Someone who is booked is always marked then. Marking a booking for an overlap is only tested.
- A date that Move lists can be picked just when the volunteer offered it, it's still to come and has a place, and it clashes with none of their other sessions. It never shows a clash on a date that they didn't offer. That it lists all the other dates, in order and with the right day and time, is only tested.
- Disabling someone, or making them a volunteer, leaves none of their studies open.

**The plan that's sent,** compared with what's saved (src/plan_claims.stet):
- It has just the studies that the volunteer has shortlisted, is waiting for or is still to go to. Each is in the order, on a loop or out of reach. It's out of reach only if they've done it or one of its spoilers, it's their own, or it's closed and they aren't waiting for it.
- The order never has a study before one that it spoils.
- A booking in the order is shown at its saved day and time. Any other date is a session of that study that's still to come and has a place, and it clashes with neither a booking nor another of the plan's dates.
- Bookings aside, it has no date that the volunteer is busy for, or that's too close to a session that they're booked for or have done, or to another of its dates. They count as busy just when the lab's clock is in one of their entries at some moment of the session, even if the clocks change during it.
- A study in the order is never left without a date if it has one that the volunteer could get, that suits them, and that fits with the plan's other dates and their rest. That the plan changes those other dates to make room is only tested.

**Privacy** (src/privacy.stet and src/access.stet):
- My shortlist and my times make no difference to what any of today's screens is sent for anyone else. Warnings aren't saved, so that covers mine too. This says nothing of how long a reply takes.
- Nor do they affect whether anyone else can shortlist, change their own times, apply, withdraw, answer an applicant or move a booking. No other kind of change reads them.
- Changing my shortlist or my times changes no application or booking.
- Someone who doesn't run a study gets the same refusal, whoever has applied, if they ask for its applicants or for the dates that one could be moved to, or try to answer or move one.
- The functions that hand out applications give a volunteer only their own, and a researcher only those to their own study. That no reply gives an applicant away in some other way is only tested.

## What's checked on every call
- That each loop in a plan is real, and that the studies on no loop can be put in order. The search for loops isn't proved, so a mistake in it would fail the request.
- That only an admin sets someone else's name.

## What's only tested
- The warnings. On drawn boards, each date's warnings are compared with what happens when that date is really applied for and accepted. Half of the boards have a past, in which sessions have begun, been missed or been canceled, and spoilers have been named after a booking. Others give the volunteer busy hours, days away and a rest.
- That the reason shown for a date or a booking is the right one, that a date which clashes shows only that, and that the chart has just the dates that suit. These are compared with a model on drawn boards.
- That an entry is saved as it was sent, that Remove takes just that one, and that invalid times and a 51st entry are refused with a reason.
- That the plan's dates are the earliest, keep to those that were offered, and leave out no study that other dates would make room for. On drawn boards of six studies, they're compared with every way of really booking them.
- That a plan with up to six studies to book has a date for each if they can all be done, and that a date is then warned of just when it would leave no way to. Drawn plans with up to 24 dates a study are compared with a model that tries every choice of dates.
- That every link of a loop is shown, whether a date is marked as applied for, that a closed study keeps to its offered dates, and the reasons that a plan gives.
- That a correction to "came" and a longer study are refused only when they have to be. Drawn histories of one study check both after every step, and that both lists keep each session that has begun.
- That an admin's closing is saved as one, and their list of those studies. Drawn steps by an admin and a researcher are compared with a model.
- That nobody can tell who is waiting for someone else's study. On drawn scenes, a private step has to change no byte of what an outsider's screens are sent. Fixed scenes are played with and without a secret, and every reply is compared: an application, a shortlist that changes warnings, someone's times, an email address, and which of two spoilers caused a refusal.
- That the other mutations accept a valid request, that a study's sessions don't start together, and that visitors see no study.
- That the server answers each screen's queries within a second, with 30 studies in a plan and 24 dates offered to each, both with no times and with 50 entries and a rest. The browser's share of the time was measured by hand.
- That long text hides nothing and widens no screen. With every field filled to its limit, each line of text on each screen is measured in Chromium, at 12 widths from 360 to 1,920 pixels.
- That a study isn't saved while words are left in its spoilers' box, and that a date's box comes back as it was left. Both are tried with drawn steps.
- That a volunteer's mails about a study reach the relay in order, and that slow ones hold up nobody else's. Drawn answers are sent through a relay with drawn delays.
- The screens, the rest of the mail, accounts, races, lost replies and crashes.

## Limits
- A researcher can work out which studies an applicant or a past participant is booked for or has done, by naming one spoiler at a time and seeing what clashes. The application form warns of this.
- The plan's search misses no way to make room while up to six unbooked studies have dates that suit, however many dates they have. With seven or more it gives up after 100 moves, and so misses a way on a few in 100 boards where 30 studies share 40 slots.
- Plans have no cap. With 30 studies, My plan takes about a second at 120 offered dates each, and 15 at 480. Anyone who joins can ask for that.
- Up to 128 mails about applications go out at once, so if that many are slow, the rest wait. A relay that takes fewer connections delays some of a large batch. Nothing here stops a relay from reordering mails once it has taken them.
- Dates aren't warned of in combination, as the next section says.
- The ticks that "Tick all that suit me" makes don't last through a reload.

## Where the warnings can be wrong
A warning says what the plan would show after one acceptance, on the board as it is now.
- With over six studies to book, the planner can give up its search for room. A warning can then name a study that could still be fitted in. And a study that the plan has missed a date for is only named if the date rules it out by itself.
- Each date is judged alone. Two dates for different studies may each have no warning, and together cost a third. The warning appears once one of them is accepted.
- The plan counts on the volunteer changing their offered dates where that helps. So if a date only leaves those unusable by way of a third study, and other dates would do, there's no warning.
- Studies on a loop have no dates in the plan, so they too are only named if a date rules them out by itself, and their own dates are only warned of on their pages. A date that would close a loop names all those on it that have a date now, though dropping one might save the rest.
- A study with no open dates, or none that suits the volunteer, is named beside every date of its spoilers, though it may get an earlier one.
- Sessions can fill up, be added or be canceled, spoilers can be named later, and a researcher may never answer.

## Stet's parts
The page uses the starter's look, data_table, dialog, toasts, tabs, menus, combobox's MultiSelect, avatar and icons. It leaves extra/sortable, since the app works out the order and nobody drags it. The plan's chart is drawn by hand, as there's no part for charts.

## Putting it online
Stet's pages are experimental.

For a hosting service, run `stet release --verify --target x86_64-linux-gnu` and then `stet deploy docker`, which adds a Dockerfile and out/backup. Ship everything in out/, and give it these settings. `stet doc DEPLOY BACKUPS` has the rest.
- HOST=0.0.0.0 serves other machines, and PORT is 8080 by default. HOSTS lists the names that people call it by, separated by commas, such as notes.example.com or a router's nas.lan or nas.fritz.box. The server refuses any other, apart from an address or a local name such as localhost.
- STET_BEHIND_PROXY=https says that a proxy in front of it handles TLS. With no proxy, as on a local network, set it to `none`. Passwords and cookies then travel unencrypted.
- DATA is the folder that it saves in, which has to be on a disk that lasts. After the first start, set DATA_THERE=1, so that it won't start empty if that disk is missing. Back it up with `out/backup --from FOLDER --to NEW_FOLDER`, and never with cp.
- TZ is the lab's time zone, such as Europe/Berlin. Every date and time on the board is on that clock. Set it before any dates are posted, since they aren't converted. The currency is in share/money.stet.
- ADMIN_EMAIL and ADMIN_PASSWORD add an admin. Use an address that's yours, since its mail can reset the password. If no admin can sign in, a new address adds another.
- SMTP is the mail relay's HOST:PORT, and SMTP_LOGIN is user:password@HOST if it needs a login. MAIL_FROM is the sender's address, and SITE_URL is where a mail's links lead.

Data from before there were times opens with no entries and no rest. An earlier release refuses data that has anyone's times. Data from before there were moves opens as it was, and an earlier release refuses it once a booking has been moved.

An upgrade closes no studies. If someone was disabled or made a volunteer before that began to close their studies, those stay open until an admin closes them, or disables that person again.
