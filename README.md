# Which Study First

This is a board for paid studies of how people see in virtual reality. Some studies give away the trick of others, which *spoils* them for anyone who goes in the wrong order.

Researchers post studies and their dates, name the studies that would spoil theirs, and accept applicants. Volunteers shortlist the studies that they like, and get an order and dates that keep them all open, around the times when they're busy. The board warns them if a date would cost them another study, and it refuses any acceptance that would spoil one. Admins appoint the researchers.

## Try it
You need Stet, and Node 22.15 or later. Start the board with yourself as its admin, who can also post studies:

    ADMIN_EMAIL=you@example.com ADMIN_PASSWORD=a-long-password stet run --watch

1. Open http://127.0.0.1:8081, and sign in with that address and password.
2. Go to **My lab**, and press **Post a study**. Call it Rooms, say what volunteers will do and where, give it 60 minutes and a pay of 20, and press **Post study**.
3. Use **Add date** to give Rooms two dates at 10:00, one tomorrow and one in three days.
4. Post Doors in the same way. Under "Studies that would spoil this one", type Rooms and pick it from the list. Give Doors one date at 10:00, in two days.
5. Open the same address in a private window, and press **Create an account**. Enter vic@example.com, the name Vic and the password another-password, and press **Join**. The mail with your code is printed in the terminal. Enter the code, and press **Join** again.
6. Press the heart on both studies, and open **My plan**. It puts Doors first, and suggests the later date for Rooms.
7. Follow the link to Rooms. Beside tomorrow's date, it warns "This would leave no date for “Doors”."
8. Go back to **My plan**, press **Apply for this date** beside Doors, and then press **Apply**.
9. In the first window, open Doors from **My lab**, and press **Accept**. Vic's **My sessions** now shows Doors as booked, and the mail that says so is printed.

To check the code, run `stet prove` and `stet test --scripts`. The tests need Chromium, and src/readme.tests follows the steps above. NOTES.md has the board's rules, and AGENTS.md says where things are.

## What's proved
The proofs cover calls that return, so they don't rule out a panic, which fails that one request. They trust Stet's store to save what it's given, and its sign-in to say who is calling.

Two sessions *clash* if they overlap, or if one is on or before the day of a study that it spoils. A session is *done* once it has begun, unless it's marked as missed.

**Every change that's saved keeps these rules** (src/state.stet).
- Nobody is accepted for or moved to a date that clashes with a session that they're booked for or have done. Naming a spoiler later, or correcting who came, can still make two bookings clash.
- That date was offered, hasn't begun, isn't canceled and has a place, and the volunteer isn't disabled. A session keeps its day and time, and is never shrunk or canceled from under someone who is booked.
- Only the volunteer applies or withdraws. Only the study's researcher answers, or moves a booking that hasn't begun.
- An application starts at the study's pay. Its own pay can only rise while it's waiting, and no answer or move changes that.
- A study isn't made longer while anyone is waiting for it, or is booked for, came to or missed a session that wouldn't yet have ended at the new length. A missed one counts even if they've applied again since.
- A session that has begun stays saved with its date and pay. A volunteer has at most one application to a study that's waiting, booked or done.
- Only its researcher changes a study or its dates, and nobody deletes it. An admin may close it, and once that's saved, only an admin reopens it.

**Applying, accepting and moving are only refused for stated reasons** (src/facts.stet has the exact conditions). One is that the study's pay, length or place has changed since the applicant was shown it. Move, Unbook and Withdraw are refused if the booking has been moved since the page showed it. A move leaves the volunteer with just one place in the study.

**My plan is true to what's saved** (src/plan_claims.stet).
- It has just the studies that the volunteer has shortlisted, is waiting for or is still to go to. It only gives one up if they've done it or one of its spoilers, it's their own, or it's closed and they aren't waiting for it.
- Its order never has a study before one that it spoils.
- Each date that it suggests is still to come and has a place, and clashes with no booking and no other suggestion. The volunteer isn't busy for it, and it leaves them their rest.
- A study in the order never goes without a date if it has one that would meet those conditions as the plan stands. For a closed study, only the offered dates count.

**Shortlists and times are private** (src/privacy.stet and src/access.stet). Only their owner changes them. They make no difference to what any of today's screens is sent for anyone else, or to whether anyone else can apply, withdraw, answer or move. That says nothing of how long a reply takes. Someone who doesn't run a study is refused its applicants in the same way, whoever has applied.

A few smaller claims stand beside the code that they're about, such as that disabling a researcher leaves none of their studies open.

Two rules aren't proved, but are checked on every call. Each loop in a plan has to be real, with the other studies in order, and only an admin may set someone else's name.

## What's only tested
- The warnings are compared with really applying for each date and being accepted, on boards that are drawn at random.
- The plan's dates are compared with every way of booking a drawn board. That checks that they're the earliest, keep to those that were offered, and fit in up to six studies whenever that can be done. The reasons that the plan gives, and the notes on dates that don't suit, are compared with models.
- Drawn histories check that a correction or a longer study is only refused when it has to be, that every session that has begun stays listed, and that an admin's closing is saved as one.
- Scenes are played with and without a secret, such as an application, to check that no reply gives it away to an outsider.
- Scripts check that each screen's queries take under a second for a plan of 30 studies with 24 dates each, and that long text hides nothing from 360 to 1,920 pixels wide.
- Everything else is only tested too. That includes all that the page draws, the mail and its order, accounts, races, lost replies and crashes.

## Limits
**Spoilers and privacy**
- A spoiler's own researcher, or someone with a second account, can be accepted for the study that it spoils.
- A researcher can work out an applicant's other studies, by naming one spoiler at a time and seeing what clashes. The application form warns of this.

**Applying and booking**
- "Save my dates" drops an offered date that's full just then, and a volunteer can't change their offers to a closed study.
- Once booked, a volunteer can't see or take back their other offered dates. A move to one needs no notice, and can cost them a study with no warning. Whoever applies from My plan offers just one date, so they can't be moved.
- Pressing Came on an earlier missed session cancels a later booking without asking.
- Nobody can mark a disabled researcher's bookings as missed.
- The ticks that "Tick all that suit me" makes don't last through a reload.

**Mail**
- Nobody is mailed about a spoiler that's named late, a new room, or a canceled date that they're waiting for.
- Unsent mail is given up after about three days.
- Up to 128 mails about applications go out at once, so if that many are slow, the rest wait. A relay that takes fewer connections delays some of a large batch, and any relay may reorder the mails that it has taken.

**Plans and warnings**
- If over six unbooked studies have dates that suit, the search for room gives up after trying 100 dates. Where 30 studies share 40 slots, it misses a way on a few boards in 100. A warning can then name a study that could still be fitted in.
- Plans have no cap. With 30 studies, My plan takes about a second at 120 offered dates each, and 15 seconds at 480. Anyone who joins can ask for that.
- A warning judges one date on the board as it is now. Two dates may each have no warning and together cost a third study, which shows once one is accepted. Sessions can also fill up or be canceled, and spoilers can be named later.
- A closed study that a volunteer has only shortlisted gives no warnings.
- A study with no date in the plan, such as one on a loop, is only named if a date rules it out by itself. The dates of a study on a loop are only warned of on its page. A date that would close a loop names every study on it that has a date now.
- The plan counts on the volunteer changing their offered dates, so there's no warning if a date only rules those out by way of a third study, and others would do.
- A study with no open date that suits is named beside every date of its spoilers, though it may get an earlier one.

## Stet's parts
The page uses the starter's look, data_table, dialog, toasts, tabs, menus, combobox's MultiSelect, avatar and icons. It leaves extra/sortable, since the app works out the order and nobody drags it. The plan's chart is drawn by hand, as there's no part for charts.

## Putting it online
Stet's pages are experimental.

For a hosting service, run `stet release --verify --target x86_64-linux-gnu` and then `stet deploy docker`, which adds a Dockerfile and out/backup. Ship everything in out/, and give it these settings. `stet doc DEPLOY BACKUPS` has the rest.
- HOST=0.0.0.0 serves other machines, and PORT is 8080 by default. HOSTS lists the names that people call it by, separated by commas, such as notes.example.com or a router's nas.lan or nas.fritz.box. The server refuses any other, apart from an address or a local name such as localhost.
- STET_BEHIND_PROXY=https says that a proxy in front of it handles TLS. With no proxy, as on a local network, set it to `none`. Passwords and cookies then travel unencrypted.
- DATA is the folder that it saves in, which has to be on a disk that lasts. After the first start, set DATA_THERE=1, so that it won't start empty if that disk is missing. Back it up with `out/backup --from FOLDER --to NEW_FOLDER`, and never with cp.
- TZ is the lab's time zone, such as Europe/Berlin. Every date and time on the board is on that clock. Set it before any dates are posted, since they aren't converted. The currency is in share/money.stet.
- ADMIN_EMAIL and ADMIN_PASSWORD add an admin. Use an address that's yours, since its mail can reset the password. If no admin can sign in, a new address adds another. Any admin can demote or disable another.
- SMTP is the mail relay's HOST:PORT, and SMTP_LOGIN is user:password@HOST if it needs a login. MAIL_FROM is the sender's address, and SITE_URL is where a mail's links lead.

Data from before there were times opens with no entries and no rest. An earlier release refuses data that has anyone's times. Data from before there were moves opens as it was, and an earlier release refuses it once a booking has been moved.

An upgrade closes no studies. If someone was disabled or made a volunteer before that began to close their studies, those stay open until an admin closes them, or disables that person again.
