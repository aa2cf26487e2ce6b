# The Far Sibling's Share

This is a web app for siblings who are helping their father. It separates arranging things from showing up, so that those who live far away can carry real work. One sibling, the organizer, starts the family's list, lets the others in and records who lives nearby.

The app has a few words of its own:
- A **need** is something that their father needs, such as having the furnace repaired. It has a title, and may have notes and a date.
- A **step** is one part of a need, such as booking the visit. A need's steps are done in order. Each has an estimate in minutes, and can be done either from anywhere or only in person.
- A **suggestion** is the app's offer of a step to one sibling. The step becomes their duty only when they accept it.
- A **pass** is a sibling's "no" to a suggestion. That step is then suggested for someone else.
- The **tally** counts the minutes that each sibling has accepted or finished. Finished work stays in it until the organizer starts a fresh tally.
- A **routine** is for what comes round again, such as groceries. It puts a need on the list a few days before each of its dates. Those are UTC days, so a need that appears on the 9th is there on the evening of the 8th in New York.

The app shares out the in-person steps first, among those who live nearby, and then the remote ones, among everyone. Each time it takes the needs by their dates, soonest first, and then those with no date, oldest first. A step is suggested for the sibling with the lowest **running total** who hasn't passed on it. That total is their tally plus what has been suggested for them so far. A tie goes to a distant sibling, and then to whoever joined first. If nobody could take a step, everyone is shown that it needs a volunteer.

Each sibling sees which of their steps can begin. Anyone can **volunteer** for a step that nobody has accepted, or press **I did this** if they've already done it. An accepted step can be handed back, or **released** by the organizer, and a whole need can be **called off**. If someone else changes a need's title, notes or date around your step, you're shown a **notice**. If they release your step or call its need off, you're shown a **loss**. NOTES.md has the rest of the rules.

## Trying it
You need Stet, and Node 22.15 or later. Start the server in this folder, and wait until it says "Open http://127.0.0.1:8081":

    stet run --watch

It saves its data in data/, and prints its mail in place of sending it. Use a different browser, or browser profile, for each of the three siblings.

1. As Maya, open http://127.0.0.1:8081 and press **Create an account**. Enter maya@example.com, the name Maya and the password `a-password`, and press **Join**. The server prints a code such as `3pza-zt39-cguh`. Enter that, and press **Join** again.
2. Choose **Near him**, and press **Start the list**. Go to **Family**, and press **Copy link**.
3. As Noor, open that link, create an account in the same way, and press **Ask to join**. On Maya's Family screen, press **Let in as far away**. Then do the same for Theo.
4. As Maya, go to **Your share**, and press **Add a need**. Press **A repair**, which fills in four steps, and then **Add and share out**.

The need's screen now shows who each step is suggested for:

| Step | Minutes | Where | Suggested for | Why |
|-|-|-|-|-|
| Call around for three quotes | 45 | From anywhere | Noor | She and Theo are tied at 0, and she joined first. |
| Book the visit | 15 | From anywhere | Theo | He has 0, Noor has 45 and Maya has 120. |
| Let the technician in | 120 | In person | Maya | She's the only one nearby. This step is shared out first. |
| Pay the bill and file the warranty | 20 | From anywhere | Theo | He has 15, which is still the lowest. |

Each sibling finds their own suggestions on **Your share**, with the reason, and can **Accept** or **Pass**. **Balance** shows the running totals at each turn.

## What's proved, and what's only tested

### Proved
These hold for every input, and `stet prove` shows it.

- Each step is suggested for the lowest running total among those who could take it, in the order and with the ties described above. Every change either shares the steps out again in that way, or moves nobody's running total.
- No step is suggested for someone who is too far away, has passed on it or is outside the family.
- A pass lasts until its step is edited, and a step lists only those who passed on it, handed it back or were released from it.
- Only something that you do yourself can make a step yours. Nobody else can then edit it or finish it, and only the organizer can take it away.
- Nothing moves or removes a finished step, short of deleting the whole list.
- The steps that you're told you can begin are exactly your accepted ones whose earlier steps are done.
- "I did this" works only on an open step that can begin. It finishes that step in your name, and changes no other.
- Call off deletes a need only if the page says that no step was finished when it asked.
- If someone else changes the title, notes or date around your unfinished step, you have a notice, unless they've put those back as they were. If they take your step away while you're in the family, you get a loss. You're sent your own of each, and nobody else's.
- Accept, Volunteer, "I did this", Call off and a notice's "Got it" work only if you saw the need's present title, notes and date. Skip and Stop work only if you saw the routine as it is.
- Only the organizer lets someone in, removes someone else, says who lives nearby or is sent the Family screen's link to join. Nobody sets another's name or turns off their mail.
- Only a family's siblings change its needs, suggestions and routines, except that a routine moves on by itself and adds its needs.
- A family's needs, routines, losses and suggestions make no difference to what the queries in src/privacy.stet tell someone in no family.
- On a need's steps, someone who has left keeps the name that they had then, unless they're let in again.
- Each of a routine's dates goes on the list at most once. A routine only adds needs, whose steps are all open.

The proofs stop at what the server sends. They trust Stet's store and sign-in, and say nothing of data that an earlier build saved. They would also hold of a server that refused every request.

### Checked on every save
These aren't proved, but the server refuses to save a change that breaks one.

- The organizer is one of the siblings, and the siblings keep the order that they joined in.
- Steps are done in order, and a need that's called off has none left to do.
- A notice goes with its sibling's last step or the last difference, and their losses go when they leave.
- A routine's need appears only when it's due, and never while three of its others are under way. Only a sibling can skip a date that hasn't passed.
- No change gives a family more than 50 needs under way, or more than 20 routines.

### Only tested
Everything else is only tested, by `stet test`. These matter most:

- Each button works, and the page shows what it's sent and sends back what it showed. That includes Call off's question, the minutes that Undo puts back, and the totals on the screens.
- The right people are mailed, and one account's requests to join cause at most one mail a day. A mail can arrive twice if the server dies just as it's sent.
- Another family's sibling learns nothing from any reply, and no outsider does from the reply to a change. Timing isn't looked at.
- Routines count their dates rightly, wake on time and show what's held up, and a stale form can't undo an edit to one.
- Leaving frees all of your unfinished steps, only the last sibling can delete the list, and a family has at most 12 siblings and 12 people waiting.
- Finished work counts once, even if a reply goes missing, the server crashes, its clock is set back or two people press together.

The tests play random histories against plain models, and send generated requests to the routes. Some need Chromium and Python 3. Each call reads all of its family's needs, so it slows as their history grows. `stet test --scripts` also runs twelve siblings with 1,000 steps to do and 500 finished needs, where no call took more than a tenth of a second on our machine.

## Reading the code
- src/sharing.stet decides who each step is suggested for, and src/rounds.stet feeds it.
- src/need.stet, duties.stet and planning.stet say what can happen to a step. notices.stet raises and drops notices, losses.stet saves losses, and nudges.stet sends the mail.
- src/routine.stet counts a routine's dates, and appearing.stet puts them on the list.
- src/access.stet says who may see and do what. The files that src/routes.stet lists export what the page calls.
- src/state.stet has the tables, and the rules that every save has to pass, by subject. Their checks are in rules.stet, round_rules.stet and routine_rules.stet.
- src/fairness.stet, eligibility.stet and privacy.stet are only for the proofs, and never run.
- site/src/ is the page, which starts in app.stet. It uses Stet's own look, tables, sortable list, tabs, menus, dialogs and toasts. The bars are drawn by hand, since Stet has no part for charts. The edit form's finished steps are a plain list above the sortable one, which can't hold a row still. The routines are a plain list and not a data table, since there are at most 20, in one order, each with a sentence and buttons.

## Putting it online
Stet's pages are experimental. The server starts with no settings, but nobody can create an account until it can send mail. To try a built server on your own machine, set SMTP=log, which prints the mail.

For a hosting service, run `stet release --verify --target x86_64-linux-gnu` and then `stet deploy docker`, which adds a Dockerfile and out/backup. Ship everything in out/, and give it these settings. `stet doc DEPLOY BACKUPS` has the rest.
- HOST=0.0.0.0 serves other machines, and PORT is 8080 by default. HOSTS lists the names that people call it by, separated by commas, such as notes.example.com or a router's nas.lan or nas.fritz.box. The server refuses any other, apart from an address or a local name such as localhost.
- STET_BEHIND_PROXY=https says that a proxy in front of it handles TLS. With no proxy, as on a local network, set it to `none`. Passwords and cookies then travel unencrypted.
- DATA is the folder that it saves in, which has to be on a disk that lasts. After the first start, set DATA_THERE=1, so that it won't start empty if that disk is missing. Back it up with `out/backup --from FOLDER --to NEW_FOLDER`, and never with cp.
- SMTP is the mail relay's HOST:PORT, and SMTP_LOGIN is user:password@HOST if it needs a login. MAIL_FROM is the sender's address, and SITE_URL is where a mail's links lead.

### If the clock was far ahead
Routines go by the server's clock. If it's wrongly set ahead, they move on to that day, and they don't go back when it's corrected. Edit each one's next date, or stop it and add it again if it has already put a later date on the list.

### If Accept says "Something went wrong"
An early build could save a list's totals wrongly if the server's clock was set back around a fresh tally. On such a list, Accept says "Something went wrong" until the steps are shared out again, and nothing repairs it at start-up. The organizer can clear it on the Family screen, by pressing whichever of their own Nearby and Far away buttons is already chosen.
