# The Far Sibling's Share

This is a web app for siblings who are helping their father. It separates arranging things from showing up, so that those who live far away can carry real work. One sibling, the organizer, starts the family's list, lets the others in and records who lives nearby.

The app has a few words of its own:
- A **need** is something that their father needs, such as having the furnace repaired. It has a title, and may have notes and a date.
- A **step** is one part of a need, such as booking the visit. A need's steps are done in order. Each has an estimate in minutes, and can be done either from anywhere or only in person.
- A **suggestion** is the app's offer of a step to one sibling. The step becomes their duty only when they accept it.
- A **pass** is a sibling's "no" to a suggestion. That step is then suggested for someone else.
- The **tally** counts the minutes that each sibling has accepted or finished. Finished work stays in it until the organizer starts a fresh tally.
- A **routine** is for what comes round again, such as groceries. It puts a need on the list a few days before each of its dates. Those are UTC days, so a need that appears on the 9th is there on the evening of the 8th in New York.

The app shares out the in-person steps first, among those who live nearby, and then the remote ones, among everyone. Each time it takes the needs by their dates, soonest first, and then those with no date, oldest first. A step is suggested for the sibling with the lowest **running total** who hasn't passed on it. That total is their tally plus what has been suggested for them so far. A tie goes to a distant sibling, and then to whoever joined first. If nobody could take a step, everyone is shown that it needs a volunteer.

    stet run --watch    # serves it at http://127.0.0.1:8081, and prints the mail that it would send
    stet test           # checks the code and runs its tests
    stet prove          # proves the claims

Create an account with the code that's printed, start a list, and send your siblings the link on the Family screen. It needs Node 22.15 or later, and some tests need Chromium and Python 3. NOTES.md has the rules in full.

## What's proved, and what's only tested

A rule that's *proved* holds for every input. One that's *checked on every save* is tested as the server runs, and a change that breaks it isn't saved. Unless a rule says otherwise, its proof covers every change that the server can make, including those that routines make by themselves and any that's added later.

All the proofs share these limits:
- They stop at what the server sends. The page and the mail are only tested, and that includes the page's sending back what it showed.
- They trust Stet's store and sign-in, and the store's giving out ids in order and never twice. They say nothing of data that an earlier build saved.
- They would also hold of a server that refused every request, or saved nothing. That each button works is only tested.

### Suggestions
- **Each step is suggested for the lowest running total among those who could take it.** A tie goes to a distant sibling, and then to whoever joined first. It's proved that every change either shares the steps out again in this way, from the true totals, or moves nobody's running total. Keeping the order of joining is checked on every save. The totals on the screens are only tested, and so is the tally when the clock is set back.
- **In-person steps are shared out first.** Each kind goes by its need's date, and the older need wins a tie. This is proved, but the order on the screens is only tested.
- **Nobody is suggested a step that they couldn't take,** because they're far away and it's in person, they've passed on it, or they're outside the family. This is proved of what's saved, and of what's sent for the Needs screen, a need and your own suggestions. For Balance's table, only the part about distance is proved. That those screens leave nothing out is only tested.
- **A pass lasts until the step's wording, minutes or place is edited,** which clears them all. A step lists only those who passed on it, handed it back or were released from it, once each and in order. Handing back always counts as a pass, and leaving never does. All that is proved. It's only tested that Pass saves one, that it works only on your own suggestion, and that the screen shows every name.

### Duties
- **A step becomes your duty only when you accept it.** It's proved that only something you do yourself can make it yours, and that nobody else can then reword it, change its minutes or place, or finish it. Which of your buttons can make it yours is only tested.
- **Only you or the organizer can take your step away, and nobody else can erase one that you've finished.** This is proved, with one exception: the organizer can delete the whole list. It's only tested that everyone else has to have left before that, and that leaving frees all of your unfinished steps.
- **You're shown which of your accepted steps can begin.** It's proved that those are exactly the ones whose earlier steps are all done, and that the rest are shown as waiting. That each is listed once is only tested. It's checked on every save that steps are done in order, and that a need that's called off has none left to do.
- **"I did this" happens whole or not at all, in your name, and counts once.** It's proved that when it works, the step was open, could begin, and was as you saw it. That step is then done in your name, with your minutes and note. It keeps its passes and counts toward the tally, and no other step changes. Cancelling, lost replies, crashes and two people pressing together are only tested. So is leaving the other suggestions alone when the step was suggested for you and took its estimate.
- **Finished steps stay in the order that they were done.** It's proved that no change moves or removes a finished step, short of deleting the whole list. That the form can't move one is only tested.
- **Undo puts back the minutes that a step had before Mark done.** This is only tested, since the page remembers them. That the step keeps its passes is proved.
- **Call off never deletes a need unless its question said so.** It's proved that it deletes the need exactly when the page says that no step was finished as it asked, and works only if the title, notes and date are as they were then. The question's wording is only tested, and so is being refused for any other change in which steps are finished.
- **You're shown when someone else changes a need's title, notes or date around your unfinished step.**
  - It's proved that their change gives you a notice, or keeps the one that you have, unless the values are back as that notice had them. Your share and the need's screen are sent your notices, and nobody else's. Accept, Volunteer, "I did this" and "Got it" work only if you saw the present values.
  - It's proved that Accept and Volunteer remove your notice in that need, so that the next goes by what you've just agreed to. A step's other buttons keep it while you have a step to do there.
  - It's checked on every save that you have at most one notice in a need, and that it goes with your last step or the last difference.
  - What your own edit does to a notice is only tested, and so is removing it with "Got it".
- **You're shown when someone else releases your step or calls it off.** The code calls that a *loss*.
  - It's proved that any change which takes your unfinished step, while you're in the family, saves a loss with the step's wording, the need's title and which of the two happened. Nobody else can remove it while you stay, and your own doing never gives you one. Your share is sent all of yours, and nobody else's.
  - It's checked on every save that your losses go when you leave.
  - It's only tested that you get no loss for a step that you still have, that they're listed in order, and that of your own buttons only "Got it" and taking the step again clear one.

### The family
- **Only the organizer lets someone in, removes someone else or says who lives nearby.** This is proved, and so is that nobody sets another's name or turns off their mail. That the organizer is one of the siblings is checked on every save, and when a new release starts.
- **Only a family's siblings change its needs, suggestions and routines.** This is proved, with one exception: a routine can move on to a later date and add its needs, which are then shared out. That only a sibling can skip a next date that hasn't passed is checked on every save.
- **Nobody outside a family can tell what the father needs.** For someone in no family, it's proved that the needs, routines, losses and suggestions make no difference to anything that they can ask to see. That covers the queries listed in src/privacy.stet, which today are all those about a family. For another family's sibling, it's proved that only their own family's are opened for them, and the whole replies are only tested. Replies to changes are only tested too, and timing isn't looked at.
- **Only the organizer's Family screen is sent the link to join, and who is waiting.** This is proved.
- **Someone who has left keeps the name that they had then,** unless they're let in again. This is proved of the name on a step and its passes, on the Needs screen and a need's own. Other places are only tested, such as notes, finished needs, refusals and requests to join.
- **One account's requests to join cause at most one mail to a family in 24 hours.** This is only tested. As with any mail, the same one can arrive twice if the server dies just as it's sent.

### Routines
- **Each of a routine's dates goes on the list at most once.** This is proved, whatever the clock says.
- **A routine makes nothing anyone's duty, and never edits or removes a need.** It's proved that it only adds needs, each with the routine's title, notes and steps, all open and with no passes. It's checked on every save that one appears only when it's due, and never while three of that routine's are under way.
- **While the server runs, no due date is forgotten.** This is mostly only tested: counting the dates and the needs under way, waking on time, which dates are dropped, and showing what's held up. Two helpers are proved, but not that their answers are followed. One picks the earliest due date that has room, and the older routine on a tie. The other drops nothing until the next date has passed, and then stops at a date that's due.
- **A stale screen can't skip or stop a routine, or undo an edit.** It's proved that Skip and Stop work only if the routine and its next date are as you saw them. Refusing a stale edit form is only tested, and so is which dates may be chosen.

### Limits and tests
The limits of 50 needs under way and 20 routines are checked on every save. Those on siblings and people waiting are only tested.

src/rounds.tests, src/notices.tests, src/losses.tests and src/routine_histories.tests play random histories in which each button that's offered has to work, and compare the screens' data with plain models. Other tests use several people at once, stale screens, lost replies, restarts, a wrong clock, a mail relay that's down and a phone's width. Generated requests go to every route but the one that sets a password from a mailed link, which has a test of its own.

Each call reads all of its family's needs, so it slows as their history grows. test/largest_family.py runs twelve siblings with 1,000 steps to do, 550 notices, 1,000 losses, 20 routines and 500 finished needs, where no call took more than a tenth of a second on our machine.

## Reading the code
- src/sharing.stet decides who is asked, and src/rounds.stet feeds it.
- src/need.stet, duties.stet and planning.stet say what can happen to a step. notices.stet says who is told when a need changes, and losses.stet when a step is taken away.
- src/routine.stet counts a routine's dates, and appearing.stet puts them on the list. Each family has an alarm for when that's next needed, which every change keeps up to date.
- src/state.stet has the tables and the rules that every save has to pass, and src/access.stet says who may see and do what. The files that src/routes.stet lists export what the page calls.
- src/fairness.stet says what a right round is, src/eligibility.stet proves that no step is suggested for someone who couldn't take it, and src/privacy.stet proves what outsiders can't tell. None of them runs.
- site/src/ is the page, which starts in app.stet. It uses Stet's own look, tables, sortable list, tabs, menus, dialogs and toasts. The bars are drawn by hand, since Stet has no part for charts. The edit form's finished steps are a plain list above the sortable one, which can't hold a row still. The routines are a plain list and not a data table, since there are at most 20, in one order, each with a sentence and buttons.
- After changing a saved type, run `stet accept`.

## Putting it online
Stet's pages are experimental. The server starts with no settings, but nobody can create an account until it can send mail. To try a built server on your own machine, set SMTP=log, which prints the mail.

For a hosting service, run `stet release --verify --target x86_64-linux-gnu` and then `stet deploy docker`, which adds a Dockerfile and out/backup. Ship everything in out/, and give it these settings. `stet doc DEPLOY BACKUPS` has the rest.
- HOST=0.0.0.0 serves other machines, and PORT is 8080 by default. HOSTS lists the names that people call it by, separated by commas, such as notes.example.com or a router's nas.lan or nas.fritz.box. The server refuses any other, apart from an address or a local name such as localhost.
- STET_BEHIND_PROXY=https says that a proxy in front of it handles TLS. With no proxy, as on a local network, set it to `none`. Passwords and cookies then travel unencrypted.
- DATA is the folder that it saves in, which has to be on a disk that lasts. After the first start, set DATA_THERE=1, so that it won't start empty if that disk is missing. Back it up with `out/backup --from FOLDER --to NEW_FOLDER`, and never with cp.
- SMTP is the mail relay's HOST:PORT, and SMTP_LOGIN is user:password@HOST if it needs a login. MAIL_FROM is the sender's address, and SITE_URL is where a mail's links lead.

### If the clock was far ahead
Routines go by the server's clock. If it's wrongly set ahead, they move on to that day, and they don't go back when it's corrected. Edit each one's next date, or stop it and add it again if it has already put a later date on the list.

### If Accept says "Something went wrong"
An early build could save a list's totals wrongly if the server's clock was set back around a fresh tally. On such a list, Accept says "Something went wrong" until the steps are shared out again, and nothing repairs it at start-up. The organizer can clear it on the Family screen, by pressing whichever of their own Nearby and Far away buttons is already chosen.
