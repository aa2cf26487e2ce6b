# The Far Sibling's Share

A web app for siblings who are helping their father. They list what he needs, and split each need into ordered steps that can be done from anywhere or only in person. The in-person steps are shared out among those who live nearby, and then the remote ones go to whoever has the lightest total, so those far away carry real work. Each sibling accepts or passes on their suggestions, and sees which of their steps can begin. Someone who has already done the next step of a need can record it in one go, with "I did this".

What comes round again, such as groceries or bills, can be a routine, which puts a need on the list a few days before each of its dates. A routine's days are UTC days, wherever the family lives, so a need that appears on the 9th is there on the evening of the 8th in New York.

    stet run --watch    # serves it at http://127.0.0.1:8081, and prints the mail that it would send
    stet test           # checks the code and runs its tests
    stet prove          # proves the claims

Create an account with the code that's printed, start a list, and send your siblings the link on the Family screen. It needs Node 22.15 or later, and some tests need Chromium and Python 3. NOTES.md has the rules in full.

## What's proved, and what's only tested

"Proved for every mutation" covers the job that makes a routine's dates appear, and any mutation or job that's added later. It's about the changes that this build makes, and says nothing of rows that an earlier one saved.

| Rule | Proved | Checked on every save, or only tested |
|-|-|-|
| Each step goes to the lowest running total among those who could take it. A tie goes to a distant sibling, and then to whoever joined first | For every mutation: it saves a round that starts from the family's true totals and follows this rule. Or else it leaves the round, the siblings and the tally alone, and a step changes only by being accepted as suggested, finished in its estimate, or both at once | The totals and who is named are also checked on every save. The order of joining is only checked there. The totals that the screens show are only tested, and so is keeping the tally right when the clock is set back |
| The in-person steps are shared out first, and each kind by its need's date, with the older need winning a tie | For every mutation, in the same way. "Older" means a lower id, which the store hands out in order | The order on the screens is only tested |
| No step is suggested for a distant sibling if it's in person, for someone who has passed on it, or for an outsider | For every mutation, starting from an empty server. Given such rows, it's proved of what's sent for the board, a need and your own suggestions. The table of turns is proved never to show a distant sibling as chosen for an in-person step | The saved suggestions are also checked on every save. That those screens leave nothing out is only tested |
| You're shown which of your accepted steps can begin | You're sent as ready exactly those whose earlier steps are all done, and as waiting exactly the rest. `duties.finish`, which finishes an accepted step, is allowed exactly when it's yours and can begin | No need is saved with its steps done out of order, or called off with a step left to do. That each step is listed only once is only tested |
| A step keeps its passes, in order, until its wording, minutes or place is edited, and then has none. A pass is added only for the caller, or for the holder who hands the step back or is released, and never twice. Handing back always counts as one, and leaving never does | For every mutation | That pressing Pass saves one, that it takes a suggestion, and that no name is left off the screen, are only tested |
| A step becomes someone's duty only by their own call, and nobody else can change what it asks or finish it | For every mutation | |
| "I did this" happens whole or not at all, in the name of whoever pressed it, and counts once | A call that works found the step open and as it was seen, with every earlier one done. It leaves it done in the caller's name, with their minutes and note and its passes, and counting toward the tally. No other step of any need changes. `duties.record` is allowed exactly when the step is open and can begin, and otherwise leaves the need as it was | Cancelling, lost replies, crashes and two people pressing together are only tested. So are its mail, and that the other suggestions stay put when it was yours and took its estimate |
| Nobody else changes a need's title, notes or date around your unfinished step without your being shown what differs | For every mutation: someone else's change gives you a notice of the values before it, or leaves yours as it is, unless it has nothing left to say. Your own calls leave it too, unless they edit those values or touch no step, as "Got it" does. A need's screen is sent your notice and nobody else's, and Your share is sent each of yours in a need that's under way. Accept, Volunteer, "I did this" and "Got it" only work with the need's present values | That a notice goes with your last step or the last difference, and that you have at most one in a need, is checked on every save. What your own edit does to it, that "Got it" removes it, its mail, and that the page sends back the values that it drew, are only tested |
| Nothing that someone does after leaving changes the name beside their old steps and passes, unless they're let in again | For every mutation: the name that a family has for someone outside it stays as it was, even in the change that takes them out. That's the name on a step and its passes, for the board and a need | The names beside notes, in the table of finished needs, in refusals and among those asking to join are only tested |
| One account's requests to join cause at most one mail to a family in 24 hours | Not proved | Tested on random histories, with restarts, new organizers and a relay that's down. As with any mail, the same one can arrive twice if the server dies just as the relay takes it |
| Only its holder or the organizer can take a step away, and nobody can erase another's finished step, short of the organizer deleting the whole list | For every mutation | That the others have left first is checked on every save. That a leaver's unfinished steps are all freed is only tested |
| Only the organizer lets someone in, removes someone else or changes who lives nearby. Only a family's siblings change its needs, its suggestions or its routines, except that a routine moves on through its dates and adds its own needs, which are then shared out. Nobody sets another's name or turns off their mail | For every mutation | That the organizer is one of the siblings is checked on every save, and of the rows that a new release starts with |
| Each of a routine's dates goes on the list at most once | For every mutation, whatever the clock says: a routine's new need is dated after the last that it put on the list, that last date never goes back, and no change adds one date twice. This trusts the store never to give a new routine a stopped one's id | |
| A routine makes nothing anyone's duty, and never edits or removes a need | For every mutation: one that changes a routine, short of deleting the whole list, can only add needs, each with its routine's title, notes and steps, all open and with no passes | That a need appears only when it's due, and never as the fourth of its routine's under way, is checked on every save |
| While the server runs, no due date is forgotten | Only in part. Of the routines that are due and have room, the one picked has the earliest date, and is the older on a tie. A routine drops nothing by itself until its next date has passed, and what it's left with is then due | Counting the dates and the needs under way, waking on time, and showing what's held up are only tested, on random histories with outages and a clock that's set back |
| A stale screen can't skip or stop a routine, or undo an edit | Skip and Stop only work with the routine's present next date and count of edits | That a stale form is refused, which dates may be chosen, and that the page sends back what it drew, are only tested |
| Nobody outside a family can tell what the father needs | For someone in no family, the needs, routines and suggestions make no difference to the reply or the refusal of any query that src/privacy.stet lists, which today is each one about a family. For another family's sibling, they make none to the rows that src/access.stet opens for them, and no other code may open one for a reply. The Family screen is sent the link, and who is waiting, only for the organizer | Whole replies to another family's sibling, and the replies of mutations, are only tested, on each route. Timing isn't looked at |

The proofs about mutations and replies would also hold of a server that refused every call, or saved nothing. So src/rounds.tests, src/notices.tests and src/routine_histories.tests play random histories in which each button that's offered has to work, and compare the screens' data with plain models. The limits on needs and routines are checked on every save, and those on siblings and people waiting are only tested. A search sends generated requests to each route but the one that sets a password from a mailed link, which has a scene of its own.

The proofs stop at what the server returns, and trust Stet's store and sign-in. Nothing about the page or the mail is proved. Their tests use several people at once, stale screens, lost replies, restarts and a phone's width.

Each call reads all of its family's needs, so it slows as their history grows. test/largest_family.py runs twelve siblings with 1,000 steps to do, 550 notices, 20 routines and 500 finished needs, where no call took more than a tenth of a second on our machine.

## Reading the code
- src/sharing.stet decides who is asked, and src/rounds.stet feeds it.
- src/need.stet, duties.stet and planning.stet say what can happen to a step, and notices.stet who is told when a need changes.
- src/routine.stet counts a routine's dates, and appearing.stet puts them on the list. Each family has an alarm for when that's next needed, which every change keeps up to date.
- src/state.stet has the tables and the rules that every save has to pass, and src/access.stet says who may see and do what. The files that src/routes.stet lists export what the page calls.
- src/fairness.stet says what a right round is, src/asking.stet proves that nobody is asked who couldn't take the step, and src/privacy.stet proves what outsiders can't tell. None of them runs.
- site/src/ is the page, which starts in app.stet. It uses Stet's own look, tables, sortable list, tabs, menus, dialogs and toasts. The bars are drawn by hand, since Stet has no part for charts. The routines are a plain list and not a data table, since there are at most 20, in one order, each with a sentence and buttons.
- After changing a saved type, run `stet accept`.

## Putting it online
Stet's pages are experimental. The server starts with no settings, but nobody can create an account until it can send mail. To try a built server on your own machine, set SMTP=log, which prints the mail.

For a hosting service, run `stet release --verify --target x86_64-linux-gnu` and then `stet deploy docker`, which adds a Dockerfile and out/backup. Ship everything in out/, and give it these settings. `stet doc DEPLOY BACKUPS` has the rest.
- HOST=0.0.0.0 serves other machines, and PORT is 8080 by default. HOSTS lists the names that people call it by, separated by commas, such as notes.example.com or a router's nas.lan or nas.fritz.box. The server refuses any other, apart from an address or a local name such as localhost.
- STET_BEHIND_PROXY=https says that a proxy in front of it handles TLS. With no proxy, as on a local network, set it to `none`. Passwords and cookies then travel unencrypted.
- DATA is the folder that it saves in, which has to be on a disk that lasts. After the first start, set DATA_THERE=1, so that it won't start empty if that disk is missing. Back it up with `out/backup --from FOLDER --to NEW_FOLDER`, and never with cp.
- SMTP is the mail relay's HOST:PORT, and SMTP_LOGIN is user:password@HOST if it needs a login. MAIL_FROM is the sender's address, and SITE_URL is where a mail's links lead.

### If the clock was far ahead
Routines go by the server's clock. If it's wrongly set ahead, they move on to that day, and they don't go back when it's corrected. Edit each one's next date, or stop it and add it again if it has already put a later date on the list.

### If Accept says "Something went wrong"
An early build could save a list's totals wrongly if the server's clock was set back around a fresh tally. On such a list, Accept says "Something went wrong" until the steps are shared out again, and nothing repairs it at start-up. The organizer can clear it on the Family screen, by pressing whichever of their own Nearby and Far away buttons is already chosen.
