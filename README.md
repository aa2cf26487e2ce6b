# The Far Sibling's Share

A web app for siblings who are helping their father. They list what he needs, and split each need into ordered steps that can be done from anywhere or only in person. The in-person steps are shared out among those who live nearby, and then the remote ones go to whoever has the lightest total, so those far away carry real work. Each sibling accepts or passes on their suggestions, and sees which of their steps can begin.

    stet run --watch    # serves it at http://127.0.0.1:8081, and prints the mail that it would send
    stet test           # checks the code and runs its tests
    stet prove          # proves the claims

Create an account with the code that's printed, start a list, and send your siblings the link on the Family screen. It needs Node 22.15 or later, and some tests need Chromium and Python 3. NOTES.md has the rules in full.

## What's proved, and what's only tested

| Rule | How we know |
|-|-|
| The in-person steps are shared out first. Each step goes to the lowest running total among those who could take it and haven't passed, and an in-person one never goes to a distant sibling | Proved of `share_out`, for any siblings and steps. Adding up the totals that it starts from, and showing its answer, are only tested, against a plain model on random histories |
| No saved suggestion has a distant sibling do an in-person step, and the suggestions go by the open steps and the siblings as they are now | Checked on every save. That they're renewed when a total changes is only tested |
| A step keeps its passes, in order, until its wording, minutes or place is edited. Whoever hands it back or is released from it is among them, unless they're leaving | Proved for every mutation. That the sharing-out is given those passes is checked on every save. That an edit does forget them, and that leaving adds none, are only tested |
| A step becomes someone's duty only by their own call, and nobody else can change what it asks or finish it | Proved for every mutation |
| Only its holder or the organizer can take a step away, and nobody can erase another's finished step, short of the organizer deleting the whole list | Proved for every mutation. That the others have left first is checked on every save |
| Only the organizer lets someone in, removes someone else or changes who lives nearby, and only a family's siblings change its needs | Proved for every mutation |
| A step can begin exactly when it isn't done and every earlier one is | Proved of `can_begin`, and no need is saved with its steps done out of order. The lists on the screen are only tested |
| Nobody outside a family can read its needs | The rows are private, and it's proved that a caller only gets the key to their own family's. Tests look for other leaks on each route |

Nothing about the page or the mail is proved. Their tests use several people at once, stale screens, lost replies and restarts.

Each call reads all of its family's needs, so it slows as their history grows. test/largest_family.py runs twelve siblings with 1,000 open steps and 500 finished needs, where no call took more than a tenth of a second on our machine.

## Reading the code
- src/sharing.stet decides who is asked, and src/rounds.stet feeds it.
- src/need.stet, duties.stet and planning.stet say what can happen to a step.
- src/state.stet has the tables and the rules that every save has to pass, and src/access.stet says who may see and do what. The files that src/routes.stet lists export what the page calls.
- site/src/ is the page, which starts in app.stet. It uses Stet's own look, tables, sortable list, tabs, menus, dialogs and toasts. The bars are drawn by hand, since Stet has no part for charts.
- After changing a saved type, run `stet accept`.

## Putting it online
Stet's pages are experimental. The server starts with no settings, but nobody can create an account until it can send mail. To try a built server on your own machine, set SMTP=log, which prints the mail.

For a hosting service, run `stet release --verify --target x86_64-linux-gnu` and then `stet deploy docker`, which adds a Dockerfile and out/backup. Ship everything in out/, and give it these settings. `stet doc DEPLOY BACKUPS` has the rest.
- HOST=0.0.0.0 serves other machines, and PORT is 8080 by default. HOSTS lists the names that people call it by, separated by commas, such as notes.example.com or a router's nas.lan or nas.fritz.box. The server refuses any other, apart from an address or a local name such as localhost.
- STET_BEHIND_PROXY=https says that a proxy in front of it handles TLS. With no proxy, as on a local network, set it to `none`. Passwords and cookies then travel unencrypted.
- DATA is the folder that it saves in, which has to be on a disk that lasts. After the first start, set DATA_THERE=1, so that it won't start empty if that disk is missing. Back it up with `out/backup --from FOLDER --to NEW_FOLDER`, and never with cp.
- SMTP is the mail relay's HOST:PORT, and SMTP_LOGIN is user:password@HOST if it needs a login. MAIL_FROM is the sender's address, and SITE_URL is where a mail's links lead.
