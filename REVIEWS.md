# Reviews

Both bugs below have been fixed. NOTES.md has the owner's answers about Undo, steps that are taken away, Call off's question and "I did this".

## 9 January 2027, after "I did this"

One bug was found. In each case Maya organizes and lives nearby, and Noor and Theo are far away. The need is "Furnace": "Get quotes" (45 minutes), "Book the visit" (10), "Let them in" (120, in person) and "Pay the bill" (15).

### Bug: the date moves around a step that I accepted, and I'm not told
**Input.**
1. Furnace is needed by 10 March, and Noor accepts "Get quotes".
2. Maya moves it to 20 March. Noor gets a notice, and doesn't press "Got it".
3. On the need's screen, which says "Needed by Mar 20", Noor volunteers for "Pay the bill". She then marks "Get quotes" done. Her only unfinished step is now one that she took on for the 20th.
4. Maya moves the date to 10 March.

**The right answer.** Noor is shown that the date was the 20th and is now the 10th. NOTES.md has it as a rule that always holds: "While someone has an accepted, unfinished step in a need, nobody else can change its title, notes or date without their being shown what differs." It also says that a notice goes when the values are "back as they were", but this step was never hers for the 10th.

**What the program did.** Her notice vanished, and she got no mail. "Pay the bill" is still hers, and is due ten days sooner than she agreed to, with nothing to mark the change. If Maya picks 11 March in step 4, the notice says "Was March 10, Now March 11", so nine days sooner reads as one day later.

### For the owner to decide
Each of these was seen, and may be deliberate.
- **Should Undo, after Mark done, put the minutes back?** Noor mistypes 450 for 45, adds a note, saves and presses Undo. She then has 7 h 30 min to do, and the estimate is lost. If she hands the step back, it's shared out as 450 minutes. Her note goes too, without the question that Reopen asks.
- **Should someone be told when their step is taken away?** Theo accepts "Book the visit", and Maya releases it or calls Furnace off. He gets no mail or notice, so he may still do it.
- **Should reopening a step show what has changed meanwhile?** Noor finishes "Get quotes", Maya changes the date, and Noor reopens it from a screen with the old date. It's her duty again, with no notice.
- **Should "I did this" work ahead of an earlier step?** Theo can't record "Pay the bill" while the quotes are open, so the family goes on being asked to pay it. This is the open question in NOTES.md.
- **Should a routine recover from a clock that was ahead?** After one hour with the clock a year ahead, weekly Groceries has a need for March 2028 on the list, and adds none for the year between. Nothing shows as held up. README.md gives the remedy, but nobody is warned.

### What was tried, and held
- **The built server:** two minutes of random calls from eight callers at once, with stale screens, leaving and rejoining, fresh tallies, routines and six kills. No call got a 500, and the list and totals were the same after each of the three kills that were compared. With 3,000 finished needs and 1,000 steps to do, the minutes done added up, and no call took a tenth of a second.
- **"I did this", on the page:** a reload, Escape, odd minutes, notes at the limit, and 360 pixels wide. While its form was open, someone else recorded the step, called the need off, or removed the sibling.
- **The edit forms:** a step recorded while it was being moved or removed, and a routine reordered, changed, skipped or stopped by someone else. Also lost replies, and drafts of "Repeat this" for two needs.
- **Odd values:** the years 1 and 9999, far eastern and western time zones, the largest step ids, and notes with markup, control characters and mixed line endings.

## 9 January 2027, a second look at the same code

One small bug was found. The family and Furnace are as above, and the bug above is still there.

### Bug: finished steps can be reordered, which changes who may reopen and when the need ended
**Input.**
1. Noor finishes "Get quotes", and then Theo finishes "Book the visit". Noor can't reopen hers: "The next step has been done since."
2. Noor opens Edit, where both steps are drawn locked. She drags "Get quotes" below "Book the visit", and saves.

**The right answer.** The finished steps stay in the order that they were done. NOTES.md lets a sibling "reorder the unfinished steps", and reopen a finished one only "until the next one is done". So Theo can still reopen his, and Noor can't.

**What the program did.** It saved the new order, so the need says that the visit was booked before the quotes were got. Theo's Reopen was refused with "The next step has been done since", though nobody had done anything since, so he can't correct his minutes. Noor's Reopen worked, which removed her note and made the step hers to do again.

It also makes the Finished list wrong. Noor does the quotes on 1 March, and Theo does the other three on 20 March. If the quotes are then moved to the end, "Ended" goes from Mar 20 to Mar 1.

### For the owner to decide
Each of these was seen, and may be deliberate.
- **Should Call off warn that it deletes a need with no finished step?** It says only "Its unfinished steps will be dropped", but the title and notes go for good, and it isn't under Finished. Any sibling can do it while nobody else has a step. A phone number that Maya added to the notes while Noor's question was open went too, with no request for another look.
- **Should anyone be mailed when a step needs a volunteer?** Maya, the only one nearby, passes on driving Dad. Nobody is mailed, so the others only find out if they open the app.
- **Should a refused mail be tried again?** Noor's mailbox is full (552) when her first suggestion is made. That mail is dropped after one try, and NOTES.md gives her no other until she has answered the suggestion that she never heard of.
- **Should the organizer be able to correct a former sibling's name?** Theo renames himself "Maya took the money" and then leaves. That stays beside his finished steps, and nobody in the family can change it.
- **Should "Count everything" ask first?** One press forgets when the tally began, and a fresh tally can only begin from now. "Start a fresh tally", beside it, does ask.
- **Should a routine's first date go by the reader's day?** At 7 pm in Los Angeles, choosing today is refused with "Choose today or a later date." README.md says that a routine's days are UTC days, but the form doesn't.
- **Should a called-off need's "Ended" be the day that it was called off?** One that was called off on 20 March is listed and sorted as Mar 1, the day of its last finished step.
- **Should a template keep a title that was typed?** "A repair" replaces "Fix the leak over the porch" with "Get the furnace repaired". It asks only before replacing steps.

### What was tried, and held
Most of this used the built server, with Chromium and a mail relay on the same machine.
- **Upgrades and files:** random histories saved by two earlier builds (a9d20a5 and e6d897d) opened with the same list, totals and names, and took 400 more random turns each with no 500. The server refused to start on a data file that was cut short, or on a folder that another was using.
- **Mail:** after a refused address or a full mailbox, later mails still went, to that person and to the others.
- **Two people editing one need:** twenty pairs of rewording, removing, adding, reordering and changing the notes, and a step edited, finished, reopened or handed back under an open form. Nobody's change was silently undone. When Mark done's form left the screen, its note was quoted.
- **Doing it twice:** double clicks on Accept, Pass, Let in and Remove step, and double taps on Let in, didn't reach the next row. Lost replies to leaving, removing, letting in, handing over and deleting the list showed no error.
- **Accounts:** a shared browser showed the next person no draft, and Back after signing out showed no need. Open screens followed being let in and removed. Names that were blank, the same as another's, emoji or markup were refused or shown plainly.
- **The largest list, on the page:** with twelve siblings, 1,000 steps to do and 1,500 finished needs, each screen was drawn within two seconds. On smaller lists, Balance's table followed people joining and leaving, and the Finished list sorted and searched. Some 2,000 random presses in two tabs gave no error.
