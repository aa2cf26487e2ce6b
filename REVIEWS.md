# Reviews

## 9 January 2027, after "I did this"

One bug was found. In each case Maya organizes and lives nearby, and Noor and Theo are far away. The need is "Furnace": "Get quotes" (45 minutes), "Book the visit" (10), "Let them in" (120, in person) and "Pay the bill" (15).

### Bug: the date moves around a step that I accepted, and I'm not told
**Input.**
1. Furnace is needed by 10 March, and Noor accepts "Get quotes".
2. Maya moves it to 20 March. Noor gets a notice, and doesn't press "Got it".
3. On the need's screen, which says "Needed by Mar 20", Noor volunteers for "Pay the bill". She then marks "Get quotes" done. Her only unfinished step is now one that she took on for the 20th.
4. Maya moves the date to 10 March.

**The right answer.** Noor is shown that the date was the 20th and is now the 10th. NOTES.md has it as a rule that always holds: "While someone has an accepted, unfinished step in a need, nobody else can change its title, notes or date without their being shown what differs." It also says that a notice goes when the values are "back as they were", but this step was never hers for the 10th.

**What the program did.** Her notice vanished, and she got no mail. "Pay the bill" is still hers, and is due ten days sooner than she agreed to, with nothing to mark the change. If Maya picks 11 March in step 4, the notice says "Was March 10, Now March 11", so nine days sooner reads as one day later.

### For the owner to decide
Each of these was seen, and may be deliberate.
- **Should Undo, after Mark done, put the minutes back?** Noor mistypes 450 for 45, adds a note, saves and presses Undo. She then has 7 h 30 min to do, and the estimate is lost. If she hands the step back, it's shared out as 450 minutes. Her note goes too, without the question that Reopen asks.
- **Should someone be told when their step is taken away?** Theo accepts "Book the visit", and Maya releases it or calls Furnace off. He gets no mail or notice, so he may still do it.
- **Should reopening a step show what has changed meanwhile?** Noor finishes "Get quotes", Maya changes the date, and Noor reopens it from a screen with the old date. It's her duty again, with no notice.
- **Should "I did this" work ahead of an earlier step?** Theo can't record "Pay the bill" while the quotes are open, so the family goes on being asked to pay it. This is the open question in NOTES.md.
- **Should a routine recover from a clock that was ahead?** After one hour with the clock a year ahead, weekly Groceries has a need for March 2028 on the list, and adds none for the year between. Nothing shows as held up. README.md gives the remedy, but nobody is warned.

### What was tried, and held
- **The built server:** two minutes of random calls from eight callers at once, with stale screens, leaving and rejoining, fresh tallies, routines and six kills. No call got a 500, and the list and totals were the same after each of the three kills that were compared. With 3,000 finished needs and 1,000 steps to do, the minutes done added up, and no call took a tenth of a second.
- **"I did this", on the page:** a reload, Escape, odd minutes, notes at the limit, and 360 pixels wide. While its form was open, someone else recorded the step, called the need off, or removed the sibling.
- **The edit forms:** a step recorded while it was being moved or removed, and a routine reordered, changed, skipped or stopped by someone else. Also lost replies, and drafts of "Repeat this" for two needs.
- **Odd values:** the years 1 and 9999, far eastern and western time zones, the largest step ids, and notes with markup, control characters and mixed line endings.
