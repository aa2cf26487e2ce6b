# Notes

There are no open questions about the spec.

Each subject begins with the rules that must always hold. Its other rules are those that SPEC.md and README.md don't give. README.md explains the words.

## The family
These always hold:
- A visitor can only sign in, create an account or reset a password. Anyone with an account can start a family, and is then its organizer, or can ask to join one by its link. A person is in one family at a time.
- Nobody outside a family sees or changes its needs, routines, steps, suggestions or totals. Someone who has the link, or is waiting to be let in, sees only the father's name and the organizer's.
- Every sibling sees all of their family's needs and routines, and can add and edit them. Only they change its needs and suggestions, except when a routine adds a need that's due, which is then shared out.
- The organizer is one of the siblings. Only the organizer lets someone in, records who lives nearby, removes someone, changes the family's details or hands the role on.
- A family goes on seeing the name that someone had when they left or were removed, whatever they do afterwards, even as they ask to join again. Once they're let in, it sees their current name throughout.

Other rules:
- Making a new link stops the old one, but whoever has already asked goes on waiting.
- When someone leaves or is removed, their unfinished steps are shared out again. If they come back, they're the last to have joined.
- The organizer has to hand the role on before leaving. The last sibling left can delete the list, with its routines.
- Someone who had gone before names were kept has the name that they had when that began.
- A family has up to 12 siblings and 12 people waiting.
- From 360 pixels wide up, an ordinary name breaks only between words, and "Organizer" is shown whole.

## Needs
These always hold:
- A step can begin only when every step before it is done, and nobody can finish it sooner. Finished steps stay in the order that they were done: the edit form can't move one, and an edit that does is refused. An order that an earlier build saved stays as it is.
- A need that's called off asks nothing of anyone, and Call off never deletes a need unless its question said so.

Other rules:
- Needs are listed in the order that they're shared out. A date that has passed is only marked.
- A need has 1 to 20 steps, each of 1 to 1,440 minutes. While 50 needs are under way, no other can be added, and a finished one can't be reopened or given a new step. Finished needs are kept without limit.
- Any sibling can reorder the unfinished steps, even accepted ones. If a step is accepted or finished while their form is open, the form puts it back as it was, even if they had removed it, and a finished one goes back to its place.
- Reloading the edit form quotes what was typed, and doesn't put it back in the fields.
- Call off drops a need's unfinished steps and keeps the rest. If none is finished, it deletes the need and its notes for good. Adding a step to a need that was called off puts it under way again.
- Call off is refused, with a request for another look, if the title, the notes, the date or which steps are finished differ from when its question was asked.

## Suggestions and the tally
These always hold:
- The in-person steps are shared out first, and never suggested for a distant sibling.
- Each suggestion goes to the lowest running total among those who could take it. A running total is what someone has done, what they've accepted, and what has been suggested for them so far.

Other rules:
- Accepting a suggestion, finishing an accepted step in the time estimated, or doing both at once, leaves the other suggestions as they were. Any other change to the steps, the siblings or the tally shares out again whatever hasn't been accepted.
- A fresh tally stops counting finished work, but not accepted work. The organizer can go back to counting everything.
- Who joined first, and whether work was finished before a fresh tally, go by what really came first, even if the server's clock was set back in between. The later of the two is then dated by the earlier.

## Passes
These always hold:
- A step is never suggested for someone who has passed on it, until that step is edited. Handing it back, or having it released, counts as passing on it, and nothing else does, not even leaving or being removed.

Other rules:
- Only an edit of a step's wording, minutes or place clears its passes, whether it's open or the editor's own. Correcting the minutes while finishing, or undoing that, isn't such an edit.
- While a step is open, "Passed on by" names each person once, in the order that they first passed, even the reader or someone who has left. An accepted or finished step doesn't show its passes.

## Duties
These always hold:
- A step becomes someone's duty only when they accept it themselves. Not even the organizer can do that for them.
- Only the sibling who has accepted a step can finish it, or change its wording, its minutes or its place. Only they or the organizer can take it off their hands, whether by releasing it or by calling off its need. A finished step stays in their name while the family lasts.
- Accept, Volunteer and "I did this" are refused, with a request for another look, if the need's title, notes or date differ from when the screen was drawn. The other buttons go by the step alone.

Other rules:
- Anyone can volunteer for a step that hasn't been accepted, even one that they passed on, or an in-person one when they live far away. Someone who moves away keeps the in-person steps that they'd accepted, which are marked as taking a trip.
- Whoever finishes a step can correct its minutes and leave a note. They can reopen it until the next one is done or the need is called off, which makes it their accepted step, removes the note and keeps the corrected minutes.
- Undo, which follows Mark done, is Reopen with the minutes that the step had before.

## "I did this"
These always hold:
- Any sibling can finish a step that can begin and that nobody has accepted, with "I did this". It records the step only in their own name, and counts its minutes once, even if a reply is lost or two people press together.
- It happens whole or not at all. Cancelling it, or a refusal, changes nothing, and never leaves the step accepted.

Other rules:
- It's on the need's screen and on Your share, and is quieter than Accept. It asks what Mark done asks, and has no Undo. It doesn't matter who the step was suggested for or who has passed, and a distant sibling isn't asked about being there.
- It's refused if the step has been edited, removed or accepted since the screen was drawn. Its form stays open, with what was typed, even if the step leaves the screen behind it.

## Notices and losses
These always hold:
- While someone has an accepted, unfinished step in a need, nobody else can make its title, notes or date differ from what they last agreed to without their being shown a notice of what differs, on Your share and on the need's screen.
- While someone is in the family, nobody else can release their accepted step, or call it off, without Your share naming it as a loss.
- Only that sibling sees a notice or a loss, and neither blocks anything or changes a suggestion.

Other rules:
- A notice gives the earlier and the present value of each of the three that differs. "Earlier" is from before the edit that raised it, however many follow and whoever makes them.
- One's own edit raises no notice, and leaves a standing one in place. If someone else then undoes that edit, the notice stays, and gives what the sibling wrote as the earlier value.
- A notice goes when its sibling presses "Got it", accepts or volunteers for a step of that need, or has no unfinished step left there, or when all three values are back as they were. "Got it" is refused if any of the three differs from what their screen showed.
- Reopen and Undo bring no notice: neither one that has gone, nor one of what changed while that sibling had nothing to do in the need.
- A loss names the step and its need, as both were worded then, and says which of the two happened, even if the need has gone. Losses are listed in the order that they happened, and one's own doing brings none.
- A loss stays until its sibling presses its "Got it", takes that step again with Accept, Volunteer or "I did this", or is no longer in the family.

## Mail
These always hold:
- One account's requests to join cause at most one mail to a family in any 24 hours.

Other rules:
- The organizer is emailed when someone asks to join. The 24 hours count from when the last mail about that account went, whoever organizes by then. Every request shows on the Family screen, mailed or not.
- A sibling is emailed when a change that they didn't make lets one of their steps begin, gives them a suggestion when they had none, or gives them a loss or a notice. They aren't emailed again while that notice stands.
- A mail says nothing about the father, and each person can turn them off. Mails of one kind that are still waiting to be sent to someone go as one.

## Routines
These always hold:
- Each of a routine's dates goes on the list at most once, whatever happens to that need, the server or its clock.
- A routine makes nothing anyone's duty, and never edits or removes a need that's already on the list, even when it's edited or stopped.
- While the server runs, no due date is forgotten: within an hour it has appeared, been skipped or dropped, or is shown as held up.
- An edit from a stale form never silently undoes someone's change to a routine, or brings back a date.

Other rules:
- A routine has a title, notes and steps as a need does, a first date, an interval of 1 to 52 weeks or 1 to 12 months, and a lead of 0 to 14 days, which is 7 at first. A family has up to 20, and each outlasts its author's leaving.
- "Repeat this", on any need, fills in the form with its title, notes and steps, and leaves the first date to be chosen.
- The Needs screen lists the routines by next date, the older first on a tie, with each one's interval and when it next appears.
- Dates count from the first date, or from the next date once that or the interval has been changed. A month that's too short uses its last day, and later months go back to the original day.
- A first date, or a changed next date, must be today or later, and after the last date that the routine put on the list. So a date that was skipped can be chosen again.
- A date is due from its lead's number of days before it, and appears even if the last need is unfinished. One that's due when its routine is added or edited appears at once, if there's room, as a change that the sibling who saved it has made.
- The need that appears is an ordinary one, with open steps and no passes or finishing notes, and nothing that's done to it affects the routine. It stays marked as coming from a routine, even once that has been stopped.
- A due date is held up while 50 needs are under way, or three or more of that routine's are, counting any that have been reopened. The routine and everyone's Your share give each reason that applies. It appears within an hour of there being room: the earliest date first, and the older routine on a tie.
- A date that hasn't appeared is dropped once it has passed and the routine's following date is due, whether it was held up or the server was down.
- Any sibling can stop a routine, or skip its next date unless the calendar, which ends with 9999, has no later one. Both are refused, with a request for another look, if the routine or its next date has changed since the screen was drawn, even if it has been changed back.
