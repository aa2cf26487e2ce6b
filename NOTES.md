# Notes

## Open questions
- Should Reopen or Undo show what changed in a need while the sibling had nothing left to do there? Noor finishes her last step, Maya moves the date, and Noor reopens the step. It's her duty again, for a date that she never agreed to. As before, she gets no notice, since she had no unfinished step when it moved.

## Rules that always hold

### Who may see and do what
- A visitor can only sign in, create an account or reset a password.
- Anyone with an account can start a family, and is then its organizer, or can ask to join one by its link. A person is in one family at a time.
- Someone who has the link, or is waiting to be let in, sees only the father's name and the organizer's.
- Nobody outside a family sees or changes its needs, its routines, its steps, its suggestions or its totals.
- Only a family's siblings change its needs and suggestions, except that a routine adds a need when its date is due, which is then shared out.
- Every sibling sees all of their family's needs and routines, and can add and edit them.
- Only the organizer lets someone in, records who lives nearby, removes someone, changes the family's details or hands the role on.
- A family's organizer is always one of its siblings.
- One account's requests to join cause at most one mail to a family in any 24 hours.
- A family goes on seeing the name that someone had when they left or were removed, whatever they do afterwards. If they're let in again, it sees their current name throughout.

### Suggestions
- An in-person step is never suggested for a distant sibling.
- A step is never suggested for someone who has passed on it or handed it back, until that step is edited.
- Nobody is listed as having passed on a step unless they passed on it, handed it back or were released from it.
- The in-person steps are shared out first, and then the remote ones.
- Each suggestion goes to the lowest running total of minutes among those who could take it. A running total is what someone has done, what they've accepted, and what has been suggested for them so far.

### Duties
- A step becomes someone's duty only when they accept it themselves. Not even the organizer can do that for them.
- Nobody is held to something that they didn't accept: only the sibling who has a step can change its wording, its minutes or its place.
- Accept, Volunteer and "I did this" are refused, with a request for another look, if the need's title, notes or date differ from what they were when the screen was drawn. The other buttons go by the step alone.
- Only that sibling or the organizer can take a step off their hands.
- A need that's called off asks nothing of anyone.
- Call off never deletes a need unless its question said so.
- A step can begin only when every step before it is done, and nobody can finish it sooner.
- Finished steps stay in the order that they were done. The edit form can't move one, and an edit that changes their order is refused. A need that an earlier build let someone reorder stays as it is.
- Only the sibling who has accepted a step can finish it. If nobody has, any sibling can, with "I did this". It stays in their name while the family lasts.
- "I did this" happens whole or not at all. Cancelling it, or a refusal, changes nothing, and never leaves the step accepted.
- It records a step only in the name of the sibling who pressed it, and counts its minutes once, even if a reply is lost or two people press together.

### Notices
- While someone has an accepted, unfinished step in a need, nobody else can make its title, notes or date differ from what they last agreed to without their being shown what differs. They get a notice, on Your share and on the need's screen, and only they see it.
- While someone is in the family, nobody else can release their accepted step, or call off its need before it's finished, without their being told. Your share names each such step, and only they see it.
- Neither of those blocks anything, or changes a suggestion.

### Routines
- Each of a routine's dates goes on the list at most once, whatever happens to that need, the server or its clock.
- A routine makes nothing anyone's duty, and never edits or removes a need that's already on the list.
- While the server runs, no due date is forgotten: within an hour it has appeared, been skipped or dropped, or is shown as held up.
- An edit from a stale form never silently undoes someone's change to a routine, or brings back a date.

## Other rules
- A notice gives the earlier and the present value of each of the three that differs. "Earlier" is from before the edit that raised it, however many follow and whoever makes them.
- A notice goes when its sibling presses "Got it", when they have no unfinished step left in that need, or when all three values are back as they were. Reopening a step doesn't bring it back. "Got it" is refused if any of the three differs from what their screen showed.
- A successful Accept or Volunteer counts as "Got it" for that need, so a later change brings a new notice and mail. No other button counts.
- One's own edit raises no notice, and leaves a standing one in place. If someone else then undoes that edit, the value isn't taken to be back as it was: the notice stays, and gives what the sibling wrote as the earlier value.
- A step that someone else has released or called off is named with its need, as both were worded then, and with which of the two happened, even if the need has gone. They're listed in the order that they were lost. Each stays until its sibling presses its "Got it", takes that step again with Accept, Volunteer or "I did this", or is no longer in the family. One's own doing brings no word and no mail.
- A sibling may pass on a suggestion. It then goes to the lowest total among those who haven't passed on it.
- Finished work stays in a running total until the organizer starts a fresh tally.
- A distant sibling may volunteer for an in-person step, as they might on a visit.
- A tie between totals goes to a distant sibling, and then to whoever joined first, whatever the clock said. Someone who leaves and comes back is then the last to have joined.
- Needs are shared out and listed by their dates, soonest first. Those with no date follow, oldest first. A date that has passed is only marked.
- Accepting a suggestion, finishing an accepted step in the time estimated, or doing both at once with "I did this", leaves the other suggestions as they were. Any other change to the steps, the siblings or the tally shares out again whatever hasn't been accepted.
- A step that nobody could take, because all have passed or nobody is nearby, is shown to everyone as needing a volunteer.
- Anyone can volunteer for a step that hasn't been accepted, even one that they passed on.
- "I did this" is only for a step that can begin. It's on the need's screen and on Your share, and is quieter than Accept. It asks for the minutes, starting from the estimate, and an optional note, within Mark done's limits. It doesn't matter who the step was suggested for or who has passed, and a distant sibling isn't asked about being there.
- A step that's recorded in that way is a finished step like any other. If it's reopened, it's that sibling's accepted step, so the thanks that follow have no Undo.
- "I did this" is refused if the step has been edited, removed or accepted since the screen was drawn. Its form stays open, with what was typed, even if the step leaves the screen behind it.
- Handing a step back, or having it released, counts as passing on it. Leaving or being removed doesn't.
- A pass lasts, whoever accepts, volunteers for, finishes, reopens, hands back or releases the step afterwards, and whoever leaves.
- A step's passes are forgotten only when someone edits its wording, its minutes or its place, whether it's open or their own. Correcting the minutes while finishing, or undoing that, isn't such an edit, and nor is reordering the steps or editing the rest of the need.
- While a step is open, "Passed on by" names each of them once, in the order that they first passed, even the reader or someone who has left. An accepted or finished step doesn't show its passes.
- Someone who moves away keeps the in-person steps that they'd accepted, which are marked as taking a trip.
- Whoever finishes a step can correct its minutes and leave a note for the others. They can reopen it, which removes the note, until the next one is done or the need is called off. That keeps the corrected minutes.
- Undo, which follows Mark done, reopens the step with the minutes that it had before, and shares out again from those. It's refused when Reopen would be.
- Any sibling can reorder the unfinished steps, even accepted ones, and can change a need's title, notes and date.
- If a step is accepted or finished while someone is editing its need, their form puts that step back as it was, even if they had removed it. A finished one also goes back to its place.
- Calling off a need drops its unfinished steps and keeps the rest. If someone else has accepted one, only the organizer can do that. Adding a step puts it under way again.
- If no step is finished, Call off deletes the need and its notes for good. It's refused, with a request for another look, if the title, the notes, the date or which steps are finished differ from when its question was asked.
- A fresh tally stops counting finished work, but not accepted work. The organizer can go back to counting everything.
- Work that's finished after a fresh tally counts, and work that was finished before it doesn't, even if the server's clock has been set back in between. The later of the two is then dated by the earlier, and not by the clock.
- When someone leaves or is removed, their unfinished steps are shared out again, and their finished ones stay in their name.
- Someone who had gone before names were kept has the name that they had when that began.
- A former sibling who asks to join again is listed under the name that the family last knew, until they're let in.
- The organizer has to hand the role on before leaving. The last sibling left can delete the list.
- Making a new link stops the old one, but whoever has already asked goes on waiting.
- A sibling is emailed when someone else's change lets one of their steps begin, or gives them a suggestion when they had none. They're also emailed when a notice appears, and not again while it stands, and when someone else releases or calls off a step of theirs. The organizer is emailed when someone asks to join. A mail says nothing about the father, and each person can turn them off.
- Every request to join shows on the Family screen, mailed or not. The 24 hours count from when the last mail about that account went, whoever organizes by then.
- Mails of one kind that are still waiting to be sent to someone go as one.
- A family has up to 12 siblings and 12 people waiting. While 50 needs are under way, no other can be added, and a finished one can't be reopened or given a new step. A need has 1 to 20 steps, each of 1 to 1,440 minutes. Finished needs are kept without limit, and there are no other quotas.
- Reloading the edit form quotes what was typed, and doesn't put it back in the fields.
- From 360 pixels wide up, an ordinary name breaks only between words, and "Organizer" is shown whole.

### Routines
- A routine has a title, notes and steps as a need does, a first date, an interval of 1 to 52 weeks or 1 to 12 months, and a lead of 0 to 14 days, which is 7 at first. A family has up to 20. Any sibling can skip or stop one. It outlasts its author's leaving, and is deleted with the list.
- "Repeat this", on any need, fills in the form with its title, notes and steps, and leaves the need alone. The first date is left to be chosen.
- The Needs screen lists the routines by next date, the older first on a tie, with each one's interval and when it next appears.
- Dates count from the first date. A month that's too short uses its last day, and later months go back to the original day.
- A date is due from its lead's number of days before it. Within an hour a need with that date goes on the list, even if the last is unfinished. Dates that are due when their routine is added or edited appear at once, if there's room.
- That need is an ordinary one, with open steps and no passes or finishing notes. It stays marked as coming from a routine, even once that has been stopped. Editing, finishing or calling it off doesn't affect the routine.
- It's shared out and mailed about like a need added by hand. If it appeared by itself, anyone can be mailed. If it appeared at once, whoever saved the routine isn't.
- A due date is held up while 50 needs are under way, or three or more of that routine's are, counting any that have been reopened. The routine and everyone's Your share say so, and give each reason that applies. It appears within an hour of there being room: the earliest date first, and the older routine on a tie.
- A date that hasn't appeared is dropped once it has passed and the routine's following date is due, whether it was held up or the server was down.
- Editing or stopping a routine affects only dates that haven't appeared. Skip drops its next date, and is refused if the calendar, which ends with 9999, has no later one.
- A first date, or a changed next date, must be today or later, and after the last date that the routine put on the list. So a date that was skipped can be chosen again.
- Changing the next date or the interval restarts the counting from the next date, and other edits don't.
- Skip and Stop are refused, with a request for another look, if the routine or its next date has changed since the screen was drawn, even if it has been changed back.
