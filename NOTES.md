# Notes

## Open questions
The brief is silent on these. Each has the answer that the app gives today.

- **May someone turn a suggestion down?** Yes. It then goes to the lowest total among those who haven't passed on it, since otherwise it would come straight back.
- **Does finished work stay in a running total?** Yes, until the organizer starts a fresh tally. Otherwise whoever finishes quickly would be handed more.
- **May a distant sibling volunteer for an in-person step?** Yes, as they might on a visit. It's never suggested for them.

## Rules that always hold

### Who may see and do what
- A visitor can only sign in, create an account or reset a password.
- Anyone with an account can start a family, and is then its organizer, or can ask to join one by its link. A person is in one family at a time.
- Someone who has the link, or is waiting to be let in, sees only the father's name and the organizer's.
- Nobody outside a family sees or changes its needs, its steps or its totals.
- Every sibling sees all of their family's needs, and can add and edit them.
- Only the organizer lets someone in, records who lives nearby, removes someone, changes the family's details or hands the role on.
- A family's organizer is always one of its siblings.

### Suggestions
- An in-person step is never suggested for a distant sibling.
- The in-person steps are shared out first, and then the remote ones.
- Each suggestion goes to the lowest running total of minutes among those who could take it. A running total is what someone has done, what they've accepted, and what has been suggested for them so far.

### Duties
- A step becomes someone's duty only when they accept it themselves. Not even the organizer can do that for them.
- Nobody is held to something that they didn't accept: only the sibling who has a step can change its wording, its minutes or its place.
- Only that sibling or the organizer can take a step off their hands.
- A step can begin only when every step before it is done, and nobody can finish it sooner.
- Only the sibling who has a step can finish it, and nobody else can take away the credit while the family lasts.

## Other rules
