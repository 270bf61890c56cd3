# Notes

## Open questions about the spec
- **May the same item be asked twice running?** The brief says to start with the best sellers that a cashier doesn't know. Taken strictly, that asks for a code straight after showing it. So an item sits out two prompts if there are other unknown ones to ask. With two left, they take turns, and the last one is asked straight after its code is shown.
- **Is "I don't know" an answer?** We count it as one that doesn't match, so it makes a known item unknown.
- **Who sees a cashier's results?** The brief only limits cashiers. Supervisors and admins see everyone's.
- **May anyone join?** We assume not, since sales counts are the store's own business. A supervisor invites each cashier.
- **Should coverage stand up to a cashier who cheats?** We assume not. They can read every code under My progress while they answer, and there's no limit on how fast or how often they answer. Every answer is kept, so a script could also fill the server's memory.
- **Is a pasted `Bananas, 1,850` a mistake?** It's read as the code 1 and a count of 850, though it may be a count with no code. Only the preview shows that. We could refuse a code that's shorter than the store's shortest.

## Rules that must always hold
Who may do what:
- A visitor can only sign in, or choose a password by a mailed link.
- A cashier can practice, and see the produce list and their own results. They never see anyone else's.
- A supervisor can also change the produce list and its counts, see everyone's results, and invite or disable cashiers.
- An admin can also give roles.

The produce list:
- Only a supervisor or an admin changes an item, a code or a count.
- No two items have the same code or the same name, so a code rings up one thing and a prompt has one right answer.
- Nobody's save overwrites a change that they haven't seen. New counts are saved together or not at all.

Practice:
- An item is known when my last two answers for it match its current code.
- My coverage is the weekly sales of the items that I know, divided by all weekly sales.
- I'm given the best sellers that I don't know first, and never one that I know while there's one that I don't.
- A wrong code shows me what the customer would have been charged for.
- Submitting one prompt twice counts once. The first answer stands.
- Nobody can answer for me, and nobody can change or remove an answer, not even I.
- When the counts change, everyone's coverage and practice order change with them, and nobody loses an answer.

## Other rules that a user would notice
- A code is 1 to 8 digits, and 0411 isn't 411. A name is up to 60 characters, and case, extra spaces and invisible characters don't tell two items apart. A count is from 0 to 1,000,000, and the list holds up to 2,000 items.
- A percentage is rounded down to a tenth. With no sales at all, there's no coverage to show.
- Items that sell equally well are taught in order of name. One with a count of 0 adds nothing to coverage. It's taught last, or while the last ones that sell sit out.
- Once every item is known, the drill reviews the one that has waited longest.
- After a miss, the till shows the right code. Something that isn't a code at all, such as a blank, isn't an answer.
- A prompt follows changes to the list until the cashier starts typing. If it's no longer due when they submit it, the answer isn't counted, and they're told so.
- Renaming an item keeps its answers. Changing its code and changing it back does too. Removing it and adding it again doesn't.
- Cashiers can look up every code and count under My progress.
- "Lately rung up as" goes by a cashier's last two answers for an item, and today's codes.
- The team is the cashiers who have accepted their invitation and aren't disabled. Supervisors can practice, but aren't in it.
- A season's counts stay on the supervisor's device until they're saved or canceled, and come back when that supervisor next opens the form. An item that's removed while the form is open drops out of it. If one that they'd counted is removed while it's closed, their counts are only listed, to copy.
- A pasted row updates the item that has its name, or adds one. A paste removes nothing, and one bad row stops all of it.
- A paste's columns are the name, the code and the count, unless its first line is a heading that gives another order. A heading has no digits, one column with the word Name, and another with Code or PLU. Any other first line is read as a row.
