# Notes

## Open questions about the spec
- **May the same item be asked twice running?** The brief says to start with the best sellers that a cashier doesn't know. Taken strictly, that asks for a code straight after showing it. So an item sits out two prompts if there are other unknown ones to ask.
- **Is "I don't know" an answer?** We count it as one that doesn't match, so it makes a known item unknown.
- **Who sees a cashier's results?** The brief only limits cashiers. Supervisors and admins see everyone's.
- **May anyone join?** We assume not, since sales counts are the store's own business. A supervisor invites each cashier.

## Rules that must always hold
Who may do what:
- A visitor can only sign in, or choose a password by a mailed link.
- A cashier can practice, and see the produce list and their own results. They never see anyone else's.
- A supervisor can also change the produce list and its counts, see everyone's results, and invite or disable cashiers.
- An admin can also give roles.

The produce list:
- Only a supervisor or an admin changes an item, a code or a count.
- No two items have the same code or the same name, so a code rings up one thing and a prompt has one right answer.
- Nobody's save overwrites a change that they haven't seen. New counts are saved together or not at all.

Practice:
- An item is known when my last two answers for it match its current code.
- My coverage is the weekly sales of the items that I know, divided by all weekly sales.
- I'm given the best sellers that I don't know first, and never one that I know while there's one that I don't.
- A wrong code shows me what the customer would have been charged for.
- Submitting one prompt twice counts once. The first answer stands.
- Nobody can answer for me, and nobody can change or remove an answer, not even I.
- When the counts change, everyone's coverage and practice order change with them, and nobody loses an answer.
