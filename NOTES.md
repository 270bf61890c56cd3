# Notes

## Rules that must always hold
Who may do what:
- A visitor can only sign in, or choose a password by a mailed link. Joining is by invitation.
- A cashier can practice, and see the produce list and their own results. They never see anyone else's, and that includes checks and kept shares.
- A supervisor can also change the produce list and its counts, see everyone's results, and invite or disable cashiers.
- An admin can also give roles.

The produce list:
- Only a supervisor or an admin changes an item, a code or a count.
- No two items have the same code, and no item is given another's name or one that can't be seen. So a code rings up one thing, and a prompt has one right answer.
- A store that has already saved such names still starts, with every item and answer, and a supervisor can rename or remove them.
- Nobody's save overwrites a change that they haven't seen. New counts are saved together or not at all.
- No paste changes a listed item's code without my confirming it.
- Going down a season's counts with Enter saves exactly the numbers that I typed.

Practice:
- An item is known when my last two answers for it match its current code.
- My coverage is the weekly sales of the items that I know, divided by all weekly sales.
- I'm given the best sellers that are unknown or due first. While there's one of those, I'm never given a known item that isn't due.
- A wrong code shows me what the customer would have been charged for.
- An answer is only saved against the item that I was shown.
- Submitting one prompt twice counts once. The first answer stands.
- Nobody can answer for me, and nobody can change or remove an answer, not even I.
- When the counts change, everyone's coverage and practice order change with them, and nobody loses an answer.

Checks:
- Cramming never makes a code kept. That takes a right answer at least 20 hours after I learned it, with no miss since.
- One answer passes one check at most, and a check that I took early isn't asked again when its old wait ends.
- A right answer to a prompt that's marked as a check passes it, unless the list or the clock has been changed meanwhile.
- My kept share is never above my coverage.
- Time alone never raises my kept share, changes my coverage, or costs me an answer.

## Other rules that a user would notice
- A code is 1 to 8 digits, and 0411 isn't 411. A name is up to 60 characters, and can't be only spaces and invisible characters. Case, extra spaces, invisible characters, and whether an apostrophe or a double quote is straight or curly don't tell two items apart. A count is from 0 to 1,000,000, and the list holds up to 2,000 items.
- If an old store has two items with one name, each can keep it through a new code or count, but a pasted row with that name is refused until one is renamed or removed. An item with an invisible name can be counted on New season, but an edit has to give it a name.
- A percentage is rounded down to a tenth. With no sales at all, there's no coverage to show.
- Items that sell equally well are taught in order of name. One with a count of 0 adds nothing to coverage. It's taught last, or while the last ones that sell sit out.
- An item sits out two prompts after it's asked, if there are other unknown or due ones to ask. With two left, they take turns, and the last one may be asked straight after its code is shown.
- With nothing unknown or due, the cashier is caught up, and the drill reviews the item that has waited longest.
- "I don't know" is a miss.
- When an answer makes an item known, a wait of 20 hours starts. A right answer at or after the time that its check falls due passes the check, however the item came up, and starts the next wait from that answer: 3 days, then 7, then 21, then 60 each time. An earlier right answer moves nothing. After a miss, the item starts over.
- The first check has no leeway, and falls due when the 20 hours end. Each later one falls due 8 hours before its wait ends. The dates on the screens are when checks fall due.
- Waits go by the cashier's latest unbroken run of answers that match the item's current code, including answers from before there were checks or leeway. A day is 24 hours, by the server's clock, and dates are shown in the reader's time zone.
- "Your last answers" shows what the cashier was told at the time, even for an old answer that now counts as passing a check, or no longer does.
- A known item is due once its check has fallen due, unless its count is 0. The drill orders it exactly as it does an unknown one.
- An item is kept while it's known, has passed a check in that run, and is less than 7 days past the end of its wait, which is 7 days and 8 hours after its check falls due. The kept share is the kept items' sales divided by all sales. An item with a count of 0 shows no date and still lapses, but can pass a check in review.
- Coverage and the kept share needn't resist cheating, and answers aren't limited.
- After a miss, the till shows the right code. Something that isn't a code at all, such as a blank, isn't an answer.
- For a second after "Next item" is clicked or tapped, a press where that button was does nothing, and the cursor stays in the code field. The keyboard and the rest of the keypad work at once. The same goes for "I don't know", if a new prompt follows it with no correction.
- A change to the list never replaces a prompt that's on the till, even if it empties the list. If it has put another item first, or renamed or removed this one, the answer isn't counted, the cashier is told so, and the new prompt follows. Their figures and lists change at once, and reloading Practice or coming back to it gives the new order.
- A check that falls due doesn't replace a prompt that's on the till either. That prompt still counts, and the check comes after it.
- If the server's clock is set back, what's due and what's kept go back with it. A check that's on the till then isn't counted if it's no longer due.
- Renaming an item keeps its answers. Changing its code and changing it back does too. Removing it and adding it again doesn't.
- Cashiers can look up every code and count under My progress.
- "Lately rung up as" goes by a cashier's last two answers for an item, and today's codes.
- The team is the cashiers who have accepted their invitation and aren't disabled. Supervisors can practice, but aren't in it.
- On New season, Enter selects the next row's count, in the table's order and search, and on to the next page. On the very last row it selects that count again. It never saves from a count or the search box, even with Shift held. If someone else's change replaces the count that the cursor is in, the new one is selected.
- A season's counts stay on the supervisor's device until they're saved or canceled, and come back when that supervisor next opens the form. An item that's removed while the form is open drops out of it. If one that they'd counted is removed while it's closed, their counts are only listed, to copy.
- A pasted row updates the item that has its name, or adds one. A paste removes nothing, and one bad row stops all of it.
- A paste that changes listed items' codes says how many, and can't be saved until a box is ticked. The tick is cleared when an item, its old code or its new code in those changes becomes different, even if the text is then put back. A new count or another order of rows doesn't clear it. After a reload or Back, a paste that had been ticked is only quoted, to copy.
- A paste's columns are the name, the code and the count, unless its first line is a heading that gives another order. A heading has no digits, one column with the word Name, and another with Code or PLU. Any other first line is read as a row.
- A pasted `Bananas, 1,850` is the code 1 and a count of 850.
