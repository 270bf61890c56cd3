# Reviews

## 2027-01-09, of 8a3e86c
One bug was found, on New season. Nothing that README.md calls proved was seen to fail.

### Bugs
**1. On New season, a count that's typed after Enter is joined to the old one, and saved.** Enter moves down the column, as in a spreadsheet, so this is how a supervisor would copy counts from a sheet of paper.

- **Input.** Save the common produce as it comes, and open New season. Select the count for Bananas, and type `1500` Enter `650` Enter `600` Enter `480` Enter. Press Save counts.
- **Right answer.** Bananas 1,500, Hass avocados 650, Roma tomatoes 600 and Limes 480, since those are the counts that were typed. Moving down with Tab does replace the old count.
- **What happened.** Hass avocados went from 720 to **720,650**, Roma tomatoes from 560 to **560,600**, and Limes from 510 to **510,480**. The fields showed the joined digits, but nothing warned of them, and the save was accepted. Those three items became 99% of all sales, which is what everyone's coverage and kept share go by, and the drill started with Hass avocados in place of Bananas. The old counts can't be got back from the app.
- **Also on a page's last row,** where Enter leaves the cursor where it is. Select the count for Jalapeño peppers, which is row 25, and type `85` Enter `75`, meaning the 75 for Iceberg lettuce. Jalapeño peppers was saved as **8,575**.

Both were seen in Chromium, against the built server. A scene shows the first too, if it sends the digits by `tab.press`: in `open_store`, Enter from Bananas and then `250` saves Avocados as 300,250. `tab.type` hides it, since that replaces what's in a field.

### For the owner to decide
README.md or NOTES.md names each of these. They were tried, and could hurt a user.
- **A pasted row with no code can change a code.** `Bananas, 1,850` saved the code 1 and a count of 850, and a cashier who knew 4011 no longer knew Bananas. The preview shows `4011 → 1`, but without the warning that Edit gives for a new code. With no heading, a sheet that has its counts before its codes is accepted too.
- **Answers from before the leeway can make a kept code lapse days sooner.** Ann passes a check on day 2 at 16:00, reviews the item on day 5 at 09:00, and answers it again on day 11 at 10:00. The program before the leeway had it kept on day 25, and this one has it lapsed by day 20. The ticket asks both that saved answers are read the new way, and that nobody loses a kept code sooner.
- **A code's first check has no leeway,** though the ticket makes no exception. A code that was learned at 16:00 wasn't due at 09:00 the next day, so its check may wait for a later shift. This is the open question in NOTES.md.
- **Removing one item can mean typing a whole season again.** If a supervisor leaves New season half done, and an item that they'd counted is removed, none of their counts goes back in the form. They're all listed by name, to copy.

### What was tried, and held
- **The till:** lost, late and repeated requests, going offline, double presses, a held Enter, odd text as a code, a restart, and an item that's renamed, recoded or removed during an answer. Eight copies of one answer at once counted once, and it was still there after the server was killed.
- **Checks:** a lapse while Team is open, a clock that's set back, and prompts with forged numbers and times.
- **Access:** a visitor, a cashier asking for another's results, a supervisor who's demoted or disabled with results open, two people in one browser, inviting or withdrawing someone who has joined or ranks higher, two admins demoting each other at once, and restarts with another ADMIN_EMAIL.
- **The list:** 23 odd pastes, counts with separators, editing or removing an item that someone else has changed, and a season's form through reloads, sign-outs, lost replies, a second tab and clashes on several pages.
- **Size:** 2,000 items with 60-character Chinese names and 150 cashiers who hadn't practiced, where Team took 0.4 s and a prompt 6 ms, and a season of 2,000 counts. slow/long_history.py wasn't run.
