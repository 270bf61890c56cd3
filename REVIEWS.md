# Reviews

## 2027-01-09, of 8a3e86c
One bug was found, on New season. Nothing that README.md calls proved was seen to fail.

### Bugs
**1. On New season, a count that's typed after Enter is joined to the old one, and saved.** Enter moves down the column, as in a spreadsheet, so this is how a supervisor would copy counts from a sheet of paper.

- **Input.** Save the common produce as it comes, and open New season. Select the count for Bananas, and type `1500` Enter `650` Enter `600` Enter `480` Enter. Press Save counts.
- **Right answer.** Bananas 1,500, Hass avocados 650, Roma tomatoes 600 and Limes 480, since those are the counts that were typed. Moving down with Tab does replace the old count.
- **What happened.** Hass avocados went from 720 to **720,650**, Roma tomatoes from 560 to **560,600**, and Limes from 510 to **510,480**. The fields showed the joined digits, but nothing warned of them, and the save was accepted. Those three items became 99% of all sales, which is what everyone's coverage and kept share go by, and the drill started with Hass avocados in place of Bananas. The old counts can't be got back from the app.
- **Also on a page's last row,** where Enter leaves the cursor where it is. Select the count for Jalapeño peppers, which is row 25, and type `85` Enter `75`, meaning the 75 for Iceberg lettuce. Jalapeño peppers was saved as **8,575**.

Both were seen in Chromium, against the built server. A scene shows the first too, if it sends the digits by `tab.press`: in `open_store`, Enter from Bananas and then `250` saves Avocados as 300,250. `tab.type` hides it, since that replaces what's in a field.

### For the owner to decide
README.md or NOTES.md names each of these. They were tried, and could hurt a user.
- **A pasted row with no code can change a code.** `Bananas, 1,850` saved the code 1 and a count of 850, and a cashier who knew 4011 no longer knew Bananas. The preview shows `4011 → 1`, but without the warning that Edit gives for a new code. With no heading, a sheet that has its counts before its codes is accepted too.
- **Answers from before the leeway can make a kept code lapse days sooner.** Ann passes a check on day 2 at 16:00, reviews the item on day 5 at 09:00, and answers it again on day 11 at 10:00. The program before the leeway had it kept on day 25, and this one has it lapsed by day 20. The ticket asks both that saved answers are read the new way, and that nobody loses a kept code sooner.
- **A code's first check has no leeway,** though the ticket makes no exception. A code that was learned at 16:00 wasn't due at 09:00 the next day, so its check may wait for a later shift. This is the open question in NOTES.md.
- **Removing one item can mean typing a whole season again.** If a supervisor leaves New season half done, and an item that they'd counted is removed, none of their counts goes back in the form. They're all listed by name, to copy.

### What was tried, and held
- **The till:** lost, late and repeated requests, going offline, double presses, a held Enter, odd text as a code, a restart, and an item that's renamed, recoded or removed during an answer. Eight copies of one answer at once counted once, and it was still there after the server was killed.
- **Checks:** a lapse while Team is open, a clock that's set back, and prompts with forged numbers and times.
- **Access:** a visitor, a cashier asking for another's results, a supervisor who's demoted or disabled with results open, two people in one browser, inviting or withdrawing someone who has joined or ranks higher, two admins demoting each other at once, and restarts with another ADMIN_EMAIL.
- **The list:** 23 odd pastes, counts with separators, editing or removing an item that someone else has changed, and a season's form through reloads, sign-outs, lost replies, a second tab and clashes on several pages.
- **Size:** 2,000 items with 60-character Chinese names and 150 cashiers who hadn't practiced, where Team took 0.4 s and a prompt 6 ms, and a season of 2,000 counts. slow/long_history.py wasn't run.

## 2027-01-09, a second review, of f89c89c
The program hasn't changed since the review above, so its bug is still open. This one looked elsewhere, mostly in Chromium against the built server, and found one small bug.

### Bugs
**1. While Practice is still loading, its keypad drops taps with no sign, so the right code can be saved as a miss.** It takes a slow connection, and a phone that doesn't have the page's script cached.

- **Input.** The list is Bananas 4011 (500 a week), Limes 4048 (300) and Lemons 4053 (200), and Ann knows all three. In Chromium, use a 390 by 844 touch screen, empty the cache but stay signed in, and limit the network to 400 kbit/s with 400 ms of latency and the CPU to a quarter of its speed. Open Practice. Two seconds after Bananas appears, tap 4, 0, 1, 1 and Enter, 0.7 s apart.
- **Right answer.** Bananas is right, and her coverage stays at 100%, since she pressed the right keys on a till that looked ready. Or else the till shows that it isn't ready. Digits that are typed on a keyboard during that time are kept.
- **What happened.** The 4 was dropped, and the other taps counted. She was told "You typed 011" and "No item has that code", and **her coverage fell to 50%**. Nobody can remove that answer. The field did show `011` before Enter, but a cashier who is looking at the keys wouldn't see that.
- **How long it lasts.** Taps were dropped for about 2.3 s on that connection, and about 0.9 s at 1.6 Mbit/s with 150 ms. None was dropped with the script cached, or at 30 Mbit/s.

A plain scene won't show it, since there the server doesn't draw the first screen.

### For the owner to decide
NOTES.md names the first two, and the message of acaf235 names the third. All were tried.
- **A prompt can change after it's been read, and cost a kept code.** Ann reads Bananas, as a check. Before her first digit a supervisor sets its count to 0, and the till changes to Limes with no notice. Her 4011 is saved as a miss on Limes, and her kept share goes from 100% to 40%. A check that falls due waits for the prompt for just this reason, but a change to the list doesn't.
- **A code lapses while it's out of season, though it's never due.** In the ticket's cases, Bananas is given a count of 0 on day 2, and Ann passes every check that she's given. On day 13 it shows as not kept, and when its 500 is put back her kept share goes from 100% to 50%, with a check dated day 5. The screens say that a code stays kept until it's missed, or its check "has been due for a week and 8 hours". Practice only asks such an item in review.
- **An old store with two look-alike names won't start on this build.** With `Gala apples` and a copy that has two spaces, both saved by 5f7dc52, the server stops, and logs the two ids but no names. Nothing is lost, but it has to be mended in the old build, and README.md doesn't say so.

Two things about the till's layout could hurt too:
- **"I don't know" appears exactly where "Next item" was.** A double click is dropped, and so was a second tap up to 0.35 s later. One at 0.45 s saved a miss on the next item.
- **On a small phone held sideways** (667 by 320), with the keypad scrolled into view, the first digit scrolls the page by three rows of keys. Tapping where 4, 0, 1 and 1 had been entered `489`. At five other sizes, from 320 by 500 to 1024 by 500, it stayed still.

### What was tried, and held
- **Real keys and taps:** fast keypad entry while another cashier answers, adding items by keyboard on a slow network, leaving one item's edit for another's, Escape and reloads in the dialogs, and eight ways of writing a count in four locales.
- **Reading the screens:** five screens on a phone, sorting and searching My progress, dates in another time zone, and markup in a person's name.
- **Accounts and mail:** an SMTP relay that's down until after a restart, links that are replaced, reused, or outlived by a disabling or a new password, addresses in another case, and an invitation that's opened where the admin is signed in. A cashier's open page was sent nothing when another cashier answered.
- **Running it:** plain HTTP under a local name, as README.md describes, and upgrading a store from before there were checks. `stet release` passed. Its `--verify` and `stet deploy docker` need tools that weren't installed, so backups weren't tried.
- **Size:** pasting 2,000 rows in the browser, and a season of 300 typed counts with a mistake on another page. slow/long_history.py passed, with Team at 0.17 s. On its 300,000 answers the server restarted in 0.8 s. With 30 tills and Team open and a season being saved, all 445 answers counted, and the slowest that was timed took 0.13 s.
