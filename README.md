# Produce Codes That Matter

A drill that teaches cashiers produce codes in order of how often the store sells each item, and reports the share of sales that each of them could ring up. It checks each known code again on later days, and a second figure, the *kept share*, says how much has stuck. The first check falls due 20 hours after a code is learned. Each later one falls due 8 hours before its wait ends, so that it can be taken earlier in a shift than the last one was.

- **Cashiers** get an item's name on a till, and type its code. A wrong one shows what the customer would have been charged for. *My progress* has their coverage, their kept share, and their standing and next check for every item.
- **Supervisors** enter the produce or paste it from a spreadsheet, and preview a new season's counts before saving them. *Team* has each cashier's coverage, kept share and checks due, and the codes that are most worth teaching.

In a pasted list, commas separate the columns, so `Bananas, 1,850` is read as the code 1 and a count of 850. Check the preview before you save.

## Starting it
    ADMIN_EMAIL=you@example.com ADMIN_PASSWORD=a-long-password stet run --watch

Open http://127.0.0.1:8081 and sign in. Under *Produce*, enter your items or start from the common ones. Under *People*, invite supervisors and cashiers. `stet run` prints the mail that it would send, and so does a built server with SMTP=log. It needs Node 22.15 or later.

The server also starts with no settings, but nobody can sign in until there's an admin. Admins give roles, and can demote or disable each other. To let people join as cashiers without an invitation, see share/joining.stet.

## What's proved, and what's tested
`stet prove` shows the left column, from the saved rows to what the server sends. It takes the store and the sign-in library on trust, and says nothing of a call that panics. Which names count as the same is only tested.

| Proved | Only tested |
|-|-|
| An item is known exactly when that cashier's own last two answers for it match its current code | Whether one that isn't known is shown as right once, missed or not tried, and "Lately rung up as" |
| The practice screen, My progress and Team are sent the known items' sales and all sales, by today's whole list and counts. Coverage is under 100% while an item that sells is unknown | The figures and drawings on the screens, the team's averages, and who is in the team |
| Those screens are sent the kept sales and the number of checks due, by the waits in NOTES.md and that cashier's saved answers. Practice and My progress are sent when the next check falls due, and My progress whether each item is kept and when it's due. Team's figures come from the rows that the store holds during that request | The dates and words on the screens, and "caught up". That the tills are served while Team opens is only timed, by the slow script below |
| An item is only kept after a right answer at least 20 hours after the one that made it known, with no miss since. The kept sales are never above the known sales. Time alone never raises the kept sales, and doesn't change coverage | That the screens draw both shares from those figures |
| The right code for a prompt that was sent as a check is reported as passing it, at any later time, if only time has passed and the prompt has no answer yet. One answer moves its item on by one wait at most. After a check is passed, that item isn't due by the time its old wait ends, whatever is answered meanwhile, unless the clock is set back | That the till shows the Check mark, and says that the check is passed |
| A known item that isn't due is never asked while one is unknown or due. One of those is only passed over for one that sells at least as well, unless it was one of the last two asked. Review goes to the one that has waited longest. A prompt is sent as a check exactly when its item is due | That ties go by name, and the lists of what to learn and of the last answers |
| A prompt that the practice screen was sent is accepted at any later time, if only time has passed. A first answer is only accepted for the item that's next then, or that was next just before an earlier time which the prompt gives. That time comes from the browser, so a cashier who forges it can put off their own checks. An answer is saved as it was typed, against that item and at the server's time. It's reported as passing a check exactly when it's right and that check has fallen due, or would have if the item's count weren't 0 | That the till holds its prompt when a check falls due. Lost replies, two tabs, crashes and restarts |
| A wrong code is put down to one of today's items that has that code, whenever there is one | That the till shows it |
| Submitting an answered prompt again changes nothing, and reports the first answer. No mutation changes or removes an answer, or adds any but the caller's own next one | That calls which arrive together take effect one at a time |
| Saved answers can only be opened for their owner, a supervisor or an admin. What a cashier is sent when they practice, answer or ask for anyone's progress, even a refusal, doesn't depend on another's answers | That no other call tells a cashier about another's practice or email address. How long a reply takes isn't even tested |
| Only a supervisor or an admin changes the produce list or its counts | Who may sign in, invite, disable, give roles or open Team |
| Adding, editing or removing an item changes no other item, and saves what was entered. It's refused just when the item has changed or gone since it was shown, a name or a code is taken, or the list is full. Removing one that has gone does nothing | That the forms send what was shown and typed, and what a refusal says |
| A season's save leaves exactly the counts that were entered, and every name, code and answer as it was. It's refused just when its form is stale, or doesn't list today's items | Its preview, that the form keeps every count until it's saved, and that it's saved whole through a crash or a race |
| A paste saves every row's code and count under its name, changes no other item, and removes none. It's refused if the list has changed since its preview, and accepted if it hasn't, nothing clashes, and the items and the rows together come to 2,000 or fewer | Reading the pasted text, refusing one that clashes or overfills the list, accepting one nearer the limit, and that it's saved whole through a crash or a race |

That no two items share a code or a name is checked by the store on every change, and so is who may set a person's name. The rules about who changes the list and the answers cover any mutation that's added later. The other proofs cover the exports that they name, so a new one needs its own. Nothing about the page is proved, apart from two functions in share/, which round a percentage and work out a paste's changes.

Most of the right column's figures are compared with a plain model, in src/model.tests, over random days of practice, edits, pastes and new seasons, with gaps of an hour to 60 days.

    stet prove --thorough
    stet test --thorough --scripts    # the scripts run the built server, and need Python 3

Waits aren't saved, but worked out from the answers, so a screen takes longer as they grow. slow/long_history.py, which the gate doesn't run, times 30 cashiers with 10,000 answers each on 300 items. Team then takes about 0.15 s, and a prompt and its answer about 15 ms.

## Reading the code
Start with NOTES.md, which has the rules, and src/learning.stet, which has the drill's logic, with the waits in src/checks.stet. src/state.stet has the saved data, and src/access.stet says who may see whose results. src/meaning.stet defines the rules' words for the claims, src/privacy.stet proves that results are private, src/harms.stet that checks do no harm, and src/proofs/ has lemmas. The other files in src/ export what the screens in site/src/ call, and both sides use share/. After changing a saved type, run `stet accept`. Commit what `stet prove` saves in proofs/.

Every table is an extra/data_table. These parts of Stet were left:
- The data table's `grid`, for a season's counts. Its cells open by a key or a double click, and plain fields suit a phone better. *Paste a list* takes a spreadsheet's rows.
- `uploads`, since a pasted list needs no file.
- `shortcuts`, since the till needs only the digits and Enter.

## Putting it online
Stet's pages are experimental, and `stet doc KNOWN.pages` lists their known bugs.

For a hosting service, run `stet release --verify --target x86_64-linux-gnu` and then `stet deploy docker`, which adds a Dockerfile and out/backup. Ship everything in out/, and give it these settings. `stet doc DEPLOY BACKUPS` has the rest.
- HOST=0.0.0.0 serves other machines, and PORT is 8080 by default. HOSTS lists the names that people call it by, separated by commas, such as notes.example.com or a router's nas.lan or nas.fritz.box. The server refuses any other, apart from an address or a local name such as localhost.
- STET_BEHIND_PROXY=https says that a proxy in front of it handles TLS. With no proxy, as on a local network, set it to `none`. Passwords and cookies then travel unencrypted.
- DATA is the folder that it saves in, which has to be on a disk that lasts. After the first start, set DATA_THERE=1, so that it won't start empty if that disk is missing. Back it up with `out/backup --from FOLDER --to NEW_FOLDER`, and never with cp.
- ADMIN_EMAIL and ADMIN_PASSWORD add an admin. Use an address that's yours, since its mail can reset the password. If no admin can sign in, a new address adds another.
- SMTP is the mail relay's HOST:PORT, and SMTP_LOGIN is user:password@HOST if it needs a login. MAIL_FROM is the sender's address, and SITE_URL is where a mail's links lead.
