# Produce Codes That Matter

A drill that teaches cashiers produce codes in order of how often the store sells each item, and reports the share of sales that each of them could ring up. It checks each known code again on later days, and a second figure, the *kept share*, says how much has stuck. The first check falls due 20 hours after a code is learned. Each later one falls due 8 hours before its wait ends, so that it can be taken earlier in a shift than the last one was.

- **Cashiers** get an item's name on a till, and type its code. A wrong one shows what the customer would have been charged for. *My progress* has their coverage, their kept share, and their standing and next check for every item.
- **Supervisors** enter the produce or paste it from a spreadsheet, and preview a new season's counts before saving them. *Team* has each cashier's coverage, kept share and checks due, and the codes that are most worth teaching.

In a pasted list, commas separate the columns, so `Bananas, 1,850` is read as the code 1 and a count of 850. A paste that changes a listed item's code says so, and can't be saved until you confirm it. A new item's code isn't questioned, so check the preview before you save.

Two names count as the same if they differ only in case, extra spaces, invisible characters, or straight and curly apostrophes or double quotes. Other look-alikes aren't caught, such as a Cyrillic `а` for a Latin `a`, or a dash for a hyphen. A store that has already saved two names that count as the same, or one that can't be seen, still starts. Rename or remove those items under *Produce*.

## Starting it
    ADMIN_EMAIL=you@example.com ADMIN_PASSWORD=a-long-password stet run --watch

Open http://127.0.0.1:8081 and sign in. Under *Produce*, enter your items or start from the common ones. Under *People*, invite supervisors and cashiers. `stet run` prints the mail that it would send, and so does a built server with SMTP=log. It needs Node 22.15 or later.

The server also starts with no settings, but nobody can sign in until there's an admin. Admins give roles, and can demote or disable each other. To let people join as cashiers without an invitation, see share/joining.stet.

## What's proved, and what's tested
The proofs are about the server: what it saves, and what it sends to the screens. They trust the store and the sign-in library, and say nothing of a call that panics. These gaps apply to every rule below, and are only tested:
- **The screens.** That covers the figures, dates and words that they draw, that a form keeps and sends what was typed in it, where Enter goes on New season, that a prompt stays on the till, and that a second press on "Next item" does nothing. Only two of their helpers are proved, which round a percentage down and work out a paste's changes.
- **Accidents and races:** lost replies, two tabs, calls that arrive together, crashes and restarts, and that a season or a paste is saved whole through them.
- **Which names count as the same or as invisible,** and that an old store with such names starts.

| Proved | Only tested |
|-|-|
| **Known.** An item is known exactly when that cashier's last two answers for it match its current code | Whether any other item is right once, missed or not tried, and "Lately rung up as" |
| **Coverage** goes by the known items and today's counts, on Practice, My progress and Team. It's under 100% while an item that sells is unknown, and time alone doesn't change it | The team's averages |
| **The kept share and the checks due** follow the waits in NOTES.md on those three screens, and so do the dates of checks. The kept share is never above the coverage, and time alone never raises it | "Caught up" |
| **Team,** when it opens, has figures from what's saved at that time | That it opens, and who is in the team. That it doesn't hold up the tills is only timed, by the slow script below |
| **Cramming keeps nothing.** An item is only kept after a right answer at least 20 hours after it was learned, with no miss since | |
| **A check is marked** exactly when its item is due. The right code then passes it, if the prompt has no answer yet, and the list and the clock haven't been changed | |
| **A check is passed** exactly when the answer is right and the check has fallen due. An item with a count of 0 is never due, but can pass in review | |
| **One answer passes one check at most.** A check that's taken early isn't due again when its old wait ends, unless the clock is set back | |
| **The best seller that's unknown or due is asked first,** though the last two that were asked sit out if there's another. With nothing unknown or due, the item that has waited longest is reviewed | That ties go by name, and the lists of what to learn and of the last answers |
| **Only the next prompt can be answered,** and it still counts however long the cashier takes, unless the list changes meanwhile. The answer is saved as it was sent, against the item that its prompt names, with the server's time. A cashier who forges a prompt can put off their own checks | |
| **A wrong code** is put down to the item that has it today, if there is one | |
| **A prompt counts once.** Submitting it again changes nothing, and reports the first answer. Nobody can change or remove an answer, or answer for someone else | |
| **Answers are private** to their cashier, supervisors and admins. Nothing that a cashier is sent when they practice or ask for progress depends on anyone else's answers | That no other call tells a cashier about another's practice or email address. Whether a reply's speed gives anything away isn't even tested |
| **Only a supervisor or an admin changes the list** or its counts | Who may sign in, invite, disable, give roles or open Team |
| **Adding, editing or removing an item** saves what the form sent, and changes no other item. It's refused just when the item has changed since it was shown, its name can't be seen, its new name or its code is taken, or the list is full. An item that has gone can't be edited, and removing it does nothing | What a refusal says |
| **A season's save** leaves exactly the counts that its form sent, and changes no item's name or code and no answer. It's refused just when the form is out of date, or doesn't list today's items | Its preview |
| **A paste** saves each row's code and count under its name, and changes or removes no other item. It's refused if the list has changed since its preview, or a name can't be seen. Otherwise it's accepted if nothing clashes, no row could mean two items, its code changes are confirmed, and the items and the rows together come to 2,000 or fewer | Reading the pasted text into rows, and what happens to a paste that clashes or comes to more than that |
| **A paste changes a listed item's code** only if it was sent with a confirmation of that item, its old code and its new one | The warning and its count, and that the page only sends a confirmation that the supervisor gave for those changes |

Three rules are checked on every change, and not proved: no two items share a code, an item's new name can be seen and is no other item's, and a cashier can't set anyone else's name. The proofs of who may change the list and the answers cover any mutation that's added later. The others cover today's exports, so a new export needs its own.

Most of the figures that are only tested are compared with a plain model, in src/model.tests, over random days of practice, edits, pastes and new seasons, with gaps of an hour to 60 days. REVIEWS.md has what reviewers tried, and the bugs that they found.

    stet prove --thorough
    stet test --thorough --scripts    # the scripts run the built server, and need Python 3

Waits aren't saved, but worked out from the answers, so a screen takes longer as they grow. slow/long_history.py, which the gate doesn't run, times 30 cashiers with 10,000 answers each on 300 items. Team then takes about 0.15 s, and a prompt and its answer about 15 ms.

## Reading the code
Start with NOTES.md, which has the rules, and src/learning.stet, which has the drill's logic, with the waits in src/checks.stet. src/state.stet has the saved data, and src/access.stet says who may see whose results. src/meaning.stet defines the rules' words for the claims, src/privacy.stet proves that results are private, src/harms.stet that checks do no harm, and src/proofs/ has lemmas. The other files in src/ export what the screens in site/src/ call, and both sides use share/. src/old_store/ is a small store that an earlier build saved, for src/names.tests. After changing a saved type, run `stet accept`. Commit what `stet prove` saves in proofs/.

Every table is an extra/data_table. These parts of Stet were left:
- The data table's `grid`, for a season's counts. Its cells open by a key or a double click, and plain fields suit a phone better. *Paste a list* takes a spreadsheet's rows.
- `uploads`, since a pasted list needs no file.
- `shortcuts`, since the till needs only the digits and Enter.

## Putting it online
Stet's pages are experimental, and `stet doc KNOWN.pages` lists their known bugs.

For a hosting service, run `stet release --verify --target x86_64-linux-gnu` and then `stet deploy docker`, which adds a Dockerfile and out/backup. Ship everything in out/, and give it these settings. `stet doc DEPLOY BACKUPS` has the rest.
- HOST=0.0.0.0 serves other machines, and PORT is 8080 by default. HOSTS lists the names that people call it by, separated by commas, such as notes.example.com or a router's nas.lan or nas.fritz.box. The server refuses any other, apart from an address or a local name such as localhost.
- STET_BEHIND_PROXY=https says that a proxy in front of it handles TLS. With no proxy, as on a local network, set it to `none`. Passwords and cookies then travel unencrypted.
- DATA is the folder that it saves in, which has to be on a disk that lasts. After the first start, set DATA_THERE=1, so that it won't start empty if that disk is missing. Back it up with `out/backup --from FOLDER --to NEW_FOLDER`, and never with cp.
- ADMIN_EMAIL and ADMIN_PASSWORD add an admin. Use an address that's yours, since its mail can reset the password. If no admin can sign in, a new address adds another.
- SMTP is the mail relay's HOST:PORT, and SMTP_LOGIN is user:password@HOST if it needs a login. MAIL_FROM is the sender's address, and SITE_URL is where a mail's links lead.
