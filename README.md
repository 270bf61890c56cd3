# Produce Codes That Matter

A drill that teaches cashiers produce codes in order of how often the store sells each item, and reports the share of sales that each of them could ring up.

- **Cashiers** get an item's name on a till, and type its code. A wrong one shows what the customer would have been charged for. *My progress* has their coverage and their standing on every item.
- **Supervisors** enter the produce or paste it from a spreadsheet, and preview a new season's counts before saving them. *Team* has each cashier's coverage, and the codes that are most worth teaching.

## Starting it
    ADMIN_EMAIL=you@example.com ADMIN_PASSWORD=a-long-password stet run --watch

Open http://127.0.0.1:8081 and sign in. Under *Produce*, enter your items or start from the common ones. Under *People*, invite supervisors and cashiers. `stet run` prints the mail that it would send, and so does a built server with SMTP=log. It needs Node 22.15 or later.

The server also starts with no settings, but nobody can sign in until there's an admin. Admins give roles, and can demote or disable each other. To let people join as cashiers without an invitation, see share/joining.stet.

## What's proved, and what's tested
`stet prove` shows these, taking the store and the sign-in library on trust.

| Proved | Only tested |
|-|-|
| An item is known exactly when its last two answers match its current code | Finding those two answers, against a plain model |
| Coverage is the known items' sales over all sales, and is under 100% while an item that sells is unknown | The figures and drawings on the screens, and the team's averages |
| A known item is never chosen while one is unknown, and an unknown one is only passed over for one that sells at least as well, unless it was one of the last two asked | That the server takes an answer only for the item that it chose |
| A wrong code is put down to an item that has that code, whenever there is one | That the till shows it |
| Submitting an answered prompt again changes no answer | That a first answer is accepted, and saved as it was typed |
| No mutation changes or removes an answer, or adds any but the caller's own next one | Lost replies, two tabs, crashes and restarts |
| Saved answers can only be opened for their owner, a supervisor or an admin | That no count or refusal tells a cashier about another's practice |
| Only a supervisor or an admin changes the produce list or its counts | That a stale screen can't overwrite a change, and that a season or a paste is saved whole |

That no two items share a code or a name is checked by the store on every change. Nothing about the page is proved, apart from how a percentage is rounded.

    stet prove --thorough
    stet test --thorough --scripts    # the scripts run the built server, and need Python 3

## Reading the code
Start with NOTES.md, which has the rules, and src/learning.stet, which has the drill's logic. src/state.stet has the saved data, and src/access.stet says who may see whose results. The other files in src/ export what the screens in site/src/ call, and both sides use share/. After changing a saved type, run `stet accept`.

Every table is an extra/data_table. These parts of Stet were left:
- The data table's `grid`, for a season's counts. Its cells open by a key or a double click, and plain fields suit a phone better. *Paste a list* takes a spreadsheet's rows.
- `uploads`, since a pasted list needs no file.
- `shortcuts`, since the till needs only the digits and Enter.

## Putting it online
Stet's pages are experimental, and `stet doc KNOWN.pages` lists their known bugs.

For a hosting service, run `stet release --verify --target x86_64-linux-gnu` and then `stet deploy docker`, which adds a Dockerfile and out/backup. Ship everything in out/, and give it these settings. `stet doc DEPLOY BACKUPS` has the rest.
- HOST=0.0.0.0 serves other machines, and PORT is 8080 by default. HOSTS lists the names that people call it by, separated by commas, such as notes.example.com or a router's nas.lan or nas.fritz.box. The server refuses any other, apart from an address or a local name such as localhost.
- STET_BEHIND_PROXY=https says that a proxy in front of it handles TLS. With no proxy, as on a local network, set it to `none`. Passwords and cookies then travel unencrypted.
- DATA is the folder that it saves in, which has to be on a disk that lasts. After the first start, set DATA_THERE=1, so that it won't start empty if that disk is missing. Back it up with `out/backup --from FOLDER --to NEW_FOLDER`, and never with cp.
- ADMIN_EMAIL and ADMIN_PASSWORD add an admin. Use an address that's yours, since its mail can reset the password. If no admin can sign in, a new address adds another.
- SMTP is the mail relay's HOST:PORT, and SMTP_LOGIN is user:password@HOST if it needs a login. MAIL_FROM is the sender's address, and SITE_URL is where a mail's links lead.
