# Haul truck assessment

A web app for a mine's haul truck test, which retests only what's needed. Each attempt is built from the sections that were failed, have expired, or were canceled by a serious fault.

- **The training lead** lays out the sections, how long each pass lasts, what a serious fault in each one cancels, and the waits between attempts.
- **Assessors** see who is ready and whose passes are running out. Starting an attempt makes it theirs, and its marking sheet shows what will follow before they save it.
- **Trainees** see the sections in their next attempt and why, its earliest date, and which passes they'd lose by waiting.

NOTES.md has the rules, and the questions that the brief left open.

## Starting it

    ADMIN_EMAIL=you@example.com ADMIN_PASSWORD=choose-a-password stet run --watch

Open http://127.0.0.1:8081 and sign in as that training lead. Under "The test", add sections or start from the typical six, and set the mine's time zone. Then invite assessors and trainees under "People". With no mail settings, each invitation's link is printed. This needs Node 22.15 or later, as do the tests.

    stet prove --thorough            # proves the claims
    stet test --thorough --scripts   # runs the tests, some of them in Chromium

## What's proved
These hold for every change that the server can make, and are also checked as each one is saved (`State.rules` in src/state.stet).
- A trainee qualifies only on a day when every section has a valid pass. Each of those was earned in an attempt that hasn't been struck out, and no failure or linked serious fault in that attempt or a later one has undone it.
- A new attempt has exactly the sections with no valid pass, and doesn't start before the earliest date that the last one set.
- Only the assessor who started an attempt can save it, and only once. Nobody can take it over, and only they or the training lead can abandon it.
- A saved attempt is never changed or removed, except that the training lead can mark it as struck out.
- Only staff change a record, and never their own. Only the training lead changes the test.

These are proved of the functions that decide them (share/marking.stet, src/record.stet and src/access.stet).
- A sheet's outcomes are saved as they were entered, with the wait that the worst of them calls for, and the trainee qualifies if they then hold every pass.
- A pass's last day is the last on which it's accepted.
- The one function that opens a record for a query or a mutation refuses anyone but that trainee and the staff. The compiler checks that only it and the rules can look inside one.

## What's only tested
- Working out today's date at the mine, which all of the above rely on.
- That nothing a trainee can ask for reveals another's record. A test compares their replies with and without it.
- Everything that the page shows, including the list of passes that will expire, the chart, the roster and the results.
- Editing the test, accounts and roles, and behavior through races, lost replies, crashes and restarts.

## The code
share/ has the rules of marking, which both the server and the page use. src/ is the server: start at record.stet, state.stet and access.stet. site/src/ is the page. The .tests files are the tests.

The page uses Stet's look, data table, sortable list, combobox, dialogs, menus, toasts and tooltips. A section's links are checkboxes and not a MultiSelect, so that the lead sees what isn't linked too. There are no tabs, since a trainee's page is meant to be read, or printed, from top to bottom.

## Putting it online
Stet's pages are experimental, and `stet doc KNOWN.pages` lists their known bugs.

For a hosting service, run `stet release --verify --target x86_64-linux-gnu` and then `stet deploy docker`, which adds a Dockerfile and out/backup. Ship everything in out/, and give it these settings. `stet doc DEPLOY BACKUPS` has the rest.
- HOST=0.0.0.0 serves other machines, and PORT is 8080 by default. HOSTS lists the names that people call it by, separated by commas, such as training.example.com. The server refuses any other, apart from an address or a local name such as localhost.
- STET_BEHIND_PROXY=https says that a proxy in front of it handles TLS. With no proxy, as on a local network, set it to `none`. Passwords and cookies then travel unencrypted.
- DATA is the folder that it saves in, which has to be on a disk that lasts. After the first start, set DATA_THERE=1, so that it won't start empty if that disk is missing. Back it up with `out/backup --from FOLDER --to NEW_FOLDER`, and never with cp.
- ADMIN_EMAIL and ADMIN_PASSWORD add a training lead. Use an address that's yours, since its mail can reset the password. If no lead can sign in, a new address adds another. Any lead can demote or disable the others.
- SMTP is the mail relay's HOST:PORT, and SMTP_LOGIN is user:password@HOST if it needs a login. MAIL_FROM is the sender's address, and SITE_URL is where a mail's links lead.
