# Haul truck assessment

A web app for a mine's haul truck test, which retests only what's needed. Each attempt is built from the sections that were failed, have expired, or were canceled by a serious fault.

- **The training lead** lays out the sections, how long each pass lasts, what a serious fault in each one cancels, and the waits between attempts.
- **Assessors** see who is ready and whose passes are running out. Starting an attempt makes it theirs, and its marking sheet shows what will follow before they save it. They and the lead can also report a serious fault at any time, dated up to 7 days back, which takes away passes and withdraws a qualification.
- **Trainees** see the sections in their next attempt and why, its earliest date, and which passes they'd lose by waiting.

NOTES.md has the rules, and the questions that are still open. REVIEWS.md has what two reviews found. One of their bugs is still there: a sheet's preview can promise a qualification if its only section has been removed and is marked "Not tested", though saving it is refused.

## Starting it

    ADMIN_EMAIL=you@example.com ADMIN_PASSWORD=choose-a-password stet run --watch

Open http://127.0.0.1:8081 and sign in as that training lead. Under "The test", add sections or start from the typical six, and set the mine's time zone. Then invite assessors and trainees under "People". With no mail settings, each invitation's link is printed. This needs Node 22.15 or later, as do the tests.

If an invitation goes to the wrong address, the training lead can correct it under "People", **but only until it's accepted.** After that nobody can change the address, so if a stranger has accepted, disable that account and invite the trainee afresh, with no passes. Whoever gets the new link gets the account, so a lead could send it to herself.

    stet prove --thorough            # proves the claims
    stet test --thorough --scripts   # runs the tests, some of them in Chromium

## What's proved
### Of every change that's saved
These hold for every change that the server can make, and are also checked as each one is saved (`State.rules` in src/state.stet). They say nothing of data that an earlier release saved. An attempt "counts", and a report "stands", until the training lead strikes it out.

**Qualifying**
- A trainee qualifies only if every section has a valid pass on the date of their qualification. A withdrawn qualification that returns isn't judged again.
- Each of those passes is the latest that they earned in an attempt that counts. No failure or linked serious fault in that attempt or a later one has undone it, and nor has a standing report that was entered after that attempt's start.
- Saving the attempt that completes the passes qualifies them. It never does if it has a failure or a serious fault, or if a report from while it was open still stands. The only other way is through the training lead, between attempts.
- An attempt that's saved no more than 12 hours after its start is judged on the day it was started, and the qualification has that date. One that's saved later, or that an earlier release started, is judged on the day of saving.
- A qualification ends when an attempt is struck out or a fault is reported, and in no other way. Its date changes only if a withdrawn one returns. A qualified driver has no open attempt.

**Attempts**
- A new attempt has exactly the sections with no valid pass. It can't start until the waits are over, from the last attempt that counts and from every standing report.
- The wait after an attempt is the one that the lead has set for its worst mark, and runs from the day of saving. If a change of time zone has put today before the attempt's start, it counts as saved on the day it was started.
- Only the assessor who started an attempt can save it, and only once. Nobody can take it over, and only they or the training lead can abandon it.
- An attempt stays open until it's on the record, as saved or as abandoned.
- A saved attempt is never changed or removed. The training lead can strike out the latest one that counts, while none is open.
- An abandoned attempt keeps its sections, who started it and who abandoned it, both days, a reason, and its place among the saved ones. It's never changed or removed, and it changes no pass, wait or qualification.

**Reports**
- A report's day is never after the day it's entered, or more than 7 days before.
- A report keeps both days, its author, and its section and links as they were when it was entered. A qualification that it withdraws stays on the record, with its own date and the day of entry.
- Its wait is the lead's wait after a serious fault, and runs from the day of the fault. It never brings the earliest date forward, and it leaves every attempt's sections and marks as they were.
- A saved report is never changed or removed, and nor is either of its days. The training lead can strike one out, unless an attempt that was started after it is open or counts.
- Striking out a report doesn't change which passes it's said to have taken, and nor does anything afterward.
- Striking out a report brings back a withdrawn qualification, with its old date, exactly when three things hold. Every report since that qualification has been struck out, the last attempt before it is the latest that counts, and no attempt is open. Otherwise it gives and takes no qualification.

**Who may change what**
- Only staff change a record, and never their own.
- Only staff change a name. Once someone has a record, only the training lead changes their name, and it's never removed.
- Only the training lead changes the test. It has up to 30 sections, each link leads to another of them, and a new section never gets a removed one's passes.

### Of the functions that decide them
These hold for calls that don't panic.
- **Trainees see only their own.** Whatever is in someone else's record, a trainee gets the same reply or refusal from each of the four queries that they may use (src/privacy.stet). Those are listed by hand, so a new one has to be added. Their reply is also the same whatever address was looked up for the page. The proofs leave out the looking up of accounts, and timing, such as when an open page refreshes. The compiler also checks that only one function and the rules can look inside a record.
- **The next attempt.** A trainee's page is sent their own standing in each section, their own earliest date, and the day on which an open attempt would be judged (src/page_proofs.stet). A section isn't retested while its latest pass lasts, unless a failure or a serious fault has undone that (src/record_proofs.stet). The record lets an unqualified trainee start whenever a section is due, no attempt is open and the wait is over (src/record.stet).
- **Which passes will expire.** The list for a day has each pass that's valid then, under its last valid day, soonest first, with the size of an attempt on the day after (share/outlook.stet).
- **The roster.** A row's count is the number of sections that it has to take. While an attempt is open, those are its sections that are still in the test. Each section is in one group, and one that's shown as passed has a pass that's valid on the row's day (src/home.stet). That this is the right day is only tested.
- **Who can't be assessed.** The page of someone who is disabled or now staff is never told that they're ready, or to offer starting or confirming (src/progress.stet). Looking the account up is only tested, and so is that a current trainee's page does offer those.
- **Marking.** A sheet is refused unless it covers its sections, has a result, and explains each serious fault. The marks and notes that are sent are the ones that are saved, on that trainee's record alone. A complete sheet with a failure or a serious fault is always accepted from its assessor, while they're still on the staff (src/attempts.stet and src/record.stet). That one with neither is accepted is only tested.
- **Canceled passes.** If a pass is said to be canceled, the reason names a real fault that's linked to it, and that fault's day. No attempt that was started after that fault was recorded has a pass in the section (src/record.stet). A marked fault has the day on which its attempt was started.
- **Which reason a pass gets.** One fault, taken by itself, cancels just the linked passes that hadn't expired by its day. A marked fault or a late report also cancels such a pass if another fault had found it expired. When a report takes a pass, the reason says how late it was entered exactly when it was late and the pass came after the fault. A further report of a linked fault leaves a canceled pass's reason alone (share/marking.stet). That a whole record's faults are taken in order, so that the right reason is the one that's shown, is only tested.
- **Reporting.** A report with a valid note is accepted exactly when it's from staff, about someone else who exists, in a section of the test, and dated today or up to 7 days earlier. That section, day and note are saved, on that record alone (src/reports.stet).
- **What a report does.** While it stands, no pass from an attempt that was started before it was entered counts in its section or the linked ones. Once it's struck out, it takes no pass and sets no wait (src/record.stet and src/record_proofs.stet). The record lets any standing report be struck out, unless a later attempt is open or counts (src/record_reports.stet).
- **The past.** No change to the test alters what the page is sent about past attempts, saved or abandoned, or about reports (src/page_proofs.stet). No withdrawal is sent with a date before its qualification's (src/history.stet). That all this matches what happened is only tested.
- **Accounts.** Only the training lead enables an account or changes an address, and never the address of someone who has accepted their invitation (src/people.stet). The compiler checks that no other code does either (src/main.stet).

The proofs trust Stet's libraries to store the rows, and to say who is calling, with what role, and who has accepted an invitation.

## What's only tested
- Working out today's date at the mine, which all of the above rely on.
- That the staff's own queries and mutations refuse a trainee. One test finds and tries every export, and another compares all of a trainee's replies with and without someone else's record.
- That the page draws what it's sent, and asks for the right day's sections and expiries. Also the marking sheet's preview, what the report form says will follow, what "Attempt under way" says of a report, the chart, the rest of the roster and the results.
- That a report whose day was left alone is never dated before its form was opened, even on an old page or a bad connection, and that the form says when its day isn't today.
- That staff see the right address with a trainee's name.
- The reason for a retest that's a failure, the section's own serious fault or an expiry.
- That the reason that was typed for abandoning or striking out is the one that's saved.
- That attempts and reports are shown as they were saved, and in order, and that an abandoned attempt is left out of the results.
- Finding the earlier passes that a past attempt is said to have canceled, and those that a report is said to have taken, or to have taken because the fault wasn't yet known. Also when a page says "Qualification withdrawn".
- That a device drops the marks of an attempt that its user abandoned.
- That only a current trainee starts an attempt or qualifies, that an assessor can rename only an invitee, that the lead's own invitation doesn't rename a record, and that sections have different names.
- That a valid request gets through the whole server, and that the lead's edits are saved as she entered them. src/model.tests compares the server with a plain model, through generated attempts, night shifts, abandonings, reports on the day and late, strikes, edits to the test and restarts.
- That correcting an address ends the old links, sends a new one, refuses a malformed or taken address, and leaves the rest of the account alone.
- The rest of accounts and roles, and behavior through races, lost replies and crashes.

## The code
share/ has the rules of marking, which both the server and the page use. src/ is the server: start at record.stet, record_reports.stet, state.stet and access.stet. site/src/ is the page. The .tests files are the tests.

The page uses Stet's look, data table, sortable list, combobox, dialogs, menus, toasts and tooltips. A section's links are checkboxes and not a MultiSelect, so that the lead sees what isn't linked too. There are no tabs, since a trainee's page is meant to be read, or printed, from top to bottom.

## Putting it online
Stet's pages are experimental, and `stet doc KNOWN.pages` lists their known bugs.

For a hosting service, run `stet release --verify --target x86_64-linux-gnu` and then `stet deploy docker`, which adds a Dockerfile and out/backup. Ship everything in out/, and give it these settings. `stet doc DEPLOY BACKUPS` has the rest.
- HOST=0.0.0.0 serves other machines, and PORT is 8080 by default. HOSTS lists the names that people call it by, separated by commas, such as training.example.com. The server refuses any other, apart from an address or a local name such as localhost.
- STET_BEHIND_PROXY=https says that a proxy in front of it handles TLS. With no proxy, as on a local network, set it to `none`. Passwords and cookies then travel unencrypted.
- DATA is the folder that it saves in, which has to be on a disk that lasts. After the first start, set DATA_THERE=1, so that it won't start empty if that disk is missing. Back it up with `out/backup --from FOLDER --to NEW_FOLDER`, and never with cp.
- ADMIN_EMAIL and ADMIN_PASSWORD add a training lead. Use an address that's yours, since its mail can reset the password. If no lead can sign in, a new address adds another. Any lead can demote or disable the others.
- SMTP is the mail relay's HOST:PORT, and SMTP_LOGIN is user:password@HOST if it needs a login. MAIL_FROM is the sender's address, and SITE_URL is where a mail's links lead.
