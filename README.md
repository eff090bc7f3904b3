# Haul truck assessment

This is a web app for a mine's haul truck driving test, and it retests only what's needed. Each attempt is built from the sections that were failed, have expired, or were canceled by a serious fault. A trainee qualifies when every section has a valid pass on the same day.

- **The training lead** lays out the sections, how long each pass lasts, what a serious fault in each one cancels, and the waits between attempts. She can strike out an attempt or a report that was a mistake.
- **Assessors** see who is ready, and mark attempts on a sheet that shows what will follow. They can also report a serious fault at any time, which takes away passes and withdraws a qualification.
- **Trainees** see the sections in their next attempt and why, its earliest date, and which passes they'd lose by waiting.

NOTES.md has the rules in full.

## Try it
You need Stet, and Node 22.15 or later. Start the server from this folder, and it will keep its data in data/.

    ADMIN_EMAIL=you@example.com ADMIN_PASSWORD=choose-a-password stet run

1. Open http://127.0.0.1:8080, and sign in with that address and password. You're the training lead, who can also assess.
2. Choose "The test", and then "Start from a typical six-section test". At a real mine, also set the time zone there.
3. Choose "Trainees", and then "Invite a trainee". Enter Ann and ann@example.com, and press "Invite". Since there are no mail settings, the server prints her link in your terminal.
4. Choose "Trainees", then "Ann", and press "Start the attempt". Mark Reversing as "Serious fault", with the note "Lost sight of the spotter." Mark the other five as "Pass", and press "Save the attempt".
5. Open Ann's link in a private window. Enter a password, press "Set password" and "Sign in with it", and sign in as ann@example.com.

Ann passed five sections, but the fault in Reversing canceled two of them. If today is Monday, March 1, her page shows this retest, and it warns her that her pass in Emergency stop will expire if she waits too long.

    Earliest date      Mon, Mar 8
    Sections to take   3 of 6

    Loading            Canceled by a serious fault in Reversing on Mar 1
    Reversing          Serious fault on Mar 1
    Dumping            Canceled by a serious fault in Reversing on Mar 1

    The last day to keep every pass is Sun, Mar 14, in 13 days.

## Limits
- A wrong address can be corrected under "People" only until its invitation is accepted. If a stranger has accepted, disable that account and invite the trainee afresh. The fresh invitation leaves the old account's passes, reports and waits behind.
- Whoever gets an invitation's link gets the account, so a lead could correct an address to her own.
- An invitation that has expired, or wasn't delivered, still reads "Invited".
- A fault that's only in the reason for abandoning an attempt counts for nothing, so report it too.
- Once a section is removed, the lead can confirm a qualification during a wait.
- A mistaken report during an attempt can cost a qualification, if a pass expires before the report is struck out.
- The warnings of expiry leave out a pass that ends during a wait, though the next attempt lists its section.
- The preview can promise a qualification for a sheet that can't be saved, and the report form can promise a next attempt for a disabled trainee.

## What's proved
Stet proves these for every input. An attempt or a report "counts" until it's struck out.

- **Qualifying.** A trainee qualifies only with a valid pass in every section on one day. Each is their latest pass there, and no failure, linked fault or report has undone it. Saving the attempt that completes the passes qualifies them, unless it has a failure or a serious fault, or a report from while it was open counts. Only a report, or striking out an attempt, ends a qualification. A withdrawn one returns, without being judged again, once every report since is struck out, if its attempt is still the latest that counts and none is open.
- **Retests.** A new attempt has exactly the sections with no valid pass, and can't start until the lead's waits are over. A pass that's said to be canceled names a real fault that's linked to it, and that fault's day.
- **Marking.** Only the assessor who started an attempt can save it, and only once. The marks that are sent are the ones that are saved, and a complete sheet with a failure or a serious fault is never refused while its assessor is on the staff.
- **Reports.** A report is dated today or up to 7 days back, and never brings an earliest date forward. While it counts, no pass from an attempt that was started before its entry is valid in its section or the linked ones.
- **The record.** An attempt stays open until it's on the record, as saved or abandoned. Past attempts and reports are never changed or removed, except that the lead can strike one out. No change to the test alters what the page is sent about them.
- **Access.** Only staff change a record, and never their own. Only the lead changes the test, renames someone who has a record, enables an account or corrects an invitee's address. Nobody changes an address once it's been accepted.
- **Privacy.** The four queries that a trainee may use give the same reply whatever is in someone else's record. That list is kept by hand, and the proof leaves out timing and the looking up of accounts.
- **A trainee's page** is sent their own passes and earliest date. The list of expiries has every pass that's valid on the day it's asked about, under its last valid day.

The rules on saved data are also checked as each change is saved, and say nothing of what an earlier release saved. The proofs cover calls that don't panic. They trust Stet's libraries to store the rows, and to say who is calling, with what role, and who has accepted an invitation.

## What's only tested
- Working out today's date at the mine is only tested, and the proofs rely on it.
- So is all that the page draws, including the previews, the chart, the results, most of the roster, and the day that the report form starts with.
- So are which of several reasons a retest shows, which passes a past attempt or a report is said to have taken, and reading the reports that an earlier release saved.
- So are refusing a trainee the staff's queries, refusing to start or qualify someone who is disabled, accepting a sheet with no failure or fault, and the rest of accounts and mail.
- Scenes run the page against the server through races, lost replies and crashes. src/model.tests also compares the server with a plain model, over generated attempts, reports, strikes and changes to the test.

These two commands run it all, and some of the tests need Chromium.

    stet prove --thorough
    stet test --thorough --scripts

## The code
The server is in src/, the page is in site/src/, and the rules of marking that both use are in share/. Start with src/record.stet, src/state_rules.stet and src/access.stet. The .tests files are the tests, and AGENTS.md has the conventions. `stet run --watch` serves the page at http://127.0.0.1:8081, and follows your edits.

The page uses Stet's look, data table, sortable list, combobox, dialogs, menus, toasts and tooltips. A section's links are checkboxes and not a MultiSelect, so that the lead sees what isn't linked too. There are no tabs, since a trainee's page is meant to be read, or printed, from top to bottom.

## Putting it online
Stet's pages are experimental. For a hosting service, run `stet release --verify --target x86_64-linux-gnu` and then `stet deploy docker`, which adds a Dockerfile and out/backup. Ship everything in out/, and give it these settings.

- HOST=0.0.0.0 serves other machines, and PORT is 8080 by default. HOSTS lists the names that people call it by, separated by commas, such as training.example.com. The server refuses any other, apart from an address or a local name such as localhost.
- STET_BEHIND_PROXY=https says that a proxy in front of it handles TLS. With no proxy, as on a local network, set it to `none`. Passwords and cookies then travel unencrypted.
- DATA is the folder that it saves in, which has to be on a disk that lasts. After the first start, set DATA_THERE=1, so that it won't start empty if that disk is missing.
- ADMIN_EMAIL and ADMIN_PASSWORD add a training lead. Use an address that's yours, since its mail can reset the password. If no lead can sign in, a new address adds another. Any lead can demote or disable the others.
- SMTP is the mail relay's HOST:PORT, and SMTP_LOGIN is user:password@HOST if it needs a login. MAIL_FROM is the sender's address, and SITE_URL is where a mail's links lead.

Back the data up with `out/backup --from FOLDER --to NEW_FOLDER`, and never with cp. Do that before each upgrade too, since an older release may refuse the data once a newer one has opened it.
