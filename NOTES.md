# Notes

## Open questions
Each says what the program does today.

1. **Should a strike be dated like a withdrawal, if the time zone has just moved west?** It has the day on which it was made, so an attempt from March 2 can read "Struck out on Mar 1". The alternative is to show the date of what it strikes out, if that's later.

## Rules that always hold

| Who | May see | May do |
|-|-|-|
| Trainee | The test, and their own record | Change their password |
| Assessor | The test, every trainee's record, the results by section, and the list of people | Start, save and abandon their own attempts. Report a serious fault. Invite and disable trainees |
| Training lead | The same | All that an assessor may. Change the test, give roles, change names, enable an account, correct an invitee's address, abandon anyone's open attempt, strike out a saved one or a report, and confirm a qualification |

- A trainee sees only their own record, reports included, and can't tell what's in anyone else's. They see nobody else's address.
- Only the training lead changes the test.
- An attempt has exactly the sections that have no valid pass on the day it's started: those that were never passed, were failed, have expired or were canceled.
- No attempt starts before the trainee's earliest date, which comes from the lead's waits.
- The pass that counts in a section is the latest one.
- A serious fault cancels the passes in the sections that it's linked to, even those from the same attempt.
- The reason for a retest names a serious fault that really canceled that pass.
- A trainee qualifies only when every section has a valid pass on the date of their qualification. Nobody qualifies on a test that has no sections.
- A qualification comes from saving an attempt that has no failure or serious fault, or from the lead's confirmation. Only striking out an attempt, or a report of a serious fault, takes it away.
- While a report stands, no earlier qualification is in force, and no pass from an attempt that was started before it was entered counts in its section or the linked ones.
- An attempt qualifies nobody if a report that was made while it was open still stands when it's saved.
- Saving an attempt never shortens a report's wait.
- A report's day is never after the day it was entered, or more than 7 days before. Neither day ever changes.
- A report whose day was left alone is never dated before the day on which its form was opened.
- A report never brings an earliest date forward.
- A report is never changed or removed. Only the training lead can strike one out, and it then stays on the record with her reason. That gives no new qualification.
- Striking out a report never changes which passes it's said to have taken.
- A trainee has one open attempt at most. Only the assessor who started it can save it, and it's saved once.
- Every attempt that's started is open, or on the record for good as saved or abandoned. Those that were abandoned before reasons were asked for left no trace.
- Nobody changes, removes or strikes out an abandoned attempt. It changes no pass, wait or qualification.
- No attempt is saved or abandoned on a day before its start.
- A failure or a serious fault can be saved, and a serious fault reported, whatever has become of the trainee's account.
- Nobody assesses or reports on themselves.
- Only the training lead changes the name on a record.
- Only the training lead enables a disabled account.
- Only the training lead corrects an address, and nobody can once its invitation has been accepted.
- A saved attempt is never changed or removed. The training lead can strike one out, and it then stays on the record with her reason.
- A change to the test doesn't alter how a past attempt or a report reads, or what either canceled, and a new section never gets a removed one's passes.

## Other rules that a user would notice
- People join by invitation only. A trainee can be assessed before they accept. Until then, inviting them again sends a new link, and replaces their name. Once they have a record, which begins with a started attempt or a report, an invitation under a different name is refused.
- An invitee's address is corrected under "People", whether or not they have a record. Every link to the old address stops working at once, and a new one goes to the new address. Their name, role and record stay, and so does being disabled. A disabled invitee is sent no link, so staff invite them again once they're enabled. An address that's malformed or someone else's is refused.
- Days begin and end in the mine's time zone, which the training lead sets. It's UTC until she does. Moving it west can put today back a day. An attempt that was started on the later date then counts as saved or abandoned on that date too.
- A test has up to 30 sections, with different names. A pass lasts from 1 to 730 days, and a wait from 0 to 90. The wait after a serious fault is never the shorter one.
- The day of a pass counts toward its length, so a 30-day pass from March 1 is valid through March 30.
- An attempt goes by each section's pass length and links as they stood when it was started. So a longer pass length never revives an expired pass, and a shorter one doesn't cut a pass short.
- Cancellations don't chain. If a fault in Reversing cancels Loading, and one in Loading cancels Inspection, a fault in Reversing leaves Inspection alone.
- The training lead chooses two waits, one after an ordinary failure and one after a serious fault. They start at 2 and 7 days.
- A wait is fixed when its attempt is saved, and runs from that day. An attempt with no failure or fault has no wait.
- A qualification doesn't run out. Passes that expire and sections that are added make no difference to it, and there are no refresher tests.
- A pass that will expire before the earliest date is already shown in the next attempt.
- An assessor may mark a section "Not tested", as when an attempt is stopped. It stays in the next attempt. At least one section needs a result, and a serious fault needs a note.
- An attempt's passes run from the day it was started. If it's saved no more than 12 hours after its start, it's judged for qualifying on that day too, and the qualification has that date. Otherwise it's judged on the day it's saved, as is one that was already open when this rule came in. The marking sheet's preview does the same.
- A past attempt names each section as it stood then. An earlier pass that it canceled has the name under which that section was last marked.
- Abandoning an attempt needs a reason, of up to 500 characters and not blank. The record keeps its sections, who started it and on what day, and who abandoned it, on what day and why. That's shown in order among the past attempts. It has no number, isn't counted in the results, and doesn't keep the lead from striking out the latest saved attempt or a report. The devices of whoever abandons it drop its unsaved marks. If that's the lead, its assessor can still read theirs.
- Only the latest attempt that still counts can be struck out, and not while another is open. That undoes its passes, its cancellations, its wait and any qualification. Reports don't prevent it, and are left standing.
- Staff can report a serious fault in any section of the test at any time, with a note of up to 500 characters that isn't blank. It can be on any other member of staff, whether or not they were ever a trainee. The form leaves a half-filled sheet as it was.
- The form's day starts as today at the mine when the form is opened, and stays if midnight passes. If the server can't be reached then, the day is left blank and the form asks for it, even once the connection is back. The form says whenever its day isn't today. A day that can't be accepted saves nothing, and the form says why and keeps what was typed. A request that gives no day is dated today.
- The form first shows, for the chosen day, what the trainee will lose, and the next attempt's date and sections. If an attempt is open, it says that saving it may change those.
- A report counts at once, from the day of the fault. It takes the passes in its section and the linked ones, with the same reasons as a marked serious fault on that day. The earliest date becomes that day plus the wait after a serious fault, unless it's already later. The links and the wait are those that stand when it's entered.
- A late report also takes a pass, and withdraws a qualification, that was earned after the day of the fault. That section's reason then adds the day of entry, as in "Serious fault on Mar 2, reported on Mar 5", and the form and the record say that the pass goes because the fault wasn't yet known. A pass counts as earned on the day its attempt was started.
- The reported section reads "Serious fault on" the report's day. If the report is late, and a fault on a later day has already put that section in the retest, it keeps that reason, whether the later fault was reported or marked.
- A linked pass that was valid on the day of the fault reads as canceled, even if it has expired since, or a later fault has found it expired. One that an earlier report has already taken keeps its reason. That goes for a marked fault too, so an attempt is said to have canceled such a pass unless a report from while it was open took it first.
- An attempt that's open at a report keeps its sections and its assessor. Its passes in the reported and linked sections are canceled too, and its preview says so. Abandoning it leaves the report standing. "Attempt under way" says that it can't qualify them, and gives the earliest date for the next, or says that the wait is already over.
- A report withdraws a qualification, and the driver qualifies again by the usual rules, so expired passes are retested too. Until then, their page and the roster say "Qualification withdrawn" beside their status, and the roster can be narrowed to those people. That stays even if the attempt that it rested on is struck out, until the reports are too. The withdrawn qualification stays on the record, with its own date and the day that the report was entered. If the time zone has put that day first, the withdrawal is shown with the qualification's date, and the report keeps its own days and its wait.
- A report is shown among the past attempts, after those that were started before it was entered. It has no number, and gives its section, day, author and note, the day of entry if that differs, and what it took away. That includes a pass that it cancels later, in an attempt that was open or because an earlier report has been struck out. One that an earlier release struck out names only the passes that it took as it was entered.
- The results count the standing reports in each section, apart from the marks and pass rates.
- A report can't be struck out while an attempt that was started after it is open or still counts. Once it is, passes and the earliest date are as if it hadn't been made. A qualification returns with its old date, whatever has become of the test, unless another report stands against it or an attempt that it rested on has been struck out. That date holds even if the lead has confirmed a newer qualification meanwhile.
- If striking out a report leaves someone with every pass and no qualification, the training lead can confirm one. The page of someone with a struck-out report doesn't put that down to a change in the test.
- Removing a section qualifies nobody by itself. If it leaves someone with every pass, the training lead confirms their qualification, which she can do while those passes are valid. That's also so if they fail the removed section in an attempt that was already open.
- Once a trainee is disabled or made staff, their open attempt can be saved only if it has a failure or a serious fault. Any other stays open, to be abandoned, or saved when they're a current trainee again.
- The page of someone who is disabled or now staff says so, and offers neither starting nor confirming. It still shows a qualification or an open attempt. Otherwise it says "Not in training", and shows where they stand in each section in place of a next attempt.
- A disabled trainee is left off the roster, and can't start an attempt or qualify. Their record is kept. Staff can open anyone's page from "People", even with no record, to report a fault. An invitation can't be deleted once that person has a record. Until then an assessor can delete it, even if they're disabled.
- While an attempt is open, the roster's "To take" names and counts its sections that are still in the test. Any other section is under "Passed" if it has a valid pass today, and otherwise under "No valid pass". If the time zone has put today before the attempt's start, that goes by the day of its start.
- The roster names each section beside its icon. A trainee's name and address stay in view as their marking sheet scrolls, and a date isn't split across lines.
- Staff see a trainee's email address with their name on the roster, their page, the marking sheet and the report form. The roster can be searched by it.
