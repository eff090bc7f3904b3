# Notes

No question about the spec is open. An attempt or a report *counts* until the training lead strikes it out.

## Rules that always hold

| Who | May see | May do |
|-|-|-|
| Trainee | The test, and their own record | Change their password |
| Assessor | The test, every record, the results by section, and the list of people | Start, save and abandon their own attempts. Report a serious fault. Invite and disable trainees |
| Training lead | The same | All that an assessor may. Change the test, give roles, change names, enable an account, correct an invitee's address, abandon anyone's attempt, strike out an attempt or a report, and confirm a qualification |

**People**
- Nobody may do more than that table says, and nobody assesses or reports on themselves.
- A trainee can't tell what's in anyone else's record, and sees nobody else's address.
- Nobody changes an address once its invitation has been accepted.

**Attempts**
- An attempt has exactly the sections with no valid pass on the day it's started. The pass that counts in a section is the latest.
- No attempt starts before the earliest date, which comes from the lead's waits. A report never brings that date forward, and saving an attempt never shortens a report's wait.
- A trainee has one open attempt at most. Only its assessor can save it, and only once. It stays open until it's on the record, as saved or as abandoned, and never with a day before its start.
- An abandoned attempt changes no pass, wait or qualification.

**Serious faults**
- A marked fault cancels the linked passes, even those from the same attempt.
- While a report counts, no earlier qualification is in force, and no pass from an attempt that was started before its entry is valid in its section or the linked ones.
- A report's day is the day of its entry, or up to 7 days before. If that was left alone on the form, it's never before the day on which the form was opened.
- The reason for a retest names a fault that really canceled that pass.
- A failure or a serious fault can be saved, and a fault reported, whatever has become of the trainee's account.

**Qualifying**
- A trainee qualifies only when the test has sections, and each has a valid pass on the date of the qualification.
- A qualification comes from the lead's confirmation, or from saving a clean attempt. That's one with no failure, no serious fault, and no report from while it was open that still counts.
- Only a report, or striking out an attempt, takes a qualification away. Striking out a report gives no new one.

**The record**
- No past attempt or report is changed or removed. The lead can strike out a saved attempt or a report, which stays there with her reason. A struck-out report names the same passes for good.
- A change to the test doesn't alter how a past attempt or a report reads, or what either canceled. A new section never gets a removed one's passes.

## Other rules that a user would notice

**The test and its days**
- A test has up to 30 sections, with different names. A pass lasts from 1 to 730 days, counting the day its attempt was started, so a 30-day pass from March 1 is valid through March 30.
- An attempt goes by the pass lengths and links as they stood at its start. Cancellations don't chain from one link to the next.
- There's one wait after a failure, and one that's no shorter after a serious fault. Each is from 0 to 90 days, and they start as 2 and 7. An attempt's wait is fixed when it's saved, and runs from that day. One with neither mark has no wait.
- A pass that will expire before the earliest date is already shown in the next attempt.
- Days are those of the mine's time zone, which is UTC until the lead sets it. Moving it west can put today back a day. An open attempt is then saved, abandoned and shown on the roster as of the day of its start, and a withdrawal is shown with its qualification's date. A report keeps its own days and wait, and a strike keeps the day on which it was made.

**Attempts and qualifying**
- A section that's marked "Not tested" stays in the next attempt. A sheet needs at least one result, and a note for each serious fault.
- An attempt that's saved within 12 hours of its start is judged on the day it was started, and a qualification has that date. Otherwise it's judged on the day it's saved. The sheet's preview does the same.
- A qualification doesn't run out, whatever passes expire or sections are added.
- Removing a section or striking out a report can leave someone with every pass and no qualification, even after a failure in the removed section. The lead can then confirm one while those passes are valid. Their page puts that down to a change in the test, unless they have a struck-out report.
- Abandoning and striking out each need a reason, and a report needs a note. Those have up to 500 characters, and can't be blank.
- An abandoned attempt shows its sections, who started and abandoned it, both days and the reason. The devices of whoever abandons it drop its unsaved marks, so if that's the lead, its assessor can still read theirs.
- Abandoned attempts and reports are shown in order among the saved attempts, a report by when it was entered. They have no numbers, and don't keep anything from being struck out. The results leave them out of the marks and pass rates, and count the reports apart.
- A past attempt names each section as it stood then. An earlier pass that it canceled has the name under which that section was last marked.
- Only the latest attempt that counts can be struck out, and not while another is open. That undoes its passes, cancellations and wait, and any qualification.

**Reports**
- Staff can report a fault in any section of the test, even by another member of staff. It counts at once, like a marked fault on its day, with the links and the wait that stand when it's entered. The wait runs from the day of the fault.
- A report withdraws a qualification, and the driver qualifies again by the usual rules, so expired passes are retested too. Their page and the roster say "Qualification withdrawn" until they do, or until every report against it is struck out. The roster can be narrowed to those people.
- A late report also takes passes and a qualification from after the fault. Such a pass's reason adds the day of entry, as in "Serious fault on Mar 2, reported on Mar 5", and the form and the record say that the fault wasn't yet known.
- A section's reason is its own latest fault, though a late report doesn't replace the reason that a later fault gave it. A linked pass that was valid on a fault's day reads as canceled, even if it has expired since. It's put down to the first report that took it, or else to the attempt.
- An attempt that's open at a report keeps its sections, its assessor and its marks so far, but loses its passes in the reported and linked sections. The preview and "Attempt under way" say that it can't qualify, and when the next can start. The report counts however that attempt ends.
- The record gives a report's section, days, author and note, the qualification that it stands against, and the passes that it took. Those include any that it takes later, from an attempt that was open or because something else has been struck out.
- A report can't be struck out while an attempt that was started after it is open or counts. Once it is, passes and the earliest date are as if it hadn't been made. A withdrawn qualification returns with its old date, even over a newer confirmation or a changed test, unless another report stands against it or an attempt that it rested on has been struck out.
- The form shows what the trainee will lose, and their next attempt, which saving an open one may change. Its day starts as today when it's opened, and stays past midnight. If the server can't be reached then, the day is left blank and asked for. The form says when its day isn't today, and keeps what was typed if it's refused. A request with no day is dated today.

**People and the roster**
- People join only by invitation, and a trainee can be assessed before they accept their invitation. Inviting them again sends a new link and replaces their name, and an assessor can delete the invitation, even a disabled one. Once they have a record, which begins with a started attempt or a report, it can't be deleted, or sent under another name.
- Correcting an invitee's address ends the old links, sends a new one unless they're disabled, and changes nothing else. An address that's malformed or someone else's is refused.
- Someone who is disabled or now staff keeps their record, but is off the roster, and can't start an attempt or qualify. Their open attempt can be saved only with a failure or a serious fault. Staff reach their page from "People". It says what has become of the account, and unless they're qualified or being assessed, it shows "Not in training" and where they stand.
- The roster names each trainee's sections. While an attempt is open, "To take" has and counts its sections that are still in the test. Each other section is under "Passed" or "No valid pass".
- Staff see a trainee's address with their name on the roster, their page, the report form and the marking sheet, where both stay in view. The roster can be searched by it. A date is never split across lines.

**Records from earlier releases**
- An attempt that was started before times were kept is judged on the day it's saved, and one that was abandoned before reasons were asked for left no trace. A report that was struck out before later passes were kept names only those that it took as it was entered.
