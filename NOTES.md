# Notes

## Open questions
The brief doesn't settle these. Each says what the program does today.

1. **Does a qualification run out?** No. Once someone has qualified, passes that expire and sections that are added make no difference to them. There are no refresher tests.
2. **Does a change to a section reach back?** No. An attempt goes by each section's pass length and links as they stood when it was started, so a longer pass length never revives an expired pass, and a shorter one doesn't cut a pass short.
3. **What sets the earliest date?** Two waits that the training lead chooses, one after an ordinary failure and one after a serious fault. They start at 2 and 7 days.
4. **Do cancellations chain?** No. If a fault in Reversing cancels Loading, and one in Loading cancels Inspection, a fault in Reversing leaves Inspection alone.
5. **Does the day of a pass count toward its length?** Yes. A 30-day pass from March 1 is valid through March 30.
6. **Can an open attempt be saved once its trainee is disabled or made staff?** Only if it has a failure or a serious fault, which mustn't be lost and qualifies nobody. Any other stays open, to be abandoned, or saved when they're a current trainee again.
7. **Should an attempt that runs past midnight count for the day it began?** No. Qualifying goes by the day it's saved, so a night shift that starts on a pass's last day and saves after midnight loses that pass. A few hours' grace is the alternative.
8. **Should an abandoned attempt leave a trace?** It leaves none. So an assessor can drop a serious fault by abandoning the attempt, and one who leaves the staff before saving can't record it at all. The alternative is to keep each abandonment on the record, with who did it and why.
9. **May an assessor enable a trainee whom the training lead disabled?** Yes. The alternative is to leave enabling to her.
10. **What if an invitation went to the wrong address?** Once an attempt has been started, the address can't be changed or the invitation deleted, and whoever gets that mail can accept it and read the record. Staff can disable the account and invite the trainee afresh, with no passes. The alternative is to let the training lead correct an invitee's address.

## Rules that always hold

| Who | May see | May do |
|-|-|-|
| Trainee | The test, and their own record | Change their password |
| Assessor | The test, every trainee's record, the results by section, and the list of people | Start, save and abandon their own attempts. Invite, disable and enable trainees |
| Training lead | The same | All that an assessor may. Change the test, give roles, change names, abandon anyone's open attempt, strike out a saved one, and confirm a qualification |

- A trainee sees only their own record, and can't tell what's in anyone else's.
- Only the training lead changes the test.
- An attempt has exactly the sections that have no valid pass on the day it's started: those that were never passed, were failed, have expired or were canceled.
- No attempt starts before the trainee's earliest date, which comes from the lead's waits.
- The pass that counts in a section is the latest one.
- A serious fault cancels the passes in the sections that it's linked to, even those from the same attempt.
- A trainee qualifies only when every section has a valid pass on the same day. Nobody qualifies on a test that has no sections.
- A qualification comes from saving an attempt that has no failure or serious fault, or from the lead's confirmation. Only striking out an attempt takes it away.
- A trainee has one open attempt at most. Only the assessor who started it can save it, and it's saved once.
- No attempt is saved on a day before its start.
- A failure or a serious fault can be saved whatever has become of the trainee's account.
- Nobody assesses themselves.
- Only the training lead changes the name on a record.
- A saved attempt is never changed or removed. The training lead can strike one out, and it then stays on the record with her reason.
- A change to the test doesn't alter how a past attempt reads, and a new section never gets a removed one's passes.

## Other rules that a user would notice
- People join by invitation only. A trainee can be assessed before they accept. Until then, inviting them again sends a new link, and replaces their name. Once an attempt has been started for them, an invitation under a different name is refused.
- Days begin and end in the mine's time zone, which the training lead sets. It's UTC until she does. Moving it west can put today back a day. An attempt that was started on the later date then counts as saved on that date too.
- A test has up to 30 sections, with different names. A pass lasts from 1 to 730 days, and a wait from 0 to 90. The wait after a serious fault is never the shorter one.
- A wait is fixed when its attempt is saved. An attempt with no failure or fault has no wait.
- A pass that will expire before the earliest date is already shown in the next attempt.
- An assessor may mark a section "Not tested", as when an attempt is stopped. It stays in the next attempt. At least one section needs a result, and a serious fault needs a note.
- If an attempt is saved on a later day than it was started, its passes run from the day it was started, but qualifying and the wait go by the day it's saved.
- A past attempt names each section as it stood then. An earlier pass that it canceled has the name under which that section was last marked.
- An abandoned attempt leaves no trace on the record.
- Only the latest attempt that still counts can be struck out, and not while another is open. That undoes its passes, its cancellations, its wait and any qualification.
- Removing a section qualifies nobody by itself. If it leaves someone with every pass, the training lead confirms their qualification, which she can do while those passes are valid. That's also so if they fail the removed section in an attempt that was already open.
- A disabled trainee is left off the roster, and can't start an attempt or qualify. Their record is kept, and opens from "People". An invitation can't be deleted once an attempt has been started for that person.
