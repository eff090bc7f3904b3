# Reviews

## January 9, 2027, of commit 3b76db8
Each case uses the typical six sections and waits of 2 and 7 days. Sam and Kim are assessors, and Ann is a trainee.

### Bugs, worst first
**1. The report form can start on an earlier day, which shortens the wait.** Seen in a scene.
- **Input.** On March 1, Ann fails Hauling and passes the rest, and Sam leaves her page open in a hidden tab. On March 4, he goes back to it with no connection, and presses "Report a serious fault". The connection returns five seconds later. A minute after that, he chooses Reversing, leaves the day alone, writes "Backed into the windrow just now." and sends it.
- **Right answer.** The fault is dated March 4, and her next attempt is from March 11. The ticket says that the day "starts as today at the mine", and NOTES.md says "today at the mine when the form is opened". Failing that, he should be told that the day isn't today.
- **What it did.** The day started as March 1, and stayed so after the page had caught up. The warning that the page was out of date had gone by then, and nothing else marked the day as a past one. The record reads "Mar 1, 2027, reported by Sam on Mar 4, 2027", and Ann may drive from March 8, three days early. A report's day can't be changed afterward. With a working connection, the day was right.

**2. Striking out a report makes the record wrong about what it had taken away.** Seen in scenes, and in Chromium on the built server.
- **Input.** Sam starts Ann's first attempt, and Kim reports a fault in Reversing. Sam saves six passes. The report reads "This report took away the passes in Loading, Reversing, and Dumping." The lead strikes it out.
- **Right answer.** "Until it was struck out, this report took away the passes in Loading, Reversing, and Dumping." NOTES.md says that a report gives what it took away, and "That includes a pass that it cancels later, in an attempt that was open or because an earlier report has been struck out."
- **What it did.** "Until it was struck out, this report took away no passes." The record then shows six passes, and a report that's said to have taken none. Passes, waits and qualifications were right.
- **Also.** Ann qualifies, and Sam reports Loading and then Reversing. Once the first is struck out, the second reads "the passes in Loading, Reversing, and Dumping". Once it's struck out too, it reads "the pass in Dumping". The same happens to a pass that a report takes when an earlier attempt is struck out.

### For the owner to decide
These follow README.md or NOTES.md, but each was tried and could hurt someone.
1. **A late report can cancel a later drive and set no wait** (open question 1). Ann fails Reversing on March 1, and passes it and qualifies on March 7. On March 8, a fault in Reversing on March 1 is reported. She loses the March 7 pass and her qualification, and can retest that same day.
2. **A fault that's only in the reason for abandoning counts for nothing.** Sam abandons Ann's retest with "Nearly hit the spotter", starts another at once, and qualifies her that day. The form for abandoning doesn't suggest a report.
3. **A fresh invitation leaves a report behind.** README.md advises one when a wrong address has been accepted. Ann had a standing report and a 7-day wait. The lead disabled her, Sam invited "Ann" at another address, and he qualified that account the same day.
4. **Confirming a qualification ignores a report's wait.** Ann qualifies, and a fault in Hauling is reported. The lead removes Hauling, and can confirm her that same day. The page says "There's nothing left to test", and doesn't mention the wait.
5. **"Losing a pass within 7 days" leaves out a pass that ends during a wait.** On March 11, Ann must wait until March 18, and her Emergency stop ends on March 14. The count is 0, and she's told that "The last day to keep every pass is Sun, Mar 21". Her next attempt does list Emergency stop.
6. **The report form promises a next attempt to someone who can't have one.** For a disabled trainee it says "The next attempt can be from Mon, Mar 8", though their page shows none.

### What else was tried, with no bug found
- **On the built server:** a stranger and a trainee asking for others' records; nine starts and nine saves at once; a repeated report; days at and past each limit, and malformed ones; notes that were blank, invisible, HTML, emoji, or 500 and 501 characters long.
- **The largest input:** 30 sections with the longest text, 60 attempts and 181 reports on one record. A report took 0.1 s, and the page's 4.5 MB took 0.2 s. It read the same after `kill -9` and a restart.
- **In Chromium:** typing the day by keyboard, reloading a half-filled report and a marked sheet, and long notes on a phone.
- **In scenes:** sending a report offline, or with a lost reply and then a changed day; removing its section while the form is open; a late report during an attempt; striking out attempts and reports in turn; the record's order; odd time zones; and two leads removing each other at once.
- **Not tried:** damaged data files, and a real mail relay.

## January 9, 2027, a second review, of commit 073547a
The code is as the first review saw it, so its two bugs are still there. The sections, waits and people are the same, and times are UTC.

### Bugs, worst first
Each was seen in a scene. All three are in what's shown, and none gave a wrong pass, wait or qualification.

**1. A report during a night shift can hide what the attempt's own serious fault canceled.**
- **Input.** On March 1, Ann fails Dumping and passes the rest, so Reversing lasts through March 21. Sam starts her retest at 23:00 on March 21. At 01:00, the lead reports a fault in Loading, dated March 22. Sam then saves a serious fault in Dumping and a pass in Emergency stop.
- **Right answer.** Reversing reads "Canceled by a serious fault in Dumping on Mar 21", and attempt 2 says "This attempt canceled the pass in Reversing." Both are shown if there's no report. The marked fault is dated March 21, when the pass was valid. NOTES.md says, among its rules for reports, that such a pass "reads as canceled, even if it has expired since, or a later fault has found it expired".
- **What it did.** Reversing reads "Pass expired after Mar 21", and attempt 2 isn't said to have canceled anything. The report took only "the pass in Loading", so nothing on the record says that a fault canceled Reversing.

**2. While an attempt is open, the roster's two accounts of what's "To take" disagree.**
- **Input.** On March 1, Ann fails Hauling and passes the rest. Sam starts her retest, of Hauling alone, at 23:00 on March 14. The lead opens the roster at 01:00.
- **Right answer.** The row names Hauling, and counts "1 of 6". An open attempt keeps its sections, and passing Hauling then did qualify her as of March 14.
- **What it did.** It named Hauling and Emergency stop under "To take", beside a "To take" count of "1 of 6".
- **Also.** If the retest starts on March 3 and a fault in Reversing is reported, the row names four sections beside "1 of 6". If the lead removes Hauling during a first attempt, the count reads "6 of 5".

**3. The sheet can promise a qualification for marks that can't be saved.**
- **Input.** On March 1, Ann fails Hauling and passes the rest. On March 3, Sam starts her retest, and the lead removes Hauling. Sam marks it "Not tested".
- **Right answer.** The preview doesn't say that saving will qualify her. NOTES.md says that "At least one section needs a result", and that "Removing a section qualifies nobody by itself".
- **What it did.** It said "If you save this, Ann qualifies today." Saving was refused with "Nothing was tested. Abandon the attempt instead of saving it.", and the promise stayed on the screen.

### For the owner to decide
These break no rule in README.md or NOTES.md, but each was tried and could hurt someone.
1. **A mistaken report can cost a qualification, even once it's struck out.** Ann passes her last section on March 14, but a report that was meant for someone else is entered while the attempt is open. The lead strikes it out on March 15. Emergency stop has expired by then, so there's nothing to confirm, and Ann has to retake it. A qualification that was saved just before the report would have returned.
2. **Two trainees with one name can't be told apart where they're assessed.** A second "Ann" is invited with no warning. Their roster rows were identical, and the page with the marking sheet shows no address. Only "People" does.
3. **An invitation that the mail relay refuses looks like any other.** After a 550 for the address, the person is still listed as "Invited", and only the server's log shows that it gave up. An invitation that expired 13 days ago reads "Invited" too.

### What else was tried, with no bug found
- **Stored data, on the built server:** upgrading data that commits 9423853 and c9e5e36 had saved, with an attempt open; a second server on the same folder; and each data file cut short, emptied, removed or with a bit flipped. It either kept every record or refused to start.
- **Mail, through a stand-in relay on loopback:** refused, deferred and hanging addresses among good ones; an outage with a restart; using a link twice; and a SITE_URL that ends in a slash.
- **Accounts:** a new ADMIN_EMAIL, and one that's a trainee's; addresses that differ in case, or have accents or a line break; a disabled invitee's link; inviting again after 20 days, with a record; and demoting or disabling someone whose pages are open.
- **The marking sheet:** a shared tablet; a session that ends partway; saving offline and closing the tab; reloading after a lost reply; and reading the marks after the lead abandons the attempt.
- **Other screens:** Back and Forward with a report half typed; editing a section or the waits as they're changed elsewhere; blank and malformed waits; a half-typed time zone; sorting and searching the roster; the slider by keyboard; other browser languages and time zones; dark mode; and a 360-pixel phone.
- **Size:** with 3,000 assessed trainees, the server sent the roster's 4.6 MB in 0.1 s. Drawing it wasn't timed.
- **Not tried:** backups and restoring, a full disk, and a relay with TLS or a login.
