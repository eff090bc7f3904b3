// What scenes share, for setting up a mine and making things happen in it. screens.tests has the
// helpers for pages. A scene begins on Monday, March 1, 2027, just after 09:00 UTC.
//
// `Server.FILE.NAME(…)` makes the call that the page would. A client's `send` sends it and returns
// the result, or fails as it would on the page. `post_call` returns the whole reply.
import calls { Edit, Seen }
import server/scenarios {
  Checkpoint, TestClient, anonymous, as_user, becomes_true, checkpoint, last_as_reply, wait,
}
import ../share/marking { Outcome }
import ../share/plan { Section, Terms, Waits }
import ../share/samples { march }
import ./account
import ./attempts
import ./people
import ./progress { TraineePage }
import ./record { Entry }
import ./reports
import ./reset
import ./roles { Role }
import ./setup

// ## People

// The settings in `play` add a training lead, who is `signed_in("admin")`.
pub fn signed_in(name: Str) -> TestClient {
  signing_in = Server.account.sign_in("{name}@example.com", "a-password")
  as_user(name).with_login(anonymous().post_call(signing_in))
}

// Returns someone whom the training lead has invited, and their account's id.
pub fn invited(name: Str, role: Role = :trainee) -> (TestClient, Text) {
  (admin, since) = (signed_in("admin"), checkpoint())
  admin.send(Server.people.invite(name, "{name.lower_ascii()}@example.com", role))
  anonymous().send(Server.reset.set_password(mailed_code(name, since), "a-password"))
  (signed_in(name), id_of(admin, name))
}

pub fn id_of(staff: TestClient, name: Str) -> Text {
  (everyone, email) = (staff.send(Server.people.list()), "{name.lower_ascii()}@example.com")
  copy (everyone.first_where(it => it.email == email) else panic("not listed")).id
}

// Returns the code from the link that begins the newest mail to them.
pub fn mailed_code(name: Str, since: Checkpoint) -> Text {
  to_them: Text = "MAIL {name.lower_ascii()}@example.com"
  expect becomes_true(20s, () => not since.outgoing_calls(to_them).is_empty())
  line = copy last_as_reply(since.outgoing_calls(to_them)).body.lines()[0]
  Text(line.cut('#').1 else panic("the mail has no link"))
}

// ## The test

// Signs the training lead in, and has her set up the standard test:
//
//     id  section         days  a serious fault cancels
//     1   Inspection      60
//     2   Loading         30    Reversing
//     3   Hauling         45
//     4   Reversing       21    Loading, Dumping
//     5   Dumping         30    Reversing
//     6   Emergency stop  14    Inspection, Hauling
pub fn lead_with_test() -> TestClient {
  lead = signed_in("admin")
  lead.send(Server.setup.add_standard_sections())
  lead
}

pub fn section(reader: TestClient, id: Int) -> Section {
  reader.send(Server.setup.current()).sections.first_where(it => it.id == id) else never
}

pub fn change_section(lead: TestClient, id: Int, change: fn(edit Terms)) {
  was = section(lead, id).terms
  var terms = copy was
  change(edit terms)
  _ = lead.send(Server.setup.change_section(id, Edit.of(was, terms)))
}

pub fn remove_section(lead: TestClient, id: Int) {
  lead.send(Server.setup.remove_section(Seen.of(section(lead, id))))
}

pub fn set_waits(lead: TestClient, after_failure: Int, after_serious_fault: Int) {
  was = lead.send(Server.setup.current()).waits
  _ = lead.send(Server.setup.change_waits(Edit.of(was, Waits {
    after_failure,
    after_serious_fault,
  })))
}

pub fn set_time_zone(lead: TestClient, name: Text) {
  was = lead.send(Server.setup.current()).time_zone
  _ = lead.send(Server.setup.change_time_zone(Edit.of(some(was), some(name))))
}

// ## Attempts and reports

pub data Mine { lead: TestClient, sam: TestClient, ann: TestClient, ann_id: Text }

// The standard test, with Sam to assess and Ann to train.
pub fn open_mine() -> Mine {
  (lead, (sam, _), (ann, ann_id)) = (lead_with_test(), invited("Sam", :assessor), invited("Ann"))
  Mine { lead, sam, ann, ann_id }
}

// A class on March 9, with someone at each stage. Flo has left.
pub fn busy_mine() -> Mine {
  mine = open_mine()
  [bo, cy, di, _, flo] = ["Bo", "Cy", "Di", "Ed", "Flo"].map(name => invited(name).1) else never
  assess(mine.sam, bo, "1p 2p 3f 4p 5p 6p")
  assess(mine.sam, cy, "1p 2p 3p 4p 5p 6p")
  assess(mine.sam, di, "1f 2p 3p 4p 5p 6f")
  mine.lead.send(Server.people.set_disabled(flo, true))
  wait(24h * 8)
  assess(mine.sam, mine.ann_id, "1p 2p 3f 4s 5p 6p")
  _ = mine.sam.send(Server.attempts.start(di))
  mine
}

pub fn anns_page(mine: Mine) -> TraineePage {
  mine.lead.send(Server.progress.of_trainee(mine.ann_id))
}

// Each section is written as its id and then p, f, s or n for its outcome, as in "1p 2f".
pub fn entries(marks: Str) -> List<Entry> {
  marks.split(' ').list().map(mark => {
    outcome = Outcome.all.first_where(it => it.name.starts_with(mark[1..])) else never
    note = if outcome is :serious_fault { "Lost sight of the spotter." } else { "" }
    Entry { section_id: mark[..1].to_int() else never, outcome, note }
  })
}

pub fn assess(assessor: TestClient, trainee_id: Str, marks: Str) {
  sheet_id = assessor.send(Server.attempts.start(trainee_id))
  assessor.send(Server.attempts.save(trainee_id, sheet_id, entries(marks)))
}

// Ann gets these marks on March 1, and Sam starts her retest that much later. Returns its sheet's
// id.
pub fn start_retest(mine: Mine, first_marks: Str, after: Duration = 48h) -> Text {
  assess(mine.sam, mine.ann_id, first_marks)
  wait(after)
  mine.sam.send(Server.attempts.start(mine.ann_id))
}

// Sam starts Ann's retest of Reversing at 23:00 on March 14, the last day of her Emergency stop.
pub fn start_night_shift(mine: Mine) -> Text {
  start_retest(mine, "1p 2p 3p 4f 5p 6p", after: 24h * 13 + 14h)
}

pub fn report(staff: TestClient, trainee_id: Str, section_id: Int) {
  staff.send(Server.reports.add(trainee_id, section_id, "Backed into the windrow."))
}

// Reports a fault on that day of March.
pub fn report_dated(staff: TestClient, trainee_id: Str, section_id: Int, day: Int) {
  staff.send(Server.reports.add(trainee_id, section_id, "Left the cab.", day: march(day)))
}

// Kim reports a fault in Dumping at 00:15 on that night shift. Returns the sheet's id at 00:30.
pub fn report_on_night_shift(mine: Mine) -> Text {
  sheet_id = start_night_shift(mine)
  wait(75m)
  report(invited("Kim", :assessor).0, mine.ann_id, 5)
  wait(15m)
  sheet_id
}
