import tasks
import server/scenarios { TestClient, anonymous, kill, start, wait }
import ../share/marking { Outcome }
import ./main { play }
import ./people { invited }
import ./setup { lead_with_test, set_time_zone }

with scenarios

pub data Mine { lead: TestClient, sam: TestClient, ann: TestClient, ann_id: Text }

// The standard test (see setup.tests), with Sam to assess and Ann to train.
pub fn open_mine() -> Mine {
  (lead, (sam, _), (ann, ann_id)) = (lead_with_test(), invited("Sam", :assessor), invited("Ann"))
  Mine { lead, sam, ann, ann_id }
}

// Each section is written as its id and then p, f, s or n for its outcome, as in "1p 2f".
pub fn entries(marks: Str) -> List<Entry> {
  marks.split(' ').list().map(mark => {
    outcome = Outcome.all.first_where(it => it.name.starts_with(mark[1..])) else never
    note = if outcome is :serious_fault { "Lost sight of the spotter." } else { "" }
    Entry { section_id: mark[..1].to_int() else never, outcome, note }
  })
}

pub fn assess(assessor: TestClient, trainee_id: Str, marks: Str) {
  sheet_id = assessor.send(Server.attempts.start(trainee_id))
  assessor.send(Server.attempts.save(trainee_id, sheet_id, entries(marks)))
}

test "of several assessors who start an attempt at once, one gets it, and only they can save it" {
  play(() => {
    Mine { lead, sam, ann_id, .. } = open_mine()
    assessors = [lead, sam, invited("Kim", :assessor).0]
    simulate(only: [], () => {
      sheets = tasks.map_index(3, at => {
        some(assessors[at].send(Server.attempts.start(ann_id))) catch _ { none }
      })

      [sheet_id] = sheets.filter_map(it => it) else panic("exactly one should have started")
      saving = Server.attempts.save(ann_id, sheet_id, entries("1p 2p 3p 4f 5p 6p"))
      were_saved = tasks.map_index(6, at => assessors[at % 3].post_call(saving).status() < 300)
      expect were_saved.count(it => it) == 1
      expect sheets[(were_saved.find(true) else never) % 3] == sheet_id
    })
  })
}

test "only its assessor saves an attempt, though the lead can abandon it" {
  play(() => {
    (Mine { lead, sam, ann, ann_id }, (kim, _)) = (open_mine(), invited("Kim", :assessor))
    sheet_id = sam.send(Server.attempts.start(ann_id))
    saving = Server.attempts.save(ann_id, sheet_id, entries("1p 2p 3p 4p 5p 6p"))
    abandoning = Server.attempts.abandon(ann_id, sheet_id)
    expect lead.send(saving) fails e
      and e.message == "Only the assessor who started this attempt can save it."
    expect kim.send(abandoning) fails e and e.kind is :forbidden
    expect ann.send(saving) fails e and e.kind is :forbidden
    expect anonymous().send(saving) fails e and e.kind is :signed_out

    // A save that arrives late doesn't land on the attempt that has been started since.
    lead.send(abandoning)
    _ = sam.send(Server.attempts.start(ann_id))
    expect sam.send(saving) fails e
      and e.message == "This attempt has already been saved or abandoned."
  })
}

test "marks have to be for the attempt's own sections, and say something" {
  play(() => {
    Mine { sam, ann_id, .. } = open_mine()
    assess(sam, ann_id, "1p 2p 3p 4p 5n 6n")
    sheet_id = sam.send(Server.attempts.start(ann_id))
    for marks in ["5p", "5p 5p", "4p 5p 6p"] {
      expect sam.send(Server.attempts.save(ann_id, sheet_id, entries(marks))) fails e
        and e.message == "Mark each of this attempt's sections, and no others."
    }

    expect sam.send(Server.attempts.save(ann_id, sheet_id, entries("5n 6n"))) fails e
      and e.message.starts_with("Nothing was tested.")
  })
}

test "a wait ends at midnight at the mine, and lasts through a restart" {
  play(() => {
    Mine { lead, sam, ann_id, .. } = open_mine()
    set_time_zone(lead, "Australia/Perth")
    assess(sam, ann_id, "1p 2p 3p 4f 5p 6p")  // It's just after 17:00 on March 1 there.
    kill()
    start([])
    wait(30h)
    expect sam.send(Server.attempts.start(ann_id)) fails e
      and e.message == "This trainee's next attempt can't start before March 3."

    wait(1h)
    assess(sam, ann_id, "4p")
    expect sam.send(Server.attempts.start(ann_id)) fails e
      and e.message == "This trainee has already qualified."
  })
}

test "only a current trainee can be assessed" {
  play(() => {
    (Mine { lead, sam, ann_id, .. }, (kim, kim_id)) = (open_mine(), invited("Kim", :assessor))
    lead.send(Server.people.set_disabled(ann_id, true))
    expect sam.send(Server.attempts.start(ann_id)) fails e and e.message.contains("disabled")
    expect sam.send(Server.attempts.start(kim_id)) fails e and e.message.contains("Only a trainee")
    expect kim.send(Server.attempts.start(kim_id)) fails e and e.message.contains("yourself")
    expect sam.send(Server.attempts.start("nobody")) fails e and e.kind is :not_found
  })
}
