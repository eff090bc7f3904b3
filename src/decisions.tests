// Scenes begin on Monday, March 1, 2027. setup.tests lists the test's sections.
import calls { Seen }
import test_tabs { css }
import server/scenarios { wait }
import ../share/plan { Terms }
import ./attempts { Mine, assess, choose, entries, open_mine }
import ./main { play }
import ./people { invited }
import ./progress { due, figures }
import ./setup { section }

with scenarios, test_tabs

test "striking out an attempt undoes its cancellations and its wait, and leaves it on the record" {
  play(() => {
    Mine { lead, sam, ann, ann_id } = open_mine()
    assess(sam, ann_id, "1p 2p 3p 4n 5p 6p")
    assess(sam, ann_id, "4s")
    tab = lead.open_tab("/trainees/{ann_id}")
    expect tab.count(css("button", text: "Strike out…")) == 1
    tab.click("Strike out…")
    tab.type("Reason", "That was Bo's drive.")
    tab.click("Strike it out")

    anns = ann.open_tab("/")
    expect due(anns) == ["Reversing"] and figures(anns)[1] == "today"
    expect anns.texts(css(".struck h3, .past-attempt .alert"))
      == ["Attempt 2", "Struck out by Training lead on Mar 1, 2027: That was Bo's drive."]
    expect not sam.open_tab("/trainees/{ann_id}").is_visible("Strike out…")
  })
}

test "only the lead strikes out, and only the latest attempt, which takes back a qualification" {
  play(() => {
    Mine { lead, sam, ann_id, .. } = open_mine()
    assess(sam, ann_id, "1p 2p 3p 4n 5p 6p")
    assess(sam, ann_id, "4p")
    expect sam.send(Server.decisions.strike_out(ann_id, 2, "Oops")) fails e
      and e.message == "Only the training lead can strike out an attempt."
    for number in [0, 1, 3] {
      expect lead.send(Server.decisions.strike_out(ann_id, number, "Oops")) fails e
        and e.kind is :invalid
    }

    lead.send(Server.decisions.strike_out(ann_id, 2, "Oops"))
    expect lead.send(Server.progress.of_trainee(ann_id)).progress.stage is :ready

    _ = sam.send(Server.attempts.start(ann_id))
    expect lead.send(Server.decisions.strike_out(ann_id, 1, "Oops")) fails e
      and e.message.contains("not while another is open")
  })
}

// Ann is left with every pass, the shortest of which lasts through March 14.
fn with_failed_section_removed() -> Mine {
  mine = open_mine()
  assess(mine.sam, mine.ann_id, "1p 2p 3f 4p 5p 6p")
  mine.lead.send(Server.setup.remove_section(Seen.of(section(mine.lead, 3))))
  mine
}

test "removing a section qualifies nobody until the lead confirms it" {
  play(() => {
    Mine { lead, sam, ann, ann_id } = with_failed_section_removed()
    expect ann.open_tab("/")
      .has_text(css("main"), "has to confirm the qualification by Sun, Mar 14.")
    expect not sam.open_tab("/trainees/{ann_id}").is_visible("Confirm the qualification")
    expect sam.send(Server.decisions.confirm_qualification(ann_id)) fails e and e.kind is :forbidden

    tab = lead.open_tab("/trainees/{ann_id}")
    tab.click("Confirm the qualification")
    expect tab.is_visible("Qualified on March 1, 2027")
  })
}

test "an attempt that goes wrong qualifies nobody, even in a section that has been removed" {
  play(() => {
    Mine { lead, sam, ann_id, .. } = open_mine()
    assess(sam, ann_id, "1p 2p 3n 4p 5p 6p")
    _ = sam.send(Server.attempts.start(ann_id))
    lead.send(Server.setup.remove_section(Seen.of(section(lead, 3))))

    tab = sam.open_tab("/trainees/{ann_id}")
    choose(tab, each("Failure", "Serious fault"), ["Hauling"])
    tab.type("Note on Hauling", "Ran the ramp in neutral.")
    preview = tab.texts(css(".preview p"))
    tab.click("Save the attempt")
    expect lead.send(Server.progress.of_trainee(ann_id)).progress.stage == :holds_all
    expect preview == [
      "The test has changed, and every section that remains has a valid pass. The training lead will decide whether Ann qualifies.",
    ]

    expect lead.send(Server.decisions.confirm_qualification(ann_id)) succeeds
  })
}

test "a qualification can't be confirmed once a pass has expired" {
  play(() => {
    Mine { lead, ann, ann_id, .. } = with_failed_section_removed()
    wait(24h * 14)
    expect lead.send(Server.decisions.confirm_qualification(ann_id)) fails e
      and e.message == "This trainee doesn't hold a valid pass in every section today."
    expect due(ann.open_tab("/")) == ["Emergency stop"]
  })
}

test "a disabled trainee's qualification isn't confirmed" {
  play(() => {
    Mine { lead, ann_id, .. } = with_failed_section_removed()
    lead.send(Server.people.set_disabled(ann_id, true))
    expect lead.send(Server.decisions.confirm_qualification(ann_id)) fails e
      and e.message == "This trainee's account has been disabled."
  })
}

test "a section that's added is due for everyone but those who have qualified" {
  play(() => {
    (Mine { lead, sam, ann_id, .. }, (bo, bo_id)) = (open_mine(), invited("Bo"))
    assess(sam, ann_id, "1p 2p 3p 4p 5p 6p")
    sheet_id = sam.send(Server.attempts.start(bo_id))
    lead.send(Server.setup.add_section(Terms { name: "Parking" }))
    sam.send(Server.attempts.save(bo_id, sheet_id, entries("1p 2p 3p 4p 5p 6p")))
    tab = bo.open_tab("/")
    expect due(tab) == ["Parking"]

    tab.close()  // An open tab would ask for news all through the 20 days.
    wait(24h * 20)
    expect lead.send(Server.progress.of_trainee(ann_id)).progress.stage is :qualified
  })
}
