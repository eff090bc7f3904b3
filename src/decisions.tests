import test_tabs { css }
import server/scenarios { kill, start, wait }
import ../share/plan { Terms }
import ../share/samples { march }
import ./attempts
import ./main { play }
import ./people
import ./progress
import ./scenes {
  Mine, anns_page, assess, entries, invited, open_mine, remove_section, report, set_time_zone,
  start_retest,
}
import ./screens { choose, due, figures, reasons, report_losses, report_text, says }
import ./setup

with scenarios, test_tabs

test "striking out an attempt undoes its cancellations and its wait, and leaves it on the record" {
  play(() => {
    Mine { lead, sam, ann, ann_id } = open_mine()
    assess(sam, ann_id, "1p 2p 3p 4n 5p 6p")
    assess(sam, ann_id, "4s")
    tab = lead.open_tab("/trainees/{ann_id}")
    expect tab.count(css("button", text: "Strike out…")) == 1
    tab.click("Strike out…")
    tab.type("Reason", "That was Bo's drive.")
    tab.click("Strike it out")

    anns = ann.open_tab("/")
    expect due(anns) == ["Reversing"] and figures(anns)[1] == "today"
    expect anns.texts(css(".struck h3, .past-attempt .alert"))
      == ["Attempt 2", "Struck out by Training lead on Mar 1, 2027: That was Bo's drive."]
    expect not sam.open_tab("/trainees/{ann_id}").is_visible("Strike out…")
  })
}

test "only the lead strikes out, and only the latest attempt, which takes back a qualification" {
  play(() => {
    Mine { lead, sam, ann_id, .. } = open_mine()
    assess(sam, ann_id, "1p 2p 3p 4n 5p 6p")
    assess(sam, ann_id, "4p")
    expect sam.send(Server.decisions.strike_out(ann_id, 2, "Oops")) fails e
      and e.message == "Only the training lead can strike out an attempt."
    for number in [0, 1, 3] {
      expect lead.send(Server.decisions.strike_out(ann_id, number, "Oops")) fails e
        and e.kind is :invalid
    }

    lead.send(Server.decisions.strike_out(ann_id, 2, "Oops"))
    expect lead.send(Server.progress.of_trainee(ann_id)).progress.stage is :ready

    _ = sam.send(Server.attempts.start(ann_id))
    expect lead.send(Server.decisions.strike_out(ann_id, 1, "Oops")) fails e
      and e.message.contains("not while another is open")
  })
}

test "striking out needs a reason, and its dialog can be canceled" {
  play(() => {
    mine = open_mine()
    assess(mine.sam, mine.ann_id, "1p 2p 3f 4p 5p 6p")
    report(mine.sam, mine.ann_id, 1)
    before = anns_page(mine)
    tab = mine.lead.open_tab("/trainees/{mine.ann_id}")
    for (button, question) in [
      ("Strike out…", "Strike out attempt 1?"),
      ("Strike out the report…", "Strike out this report?"),
    ] {
      tab.click(button)
      tab.type("Reason", "  ")
      tab.click("Strike it out")
      expect tab.is_visible("Give a reason, in up to 500 characters.")
      expect tab.texts(css("dialog h2")) == [question]

      tab.click("Cancel")
      expect not tab.is_visible(question) and anns_page(mine) == before
    }
  })
}

test "a strike keeps the day on which it was made, if the time zone has moved west" {
  play(() => {
    Mine { lead, sam, ann, ann_id } = open_mine()
    set_time_zone(lead, "Pacific/Kiritimati")
    wait(3h)
    assess(sam, ann_id, "1p 2p 3p 4p 5p 6p")
    set_time_zone(lead, "Pacific/Honolulu")
    lead.send(Server.decisions.strike_out(ann_id, 1, "Wrong trainee"))
    tab = ann.open_tab("/")
    expect tab.texts(css(".past-attempt p"))
      == ["Mar 2, 2027, with Sam", "Struck out by Training lead on Mar 1, 2027: Wrong trainee"]
    expect figures(tab)[..3] == ["Mon, Mar 1", "today", "6 of 6"]
  })
}

// Ann is left with every pass, the shortest of which lasts through March 14.
fn with_failed_section_removed() -> Mine {
  mine = open_mine()
  assess(mine.sam, mine.ann_id, "1p 2p 3f 4p 5p 6p")
  remove_section(mine.lead, 3)
  mine
}

test "removing a section qualifies nobody until the lead confirms it" {
  play(() => {
    Mine { lead, sam, ann, ann_id } = with_failed_section_removed()
    expect ann.open_tab("/")
      .texts(css("main"))[0]
      .contains("has to confirm the qualification by Sun, Mar 14.")
    expect not sam.open_tab("/trainees/{ann_id}").is_visible("Confirm the qualification")
    expect sam.send(Server.decisions.confirm_qualification(ann_id)) fails e and e.kind is :forbidden

    tab = lead.open_tab("/trainees/{ann_id}")
    tab.click("Confirm the qualification")
    expect says(tab, "Qualified on March 1, 2027")
  })
}

test "an attempt that goes wrong qualifies nobody, even in a section that has been removed" {
  play(() => {
    Mine { lead, sam, ann_id, .. } = open_mine()
    assess(sam, ann_id, "1p 2p 3n 4p 5p 6p")
    _ = sam.send(Server.attempts.start(ann_id))
    remove_section(lead, 3)

    tab = sam.open_tab("/trainees/{ann_id}")
    choose(tab, each("Failure", "Serious fault"), ["Hauling"])
    tab.type("Note on Hauling", "Ran the ramp in neutral.")
    preview = tab.texts(css(".preview p"))
    tab.click("Save the attempt")
    expect lead.send(Server.progress.of_trainee(ann_id)).progress.stage == :holds_all
    expect preview == [
      "The test has changed, and every section that remains has a valid pass. The training lead will decide whether Ann qualifies.",
    ]

    expect lead.send(Server.decisions.confirm_qualification(ann_id)) succeeds
  })
}

test "a qualification can't be confirmed once a pass has expired" {
  play(() => {
    Mine { lead, ann, ann_id, .. } = with_failed_section_removed()
    wait(24h * 14)
    expect lead.send(Server.decisions.confirm_qualification(ann_id)) fails e
      and e.message == "This trainee doesn't hold a valid pass in every section today."
    expect due(ann.open_tab("/")) == ["Emergency stop"]
  })
}

test "a disabled trainee's qualification isn't confirmed" {
  play(() => {
    Mine { lead, ann_id, .. } = with_failed_section_removed()
    lead.send(Server.people.set_disabled(ann_id, true))
    expect lead.send(Server.decisions.confirm_qualification(ann_id)) fails e
      and e.message == "This trainee's account has been disabled."
  })
}

test "a section that's added is due for everyone but those who have qualified" {
  play(() => {
    (Mine { lead, sam, ann_id, .. }, (bo, bo_id)) = (open_mine(), invited("Bo"))
    assess(sam, ann_id, "1p 2p 3p 4p 5p 6p")
    sheet_id = sam.send(Server.attempts.start(bo_id))
    lead.send(Server.setup.add_section(Terms { name: "Parking" }))
    sam.send(Server.attempts.save(bo_id, sheet_id, entries("1p 2p 3p 4p 5p 6p")))
    tab = bo.open_tab("/")
    expect due(tab) == ["Parking"]

    tab.close()  // An open tab would ask for news all through the 20 days.
    wait(24h * 20)
    expect lead.send(Server.progress.of_trainee(ann_id)).progress.stage is :qualified
  })
}

// ## Striking out a report

fn strike_report(mine: Mine, number: Int) {
  mine.lead.send(Server.decisions.strike_out_report(mine.ann_id, number, "Mistake {number}"))
}

// Ann failed Hauling on March 1. Sam starts her retest on the 3rd, reports a fault in Reversing,
// and then saves a pass.
fn report_in_retest(mine: Mine, before_saving: fn()) {
  sheet_id = start_retest(mine, "1p 2p 3f 4p 5p 6p")
  report(mine.sam, mine.ann_id, 4)
  before_saving()
  mine.sam.send(Server.attempts.save(mine.ann_id, sheet_id, entries("3p")))
}

test "striking out a report gives back the passes, and leaves qualifying to the lead" {
  play(() => {
    mine = open_mine()
    report_in_retest(mine, () => {})
    wait(24h)
    expect not mine.sam.open_tab("/trainees/{mine.ann_id}").is_visible("Strike out the report…")

    tab = mine.lead.open_tab("/trainees/{mine.ann_id}")
    tab.click("Strike out the report…")
    tab.type("Reason", "That was Bo's truck.")
    tab.click("Strike it out")
    expect tab.texts(css(".page-title .badge")) == ["To be confirmed"]
    expect tab.texts(css(".next-attempt p")) == [
      "Every section has a valid pass. The training lead has to confirm the qualification by Sun, Mar 14.",
    ]

    expect report_text(tab)[3..] == [
      "Until it was struck out, this report took away the passes in Loading, Reversing, and Dumping.",
      "Struck out by Training lead on Mar 4, 2027: That was Bo's truck.",
    ]

    expect not tab.is_visible("Strike out the report…") and strike_report(mine, 1) fails _
    tab.click("Confirm the qualification")
    expect says(tab, "Qualified on March 4, 2027")
  })
}

test "an attempt qualifies if its report is struck out before it's saved" {
  play(() => {
    mine = open_mine()
    report_in_retest(mine, () => strike_report(mine, 1))
    expect anns_page(mine).progress.qualified_on == march(3)
  })
}

test "a report can't be struck out while a later attempt is open or counts" {
  play(() => {
    mine = open_mine()
    Mine { lead, sam, ann_id, .. } = mine
    report_in_retest(mine, () => {})
    wait(24h * 7)
    sheet_id = sam.send(Server.attempts.start(ann_id))
    is_saved = each(true, false)
    if is_saved {
      sam.send(Server.attempts.save(ann_id, sheet_id, entries("2p 4p 5p")))
    }

    for number in [0, 1, 2] {
      expect strike_report(mine, number) fails e and e.kind is :invalid
    }

    expect not lead.open_tab("/trainees/{ann_id}").is_visible("Strike out the report…")

    if is_saved {
      lead.send(Server.decisions.strike_out(ann_id, 3, "Wrong trainee"))
    } else {
      sam.send(Server.attempts.abandon(ann_id, sheet_id, "Rain"))
    }

    expect strike_report(mine, 1) succeeds
  })
}

// Ann qualified on March 1. On the 5th, Sam reports a fault in Hauling, and Kim one in Loading.
fn reported_twice() -> Mine {
  mine = open_mine()
  assess(mine.sam, mine.ann_id, "1p 2p 3p 4p 5p 6p")
  wait(24h * 4)
  report(mine.sam, mine.ann_id, 3)
  report(invited("Kim", :assessor).0, mine.ann_id, 2)
  mine
}

test "a qualification returns with its old date, once every report against it is struck out" {
  play(() => {
    mine = reported_twice()
    expect mine.sam.send(Server.decisions.strike_out_report(mine.ann_id, 1, "Mine")) fails e
      and e.message == "Only the training lead can strike out a report."

    strike_report(mine, 1)
    tab = mine.ann.open_tab("/")
    expect tab.is_visible("Qualification withdrawn") and due(tab) == ["Loading", "Reversing"]
    expect figures(tab)[0] == "Fri, Mar 12"
    tab.close()

    mine.lead.send(Server.setup.add_section(Terms { name: "Parking" }))
    strike_report(mine, 2)
    if each(false, true) {
      kill()
      start([])
    }

    later = mine.ann.open_tab("/")
    expect says(later, "Qualified on March 1, 2027")
    expect later.texts(css(".page-title .badge")) == ["Qualified"]
    expect later.texts(css(".report.struck :is(h3, .alert)")) == [
      "Serious fault in Loading",
      "Struck out by Training lead on Mar 5, 2027: Mistake 2",
      "Serious fault in Hauling",
      "Struck out by Training lead on Mar 5, 2027: Mistake 1",
    ]
  })
}

test "a qualification doesn't return once its attempt has been struck out" {
  play(() => {
    mine = reported_twice()
    mine.lead.send(Server.decisions.strike_out(mine.ann_id, 1, "Wrong trainee"))
    tab = mine.ann.open_tab("/")
    expect tab.is_visible("Qualification withdrawn") and figures(tab)[0] == "Fri, Mar 12"
    expect report_text(tab)[3]
      .starts_with("This report took away the passes in Loading and Reversing.")

    strike_report(mine, 1)
    strike_report(mine, 2)
    tab.reload()
    expect figures(tab)[..3] == ["Fri, Mar 5", "today", "6 of 6"]
    expect tab.texts(css(".page-title .badge")) == ["Ready"]
  })
}

test "when the first of two reports is struck out, the second takes the passes that they share" {
  play(() => {
    mine = reported_twice()
    report(mine.sam, mine.ann_id, 5)
    expect anns_page(mine).reports[0].losses.map(it => it.name) == ["Dumping"]

    strike_report(mine, 2)
    expect anns_page(mine).reports[0].losses.map(it => it.name) == ["Reversing", "Dumping"]
    expect reasons(mine.ann.open_tab("/"))[1] == "Canceled by a serious fault in Dumping on Mar 5"
  })
}

test "of two withdrawn qualifications, the one that returns is the one whose attempts count" {
  play(() => {
    mine = reported_twice()
    wait(24h * 7)
    assess(mine.sam, mine.ann_id, "2p 3p 4p")
    report(mine.sam, mine.ann_id, 1)
    if each(true, false) {
      strike_report(mine, 3)
      expect anns_page(mine).progress.qualified_on == march(12)
      return
    }

    mine.lead.send(Server.decisions.strike_out(mine.ann_id, 2, "Wrong trainee"))
    for number in [2, 1, 3] {
      expect anns_page(mine).progress.withdrawal is not none
      strike_report(mine, number)
    }

    expect anns_page(mine).progress.qualified_on == march(1)
  })
}

// The first sentence of what each report took, newest first.
fn losses(mine: Mine) -> List<Text> {
  tab = mine.ann.open_tab("/")
  sentences = report_losses(tab).map(it => Text(it.cut('.').0))
  tab.close()
  sentences
}

const until_struck = "Until it was struck out, this report took away"

test "a struck-out report still names the passes that it took from an open attempt" {
  play(() => {
    (mine, (kim, _)) = (open_mine(), invited("Kim", :assessor))
    Mine { lead, sam, ann_id, .. } = mine
    sheet_id = sam.send(Server.attempts.start(ann_id))
    report(kim, ann_id, 4)
    saving = Server.attempts.save(ann_id, sheet_id, entries("1p 2p 3p 4p 5p 6p"))
    if each(false, true) {
      strike_report(mine, 1)
      expect losses(mine) == ["{until_struck} no passes"]
      sam.send(saving)
      expect losses(mine) == ["{until_struck} no passes"]
      return
    }

    sam.send(saving)
    strike_report(mine, 1)
    all_three = "{until_struck} the passes in Loading, Reversing, and Dumping"
    expect losses(mine) == [all_three]

    kill()
    start([])
    expect losses(mine) == [all_three]

    lead.send(Server.decisions.strike_out(ann_id, 1, "Wrong trainee"))
    expect losses(mine) == [all_three]
  })
}

test "a struck-out report still names the passes that it took over from an earlier one" {
  play(() => {
    mine = open_mine()
    assess(mine.sam, mine.ann_id, "1p 2p 3p 4p 5p 6p")
    for section_id in [2, 4] { report(mine.sam, mine.ann_id, section_id) }
    for number in [1, 2] { strike_report(mine, number) }
    expect losses(mine) == [
      "{until_struck} the passes in Loading, Reversing, and Dumping",
      "{until_struck} the passes in Loading and Reversing",
    ]

    expect anns_page(mine).progress.qualified_on == march(1)
  })
}
