// The server's rules on reports. The form has report_form.tests and report_form_day.tests.
import tasks
import test_tabs { css }
import server/scenarios { kill, start, wait }
import ../share/samples { march }
import ./attempts
import ./decisions
import ./home
import ./main { play }
import ./people
import ./scenes {
  Mine, anns_page, assess, change_section, entries, invited, open_mine, remove_section, report,
  report_dated, report_on_night_shift, set_time_zone, set_waits,
}
import ./screens { due, figures, later_pass, reasons, report_text, says }

with scenarios, test_tabs

test "a report never shortens a wait, or replaces the reason for a pass that's already gone" {
  play(() => {
    (Mine { lead, sam, ann, ann_id }, (kim, _)) = (open_mine(), invited("Kim", :assessor))
    assess(sam, ann_id, "1p 2s 3p 4p 5p 6p")
    set_waits(lead, 1, 3)
    wait(24h)
    report(kim, ann_id, 5)
    tab = ann.open_tab("/")
    expect due(tab) == ["Loading", "Reversing", "Dumping"] and figures(tab)[0] == "Mon, Mar 8"
    expect reasons(tab) == [
      "Serious fault on Mar 1",
      "Canceled by a serious fault in Loading on Mar 1",
      "Serious fault on Mar 2",
    ]

    tab.close()
    wait(24h * 5)
    report(kim, ann_id, 3)
    later = ann.open_tab("/")
    expect due(later) == ["Loading", "Hauling", "Reversing", "Dumping"]
    expect figures(later)[0] == "Wed, Mar 10"
  })
}

test "a report outlasts the attempt that was open, however that ends" {
  play(() => {
    mine = open_mine()
    Mine { sam, ann, ann_id, .. } = mine
    sheet_id = report_on_night_shift(mine)
    (marks, reason) = each(
      ("4p", "Canceled by a serious fault in Dumping on Mar 15"),
      ("4f", "Failed on Mar 14"),
      ("", "Failed on Mar 1"),
    )

    if marks.is_empty() {
      sam.send(Server.attempts.abandon(ann_id, sheet_id, "Shift over"))
    } else {
      sam.send(Server.attempts.save(ann_id, sheet_id, entries(marks)))
    }

    tab = ann.open_tab("/")
    expect due(tab) == ["Reversing", "Dumping", "Emergency stop"] and reasons(tab)[0] == reason
    expect figures(tab)[0] == "Mon, Mar 22"
    tab.close()

    wait(24h * 6)
    expect sam.send(Server.attempts.start(ann_id)) fails e and e.message.contains("March 22")
    wait(24h)
    assess(sam, ann_id, "4p 5p 6p")
    expect anns_page(mine).progress.qualified_on == march(22)
  })
}

test "a report is refused if its note or section is wrong, or it isn't from other staff" {
  play(() => {
    (mine, (bo, _), (kim, kim_id)) = (open_mine(), invited("Bo"), invited("Kim", :assessor))
    Mine { lead, sam, ann, ann_id } = mine
    remove_section(lead, 3)
    before = anns_page(mine)
    with_note = `{"section_id":1,"trainee_id":"` + ann_id + `","note":"`
    for note in ["", " ", "é".repeat(501)] {
      expect sam.post("/_calls/reports/add", with_note + note + `"}`).status() is 400..=499
    }

    expect report(sam, ann_id, 3) fails e and e.message.contains("has been removed")
    expect report(each(ann, bo), ann_id, 1) fails e and e.kind is :forbidden
    expect report(kim, kim_id, 1) fails e and e.message.contains("yourself")
    expect report(sam, "nobody", 1) fails e and e.kind is :not_found
    expect anns_page(mine) == before
    expect sam.post("/_calls/reports/add", with_note + "é".repeat(500) + `"}`).status() < 300
  })
}

test "a report counts before any attempt, even on someone who is disabled or now staff" {
  play(() => {
    (mine, (bo, _)) = (open_mine(), invited("Bo"))
    Mine { lead, sam, ann_id, .. } = mine
    bos_screen = bo.send(Server.home.first_screen())
    if each(true, false) {
      lead.send(Server.people.set_disabled(ann_id, true))
      report(sam, ann_id, 1)
      lead.send(Server.people.set_disabled(ann_id, false))
    } else {
      lead.send(Server.people.set_role(ann_id, :assessor))
      report(sam, ann_id, 1)
      lead.send(Server.people.set_role(ann_id, :trainee))
    }

    tab = sam.open_tab("/trainees/{ann_id}")
    expect figures(tab)[..3] == ["Mon, Mar 8", "in 7 days", "6 of 6"]
    expect bo.send(Server.home.first_screen()) == bos_screen
  })
}

test "a report cancels a pass from tomorrow, if the time zone has just moved west" {
  play(() => {
    Mine { lead, sam, ann, ann_id } = open_mine()
    wait(16h)  // It's March 2 in UTC, but still the evening of March 1 in Toronto.
    assess(sam, ann_id, "1p 2p 3p 4p 5p 6p")
    set_time_zone(lead, "America/Toronto")
    report(sam, ann_id, 2)
    expect reasons(ann.open_tab("/"))
      == ["Serious fault on Mar 1", "Canceled by a serious fault in Loading on Mar 1"]
  })
}

test "if two reports cross a qualifying save, all three count, and nobody is left qualified" {
  play(() => {
    mine = open_mine()
    Mine { lead, sam, ann_id, .. } = mine
    sheet_id = sam.send(Server.attempts.start(ann_id))
    simulate(only: [], () => {
      _ = tasks.map_index(3, at => match at {
        0 => sam.send(Server.attempts.save(ann_id, sheet_id, entries("1p 2p 3p 4p 5p 6p")))
        1 => report(lead, ann_id, 2)
        else => report(sam, ann_id, 3)
      })

      shown = anns_page(mine).progress
      expect shown.qualified_on is none and shown.earliest_date == march(8)
      expect shown.lines.filter(it => it.standing is :passed(_)).map(it => it.section.id)
        == [1, 5, 6]
    })
  })
}

// ## The day of the fault

test "a day that's after today, or more than 7 days back, is refused and changes nothing" {
  play(() => {
    mine = open_mine()
    Mine { sam, ann, ann_id, .. } = mine
    assess(sam, ann_id, "1p 2p 3f 4p 5p 6p")
    wait(24h * 11)
    before = anns_page(mine)
    with_day = `{"section_id":1,"note":"Seen","trainee_id":"` + ann_id + `","day":"`
    for day in ["2027-03-04", "2027-03-13", "0001-01-01", "9999-12-31", "2027-02-30", ""] {
      expect sam.post("/_calls/reports/add", with_day + day + `"}`).status() is 400..=499
    }

    expect anns_page(mine) == before
    expect sam.post("/_calls/reports/add", with_day + `2027-03-05"}`).status() < 300
    tab = ann.open_tab("/")
    expect tab.texts(css(".page-title .badge")) == ["Ready"] and figures(tab)[0] == "Fri, Mar 12"
    expect due(tab) == ["Inspection", "Hauling"]
  })
}

test "a late report has the wait and links of its entry, and never brings the date forward" {
  play(() => {
    Mine { lead, sam, ann, ann_id } = open_mine()
    assess(sam, ann_id, "1p 2s 3p 4p 5p 6p")
    wait(24h * 4)
    set_waits(lead, 1, 3)
    wait(24h)
    report_dated(sam, ann_id, 1, 3)
    tab = ann.open_tab("/")
    expect due(tab) == ["Inspection", "Loading", "Reversing"] and figures(tab)[0] == "Mon, Mar 8"

    change_section(lead, 3, terms => terms.cancels = [5])
    set_waits(lead, 1, 9)
    report_dated(sam, ann_id, 3, 2)
    tab.reload()
    expect figures(tab)[0] == "Thu, Mar 11"
    expect reasons(tab).last() == "Canceled by a serious fault in Hauling on Mar 2"
  })
}

test "a late report goes by the day of the fault, and its withdrawal by the day of entry" {
  play(() => {
    (Mine { lead, sam, ann, ann_id }, (kim, _)) = (open_mine(), invited("Kim", :assessor))
    assess(sam, ann_id, "1p 2p 3p 4p 5p 6p")
    wait(24h * 23)
    (day, earliest, reason, taken) = each(
      (
        20,
        "Sat, Mar 27",
        "Canceled by a serious fault in Loading on Mar 20",
        "passes in Loading and Reversing",
      ),
      (22, "Mon, Mar 29", "Pass expired after Mar 21", "pass in Loading"),
    )

    report_dated(kim, ann_id, 2, day)
    tab = ann.open_tab("/")
    expect due(tab) == ["Loading", "Reversing", "Emergency stop"] and figures(tab)[0] == earliest
    expect reasons(tab)[..2] == ["Serious fault on Mar {day}", reason]
    expect report_text(tab)[3]
      == "This report took away the {taken}. It stands against the qualification of Mar 1, 2027, withdrawn on Mar 24, 2027."
    tab.close()

    lead.send(Server.decisions.strike_out_report(ann_id, 1, "Wrong trainee"))
    kill()
    start([])
    later = ann.open_tab("/")
    expect says(later, "Qualified on March 1, 2027")
    expect report_text(later)[1] == "Mar {day}, 2027, reported by Kim on Mar 24, 2027"
  })
}

test "a late report takes a pass and a qualification that came after the fault" {
  play(() => {
    mine = open_mine()
    wait(24h * 6)
    assess(mine.sam, mine.ann_id, "1p 2p 3p 4p 5p 6p")
    wait(24h)
    report_dated(mine.sam, mine.ann_id, 2, 6)
    tab = mine.ann.open_tab("/")
    expect tab.texts(css(".page-title .badge")) == ["Waiting", "Qualification withdrawn"]
    expect reasons(tab) == [
      "Serious fault on Mar 6, reported on Mar 8",
      "Canceled by a serious fault in Loading on Mar 6, reported on Mar 8",
    ]

    // The record goes on saying why, whatever is struck out.
    mine.lead.send(Server.decisions.strike_out(mine.ann_id, 1, "Wrong trainee"))
    if each(true, false) {
      tab.reload()
      expect report_text(tab)[3].contains(
        "The later passes in Loading and Reversing go because the fault wasn't yet known when they were earned."
      )
    } else {
      mine.lead.send(Server.decisions.strike_out_report(mine.ann_id, 1, "Wrong trainee"))
      tab.reload()
      expect report_text(tab)[3].contains("Loading and Reversing went because")
    }
  })
}

test "a late report cancels a pass that a later fault found expired, but not one that it took" {
  play(() => {
    mine = open_mine()
    Mine { sam, ann, ann_id, .. } = mine
    assess(sam, ann_id, "1p 2p 3p 4p 5p 6p")
    wait(24h * 23)
    (first_day, reason, taken) = each(
      (21, "Canceled by a serious fault in Loading on Mar 21", "Dumping"),
      (22, "Canceled by a serious fault in Dumping on Mar 20", "Reversing Dumping"),
    )

    report_dated(sam, ann_id, 2, first_day)
    report_dated(sam, ann_id, 5, 20)
    expect reasons(ann.open_tab("/"))[1] == reason
    expect anns_page(mine).reports[0].losses.map(it => it.name).join(" ") == taken
  })
}

test "a late report in a section doesn't replace the reason that a later fault gave it" {
  play(() => {
    Mine { sam, ann, ann_id, .. } = open_mine()
    assess(sam, ann_id, "1p 2p 3p 4p 5p 6p")
    wait(24h * 7)
    report_dated(sam, ann_id, 2, 6)
    for section_id in [2, 4] { report_dated(sam, ann_id, section_id, 5) }
    expect reasons(ann.open_tab("/")) == [
      "Serious fault on Mar 6",
      "Canceled by a serious fault in Loading on Mar 6",
      "Canceled by a serious fault in Reversing on Mar 5",
    ]

    report_dated(sam, ann_id, 4, 6)
    expect reasons(ann.open_tab("/"))[1] == "Serious fault on Mar 6"
  })
}

// When the reports come, for an Ann who passes Reversing in a retest that's started on March 3.
type Timing = during_retest | afterward | during_next_attempt

// The harm is a pass that seems to have gone before it was earned, with nothing to say why.
test "a reason gives the day of the report just when its fault came before the pass" {
  play(() => {
    Mine { sam, ann, ann_id, .. } = open_mine()
    timing = each(Timing.all)
    assess(sam, ann_id, "1p 2p 3n 4f 5p 6p")
    wait(48h)
    var sheet_id = sam.send(Server.attempts.start(ann_id))
    if timing is not :during_retest {
      sam.send(Server.attempts.save(ann_id, sheet_id, entries("3n 4p")))
    }

    wait(48h)
    if timing is :during_next_attempt { sheet_id = sam.send(Server.attempts.start(ann_id)) }
    report_dated(sam, ann_id, each(2, 4), each(2, 3))
    if each(true, false) { report_dated(sam, ann_id, 4, 2) }
    if timing is not :afterward {
      marks = if timing is :during_retest { "3p 4p" } else { "3p" }
      sam.send(Server.attempts.save(ann_id, sheet_id, entries(marks)))
    }

    tab = ann.open_tab("/")
    for at, reason in reasons(tab) {
      is_before_pass = due(tab)[at] == "Reversing" and reason.contains("on Mar 2")
      expect reason.ends_with(", reported on Mar 5") == is_before_pass
    }

    is_explained = report_text(tab).any(it => it.contains(later_pass))
    expect is_explained == reasons(tab).any(it => it.contains("reported on"))
  })
}
