import tasks
import test_tabs { BrowserTab, css }
import server/scenarios { TestClient, becomes_true, kill, start, wait }
import ../share/samples { march }
import ./attempts
import ./decisions
import ./home
import ./main { play }
import ./people
import ./scenes {
  Mine, anns_page, assess, change_section, entries, invited, open_mine, remove_section, report,
  report_dated, report_on_night_shift, set_time_zone, set_waits, signed_in, start_retest,
}
import ./screens { choose, due, figures, reasons, report_text, says }

with scenarios, test_tabs

test "a report never shortens a wait, or replaces the reason for a pass that's already gone" {
  play(() => {
    (Mine { lead, sam, ann, ann_id }, (kim, _)) = (open_mine(), invited("Kim", :assessor))
    assess(sam, ann_id, "1p 2s 3p 4p 5p 6p")
    set_waits(lead, 1, 3)
    wait(24h)
    report(kim, ann_id, 5)
    tab = ann.open_tab("/")
    expect due(tab) == ["Loading", "Reversing", "Dumping"] and figures(tab)[0] == "Mon, Mar 8"
    expect reasons(tab) == [
      "Serious fault on Mar 1",
      "Canceled by a serious fault in Loading on Mar 1",
      "Serious fault on Mar 2",
    ]

    tab.close()
    wait(24h * 5)
    report(kim, ann_id, 3)
    later = ann.open_tab("/")
    expect due(later) == ["Loading", "Hauling", "Reversing", "Dumping"]
    expect figures(later)[0] == "Wed, Mar 10"
  })
}

test "a report outlasts the attempt that was open, however that ends" {
  play(() => {
    mine = open_mine()
    Mine { sam, ann, ann_id, .. } = mine
    sheet_id = report_on_night_shift(mine)
    (marks, reason) = each(
      ("4p", "Canceled by a serious fault in Dumping on Mar 15"),
      ("4f", "Failed on Mar 14"),
      ("", "Failed on Mar 1"),
    )

    if marks.is_empty() {
      sam.send(Server.attempts.abandon(ann_id, sheet_id, "Shift over"))
    } else {
      sam.send(Server.attempts.save(ann_id, sheet_id, entries(marks)))
    }

    tab = ann.open_tab("/")
    expect due(tab) == ["Reversing", "Dumping", "Emergency stop"] and reasons(tab)[0] == reason
    expect figures(tab)[0] == "Mon, Mar 22"
    tab.close()

    wait(24h * 6)
    expect sam.send(Server.attempts.start(ann_id)) fails e and e.message.contains("March 22")
    wait(24h)
    assess(sam, ann_id, "4p 5p 6p")
    expect anns_page(mine).progress.qualified_on == march(22)
  })
}

test "a report is refused if its note or section is wrong, or it isn't from other staff" {
  play(() => {
    (mine, (bo, _), (kim, kim_id)) = (open_mine(), invited("Bo"), invited("Kim", :assessor))
    Mine { lead, sam, ann, ann_id } = mine
    remove_section(lead, 3)
    before = anns_page(mine)
    with_note = `{"section_id":1,"trainee_id":"` + ann_id + `","note":"`
    for note in ["", " ", "é".repeat(501)] {
      expect sam.post("/_calls/reports/add", with_note + note + `"}`).status() is 400..=499
    }

    expect report(sam, ann_id, 3) fails e and e.message.contains("has been removed")
    expect report(each(ann, bo), ann_id, 1) fails e and e.kind is :forbidden
    expect report(kim, kim_id, 1) fails e and e.message.contains("yourself")
    expect report(sam, "nobody", 1) fails e and e.kind is :not_found
    expect anns_page(mine) == before
    expect sam.post("/_calls/reports/add", with_note + "é".repeat(500) + `"}`).status() < 300
  })
}

test "a report counts before any attempt, even on someone who is disabled or now staff" {
  play(() => {
    (mine, (bo, _)) = (open_mine(), invited("Bo"))
    Mine { lead, sam, ann_id, .. } = mine
    bos_screen = bo.send(Server.home.first_screen())
    if each(true, false) {
      lead.send(Server.people.set_disabled(ann_id, true))
      report(sam, ann_id, 1)
      lead.send(Server.people.set_disabled(ann_id, false))
    } else {
      lead.send(Server.people.set_role(ann_id, :assessor))
      report(sam, ann_id, 1)
      lead.send(Server.people.set_role(ann_id, :trainee))
    }

    tab = sam.open_tab("/trainees/{ann_id}")
    expect figures(tab)[..3] == ["Mon, Mar 8", "in 7 days", "6 of 6"]
    expect bo.send(Server.home.first_screen()) == bos_screen
  })
}

test "a report cancels a pass from tomorrow, if the time zone has just moved west" {
  play(() => {
    Mine { lead, sam, ann, ann_id } = open_mine()
    wait(16h)  // It's March 2 in UTC, but still the evening of March 1 in Toronto.
    assess(sam, ann_id, "1p 2p 3p 4p 5p 6p")
    set_time_zone(lead, "America/Toronto")
    report(sam, ann_id, 2)
    expect reasons(ann.open_tab("/"))
      == ["Serious fault on Mar 1", "Canceled by a serious fault in Loading on Mar 1"]
  })
}

test "if two reports cross a qualifying save, all three count, and nobody is left qualified" {
  play(() => {
    mine = open_mine()
    Mine { lead, sam, ann_id, .. } = mine
    sheet_id = sam.send(Server.attempts.start(ann_id))
    simulate(only: [], () => {
      _ = tasks.map_index(3, at => match at {
        0 => sam.send(Server.attempts.save(ann_id, sheet_id, entries("1p 2p 3p 4p 5p 6p")))
        1 => report(lead, ann_id, 2)
        else => report(sam, ann_id, 3)
      })

      shown = anns_page(mine).progress
      expect shown.qualified_on is none and shown.earliest_date == march(8)
      expect shown.lines.filter(it => it.standing is :passed(_)).map(it => it.section.id)
        == [1, 5, 6]
    })
  })
}

// ## The day of the fault

test "a day that's after today, or more than 7 days back, is refused and changes nothing" {
  play(() => {
    mine = open_mine()
    Mine { sam, ann, ann_id, .. } = mine
    assess(sam, ann_id, "1p 2p 3f 4p 5p 6p")
    wait(24h * 11)
    before = anns_page(mine)
    with_day = `{"section_id":1,"note":"Seen","trainee_id":"` + ann_id + `","day":"`
    for day in ["2027-03-04", "2027-03-13", "0001-01-01", "9999-12-31", "2027-02-30", ""] {
      expect sam.post("/_calls/reports/add", with_day + day + `"}`).status() is 400..=499
    }

    expect anns_page(mine) == before
    expect sam.post("/_calls/reports/add", with_day + `2027-03-05"}`).status() < 300
    tab = ann.open_tab("/")
    expect tab.texts(css(".page-title .badge")) == ["Ready"] and figures(tab)[0] == "Fri, Mar 12"
    expect due(tab) == ["Inspection", "Hauling"]
  })
}

test "a late report has the wait and links of its entry, and never brings the date forward" {
  play(() => {
    Mine { lead, sam, ann, ann_id } = open_mine()
    assess(sam, ann_id, "1p 2s 3p 4p 5p 6p")
    wait(24h * 4)
    set_waits(lead, 1, 3)
    wait(24h)
    report_dated(sam, ann_id, 1, 3)
    tab = ann.open_tab("/")
    expect due(tab) == ["Inspection", "Loading", "Reversing"] and figures(tab)[0] == "Mon, Mar 8"

    change_section(lead, 3, terms => terms.cancels = [5])
    set_waits(lead, 1, 9)
    report_dated(sam, ann_id, 3, 2)
    tab.reload()
    expect figures(tab)[0] == "Thu, Mar 11"
    expect reasons(tab).last() == "Canceled by a serious fault in Hauling on Mar 2"
  })
}

test "a late report goes by the day of the fault, and its withdrawal by the day of entry" {
  play(() => {
    (Mine { lead, sam, ann, ann_id }, (kim, _)) = (open_mine(), invited("Kim", :assessor))
    assess(sam, ann_id, "1p 2p 3p 4p 5p 6p")
    wait(24h * 23)
    (day, earliest, reason, taken) = each(
      (
        20,
        "Sat, Mar 27",
        "Canceled by a serious fault in Loading on Mar 20",
        "passes in Loading and Reversing",
      ),
      (22, "Mon, Mar 29", "Pass expired after Mar 21", "pass in Loading"),
    )

    report_dated(kim, ann_id, 2, day)
    tab = ann.open_tab("/")
    expect due(tab) == ["Loading", "Reversing", "Emergency stop"] and figures(tab)[0] == earliest
    expect reasons(tab)[..2] == ["Serious fault on Mar {day}", reason]
    expect report_text(tab)[3]
      == "This report took away the {taken}. It stands against the qualification of Mar 1, 2027, withdrawn on Mar 24, 2027."
    tab.close()

    lead.send(Server.decisions.strike_out_report(ann_id, 1, "Wrong trainee"))
    kill()
    start([])
    later = ann.open_tab("/")
    expect says(later, "Qualified on March 1, 2027")
    expect report_text(later)[1] == "Mar {day}, 2027, reported by Kim on Mar 24, 2027"
  })
}

test "a late report takes a pass and a qualification that came after the fault" {
  play(() => {
    mine = open_mine()
    wait(24h * 6)
    assess(mine.sam, mine.ann_id, "1p 2p 3p 4p 5p 6p")
    wait(24h)
    report_dated(mine.sam, mine.ann_id, 2, 6)
    tab = mine.ann.open_tab("/")
    expect tab.texts(css(".page-title .badge")) == ["Waiting", "Qualification withdrawn"]
    expect reasons(tab) == [
      "Serious fault on Mar 6, reported on Mar 8",
      "Canceled by a serious fault in Loading on Mar 6, reported on Mar 8",
    ]

    // The record goes on saying why, whatever is struck out.
    mine.lead.send(Server.decisions.strike_out(mine.ann_id, 1, "Wrong trainee"))
    if each(true, false) {
      tab.reload()
      expect report_text(tab)[3].contains(
        "The later passes in Loading and Reversing go because the fault wasn't yet known when they were earned."
      )
    } else {
      mine.lead.send(Server.decisions.strike_out_report(mine.ann_id, 1, "Wrong trainee"))
      tab.reload()
      expect report_text(tab)[3].contains("Loading and Reversing went because")
    }
  })
}

test "a late report cancels a pass that a later fault found expired, but not one that it took" {
  play(() => {
    mine = open_mine()
    Mine { sam, ann, ann_id, .. } = mine
    assess(sam, ann_id, "1p 2p 3p 4p 5p 6p")
    wait(24h * 23)
    (first_day, reason, taken) = each(
      (21, "Canceled by a serious fault in Loading on Mar 21", "Dumping"),
      (22, "Canceled by a serious fault in Dumping on Mar 20", "Reversing Dumping"),
    )

    report_dated(sam, ann_id, 2, first_day)
    report_dated(sam, ann_id, 5, 20)
    expect reasons(ann.open_tab("/"))[1] == reason
    expect anns_page(mine).reports[0].losses.map(it => it.name).join(" ") == taken
  })
}

test "a late report in a section doesn't replace the reason that a later fault gave it" {
  play(() => {
    Mine { sam, ann, ann_id, .. } = open_mine()
    assess(sam, ann_id, "1p 2p 3p 4p 5p 6p")
    wait(24h * 7)
    report_dated(sam, ann_id, 2, 6)
    for section_id in [2, 4] { report_dated(sam, ann_id, section_id, 5) }
    expect reasons(ann.open_tab("/")) == [
      "Serious fault on Mar 6",
      "Canceled by a serious fault in Loading on Mar 6",
      "Canceled by a serious fault in Reversing on Mar 5",
    ]

    report_dated(sam, ann_id, 4, 6)
    expect reasons(ann.open_tab("/"))[1] == "Serious fault on Mar 6"
  })
}

// ## Through the page

// Opens the form, and returns what it says would be lost.
fn choose_section(tab: BrowserTab, section_name: Str) -> List<Text> {
  tab.click("Report a serious fault")
  expect tab.texts(css(".losses p")).is_empty()
  tab.type("Section", section_name)
  tab.texts(css(".losses p"))
}

fn send(tab: BrowserTab, note: Str) {
  tab.type("What happened", note)
  tab.click("Send the report")
}

test "a fault that's reported from a sheet keeps its marks, and shows in its preview" {
  play(() => {
    mine = open_mine()
    Mine { sam, ann, ann_id, .. } = mine
    assess(sam, ann_id, "1p 2p 3f 4p 5p 6p")
    wait(48h)
    tab = sam.open_tab("/trainees/{ann_id}")
    tab.click("Start the attempt")
    choose(tab, "Pass", ["Hauling"])
    expect choose_section(tab, "Reversing") == [
      "Ann will lose the passes in Loading, Reversing, and Dumping.",
      "The attempt that's open won't qualify them.",
      "The next attempt can be from Wed, Mar 10, with Loading, Hauling, Reversing, and Dumping. Saving the open attempt may change that.",
    ]

    send(tab, "Backed into the windrow.")
    expect not tab.is_visible("Send the report") and not tab.has_text(css("body"), "You typed")
    if each(false, true) { tab.reload() }
    expect tab.is_checked("Hauling: Pass")
    expect tab.texts(css(".preview p")) == [
      "A serious fault has been reported in Reversing, so this attempt can't qualify Ann.",
      "The next attempt can be from Wed, Mar 10, with:",
    ]

    previewed = (due(tab), reasons(tab))
    tab.click("Save the attempt")
    tab.close()
    anns = ann.open_tab("/")
    expect due(anns) == ["Loading", "Reversing", "Dumping"] and figures(anns)[0] == "Wed, Mar 10"
    expect reasons(anns)[0] == "Canceled by a serious fault in Reversing on Mar 3"
    expect (due(anns), reasons(anns)) == previewed and not anns.is_visible("Report a serious fault")
    anns.close()

    wait(24h * 7)
    assess(sam, ann_id, "2p 4p 5p")
    expect anns_page(mine).progress.qualified_on == march(10)
    expect anns_page(mine).attempts[0].number == 3
  })
}

test "the preview cancels the sheet's own pass, when someone else reports a linked fault" {
  play(() => {
    Mine { lead, sam, ann_id, .. } = open_mine()
    assess(sam, ann_id, "1p 2p 3p 4n 5p 6p")
    tab = sam.open_tab("/trainees/{ann_id}")
    tab.click("Start the attempt")
    choose(tab, "Pass", ["Reversing"])
    leads = lead.open_tab("/trainees/{ann_id}")
    expect choose_section(leads, "Dumping")[1].ends_with("in Reversing will be canceled.")
    send(leads, "Drove off with the body up.")
    expect becomes_true(5s, () => due(tab) == ["Reversing", "Dumping"])
    expect tab.texts(css(".preview .alert")) == [
      "A serious fault has been reported in Dumping, so this attempt can't qualify Ann. That also cancels the pass in Reversing.",
    ]
  })
}

test "the form says what a driver will lose, needs a note, and sends one report" {
  play(() => {
    mine = open_mine()
    assess(mine.sam, mine.ann_id, "1p 2p 3p 4p 5p 6p")
    (days, loss) = each(
      (19, "Ann will lose the passes in Loading and Reversing, and their qualification."),
      (21, "Ann will lose the pass in Loading, and their qualification."),
    )

    wait(24h * days)
    tab = mine.sam.open_tab("/trainees/{mine.ann_id}")
    expect choose_section(tab, "Loading")[0] == loss
    send(tab, "  ")
    expect tab.is_visible("Say what happened, in up to 500 characters.")

    tab.set_network(:lost_reply(1))
    send(tab, "Left the cab.")
    wait(45s)
    expect tab.is_visible("Qualification withdrawn")
    expect anns_page(mine).reports.map(it => (it.section, it.note))
      == [("Loading", "Left the cab.")]
  })
}

test "an assessor can reach the form for someone who is off the roster, and has no record" {
  play(() => {
    Mine { lead, sam, ann_id, .. } = open_mine()
    if each(true, false) {
      lead.send(Server.people.set_disabled(ann_id, true))
    } else {
      lead.send(Server.people.set_role(ann_id, :assessor))
    }

    tab = sam.open_tab("/people")
    tab.click("Actions for ann@example.com")
    tab.click("See their record")
    expect choose_section(tab, "Inspection")[0] == "Ann has no pass that this would take away."
    send(tab, "Skipped the brake test.")
    expect tab.is_visible("Serious fault in Inspection")
  })
}

// Sets the day of the fault, and returns what the form then says.
fn choose_day(tab: BrowserTab, day: Str) -> List<Text> {
  tab.type("Day of the fault", day)
  tab.texts(css(".losses p"))
}

test "the form goes by the chosen day, and so do the trainee's page and the record" {
  play(() => {
    (Mine { sam, ann, ann_id, .. }, (kim, _)) = (open_mine(), invited("Kim", :assessor))
    assess(sam, ann_id, "1p 2p 3f 4p 5p 6p")
    wait(24h * 7)
    tab = kim.open_tab("/trainees/{ann_id}")
    expect choose_section(tab, "Reversing")[1]
      == "The next attempt can be from Mon, Mar 15, with Loading, Hauling, Reversing, Dumping, and Emergency stop."
    expect choose_day(tab, "2027-03-06")[1]
      == "The next attempt can be from Sat, Mar 13, with Loading, Hauling, Reversing, and Dumping."

    send(tab, "Backed into the windrow.")
    anns = ann.open_tab("/")
    expect due(anns) == ["Loading", "Hauling", "Reversing", "Dumping"]
    expect figures(anns)[0] == "Sat, Mar 13"
    expect reasons(anns)[0] == "Canceled by a serious fault in Reversing on Mar 6"
    expect report_text(anns)[1] == "Mar 6, 2027, reported by Kim on Mar 8, 2027"
  })
}

test "the form counts a pass as lost if it was valid on the chosen day" {
  play(() => {
    Mine { sam, ann_id, .. } = open_mine()
    assess(sam, ann_id, "1p 2p 3p 4p 5p 6p")
    wait(24h * 23)
    tab = sam.open_tab("/trainees/{ann_id}")
    _ = choose_section(tab, "Loading")
    expect choose_day(tab, "2027-03-22")[0]
      == "Ann will lose the pass in Loading, and their qualification."
    expect choose_day(tab, "2027-03-21")[0]
      == "Ann will lose the passes in Loading and Reversing, and their qualification."
  })
}

const later_pass =
  "The later pass in Reversing goes because the fault wasn't yet known when it was earned."

test "a pass that was earned after the fault is said to go because that wasn't yet known" {
  play(() => {
    (Mine { sam, ann, ann_id, .. }, (kim, _)) = (open_mine(), invited("Kim", :assessor))
    assess(sam, ann_id, "1p 2p 3p 4f 5p 6p")
    wait(48h)
    assess(sam, ann_id, "4p")
    wait(48h)
    by_reversing = "Canceled by a serious fault in Reversing on Mar 2"
    (section_name, day, earliest, expected): (Str, Int, Str, List<Text>) = each(
      (
        "Loading",
        2,
        "Tue, Mar 9",
        [
          "Serious fault on Mar 2",
          "Canceled by a serious fault in Loading on Mar 2, reported on Mar 5",
        ],
      ),
      (
        "Loading",
        4,
        "Thu, Mar 11",
        ["Serious fault on Mar 4", "Canceled by a serious fault in Loading on Mar 4"],
      ),
      (
        "Reversing",
        2,
        "Tue, Mar 9",
        [by_reversing, "Serious fault on Mar 2, reported on Mar 5", by_reversing],
      ),
    )

    tab = kim.open_tab("/trainees/{ann_id}")
    _ = choose_section(tab, section_name)
    on_form = choose_day(tab, "2027-03-0{day}")
    send(tab, "Left the cab.")
    anns = ann.open_tab("/")
    expect reasons(anns) == expected and figures(anns)[0] == earliest
    for told in [on_form.join(" "), report_text(anns)[3]] {
      expect if day == 2 { told.contains(later_pass) } else { not told.contains("later") }
    }
  })
}

// When the reports come, for an Ann who passes Reversing in a retest that's started on March 3.
type Timing = during_retest | afterward | during_next_attempt

// The harm is a pass that seems to have gone before it was earned, with nothing to say why.
test "a reason gives the day of the report just when its fault came before the pass" {
  play(() => {
    Mine { sam, ann, ann_id, .. } = open_mine()
    timing = each(Timing.all)
    assess(sam, ann_id, "1p 2p 3n 4f 5p 6p")
    wait(48h)
    var sheet_id = sam.send(Server.attempts.start(ann_id))
    if timing is not :during_retest {
      sam.send(Server.attempts.save(ann_id, sheet_id, entries("3n 4p")))
    }

    wait(48h)
    if timing is :during_next_attempt { sheet_id = sam.send(Server.attempts.start(ann_id)) }
    report_dated(sam, ann_id, each(2, 4), each(2, 3))
    if each(true, false) { report_dated(sam, ann_id, 4, 2) }
    if timing is not :afterward {
      marks = if timing is :during_retest { "3p 4p" } else { "3p" }
      sam.send(Server.attempts.save(ann_id, sheet_id, entries(marks)))
    }

    tab = ann.open_tab("/")
    for at, reason in reasons(tab) {
      is_before_pass = due(tab)[at] == "Reversing" and reason.contains("on Mar 2")
      expect reason.ends_with(", reported on Mar 5") == is_before_pass
    }

    is_explained = report_text(tab).any(it => it.contains(later_pass))
    expect is_explained == reasons(tab).any(it => it.contains("reported on"))
  })
}

test "the form says why an open attempt's pass will go, if the fault came before its start" {
  play(() => {
    Mine { lead, sam, ann_id, .. } = open_mine()
    wait(48h)
    _ = sam.send(Server.attempts.start(ann_id))
    wait(24h)
    tab = lead.open_tab("/trainees/{ann_id}")
    _ = choose_section(tab, "Hauling")
    expect choose_day(tab, "2027-03-03")[1].ends_with("in Hauling will be canceled.")
    expect choose_day(tab, "2027-03-02")[1]
      .ends_with("will be canceled, because the fault wasn't yet known when it was started.")
  })
}

const wrong_day = "The day of the fault has to be today, or up to 7 days earlier."

test "the form says why a day is refused, and keeps what was typed" {
  play(() => {
    mine = open_mine()
    assess(mine.sam, mine.ann_id, "1p 2p 3f 4p 5p 6p")
    wait(24h * 11)
    before = anns_page(mine)
    tab = mine.sam.open_tab("/trainees/{mine.ann_id}")
    _ = choose_section(tab, "Inspection")
    tab.type("What happened", "Skipped the brake test.")
    for day in ["2027-03-04", "2027-03-13", "9999-12-31", ""] {
      expect choose_day(tab, day) == ["Choose a day from Fri, Mar 5 to Fri, Mar 12."]
      tab.click("Send the report")
      expect tab.is_visible(if day.is_empty() { "This is required." } else { wrong_day })
      expect tab.value("Day of the fault") == day and anns_page(mine) == before
    }

    expect choose_day(tab, "2027-03-05")[1]
      == "The next attempt can be from Fri, Mar 12, with Inspection and Hauling."
    tab.click("Send the report")
    expect report_text(tab)[..3] == [
      "Serious fault in Inspection",
      "Mar 5, 2027, reported by Sam on Mar 12, 2027",
      "Skipped the brake test.",
    ]
  })
}

test "the form's day, and how far back it can go, are the mine's" {
  play(() => {
    Mine { lead, sam, ann_id, .. } = open_mine()
    set_time_zone(lead, "Australia/Perth")
    wait(24h * 7 + 14h)  // It's 23:00 on March 8 in UTC.
    tab = sam.open_tab("/trainees/{ann_id}")
    _ = choose_section(tab, "Loading")
    expect tab.value("Day of the fault") == "2027-03-09"

    _ = choose_day(tab, "2027-03-01")
    send(tab, "Left the cab.")
    expect tab.is_visible(wrong_day)

    _ = choose_day(tab, "2027-03-02")
    tab.click("Send the report")
    expect figures(tab)[..3] == ["Tue, Mar 9", "today", "6 of 6"]
  })
}

test "a form that's open at midnight keeps its day, and the next one starts on the new day" {
  play(() => {
    Mine { sam, ann_id, .. } = open_mine()
    wait(14h + 59m)
    tab = sam.open_tab("/trainees/{ann_id}")
    _ = choose_section(tab, "Loading")
    wait(90s)
    send(tab, "Left the cab.")
    expect report_text(tab)[1] == "Mar 1, 2027, reported by Sam on Mar 2, 2027"

    _ = choose_section(tab, "Loading")
    expect tab.value("Day of the fault") == "2027-03-02"
  })
}

fn day_notice(tab: BrowserTab) -> List<Text> { tab.texts(css(".day-notice p")) }

const day_in_doubt =
  "Today's date couldn't be checked when this form was opened, so give the day of the fault."

test "a form that's opened with no connection doesn't take its day from an old page" {
  set_time_limit(3m)
  play(() => {
    mine = open_mine()
    assess(mine.sam, mine.ann_id, "1p 2p 3f 4p 5p 6p")
    tab = mine.sam.open_tab("/trainees/{mine.ann_id}")
    tab.hide()
    wait(24h * 3)
    tab.set_network(:offline)
    tab.show()
    tab.click("Report a serious fault")
    is_sent_offline = each(false, true)
    if not is_sent_offline {
      wait(5s)
      tab.set_network(:ok)
      wait(1m)
    }

    tab.type("Section", "Reversing")
    send(tab, "Backed into the windrow.")
    wait(5s)
    tab.set_network(:ok)
    wait(1m)
    expect anns_page(mine).reports.map(it => it.day) == []
    expect tab.is_visible("This is required.") and tab.value("Day of the fault") == ""
    expect day_notice(tab) == [day_in_doubt]
    expect tab.texts(css(".losses p")) == ["Choose a day from Thu, Feb 25 to Thu, Mar 4."]
    expect tab.value("Section") == "4" and tab.value("What happened") == "Backed into the windrow."

    _ = choose_day(tab, "2027-03-04")
    tab.click("Send the report")
    expect report_text(tab)[1] == "Mar 4, 2027, reported by Sam"
    expect figures(tab)[0] == "Thu, Mar 11"
  })
}

type Connection = working | offline | lossy | slow

// Sam has had the form open once on March 1. He comes back to that tab just as March 2 has begun.
fn return_after_midnight(mine: Mine, connection: Connection) -> BrowserTab {
  tab = mine.sam.open_tab("/trainees/{mine.ann_id}")
  tab.click("Report a serious fault")
  tab.click("Cancel")
  tab.hide()
  wait(15h)
  match connection {
    :working => {}
    :offline => tab.set_network(:offline)
    :lossy => tab.set_network(:lost_reply(6), only: "/_calls/")
    :slow => tab.set_network(:late_reply(20s), only: "/_calls/reports/")
  }

  tab.show()
  tab
}

// The harm is a wait that's cut short by a day that nobody chose.
test "a day that's left alone is the one on which the form was opened, or nothing is saved" {
  set_time_limit(3m)
  play(() => {
    (mine, connection) = (open_mine(), each(Connection.all))
    tab = return_after_midnight(mine, connection)
    tab.click("Report a serious fault")
    if each(none, some(1s), some(10s)) is some(until_mended) {
      wait(until_mended)
      tab.set_network(:ok)
      wait(5s)
    }

    tab.type("Section", "Reversing")
    send(tab, "Backed into the windrow.")
    tab.set_network(:ok)
    wait(25s)
    days = anns_page(mine).reports.map(it => it.day)
    if days.is_empty() {
      expect connection is not :working and tab.value("Section") == "4"
      expect tab.value("What happened") == "Backed into the windrow."
    } else {
      expect days == [march(2)]
    }
  })
}

test "a day that's given with no connection is kept, and the old page's isn't offered" {
  play(() => {
    tab = return_after_midnight(open_mine(), :offline)
    _ = choose_section(tab, "Reversing")
    wait(5s)
    expect day_notice(tab) == [day_in_doubt] and tab.texts(css(".losses p")).is_empty()

    _ = choose_day(tab, "2027-02-28")
    expect day_notice(tab) == ["Sun, Feb 28 isn't today."]

    _ = choose_day(tab, "2027-03-01")
    tab.set_network(:ok)
    wait(5s)
    expect day_notice(tab) == ["Mon, Mar 1 isn't today."]
  })
}

test "the form says when its day isn't today, whether midnight has passed or it was chosen" {
  play(() => {
    Mine { sam, ann_id, .. } = open_mine()
    assess(sam, ann_id, "1p 2p 3f 4p 5p 6p")
    wait(24h * 3 + 14h + 50m)
    tab = sam.open_tab("/trainees/{ann_id}")
    _ = choose_section(tab, "Reversing")
    expect day_notice(tab).is_empty()

    wait(20m)
    expect tab.value("Day of the fault") == "2027-03-04"
    expect day_notice(tab) == ["Thu, Mar 4 isn't today."]

    _ = choose_day(tab, "2027-03-05")
    expect day_notice(tab).is_empty()

    _ = choose_day(tab, "2027-03-04")
    expect day_notice(tab) == ["Thu, Mar 4 isn't today."]

    send(tab, "Backed into the windrow.")
    expect figures(tab)[0] == "Thu, Mar 11"
  })
}

test "the form says that a driver who qualified long ago has to retake every section" {
  play(() => {
    Mine { sam, ann_id, .. } = open_mine()
    assess(sam, ann_id, "1p 2p 3p 4p 5p 6p")
    wait(24h * 100)
    tab = signed_in("sam").open_tab("/trainees/{ann_id}")  // His old session has ended.
    expect choose_section(tab, "Reversing") == [
      "Ann will lose their qualification.",
      "The next attempt can be from Wed, Jun 16, with every section: Inspection, Loading, Hauling, Reversing, Dumping, and Emergency stop.",
    ]

    send(tab, "Backed into the windrow.")
    expect report_text(tab)[1] == "Jun 9, 2027, reported by Sam"
    expect figures(tab)[..3] == ["Wed, Jun 16", "in 7 days", "6 of 6"]
  })
}

test "the form names the sections that are due when a longer wait ends" {
  play(() => {
    Mine { lead, sam, ann_id, .. } = open_mine()
    set_waits(lead, 2, 14)
    assess(sam, ann_id, "1p 2p 3s 4p 5p 6p")
    set_waits(lead, 1, 3)
    expect choose_section(sam.open_tab("/trainees/{ann_id}"), "Inspection")[1]
      == "The next attempt can be from Mon, Mar 15, with Inspection, Hauling, and Emergency stop."
  })
}

fn warning_under_way(reader: TestClient, trainee_id: Str) -> List<Text> {
  tab = reader.open_tab("/trainees/{trainee_id}")
  expect tab.is_visible("Attempt under way")
  tab.texts(css(".under-way .alert"))
}

test "an attempt under way says that it can't qualify, until its report is struck out" {
  play(() => {
    (mine, (kim, _)) = (open_mine(), invited("Kim", :assessor))
    Mine { lead, ann, ann_id, .. } = mine
    _ = start_retest(mine, "1p 2p 3f 4p 5p 6p")
    report_dated(kim, ann_id, 4, 3)
    (reader, whom) = if each(true, false) { (ann, "you") } else { (kim, "Ann") }
    expect warning_under_way(reader, ann_id) == [
      "A serious fault has been reported in Reversing, so this attempt can't qualify {whom}. The next attempt can't start before Wed, Mar 10.",
    ]

    lead.send(Server.decisions.strike_out_report(ann_id, 1, "Wrong trainee"))
    expect warning_under_way(reader, ann_id).is_empty()
  })
}

test "an attempt under way can't qualify even if the fault came before it, and the wait is over" {
  play(() => {
    mine = open_mine()
    Mine { sam, ann, ann_id, .. } = mine
    report(sam, ann_id, 1)
    wait(24h * 9)
    sheet_id = sam.send(Server.attempts.start(ann_id))
    expect warning_under_way(ann, ann_id).is_empty()

    report_dated(sam, ann_id, 3, 3)
    expect warning_under_way(ann, ann_id) == [
      "A serious fault has been reported in Hauling, so this attempt can't qualify you. The wait before the next attempt is already over.",
    ]

    sam.send(Server.attempts.save(ann_id, sheet_id, entries("1p 2p 3p 4p 5p 6p")))
    expect anns_page(mine).progress.qualified_on is none and due(ann.open_tab("/")) == ["Hauling"]
  })
}
