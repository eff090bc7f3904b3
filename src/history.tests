import test_tabs { BrowserTab, css }
import server/scenarios { TestClient, kill, start, wait }
import ../share/plan { Terms }
import ../share/samples { march }
import ./attempts
import ./decisions
import ./main { play }
import ./progress
import ./reports
import ./results
import ./scenes {
  Mine, assess, change_section, entries, invited, open_mine, remove_section, report,
  report_on_night_shift, set_time_zone, set_waits, start_retest,
}
import ./screens { choose, due, figures, reasons, report_losses, report_text, says }
import ./setup

with scenarios, test_tabs

test "a trainee reads each attempt as it was marked, newest first" {
  play(() => {
    Mine { lead, sam, ann, ann_id } = open_mine()
    assess(sam, ann_id, "1p 2p 3p 4f 5n 6p")
    wait(48h)
    sheet_id = lead.send(Server.attempts.start(ann_id))
    wait(24h)
    lead.send(Server.attempts.save(ann_id, sheet_id, entries("4s 5p")))

    // A later change to the test doesn't rewrite them.
    change_section(lead, 4, terms => terms = Terms { name: "Backing up" })

    tab = ann.open_tab("/")
    expect tab.texts(css(".past-attempt header > *")) == [
      "Attempt 2",
      "Mar 3, 2027, with Training lead, saved on Mar 4",
      "Attempt 1",
      "Mar 1, 2027, with Sam",
    ]

    expect tab.texts(css(".past-attempt:first-of-type li div > *")) == [
      "Reversing",
      "Serious fault",
      "Lost sight of the spotter.",
      "Dumping",
      "Pass, then canceled",
    ]
    expect tab.texts(css(".past-attempt:last-of-type small"))
      == ["Pass", "Pass", "Pass", "Failure", "Not tested", "Pass"]
    expect tab.texts(css(".past-attempt .alert"))
      == ["This attempt canceled the passes in Loading and Dumping."]
    expect tab.texts(css(".due strong")) == ["Loading", "Backing up", "Dumping"]
  })
}

fn rename(lead: TestClient, id: Int, name: Text) {
  change_section(lead, id, terms => terms.name = name)
}

type PlanChange = rename | remove | give_name_away | move

fn change_loading(lead: TestClient, change: PlanChange) {
  match change {
    :rename => rename(lead, 2, "Spotting")
    :remove => remove_section(lead, 2)
    :give_name_away => {
      rename(lead, 2, "Spotting")
      rename(lead, 1, "Loading")
    }
    :move => lead.send(Server.setup.move_section(2, none))
  }
}

test "a pass that was canceled in its own attempt stays so, whatever becomes of its section" {
  play(() => {
    Mine { lead, sam, ann, ann_id } = open_mine()
    assess(sam, ann_id, "1p 2p 3p 4s 5p 6p")
    change_loading(lead, each(:rename, :remove, :give_name_away, :move))

    tab = ann.open_tab("/")
    expect tab.texts(css(".past-attempt small"))
      == ["Pass", "Pass, then canceled", "Pass", "Serious fault", "Pass, then canceled", "Pass"]
    expect tab.texts(css(".past-attempt .alert"))
      == ["This attempt canceled the passes in Loading and Dumping."]
  })
}

test "an attempt still names an earlier pass that it canceled, whatever becomes of its section" {
  play(() => {
    Mine { lead, sam, ann, ann_id } = open_mine()
    assess(sam, ann_id, "1p 2p 3p 4n 5n 6p")
    assess(sam, ann_id, "4s 5n")
    change_loading(lead, each(:rename, :remove, :give_name_away))
    expect ann.open_tab("/").texts(css(".past-attempt .alert"))
      == ["This attempt canceled the pass in Loading."]
  })
}

test "a retest under a section's new name doesn't rename it in an earlier attempt" {
  play(() => {
    Mine { lead, sam, ann, ann_id } = open_mine()
    assess(sam, ann_id, "1p 2p 3p 4s 5n 6p")
    rename(lead, 2, "Spotting")
    wait(24h * 7)
    assess(sam, ann_id, "2p 4s 5n")
    expect ann.send(Server.progress.of_trainee(ann_id)).attempts.map(it => it.canceled)
      == [["Spotting"], ["Loading"]]
  })
}

// ## Abandoned attempts

fn headings(tab: BrowserTab) -> List<Text> { tab.texts(css(".past-attempt h3")) }
fn abandoned_text(tab: BrowserTab) -> List<Text> { tab.texts(css(".abandoned p")) }

const broken_down: List<Text> = [
  "Mar 3, 2027, started by Sam",
  "It was to test Reversing.",
  "Abandoned by Training lead on Mar 3, 2027: Truck broke down.",
]

test "an abandoned attempt stays on the record with its reason, and counts for nothing" {
  play(() => {
    mine = open_mine()
    Mine { lead, sam, ann, ann_id } = mine
    _ = start_retest(mine, "1p 2p 3p 4f 5p 6p")
    results = sam.send(Server.results.by_section())
    tab = lead.open_tab("/trainees/{ann_id}")
    tab.click("Abandon the attempt")
    tab.type("Reason", "  ")
    tab.click("Abandon")
    expect tab.is_visible("Give a reason, in up to 500 characters.")
    expect ann.send(Server.progress.of_trainee(ann_id)).progress.stage is :being_assessed

    tab.type("Reason", "Truck broke down.")
    tab.click("Abandon")
    for seen in [tab, sam.open_tab("/trainees/{ann_id}"), ann.open_tab("/")] {
      expect abandoned_text(seen) == broken_down and seen.is_visible("Ready")
      expect due(seen) == ["Reversing"] and figures(seen)[1] == "today"
    }

    expect sam.send(Server.results.by_section()) == results
    assess(sam, ann_id, "4p")
    expect headings(ann.open_tab("/")) == ["Attempt 2", "Abandoned attempt", "Attempt 1"]
  })
}

test "the server itself refuses a reason that's blank or too long" {
  play(() => {
    mine = open_mine()
    sheet_id = start_retest(mine, "1p 2p 3p 4f 5p 6p")
    for (reason, is_accepted) in [
      ("", false),
      (" ", false),
      ("é".repeat(501), false),
      ("é".repeat(500), true),
    ] {
      body = `{"trainee_id":"`
        + mine.ann_id
        + `","sheet_id":"`
        + sheet_id
        + `","reason":"`
        + reason
        + `"}`
      expect (mine.sam.post("/_calls/attempts/abandon", body).status() < 300) == is_accepted
    }
  })
}

test "the attempt before an abandoned one can be struck out, which leaves that as it was" {
  play(() => {
    mine = open_mine()
    Mine { lead, ann, ann_id, .. } = mine
    lead.send(
      Server.attempts.abandon(ann_id, start_retest(mine, "1p 2p 3p 4f 5p 6p"), "Truck broke down.")
    )
    lead.send(Server.decisions.strike_out(ann_id, 1, "Wrong trainee"))
    rename(lead, 4, "Backing up")
    if each(false, true) {
      kill()
      start([])
    }

    tab = lead.open_tab("/trainees/{ann_id}")
    expect due(tab).size == 6 and abandoned_text(tab) == broken_down
    expect not tab.is_visible("Strike out…") and abandoned_text(ann.open_tab("/")) == broken_down
  })
}

test "attempts that were abandoned before any was saved are shown, newest first" {
  play(() => {
    Mine { sam, ann, ann_id, .. } = open_mine()
    for reason in ["Rain", "Fog"] {
      sheet_id = sam.send(Server.attempts.start(ann_id))
      wait(24h)
      sam.send(Server.attempts.abandon(ann_id, sheet_id, reason))
    }

    tab = ann.open_tab("/")
    expect tab.texts(css(".abandoned .muted, .abandoned .alert")) == [
      "Mar 2, 2027, started by Sam", "Abandoned by Sam on Mar 3, 2027: Fog",
      "Mar 1, 2027, started by Sam", "Abandoned by Sam on Mar 2, 2027: Rain",
    ]

    assess(sam, ann_id, "1p 2p 3p 4f 5p 6p")
    expect headings(ann.open_tab("/")) == ["Attempt 1", "Abandoned attempt", "Abandoned attempt"]
  })
}

// ## Reports

const left_the_cab: List<Text> = [
  "Serious fault in Loading",
  "Mar 20, 2027, reported by Kim",
  "Left the cab.",
  "This report took away the passes in Loading and Reversing. It stands against the qualification of Mar 1, 2027, withdrawn on Mar 20, 2027.",
]

test "a withdrawn qualification and its report stay on the record, whatever becomes of the test" {
  play(() => {
    (Mine { lead, sam, ann, ann_id }, (kim, _)) = (open_mine(), invited("Kim", :assessor))
    assess(sam, ann_id, "1p 2p 3p 4p 5p 6p")
    wait(24h * 19)
    kim.send(Server.reports.add(ann_id, 2, "Left the cab."))
    tab = ann.open_tab("/")
    expect tab.texts(css(".page-title .badge")) == ["Waiting", "Qualification withdrawn"]
    expect due(tab) == ["Loading", "Reversing", "Emergency stop"]
    expect figures(tab)[0] == "Sat, Mar 27" and report_text(tab) == left_the_cab
    tab.close()

    change_section(lead, 2, terms => terms = Terms { name: "Spotting" })  // It has no links.
    rename(lead, 4, "Backing up")
    wait(24h * 7)
    later = ann.open_tab("/")
    expect later.texts(css(".page-title .badge")) == ["Ready", "Qualification withdrawn"]
    expect reasons(later)[1] == "Canceled by a serious fault in Loading on Mar 20"

    assess(sam, ann_id, "2p 4p 6p")
    later.reload()
    expect says(later, "Qualified on March 27, 2027") and report_text(later) == left_the_cab
    expect later.texts(css(".page-title .badge")) == ["Qualified"]
  })
}

test "a pass that's saved after a report is shown as canceled, and as taken by that report" {
  play(() => {
    mine = open_mine()
    sheet_id = report_on_night_shift(mine)
    tab = mine.ann.open_tab("/")
    expect report_text(tab)[3] == "This report took away the pass in Dumping."

    mine.sam.send(Server.attempts.save(mine.ann_id, sheet_id, entries("4p")))
    tab.reload()
    expect report_text(tab)[3] == "This report took away the passes in Reversing and Dumping."
    expect tab.texts(css(".past-marks small"))
      == ["Pass, then canceled", "Pass", "Pass", "Pass", "Failure", "Pass", "Pass"]
    expect tab.count(css(".past-attempt .alert")) == 1
  })
}

test "a marked fault isn't blamed for a pass that a report had already taken" {
  play(() => {
    Mine { sam, ann, ann_id, .. } = open_mine()
    assess(sam, ann_id, "1p 2p 3p 4p 5n 6p")
    sheet_id = sam.send(Server.attempts.start(ann_id))
    report(sam, ann_id, 2)
    sam.send(Server.attempts.save(ann_id, sheet_id, entries("5s")))
    tab = ann.open_tab("/")
    expect reasons(tab)[1] == "Canceled by a serious fault in Loading on Mar 1"
    expect tab.texts(css(".past-attempt .alert"))
      == ["This report took away the passes in Loading and Reversing."]
  })
}

test "reports are in order among the attempts, even on one day, and have no number" {
  play(() => {
    Mine { lead, sam, ann, ann_id } = open_mine()
    set_waits(lead, 0, 0)
    report(sam, ann_id, 1)
    expect report_text(ann.open_tab("/"))[3] == "This report took away no passes."

    assess(sam, ann_id, "1p 2p 3p 4p 5p 6n")
    sheet_id = sam.send(Server.attempts.start(ann_id))
    report(sam, ann_id, 3)
    sam.send(Server.attempts.abandon(ann_id, sheet_id, "Rain"))
    sam.send(Server.attempts.abandon(ann_id, sam.send(Server.attempts.start(ann_id)), "Fog"))
    assess(sam, ann_id, "3p 6p")
    expect headings(ann.open_tab("/")) == [
      "Attempt 2", "Abandoned attempt", "Serious fault in Hauling", "Abandoned attempt",
      "Attempt 1", "Serious fault in Inspection",
    ]
  })
}

test "a report after midnight doesn't hide what a night shift's own fault canceled" {
  play(() => {
    mine = open_mine()
    Mine { lead, sam, ann, ann_id } = mine

    // It's 23:00 on March 21, the last day of Reversing.
    _ = start_retest(mine, "1p 2p 3p 4p 5f 6p", after: 24h * 20 + 14h)
    wait(2h)
    (section_id, reason) =
      each((2, "Canceled by a serious fault in Dumping on Mar 21"), (4, "Serious fault on Mar 22"))

    report(lead, ann_id, section_id)
    sheet = sam.open_tab("/trainees/{ann_id}")
    choose(sheet, "Serious fault", ["Dumping"])
    choose(sheet, "Pass", ["Emergency stop"])
    sheet.type("Note on Dumping", "Drove off with the body up.")
    previewed = (sheet.texts(css(".preview .alert")).last() else "", reasons(sheet))
    sheet.click("Save the attempt")

    tab = ann.open_tab("/")
    expect due(tab) == ["Loading", "Reversing", "Dumping"] and figures(tab)[0] == "Mon, Mar 29"
    expect reasons(tab)[1] == reason
    expect tab.texts(css(".past-attempt .alert")) == [
      "This report took away the pass in Loading.",
      "This attempt canceled the pass in Reversing.",
    ]
    expect previewed == ("It cancels the pass in Reversing.", reasons(tab))
  })
}

test "a withdrawal isn't dated before its qualification, if the time zone has moved west" {
  play(() => {
    Mine { lead, sam, ann, ann_id } = open_mine()
    set_time_zone(lead, "Pacific/Kiritimati")
    wait(3h)
    assess(sam, ann_id, "1p 2p 3p 4p 5p 6p")
    set_time_zone(lead, "Pacific/Honolulu")
    sams = sam.open_tab("/trainees/{ann_id}")
    sams.click("Report a serious fault")
    sams.type("Section", "Reversing")
    sams.type("What happened", "Backed into the windrow.")
    sams.click("Send the report")

    tab = ann.open_tab("/")
    expect tab.texts(css("main > .alert")) == [
      "The qualification of Mar 2, 2027 was withdrawn on Mar 2, 2027, when a serious fault was reported.",
    ]

    expect report_text(tab)[3].ends_with("qualification of Mar 2, 2027, withdrawn on Mar 2, 2027.")
    expect report_text(tab)[1] == "Mar 1, 2027, reported by Sam" and figures(tab)[0] == "Mon, Mar 8"
  })
}

// ## What a report took

fn marks_shown(tab: BrowserTab) -> List<Text> { tab.texts(css(".past-marks small")) }

test "of two reports during an attempt, the second takes only what the first has left" {
  play(() => {
    (Mine { sam, ann, ann_id, .. }, (kim, _)) = (open_mine(), invited("Kim", :assessor))
    _ = sam.send(Server.attempts.start(ann_id))
    for section_id in [2, 5] { report(kim, ann_id, section_id) }
    sheet = sam.open_tab("/trainees/{ann_id}")
    choose(sheet, "Pass", [
      "Inspection", "Loading", "Hauling", "Reversing", "Dumping", "Emergency stop",
    ])
    expect sheet.texts(css(".preview .alert")) == [
      "A serious fault has been reported in Loading and Dumping, so this attempt can't qualify Ann. That also cancels the passes in Loading, Reversing, and Dumping.",
    ]

    sheet.click("Save the attempt")
    tab = ann.open_tab("/")
    expect report_losses(tab) == [
      "This report took away the pass in Dumping.",
      "This report took away the passes in Loading and Reversing.",
    ]

    expect due(tab) == ["Loading", "Reversing", "Dumping"] and figures(tab)[0] == "Mon, Mar 8"
    expect reasons(tab)[1] == "Canceled by a serious fault in Loading on Mar 1"
  })
}

test "a report doesn't take a pass in a section that had been removed from the test" {
  play(() => {
    Mine { lead, sam, ann, ann_id } = open_mine()
    sheet_id = sam.send(Server.attempts.start(ann_id))
    remove_section(lead, 2)
    report(lead, ann_id, 4)
    sam.send(Server.attempts.save(ann_id, sheet_id, entries("1p 2p 3p 4p 5p 6p")))
    tab = ann.open_tab("/")
    expect report_losses(tab) == ["This report took away the passes in Reversing and Dumping."]
    expect marks_shown(tab)
      == ["Pass", "Pass", "Pass", "Pass, then canceled", "Pass, then canceled", "Pass"]
    expect due(tab) == ["Reversing", "Dumping"]
    expect figures(tab)[..3] == ["Mon, Mar 8", "in 7 days", "2 of 5"]
  })
}

test "a report takes a pass that striking out an attempt would have given back" {
  play(() => {
    Mine { lead, sam, ann, ann_id } = open_mine()
    assess(sam, ann_id, "1p 2p 3p 4p 5n 6p")
    assess(sam, ann_id, "5s")
    wait(24h)
    report(sam, ann_id, 2)
    tab = ann.open_tab("/")
    expect report_losses(tab) == ["This report took away the pass in Loading."]

    lead.send(Server.decisions.strike_out(ann_id, 2, "Wrong trainee"))
    tab.reload()
    expect report_losses(tab) == ["This report took away the passes in Loading and Reversing."]
    expect due(tab) == ["Loading", "Reversing", "Dumping"] and figures(tab)[0] == "Tue, Mar 9"
    expect reasons(tab)[1..]
      == ["Canceled by a serious fault in Loading on Mar 2", "Not tested yet"]
  })
}

test "a late report during an attempt takes later passes, and says so once it's struck out" {
  play(() => {
    Mine { lead, sam, ann, ann_id } = open_mine()
    wait(48h)
    sheet_id = sam.send(Server.attempts.start(ann_id))
    wait(24h)
    lead.send(Server.reports.add(ann_id, 5, "Left the cab.", day: march(2)))
    sam.send(Server.attempts.save(ann_id, sheet_id, entries("1p 2p 3p 4p 5p 6p")))
    tab = ann.open_tab("/")
    expect due(tab) == ["Reversing", "Dumping"] and figures(tab)[0] == "Tue, Mar 9"
    expect reasons(tab) == [
      "Canceled by a serious fault in Dumping on Mar 2, reported on Mar 4",
      "Serious fault on Mar 2, reported on Mar 4",
    ]

    lead.send(Server.decisions.strike_out_report(ann_id, 1, "Wrong trainee"))
    tab.reload()
    expect report_losses(tab) == [
      "Until it was struck out, this report took away the passes in Reversing and Dumping. The later passes in Reversing and Dumping went because the fault wasn't yet known when they were earned.",
    ]

    expect tab.texts(css(".page-title .badge")) == ["To be confirmed"]
    expect tab.texts(css(".next-attempt p"))[0].ends_with("the qualification by Tue, Mar 16.")
  })
}
