// What the report form, and a sheet's preview, say will follow from a report.
import test_tabs { css }
import server/scenarios { becomes_true, wait }
import ../share/samples { march }
import ./attempts
import ./main { play }
import ./people
import ./scenes { Mine, anns_page, assess, invited, open_mine, set_waits, signed_in }
import ./screens {
  choose, choose_day, due, figures, later_pass, open_report_form, reasons, report_text, send_report,
}

with scenarios, test_tabs

test "a fault that's reported from a sheet keeps its marks, and shows in its preview" {
  play(() => {
    mine = open_mine()
    Mine { sam, ann, ann_id, .. } = mine
    assess(sam, ann_id, "1p 2p 3f 4p 5p 6p")
    wait(48h)
    tab = sam.open_tab("/trainees/{ann_id}")
    tab.click("Start the attempt")
    choose(tab, "Pass", ["Hauling"])
    expect open_report_form(tab, "Reversing") == [
      "Ann will lose the passes in Loading, Reversing, and Dumping.",
      "The attempt that's open won't qualify them.",
      "The next attempt can be from Wed, Mar 10, with Loading, Hauling, Reversing, and Dumping. Saving the open attempt may change that.",
    ]

    send_report(tab, "Backed into the windrow.")
    expect not tab.is_visible("Send the report") and not tab.has_text(css("body"), "You typed")
    if each(false, true) { tab.reload() }
    expect tab.is_checked("Hauling: Pass")
    expect tab.texts(css(".preview p")) == [
      "A serious fault has been reported in Reversing, so this attempt can't qualify Ann.",
      "The next attempt can be from Wed, Mar 10, with:",
    ]

    previewed = (due(tab), reasons(tab))
    tab.click("Save the attempt")
    tab.close()
    anns = ann.open_tab("/")
    expect due(anns) == ["Loading", "Reversing", "Dumping"] and figures(anns)[0] == "Wed, Mar 10"
    expect reasons(anns)[0] == "Canceled by a serious fault in Reversing on Mar 3"
    expect (due(anns), reasons(anns)) == previewed and not anns.is_visible("Report a serious fault")
    anns.close()

    wait(24h * 7)
    assess(sam, ann_id, "2p 4p 5p")
    expect anns_page(mine).progress.qualified_on == march(10)
    expect anns_page(mine).attempts[0].number == 3
  })
}

test "the preview cancels the sheet's own pass, when someone else reports a linked fault" {
  play(() => {
    Mine { lead, sam, ann_id, .. } = open_mine()
    assess(sam, ann_id, "1p 2p 3p 4n 5p 6p")
    tab = sam.open_tab("/trainees/{ann_id}")
    tab.click("Start the attempt")
    choose(tab, "Pass", ["Reversing"])
    leads = lead.open_tab("/trainees/{ann_id}")
    expect open_report_form(leads, "Dumping")[1].ends_with("in Reversing will be canceled.")
    send_report(leads, "Drove off with the body up.")
    expect becomes_true(5s, () => due(tab) == ["Reversing", "Dumping"])
    expect tab.texts(css(".preview .alert")) == [
      "A serious fault has been reported in Dumping, so this attempt can't qualify Ann. That also cancels the pass in Reversing.",
    ]
  })
}

test "the form says what a driver will lose, needs a note, and sends one report" {
  play(() => {
    mine = open_mine()
    assess(mine.sam, mine.ann_id, "1p 2p 3p 4p 5p 6p")
    (days, loss) = each(
      (19, "Ann will lose the passes in Loading and Reversing, and their qualification."),
      (21, "Ann will lose the pass in Loading, and their qualification."),
    )

    wait(24h * days)
    tab = mine.sam.open_tab("/trainees/{mine.ann_id}")
    expect open_report_form(tab, "Loading")[0] == loss
    send_report(tab, "  ")
    expect tab.is_visible("Say what happened, in up to 500 characters.")

    tab.set_network(:lost_reply(1))
    send_report(tab, "Left the cab.")
    wait(45s)
    expect tab.is_visible("Qualification withdrawn")
    expect anns_page(mine).reports.map(it => (it.section, it.note))
      == [("Loading", "Left the cab.")]
  })
}

test "an assessor can reach the form for someone who is off the roster, and has no record" {
  play(() => {
    Mine { lead, sam, ann_id, .. } = open_mine()
    if each(true, false) {
      lead.send(Server.people.set_disabled(ann_id, true))
    } else {
      lead.send(Server.people.set_role(ann_id, :assessor))
    }

    tab = sam.open_tab("/people")
    tab.click("Actions for ann@example.com")
    tab.click("See their record")
    expect open_report_form(tab, "Inspection")[0] == "Ann has no pass that this would take away."
    send_report(tab, "Skipped the brake test.")
    expect tab.is_visible("Serious fault in Inspection")
  })
}

test "the form goes by the chosen day, and so do the trainee's page and the record" {
  play(() => {
    (Mine { sam, ann, ann_id, .. }, (kim, _)) = (open_mine(), invited("Kim", :assessor))
    assess(sam, ann_id, "1p 2p 3f 4p 5p 6p")
    wait(24h * 7)
    tab = kim.open_tab("/trainees/{ann_id}")
    expect open_report_form(tab, "Reversing")[1]
      == "The next attempt can be from Mon, Mar 15, with Loading, Hauling, Reversing, Dumping, and Emergency stop."
    expect choose_day(tab, "2027-03-06")[1]
      == "The next attempt can be from Sat, Mar 13, with Loading, Hauling, Reversing, and Dumping."

    send_report(tab, "Backed into the windrow.")
    anns = ann.open_tab("/")
    expect due(anns) == ["Loading", "Hauling", "Reversing", "Dumping"]
    expect figures(anns)[0] == "Sat, Mar 13"
    expect reasons(anns)[0] == "Canceled by a serious fault in Reversing on Mar 6"
    expect report_text(anns)[1] == "Mar 6, 2027, reported by Kim on Mar 8, 2027"
  })
}

test "the form counts a pass as lost if it was valid on the chosen day" {
  play(() => {
    Mine { sam, ann_id, .. } = open_mine()
    assess(sam, ann_id, "1p 2p 3p 4p 5p 6p")
    wait(24h * 23)
    tab = sam.open_tab("/trainees/{ann_id}")
    _ = open_report_form(tab, "Loading")
    expect choose_day(tab, "2027-03-22")[0]
      == "Ann will lose the pass in Loading, and their qualification."
    expect choose_day(tab, "2027-03-21")[0]
      == "Ann will lose the passes in Loading and Reversing, and their qualification."
  })
}

test "a pass that was earned after the fault is said to go because that wasn't yet known" {
  play(() => {
    (Mine { sam, ann, ann_id, .. }, (kim, _)) = (open_mine(), invited("Kim", :assessor))
    assess(sam, ann_id, "1p 2p 3p 4f 5p 6p")
    wait(48h)
    assess(sam, ann_id, "4p")
    wait(48h)
    by_reversing = "Canceled by a serious fault in Reversing on Mar 2"
    (section_name, day, earliest, expected): (Str, Int, Str, List<Text>) = each(
      (
        "Loading",
        2,
        "Tue, Mar 9",
        [
          "Serious fault on Mar 2",
          "Canceled by a serious fault in Loading on Mar 2, reported on Mar 5",
        ],
      ),
      (
        "Loading",
        4,
        "Thu, Mar 11",
        ["Serious fault on Mar 4", "Canceled by a serious fault in Loading on Mar 4"],
      ),
      (
        "Reversing",
        2,
        "Tue, Mar 9",
        [by_reversing, "Serious fault on Mar 2, reported on Mar 5", by_reversing],
      ),
    )

    tab = kim.open_tab("/trainees/{ann_id}")
    _ = open_report_form(tab, section_name)
    on_form = choose_day(tab, "2027-03-0{day}")
    send_report(tab, "Left the cab.")
    anns = ann.open_tab("/")
    expect reasons(anns) == expected and figures(anns)[0] == earliest
    for told in [on_form.join(" "), report_text(anns)[3]] {
      expect if day == 2 { told.contains(later_pass) } else { not told.contains("later") }
    }
  })
}

test "the form says why an open attempt's pass will go, if the fault came before its start" {
  play(() => {
    Mine { lead, sam, ann_id, .. } = open_mine()
    wait(48h)
    _ = sam.send(Server.attempts.start(ann_id))
    wait(24h)
    tab = lead.open_tab("/trainees/{ann_id}")
    _ = open_report_form(tab, "Hauling")
    expect choose_day(tab, "2027-03-03")[1].ends_with("in Hauling will be canceled.")
    expect choose_day(tab, "2027-03-02")[1]
      .ends_with("will be canceled, because the fault wasn't yet known when it was started.")
  })
}

test "the form says that a driver who qualified long ago has to retake every section" {
  play(() => {
    Mine { sam, ann_id, .. } = open_mine()
    assess(sam, ann_id, "1p 2p 3p 4p 5p 6p")
    wait(24h * 100)
    tab = signed_in("sam").open_tab("/trainees/{ann_id}")  // His old session has ended.
    expect open_report_form(tab, "Reversing") == [
      "Ann will lose their qualification.",
      "The next attempt can be from Wed, Jun 16, with every section: Inspection, Loading, Hauling, Reversing, Dumping, and Emergency stop.",
    ]

    send_report(tab, "Backed into the windrow.")
    expect report_text(tab)[1] == "Jun 9, 2027, reported by Sam"
    expect figures(tab)[..3] == ["Wed, Jun 16", "in 7 days", "6 of 6"]
  })
}

test "the form names the sections that are due when a longer wait ends" {
  play(() => {
    Mine { lead, sam, ann_id, .. } = open_mine()
    set_waits(lead, 2, 14)
    assess(sam, ann_id, "1p 2p 3s 4p 5p 6p")
    set_waits(lead, 1, 3)
    expect open_report_form(sam.open_tab("/trainees/{ann_id}"), "Inspection")[1]
      == "The next attempt can be from Mon, Mar 15, with Inspection, Hauling, and Emergency stop."
  })
}
