import test_tabs { css }
import server/scenarios { TestClient, becomes_true, wait }
import ../share/marking { days_after }
import ../share/plan { PassDays }
import ../share/samples { march }
import ./attempts
import ./decisions
import ./main { play }
import ./people
import ./reports
import ./roles { Role }
import ./scenes {
  Mine, anns_page, assess, change_section, entries, invited, open_mine, remove_section, report,
  report_dated, signed_in, start_retest,
}
import ./screens { choose, due, figures, reasons, says }

with scenarios, test_tabs

test "a first attempt has every section, and can be today" {
  play(() => {
    Mine { ann, .. } = open_mine()
    tab = ann.open_tab("/")
    expect figures(tab) == ["Mon, Mar 1", "today", "6 of 6", "0 passes carry over"]
    expect not tab.is_visible("Start the attempt")
    expect tab.is_visible("No passes carry over to the next attempt, so waiting loses none.")
  })
}

test "a trainee sees what's in their retest and why, its date, and what waiting would lose" {
  play(() => {
    Mine { sam, ann, ann_id, .. } = open_mine()
    assess(sam, ann_id, "1p 2p 3f 4s 5n 6p")
    tab = ann.open_tab("/")
    expect figures(tab) == ["Mon, Mar 8", "in 7 days", "4 of 6", "2 passes carry over"]
    expect due(tab) == ["Loading", "Hauling", "Reversing", "Dumping"]
    expect reasons(tab) == [
      "Canceled by a serious fault in Reversing on Mar 1",
      "Failed on Mar 1",
      "Serious fault on Mar 1",
      "Not tested yet",
    ]

    expect tab.texts(css(".deadline"))
      == ["The last day to keep every pass is Sun, Mar 14, in 13 days."]
    expect tab.texts(css(".expiries li > *")) == [
      "After Sun, Mar 14", "Emergency stop expires", "The attempt grows to 5 sections",
      "After Thu, Apr 29", "Inspection expires", "The attempt grows to 6 sections",
    ]
  })
}

test "a pass that won't outlast the wait is already in the next attempt" {
  play(() => {
    Mine { sam, ann, ann_id, .. } = open_mine()
    assess(sam, ann_id, "1p 2p 3f 4p 5p 6p")
    wait(24h * 12)
    assess(sam, ann_id, "3f")
    tab = ann.open_tab("/")
    expect figures(tab) == ["Mon, Mar 15", "in 2 days", "2 of 6", "4 passes carry over"]
    expect reasons(tab) == ["Failed on Mar 13", "Pass expires first, after Mar 14"]
    expect tab.texts(css(".expiries span"))
      == ["Reversing expires", "Loading and Dumping expire", "Inspection expires"]
  })
}

test "a pass that had already expired isn't put down to a later serious fault" {
  play(() => {
    Mine { sam, ann, ann_id, .. } = open_mine()
    assess(sam, ann_id, "1p 2n 3p 4p 5p 6n")  // Reversing lasts through March 21.
    wait(24h * 21)
    assess(sam, ann_id, "2s 4n 6n")
    tab = ann.open_tab("/")
    expect tab.count(css(".past-attempt .alert")) == 0
    expect reasons(tab)
      == ["Serious fault on Mar 22", "Pass expired after Mar 21", "Not tested yet"]
    expect tab.count(css(".due .sign.expired")) == 1
  })
}

test "with two serious faults, each canceled pass names the one that's linked to it" {
  play(() => {
    Mine { sam, ann, ann_id, .. } = open_mine()
    assess(sam, ann_id, "1p 2p 3p 4s 5p 6s")
    tab = ann.open_tab("/")
    expect due(tab)
      == ["Inspection", "Loading", "Hauling", "Reversing", "Dumping", "Emergency stop"]
    expect reasons(tab) == [
      "Canceled by a serious fault in Emergency stop on Mar 1",
      "Canceled by a serious fault in Reversing on Mar 1",
      "Canceled by a serious fault in Emergency stop on Mar 1",
      "Serious fault on Mar 1",
      "Canceled by a serious fault in Reversing on Mar 1",
      "Serious fault on Mar 1",
    ]
  })
}

test "the slider shows the attempt that a later date would bring" {
  play(() => {
    Mine { sam, ann, ann_id, .. } = open_mine()
    assess(sam, ann_id, "1p 2p 3f 4p 5p 6p")
    tab = ann.open_tab("/")
    for (offset, expected) in [
      ("0", "On Wed, Mar 3, the attempt would have 1 section: Hauling."),
      ("13", "On Sun, Mar 14, the attempt would have 1 section: Hauling."),
      ("14", "On Mon, Mar 15, the attempt would have 2 sections: Hauling and Emergency stop."),
    ] {
      tab.type("Date of the attempt", offset)
      expect tab.texts(css(".what-if")) == [expected]
    }

    expect tab.texts(css(".bar-row.passed small"))
      == ["through Apr 29", "through Mar 30", "through Mar 21", "through Mar 30"]

    // The chart has 61 days, and the slider is on the 15th.
    track = tab.bounding_boxes(css(".track"))[0]
    day_width = track.width / 61.0
    lengths = tab.bounding_boxes(css(".bar, .wait")).map(it => (it.width / day_width).round())
    expect lengths == [60.0, 30.0, 21.0, 30.0, 14.0, 2.0]
    expect ((tab.bounding_box(css(".marker")).x - track.x) / day_width).ceil() == 15.0
  })
}

test "the chart gives the year of a pass that lasts two" {
  play(() => {
    Mine { lead, sam, ann, ann_id } = open_mine()
    change_section(lead, 1, terms => terms.pass_days = 730)
    assess(sam, ann_id, "1p 2p 3f 4n 5n 6n")
    tab = ann.open_tab("/")
    expect tab.texts(css(".bar-row.passed small")) == ["through Feb 27, 2029", "through Mar 30"]
    expect tab.texts(css(".scale small"))[1] == "Feb 28, 2029"
  })
}

type DaysAway = Int where 0 <= it <= 400

fn month_and_day(day: Date) -> Text { "{time.month_names[day.month - 1][..3]} {day.day}" }

test "no date on a trainee's page is without its year, if it's 180 days off or more" (
  pass_days: PassDays,
  days_away: DaysAway,
) {
  set_time_limit(2m)
  play(() => {
    Mine { lead, sam, ann_id, .. } = open_mine()
    change_section(lead, 1, terms => terms.pass_days = pass_days)
    assess(sam, ann_id, "1p 2p 3f 4s 5n 6n")
    wait(24h * days_away)
    screen = signed_in("Ann").open_tab("/").screen().replace("\u{a0}", " ")

    // These are the attempt, the wait's end, today, the pass's last day and the chart's.
    days = [0, 7, days_away, pass_days - 1, pass_days].map(it => days_after(march(1), it))
    near = days.filter(it => time.days_between(days[2], it).abs() < 180).map(month_and_day)
    for label in days.map(month_and_day).filter(it => not near.has(it)) {
      for rest in screen.split_text(label).list()[1..] {
        expect rest.starts_with(", 20") or rest[0].is_digit()  // "Mar 1" also begins "Mar 12".
      }
    }
  })
}

test "no date on a trainee's page can break between its month and its day" {
  play(() => {
    Mine { lead, sam, ann, ann_id } = open_mine()
    assess(sam, ann_id, "1p 2p 3p 4p 5p 6p")
    expect not ann.open_tab("/").screen().contains("March ")

    sam.send(Server.reports.add(ann_id, 4, "Backed into the windrow."))
    sam.send(Server.reports.add(ann_id, 1, "Skipped the brake test."))
    lead.send(Server.decisions.strike_out_report(ann_id, 2, "Wrong trainee"))
    screen = ann.open_tab("/").screen()
    expect screen.contains("Canceled by a serious fault in Reversing on Mar\u{a0}1")
    expect not screen.contains("Mar ") and not screen.contains("Apr ")
  })
}

test "a page that's left open follows the calendar and the assessor" {
  play(() => {
    Mine { sam, ann, ann_id, .. } = open_mine()
    assess(sam, ann_id, "1p 2p 3f 4p 5p 6p")
    wait(24h * 13 + 14h + 59m)
    tab = ann.open_tab("/")
    expect due(tab) == ["Hauling"]
    wait(90s)
    expect reasons(tab) == ["Failed on Mar 1", "Pass expired after Mar 14"]

    assess(sam, ann_id, "3p 6p")
    expect becomes_true(5s, () => says(tab, "Qualified on March 15, 2027"))
  })
}

test "a trainee can't open someone else's page" {
  play(() => {
    (Mine { ann_id, .. }, (bo, _)) = (open_mine(), invited("Bo"))
    expect bo.send(Server.progress.of_trainee(each(ann_id, "nobody"))) fails e
      and e.kind is :not_found

    // Nor can they tell which ids are in use.
    replies = [ann_id, "nobody"].map(id => bo.post_call(Server.progress.of_trainee(id)).body)
    expect replies[0] == replies[1]
  })
}

test "the page of someone who is disabled, or now staff, says so and offers no start" {
  play(() => {
    Mine { lead, sam, ann_id, .. } = open_mine()
    assess(sam, ann_id, "1p 2p 3p 4f 5p 6p")
    lead.send(Server.people.set_disabled(ann_id, true))
    wait(48h)
    tab = sam.open_tab("/trainees/{ann_id}")
    expect not tab.is_visible("Start the attempt") and not tab.has_text(css("main"), "Ready")
    expect tab.has_text(css("main"), "This account is disabled")
    expect tab.is_visible("Not in training") and not tab.is_visible("Next attempt")
    expect reasons(tab) == [
      "Valid through Thu, Apr 29", "Valid through Tue, Mar 30", "Valid through Wed, Apr 14",
      "Failed on Mar 1", "Valid through Tue, Mar 30", "Valid through Sun, Mar 14",
    ]

    lead.send(Server.people.set_disabled(ann_id, false))
    expect becomes_true(5s, () => tab.is_visible("Ready") and tab.is_visible("Start the attempt"))
    expect due(tab) == ["Reversing"] and not tab.has_text(css("main"), "This account")

    lead.send(Server.people.set_role(ann_id, :assessor))
    expect becomes_true(5s, () => tab.has_text(css("main"), "This account now belongs to staff"))
    expect not tab.is_visible("Start the attempt") and not tab.has_text(css("main"), "Ready")
  })
}

// Ann has passed all but Reversing, and then this has happened.
type Situation = due | waiting | being_assessed | holds_all | qualified

fn bring_about(situation: Situation, mine: Mine) {
  assess(mine.sam, mine.ann_id, "1p 2p 3p 4n 5p 6p")
  match situation {
    :due => {}
    :waiting => assess(mine.sam, mine.ann_id, "4f")
    :being_assessed => { _ = mine.sam.send(Server.attempts.start(mine.ann_id)) }
    :holds_all => remove_section(mine.lead, 4)
    :qualified => assess(mine.sam, mine.ann_id, "4p")
  }
}

test "a page promises just what the server then does, whatever has become of the account" {
  set_time_limit(3m)
  play(() => {
    mine = open_mine()
    Mine { lead, sam, ann_id, .. } = mine
    situation = each(Situation.due, :waiting, :being_assessed, :holds_all, :qualified)
    bring_about(situation, mine)
    (role, is_disabled) = (each(Role.trainee, :assessor), each(false, true))
    lead.send(Server.people.set_role(ann_id, role))
    if is_disabled { lead.send(Server.people.set_disabled(ann_id, true)) }

    viewer = if each(true, false) { sam } else { lead }
    tab = viewer.open_tab("/trainees/{ann_id}")
    if tab.is_visible("Save the attempt") { choose(tab, "Pass", ["Reversing"]) }
    shown = tab.texts(css("main *"))
    tab.close()
    expect shown.has("Qualified on March 1, 2027") == (situation is :qualified)
    expect shown.any(it => it.starts_with("This account")) == (is_disabled or role is :assessor)

    starts = viewer.send(Server.attempts.start(ann_id)) succeeds
    expect shown.has("Start the attempt") == starts and shown.has("Ready") == starts
    if starts { return }

    confirms = viewer.send(Server.decisions.confirm_qualification(ann_id)) succeeds
    expect shown.has("Confirm the qualification") == confirms

    sheet_id = viewer.send(Server.progress.of_trainee(ann_id)).progress.open?.sheet_id else "none"
    saves = viewer.send(Server.attempts.save(ann_id, sheet_id, entries("4p"))) succeeds
    expect shown.has("Ann qualifies today.") == saves
  })
}

// ## A report during an attempt

fn warning_under_way(reader: TestClient, trainee_id: Str) -> List<Text> {
  tab = reader.open_tab("/trainees/{trainee_id}")
  expect tab.is_visible("Attempt under way")
  tab.texts(css(".under-way .alert"))
}

test "an attempt under way says that it can't qualify, until its report is struck out" {
  play(() => {
    (mine, (kim, _)) = (open_mine(), invited("Kim", :assessor))
    Mine { lead, ann, ann_id, .. } = mine
    _ = start_retest(mine, "1p 2p 3f 4p 5p 6p")
    report_dated(kim, ann_id, 4, 3)
    (reader, whom) = if each(true, false) { (ann, "you") } else { (kim, "Ann") }
    expect warning_under_way(reader, ann_id) == [
      "A serious fault has been reported in Reversing, so this attempt can't qualify {whom}. The next attempt can't start before Wed, Mar 10.",
    ]

    lead.send(Server.decisions.strike_out_report(ann_id, 1, "Wrong trainee"))
    expect warning_under_way(reader, ann_id).is_empty()
  })
}

test "an attempt under way can't qualify even if the fault came before it, and the wait is over" {
  play(() => {
    mine = open_mine()
    Mine { sam, ann, ann_id, .. } = mine
    report(sam, ann_id, 1)
    wait(24h * 9)
    sheet_id = sam.send(Server.attempts.start(ann_id))
    expect warning_under_way(ann, ann_id).is_empty()

    report_dated(sam, ann_id, 3, 3)
    expect warning_under_way(ann, ann_id) == [
      "A serious fault has been reported in Hauling, so this attempt can't qualify you. The wait before the next attempt is already over.",
    ]

    sam.send(Server.attempts.save(ann_id, sheet_id, entries("1p 2p 3p 4p 5p 6p")))
    expect anns_page(mine).progress.qualified_on is none and due(ann.open_tab("/")) == ["Hauling"]
  })
}
