import tasks
import test_tabs { BrowserTab, css }
import server/scenarios { anonymous, becomes_true, kill, start, wait }
import ../share/samples { march }
import ./home
import ./main { play }
import ./people
import ./progress
import ./scenes {
  Mine, assess, entries, invited, open_mine, set_time_zone, set_waits, start_night_shift,
}
import ./screens { choose, due, figures, says }

with scenarios

test "of several assessors who start an attempt at once, one gets it, and only they can save it" {
  play(() => {
    Mine { lead, sam, ann_id, .. } = open_mine()
    assessors = [lead, sam, invited("Kim", :assessor).0]
    simulate(only: [], () => {
      sheets = tasks.map_index(3, at => {
        some(assessors[at].send(Server.attempts.start(ann_id))) catch _ { none }
      })

      [sheet_id] = sheets.filter_map(it => it) else panic("exactly one should have started")
      saving = Server.attempts.save(ann_id, sheet_id, entries("1p 2p 3p 4f 5p 6p"))
      were_saved = tasks.map_index(6, at => assessors[at % 3].post_call(saving).status() < 300)
      expect were_saved.count(it => it) == 1
      expect sheets[(were_saved.find(true) else never) % 3] == sheet_id
    })
  })
}

test "if a save and the lead's abandoning cross, one wins, and the record agrees" {
  play(() => {
    Mine { lead, sam, ann, ann_id } = open_mine()
    sheet_id = sam.send(Server.attempts.start(ann_id))
    simulate(only: [], () => {
      were_done = tasks.map_index(2, at => if at == 0 {
        sam.send(Server.attempts.save(ann_id, sheet_id, entries("1p 2p 3p 4s 5p 6p"))) succeeds
      } else {
        lead.send(Server.attempts.abandon(ann_id, sheet_id, "Shift over")) succeeds
      })

      shown = ann.send(Server.progress.of_trainee(ann_id))
      expect were_done[0] != were_done[1] and shown.progress.open is none
      expect (shown.attempts.size, shown.abandoned.size)
        == if were_done[0] { (1, 0) } else { (0, 1) }
    })
  })
}

test "only its assessor saves an attempt, though the lead can abandon it" {
  play(() => {
    (Mine { lead, sam, ann, ann_id }, (kim, _)) = (open_mine(), invited("Kim", :assessor))
    sheet_id = sam.send(Server.attempts.start(ann_id))
    saving = Server.attempts.save(ann_id, sheet_id, entries("1p 2p 3p 4p 5p 6p"))
    abandoning = Server.attempts.abandon(ann_id, sheet_id, "Shift over")
    expect lead.send(saving) fails e
      and e.message == "Only the assessor who started this attempt can save it."
    expect kim.send(abandoning) fails e and e.kind is :forbidden
    expect ann.send(saving) fails e and e.kind is :forbidden
    expect anonymous().send(saving) fails e and e.kind is :signed_out

    // A save that arrives late doesn't land on the attempt that has been started since.
    lead.send(abandoning)
    _ = sam.send(Server.attempts.start(ann_id))
    expect sam.send(saving) fails e
      and e.message == "This attempt has already been saved or abandoned."
  })
}

test "marks have to be for the attempt's own sections, and say something" {
  play(() => {
    Mine { sam, ann_id, .. } = open_mine()
    assess(sam, ann_id, "1p 2p 3p 4p 5n 6n")
    sheet_id = sam.send(Server.attempts.start(ann_id))
    for marks in ["5p", "5p 5p", "4p 5p 6p"] {
      expect sam.send(Server.attempts.save(ann_id, sheet_id, entries(marks))) fails e
        and e.message == "Mark each of this attempt's sections, and no others."
    }

    expect sam.send(Server.attempts.save(ann_id, sheet_id, entries("5n 6n"))) fails e
      and e.message.starts_with("Nothing was tested.")
  })
}

test "a wait ends at midnight at the mine, and lasts through a restart" {
  play(() => {
    Mine { lead, sam, ann_id, .. } = open_mine()
    set_time_zone(lead, "Australia/Perth")
    assess(sam, ann_id, "1p 2p 3p 4f 5p 6p")  // It's just after 17:00 on March 1 there.
    kill()
    start([])
    wait(30h)
    expect sam.send(Server.attempts.start(ann_id)) fails e
      and e.message == "This trainee's next attempt can't start before March 3."

    wait(1h)
    assess(sam, ann_id, "4p")
    expect sam.send(Server.attempts.start(ann_id)) fails e
      and e.message == "This trainee has already qualified."
  })
}

test "west of Greenwich, each screen's day ends at the mine's midnight, in summer time too" {
  play(() => {
    Mine { lead, sam, ann, ann_id } = open_mine()
    set_time_zone(lead, "America/Toronto")
    assess(sam, ann_id, "1p 2p 3f 4p 5p 6p")  // Emergency stop lasts through March 14.

    // The clocks go forward on that day, so it ends at 04:00 UTC on the 15th.
    wait(24h * 13 + 18h + 58m)
    for (today, due_count) in [(14, 1), (15, 2)] {
      :roster(roster) = sam.send(Server.home.first_screen()) else panic("staff get the roster")
      expect roster.today == march(today) and roster.rows[0].due_count == due_count
      expect ann.send(Server.progress.of_trainee(ann_id)).progress.today == march(today)
      wait(2m)
    }
  })
}

test "the wait is the one that the lead has set when the attempt is saved" {
  play(() => {
    Mine { lead, sam, ann, ann_id } = open_mine()
    (marks, days) = each(("1p 2p 3p 4f 5p 6p", 4), ("1f 2p 3p 4s 5p 6p", 11))
    set_waits(lead, 1, 3)
    sheet_id = sam.send(Server.attempts.start(ann_id))
    set_waits(lead, 4, 11)
    sam.send(Server.attempts.save(ann_id, sheet_id, entries(marks)))
    set_waits(lead, 0, 0)
    expect ann.send(Server.progress.of_trainee(ann_id)).progress.earliest_date == march(1 + days)

    wait(24h * (days - 1))
    expect sam.send(Server.attempts.start(ann_id)) fails e
      and e.message == "This trainee's next attempt can't start before March {1 + days}."

    wait(24h)
    expect sam.send(Server.attempts.start(ann_id)) succeeds
  })
}

test "only a current trainee can be assessed" {
  play(() => {
    (Mine { lead, sam, ann_id, .. }, (kim, kim_id)) = (open_mine(), invited("Kim", :assessor))
    lead.send(Server.people.set_disabled(ann_id, true))
    expect sam.send(Server.attempts.start(ann_id)) fails e and e.message.contains("disabled")
    expect sam.send(Server.attempts.start(kim_id)) fails e and e.message.contains("Only a trainee")
    expect kim.send(Server.attempts.start(kim_id)) fails e and e.message.contains("yourself")
    expect sam.send(Server.attempts.start("nobody")) fails e and e.kind is :not_found
  })
}

test "a sheet of passes isn't saved while its trainee is disabled, or once they're staff" {
  play(() => {
    Mine { lead, sam, ann_id, .. } = open_mine()
    sheet_id = sam.send(Server.attempts.start(ann_id))
    saving = Server.attempts.save(ann_id, sheet_id, entries("1p 2p 3p 4p 5p 6p"))
    lead.send(Server.people.set_disabled(ann_id, true))
    expect sam.send(saving) fails e and e.message == "This trainee's account has been disabled."

    lead.send(Server.people.set_disabled(ann_id, false))
    lead.send(Server.people.set_role(ann_id, :assessor))
    expect sam.send(saving) fails e and e.message == "Only a trainee can be assessed."

    // The attempt has stayed open.
    lead.send(Server.people.set_role(ann_id, :trainee))
    expect sam.send(saving) succeeds
  })
}

test "a serious fault still counts if its trainee is disabled before it's saved" {
  play(() => {
    Mine { lead, sam, ann_id, .. } = open_mine()
    assess(sam, ann_id, "1p 2p 3p 4n 5p 6p")
    sheet_id = sam.send(Server.attempts.start(ann_id))
    if each(true, false) {
      lead.send(Server.people.set_disabled(ann_id, true))
    } else {
      lead.send(Server.people.set_role(ann_id, :assessor))
    }

    expect sam.send(Server.attempts.save(ann_id, sheet_id, entries("4s"))) succeeds
    shown = lead.send(Server.progress.of_trainee(ann_id))
    expect shown.attempts[0].canceled == ["Loading", "Dumping"]
    expect shown.progress.earliest_date == march(8)
  })
}

test "an attempt is saved once, even if the server crashes or its disk fails" {
  play(() => {
    Mine { sam, ann, ann_id, .. } = open_mine()
    sheet_id = sam.send(Server.attempts.start(ann_id))
    saving = Server.attempts.save(ann_id, sheet_id, entries("1p 2p 3p 4s 5p 6p"))
    same_call = sam.with_header("idempotency-key", "first-save")
    _ = simulate(() => same_call.post_call(saving))
    same_call.send(saving)
    expect ann.send(Server.progress.of_trainee(ann_id)).attempts.map(it => it.canceled)
      == [["Loading", "Dumping"]]
  })
}

test "an assessor who has left or been demoted loses their open attempt and the records" {
  play(() => {
    (Mine { lead, ann_id, .. }, (kim, kim_id)) = (open_mine(), invited("Kim", :assessor))
    sheet_id = kim.send(Server.attempts.start(ann_id))
    if each(true, false) {
      lead.send(Server.people.set_disabled(kim_id, true))
    } else {
      lead.send(Server.people.set_role(kim_id, :trainee))
    }

    expect kim.send(Server.progress.of_trainee(ann_id)) fails e
      and e.kind is :signed_out | :not_found
    expect kim.send(Server.attempts.save(ann_id, sheet_id, entries("1p 2p 3p 4p 5p 6p"))) fails e
      and e.kind is :signed_out | :forbidden
    lead.send(Server.attempts.abandon(ann_id, sheet_id, "Kim has left."))
    assess(lead, ann_id, "1p 2p 3p 4p 5p 6p")
  })
}

// ## Through the page

test "an assessor marks an attempt, and sees what will follow before saving it" with test_tabs {
  play(() => {
    Mine { sam, ann, ann_id, .. } = open_mine()
    tab = sam.open_tab("/trainees/{ann_id}")
    tab.click("Start the attempt")
    choose(tab, "Pass", ["Inspection", "Loading", "Hauling", "Dumping"])
    choose(tab, "Serious fault", ["Reversing"])
    expect tab.texts(css(".preview p"))
      == ["It cancels the passes in Loading and Dumping.", "1 section still to mark."]
    tab.click("Save the attempt")
    expect tab.count(css(".field-error")) == 1

    choose(tab, "Failure", ["Emergency stop"])
    expect says(tab, "The next attempt can be from Mon, Mar 8, with:")
    expect due(tab) == ["Loading", "Reversing", "Dumping", "Emergency stop"]
    tab.click("Save the attempt")
    expect tab.texts(css(".section-marks:nth-child(4) .field-error"))
      == ["Say what the serious fault was."]

    tab.type("Note on Reversing", "Lost sight of the spotter.")
    tab.click("Save the attempt")
    expect tab.is_visible("Ann's attempt has been saved.")
      and not tab.is_visible("Start the attempt")
    expect due(ann.open_tab("/")) == ["Loading", "Reversing", "Dumping", "Emergency stop"]
  })
}

test "marks last through a reload, and are saved once whatever the network does" with test_tabs {
  play(() => {
    Mine { sam, ann_id, .. } = open_mine()
    assess(sam, ann_id, "1p 2p 3p 4p 5n 6n")
    tab = sam.open_tab("/trainees/{ann_id}")
    tab.click("Start the attempt")
    choose(tab, "Pass", ["Dumping", "Emergency stop"])
    tab.reload()
    expect tab.is_visible("Ann qualifies today.")

    tab.set_network(each(:lost_request(1), :lost_reply(1), :repeat(5s)))
    tab.click("Save the attempt")
    wait(45s)
    expect says(tab, "Qualified on March 1, 2027")
    expect not tab.has_text(css("body"), "already been saved")
  })
}

test "the slower of two assessors is told who has the attempt" with test_tabs {
  play(() => {
    (Mine { lead, sam, ann, ann_id }, (kim, _)) = (open_mine(), invited("Kim", :assessor))
    (sams, kims) = (sam.open_tab("/trainees/{ann_id}"), kim.open_tab("/trainees/{ann_id}"))
    kims.set_network(:late_request(2s))
    kims.click("Start the attempt")
    sams.click("Start the attempt")
    expect becomes_true(10s, () => kims.is_visible("An assessor has already started this attempt."))
    for tab in [kims, ann.open_tab("/")] {
      expect becomes_true(
        10s,
        () => says(tab, "Sam started it on Mon, Mar 1, and only they can save it."),
      )
      expect not tab.is_visible("Save the attempt") and not tab.is_visible("Abandon the attempt")
    }

    leads = lead.open_tab("/trainees/{ann_id}")
    leads.click("Abandon the attempt")
    leads.type("Reason", "Sam went home.")
    leads.click("Abandon")
    expect becomes_true(10s, () => sams.is_visible("Start the attempt"))
    expect figures(sams)[2] == "6 of 6"
  })
}

test "the trainee's name and address stay in view as the sheet scrolls" with test_tabs {
  play(() => {
    Mine { sam, ann_id, .. } = open_mine()
    tab = sam.open_tab("/trainees/{ann_id}")
    tab.resize(each(390, 800, 1280), 700)
    tab.click("Start the attempt")
    choose(tab, "Pass", ["Emergency stop"])
    (name, top_bar) =
      (tab.bounding_box(css(".sheet-name")), tab.bounding_box(css(".shell > header")))
    expect tab.bounding_box(css("h1")).y < 0.0
    expect tab.texts(css(".sheet-name > *")) == ["Marking Ann", "ann@example.com"]
    expect 0.0 <= name.y < 100.0 and not name.overlaps(top_bar)
  })
}

fn offers_unsaved_marks(tab: BrowserTab) -> Bool { tab.has_text(css("body"), "hasn't been saved") }

test "an assessor who abandons an attempt isn't then offered its marks" with test_tabs {
  play(() => {
    Mine { sam, ann_id, .. } = open_mine()
    tab = sam.open_tab("/trainees/{ann_id}")
    tab.click("Start the attempt")
    choose(tab, "Pass", ["Inspection", "Loading"])
    tab.type("Note on Loading", "Smooth.")
    other = sam.open_tab("/trainees/{ann_id}")
    choose(other, "Failure", ["Hauling"])
    tab.click("Abandon the attempt")
    tab.type("Reason", "Rain")
    tab.set_network(each(:ok, :lost_reply(1)))
    tab.click("Abandon")
    wait(45s)
    expect not offers_unsaved_marks(tab) and not offers_unsaved_marks(other)

    tab.reload()
    expect not offers_unsaved_marks(tab) and tab.stored_keys(:unsent).is_empty()
  })
}

test "an assessor can still read their marks if the lead abandons the attempt" with test_tabs {
  play(() => {
    Mine { lead, sam, ann_id, .. } = open_mine()
    sheet_id = sam.send(Server.attempts.start(ann_id))
    tab = sam.open_tab("/trainees/{ann_id}")
    choose(tab, "Serious fault", ["Loading"])
    lead.send(Server.attempts.abandon(ann_id, sheet_id, "Shift over"))
    expect becomes_true(5s, () => offers_unsaved_marks(tab))
  })
}

test "a sheet that's left overnight doesn't count a pass that has expired" with test_tabs {
  play(() => {
    Mine { sam, ann_id, .. } = open_mine()
    assess(sam, ann_id, "1p 2p 3f 4p 5p 6p")
    wait(24h * 13)
    _ = sam.send(Server.attempts.start(ann_id))
    wait(24h)
    tab = sam.open_tab("/trainees/{ann_id}")
    choose(tab, "Pass", ["Hauling"])
    expect tab.texts(css(".alert.warning"))[0].starts_with("You started this on Sun, Mar 14.")
    expect due(tab) == ["Emergency stop"]
    tab.click("Save the attempt")
    expect figures(tab) == ["Mon, Mar 15", "today", "1 of 6", "5 passes carry over"]
  })
}

test "a night shift qualifies on the day it began, through a restart too" with test_tabs {
  play(() => {
    mine = open_mine()
    _ = start_night_shift(mine)
    if each(false, true) {
      kill()
      start([])
    }

    wait(90m)
    tab = mine.sam.open_tab("/trainees/{mine.ann_id}")
    choose(tab, "Pass", ["Reversing"])
    expect tab.has_text(css(".alert.warning"), "if you save it within 12 hours of its start.")
    expect tab.texts(css(".preview p")) == ["Ann qualifies as of Sun, Mar 14."]
    tab.click("Save the attempt")
    expect says(tab, "Qualified on March 14, 2027")
  })
}

test "the preview follows the clock past 12 hours, and the save agrees with it" with test_tabs {
  play(() => {
    mine = open_mine()
    _ = start_night_shift(mine)
    wait(11h + 59m)
    tab = mine.sam.open_tab("/trainees/{mine.ann_id}")
    choose(tab, "Pass", ["Reversing"])
    expect says(tab, "Ann qualifies as of Sun, Mar 14.")

    wait(2m)
    expect tab.texts(css(".preview p")) == ["The next attempt can be from Mon, Mar 15, with:"]
    expect tab.has_text(css(".alert.warning"), "any that have expired since then no longer count.")
    tab.click("Save the attempt")
    expect figures(tab)[..2] == ["Mon, Mar 15", "today"] and due(tab) == ["Emergency stop"]
  })
}

test "a night shift's wait runs from the day it's saved" with test_tabs {
  play(() => {
    mine = open_mine()
    _ = start_night_shift(mine)
    wait(90m)
    tab = mine.sam.open_tab("/trainees/{mine.ann_id}")
    choose(tab, "Failure", ["Reversing"])
    expect tab.texts(css(".preview p")) == ["The next attempt can be from Wed, Mar 17, with:"]
    tab.click("Save the attempt")
    expect figures(tab)[0] == "Wed, Mar 17" and due(tab) == ["Reversing", "Emergency stop"]
  })
}

test "passing every section qualifies, even if the time zone has just moved west" with test_tabs {
  play(() => {
    Mine { lead, sam, ann_id, .. } = open_mine()
    wait(16h)  // It's March 2 in UTC, but still the evening of March 1 in Toronto.
    _ = sam.send(Server.attempts.start(ann_id))
    set_time_zone(lead, "America/Toronto")

    tab = sam.open_tab("/trainees/{ann_id}")
    choose(tab, "Pass", [
      "Inspection", "Loading", "Hauling", "Reversing", "Dumping", "Emergency stop",
    ])
    preview = tab.texts(css(".preview p"))
    tab.click("Save the attempt")
    expect sam.send(Server.progress.of_trainee(ann_id)).progress.qualified_on == march(2)
    expect preview == ["Ann qualifies today."]
  })
}

test "the sheet names each section's links, and looks ahead to the end of the wait" with test_tabs {
  play(() => {
    Mine { sam, ann_id, .. } = open_mine()
    assess(sam, ann_id, "1p 2n 3p 4n 5p 6n")
    wait(24h * 25)
    tab = sam.open_tab("/trainees/{ann_id}")
    tab.click("Start the attempt")
    expect tab.texts(css(".section-marks small")) == [
      "A serious fault here also cancels Reversing.",
      "A serious fault here also cancels Loading and Dumping.",
      "A serious fault here also cancels Inspection and Hauling.",
    ]

    // Reversing has no pass to cancel, and Dumping's ends on March 30, during the wait.
    choose(tab, "Serious fault", ["Loading"])
    choose(tab, "Not tested", ["Reversing", "Emergency stop"])
    expect tab.texts(css(".preview p")) == ["The next attempt can be from Fri, Apr 2, with:"]
    expect due(tab) == ["Loading", "Reversing", "Dumping", "Emergency stop"]
  })
}

test "a disabled trainee's sheet says which marks can still be saved" with test_tabs {
  play(() => {
    Mine { lead, sam, ann_id, .. } = open_mine()
    assess(sam, ann_id, "1p 2p 3p 4n 5p 6p")
    _ = sam.send(Server.attempts.start(ann_id))
    lead.send(Server.people.set_disabled(ann_id, true))
    tab = sam.open_tab("/trainees/{ann_id}")
    choose(tab, "Pass", ["Reversing"])
    expect tab.texts(css(".preview p")) == [
      "Ann isn't a current trainee, so only a sheet with a failure or a serious fault can be saved.",
    ]

    choose(tab, "Failure", ["Reversing"])
    tab.click("Save the attempt")
    expect tab.texts(css(".past-attempt h3")) == ["Attempt 2", "Attempt 1"]
  })
}

test "the sheet looks ahead by the lead's own waits" with test_tabs {
  play(() => {
    Mine { lead, sam, ann_id, .. } = open_mine()
    set_waits(lead, 4, 11)
    assess(sam, ann_id, "1n 2p 3p 4p 5p 6p")
    tab = sam.open_tab("/trainees/{ann_id}")
    tab.click("Start the attempt")
    choose(tab, "Failure", ["Inspection"])
    expect tab.texts(css(".preview p")) == ["The next attempt can be from Fri, Mar 5, with:"]
    choose(tab, "Serious fault", ["Inspection"])
    expect tab.texts(css(".preview p")) == ["The next attempt can be from Fri, Mar 12, with:"]
  })
}

test "a sheet that's saved late earns and cancels passes as of its first day" with test_tabs {
  play(() => {
    Mine { sam, ann_id, .. } = open_mine()
    assess(sam, ann_id, "1p 2n 3p 4p 5p 6n")
    wait(24h * 8)
    _ = sam.send(Server.attempts.start(ann_id))

    // It's March 23. Reversing's pass has expired since the 9th, and so would Emergency stop's.
    wait(24h * 14)
    tab = sam.open_tab("/trainees/{ann_id}")
    choose(tab, "Pass", ["Loading", "Emergency stop"])
    expect due(tab) == ["Reversing", "Emergency stop"]

    choose(tab, "Serious fault", ["Loading"])
    expect tab.texts(css(".preview .alert")) == ["It cancels the pass in Reversing."]
    tab.type("Note on Loading", "Left the cab.")
    tab.click("Save the attempt")
    expect tab.texts(css(".past-attempt .alert"))
      == ["This attempt canceled the pass in Reversing."]
  })
}
