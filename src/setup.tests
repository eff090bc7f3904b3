import test_tabs { css, role }
import server/scenarios
import ./main { play }
import ./scenes { invited, lead_with_test, remove_section, section, set_time_zone, signed_in }

with scenarios

test "the lead adds and edits sections, and a trainee reads them" with test_tabs {
  play(() => {
    tab = signed_in("admin").open_tab("/test")
    for name in [" Loading ", "Reversing"] {
      tab.click("Add a section")
      tab.type("Name", name)
      tab.click("Add")
    }

    tab.click("Edit Reversing")
    tab.type("Days that a pass lasts", "0")
    tab.click(role(:checkbox, "Loading"))
    tab.click("Save")
    expect tab.is_visible("Choose from 1 to 730 days.")
    tab.type("Days that a pass lasts", "1")
    tab.click("Save")

    trainee = invited("ann").0.open_tab("/test")
    expect trainee.texts(css("h3")) == ["Loading", "Reversing"]
    expect trainee.texts(css(".pass-length")) == ["30 days", "1 day"]
    expect trainee.texts(css(".links")) == ["No other section", "Loading"]
    expect tab.is_visible("Edit Loading") and not trainee.is_visible("Edit Loading")
  })
}

test "the lead starts from the standard test, removes a section and moves another" with test_tabs {
  play(() => {
    lead = signed_in("admin")
    tab = lead.open_tab("/test")
    tab.click("Start from a typical six-section test")
    tab.click("Remove Loading")
    tab.click("Remove")
    expect section(lead, 4).terms.cancels == [5]

    tab.press_in(css(".sections li:first-child button:not(.ghost)"), "space")
    tab.press("down")
    tab.press("space")
    tab.reload()
    expect tab.texts(css("h3"))
      == ["Hauling", "Inspection", "Reversing", "Dumping", "Emergency stop"]
    expect lead.send(Server.setup.add_standard_sections()) fails e
      and e.message == "The test already has sections."
  })
}

test "a section is saved as it was entered, and can be moved to the end" {
  play(() => {
    lead = lead_with_test()
    added = Terms { name: "Parking", guidance: "Chocks the wheels.", pass_days: 9, cancels: [1, 4] }
    changed = Terms { name: "Spotting", guidance: "Waits.", pass_days: 12, cancels: [3, 7] }
    lead.send(Server.setup.add_section(added))
    _ = lead.send(Server.setup.change_section(2, Edit.of(section(lead, 2).terms, changed)))
    expect section(lead, 7).terms == added and section(lead, 2).terms == changed

    lead.send(Server.setup.move_section(2, none))
    expect lead.send(Server.setup.current()).sections.map(it => it.id) == [1, 3, 4, 5, 6, 7, 2]
  })
}

test "a section can't be linked to itself, twice, or to one that has gone" {
  play(() => {
    lead = lead_with_test()
    lead.send(Server.setup.add_section(Terms { name: "Parking", cancels: [1, 1, 7, 99] }))
    expect section(lead, 7).terms.cancels == [1]
  })
}

test "a screen that's out of date can't overwrite or remove a section" {
  play(() => {
    lead = lead_with_test()
    seen = section(lead, 1)
    longer = Edit.of(seen.terms, Terms { ..seen.terms, pass_days: 90 })
    renamed = Edit.of(seen.terms, Terms { ..seen.terms, name: "Walk-around" })
    _ = lead.send(Server.setup.change_section(1, longer))
    expect lead.send(Server.setup.change_section(1, renamed)) fails _
    expect lead.send(Server.setup.remove_section(Seen.of(seen))) fails e
      and e.code == "changed_elsewhere"

    remove_section(lead, 1)
    expect lead.send(Server.setup.move_section(1, none)) fails e
      and e.message == "That section has been removed from the test."
  })
}

test "a test has up to 30 sections, with different names" {
  play(() => {
    lead = signed_in("admin")
    lead.send(Server.setup.add_section(Terms { name: "Loading" }))
    expect lead.send(Server.setup.add_section(Terms { name: "LOADING " })) fails e
      and e.message == "Another section has that name."

    for number in 2..=30 {
      lead.send(Server.setup.add_section(Terms { name: "Part {number}" }))
    }

    expect lead.send(Server.setup.add_section(Terms { name: "One more" })) fails e
      and e.message == "A test can have up to 30 sections."
  })
}

test "an assessor can't change the test" {
  play(() => {
    (sam, _) = invited("sam", :assessor)
    expect sam.send(Server.setup.add_section(Terms { name: "Loading" })) fails e
      and e.message == "Only the training lead can change the test."
  })
}

test "the lead sets the waits, and is warned of a pass that one outlasts" with test_tabs {
  play(() => {
    tab = lead_with_test().open_tab("/test")
    tab.type("Days after a failure", "8")
    tab.click("Save the waits")
    expect tab.has_text(css("main"), "A serious fault can't have the shorter wait.")
    tab.type("Days after a serious fault", "21")
    tab.click("Save the waits")
    expect tab.texts(css(".alert.warning"))
      == ["A pass in Reversing and Emergency stop won't outlast the wait after a serious fault."]

    expect invited("ann").0.open_tab("/test").texts(css(".stats dd")) == ["8 days", "21 days"]
  })
}

test "the lead chooses a time zone, which has to exist" with test_tabs {
  play(() => {
    lead = signed_in("admin")
    tab = lead.open_tab("/test")
    tab.type("Passes expire at midnight in", "perth")
    tab.click(role(:option, "Australia/Perth"))
    tab.click("Save the time zone")
    expect set_time_zone(lead, "Mars/Olympus") fails e and e.kind is :invalid
    expect lead.send(Server.setup.current()).time_zone == "Australia/Perth"
  })
}
