import test_tabs { css, open_tab }
import server/scenarios { checkpoint }
import ./main { play }
import ./scenes { mailed_code }
import ./screens { choose, due, figures, reasons, says, sign_in_by_form }

test "the example in README.md runs as shown" with scenarios, test_tabs {
  play(() => {
    (lead, since) = (open_tab("/"), checkpoint())
    sign_in_by_form(lead, "admin", "a-password")
    lead.click(css("nav a", text: "The test"))
    lead.click("Start from a typical six-section test")

    lead.click("Trainees")
    lead.click("Invite a trainee")
    lead.type("Their name", "Ann")
    lead.type("Their email", "ann@example.com")
    lead.click("Invite")

    lead.click("Trainees")
    lead.click("Ann")
    lead.click("Start the attempt")
    choose(lead, "Serious fault", ["Reversing"])
    lead.type("Note on Reversing", "Lost sight of the spotter.")
    choose(lead, "Pass", ["Inspection", "Loading", "Hauling", "Dumping", "Emergency stop"])
    lead.click("Save the attempt")

    ann = open_tab("/reset#{mailed_code("ann", since)}", browser: "private")
    ann.type("Password", "anns-password")
    ann.click("Set password")
    ann.click("Sign in with it")
    sign_in_by_form(ann, "ann", "anns-password")

    expect figures(ann)[..3] == ["Mon, Mar 8", "in 7 days", "3 of 6"]
    expect due(ann) == ["Loading", "Reversing", "Dumping"]
    expect reasons(ann) == [
      "Canceled by a serious fault in Reversing on Mar 1",
      "Serious fault on Mar 1",
      "Canceled by a serious fault in Reversing on Mar 1",
    ]

    expect says(ann, "The last day to keep every pass is Sun, Mar 14, in 13 days.")
  })
}
