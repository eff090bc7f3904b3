// Scenes begin on Monday, March 1, 2027. setup.tests lists the test's sections.
import calls { Edit }
import test_tabs { css }
import server/scenarios { wait }
import ../share/plan { Terms }
import ./attempts { Mine, assess, entries, open_mine }
import ./main { play }
import ./setup { section }

with scenarios, test_tabs

test "a trainee reads each attempt as it was marked, newest first" {
  play(() => {
    Mine { lead, sam, ann, ann_id } = open_mine()
    assess(sam, ann_id, "1p 2p 3p 4f 5n 6p")
    wait(48h)
    sheet_id = lead.send(Server.attempts.start(ann_id))
    wait(24h)
    lead.send(Server.attempts.save(ann_id, sheet_id, entries("4s 5p")))

    // A later change to the test doesn't rewrite them.
    unlinked = Edit.of(section(lead, 4).terms, Terms { name: "Backing up" })
    _ = lead.send(Server.setup.change_section(4, unlinked))

    tab = ann.open_tab("/")
    expect tab.texts(css(".past-attempt header > *")) == [
      "Attempt 2",
      "Mar 3, 2027, with Training lead, saved on Mar 4",
      "Attempt 1",
      "Mar 1, 2027, with Sam",
    ]

    expect tab.texts(css(".past-attempt:first-of-type li div > *")) == [
      "Reversing",
      "Serious fault",
      "Lost sight of the spotter.",
      "Dumping",
      "Pass, then canceled",
    ]
    expect tab.texts(css(".past-attempt:last-of-type small"))
      == ["Pass", "Pass", "Pass", "Failure", "Not tested", "Pass"]
    expect tab.texts(css(".past-attempt .alert"))
      == ["This attempt canceled the passes in Loading and Dumping."]
    expect tab.texts(css(".due strong")) == ["Loading", "Backing up", "Dumping"]
  })
}
