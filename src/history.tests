// Scenes begin on Monday, March 1, 2027. setup.tests lists the test's sections.
import calls { Edit, Seen }
import test_tabs { css }
import server/scenarios { TestClient, wait }
import ../share/plan { Terms }
import ./attempts { Mine, assess, entries, open_mine }
import ./main { play }
import ./setup { section }
import ./progress

with scenarios, test_tabs

test "a trainee reads each attempt as it was marked, newest first" {
  play(() => {
    Mine { lead, sam, ann, ann_id } = open_mine()
    assess(sam, ann_id, "1p 2p 3p 4f 5n 6p")
    wait(48h)
    sheet_id = lead.send(Server.attempts.start(ann_id))
    wait(24h)
    lead.send(Server.attempts.save(ann_id, sheet_id, entries("4s 5p")))

    // A later change to the test doesn't rewrite them.
    unlinked = Edit.of(section(lead, 4).terms, Terms { name: "Backing up" })
    _ = lead.send(Server.setup.change_section(4, unlinked))

    tab = ann.open_tab("/")
    expect tab.texts(css(".past-attempt header > *")) == [
      "Attempt 2",
      "Mar 3, 2027, with Training lead, saved on Mar 4",
      "Attempt 1",
      "Mar 1, 2027, with Sam",
    ]

    expect tab.texts(css(".past-attempt:first-of-type li div > *")) == [
      "Reversing",
      "Serious fault",
      "Lost sight of the spotter.",
      "Dumping",
      "Pass, then canceled",
    ]
    expect tab.texts(css(".past-attempt:last-of-type small"))
      == ["Pass", "Pass", "Pass", "Failure", "Not tested", "Pass"]
    expect tab.texts(css(".past-attempt .alert"))
      == ["This attempt canceled the passes in Loading and Dumping."]
    expect tab.texts(css(".due strong")) == ["Loading", "Backing up", "Dumping"]
  })
}

fn rename(lead: TestClient, id: Int, name: Text) {
  terms = section(lead, id).terms
  _ = lead.send(Server.setup.change_section(id, Edit.of(terms, Terms { ..terms, name })))
}

type PlanChange = rename | remove | give_name_away | move

fn change_loading(lead: TestClient, change: PlanChange) {
  match change {
    :rename => rename(lead, 2, "Spotting")
    :remove => lead.send(Server.setup.remove_section(Seen.of(section(lead, 2))))
    :give_name_away => {
      rename(lead, 2, "Spotting")
      rename(lead, 1, "Loading")
    }
    :move => lead.send(Server.setup.move_section(2, none))
  }
}

test "a pass that was canceled in its own attempt stays so, whatever becomes of its section" {
  play(() => {
    Mine { lead, sam, ann, ann_id } = open_mine()
    assess(sam, ann_id, "1p 2p 3p 4s 5p 6p")
    change_loading(lead, each(:rename, :remove, :give_name_away, :move))

    tab = ann.open_tab("/")
    expect tab.texts(css(".past-attempt small"))
      == ["Pass", "Pass, then canceled", "Pass", "Serious fault", "Pass, then canceled", "Pass"]
    expect tab.texts(css(".past-attempt .alert"))
      == ["This attempt canceled the passes in Loading and Dumping."]
  })
}

test "an attempt still names an earlier pass that it canceled, whatever becomes of its section" {
  play(() => {
    Mine { lead, sam, ann, ann_id } = open_mine()
    assess(sam, ann_id, "1p 2p 3p 4n 5n 6p")
    assess(sam, ann_id, "4s 5n")
    change_loading(lead, each(:rename, :remove, :give_name_away))
    expect ann.open_tab("/").texts(css(".past-attempt .alert"))
      == ["This attempt canceled the pass in Loading."]
  })
}

test "a retest under a section's new name doesn't rename it in an earlier attempt" {
  play(() => {
    Mine { lead, sam, ann, ann_id } = open_mine()
    assess(sam, ann_id, "1p 2p 3p 4s 5n 6p")
    rename(lead, 2, "Spotting")
    wait(24h * 7)
    assess(sam, ann_id, "2p 4s 5n")
    expect ann.send(Server.progress.of_trainee(ann_id)).attempts.map(it => it.canceled)
      == [["Spotting"], ["Loading"]]
  })
}
