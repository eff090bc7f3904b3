import test_tabs { BrowserTab, css }
import server/scenarios { becomes_true, wait }
import ../share/plan { Terms }
import ../share/samples { march }
import ./attempts
import ./main { play }
import ./scenes {
  Mine, anns_page, assess, busy_mine, entries, invited, open_mine, remove_section, report,
  set_time_zone, signed_in, start_retest,
}
import ./setup

with scenarios, test_tabs

fn column(tab: BrowserTab, number: Int) -> List<Text> {
  tab.texts(css("tbody tr > :nth-child({number})"))
}

test "the roster shows where each current trainee stands, the most pressing first" {
  play(() => {
    tab = busy_mine().lead.open_tab("/")
    expect tab.texts(css(".row-link")) == ["Di", "Bo", "Ed", "Ann", "Cy"]
    expect column(tab, 2)
      == ["Being assessed by Sam", "Ready", "Ready", "Waiting", "Qualified Mar 1, 2027"]
    expect column(tab, 4) == ["2 of 6", "1 of 6", "6 of 6", "4 of 6", ""]
    expect column(tab, 5) == ["", "Today", "Today", "Tue, Mar 16", ""]
    expect column(tab, 6) == ["Sun, Mar 21", "Sun, Mar 14", "", "Mon, Mar 22", ""]
    expect tab.texts(css(".stats dd")) == ["2", "1", "1", "1"]
    expect tab.texts(css(".expiring")) == ["Sun, Mar 14"]
    expect tab.count(css("tbody tr:nth-child(4) .sign.canceled")) == 2
    expect tab.count(css("tbody tr:nth-child(4) .sign.passed")) == 2

    expect tab.texts(css("tbody tr:nth-child(4) .pass-strips :is(small, [role=img])")) == [
      "To take", "Loading", "Hauling", "Reversing", "Dumping", "Passed", "Inspection",
      "Emergency stop",
    ]

    tab.click("Bo")
    expect tab.texts(css(".due strong")) == ["Hauling"]
  })
}

test "the roster can be searched by address" {
  play(() => {
    tab = busy_mine().sam.open_tab("/")
    tab.type(css("[type=search]"), "cy@example")
    expect becomes_true(2s, () => tab.texts(css(".row-link")) == ["Cy"])
  })
}

test "the roster looks ahead to the earliest date, and warns of a pass's last seven days" {
  play(() => {
    Mine { sam, ann_id, .. } = open_mine()
    assess(sam, ann_id, "1p 2p 3f 4p 5p 6p")  // Emergency stop lasts through March 14.
    wait(24h * 12)
    assess(sam, ann_id, "3f")
    tab = sam.open_tab("/")
    expect column(tab, 4) == ["2 of 6"] and tab.count(css(".sign.expired")) == 1
    expect column(tab, 6) == ["Sun, Mar 21"]
    tab.close()

    for losing_a_pass in ["0", "1"] {
      wait(24h)  // It's March 14, and then March 15.
      later = sam.open_tab("/")
      expect later.texts(css(".stats dd"))[2] == losing_a_pass
      later.close()
    }
  })
}

// The only row's groups of sections, each as its label and then its names, and last its count.
fn sections_shown(mine: Mine) -> List<Text> {
  tab = mine.lead.open_tab("/")
  groups = tab.texts(css(".pass-strips > *")).chunks(2).list().map(it => it.join(": "))
  shown = groups + column(tab, 4)
  tab.close()
  shown
}

test "during an attempt, the roster shows apart the sections that a report has undone" {
  play(() => {
    (mine, (kim, _)) = (open_mine(), invited("Kim", :assessor))
    _ = start_retest(mine, "1p 2p 3f 4p 5p 6p")
    report(kim, mine.ann_id, 4)
    expect sections_shown(mine) == [
      "To take: Hauling",
      "No valid pass: Loading Reversing Dumping",
      "Passed: Inspection Emergency stop",
      "1 of 6",
    ]
  })
}

test "during a night shift, the roster shows apart a pass that expired at midnight" {
  play(() => {
    mine = open_mine()
    Mine { sam, ann_id, .. } = mine
    sheet_id = start_retest(mine, "1p 2p 3f 4p 5p 6p", after: 24h * 13 + 14h)
    wait(2h)
    expect sections_shown(mine) == [
      "To take: Hauling",
      "No valid pass: Emergency stop",
      "Passed: Inspection Loading Reversing Dumping",
      "1 of 6",
    ]

    sam.send(Server.attempts.save(ann_id, sheet_id, entries("3p")))
    expect anns_page(mine).progress.qualified_on == march(14)
  })
}

test "the roster doesn't count a section that has been removed during the attempt" {
  play(() => {
    mine = open_mine()
    _ = mine.sam.send(Server.attempts.start(mine.ann_id))
    remove_section(mine.lead, 3)
    expect sections_shown(mine)
      == ["To take: Inspection Loading Reversing Dumping Emergency stop", "5 of 5"]
  })
}

test "an open attempt's row goes by the day it was started, if the time zone has moved west" {
  play(() => {
    mine = open_mine()
    wait(16h)  // It's March 2 in UTC, but still the evening of March 1 in Toronto.
    assess(mine.sam, mine.ann_id, "1p 2p 3n 4p 5p 6p")
    _ = mine.sam.send(Server.attempts.start(mine.ann_id))
    set_time_zone(mine.lead, "America/Toronto")
    expect sections_shown(mine) == [
      "To take: Hauling",
      "Passed: Inspection Loading Reversing Dumping Emergency stop",
      "1 of 6",
    ]
  })
}

type Upset = fault | expiry | new_section | due_section_removed | passed_section_removed

fn upset(mine: Mine, what: Upset) {
  match what {
    :fault => report(mine.sam, mine.ann_id, 4)
    :expiry => wait(24h * 12)
    :new_section => mine.lead.send(Server.setup.add_section(Terms { name: "Parking" }))
    :due_section_removed => remove_section(mine.lead, 3)
    :passed_section_removed => remove_section(mine.lead, 1)
  }
}

// The harm is a row that contradicts itself, or the trainee's own page.
test "whatever has happened, a row has each section once, and counts the ones that it names" {
  play(() => {
    (mine, first) = (open_mine(), each(Upset.all))
    assess(mine.sam, mine.ann_id, "1p 2p 3f 4p 5f 6p")
    wait(48h)
    if each(true, false) { _ = mine.sam.send(Server.attempts.start(mine.ann_id)) }
    for what in Set.of([first, each(Upset.all)]) { upset(mine, what) }

    told = anns_page(mine).progress
    var to_take = List<Text>(), apart = List<Text>(), passed = List<Text>()
    for line in told.lines {
      (id, name) = (line.section.id, Text(line.section.terms.name))
      is_held =
        line.standing.is_valid_on(if told.open is none { told.earliest_date } else { told.today })
      if told.open.map(open => open.sections.any(it => it.id == id)) else (not is_held) {
        to_take.push(name)
      } else if is_held {
        passed.push(name)
      } else {
        apart.push(name)
      }
    }

    groups = [("To take", to_take), ("No valid pass", apart), ("Passed", passed)]
      .filter(((_, names)) => not names.is_empty())
      .map(((label, names)) => "{label}: {names.join(" ")}")
    expect sections_shown(mine) == groups + ["{to_take.size} of {told.lines.size}"]
  })
}

test "the roster says whose qualification has been withdrawn, and can be narrowed to them" {
  play(() => {
    Mine { sam, ann_id, .. } = open_mine()
    [bo, cy, di] = ["Bo", "Cy", "Di"].map(name => invited(name).1) else never
    for id in [ann_id, bo, cy] { assess(sam, id, "1p 2p 3p 4p 5p 6p") }
    report(sam, bo, 1)
    wait(24h * 19)
    report(sam, ann_id, 2)
    report(sam, di, 2)
    tab = sam.open_tab("/")
    expect tab.texts(css(".row-link")) == ["Bo", "Ann", "Di", "Cy"]
    expect column(tab, 2) == [
      "Ready Qualification withdrawn",
      "Waiting Qualification withdrawn",
      "Waiting",
      "Qualified Mar 1, 2027",
    ]

    expect tab.texts(css(".stats dd"))[3] == "1"
    tab.click("Filter by Qualification")
    tab.click(css("label", showing: "Qualification withdrawn"))
    expect tab.texts(css(".row-link")) == ["Bo", "Ann"]
  })
}

// A scene never puts a change between the query's two reads, though a server with several cores
// does.
test "the roster is still shown if an invitation is deleted as it's being read" {
  var db = State {}
  db.names.put("ann", "Ann")
  profiles = ["ann", "deleted"].map(id => Profile { id, account: :trainee })
  screen = screen_for(backend.fake_user("ann"), db, Moment.epoch(), some(profiles))
  expect screen is :roster(roster) and roster.rows.map(it => it.name) == ["Ann"]
}

test "a new site says what's missing" {
  play(() => {
    tab = signed_in("admin").open_tab("/")
    expect tab.is_visible("No trainees have been invited yet.")
    expect tab.is_visible("Nobody can be assessed until the test has sections.")

    (ann, ann_id) = invited("Ann")
    expect ann.open_tab("/").is_visible("The training lead hasn't set up the test yet.")
    expect signed_in("admin").send(Server.attempts.start(ann_id)) fails e
      and e.message == "There are no sections to test."
  })
}

test "each screen fits a phone, and survives being used at random" {
  set_time_limit(3m)
  play(() => {
    mine = busy_mine()
    tab = mine.lead.open_tab("/")
    tab.resize(360, 740)
    for path in ["/", "/test", "/results", "/people", "/trainees/{mine.ann_id}"] {
      tab.visit(path)
      expect not tab.overflows_horizontally(css("html"))
    }

    tab.run_random_steps(40)
  })
}
