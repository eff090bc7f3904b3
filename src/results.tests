import test_tabs { css }
import server/scenarios { wait }
import ./decisions
import ./main { play }
import ./scenes { Mine, assess, invited, open_mine, report }

with scenarios, test_tabs

test "the results count each mark once, and leave out what was struck out or not tested" {
  play(() => {
    (Mine { lead, sam, ann, ann_id }, (_, bo_id)) = (open_mine(), invited("Bo"))
    tab = sam.open_tab("/results")
    expect tab.texts(css(".stats dd")) == ["0", "0", "–"]
    tab.close()

    assess(sam, bo_id, "1f 2f 3f 4f 5f 6f")
    lead.send(Server.decisions.strike_out(bo_id, 1, "Wrong trainee"))
    assess(sam, bo_id, "1p 2p 3p 4p 5p 6n")
    assess(sam, bo_id, "6p")
    assess(sam, ann_id, "1f 2p 3p 4s 5n 6p")
    wait(24h * 7)
    assess(sam, ann_id, "1p 2p 4f 5n")

    later = sam.open_tab("/results")
    expect later.texts(css(".stats dd")) == ["4", "2", "2.5"]
    expect later.texts(css("tbody td:nth-child(3)")) == ["2", "3", "2", "1", "1", "2"]
    expect later.texts(css("tbody td:nth-child(4)")) == ["1", "0", "0", "1", "0", "0"]
    expect later.texts(css("tbody td:nth-child(5)")) == ["0", "0", "0", "1", "0", "0"]
    expect later.texts(css("tbody td:nth-child(6)"))
      == ["67%", "100%", "100%", "33%", "100%", "100%"]

    inspection = later.bounding_boxes(css(".shares span"))
    expect (inspection[0].width / inspection[1].width).round() == 2.0
    (bar, cell) =
      (later.bounding_boxes(css(".shares"))[0], later.bounding_boxes(css("td:has(.shares)"))[0])
    expect bar.x + bar.width <= cell.x + cell.width  // Cutting it off would hide the failures.
    expect ann.send(Server.results.by_section()) fails e and e.kind is :forbidden
  })
}

test "the results count the reports that stand, apart from the marks and pass rates" {
  play(() => {
    (Mine { lead, sam, ann_id, .. }, (_, bo_id)) = (open_mine(), invited("Bo"))
    assess(sam, ann_id, "1p 2p 3p 4p 5p 6p")
    for section_id in [2, 3, 5] { report(sam, ann_id, section_id) }
    report(sam, bo_id, 5)
    lead.send(Server.decisions.strike_out_report(ann_id, 2, "Wrong trainee"))

    tab = sam.open_tab("/results")
    expect tab.texts(css(".stats dd")) == ["1", "0", "–"]
    expect tab.texts(css("tbody td:nth-child(5)")) == List.filled(6, "0")
    expect tab.texts(css("tbody td:nth-child(6)")) == List.filled(6, "100%")
    expect tab.texts(css("tbody td:nth-child(7)")) == ["0", "1", "0", "0", "2", "0"]
  })
}
