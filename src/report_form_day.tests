// The report form's day: which it starts as, which it takes, and what a bad connection does to it.
import test_tabs { BrowserTab, css }
import server/scenarios { wait }
import ../share/samples { march }
import ./main { play }
import ./scenes { Mine, anns_page, assess, open_mine, set_time_zone }
import ./screens { choose_day, figures, open_report_form, report_text, send_report }

with scenarios, test_tabs

const wrong_day = "The day of the fault has to be today, or up to 7 days earlier."

test "the form says why a day is refused, and keeps what was typed" {
  play(() => {
    mine = open_mine()
    assess(mine.sam, mine.ann_id, "1p 2p 3f 4p 5p 6p")
    wait(24h * 11)
    before = anns_page(mine)
    tab = mine.sam.open_tab("/trainees/{mine.ann_id}")
    _ = open_report_form(tab, "Inspection")
    tab.type("What happened", "Skipped the brake test.")
    for day in ["2027-03-04", "2027-03-13", "9999-12-31", ""] {
      expect choose_day(tab, day) == ["Choose a day from Fri, Mar 5 to Fri, Mar 12."]
      tab.click("Send the report")
      expect tab.is_visible(if day.is_empty() { "This is required." } else { wrong_day })
      expect tab.value("Day of the fault") == day and anns_page(mine) == before
    }

    expect choose_day(tab, "2027-03-05")[1]
      == "The next attempt can be from Fri, Mar 12, with Inspection and Hauling."
    tab.click("Send the report")
    expect report_text(tab)[..3] == [
      "Serious fault in Inspection",
      "Mar 5, 2027, reported by Sam on Mar 12, 2027",
      "Skipped the brake test.",
    ]
  })
}

test "the form's day, and how far back it can go, are the mine's" {
  play(() => {
    Mine { lead, sam, ann_id, .. } = open_mine()
    set_time_zone(lead, "Australia/Perth")
    wait(24h * 7 + 14h)  // It's 23:00 on March 8 in UTC.
    tab = sam.open_tab("/trainees/{ann_id}")
    _ = open_report_form(tab, "Loading")
    expect tab.value("Day of the fault") == "2027-03-09"

    _ = choose_day(tab, "2027-03-01")
    send_report(tab, "Left the cab.")
    expect tab.is_visible(wrong_day)

    _ = choose_day(tab, "2027-03-02")
    tab.click("Send the report")
    expect figures(tab)[..3] == ["Tue, Mar 9", "today", "6 of 6"]
  })
}

test "a form that's open at midnight keeps its day, and the next one starts on the new day" {
  play(() => {
    Mine { sam, ann_id, .. } = open_mine()
    wait(14h + 59m)
    tab = sam.open_tab("/trainees/{ann_id}")
    _ = open_report_form(tab, "Loading")
    wait(90s)
    send_report(tab, "Left the cab.")
    expect report_text(tab)[1] == "Mar 1, 2027, reported by Sam on Mar 2, 2027"

    _ = open_report_form(tab, "Loading")
    expect tab.value("Day of the fault") == "2027-03-02"
  })
}

fn day_notice(tab: BrowserTab) -> List<Text> { tab.texts(css(".day-notice p")) }

test "the form says when its day isn't today, whether midnight has passed or it was chosen" {
  play(() => {
    Mine { sam, ann_id, .. } = open_mine()
    assess(sam, ann_id, "1p 2p 3f 4p 5p 6p")
    wait(24h * 3 + 14h + 50m)
    tab = sam.open_tab("/trainees/{ann_id}")
    _ = open_report_form(tab, "Reversing")
    expect day_notice(tab).is_empty()

    wait(20m)
    expect tab.value("Day of the fault") == "2027-03-04"
    expect day_notice(tab) == ["Thu, Mar 4 isn't today."]

    _ = choose_day(tab, "2027-03-05")
    expect day_notice(tab).is_empty()

    _ = choose_day(tab, "2027-03-04")
    expect day_notice(tab) == ["Thu, Mar 4 isn't today."]

    send_report(tab, "Backed into the windrow.")
    expect figures(tab)[0] == "Thu, Mar 11"
  })
}

// ## A bad connection

const day_in_doubt =
  "Today's date couldn't be checked when this form was opened, so give the day of the fault."

test "a form that's opened with no connection doesn't take its day from an old page" {
  set_time_limit(3m)
  play(() => {
    mine = open_mine()
    assess(mine.sam, mine.ann_id, "1p 2p 3f 4p 5p 6p")
    tab = mine.sam.open_tab("/trainees/{mine.ann_id}")
    tab.hide()
    wait(24h * 3)
    tab.set_network(:offline)
    tab.show()
    tab.click("Report a serious fault")
    is_sent_offline = each(false, true)
    if not is_sent_offline {
      wait(5s)
      tab.set_network(:ok)
      wait(1m)
    }

    tab.type("Section", "Reversing")
    send_report(tab, "Backed into the windrow.")
    wait(5s)
    tab.set_network(:ok)
    wait(1m)
    expect anns_page(mine).reports.map(it => it.day) == []
    expect tab.is_visible("This is required.") and tab.value("Day of the fault") == ""
    expect day_notice(tab) == [day_in_doubt]
    expect tab.texts(css(".losses p")) == ["Choose a day from Thu, Feb 25 to Thu, Mar 4."]
    expect tab.value("Section") == "4" and tab.value("What happened") == "Backed into the windrow."

    _ = choose_day(tab, "2027-03-04")
    tab.click("Send the report")
    expect report_text(tab)[1] == "Mar 4, 2027, reported by Sam"
    expect figures(tab)[0] == "Thu, Mar 11"
  })
}

type Connection = working | offline | lossy | slow

// Sam has had the form open once on March 1. He comes back to that tab just as March 2 has begun.
fn return_after_midnight(mine: Mine, connection: Connection) -> BrowserTab {
  tab = mine.sam.open_tab("/trainees/{mine.ann_id}")
  tab.click("Report a serious fault")
  tab.click("Cancel")
  tab.hide()
  wait(15h)
  match connection {
    :working => {}
    :offline => tab.set_network(:offline)
    :lossy => tab.set_network(:lost_reply(6), only: "/_calls/")
    :slow => tab.set_network(:late_reply(20s), only: "/_calls/reports/")
  }

  tab.show()
  tab
}

// The harm is a wait that's cut short by a day that nobody chose.
test "a day that's left alone is the one on which the form was opened, or nothing is saved" {
  set_time_limit(3m)
  play(() => {
    (mine, connection) = (open_mine(), each(Connection.all))
    tab = return_after_midnight(mine, connection)
    tab.click("Report a serious fault")
    if each(none, some(1s), some(10s)) is some(until_mended) {
      wait(until_mended)
      tab.set_network(:ok)
      wait(5s)
    }

    tab.type("Section", "Reversing")
    send_report(tab, "Backed into the windrow.")
    tab.set_network(:ok)
    wait(25s)
    days = anns_page(mine).reports.map(it => it.day)
    if days.is_empty() {
      expect connection is not :working and tab.value("Section") == "4"
      expect tab.value("What happened") == "Backed into the windrow."
    } else {
      expect days == [march(2)]
    }
  })
}

test "a day that's given with no connection is kept, and the old page's isn't offered" {
  play(() => {
    tab = return_after_midnight(open_mine(), :offline)
    _ = open_report_form(tab, "Reversing")
    wait(5s)
    expect day_notice(tab) == [day_in_doubt] and tab.texts(css(".losses p")).is_empty()

    _ = choose_day(tab, "2027-02-28")
    expect day_notice(tab) == ["Sun, Feb 28 isn't today."]

    _ = choose_day(tab, "2027-03-01")
    tab.set_network(:ok)
    wait(5s)
    expect day_notice(tab) == ["Mon, Mar 1 isn't today."]
  })
}
