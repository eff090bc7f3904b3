import server/access_test { Customer }
import server/scenarios { TestClient, anonymous }
import server/two_worlds
import ../share/plan { Terms }
import ./attempts
import ./decisions
import ./main { play }
import ./people
import ./progress
import ./record { Entry }
import ./reports
import ./scenes {
  assess, invited, lead_with_test, open_mine, remove_section, set_time_zone, set_waits, signed_in,
}
import ./setup

// This fails if a user can see or change what's another's, or use what's only for staff. It finds
// each export by itself. What's meant for everyone is listed as shared.
test "each route keeps users apart" with scenarios {
  set_time_limit(5m)
  access_test.run(play_with_test, set_up_users, [
    :shared("/_calls/account/join"),
    :shared("/_calls/reset/*"),
    :shared("/_calls/setup/current"),
  ])
}

// The test above lets a `:shared` route send anything. This one plays a scene twice, changing only
// a secret, and fails if any route then sends an outsider something different.
test "only staff can tell what a member's email address is" with scenarios {
  set_time_limit(5m)
  two_worlds.run(play, worlds => {
    (admin, (bo, _)) = (signed_in("admin"), invited("bo"))
    _ = worlds.secretly_either(
      owner: admin,
      outsiders: [bo, anonymous()],
      () => admin.post_call(Server.people.invite("Ann", "ann@example.com", :trainee)),
      () => admin.post_call(Server.people.invite("Ann", "amy@example.com", :trainee)),
    )

    expect set_time_zone(bo, "UTC") fails _
    expect bo.send(Server.attempts.save("any", "any", [])) fails e and e.kind is :forbidden
    expect bo.send(Server.attempts.abandon("any", "any", "Why")) fails e and e.kind is :forbidden
    expect bo.send(Server.decisions.strike_out("any", 1, "Why")) fails e and e.kind is :forbidden
    expect bo.send(Server.decisions.strike_out_report("any", 1, "Why")) fails e
      and e.kind is :forbidden
    expect bo.send(Server.reports.add("any", 1, "Why")) fails e and e.kind is :forbidden
  })
}

test "a trainee can't tell whether another has been assessed, reported, or had an attempt abandoned"
    with scenarios {
  set_time_limit(5m)
  two_worlds.run(play, worlds => {
    (mine, (bo, bo_id)) = (open_mine(), invited("Bo"))
    assess(mine.sam, bo_id, "1p 2p 3p 4f 5p 6p")
    _ = worlds.secretly(owner: mine.sam, outsiders: [bo, anonymous()], () => {
      sheet_id = mine.sam.send(Server.attempts.start(mine.ann_id))
      mine.sam.send(Server.attempts.abandon(mine.ann_id, sheet_id, "Truck broke down."))
      assess(mine.sam, mine.ann_id, "1p 2p 3p 4s 5n 6n")
      mine.sam.send(Server.reports.add(mine.ann_id, 3, "Ran the ramp in neutral."))
      mine.sam.post_call(Server.progress.of_trainee(mine.ann_id))
    })

    expect bo.send(Server.attempts.abandon(mine.ann_id, "any", "Why")) fails e
      and e.kind is :forbidden
    expect bo.send(Server.reports.add(mine.ann_id, 3, "Why")) fails e and e.kind is :forbidden
  })
}

fn play_with_test(scene: fn()) {
  play(() => {
    set_waits(lead_with_test(), 0, 0)  // Otherwise a report would keep any attempt from starting.
    scene()
  })
}

// List what a lower role may use after `except`, so that a route that's added later is refused too.
const only_for_leads = """
  /_calls/* except /_calls/account/* /_calls/reset/* /_calls/session /_calls/sign_out
  /_calls/people/list /_calls/people/invite /_calls/people/withdraw /_calls/people/set_disabled
  /_calls/setup/current /_calls/setup/time_zones
  /_calls/attempts/start /_calls/attempts/save /_calls/attempts/abandon /_calls/progress/*
  /_calls/home/* /_calls/results/* /_calls/reports/add /_calls/reports/day_at_mine
  """

// This is called for each of two users, on one server. If the test can't make an export work, it
// prints a line to add here, and a release waits for that.
fn set_up_users(name: Str) -> Customer {
  ((user, user_id), signed_out, admin) =
    (invited(name), invited("old-{name}").0, signed_in("admin"))
  expect signed_out.post("/_calls/sign_out", "").status() == 204
  ((clerk, _), (leaver, leaver_id)) =
    (invited("clerk-{name}", :assessor), invited("left-{name}", :assessor))
  qualify_by_confirmation(admin, clerk, user_id)
  Customer {
    people: [user],
    staff: [copy admin, copy clerk],  // They may see every user's data.
    staff_only: [
      "/_calls/people/*",
      "/_calls/attempts/*",
      "/_calls/decisions/*",
      "/_calls/reports/*",
      "/_calls/results/*",
      "/_calls/setup/* except /_calls/setup/current",
    ],
    refused: [(signed_out, "/_calls/account/me"), (clerk, only_for_leads)],
    leavers: [(leaver, admin.new_call(Server.people.set_disabled(leaver_id, true)))],
  }
}

// Leaves a trainee qualified by the lead's confirmation, after they've had a serious fault in one
// section and missed another, both of which she then removes. The test's own calls may have changed
// the other sections.
fn qualify_by_confirmation(lead: TestClient, assessor: TestClient, trainee_id: Str) {
  extra_id = lead.send(Server.setup.current()).next_id
  lead.send(Server.setup.add_section(Terms { name: "Parking" }))
  lead.send(Server.setup.add_section(Terms { name: "Refueling" }))
  sheet_id = assessor.send(Server.attempts.start(trainee_id))
  open = assessor.send(Server.progress.of_trainee(trainee_id)).progress.open else never
  entries = open.sections.map(it => Entry {
    section_id: it.id,
    outcome: if it.id == extra_id {
      :serious_fault
    } else if it.id > extra_id {
      :not_tested
    } else {
      :passed
    },
    note: "Seen",
  })

  assessor.send(Server.attempts.save(trainee_id, sheet_id, entries))
  for id in [extra_id, extra_id + 1] { remove_section(lead, id) }

  lead.send(Server.decisions.confirm_qualification(trainee_id))
}
