import tasks
import test_tabs { css }
import server/scenarios { TestClient, anonymous, checkpoint, wait }
import ./account
import ./attempts
import ./home
import ./main { play }
import ./progress
import ./reset
import ./roles { Role }
import ./scenes { Mine, assess, id_of, invited, mailed_code, open_mine, signed_in }

test "the lead invites an assessor, demotes them, and disables them" with scenarios, test_tabs {
  play(() => {
    (office, since) = (signed_in("admin").open_tab("/"), checkpoint())
    office.click("Invite a trainee")
    office.type("Their name", "ann")
    office.type("Their email", "ann@example.com")
    office.type("Their role", "assessor")
    office.click("Invite")
    anonymous().send(Server.reset.set_password(mailed_code("ann", since), "a-password"))

    ann = signed_in("ann")
    expect ann.send(Server.people.list()).size == 2
    office.click("Actions for ann@example.com")
    office.click("Make trainee")
    office.click("Change it")
    expect ann.send(Server.people.list()) fails e and e.kind is :forbidden
    office.click("Actions for ann@example.com")
    office.click("Disable")
    expect ann.send(Server.people.list()) fails e and e.kind is :signed_out
  })
}

test "an assessor can't give a role, or change their equals or the lead" with scenarios {
  play(() => {
    ((ann, _), _) = (invited("ann", :assessor), invited("bo", :assessor))
    inviting = Server.people.invite("cy", "cy@example.com", :assessor)
    expect ann.send(inviting) fails e and e.kind is :forbidden
    for person in ann.send(Server.people.list()) {
      expect ann.send(Server.people.set_disabled(person.id, true)) fails e and e.kind is :forbidden
    }
  })
}

test "a lead can disable another, even the first, but not themselves" with scenarios {
  play(() => {
    ((ann, ann_id), first) = (invited("ann", :lead), signed_in("admin"))
    ann.send(Server.people.set_disabled(id_of(ann, "admin"), true))
    expect first.send(Server.people.list()) fails e and e.kind is :signed_out
    expect ann.send(Server.people.set_disabled(ann_id, true)) fails e and e.kind is :forbidden
  })
}

test "an assessor can disable a trainee, but only the lead enables them" with scenarios, test_tabs {
  play(() => {
    Mine { lead, sam, ann_id, .. } = open_mine()
    has_record = each(true, false)
    if has_record { assess(sam, ann_id, "1p 2p 3p 4f 5p 6p") }
    sams = sam.open_tab("/people")
    sams.click("Actions for ann@example.com")
    sams.click("Disable")
    sams.click("Actions for ann@example.com")
    expect sams.is_visible("See their record") and not sams.is_visible("Enable")

    expect sam.send(Server.people.set_disabled(ann_id, false)) fails e
      and e.message == "Only the training lead can enable an account."

    leads = lead.open_tab("/people")
    expect leads.is_visible("Disabled")
    leads.click("Actions for ann@example.com")
    leads.click("Enable")
    expect signed_in("Ann").send(Server.account.me()).name == "Ann"
  })
}

test "inviting a disabled invitee again doesn't enable them" with scenarios {
  play(() => {
    Mine { lead, sam, .. } = open_mine()
    inviting = Server.people.invite("Bo", "bo@example.com", :trainee)
    sam.send(inviting)
    lead.send(Server.people.set_disabled(id_of(lead, "bo"), true))
    everyone = lead.send(Server.people.list())
    expect sam.send(inviting) fails _
    expect lead.send(Server.people.list()) == everyone
  })
}

test "only the lead changes names, including her own" with scenarios, test_tabs {
  play(() => {
    Mine { lead, sam, ann_id, .. } = open_mine()
    tab = lead.open_tab("/people")
    tab.click("Actions for admin@example.com")
    tab.click("Rename…")
    tab.type("Name for admin@example.com", "Lee")
    tab.click("Save")
    expect tab.texts(css(".person-name")) == ["Ann", "Lee", "Sam"]
    expect tab.texts(css("tbody td:nth-child(3)")) == ["Trainee", "Training lead", "Assessor"]
    expect sam.send(Server.people.rename(ann_id, Edit.of("Ann", "Bo"))) fails e
      and e.kind is :forbidden
  })
}

test "an invitation can be deleted, but not once that trainee has a record" with scenarios {
  play(() => {
    Mine { sam, .. } = open_mine()
    for name in ["bo", "cy"] {
      sam.send(Server.people.invite(name, "{name}@example.com", :trainee))
    }

    assess(sam, id_of(sam, "bo"), "1p 2p 3p 4p 5p 6f")
    sam.send(Server.people.withdraw(id_of(sam, "cy")))
    expect sam.send(Server.people.withdraw(id_of(sam, "bo"))) fails e
      and e.message == "This trainee has a record, so disable their account instead."
  })
}

test "an invitation can't rename someone who has joined, or demote an invitee" with scenarios {
  play(() => {
    Mine { lead, sam, .. } = open_mine()
    lead.send(Server.people.invite("Kim", "kim@example.com", each(:assessor, :lead)))
    everyone = lead.send(Server.people.list())
    for email in ["ann@example.com", "ANN@example.com", "kim@example.com"] {
      expect sam.send(Server.people.invite("Someone else", email, :trainee)) fails _
    }

    expect sam.send(Server.people.withdraw(id_of(sam, "kim"))) fails e and e.kind is :forbidden
    expect lead.send(Server.people.list()) == everyone
  })
}

test "inviting someone at an invitee's address doesn't hand them that record" with scenarios {
  play(() => {
    Mine { lead, sam, .. } = open_mine()
    sam.send(Server.people.invite("Bo Lund", "crew@example.com", :trainee))
    assess(sam, id_of(sam, "crew"), "1p 2p 3p 4p 5p 6p")
    (inviter, everyone) =
      (if each(true, false) { sam } else { lead }, lead.send(Server.people.list()))
    expect inviter.send(Server.people.invite("Cy", "Crew@example.com", :trainee)) fails e
      and e.message.starts_with("That address was invited as Bo Lund, who has a record.")
    expect lead.send(Server.people.list()) == everyone

    // Bo can still be sent a new link.
    since = checkpoint()
    inviter.send(Server.people.invite("bo lund ", "crew@example.com", :trainee))
    expect lead.send(Server.people.list()) == everyone
    anonymous().send(Server.reset.set_password(mailed_code("crew", since), "a-password"))
    expect signed_in("crew").send(Server.account.me()).name == "Bo Lund"
  })
}

test "a second invitation corrects the name of an invitee who has no record" with scenarios {
  play(() => {
    Mine { sam, .. } = open_mine()
    for name in ["Bob", "Bo"] {
      sam.send(Server.people.invite(name, "bo@example.com", :trainee))
    }

    expect sam.send(Server.people.list()).filter(it => it.is_invited).map(it => it.name) == ["Bo"]
  })
}

// ## A wrong address

// Bo is invited at b0@example.com. This returns his id, and the code that the stranger was sent.
fn mistyped(lead: TestClient, role: Role = :trainee) -> (Text, Text) {
  since = checkpoint()
  lead.send(Server.people.invite("Bo", "b0@example.com", role))
  (id_of(lead, "b0"), mailed_code("b0", since))
}

fn correct(staff: TestClient, id: Str, from: Text = "b0@example.com", to: Text = "bo@example.com") {
  _ = staff.send(Server.people.correct_address(id, Edit.of(from, to)))
}

fn accept(code: Str) {
  anonymous().send(Server.reset.set_password(code, "a-password"))
}

test "the lead corrects an invitee's address, and their record goes with it"
    with scenarios, test_tabs {
  play(() => {
    Mine { lead, sam, .. } = open_mine()
    (bo_id, old_code) = mistyped(lead)
    assess(sam, bo_id, "1p 2p 3p 4f 5p 6p")
    expect correct(sam, bo_id) fails e
      and e.message == "Only the training lead can correct an address."
    sams = sam.open_tab("/people")
    sams.click("Actions for b0@example.com")
    expect not sams.is_visible("Correct the address…")
    sams.close()

    (tab, since) = (lead.open_tab("/people"), checkpoint())
    tab.click("Actions for b0@example.com")
    tab.click("Correct the address…")
    tab.type("Email for Bo", "ann@example.com")
    tab.click("Save")
    expect tab.has_text(css("dialog"), "already has an account")
    tab.type("Email for Bo", "bo@example.com")
    tab.click("Save")
    expect tab.is_visible("The address has been corrected.")
    expect accept(old_code) fails _

    accept(mailed_code("bo", since))
    shown = signed_in("bo").send(Server.progress.of_trainee(bo_id)).progress
    expect shown.name == "Bo" and shown.lines.count(it => it.standing is :passed(_)) == 5
    expect correct(lead, bo_id, from: "bo@example.com", to: "b0@example.com") fails e
      and e.message == "They've accepted their invitation, so their address can't be changed."

    tab.reload()
    tab.click("Actions for bo@example.com")
    expect not tab.is_visible("Correct the address…")
  })
}

test "an address that's malformed or someone else's is refused, and nothing changes"
    with scenarios {
  play(() => {
    Mine { lead, .. } = open_mine()
    lead.send(Server.people.invite("Cy", "cy@example.com", :trainee))
    (bo_id, old_code) = mistyped(lead)
    everyone = lead.send(Server.people.list())
    for email in [
      "", "bo", "bo@", "b o@example.com", "ann@example.com", "ANN@example.com", "cy@example.com",
    ] {
      expect correct(lead, bo_id, to: email) fails e and e.kind is :invalid
    }

    expect correct(lead, "nobody") fails e and e.kind is :not_found
    expect lead.send(Server.people.list()) == everyone
    expect accept(old_code) succeeds
  })
}

test "after a correction, only the new address can ask for a link" with scenarios {
  play(() => {
    lead = signed_in("admin")
    (bo_id, _) = mistyped(lead)
    wait(1h)
    asked = checkpoint()
    anonymous().send(Server.reset.send_link("b0@example.com"))
    reset_code = mailed_code("b0", asked)
    correct(lead, bo_id)
    expect accept(reset_code) fails _

    wait(1h)
    since = checkpoint()
    for email in ["b0@example.com", "bo@example.com"] {
      anonymous().send(Server.reset.send_link(email))
    }

    wait(1h - 1m)
    expect since.outgoing_calls("MAIL b0@example.com").is_empty()
    expect accept(mailed_code("bo", since)) succeeds
  })
}

test "a correction keeps an invitee's role, even a lead's, and keeps them disabled" with scenarios {
  play(() => {
    (lead, role) = (signed_in("admin"), each(Role.trainee, :assessor, :lead))
    (bo_id, old_code) = mistyped(lead, role: role)
    is_disabled = each(false, true)
    if is_disabled { lead.send(Server.people.set_disabled(bo_id, true)) }
    (everyone, since) = (lead.send(Server.people.list()), checkpoint())
    correct(lead, bo_id)
    expect lead.send(Server.people.list()) == everyone.map(it => if it.id == bo_id {
      Person { ..it, email: "bo@example.com" }
    } else {
      it
    })

    if is_disabled {
      wait(1m)
      expect since.outgoing_calls("MAIL").is_empty()
      lead.send(Server.people.set_disabled(bo_id, false))
      lead.send(Server.people.invite("Bo", "bo@example.com", role))
    }

    expect accept(old_code) fails _
    accept(mailed_code("bo", since))
    expect signed_in("bo").send(Server.account.me()).role == role and id_of(lead, "bo") == bo_id
  })
}

test "if a correction and the stranger's accepting cross, only one of them happens" with scenarios {
  play(() => {
    lead = signed_in("admin")
    (bo_id, old_code) = mistyped(lead)
    simulate(only: [], () => {
      were_done = tasks.map_index(2, at => if at == 0 {
        correct(lead, bo_id) succeeds
      } else {
        accept(old_code) succeeds
      })

      bo = lead.send(Server.people.list()).first_where(it => it.id == bo_id) else never
      expect were_done[0] != were_done[1]
      expect (bo.email, bo.is_invited)
        == if were_done[0] { ("bo@example.com", true) } else { ("b0@example.com", false) }
    })
  })
}

// ## Two trainees with one name

// What staff read where a trainee is named: on the roster, their page, their sheet and the form.
fn namings(staff: TestClient, id: Str) -> List<Text> {
  tab = staff.open_tab("/")
  tab.resize(360, 740)
  on_roster = tab.texts(css(`.who:has([href="/trainees/` + id + `"]) :is(a, small)`)).join(" ")
  tab.visit("/trainees/{id}")
  on_page = tab.texts(css("#trainee-heading :is(h1, .address)")).join(" ")
  on_sheet = tab.texts(css(".sheet-name > *")).join(" ")
  tab.click("Report a serious fault")
  on_form = tab.texts(css("dialog hgroup > *")).join(" ")
  tab.close()
  [on_roster, on_page, on_sheet, on_form]
}

fn anns_namings(email: Str) -> List<Text> {
  ["Ann {email}", "Ann {email}", "Marking Ann {email}", "Report a serious fault by Ann {email}"]
}

test "two trainees named Ann are told apart by address, and neither sees the other's"
    with scenarios, test_tabs {
  play(() => {
    Mine { lead, sam, ann, ann_id } = open_mine()
    _ = sam.send(Server.attempts.start(ann_id))
    before = ann.send(Server.home.first_screen())
    sam.send(Server.people.invite("Ann", "ann2@example.com", :trainee))
    other_id = id_of(sam, "ann2")
    _ = sam.send(Server.attempts.start(other_id))
    expect namings(sam, ann_id) == anns_namings("ann@example.com")
    expect namings(sam, other_id) == anns_namings("ann2@example.com")
    expect ann.send(Server.home.first_screen()) == before

    correct(lead, other_id, from: "ann2@example.com", to: "ann3@example.com")
    expect namings(sam, other_id) == anns_namings("ann3@example.com")
    expect ann.send(Server.home.first_screen()) == before
    expect ann.send(Server.progress.of_trainee(other_id)) fails e and e.kind is :not_found
  })
}

// The harm is a mark or a report for the wrong person. This goes by no class, so it also covers a
// heading that's added later.
test "whatever has become of a trainee, each part of a screen that names them has their address"
    with scenarios, test_tabs {
  play(() => {
    Mine { lead, sam, .. } = open_mine()
    (id, _) = mistyped(lead)
    match each(0..7) {
      0 => {}
      1 => assess(sam, id, "1p 2p 3f 4p 5p 6p")
      2 => assess(sam, id, "1p 2p 3p 4p 5p 6p")
      3 => _ = sam.send(Server.attempts.start(id))
      4 => _ = lead.send(Server.attempts.start(id))
      5 => lead.send(Server.people.set_disabled(id, true))
      else => lead.send(Server.people.set_role(id, :assessor))
    }

    tab = sam.open_tab("/")
    var parts = tab.texts(css("tbody tr"))
    tab.visit("/trainees/{id}")
    parts += tab.texts(css("main header, main p:has(strong)"))
    tab.click("Report a serious fault")
    parts += tab.texts(css("dialog"))
    naming = parts.filter(it => it.contains("Bo"))
    expect naming.size >= 2 and naming.filter(it => not it.contains("b0@example.com")) == []
  })
}

test "a long address is shown whole on a phone" with scenarios, test_tabs {
  play(() => {
    (sam, local_part) = (open_mine().sam, "m".repeat(60))
    sam.send(Server.people.invite("W".repeat(100), "{local_part}@example.com", :trainee))
    id = id_of(sam, local_part)
    _ = sam.send(Server.attempts.start(id))
    tab = sam.open_tab("/")
    tab.resize(360, 740)
    var boxes = tab.bounding_boxes(css(".address"))
    tab.visit("/trainees/{id}")
    tab.click("Report a serious fault")
    boxes += tab.bounding_boxes(css(".address"))
    expect boxes.size == 5 and boxes.all(it => it.x >= 0.0 and it.x + it.width <= 360.0)
    for place in [".page-title", ".sheet-name", "dialog"] {
      expect not tab.overflows_horizontally(css("{place} .address"))
    }
  })
}
