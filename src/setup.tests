import test_tabs { css }
import server/scenarios
import ./account { joined, signed_in }
import ./main { play }
import ./people { invited }

with scenarios

test "the lead adds sections, and a trainee reads them" with test_tabs {
  play(() => {
    lead = signed_in("admin")
    lead.send(Server.setup.add_section(Terms { name: " Loading " }))
    lead.send(Server.setup.add_section(Terms { name: "Reversing", cancels: [1, 1, 2, 9] }))
    expect lead.send(Server.setup.current()).sections.map(it => it.terms.cancels) == [[], [1]]
    expect joined("ann").open_tab("/").texts(css("main li")) == ["Loading", "Reversing"]
  })
}

test "a test has up to 30 sections, with different names" {
  play(() => {
    lead = signed_in("admin")
    lead.send(Server.setup.add_section(Terms { name: "Loading" }))
    expect lead.send(Server.setup.add_section(Terms { name: "LOADING " })) fails e
      and e.message == "Another section has that name."

    for number in 2..=30 {
      lead.send(Server.setup.add_section(Terms { name: "Part {number}" }))
    }

    expect lead.send(Server.setup.add_section(Terms { name: "One more" })) fails e
      and e.message == "A test can have up to 30 sections."
  })
}

test "an assessor can't change the test" {
  play(() => {
    (sam, _) = invited("sam", :assessor)
    expect sam.send(Server.setup.add_section(Terms { name: "Loading" })) fails e
      and e.message == "Only the training lead can change the test."
  })
}
