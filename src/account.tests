import test_tabs { css, open_tab }
import server/scenarios { anonymous }
import ./main { play }
import ./scenes { invited }
import ./screens { sign_in_by_form }

test "signing in takes the right password, which its owner can change" with scenarios, test_tabs {
  play(() => {
    (_, tab) = (invited("ann"), open_tab("/"))
    sign_in_by_form(tab, "ann", "a-wrong-one")
    expect tab.is_visible("Those details don't match an account.")
    sign_in_by_form(tab, "ann", "a-password")
    tab.visit("/account")
    tab.type("Current password", "a-password")
    tab.type("New password", "another-password")
    tab.click("Change password")
    expect tab.is_visible("Your password has been changed.")
  })
}

test "a visitor is told to ask for an invitation, and can't join" with scenarios, test_tabs {
  play(() => {
    tab = open_tab("/")
    expect tab.is_visible("New here? Ask an assessor or the training lead to invite you.")
    expect tab.texts(css("button, a")) == ["Sign in", "Forgot your password?"]

    for code in [none, some(""), some("123456")] {
      reply = anonymous().post_call(Server.account.join("Bo", "bo@example.com", "a-password", code))
      expect reply.status() == 403 and reply.text_at("message") == "You need an invitation to join."
    }

    expect anonymous().send(Server.account.sign_in("bo@example.com", "a-password")) fails _
  })
}
