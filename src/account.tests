// Joining, signing in and signing out.
import test_tabs { css, open_tab }
import server/scenarios { anonymous, checkpoint }
import ./helpers { joined, mailed_code, post_join, regular, signed_in }
import ./main { play }
import ./people
import ./screen_helpers { join_by_form, sign_in_by_form }

test "signing in takes the right password, which its owner can change" with scenarios, test_tabs {
  play(() => {
    (_, tab) = (joined("ann"), open_tab("/"))
    sign_in_by_form(tab, "ann", "a-wrong-one")
    expect tab.is_visible("Those details don't match an account.")
    sign_in_by_form(tab, "ann", "a-password")
    tab.visit("/account")
    tab.type("Current password", "a-password")
    tab.type("New password", "another-password")
    tab.click("Change password")
    expect tab.is_visible("Your password has been changed.")
  })
}

test "nobody joins without the code that was mailed to their address" with scenarios {
  play(() => {
    since = checkpoint()
    _ = post_join("ann", none)
    code = if anyone_may_join { mailed_code("ann", since) } else { "" }
    refusal = if anyone_may_join { "That code is wrong" } else { "You need an invitation" }
    expect post_join("bo", code).contains(refusal)
    expect anonymous().send(Server.account.sign_in("bo@example.com", "a-password")) fails _
  })
}

test "no two people have the same name, whether they join with it or change to it"
    with scenarios, test_tabs {
  play(() => {
    taken = "Someone here already goes by that name. Try a nickname."
    tab = joined("ann").open_tab("/account")
    tab.type("Name on the board", " LANDLORD ")
    tab.click("Save name")
    expect tab.is_visible(taken)
    tab.type("Name on the board", "Bo")
    tab.click("Save name")
    expect tab.has_text(css(".shell > header"), "Bo")

    second = open_tab("/", browser: "phone")
    join_by_form(second, "bo")
    expect second.is_visible(taken)
    second.type("Name", "Big Bo")
    second.click("Join")
    expect second.has_text(css(".shell > header"), "Big Bo")
  })
}

test "a name can't pass for another, be blank or reverse the figures after it" with scenarios {
  play(() => {
    landlord = signed_in("landlord")
    landlord.send(Server.people.invite("Big Bo", "bo@example.com", :regular))
    (name, reason) = each(
      ("Big  Bo", "already goes by that name"),
      ("Big Bo\u{200b}", "already goes by that name"),
      ("\u{200b}", "hidden characters"),
      ("Ann\u{202e}", "hidden characters"),
    )
    expect joined("ann").post_call(Server.account.rename(Edit.of("ann", name))).contains(reason)
    expect landlord.post_call(Server.people.invite(name, "cy@example.com", :regular))
      .contains(reason)

    since = checkpoint()
    _ = post_join("di", none)
    joining = Server.account.join(name, "di@example.com", "a-password", mailed_code("di", since))
    expect anonymous().post_call(joining).contains(reason)
  })
}

test "signing out clears every tab" with scenarios, test_tabs {
  play(() => {
    (_, tab) = (regular("ann"), open_tab("/"))
    sign_in_by_form(tab, "ann", "a-password")
    expect tab.is_visible("The board")
    open_tab("/account").click("Sign out")
    expect tab.is_visible("Sign in") and not tab.is_visible("The board")
  })
}
