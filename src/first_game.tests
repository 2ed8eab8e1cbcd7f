// The steps that README.md gives a new landlord. Keep the two alike.
import test_tabs { css, open_tab }
import server/scenarios { wait }
import ./main { play }
import ./screen_helpers { enter, join_by_form, sign_in_by_form }

test "a new landlord gets from an empty pub to a confirmed game" with scenarios, test_tabs {
  play(() => {
    (landlord, ann) = (open_tab("/"), open_tab("/", browser: "private"))
    sign_in_by_form(landlord, "landlord", "a-password")
    landlord.click("Open a season")
    landlord.click("Open the season")
    join_by_form(ann, "Ann")
    landlord.click("People")
    landlord.click(css("button", text: "Let in"))

    landlord.click("Board")
    landlord.type("Opponent", "Ann (301)")
    landlord.click("Challenge")
    wait(15s)  // A newcomer's screen takes a moment to notice that they're in.
    ann.click("Your game")
    ann.click("Game on")
    for (tab, total) in [(landlord, 180), (ann, 60), (landlord, 121)] {
      wait(1s)
      enter(tab, total)
    }

    wait(1s)
    ann.click("Confirm the result")
    ann.click("Board")
    expect ann.texts(css(".rung")) == ["1 Landlord 321 W", "2 Ann 281 L"]
  })
}
