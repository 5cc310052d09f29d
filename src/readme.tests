// Follows the steps under "Try it" in README.md.
import test_tabs { css, open_tab }
import server/scenarios
import ./helpers { fill_in, join_by_form, sign_in_by_form }
import ./main { play }

test "the README's example goes from a request, through a feast, to the monks' list"
    with scenarios, test_tabs {
  play(() => {
    tab = open_tab("/")
    join_by_form(tab, "ann")
    tab.click("Ask")
    fill_in(tab, "Edith", "4", "May", "3")
    tab.click("Send the request")

    tab.click("Sign out")
    sign_in_by_form(tab, "admin", "a-password")
    tab.click("Accept Edith")

    tab.click("Feasts")
    tab.type("Feast", "Dedication")
    tab.type("Date", "2028-05-05")
    tab.click("Add the feast")
    expect tab.is_visible("Added for 5 May 2028. 1 remembrance has moved.")

    tab.visit("/reading?day=2028-05-06")
    expect tab.texts(css(".leaf h3, .leaf .name, .leaf li small"))
      == ["For the departed", "Edith", "day 1 of 3 · moved from 4 May"]

    tab.click("Sign out")
    sign_in_by_form(tab, "ann", "a-password")
    expect tab.texts(css(".dates, .years small"))
      == ["4–6 May 2027", "6–8 May 2028", "Moved. 5 May is a feast: Dedication.", "4–6 May 2029"]
  })
}
