// The example in README.md, step by step. Keep the two alike.
import test_tabs { BrowserTab, css, open_tab }
import server/scenarios
import ./account { join_by_form, sign_in_by_form }
import ./course { gas }
import ./main { play }

with scenarios, test_tabs

fn enter_by_form(tab: BrowserTab, result: Str, working: Str) {
  tab.click("Oxygen volume")
  tab.type("Your result", result)
  tab.type("Your working (optional)", working)
  tab.click("Find my thread")
}

test "two students enter one wrong result, and both get the staff's explanation" {
  play(() => {
    tab = open_tab("/")
    sign_in_by_form(tab, "admin", "a-password")
    tab.click("Add a problem")
    tab.type("Assignment", "Week 5")
    tab.type("Title", "Oxygen volume")
    tab.type("Question", gas.statement)
    tab.type("Correct number", "24.466")
    tab.type("Unit", "L")
    tab.click("Post problem")
    tab.click("Sign out")

    join_by_form(tab, "Ann")
    enter_by_form(tab, "2.05", "V = 0.08206 x 25")
    expect tab.texts(css("h1, .thread-header .badge, .company p"))
      == ["2.05 L", "Wrong answer", "You're the first to get this number."]
    tab.click("Sign out")

    join_by_form(tab, "Bo")
    enter_by_form(tab, "2.0515", "")
    expect tab.is_visible("You and 1 classmate got this number.")
    tab.click("Working (1)")
    expect tab.is_visible("V = 0.08206 x 25")
    tab.click("Sign out")

    sign_in_by_form(tab, "admin", "a-password")
    tab.click("Wrong answers")
    expect tab.texts(css(".crowds tbody :is(.quantity, .crowd b, .badge)"))
      == ["2.05 L", "2", "Not explained yet"]
    tab.click("2.05 L")
    tab.click("Explain the slip")
    tab.type("The slip, in a line", "Celsius")
    tab.type("Explanation", "Add 273.15 to get kelvin.")
    tab.click("Pin it")
    tab.click("Sign out")

    for name in ["Ann", "Bo"] {
      sign_in_by_form(tab, name, "a-password")
      expect tab.texts(css(".news :is(h2, .quantity, .badge.primary)"))
        == ["New in your threads", "2.05 L", "New explanation"]
      tab.click(css(".news a"))
      expect tab.texts(css(".pin h2, .pin p")) == ["Celsius", "Add 273.15 to get kelvin."]
      expect not tab.screen().contains("24.466")
      tab.click("Try again")
      expect tab.is_visible("5 tries left") and not tab.screen().contains("24.466")
      tab.click("Sign out")
    }
  })
}
