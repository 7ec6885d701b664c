// Renaming someone on the People screen. people.tests covers who may rename whom.
import calls { Edit }
import test_tabs { BrowserTab, becomes_true, css, wait }
import server/scenarios
import ./account { joined }
import ./course { assistant, enter, instructor, posted, thread_tab }
import ./main { play }
import ./people { invitation, invited, listed_names }
import ./replies

with scenarios, test_tabs

fn open_rename(tab: BrowserTab, name: Str) {
  tab.click("Change {name}@example.com")
  tab.click("Rename")
}

fn save_name(tab: BrowserTab, name: Str) {
  tab.type("New name", name)
  tab.click("Save")
}

test "a disabled student's new name shows in an open thread, and nothing else changes" {
  play(() => {
    (id, ann, bo) = (posted(), joined("ann"), joined("bo"))
    (number, _) = (enter(ann, id, "2.45"), enter(bo, id, "2.45", "V = nRT/P"))
    bo.send(Server.replies.add(id, number, "Same here"))
    _ = bo.send(Server.account.rename(Edit.of("bo", "It is 24.5")))
    (talk, working) = (thread_tab(ann, id, number), thread_tab(ann, id, "{number}?section=working"))
    expect talk.has_text(css(".reply-heading"), "It is 24.5")
    expect working.has_text(css(".working-cards .byline"), "It is 24.5")

    desk = assistant("tia").open_tab("/people")
    desk.click("Change bo@example.com")
    desk.click("Disable")
    open_rename(desk, "bo")
    expect desk.value("New name") == "It is 24.5"
    save_name(desk, "Bo")

    expect becomes_true(1s, () => talk.has_text(css(".reply-heading"), "Bo"))
    expect becomes_true(1s, () => working.has_text(css(".working-cards .byline"), "Bo"))
    expect talk.is_visible("You and 1 classmate got this number.")
    expect not talk.has_text(css(".reply-heading"), "edited")
    expect desk.is_visible("Bo") and desk.is_visible("disabled")
    for tab in [talk, working, desk] { expect not tab.screen().contains("24.5") }
    expect bo.send(Server.account.my_name()) fails e and e.kind is :signed_out
  })
}

test "Rename is offered for just the people whom you may disable, even if they're only invited" {
  play(() => {
    (tia, ida, _) = (assistant("tia"), instructor(), joined("ann"))
    _ = (assistant("ted"), invited("ivy", :instructor), invitation(ida, "bo"))
    is_instructor = each(false, true)
    tab = (if is_instructor { ida } else { tia }).open_tab("/people")
    var offered = List<Text>()
    for name in ["admin", "ivy", "ted", "tia", "ann", "bo"] {
      if not tab.is_visible("Change {name}@example.com") { continue }
      open_rename(tab, name)
      offered.push(tab.value("New name"))
      tab.type("New name", "Not for the next person")
      tab.click("Cancel")
    }

    expect offered.join(" ") == if is_instructor { "ivy ted tia ann bo" } else { "ann bo" }
  })
}

test "a new name isn't blank, and has up to 100 characters" {
  play(() => {
    (bo, tab) = (joined("bo"), instructor().open_tab("/people"))
    open_rename(tab, "bo")
    save_name(tab, each("  ", "é".repeat(101)))
    expect tab.count(css(".field-error")) == 1 and bo.send(Server.account.my_name()) == "bo"
    save_name(tab, "é".repeat(100))
    expect bo.send(Server.account.my_name()) == "é".repeat(100)
  })
}

test "the second of two assistants is told that the name has changed, whenever they typed" {
  play(() => {
    (tia, ted, bo) = (assistant("tia"), assistant("ted"), joined("bo"))
    _ = bo.send(Server.account.rename(Edit.of("bo", "It is 24.5")))
    (first, second) = (tia.open_tab("/people"), ted.open_tab("/people"))
    open_rename(first, "bo")
    open_rename(second, "bo")
    if each(false, true) { second.type("New name", "Rob") }
    save_name(first, "Bo")
    wait(each(0s, 5s, 15m))  // The second screen hears of it within two seconds.

    save_name(second, "Robert")
    expect second.is_visible(
      "Their name has changed since you opened this. Save again to replace it."
    )
    expect second.is_visible("bo@example.com is called “Bo”.")
    expect listed_names(ted) == ["Bo", "Instructor", "ted", "tia"]

    wait(2s)
    second.click("Save")
    expect bo.send(Server.account.my_name()) == "Robert"
  })
}
