import test_tabs { open_tab }
import server/scenarios { anonymous }
import ./account { join_by_form }
import ./main { play }

with scenarios

test "a visitor sees no problems, and a new student is told that there are none yet"
    with test_tabs {
  play(() => {
    expect anonymous().send(Server.problems.list()) fails e and e.kind is :signed_out
    tab = open_tab("/")
    join_by_form(tab, "ann")
    expect tab.is_visible("No problems have been posted yet.") and not tab.is_visible("People")
  })
}
