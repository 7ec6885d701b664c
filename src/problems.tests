import test_tabs { css, open_tab }
import server/scenarios { anonymous }
import ./account { join_by_form, joined }
import ./course { assistant, gas, posted }
import ./main { play }
import ./manage { Details }

with scenarios

test "a visitor sees no problems, and a new student is told that there are none yet"
    with test_tabs {
  play(() => {
    expect anonymous().send(Server.problems.list()) fails e and e.kind is :signed_out
    tab = open_tab("/")
    join_by_form(tab, "ann")
    expect tab.is_visible("No problems have been posted yet.") and not tab.is_visible("People")
  })
}

test "the newest assignment comes first, with its problems in order" with test_tabs {
  play(() => {
    for (assignment, title) in [("Moles", "A"), ("Gases", "B"), (" Moles ", "C")] {
      _ = posted(Details { ..gas, assignment, title })
    }

    tab = joined("ann").open_tab("/")
    expect tab.texts(css("h2, h3")) == ["Gases", "B", "Moles", "A", "C"]
    expect not tab.is_visible("Add a problem")
  })
}

test "an assistant is shown the answer, and a student isn't sent it" with test_tabs {
  play(() => {
    address = "/problems/{posted()}"
    (desk, student) = (assistant("tia").open_tab(address), joined("ann").open_tab(address))
    expect desk.is_visible("Answer: 24.466 L") and not desk.is_visible("Edit")
    expect student.is_visible(gas.statement) and not student.received_text().contains("24.466")
  })
}
