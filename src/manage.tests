import test_tabs { becomes_true, css, wait }
import server/scenarios
import ./account { joined }
import ./course { enter, explain, first_pin, gas, instructor, posted, thread_tab }
import ./main { play }
import ./people { invited }
import ./pins
import ./replies
import ./crowds

with scenarios

test "an instructor adds a problem, edits it and deletes it" with test_tabs {
  play(() => {
    _ = posted()
    tab = instructor().open_tab("/")
    tab.click("Add a problem")
    expect tab.value("Assignment") == "Week 5"
    tab.type("Title", "Molecules")
    tab.type("Question", "How many are in a mole?")
    tab.type("Correct number", "6.02214e23")
    expect tab.is_visible("A result is right if it rounds to 6.02 × 10²³.")
    tab.click("Post problem")
    expect tab.texts(css(".facts .badge"))
      == ["Answer: 6.02214e23", "3 significant digits", "6 tries each"]

    tab.click("Edit")
    tab.type("Significant digits", "1")
    tab.click("Save")
    expect tab.is_visible("1 significant digit")

    tab.click("Edit")
    tab.click("Delete problem")
    tab.click("Delete")
    expect tab.address() == "/" and tab.texts(css("h3")) == ["Oxygen volume"]
  })
}

test "a mistake in the form is explained, and what was typed stays" with test_tabs {
  play(() => {
    tab = instructor().open_tab("/problems/{posted()}/edit")
    tab.type("Correct number", "24.5 L")
    tab.type("Significant digits", "0")
    tab.click("Save")
    expect tab.is_visible("Enter just a number, such as 0.0250, 2.5e-2 or 2.5 x 10^-2.")
    expect tab.is_visible("Choose from 1 to 10 digits.") and tab.value("Correct number") == "24.5 L"
  })
}

test "an edit or a deletion from a screen that's behind is refused" {
  play(() => {
    (ida, id) = (instructor(), posted())
    _ = ida.send(Server.manage.update(id, Edit.of(gas, Details { ..gas, answer: "22.4" })))
    expect ida.send(Server.manage.update(id, Edit.of(gas, Details { ..gas, answer: "1" }))) fails e
      and e.code == "changed_elsewhere"
    expect ida.send(Server.manage.delete(Seen.of(EditableProblem { id, details: gas }))) fails e
      and e.code == "changed_elsewhere"
  })
}

test "only an instructor manages problems" {
  play(() => {
    (id, (other, _)) = (posted(), invited("bo", each(:student, :assistant)))
    why = "Only an instructor can add or change problems."
    expect other.send(Server.manage.add(gas)) fails e and e.message == why
    expect other.send(Server.manage.editing(id)) fails e and e.message == why
    expect other.send(Server.manage.set_closed(id, true)) fails e and e.message == why
    expect other.send(Server.manage.update(id, Edit.of(gas, gas))) fails e and e.message == why
    expect other.send(Server.manage.delete(Seen.of(EditableProblem { id, details: gas }))) fails e
      and e.message == why
  })
}

test "a closed problem takes no new results, but its threads go on" with test_tabs {
  play(() => {
    (id, ann, ida) = (posted(), joined("ann"), instructor())
    thread = thread_tab(ann, id, enter(ann, id, "2.05"))
    expect thread.is_visible("Try again")
    office = ida.open_tab("/problems/{id}")
    office.click("Close to new results")
    _ = ida.send(Server.manage.update(id, Edit.of(gas, Details { ..gas, title: "Renamed" })))

    why = "This problem is closed, so it takes no new results."
    expect enter(ann, id, "24.5") fails e and e.message == why
    expect ann.open_tab("/problems/{id}").is_visible(why)
    expect becomes_true(5s, () => not thread.is_visible("Try again"))
    ann.send(Server.replies.add(id, "2.05", "Still here"))
    expect ida.send(Server.crowds.worklist()).wrong_answers.is_empty()

    wait(2s)
    office.click("Reopen")
    _ = enter(ann, id, "24.5")
    office.click("Edit")
    expect office.is_visible("Fixed, now that there are results.")
      and not office.is_visible("Delete problem")
  })
}

test "a problem is deleted with its explanations, and no other's" with test_tabs {
  play(() => {
    (id, other, ida) = (posted(), posted(), instructor())
    for number in ["2.05", "22.4"] { explain(ida, id, number, "Slip") }
    explain(ida, other, "2.05", "Kept")
    tab = ida.open_tab("/problems/{id}/edit")
    tab.click("Delete problem")
    expect tab.is_visible("Any explanations that it has will be deleted too.")
    tab.click("Delete")
    expect tab.texts(css("h3")).size == 1 and first_pin(other).explanation.slip == "Kept"
    expect ida.send(Server.pins.list(id)) fails e and e.kind is :not_found
    expect explain(ida, id, "2.05", "Late") fails e and e.kind is :not_found
  })
}

// ## Mending an answer

pub const warning = "Students who watch the pointers may work out the new answer. If this problem is marked, close it first."

test "the form warns of an answer that rounds differently, and still saves it" with test_tabs {
  play(() => {
    id = posted(Details { ..gas, answer: each("24.5", "24.466") })
    _ = enter(joined("ann"), id, "2.45")
    tab = instructor().open_tab("/problems/{id}/edit")
    tab.type("Title", "Renamed")
    expect not tab.is_visible(warning)

    var warned = List<Text>()
    for typed in ["245", "24.46", "24.44", "24.45", "24.55", "2.45e1", "-24.5", "", "24.5 L"] {
      tab.type("Correct number", typed)
      if tab.is_visible(warning) { warned.push(typed) }
    }

    expect warned == ["245", "24.44", "24.55", "-24.5"]
    tab.type("Correct number", "245")
    tab.click("Save")
    expect tab.is_visible("Answer: 245 L")
  })
}

test "the form warns of a different margin, but not of the same one retyped" with test_tabs {
  play(() => {
    id = posted(Details { ..gas, margin: 1 })
    _ = enter(joined("ann"), id, "2.45")
    tab = instructor().open_tab("/problems/{id}/edit")
    var warned = List<Text>()
    for typed in ["0", "1.0", "1.01", "", "10", "1"] {
      tab.type("Margin", typed)
      if tab.is_visible(warning) { warned.push(typed) }
    }

    expect warned == ["0", "1.01", "10"]
  })
}

test "the form doesn't warn of a new answer or margin until the problem has a result"
    with test_tabs {
  play(() => {
    id = posted()
    tab = instructor().open_tab("/problems/{id}/edit")
    tab.type(each("Correct number", "Margin"), "5")
    expect not tab.is_visible(warning)
    _ = enter(joined("ann"), id, "2.45")
    expect becomes_true(5s, () => tab.is_visible(warning))
  })
}
