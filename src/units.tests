// A result always reads in the unit that it was entered in.
import calls { Edit, Seen }
import test_tabs { css, wait }
import server/scenarios
import ./account { joined }
import ./course {
  enter, explain, first_pin, gas, instructor, mend, posted, saved_details, thread_tab,
}
import ./main { play }
import ./manage { Details }
import ./pins

with scenarios

const in_milliliters = Details { ..gas, title: "Renamed", answer: "24466", unit: "mL" }

test "once there's a result, a save that changes the unit is refused whole" with test_tabs {
  play(() => {
    (untried, id, ann) = (posted(), posted(), joined("ann"))
    number = enter(ann, id, "24.5")
    mend(untried, it => { it = in_milliliters })
    expect saved_details(untried) == in_milliliters

    expect mend(id, it => { it = in_milliliters }) fails e
      and e.message == "Students are already in threads, so the unit can't change."
    expect saved_details(id) == gas
    expect thread_tab(ann, id, number).texts(css("h1, .thread-header .badge"))
      == ["24.5 L", "Right answer"]

    mend(id, it => { it.answer = "22.414" })
    expect saved_details(id).answer == "22.414"
  })
}

test "a refusal names the digits before the unit, and results before explanations" {
  play(() => {
    (id, both) = (posted(), Details { ..gas, digits: 2, unit: "mL" })
    explain(instructor(), id, "2.05", "Celsius")
    expect mend(id, it => { it = both }) fails e
      and e.message == "The significant digits can't change while this problem has explanations."
    _ = enter(joined("ann"), id, "24.5")
    expect mend(id, it => { it = both }) fails e
      and e.message == "Students are already in threads, so the significant digits can't change."
    expect mend(id, it => { it.unit = "mL" }) fails e
      and e.message == "Students are already in threads, so the unit can't change."
  })
}

test "a unit can't be added once there's a result" {
  play(() => {
    id = posted(Details { ..gas, unit: "" })
    _ = enter(joined("ann"), id, "24.5")
    expect mend(id, it => { it.unit = "L" }) fails e and e.kind is :invalid
  })
}

test "the unit is fixed until the last explanation is removed" {
  play(() => {
    id = posted()
    explain(instructor(), id, "2.05", "Celsius")
    expect mend(id, it => { it = in_milliliters }) fails e
      and e.message == "The unit can't change while this problem has explanations."
    instructor().send(Server.pins.remove(id, Seen.of(first_pin(id))))
    mend(id, it => { it = in_milliliters })
    expect saved_details(id) == in_milliliters
  })
}

test "an open form puts the unit back when it becomes fixed, says why, and saves the rest"
    with test_tabs {
  play(() => {
    id = posted()
    tab = instructor().open_tab("/problems/{id}/edit")
    tab.type("Unit", "mL")
    why = if each(true, false) {
      _ = enter(joined("ann"), id, "24.5")
      "Fixed, now that there are results."
    } else {
      explain(instructor(), id, "2.05", "Celsius")
      "Fixed while there are explanations."
    }

    if each(true, false) { tab.reload() }
    wait(5s)
    expect tab.value("Unit") == "L" and tab.attribute("Unit", "readonly") is not none
    expect tab.texts(css("div:has(> label > [readonly]) > small")) == [why, why]
    tab.type("Title", "Renamed")
    tab.click("Save")
    expect saved_details(id) == Details { ..gas, title: "Renamed" }
  })
}

test "a first result that was sent before the unit changed is refused, and costs no try"
    with test_tabs {
  play(() => {
    id = posted()
    tab = joined("ann").open_tab("/problems/{id}")
    tab.type("Your result", "24.5")
    tab.set_network(:late_request(5s))
    tab.click("Find my thread")
    mend(id, it => { it = in_milliliters })
    tab.set_network(:ok)
    wait(20s)
    expect tab.is_visible(
      "This problem's unit has just changed. Check your result, and send it again."
    )
    expect tab.value("Your result") == "24.5" and tab.is_visible("6 tries left")
    tab.type("Your result", "24500")
    tab.click("Find my thread")
    expect tab.texts(css("h1")) == ["2.45 × 10⁴ mL"]
  })
}
