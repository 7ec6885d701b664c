// A problem's significant digits and its unit are fixed by a result or an explanation.
import calls { Edit, Seen }
import tasks
import test_tabs { becomes_true, css, wait }
import server/scenarios
import ./account { joined }
import ./course {
  enter, explain, first_pin, gas, instructor, mend, new_explanation, own_threads, posted,
  saved_details, thread_tab,
}
import ./main { play }
import ./manage { Details }
import ./pins
import ./results

with scenarios

// Each field's label, what a refusal calls it, and its text as it's posted and as it's retyped.
table Field | label: Str           | noun: Str            | posted: Str | retyped: Str {
  digits    | "Significant digits" | "significant digits" | "3"         | "2"
  unit      | "Unit"               | "unit"               | "L"         | "mL"
}

// The problem with this field changed, along with others that may always change.
table Field.changed(self) -> Details {
  :digits => Details { ..gas, title: "Renamed", digits: 2 }
  :unit   => Details { ..gas, title: "Renamed", answer: "24466", unit: "mL" }
}

test "once there's a result, a save that changes either is refused whole" with test_tabs {
  play(() => {
    (field, untried, id, ann) = (each(Field.all), posted(), posted(), joined("ann"))
    number = enter(ann, id, "24.5")
    mend(untried, it => { it = field.changed() })
    expect saved_details(untried) == field.changed()

    expect mend(id, it => { it = field.changed() }) fails e
      and e.message == "Students are already in threads, so the {field.noun} can't change."
    expect saved_details(id) == gas
    expect thread_tab(ann, id, number).texts(css("h1, .thread-header .badge"))
      == ["24.5 L", "Right answer"]

    mend(id, it => { it.answer = "22.414" })
    expect saved_details(id).answer == "22.414"
  })
}

test "a unit can't be added once there's a result" {
  play(() => {
    id = posted(Details { ..gas, unit: "" })
    _ = enter(joined("ann"), id, "24.5")
    expect mend(id, it => { it.unit = "L" }) fails e and e.kind is :invalid
  })
}

test "each is fixed until the last explanation is removed" with test_tabs {
  play(() => {
    (field, id, ida) = (each(Field.all), posted(), instructor())
    explain(ida, id, "2.05", "Celsius")
    expect mend(id, it => { it = field.changed() }) fails e
      and e.message == "The {field.noun} can't change while this problem has explanations."
    tab = ida.open_tab("/problems/{id}/edit")
    expect tab.is_visible("Fixed while there are explanations.")

    ida.send(Server.pins.remove(id, Seen.of(first_pin(id))))
    expect becomes_true(5s, () => not tab.is_visible("Fixed while there are explanations."))
    tab.type(field.label, field.retyped)
    tab.type("Title", "Renamed")
    tab.type("Correct number", field.changed().answer)
    tab.click("Save")
    expect saved_details(id) == field.changed()
    expect tab.is_visible(
      if field is :digits { "2 significant digits" } else { "Answer: 24466 mL" }
    )
  })
}

test "a refusal names the digits before the unit, and results before explanations" {
  play(() => {
    (id, both) = (posted(), Details { ..gas, digits: 2, unit: "mL" })
    explain(instructor(), id, "2.05", "Celsius")
    expect mend(id, it => { it = both }) fails e
      and e.message == "The significant digits can't change while this problem has explanations."
    _ = enter(joined("ann"), id, "24.5")
    expect mend(id, it => { it = both }) fails e
      and e.message == "Students are already in threads, so the significant digits can't change."
    expect mend(id, it => { it.unit = "mL" }) fails e
      and e.message == "Students are already in threads, so the unit can't change."
  })
}

test "an open form puts each back when it becomes fixed, says why, and saves the rest"
    with test_tabs {
  play(() => {
    (field, id) = (each(Field.all), posted())
    tab = instructor().open_tab("/problems/{id}/edit")
    tab.type(field.label, field.retyped)
    tab.type("Title", "Renamed")
    why = if each(true, false) {
      _ = enter(joined("ann"), id, "24.5")
      "Fixed, now that there are results."
    } else {
      explain(instructor(), id, "2.05", "Celsius")
      "Fixed while there are explanations."
    }

    if each(true, false) { tab.reload() }
    wait(5s)
    expect tab.value(field.label) == field.posted
    expect tab.attribute(field.label, "readonly") is not none
    expect tab.texts(css("div:has(> label > [readonly]) > small")) == [why, why]
    tab.click("Save")
    expect tab.texts(css("h1")) == ["Renamed"]
    expect saved_details(id) == Details { ..gas, title: "Renamed" }
  })
}

// ## A change that crosses with the first result or explanation

test "a first result that was sent before the unit changed is refused, and costs no try"
    with test_tabs {
  play(() => {
    id = posted()
    tab = joined("ann").open_tab("/problems/{id}")
    tab.type("Your result", "24.5")
    tab.set_network(:late_request(5s))
    tab.click("Find my thread")
    mend(id, it => { it = Field.unit.changed() })
    tab.set_network(:ok)
    wait(20s)
    expect tab.is_visible(
      "This problem's unit has just changed. Check your result, and send it again."
    )
    expect tab.value("Your result") == "24.5" and tab.is_visible("6 tries left")
    tab.type("Your result", "24500")
    tab.click("Find my thread")
    expect tab.texts(css("h1")) == ["2.45 × 10⁴ mL"]
  })
}

test "a first result and a change of digits at the same moment leave the student in the right thread" {
  play(() => {
    simulate(only: [], () => {
      (id, ann, ida) = (posted(), joined("ann"), instructor())
      coarser = Server.manage.update(id, Edit.of(gas, Details { ..gas, digits: 2 }))
      replies = tasks.map_index(2, i => {
        if i == 0 {
          ida.post_call(coarser)
        } else {
          ann.post_call(Server.results.enter(id, "2.051", ""))
        }
      })

      expect own_threads(ann, id)
        == [if replies[0].status() == 200 { "2.10 wrong 1" } else { "2.05 wrong 1" }]
    })
  })
}

test "a first explanation and a change of digits at the same moment leave its range rounded" {
  play(() => {
    simulate(only: [], () => {
      (id, ida) = (posted(), instructor())
      coarser = Server.manage.update(id, Edit.of(gas, Details { ..gas, digits: 2 }))
      pinning = Server.pins.save(id, none, new_explanation("2.051", "2.051", "Celsius"))
      replies = tasks.map_index(2, i => if i == 0 {
        ida.post_call(coarser)
      } else {
        ida.post_call(pinning)
      })

      expect first_pin(id).explanation.to == if replies[0].status() == 200 { "2.1" } else { "2.05" }
    })
  })
}
