// One explanation covers a range of numbers.
import calls { Edit, Seen }
import tasks
import test_tabs { BrowserTab, becomes_true, css, wait }
import server/scenarios { TestClient }
import ../share/notation { NumberText }
import ./account { joined }
import ./course {
  assistant, enter, explain_range, instructor, mend, new_explanation, posted, read_thread,
  thread_tab,
}
import ./main { play }
import ./pin_shapes { PinForm }
import ./pins
import ./problems
import ./threads

with scenarios

fn slip_in(person: TestClient, problem_id: Str, number: Str) -> Text? {
  person.send(Server.threads.show(problem_id, number)).pin?.slip
}

// The cells of the problem screen's explanations, without their buttons.
fn explanation_cells(tab: BrowserTab) -> List<Text> {
  tab.texts(css(".explanations td:not(:last-child)"))
}

fn add_by_form(tab: BrowserTab, from: Str, to: Str, slip: Str) {
  tab.click("Add an explanation")
  for (field, text) in [("From", from), ("To", to), ("The slip, in a line", slip)] {
    tab.type(field, text)
  }

  tab.type(css("form.pin textarea"), "Look at that step again.")
  tab.click("Pin it")
}

test "an explanation that's written before any result shows in each thread that starts in its range"
    with test_tabs {
  play(() => {
    (id, tia) = (posted(), assistant("tia"))
    (ann, bo, cy, di) = (joined("ann"), joined("bo"), joined("cy"), joined("di"))
    (office, worklist) = (tia.open_tab("/problems/{id}"), tia.open_tab("/wrong-answers"))
    expect office.is_visible("No slip has been explained yet.")
    add_by_form(office, "2.04", "206 x 10^-2", "Celsius")
    expect explanation_cells(office) == ["2.04 to 2.06 L", "Celsius", "0"]
    expect office.is_visible("Nobody has entered a result yet.")

    far = thread_tab(ann, id, enter(ann, id, "20.5"))
    expect far.count(css(".pointers li, .pin")) == 0
    expect becomes_true(5s, () => worklist.texts(css(".crowds .quantity")) == ["20.5 L"])

    ends: List<(TestClient, NumberText, Text, Text)> = [
      (copy bo, "2.035", "2.06", "206000000000"),
      (cy, "2.064", "2.04", "204000000000"),
    ]
    for (student, result, other_end, its_significand) in ends {
      tab = thread_tab(student, id, enter(student, id, result))
      expect tab.texts(css(".pin h2")) == ["Celsius"]
        and tab.is_visible("You're the first to get this number.")
      expect not tab.received_text().contains(other_end)
        and not tab.received_text().contains(its_significand)
    }

    expect slip_in(di, id, enter(di, id, "2.065")) is none
    expect slip_in(bo, id, enter(bo, id, "2.05")) == "Celsius"
    expect becomes_true(5s, () => explanation_cells(office) == ["2.04 to 2.06 L", "Celsius", "2"])
    expect becomes_true(5s, () => worklist.texts(css(".stats dd")) == ["5", "2", "3 of 5"])
    expect worklist.texts(css("tr:has(.unexplained) .quantity")) == ["20.5 L", "2.07 L"]
    expect tia.open_tab("/").is_visible("2 wrong answers to explain")
    expect not bo.open_tab("/problems/{id}").is_visible("Explanations")
  })
}

test "a range that's backwards or overlaps another is refused, and the rest are listed in order"
    with test_tabs {
  play(() => {
    (id, tia) = (posted(), assistant("tia"))
    explain_range(tia, id, "2.04", "2.06", "Celsius")
    overlapping: List<(NumberText, NumberText)> = [
      ("2.06", "2.10"), ("2.064", "2.10"), ("1", "3"), ("2", "2.035"), ("2.05", "2.05"),
    ]
    for (from, to) in overlapping {
      expect explain_range(tia, id, from, to, "Other") fails e and e.message.contains("“Celsius”")
    }

    tab = tia.open_tab("/problems/{id}")
    add_by_form(tab, "2.30", "2.20", "Backwards")
    expect tab.is_visible("“From” can't be above “To”.")
    tab.click("Cancel")
    add_by_form(tab, "9.98", "10.1", "Carried")
    add_by_form(tab, "2.07", "2.10", "Next")
    add_by_form(tab, "-24.6", "-24.4", "Sign")
    explain_range(tia, posted(), "1", "3", "Another problem's")
    expect tab.texts(css(".explanations .quantity"))
      == ["−24.6 to −24.4 L", "2.04 to 2.06 L", "2.07 to 2.10 L", "9.98 to 10.1 L"]
  })
}

test "a range that overlaps several is refused in the name of the lowest" {
  play(() => {
    (id, ida) = (posted(), instructor())
    explain_range(ida, id, "2.07", "2.10", "Rounded early")
    explain_range(ida, id, "2.04", "2.06", "Celsius")
    expect explain_range(ida, id, "2.00", "2.20", "Other") fails e
      and e.message == "This range overlaps that of “Celsius”. A number has one explanation."
  })
}

test "of two overlapping ranges that are saved at once, exactly one is kept" {
  play(() => {
    simulate(only: [], () => {
      (id, staff) = (posted(), [assistant("tia"), assistant("uma")])
      changes = [new_explanation("3.00", "3.10", "Tia's"), new_explanation("3.05", "3.20", "Uma's")]
      replies = tasks.map_index(2, i => staff[i].post_call(Server.pins.save(id, none, changes[i])))
      expect replies.map(reply => reply.status()).sorted() == [200, 400]
      expect instructor().send(Server.pins.list(id)).map(it => it.editable.explanation.slip)
        == [if replies[0].status() == 200 { "Tia's" } else { "Uma's" }]
    })
  })
}

test "a range may span right numbers, but shows in no right thread" {
  play(() => {
    (id, ida, ann, bo) = (posted(), instructor(), joined("ann"), joined("bo"))
    mend(id, it => { it.margin = 1 })
    _ = (enter(ann, id, "24.2"), enter(bo, id, "24.4"), enter(ann, id, "24.8"))
    expect explain_range(ida, id, "24.3", "24.7", "273") fails e
      and e.message.contains("right answer")
    explain_range(ida, id, "24.0", "25.0", "273")
    numbers = ["24.2", "24.4", "24.8"]
    expect numbers.map(number => slip_in(ida, id, number) else "") == ["273", "", "273"]
    expect slip_in(bo, id, "24.4") is none and ida.send(Server.pins.list(id))[0].reach == 1
    mend(id, it => { it.margin = 0 })
    expect numbers.map(number => slip_in(ida, id, number) else "") == ["273", "273", "273"]
    expect slip_in(bo, id, "24.4") == "273" and ida.send(Server.pins.list(id))[0].reach == 2
  })
}

test "a range whose ends have become right stays listed, and can be moved but not just reworded"
    with test_tabs {
  play(() => {
    (id, ida) = (posted(), instructor())
    _ = enter(joined("ann"), id, "24.4")
    explain_range(ida, id, "24.3", "24.4", "273")
    tab = ida.open_tab("/problems/{id}")
    expect explanation_cells(tab) == ["24.3 to 24.4 L", "273", "1"]
    mend(id, it => { it.margin = 1 })
    expect becomes_true(5s, () => explanation_cells(tab) == ["24.3 to 24.4 L", "273", "0"])

    tab.click("Edit “273”")
    tab.type("The slip, in a line", "Rounded early")
    tab.click("Pin it")
    expect tab.is_visible(
      "Every number in this range is a right answer, so there's no slip to explain."
    )
    wait(2s)
    tab.type("The slip, in a line", "273")
    tab.type("From", "24.0")
    tab.click("Pin it")
    expect explanation_cells(tab) == ["24.0 to 24.4 L", "273", "0"]
  })
}

test "ranges reach the ends of what can be typed, and go through zero" {
  play(() => {
    (id, ida, ann) = (posted(), instructor(), joined("ann"))
    explain_range(ida, id, "-1e999", "-1e-998", "Negative")
    explain_range(ida, id, "-1e-999", "1e-999", "Nothing")
    explain_range(ida, id, "1e999", "1e999", "Huge")
    results: List<NumberText> = ["-1e999", "-2e-999", "0", "1.01e-999", "9.99e998", "9.999e998"]
    var slips = List<Text>()
    for result in results { slips.push(slip_in(ann, id, enter(ann, id, result)) else "") }
    expect slips == ["Negative", "", "Nothing", "", "", "Huge"]
  })
}

fn new_in(student: TestClient, problem_id: Str) -> List<Text> {
  own = student.send(Server.problems.show(problem_id)).own_threads
  own.filter(it => it.has_unread_pin).map(it => notation.write(it.number, 3))
}

test "an edit from one thread acts on all, and is new in each until it's read there"
    with test_tabs {
  play(() => {
    (id, bo, tia, uma) = (posted(), joined("bo"), assistant("tia"), assistant("uma"))
    explain_range(tia, id, "2.04", "2.06", "Celsius")
    _ = (enter(bo, id, "2.04"), enter(bo, id, "2.05"))
    expect new_in(bo, id) == ["2.04", "2.05"]
    for number in ["2.04", "2.05"] { read_thread(bo, id, number) }
    expect new_in(bo, id) == []

    // Uma's editor is open all along, in the thread that the explanation leaves or elsewhere.
    (address, button) = each(
      ("/problems/{id}/threads/2.04", "Edit explanation"),
      ("/problems/{id}/threads/2.05", "Edit explanation"),
      ("/problems/{id}", "Edit “Celsius”"),
    )
    second = uma.open_tab(address)
    second.click(button)
    second.type(css("form.pin textarea"), "Uma's words")

    tab = thread_tab(tia, id, "2.05")
    expect tab.has_text(css(".pin"), "Covers 2.04 to 2.06 L")
    tab.click("Edit explanation")
    expect tab.has_text(css("form.pin"), "Editing or removing it acts on all of them.")
    tab.type("The slip, in a line", "Use kelvin")
    tab.click("Pin it")
    expect new_in(bo, id) == ["2.04", "2.05"] and slip_in(bo, id, "2.04") == "Use kelvin"
    read_thread(bo, id, "2.04")
    expect new_in(bo, id) == ["2.05"]

    read_thread(bo, id, "2.05")
    tab.click("Edit explanation")
    tab.type("From", "2.05")
    tab.click("Pin it")
    expect new_in(bo, id) == ["2.05"] and slip_in(bo, id, "2.04") is none
    office = tia.open_tab("/problems/{id}")
    expect office.texts(css(".crowds td:last-child")) == ["Not explained yet", "Use kelvin"]

    wait(2s)
    second.click("Pin it")
    expect second.has_text(css("form.pin"), "while you were editing")
    expect bo.send(Server.threads.show(id, "2.05")).pin?.text == "Look at that step again."
    second.click("Pin it")
    expect bo.send(Server.threads.show(id, "2.05")).pin?.text == "Uma's words"
    office.reload()
    expect explanation_cells(office) == ["2.05 to 2.06 L", "Use kelvin", "1"]

    office.click("Unpin “Use kelvin”")
    office.click("Remove")
    expect slip_in(bo, id, "2.05") is none and office.is_visible("No slip has been explained yet.")
  })
}

test "saving an explanation as it was changes nothing, but a new To makes it new and the editor's"
    with test_tabs {
  play(() => {
    (id, ann, tia, uma) = (posted(), joined("ann"), assistant("tia"), assistant("uma"))
    explain_range(tia, id, "2.05", "2.05", "Celsius")
    read_thread(ann, id, enter(ann, id, "2.05"))
    saved = course.first_pin(id)
    was = saved.explanation
    _ = uma.send(Server.pins.save(id, saved.id, Edit.of(some(was), some(was))))
    expect ann.send(Server.threads.show(id, "2.05")).pin?.author == "tia" and new_in(ann, id) == []

    wider = Edit.of(some(was), some(PinForm { ..was, to: "2.06" }))
    _ = uma.send(Server.pins.save(id, saved.id, wider))
    expect ann.send(Server.threads.show(id, "2.05")).pin?.author == "uma"
    expect new_in(ann, id) == ["2.05"]
  })
}

test "an editor that missed a change or a removal saves nothing" {
  play(() => {
    (id, ida) = (posted(), instructor())
    explain_range(ida, id, "2.04", "2.06", "Celsius")
    saved = course.first_pin(id)
    was = saved.explanation
    if each(true, false) {
      narrower = Edit.of(some(was), some(PinForm { ..was, from: "2.05" }))
      _ = ida.send(Server.pins.save(id, saved.id, narrower))
    } else {
      ida.send(Server.pins.remove(id, Seen.of(saved)))
    }

    listed_before = ida.send(Server.pins.list(id))
    late = Edit.of(some(was), some(PinForm { ..was, text: "Late" }))
    expect ida.send(Server.pins.save(id, saved.id, late)) fails e and e.code == "changed_elsewhere"
    expect ida.send(Server.pins.list(id)) == listed_before
  })
}

test "an editor says so if its explanation is removed, and can then pin it again" with test_tabs {
  play(() => {
    (id, ida) = (posted(), instructor())
    explain_range(ida, id, "2.04", "2.06", "Celsius")
    tab = assistant("tia").open_tab("/problems/{id}")
    tab.click("Edit “Celsius”")
    tab.type("The slip, in a line", "Use kelvin")
    ida.send(Server.pins.remove(id, Seen.of(course.first_pin(id))))
    wait(2s)
    tab.click("Pin it")
    expect ida.send(Server.pins.list(id)).is_empty()
    expect tab.has_text(css("form.pin"), "while you were editing")
    tab.click("Keep mine")
    tab.click("Pin it")
    expect explanation_cells(tab) == ["2.04 to 2.06 L", "Use kelvin", "0"]
  })
}
