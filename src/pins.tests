import test_tabs { becomes_true, css, wait }
import server/scenarios
import ./account { joined }
import ./course { assistant, enter, explain, first_pin, gas, instructor, posted, thread_tab }
import ./main { play }
import ./manage { Details }
import ./threads

with scenarios

test "an assistant pins an explanation, edits it and unpins it, as a student watches"
    with test_tabs {
  play(() => {
    (id, ann) = (posted(), joined("ann"))
    student = thread_tab(ann, id, enter(ann, id, "2.05"))
    expect not student.is_visible("Explain the slip")
    desk = thread_tab(assistant("tia"), id, "2.05")
    desk.click("Explain the slip")
    expect desk.value("From") == "2.05" and desk.value("To") == "2.05"
    desk.type("The slip, in a line", "Celsius")
    desk.type("Explanation", "Add 273.15 first.")
    desk.click("Pin it")
    expect becomes_true(
      5s,
      () => student.texts(css(".pin h2, .pin p")) == ["Celsius", "Add 273.15 first."],
    )
    expect student.has_text(css(".pin"), "Pinned by tia") and student.count(css(".pin button")) == 0

    desk.click("Edit explanation")
    desk.type("The slip, in a line", "Use kelvin")
    desk.click("Pin it")
    expect becomes_true(5s, () => student.is_visible("Use kelvin"))
    desk.click("Unpin")
    desk.click("Remove")
    expect becomes_true(5s, () => student.count(css(".pin")) == 0)
  })
}

test "of two assistants who explain one thread, the second doesn't overwrite the first unawares"
    with test_tabs {
  play(() => {
    (id, ann) = (posted(), joined("ann"))
    tab = thread_tab(assistant("tia"), id, enter(ann, id, "2.05"))
    tab.click("Explain the slip")
    tab.type("The slip, in a line", "Tia's")
    tab.type("Explanation", "Tia's words")
    explain(instructor(), id, "2.05", "Ida's")
    wait(2s)
    tab.click("Pin it")
    expect ann.send(Server.threads.show(id, "2.05")).summary.slip == "Ida's"
    expect tab.has_text(css("form.pin"), "overlaps that of “Ida's”")
      and tab.value("Explanation") == "Tia's words"
    expect explain(instructor(), id, "2.05", "Late") fails e and e.message.contains("“Ida's”")
  })
}

test "a student can't list, pin, edit or unpin, even in their own thread" {
  play(() => {
    (id, ann) = (posted(), joined("ann"))
    number = enter(ann, id, "2.05")
    expect explain(ann, id, number, "Mine") fails e and e.kind is :forbidden
    explain(instructor(), id, number, "Celsius")
    saved = first_pin(id)
    expect ann.send(Server.pins.list(id)) fails e and e.kind is :forbidden
    change = Edit.of(some(saved.explanation), some(PinForm { ..saved.explanation, to: "3" }))
    expect ann.send(Server.pins.save(id, saved.id, change)) fails e and e.kind is :forbidden
    expect ann.send(Server.pins.remove(id, Seen.of(saved))) fails e and e.kind is :forbidden
  })
}

test "the right answer has no slip, even one that was pinned before the answer was mended" {
  play(() => {
    (id, ann, ida) = (posted(), joined("ann"), instructor())
    expect explain(ida, id, enter(ann, id, "24.5"), "None") fails e
      and e.message.contains("right answer")
    explain(ida, id, enter(ann, id, "22.4"), "STP")
    _ = ida.send(Server.manage.update(id, Edit.of(gas, Details { ..gas, answer: "22.4" })))
    expect ann.send(Server.threads.show(id, "22.4")).pin is none
  })
}

test "an explanation that has changed isn't unpinned unread" {
  play(() => {
    (id, ann, ida) = (posted(), joined("ann"), instructor())
    explain(ida, id, enter(ann, id, "2.05"), "Celsius")
    var older = first_pin(id)
    if each(true, false) {
      older.explanation.slip = "An older one"
    } else {
      older.explanation.to = "2.06"
    }

    expect ida.send(Server.pins.remove(id, Seen.of(older))) fails e
      and e.code == "changed_elsewhere"
    expect ann.send(Server.threads.show(id, "2.05")).summary.slip == "Celsius"
  })
}
