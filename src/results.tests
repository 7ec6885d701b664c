import calls { Edit, Seen }
import tasks
import test_tabs { css, wait }
import server/scenarios { kill, start }
import ./account { joined }
import ./course { enter, gas, instructor, own_threads, posted }
import ./main { play }
import ./manage { Details, EditableProblem }
import ./people { invited }

with scenarios

test "results that round to the same value share a thread, and others don't" {
  play(() => {
    (id, ann, bo) = (posted(), joined("ann"), joined("bo"))
    for result in ["24.55", "24.45", "-24.5"] { _ = enter(ann, id, result) }
    for result in ["2.4549 x 10^1", "24.449"] { _ = enter(bo, id, result) }
    _ = enter(bo, posted(), "24.6")
    expect own_threads(ann, id) == ["24.6 wrong 1", "24.5 right 2", "−24.5 wrong 1"]
    expect own_threads(bo, id) == ["24.5 right 2", "24.4 wrong 1"]
  })
}

test "four students who enter a new number at once all land in one thread" {
  play(() => {
    simulate(only: [], () => {
      (id, results) = (posted(), ["2.05", "2.0515", "205e-2", "2.045"])
      students = ["ann", "bo", "cy", "di"].map(name => joined(name))
      _ = tasks.map_index(4, i => enter(students[i], id, results[i]))
      for student in students { expect own_threads(student, id) == ["2.05 wrong 4"] }
    })
  })
}

test "a student who sends several guesses at once still gets only their tries" {
  play(() => {
    simulate(only: [], () => {
      (id, ann) = (posted(Details { ..gas, tries: 2 }), joined("ann"))
      replies = tasks.map_index(5, i => ann.post_call(Server.results.enter(id, "{i}", "")))
      expect replies.count(reply => reply.status() == 200) == 2 and own_threads(ann, id).size == 2
    })
  })
}

test "entering the same number again costs no try" {
  play(() => {
    (id, ann) = (posted(Details { ..gas, tries: 1 }), joined("ann"))
    expect ann.send(Server.results.enter(id, "2.05", "")).is_new
    expect not ann.send(Server.results.enter(id, "2.051", "")).is_new
    expect enter(ann, id, "24.5") fails e and e.message.contains("You've used all your tries")
    expect own_threads(ann, id) == ["2.05 wrong 1"]
  })
}

test "a student who can't enter a result gets one refusal, whoever else got their guess" {
  play(() => {
    is_closed = each(true, false)
    id = posted(Details { ..gas, tries: if is_closed { 6 } else { 1 } })
    ann = joined("ann")
    _ = (enter(ann, id, "2.05"), enter(joined("bo"), id, "22.4"))
    if each(true, false) { _ = enter(joined("cy"), id, "24.5") }
    instructor().send(Server.manage.set_closed(id, is_closed))

    why = if is_closed {
      "This problem is closed, so it takes no new results."
    } else {
      "You've used all your tries on this problem. Your threads are still open."
    }

    // The right number, one that Bo got, and one that nobody got.
    for guess in ["24.5", "22.4", "7"] {
      expect enter(ann, id, guess) fails e and e.kind is :invalid and e.message == why
    }

    expect not ann.send(Server.results.enter(id, "2.051", "")).is_new
    expect own_threads(ann, id) == ["2.05 wrong 1"]
  })
}

test "a result is saved once, even if the server crashes or its disk fails" {
  play(() => {
    (id, ann) = (posted(), joined("ann"))
    _ = simulate(() => ann.post_call(Server.results.enter(id, "2.05", "")))
    _ = enter(ann, id, "2.05")
    kill()
    start([])
    expect own_threads(ann, id) == ["2.05 wrong 1"]
  })
}

test "staff don't enter results" {
  play(() => {
    (staff, _) = invited("tia", each(:assistant, :instructor))
    expect enter(staff, posted(), "1") fails e and e.message.contains("Only students enter results")
  })
}

test "once there are results, the answer can be mended and the tries lowered, but the problem stays" {
  play(() => {
    (id, ann, ida) = (posted(), joined("ann"), instructor())
    for result in ["22.4", "24.5"] { _ = enter(ann, id, result) }
    expect ida.send(Server.manage.delete(Seen.of(EditableProblem { id, details: gas }))) fails e
      and e.message.contains("can't be deleted")
    _ = ida.send(Server.manage.update(id, Edit.of(gas, Details {
      ..gas,
      answer: "22.41",
      tries: 1,
    })))

    expect own_threads(ann, id) == ["22.4 right 1", "24.5 wrong 1"]
  })
}

test "a form that has gone out of date says why its result was refused" with test_tabs {
  play(() => {
    (id, ann) = (posted(), joined("ann"))
    tab = ann.open_tab("/problems/{id}")
    tab.type("Your result", "2,5")
    tab.click("Find my thread")
    expect tab.is_visible("Enter just a number, such as 0.0250, 2.5e-2 or 2.5 x 10^-2.")

    tab.type("Your result", "2.5")
    tab.set_network(:late_request(2s))
    tab.click("Find my thread")
    instructor().send(Server.manage.set_closed(id, true))
    wait(10s)
    expect tab.has_text(css("main"), "This problem is closed") and own_threads(ann, id).is_empty()
  })
}
