// A wrong thread has a note if it's only off by its sign or a power of ten.
import test_tabs { BrowserTab, becomes_true, css }
import server/scenarios { TestClient }
import ../share/notation { NumberText }
import ../share/note { Note }
import ./account { joined }
import ./course { assistant, enter, explain, gas, instructor, mend, posted, thread_tab }
import ./main { play }
import ./manage { Details }
import ./problems
import ./threads

with scenarios

// Posts a problem, has a student enter each result, and returns the problem's id.
fn posted_with(details: Details, results: [NumberText]) -> Text {
  (id, ann) = (posted(Details { ..details, tries: 9 }), joined("ann"))
  for result in results { _ = enter(ann, id, result) }
  id
}

// Each listed thread's number, followed by its note if it has one.
fn noted(tab: BrowserTab) -> List<Text> { tab.texts(css(".noted > *")) }

fn heading(tab: BrowserTab) -> List<Text> { tab.texts(css(".thread-header :is(h1, .note)")) }

test "a note reads the same in its thread, on the problem's screen and among the wrong answers"
    with test_tabs {
  play(() => {
    threads: List<(NumberText, List<Text>)> = [
      ("-0.0245", ["−0.0245 L", "Wrong sign, and 1,000 times too small"]),
      ("-24.5", ["−24.5 L", "Wrong sign"]),
      ("0", ["0 L"]),
      ("2.44", ["2.44 L"]),
      ("2.45", ["2.45 L", "10 times too small"]),
      ("24,500", ["2.45 × 10⁴ L", "1,000 times too large"]),
      ("2.45e5", ["2.45 × 10⁵ L", "10,000 times too large"]),
      ("2.45e6", ["2.45 × 10⁶ L", "10⁵ times too large"]),
      ("2.45e24", ["2.45 × 10²⁴ L", "10²³ times too large"]),
    ]
    (id, tia) = (posted_with(gas, threads.map(it => it.0)), assistant("tia"))
    wrong = threads.flat_map(it => it.1)
    (problem, worklist) = (tia.open_tab("/problems/{id}"), tia.open_tab("/wrong-answers"))
    expect noted(problem) == wrong and noted(worklist) == wrong
    for (number, shown) in threads { expect heading(thread_tab(tia, id, number)) == shown }

    _ = enter(joined("bo"), id, "24.5")
    expect heading(thread_tab(tia, id, "24.5")) == ["24.5 L"]
    expect becomes_true(5s, () => problem.is_visible("24.5 L"))
    expect noted(problem).filter(it => it != "24.5 L") == wrong and noted(worklist) == wrong
    for (number, shown) in threads { expect heading(thread_tab(tia, id, number)) == shown }
  })
}

test "the margin counts, and the notes follow it at once" with test_tabs {
  play(() => {
    id = posted_with(Details { ..gas, margin: 1 }, ["2.42", "2.43", "24.4", "247", "248"])
    tia = assistant("tia")
    (tab, thread) = (tia.open_tab("/problems/{id}"), thread_tab(tia, id, "247"))
    expect noted(tab) == [
      "2.42 L", "2.43 L", "10 times too small", "24.4 L", "247 L", "10 times too large", "248 L",
    ]
    expect heading(thread) == ["247 L", "10 times too large"]

    mend(id, it => { it.margin = 0 })
    expect becomes_true(5s, () => noted(tab) == ["2.42 L", "2.43 L", "24.4 L", "247 L", "248 L"])
    expect becomes_true(5s, () => heading(thread) == ["247 L"])
  })
}

test "a note is right where the margin reaches across a power of ten" with test_tabs {
  play(() => {
    details = Details { ..gas, answer: "100", unit: "", margin: 2 }
    _ = posted_with(details, ["9.80", "10.2", "980", "1,020", "9.79", "1,030"])
    expect noted(assistant("tia").open_tab("/wrong-answers")) == [
      "10.2", "10 times too small", "1.02 × 10³", "10 times too large", "1.03 × 10³",
      "9.79", "9.80", "10 times too small", "980", "10 times too large",
    ]
  })
}

test "large and small ignore the sign" with test_tabs {
  play(() => {
    _ = posted_with(Details { ..gas, answer: "-44.1" }, ["44.1", "-44,100"])
    expect noted(assistant("tia").open_tab("/wrong-answers"))
      == ["−4.41 × 10⁴ L", "1,000 times too large", "44.1 L", "Wrong sign"]
  })
}

test "nothing has a note if the answer is 0" with test_tabs {
  play(() => {
    id = posted_with(Details { ..gas, answer: "0", margin: 10 }, ["1", "-1", "0"])
    expect noted(assistant("tia").open_tab("/problems/{id}")) == ["−1.00 L", "0 L", "1.00 L"]
  })
}

test "the notes follow a mended answer at once, and stay when the problem is closed"
    with test_tabs {
  play(() => {
    (id, tia) = (posted_with(gas, ["2.45", "24.5"]), assistant("tia"))
    (tab, thread) = (tia.open_tab("/problems/{id}"), thread_tab(tia, id, "24.5"))
    expect noted(tab) == ["2.45 L", "10 times too small", "24.5 L"]

    mend(id, it => { it.answer = "2.45" })
    expect becomes_true(5s, () => noted(tab) == ["2.45 L", "24.5 L", "10 times too large"])
    expect becomes_true(5s, () => heading(thread) == ["24.5 L", "10 times too large"])

    instructor().send(Server.manage.set_closed(id, true))
    expect becomes_true(5s, () => tab.is_visible("Closed"))
    expect noted(tab) == ["2.45 L", "24.5 L", "10 times too large"]
    expect heading(thread_tab(tia, id, "24.5")) == ["24.5 L", "10 times too large"]
  })
}

test "a note isn't an explanation, and changes no order or count" with test_tabs {
  play(() => {
    (id, tia) = (posted_with(gas, ["24,500", "2.05"]), assistant("tia"))
    _ = enter(joined("bo"), id, "2.05")
    (tab, home) = (tia.open_tab("/wrong-answers"), tia.open_tab("/"))
    rows = css(".crowds tbody :is(.quantity, .note, .badge, .slip, .unread)")
    expect tab.texts(rows) == [
      "2.05 L",
      "Not explained yet",
      "2.45 × 10⁴ L",
      "1,000 times too large",
      "Not explained yet",
    ]
    expect tab.texts(css(".stats dd")) == ["2", "2", "0 of 3"]
    expect home.is_visible("2 wrong answers to explain")

    explain(tia, id, "24,500", "Milliliters")
    expect becomes_true(5s, () => {
      tab.texts(rows)
        == ["2.05 L", "Not explained yet", "2.45 × 10⁴ L", "1,000 times too large", "Milliliters"]
    })

    expect tab.texts(css(".stats dd")) == ["2", "1", "1 of 3"]
    expect becomes_true(5s, () => home.is_visible("1 wrong answer to explain"))
    thread = thread_tab(tia, id, "24,500")
    expect thread.is_visible("1,000 times too large") and thread.is_visible("Milliliters")

    tab.type(css("input[type=search]"), "too large")
    expect becomes_true(5s, () => noted(tab) == ["2.45 × 10⁴ L", "1,000 times too large"])
  })
}

// ## What a student is told

test "a student's screens show a note once they've found its right number, and it's never new"
    with test_tabs {
  play(() => {
    (id, ann) = (posted(), joined("ann"))
    _ = (enter(ann, id, "2.45"), enter(joined("bo"), id, "245"))
    (thread, problem, home) =
      (thread_tab(ann, id, "2.45"), ann.open_tab("/problems/{id}"), ann.open_tab("/"))
    expect thread.count(css(".note")) + problem.count(css(".note")) + home.count(css(".note")) == 0

    _ = enter(ann, id, "24.5")
    expect becomes_true(5s, () => heading(thread) == ["2.45 L", "10 times too small"])
    expect becomes_true(5s, () => noted(problem) == ["2.45 L", "10 times too small", "24.5 L"])
    expect becomes_true(
      5s,
      () => home.texts(css(".chip-link.warning .note")) == ["10 times too small"],
    )
    expect not home.is_visible("New in your threads")
    expect thread.texts(css(".pointers :is(.quantity, li small, .note)"))
      == ["245 L", "× 100 · 1 student"]

    thread.close()
    explain(instructor(), id, "2.45", "Deciliters")
    expect becomes_true(5s, () => noted(home) == ["2.45 L", "10 times too small"])
  })
}

fn sent_note(person: TestClient, problem_id: Str, number: Str) -> Note? {
  person.send(Server.threads.show(problem_id, number)).summary.note
}

test "a student is sent a note only once they've entered the right number that it leads to" {
  play(() => {
    (id, ann, tia) = (posted(Details { ..gas, margin: 1 }), joined("ann"), assistant("tia"))
    too_small = Note { is_wrong_sign: false, places: -1 }
    _ = enter(ann, id, "2.44")
    expect sent_note(tia, id, "2.44") == too_small and sent_note(ann, id, "2.44") is none

    // Another right number won't do, nor a classmate's result, nor one for another problem.
    _ = (enter(ann, id, "24.5"), enter(joined("bo"), id, "24.4"), enter(ann, posted(), "24.4"))
    instructor().send(Server.manage.set_closed(id, true))
    expect sent_note(ann, id, "2.44") is none
    expect ann.send(Server.problems.show(id)).own_threads.all(it => it.note is none)

    instructor().send(Server.manage.set_closed(id, false))
    _ = enter(ann, id, "24.4")
    expect sent_note(ann, id, "2.44") == too_small and sent_note(ann, id, "24.4") is none
  })
}
