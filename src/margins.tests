// A margin makes several threads right.
import test_tabs { BrowserTab, becomes_true, css }
import server/scenarios { TestClient }
import ../share/margin { Margin }
import ../share/notation { NumberText }
import ./account { joined }
import ./course { enter, gas, instructor, mend, posted, thread_tab }
import ./main { play }
import ./manage { Details, warning }
import ./threads
import ./problems

with scenarios

// Has a student enter each result, and returns those that they're told are right.
fn called_right(
  student: TestClient,
  answer: NumberText,
  allowed: Margin,
  results: [NumberText],
) -> List<Text> {
  id = posted(Details { ..gas, answer, margin: allowed })
  var right = List<Text>()
  for result in results {
    thread = student.send(Server.threads.show(id, enter(student, id, result)))
    if thread.summary.is_correct { right.push(result) }
  }

  right
}

test "a result is right if it's within the margin, and the ends are included" {
  play(() => {
    ann = joined("ann")
    expect called_right(ann, "24.466", 2, ["24.0", "24.1", "24.9", "24.96"]) == ["24.1", "24.9"]
    expect called_right(ann, "-50", 2, ["-48.9", "-49.0", "-51.0", "-51.1", "50.0"])
      == ["-49.0", "-51.0"]
    expect called_right(ann, "100", 1, ["98.9", "99.0", "101", "102"]) == ["99.0", "101"]
    expect called_right(ann, "0", 10, ["0", "1e-30"]) == ["0"]
  })
}

test "staff see each right thread as right, and who has got it right" with test_tabs {
  play(() => {
    (id, ann, bo) = (posted(), joined("ann"), joined("bo"))
    for result in ["2.44", "24.4", "24.7"] { _ = enter(bo, id, result) }
    _ = enter(ann, id, "2.44")
    mend(id, it => { it.margin = 1 })
    instructor().send(Server.manage.set_closed(id, true))
    tab = instructor().open_tab("/problems/{id}")
    expect tab.texts(css(".crowds tbody :is(.quantity, .badge)"))
      == ["2.44 L", "Not explained yet", "24.4 L", "Right answer", "24.7 L", "Right answer"]

    thread = thread_tab(instructor(), id, "2.44")
    thread.click("Working (0)")
    expect thread.texts(css(".working-card b, .working-card .badge")) == ["bo", "Solved", "ann"]
    expect not thread_tab(instructor(), id, "24.7").is_visible("Explain the slip")
  })
}

test "the form shows the lowest and highest right numbers, and everyone sees the margin"
    with test_tabs {
  play(() => {
    tab = instructor().open_tab("/new-problem")
    expect tab.value("Margin") == "0.00"
    id = posted()
    student = joined("ann").open_tab("/problems/{id}")
    expect student.texts(css(".facts .badge")) == ["3 significant digits", "6 tries each"]

    tab.visit("/problems/{id}/edit")
    tab.type("Margin", "2")
    expect tab.is_visible("A result is right if it rounds to a number from 24.1 L to 24.9 L.")
    typed = each("0.25", "1.5", "10")
    tab.type("Margin", typed)
    tab.click("Save")
    expect tab.is_visible("{typed}% margin")
    expect becomes_true(5s, () => {
      student.texts(css(".facts .badge"))
        == ["3 significant digits", "{typed}% margin", "6 tries each"]
    })
  })
}

test "a margin outside 0 to 10, or with three decimals, is refused" with test_tabs {
  play(() => {
    id = posted()
    tab = instructor().open_tab("/problems/{id}/edit")
    (typed, why) = each(
      ("-1", "Choose a margin from 0 to 10."),
      ("10.01", "Choose a margin from 0 to 10."),
      ("0.125", "Enter a plain number such as 1.50, with at most 2 decimal places."),
    )
    tab.type("Margin", typed)
    tab.click("Save")
    expect tab.texts(css(".field-error")) == [why]
    expect instructor().send(Server.problems.show(id)).problem.margin == 0
  })
}

// What Ann's thread, the staff's wrong answers and their first screen say.
fn screen_figures(thread: BrowserTab, worklist: BrowserTab, home: BrowserTab) -> List<Text> {
  [
    thread.texts(css(".pointers .quantity")).join(", "),
    thread.texts(css(".company p")).join(", "),
    worklist.texts(css("tbody td:is(:nth-child(1), :nth-child(3), :nth-child(4))")).join(", "),
    home.texts(css(".chips .badge")).join(", "),
  ]
}

test "everything follows a new margin at once, and goes back with it" with test_tabs {
  play(() => {
    (id, ida, ann, bo, cy) = (posted(), instructor(), joined("ann"), joined("bo"), joined("cy"))
    for result in ["2.44", "24.4", "24.5"] { _ = enter(bo, id, result) }
    for result in ["2.44", "24.4"] { _ = enter(cy, id, result) }
    _ = enter(joined("di"), id, "244")
    thread = thread_tab(ann, id, enter(ann, id, "2.44"))
    (worklist, home) = (ida.open_tab("/wrong-answers"), ida.open_tab("/"))
    at_first: List<Text> = [
      "24.4 L, 244 L",
      "You and 2 classmates got this number. 1 has also found the right answer.",
      "2.44 L, 3, 2, 24.4 L, 2, 1, 244 L, 1, 1",
      "1 got it right, 3 wrong answers to explain",
    ]
    expect screen_figures(thread, worklist, home) == at_first

    form = ida.open_tab("/problems/{id}/edit")
    form.type("Margin", "1")
    expect form.is_visible(warning)
    form.click("Save")
    expect becomes_true(
      5s,
      () => screen_figures(thread, worklist, home) == [
        "244 L",
        "You and 2 classmates got this number. 2 have also found the right answer.",
        "2.44 L 10 times too small, 3, 1, 244 L 10 times too large, 1, 1",
        "2 got it right, 2 wrong answers to explain",
      ],
    )

    own = thread_tab(cy, id, "24.4")
    expect own.is_visible("Right answer") and not own.screen().contains("24.5")
    expect not own.received_text().contains("245000000000")
    expect cy.send(Server.threads.show(id, "24.5")) fails e and e.kind is :forbidden

    mend(id, it => { it.margin = 0 })
    expect becomes_true(5s, () => screen_figures(thread, worklist, home) == at_first)
  })
}
