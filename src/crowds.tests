import test_tabs { BrowserTab, becomes_true, css }
import server/scenarios
import ./account { joined }
import ./course { assistant, enter, explain, gas, instructor, posted }
import ./main { play }
import ./manage { Details }
import ./replies
import ./problems

with scenarios

// Returns the first problem's id. The right answer is the most crowded of all, and 2.05 ties with
// 22.4, but its students have moved on.
fn busy_class() -> Text {
  volume = posted()
  acid = posted(Details { ..gas, title: "Acid", answer: "3.0", unit: "", digits: 2 })
  (ann, bo, cy, di) = (joined("ann"), joined("bo"), joined("cy"), joined("di"))
  for student in [copy ann, copy bo] {
    _ = (enter(student, volume, "2.05"), enter(student, volume, "24.5"))
  }

  for student in [copy bo, copy cy] { _ = enter(student, volume, "22.4") }
  for student in [copy ann, copy bo, copy cy] { _ = enter(student, acid, "11") }
  for student in [copy ann, bo, cy, copy di] { _ = enter(student, acid, "3") }
  _ = (enter(di, volume, "1"), enter(di, volume, "1.001"))
  ann.send(Server.replies.add(volume, "2.05", "Hello"))
  explain(instructor(), volume, "2.05", "Celsius")
  volume
}

fn column(tab: BrowserTab, position: Int) -> List<Text> {
  tab.texts(css(".crowds tbody tr > :nth-child({position})"))
}

test "an assistant sees the most crowded wrong answers first" with test_tabs {
  play(() => {
    volume = busy_class()
    tab = assistant("tia").open_tab("/")
    tab.click("Wrong answers")
    expect column(tab, 1) == ["11", "22.4 L", "2.05 L", "1.00 L"]
    expect column(tab, 3) == ["3", "2", "2", "1"] and column(tab, 4) == ["0", "1", "0", "1"]
    expect tab.texts(css(".reply-count")) == ["0", "0", "1", "0"]
    expect column(tab, 6)
      == ["Not explained yet", "Not explained yet", "Celsius", "Not explained yet"]
    expect tab.texts(css(".stats dd")) == ["4", "3", "2 of 8"]
    expect tab.attribute(css("tbody tr:nth-child(4) .crowd-bar"), "style")?.contains("33%") == true
    expect tab.attribute(css("tbody tr:nth-child(2) .row-link"), "href")
      == "/problems/{volume}/threads/2.24e1"

    for name in ["ed", "flo", "gus"] { _ = enter(joined(name), volume, "1") }
    expect becomes_true(5s, () => column(tab, 1) == ["1.00 L", "11", "22.4 L", "2.05 L"])
  })
}

test "staff see all of one problem's threads, and can open any" with test_tabs {
  play(() => {
    tab = instructor().open_tab("/problems/{busy_class()}")
    expect column(tab, 1) == ["22.4 L", "2.05 L", "24.5 L", "1.00 L"]
    expect column(tab, 5)[2] == "Right answer"
    tab.click("22.4 L")
    expect tab.is_visible("2 students got this number. 1 has also found the right answer.")
  })
}

test "the first screen tells staff how each problem is going" with test_tabs {
  play(() => {
    _ = busy_class()
    expect instructor().open_tab("/").texts(css(".chips .badge")) == [
      "2 got it right",
      "2 wrong answers to explain",
      "4 got it right",
      "1 wrong answer to explain",
    ]
  })
}

test "a problem that doesn't exist has no threads" {
  play(() => {
    expect instructor().send(Server.crowds.of_problem("20")).is_empty()
  })
}

test "a student is shown no crowds" with test_tabs {
  play(() => {
    (id, ann) = (posted(), joined("ann"))
    expect instructor().open_tab("/wrong-answers").is_visible("No open problem has a wrong answer.")
    expect ann.open_tab("/wrong-answers").is_visible("Only the course's staff can see that.")
    expect ann.send(Server.crowds.of_problem(id)) fails e and e.kind is :forbidden
    expect ann.send(Server.problems.list()).assignments[0].problems[0].progress is none
  })
}
