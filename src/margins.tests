// A margin makes several threads right.
import test_tabs { css }
import server/scenarios { TestClient }
import ../share/margin { Margin }
import ../share/notation { NumberText }
import ./account { joined }
import ./course { enter, gas, instructor, posted, set_margin, thread_tab }
import ./main { play }
import ./manage { Details }
import ./threads

with scenarios

// Has a student enter each result, and returns those that they're told are right.
fn called_right(
  student: TestClient,
  answer: NumberText,
  allowed: Margin,
  results: [NumberText],
) -> List<Text> {
  id = posted(Details { ..gas, answer, margin: allowed })
  var right = List<Text>()
  for result in results {
    thread = student.send(Server.threads.show(id, enter(student, id, result)))
    if thread.summary.is_correct { right.push(result) }
  }

  right
}

test "a result is right if it's within the margin, and the ends are included" {
  play(() => {
    ann = joined("ann")
    expect called_right(ann, "24.466", 2, ["24.0", "24.1", "24.9", "24.96"]) == ["24.1", "24.9"]
    expect called_right(ann, "-50", 2, ["-48.9", "-49.0", "-51.0", "-51.1", "50.0"])
      == ["-49.0", "-51.0"]
    expect called_right(ann, "100", 1, ["98.9", "99.0", "101", "102"]) == ["99.0", "101"]
    expect called_right(ann, "0", 10, ["0", "1e-30"]) == ["0"]
  })
}

test "staff see each right thread as right, and who has got it right" with test_tabs {
  play(() => {
    (id, ann, bo) = (posted(), joined("ann"), joined("bo"))
    for result in ["2.44", "24.4", "24.7"] { _ = enter(bo, id, result) }
    _ = enter(ann, id, "2.44")
    set_margin(id, 1)
    instructor().send(Server.manage.set_closed(id, true))
    tab = instructor().open_tab("/problems/{id}")
    expect tab.texts(css(".crowds tbody :is(.quantity, .badge)"))
      == ["2.44 L", "Not explained yet", "24.4 L", "Right answer", "24.7 L", "Right answer"]

    thread = thread_tab(instructor(), id, "2.44")
    thread.click("Working (0)")
    expect thread.texts(css(".working-card b, .working-card .badge")) == ["bo", "Solved", "ann"]
    expect not thread_tab(instructor(), id, "24.7").is_visible("Explain the slip")
  })
}
