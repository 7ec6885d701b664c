// A student whose verdict has changed is told.
import tasks
import test_tabs { BrowserTab, becomes_true, css, wait }
import server/scenarios { TestClient, kill, start }
import ../share/notation { NumberText }
import ./account { joined }
import ./course { enter, instructor, mend, posted, read_thread, thread_tab }
import ./main { play }
import ./manage
import ./people { invited }
import ./news
import ./replies
import ./threads

with scenarios

// What's under "New in your threads", as in "24.5 L, Now wrong".
fn news_on(home: BrowserTab) -> Text {
  home.texts(css(".news .quantity, .news .badge.primary")).join(", ")
}

test "a changed verdict is new to each student until they open its thread" with test_tabs {
  play(() => {
    (id, ann, bo, cy) = (posted(), joined("ann"), joined("bo"), joined("cy"))
    _ = (enter(ann, id, "24.5"), enter(bo, id, "22.4"), enter(cy, id, "2.05"))
    homes = [ann.open_tab("/"), bo.open_tab("/"), cy.open_tab("/")]
    instructor().send(Server.manage.set_closed(id, true))
    mend(id, it => { it.answer = "22.414" })
    told: List<Text> = ["24.5 L, Now wrong", "22.4 L, Now right", ""]
    expect becomes_true(5s, () => homes.map(news_on) == told)

    kill()
    start([])
    for home in homes { home.reload() }
    expect homes.map(news_on) == told

    homes[0].click(css(".news a"))
    homes[0].click("Problems")
    expect homes.map(news_on) == ["", "22.4 L, Now right", ""]
    mend(id, it => { it.answer = "24.466" })
    expect becomes_true(5s, () => homes.map(news_on) == ["24.5 L, Now right", "", ""])
  })
}

test "a margin marks those who were in the thread, and opening it clears only one's own mark"
    with test_tabs {
  play(() => {
    (id, ann, bo, cy) = (posted(), joined("ann"), joined("bo"), joined("cy"))
    _ = (enter(ann, id, "24.4"), enter(bo, id, "24.4"))
    mend(id, it => { it.answer = "24.47" })
    expect news_on(ann.open_tab("/")) == ""
    mend(id, it => { it.margin = 1 })
    expect news_on(ann.open_tab("/")) == "24.4 L, Now right"
    read_thread(ann, id, "24.4")
    _ = enter(cy, id, "24.4")
    expect [ann, bo, cy].map(it => news_on(it.open_tab("/"))) == ["", "24.4 L, Now right", ""]
  })
}

test "a mark outlasts closing and reopening, and a look at the problem's screen" with test_tabs {
  play(() => {
    (id, ann) = (posted(), joined("ann"))
    _ = (enter(ann, id, "24.5"), enter(ann, id, "2.05"))
    mend(id, it => { it.answer = "22.414" })
    for is_closed in [true, false] { instructor().send(Server.manage.set_closed(id, is_closed)) }
    tab = ann.open_tab("/problems/{id}")
    expect tab.texts(css(".thread-row :is(.quantity, .badge.primary)"))
      == ["24.5 L", "Now wrong", "2.05 L"]
    wait(2s)
    tab.click("Problems")
    expect news_on(tab) == "24.5 L, Now wrong"
  })
}

test "opening just the working clears the mark, and leaves the replies new" with test_tabs {
  play(() => {
    (id, ann) = (posted(), joined("ann"))
    instructor().send(Server.replies.add(id, enter(ann, id, "24.5"), "Hello"))
    mend(id, it => { it.answer = "22.414" })
    tab = ann.open_tab("/")
    expect news_on(tab) == "24.5 L, Now wrong, 1 new reply"
    tab.visit("/problems/{id}/threads/24.5?section=working")
    tab.click("Problems")
    expect news_on(tab) == "24.5 L, 1 new reply"
  })
}

test "a thread that was left open doesn't clear the mark, until it's opened again" with test_tabs {
  play(() => {
    (id, ann) = (posted(), joined("ann"))
    tab = thread_tab(ann, id, enter(ann, id, "24.5"))
    mend(id, it => { it.answer = "22.414" })
    wait(5s)
    tab.click("Problems")
    expect news_on(tab) == "24.5 L, Now wrong"
    tab.back()
    wait(2s)
    tab.click("Problems")
    expect news_on(tab) == ""
  })
}

test "going Back to a thread clears a mark that it has got since" with test_tabs {
  play(() => {
    (id, ann) = (posted(), joined("ann"))
    tab = thread_tab(ann, id, enter(ann, id, "24.5"))
    tab.click("Problems")
    mend(id, it => { it.answer = "22.414" })
    expect becomes_true(5s, () => news_on(tab) == "24.5 L, Now wrong")
    tab.back()
    wait(2s)
    expect tab.is_visible("Wrong answer")
    tab.click("Problems")
    expect news_on(tab) == ""
  })
}

test "a thread that was left open doesn't bring back a mark that another tab cleared"
    with test_tabs {
  play(() => {
    (id, ann) = (posted(), joined("ann"))
    tab = thread_tab(ann, id, enter(ann, id, "24.5"))
    mend(id, it => { it.answer = "22.414" })
    read_thread(ann, id, "24.5")
    wait(5s)
    tab.click("Problems")
    expect news_on(tab) == ""
  })
}

test "a changed verdict isn't new to staff, even one who entered the number as a student"
    with test_tabs {
  play(() => {
    (id, (tia, tia_id)) = (posted(), invited("tia", :student))
    _ = enter(tia, id, "24.5")
    instructor().send(Server.people.set_role(tia_id, :assistant))
    mend(id, it => { it.answer = "22.414" })
    expect news_on(tia.open_tab("/")) == ""
  })
}

test "a verdict that changes just as a student opens its thread is still new to them" {
  play(() => {
    simulate(only: [], () => {
      (id, ann) = (posted(), joined("ann"))
      number = enter(ann, id, "24.5")
      mend(id, it => { it.answer = "22.414" })
      _ = tasks.map_index(2, i => if i == 0 {
        mend(id, it => { it.answer = "24.466" })
      } else {
        ann.send(Server.news.mark_verdict_seen(id, number, false))
      })

      summary = ann.send(Server.threads.show(id, number)).summary
      expect summary.is_correct and summary.has_new_verdict
    })
  })
}

// ## Against a model

type Student = ann | bo

// They're within 1% of each other.
table Guess | text: NumberText {
  low       | "24.4"
  high      | "24.5"
}

type Step =
  | enter(Student, Guess)
  | open(Student, Guess)
  | mend
  | switch_margin
  | switch_closed
  | restart

type Steps = List<Step> where it.size <= 12

// A student's result, and the verdict that they were last shown.
data Told { student: Student, guess: Guess, is_right: Bool }

test "a thread is marked exactly while its verdict isn't the one that its student last saw" (
  steps: Steps,
) with test_tabs {
  set_time_limit(2m)
  play(() => {
    (id, clients) = (posted(), [joined("ann"), joined("bo")])
    homes = clients.map(client => client.open_tab("/"))
    var answer = Guess.high, has_margin = false, is_closed = false, told = List<Told>()
    first: List<Step> = [:enter(:ann, :high), :enter(:bo, :low)]
    for step in first + steps {
      match step {
        :enter(student, guess) => {
          if not is_closed and not told.any(it => it.student == student and it.guess == guess) {
            _ = enter(clients[Int(student)], id, guess.text)
            told.push(Told { student, guess, is_right: has_margin or guess == answer })
          }
        }
        :open(student, guess) => {
          read_thread(clients[Int(student)], id, guess.text)
          for edit own in told {
            if own.student == student and own.guess == guess {
              own.is_right = has_margin or guess == answer
            }
          }
        }
        :mend => {
          answer = if answer is :low { :high } else { :low }
          mend(id, it => { it.answer = answer.text })
        }
        :switch_margin => {
          has_margin = not has_margin
          mend(id, it => {
            it.margin = if has_margin { 1 } else { 0 }
          })
        }
        :switch_closed => {
          is_closed = not is_closed
          instructor().send(Server.manage.set_closed(id, is_closed))
        }
        :restart => {
          kill()
          start([])
        }
      }

      for student in Student.all {
        changed = told.filter(it => {
          it.student == student and it.is_right != (has_margin or it.guess == answer)
        })

        homes[Int(student)].reload()
        expect news_on(homes[Int(student)])
          == changed
            .map(it => "{it.guess.text} L, Now {if it.is_right { "wrong" } else { "right" }}")
            .join(", ")
      }
    }
  })
}
