import tasks
import test_tabs { becomes_true, css, wait }
import server/scenarios { TestClient, kill, start }
import ./account { joined }
import ./course { assistant, enter, instructor, posted, thread_tab }
import ./main { play }
import ./people { invited }

with scenarios

// Posts a problem, and returns its id and two students who both got 2.05.
fn classmates() -> (Text, TestClient, TestClient) {
  (id, ann, bo) = (posted(), joined("ann"), joined("bo"))
  _ = (enter(ann, id, "2.05"), enter(bo, id, "2.051"))
  (id, ann, bo)
}

fn texts(reader: TestClient, id: Str, number: Str) -> List<Text> {
  reader.send(Server.replies.list(id, number)).map(reply => Text(reply.words.text))
}

test "classmates and staff talk in a thread, and see each other's replies arrive" with test_tabs {
  play(() => {
    (id, ann, bo) = classmates()
    (anns, bos) = (thread_tab(ann, id, "2.05"), thread_tab(bo, id, "2.05"))
    anns.type("Your reply", "Did you use 25 for T?")
    anns.click("Reply")
    invited("tia", each(:assistant, :instructor)).0.send(Server.replies.add(id, "2.05", "Warm!"))
    expect becomes_true(5s, () => bos.texts(css(".words")) == ["Did you use 25 for T?", "Warm!"])
    expect bos.texts(css(".reply b, .reply .badge")) == ["ann", "tia", "Staff"]
    expect bos.count(css(".reply button")) == 0 and anns.value("Your reply") == ""

    wait(2s)
    anns.click("Edit your reply")
    anns.type("Edited reply", "Kelvin?")
    anns.click("Save reply")
    expect becomes_true(5s, () => bos.is_visible("Kelvin?"))
      and bos.has_text(css(".replies"), "edited")
    anns.click("Delete ann's reply")
    anns.click("Delete")
    expect texts(bo, id, "2.05") == ["Warm!"]
  })
}

test "a reply stays in its own thread, where an outsider can't read or write" {
  play(() => {
    ((id, ann, _), cy) = (classmates(), joined("cy"))
    ann.send(Server.replies.add(id, "2.05", "Hello"))
    expect texts(cy, id, enter(cy, id, "20.5")).is_empty()
    expect texts(cy, id, "2.05") fails e and e.kind is :forbidden
    expect cy.send(Server.replies.add(id, "2.05", "Psst")) fails e and e.kind is :forbidden
  })
}

test "only its author rewords a reply, and only they or staff delete it" {
  play(() => {
    ((id, ann, bo), tia) = (classmates(), assistant("tia"))
    ann.send(Server.replies.add(id, "2.05", "Hello"))
    rewording = Server.replies.update(id, "2.05", 1, Edit.of("Hello", "Bye"))
    deleting = Server.replies.delete(id, "2.05", Seen.of(Words { position: 1, text: "Hello" }))
    for other in [copy bo, copy tia] {
      expect other.send(rewording) fails e and e.message == "Only its author can edit a reply."
    }

    expect bo.send(deleting) fails e and e.kind is :forbidden
    tia.send(deleting)
    expect ann.send(rewording) fails e and e.message == "That reply has been deleted."
  })
}

test "a reply is marked as edited only if its words changed" {
  play(() => {
    ((id, ann, _), words) = (classmates(), each("Hello", "Bye"))
    ann.send(Server.replies.add(id, "2.05", "Hello"))
    _ = ann.send(Server.replies.update(id, "2.05", 1, Edit.of("Hello", words)))
    expect ann.send(Server.replies.list(id, "2.05"))[0].is_edited == (words != "Hello")
  })
}

test "a reply stays marked as staff's until its author rewords it as a student" {
  play(() => {
    ((id, ann, _), (tia, tia_id)) = (classmates(), invited("tia", :assistant))
    for _ in 1..=3 { tia.send(Server.replies.add(id, "2.05", "Hello")) }
    _ = tia.send(Server.replies.update(id, "2.05", 1, Edit.of("Hello", "Use kelvin")))
    instructor().send(Server.people.set_role(tia_id, :student))
    _ = enter(tia, id, "2.05")
    _ = tia.send(Server.replies.update(id, "2.05", 2, Edit.of("Hello", "This one is canceled")))
    _ = tia.send(Server.replies.update(id, "2.05", 3, Edit.of("Hello", "Hello")))
    listed = ann.send(Server.replies.list(id, "2.05"))
    expect listed.map(reply => reply.is_from_staff) == [true, false, true]
  })
}

test "a reply that has changed isn't deleted unread" {
  play(() => {
    (id, ann, _) = classmates()
    ann.send(Server.replies.add(id, "2.05", "Rude"))
    _ = ann.send(Server.replies.update(id, "2.05", 1, Edit.of("Rude", "Kind")))
    seen = Seen.of(Words { position: 1, text: "Rude" })
    expect instructor().send(Server.replies.delete(id, "2.05", seen)) fails e
      and e.code == "changed_elsewhere"
  })
}

test "replies that are sent at once are all kept" {
  play(() => {
    simulate(only: [], () => {
      (id, ann, bo) = classmates()
      people = [copy ann, bo, instructor()]
      _ = tasks.map_index(3, i => people[i].post_call(Server.replies.add(id, "2.05", "{i}")))
      expect texts(ann, id, "2.05").sorted() == ["0", "1", "2"]
    })
  })
}

test "a student has 100 replies for each problem, and staff have no limit" with test_tabs {
  play(() => {
    ((id, ann, bo), tia, other) = (classmates(), assistant("tia"), posted())
    _ = (enter(ann, id, "7"), enter(ann, other, "7"))
    for i in 0..100 {
      ann.send(Server.replies.add(id, if i < 99 { "2.05" } else { "7" }, "Hello"))
    }

    tab = thread_tab(ann, id, "7")
    tab.type("Your reply", "One more")
    tab.click("Reply")
    expect tab.is_visible("You have 100 replies on this problem. Delete one to write another.")
    expect tab.value("Your reply") == "One more"

    // Nothing else is held up.
    _ = ann.send(Server.replies.update(id, "2.05", 1, Edit.of("Hello", "Bye")))
    ann.send(Server.replies.add(other, "7", "Hello"))
    bo.send(Server.replies.add(id, "2.05", "Hello"))
    for _ in 0..101 { tia.send(Server.replies.add(id, "2.05", "Hello")) }

    ann.send(Server.replies.delete(id, "2.05", Seen.of(Words { position: 1, text: "Bye" })))
    wait(2s)
    tab.click("Reply")
    expect texts(ann, id, "7") == ["Hello", "One more"]
  })
}

// Has three more students put 250 of the longest replies in the thread for 2.05, or as many as fit.
fn fill(id: Str) {
  writers = ["cy", "di", "ed"].map(name => joined(name))
  for writer in writers { _ = enter(writer, id, "2.05") }
  for i in 0..250 {
    _ = writers[i % 3].post_call(Server.replies.add(id, "2.05", longest))
  }
}

const longest: Prose = "x".repeat(4_000)
const full = "This thread is full."

test "a full thread refuses a student, who keeps what they typed, until a reply is deleted"
    with test_tabs {
  set_time_limit(120s)
  play(() => {
    ((id, ann, _), ida) = (classmates(), instructor())
    fill(id)
    tab = thread_tab(ann, id, "2.05")
    tab.type("Your reply", "Why?")
    tab.click("Reply")
    expect tab.is_visible(full) and tab.value("Your reply") == "Why?"

    // Nothing else is held up, and staff's replies take no room.
    ann.send(Server.replies.add(id, enter(ann, id, "7"), "Hello"))
    ida.send(Server.replies.add(id, "2.05", longest))

    ida.send(Server.replies.delete(id, "2.05", Seen.of(Words { position: 1, text: longest })))
    wait(2s)
    tab.click("Reply")
    expect texts(ann, id, "2.05").last() == "Why?"
  })
}

test "editing can't get round a thread's limit, even for someone who wrote as staff"
    with test_tabs {
  set_time_limit(120s)
  play(() => {
    ((id, ann, _), (tia, tia_id)) = (classmates(), invited("tia", :assistant))
    for _ in 1..=8 { ann.send(Server.replies.add(id, "2.05", "Hm")) }
    tia.send(Server.replies.add(id, "2.05", "Hm"))
    fill(id)
    instructor().send(Server.people.set_role(tia_id, :student))
    _ = enter(tia, id, "2.05")
    expect tia.send(Server.replies.update(id, "2.05", 9, Edit.of("Hm", longest))) fails e
      and e.message == full

    tab = thread_tab(ann, id, "2.05")
    tab.click(css(".reply:first-child [aria-label='Edit your reply']"))
    tab.type("Edited reply", "y".repeat(501))
    tab.click("Save reply")
    expect tab.is_visible(full) and tab.value("Edited reply") == "y".repeat(501)
    wait(2s)
    tab.type("Edited reply", "y".repeat(500))
    tab.click("Save reply")
    expect texts(ann, id, "2.05")[0] == "y".repeat(500)
  })
}

test "a reply is posted once, whatever the network does" with test_tabs {
  play(() => {
    (id, ann, _) = classmates()
    tab = thread_tab(ann, id, "2.05")
    tab.type("Your reply", "Hello")
    tab.set_network(each(:lost_request(1), :lost_reply(1), :repeat(5s)))
    tab.click("Reply")
    wait(45s)
    expect texts(ann, id, "2.05") == ["Hello"] and tab.value("Your reply") == ""
  })
}

test "an assistant who is demoted loses the threads that are open on their screen" with test_tabs {
  play(() => {
    ((id, ann, _), (tia, tia_id)) = (classmates(), invited("tia", :assistant))
    ann.send(Server.replies.add(id, "2.05", "Hello"))
    tab = thread_tab(tia, id, "2.05")
    expect tab.is_visible("Hello")
    instructor().send(Server.people.set_role(tia_id, :student))
    expect becomes_true(
      40s,
      () => tab.is_visible("This thread is only for people who entered its number."),
    )
  })
}

test "a thread that's open during a restart keeps what was typed, and carries on" with test_tabs {
  play(() => {
    (id, ann, bo) = classmates()
    tab = thread_tab(ann, id, "2.05")
    bo.send(Server.replies.add(id, "2.05", "Before"))
    tab.type("Your reply", "During")
    kill()
    start([])
    wait(40s)
    tab.click("Reply")
    bo.send(Server.replies.add(id, "2.05", "After"))
    expect becomes_true(40s, () => tab.texts(css(".words")) == ["Before", "During", "After"])
  })
}

test "no clicking around in a thread breaks the page" with test_tabs {
  set_time_limit(120s)
  play(() => {
    (id, ann, bo) = classmates()
    bo.send(Server.replies.add(id, "2.05", "Hello"))
    _ = enter(bo, id, "205", "My steps")
    thread_tab(if each(true, false) { ann } else { instructor() }, id, "2.05").run_random_steps(60)
  })
}

test "a classmate's long name doesn't push a thread off the screen" with test_tabs {
  play(() => {
    (id, ann, bo) = classmates()
    _ = bo.send(Server.account.rename(Edit.of("bo", "W".repeat(100))))
    bo.send(Server.replies.add(id, "2.05", "Hello"))
    tab = thread_tab(ann, id, "2.05")
    tab.resize(390, 800)
    expect not tab.overflows_horizontally(css("main"))
  })
}

test "a reply that's half written lasts through a look at the working" with test_tabs {
  play(() => {
    (id, ann, _) = classmates()
    tab = thread_tab(ann, id, "2.05")
    tab.type("Your reply", "In your second line")
    tab.click("Working (0)")
    expect not tab.is_visible("Your reply")
    tab.click("Discussion (0)")
    expect tab.value("Your reply") == "In your second line"
  })
}
