import test_tabs { becomes_true, css, wait }
import server/scenarios { TestClient, anonymous }
import ../share/notation
import ./account { joined }
import ./course { enter, gas, instructor, posted, thread_tab }
import ./main { play }
import ./manage { Details }
import ./replies

with scenarios

test "a student lands with the classmates who got the same number, and sees their working"
    with test_tabs {
  play(() => {
    (id, bo) = (posted(), joined("bo"))
    for result in ["2.0515", "24.5"] { _ = enter(bo, id, result, "Bo's way to {result}") }
    _ = enter(joined("cy"), id, "2.06", "Cy's way")
    tab = joined("ann").open_tab("/")
    tab.click("Oxygen volume")
    tab.type("Your result", "205 x 10^-2")
    expect tab.is_visible("You'll join the thread for 2.05 L.")
    tab.type("Your working (optional)", "Ann's way")
    tab.click("Find my thread")

    expect tab.address() == "/problems/{id}/threads/2.05e0"
    expect tab.texts(css("h1")) == ["2.05 L"] and tab.is_visible("Wrong answer")
    expect tab.is_visible("You and 1 classmate got this number. 1 has also found the right answer.")
    tab.click("Working (2)")
    expect tab.texts(css(".working-card b")) == ["You", "bo"]
    expect tab.texts(css(".typed")) == ["Entered 205 x 10^-2", "Entered 2.0515"]
    expect tab.texts(css(".paper")) == ["Ann's way", "Bo's way to 2.0515"]
    expect not tab.is_visible("Solved") and not tab.is_visible("Remove bo's working")

    _ = enter(joined("di"), id, "2.05")
    expect becomes_true(5s, () => tab.texts(css(".working-card b")) == ["You", "bo", "di"])
  })
}

test "a result is entered once, whatever the network does, even on the last try" with test_tabs {
  play(() => {
    tab = joined("ann").open_tab("/problems/{posted(Details { ..gas, tries: 1 })}")
    tab.type("Your result", "24.47")
    tab.set_network(each(:lost_request(1), :lost_reply(1), :repeat(5s)))
    tab.click("Find my thread")
    wait(45s)
    expect tab.is_visible("You're the first to get this number.")
    expect tab.is_visible("Right answer") and not tab.has_text(css("body"), "already had")
  })
}

test "a student reads only the threads for their own numbers" {
  play(() => {
    (id, ann, bo) = (posted(), joined("ann"), joined("bo"))
    _ = (enter(ann, id, "2.05"), enter(bo, id, "24.5"), enter(ann, posted(), "24.5"))
    expect ann.send(Server.threads.show(id, "2.0501")).summary.headcount == 1
    expect ann.send(Server.threads.show(id, each("24.5", "20.5"))) fails e
      and e.message == "This thread is only for people who entered its number."
    expect ann.send(Server.threads.show(id, "many")) fails e and e.kind is :not_found
    expect anonymous().send(Server.threads.show(id, "2.05")) fails e and e.kind is :signed_out
  })
}

test "a problem lists a student's own results, and has no form once their tries are used"
    with test_tabs {
  play(() => {
    (id, ann) = (posted(Details { ..gas, tries: 2 }), joined("ann"))
    _ = (enter(joined("bo"), id, "2.05"), enter(joined("cy"), id, "7"), enter(ann, id, "2.05"))
    ann.send(Server.replies.add(id, "2.05", "Hello"))
    tab = ann.open_tab("/problems/{id}")
    expect tab.is_visible("1 try left")
    _ = enter(ann, id, "2450")
    expect becomes_true(5s, () => not tab.is_visible("Find my thread"))
    expect tab.texts(css(".thread-row a, .thread-row small"))
      == ["2.05 L", "2 students · 1 reply", "2.45 × 10³ L", "1 student · 0 replies"]
    tab.click("Problems")
    expect tab.texts(css(".chip-link")) == ["2.05 L", "2.45 × 10³ L"]
  })
}

// ## Pointers

fn pointed_to(person: TestClient, problem_id: Str, number: Str) -> List<Text> {
  pointers = person.send(Server.threads.show(problem_id, number)).pointers
  pointers.map(pointer => notation.write_short(pointer.number))
}

test "a thread points to those a power of ten away, but not to the right answer's" with test_tabs {
  play(() => {
    (id, ann, bo, cy) = (posted(), joined("ann"), joined("bo"), joined("cy"))
    for result in ["24.5", "2450", "0.2451", "-245", "246", "2.45e-8"] { _ = enter(bo, id, result) }
    _ = (enter(cy, id, "2451"), enter(cy, posted(), "245"), enter(ann, id, "0.245"))
    tab = thread_tab(ann, id, enter(ann, id, "2.45"))
    expect tab.texts(css(".pointers .quantity")) == ["2.45 × 10⁻⁸ L", "0.245 L", "2.45 × 10³ L"]
    expect tab.texts(css(".pointers li small"))
      == ["÷ 10⁸ · 1 student", "÷ 10 · 2 students", "× 1,000 · 2 students"]
    expect tab.texts(css(".pointers a.quantity")) == ["0.245 L"]
    expect tab.attribute(css(".pointers a.quantity"), "href") == "/problems/{id}/threads/2.45e-1"

    // Being pointed to a thread doesn't open it, but entering its number does.
    expect ann.send(Server.threads.show(id, "2450")) fails e and e.kind is :forbidden
    tab.click("Enter 2.45 × 10³ L")
    tab.click("Find my thread")
    expect tab.is_visible(
      "You and 2 classmates got this number. 1 has also found the right answer."
    )
  })
}

test "no pointer leads to the right answer, even for staff, a solver, or after it's mended" {
  play(() => {
    (id, ann, ida) = (posted(), joined("ann"), instructor())
    for result in ["2.45", "24.5", "245", "0"] { _ = enter(ann, id, result) }
    expect pointed_to(ann, id, "2.45") == ["2.45e2"] and pointed_to(ida, id, "2.45") == ["2.45e2"]
    expect pointed_to(ann, id, "24.5") == ["2.45e0", "2.45e2"]
      and pointed_to(ann, id, "0").is_empty()
    _ = ida.send(Server.manage.update(id, Edit.of(gas, Details { ..gas, answer: "244.7" })))
    expect pointed_to(ann, id, "2.45") == ["2.45e1"]
  })
}

test "each screen marks the right results, and offers another try only where it's of use"
    with test_tabs {
  play(() => {
    (id, ann) = (posted(Details { ..gas, tries: 3 }), joined("ann"))
    _ = (enter(joined("bo"), id, "245"), enter(ann, id, "2.45"), enter(ann, id, "24.5"))
    tab = ann.open_tab("/")
    expect tab.texts(css(".chip-link.success")) == ["24.5 L"]
    expect tab.texts(css(".chip-link.warning")) == ["2.45 L 10 times too small"]
    tab.click("Oxygen volume")
    expect tab.is_visible("1 try left")
    expect tab.texts(css(".thread-row .badge")) == ["Wrong answer", "Right answer"]
    tab.click("24.5 L")
    expect tab.is_visible("Enter 245 L") and not tab.is_visible("Try again")

    last = thread_tab(ann, id, enter(ann, id, "0.245"))
    expect last.texts(css(".pointers .quantity")) == ["2.45 L", "245 L"]
    expect not last.is_visible("Enter 245 L") and not last.is_visible("Try again")
  })
}
