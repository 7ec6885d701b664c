import calls { Edit, Seen }
import test_tabs { becomes_true, css, wait }
import server/scenarios { TestClient }
import ./account { joined }
import ./course { enter, explain, first_pin, instructor, mend, posted, thread_tab }
import ./main { play }
import ./pin_shapes { PinForm }
import ./pins
import ./replies { Words }
import ./rows { Title }
import ./threads

with scenarios

test "a student is told of new replies and a new explanation, until they've read them"
    with test_tabs {
  play(() => {
    (id, ann, bo) = (posted(), joined("ann"), joined("bo"))
    _ = (enter(ann, id, "2.05"), enter(bo, id, "2.05"), enter(ann, id, "7"))
    tab = ann.open_tab("/")
    expect not tab.is_visible("New in your threads")
    for author in [copy bo, copy ann, copy bo] {
      author.send(Server.replies.add(id, "2.05", "Hello"))
    }

    explain(instructor(), id, "2.05", "Celsius")
    expect becomes_true(
      5s,
      () => tab.texts(css(".news .badge.primary")) == ["New explanation", "2 new replies"],
    )

    wait(2s)
    tab.click(css(".news a", text: "2.05 L"))
    wait(2s)
    tab.click("Problems")
    expect not tab.is_visible("New in your threads")
    bo.send(Server.replies.add(id, "2.05", "Again"))
    expect becomes_true(5s, () => tab.texts(css(".news .badge.primary")) == ["1 new reply"])
    expect instructor().open_tab("/wrong-answers").texts(css(".unread")) == ["4 new"]
    expect not instructor().send(Server.threads.show(id, "2.05")).summary.has_unread_pin
  })
}

fn unread(reader: TestClient, id: Str) -> Int {
  reader.send(Server.threads.show(id, "2.05")).summary.unread
}

test "replies stay new while only the working is shown" with test_tabs {
  play(() => {
    (id, ann) = (posted(), joined("ann"))
    tab = thread_tab(ann, id, enter(ann, id, "2.05"))
    tab.click("Working (0)")
    instructor().send(Server.replies.add(id, "2.05", "Hello"))
    wait(5s)
    expect unread(ann, id) == 1
    tab.click("Discussion (1)")
    expect becomes_true(5s, () => unread(ann, id) == 0)
  })
}

test "a mark that's late or too far ahead hides nothing, and an outsider's is refused" {
  play(() => {
    (id, ann) = (posted(), joined("ann"))
    reply = Server.replies.add(id, enter(ann, id, "2.05"), "Hello")
    instructor().send(reply)
    for position in [99, -1] { ann.send(Server.news.mark_read(id, "2.05", position)) }
    instructor().send(reply)
    expect unread(ann, id) == 1
    expect joined("bo").send(Server.news.mark_read(id, "2.05", 1)) fails e and e.kind is :forbidden
  })
}

test "an explanation is new again once it's edited, but not if it's saved as it was" {
  play(() => {
    (id, ann, ida) = (posted(), joined("ann"), instructor())
    explain(ida, id, enter(ann, id, "2.05"), "Celsius")
    pin = ann.send(Server.threads.show(id, "2.05")).pin else panic("it was pinned")
    ann.send(Server.news.mark_read(id, "2.05", 0, pin.revision))
    slip: Title = each("Celsius", "Use kelvin")
    saved = first_pin(id)
    change = Edit.of(some(saved.explanation), some(PinForm { ..saved.explanation, slip }))
    _ = ida.send(Server.pins.save(id, saved.id, change))
    expect ann.send(Server.threads.show(id, "2.05")).summary.has_unread_pin == (slip != "Celsius")

    // A mark for the earlier wording doesn't hide the edit.
    ann.send(Server.news.mark_read(id, "2.05", 99, pin.revision))
    expect ann.send(Server.threads.show(id, "2.05")).summary.has_unread_pin == (slip != "Celsius")
  })
}

test "an explanation stays new while a margin hides it, though the replies are read"
    with test_tabs {
  play(() => {
    (id, ann) = (posted(), joined("ann"))
    explain(instructor(), id, enter(ann, id, "24.4"), "273")
    mend(id, it => { it.margin = 1 })
    instructor().send(Server.replies.add(id, "24.4", "Hello"))
    tab = thread_tab(ann, id, "24.4")
    wait(2s)
    tab.click("Problems")
    mend(id, it => { it.margin = 0 })
    expect becomes_true(
      5s,
      () => tab.texts(css(".news .badge.primary")) == ["Now wrong", "New explanation"],
    )
  })
}

test "a deleted reply isn't new, and doesn't hide the ones after it" {
  play(() => {
    (id, ann, ida) = (posted(), joined("ann"), instructor())
    reply = Server.replies.add(id, enter(ann, id, "2.05"), "Hello")
    for _ in 1..=3 { ida.send(reply) }
    ida.send(Server.replies.delete(id, "2.05", Seen.of(Words { position: 2, text: "Hello" })))
    expect unread(ann, id) == 2
  })
}
