// What people type is shown to others, so even the longest has to wrap.
import calls { Edit }
import test_tabs { css }
import server/scenarios
import ./account { joined }
import ./course { enter, instructor, posted }
import ./main { play }
import ./manage { Details }
import ./pin_shapes { PinForm }
import ./pins
import ./replies

test "no screen scrolls sideways, even if every text is one word of the greatest length"
    with scenarios, test_tabs {
  set_time_limit(5m)
  play(() => {
    (line, prose) = ("W".repeat(100), "W".repeat(4_000))
    id = posted(Details {
      assignment: line,
      title: line,
      statement: prose,
      answer: "24.{"4".repeat(57)}",
      unit: "W".repeat(24),
      digits: 10,
    })

    (ann, ida) = (joined("ann"), instructor())
    _ = enter(ann, id, "2.05e-100")

    // She has the right number too, so that she's shown the longest note.
    (noted, _) = (enter(ann, id, "-2.444444444e-999"), enter(ann, id, "24.44444444"))
    number = enter(ann, id, "2.05{"0".repeat(56)}", prose)
    for person in [copy ann, copy ida] {
      _ = person.send(Server.account.rename(Edit.of(person.send(Server.account.my_name()), line)))
      person.send(Server.replies.add(id, number, prose))
    }

    explanation = PinForm { from: "-1.234567891e-999", to: "2.05", slip: line, text: prose }
    _ = ida.send(Server.pins.save(id, none, Edit.of(none, some(explanation))))

    thread: Text = "/problems/{id}/threads/{number}"
    addresses: List<Text> = [
      "/",
      "/problems/{id}",
      thread,
      "{thread}?section=working",
      "/problems/{id}/threads/{noted}",
      "/account",
    ]
    for_staff: List<Text> = ["/wrong-answers", "/people", "/problems/{id}/edit"]
    var too_wide = List<Text>()
    for (name, person, own) in [("ann", ann, addresses), ("ida", ida, addresses + for_staff)] {
      tab = person.open_tab("/")
      for address in own {
        tab.visit(address)
        for width in [390, 1280] {
          tab.resize(width, 800)
          if tab.overflows_horizontally(css("html")) { too_wide.push("{name} {address} {width}") }
        }
      }
    }

    expect too_wide == []
  })
}
