// Closing joining, and reopening it.
import tasks
import test_tabs { becomes_true, open_tab, wait }
import server/scenarios { anonymous, checkpoint, kill, start }
import ./account { join_by_form, joined, mailed_code, post_join, signed_in }
import ./course { assistant, enter, instructor, posted }
import ./main { play }
import ./people { invitation, listed_names }
import ./reset

with scenarios

const needs_invitation = "You need an invitation to join."

fn close_joining() { instructor().send(Server.people.set_joining(false)) }
fn is_open() -> Bool { anonymous().send(Server.account.is_joining_open()) }

fn is_turned_away(name: Str, code: Text? = none) -> Bool {
  reply = post_join(name, code)
  reply.status() == 403 and reply.contains(needs_invitation)
}

fn code_for(name: Str) -> Text {
  since = checkpoint()
  _ = post_join(name, none)
  mailed_code(name, since)
}

test "once joining is closed, every address is refused and mailed nothing, even after a restart"
    with test_tabs {
  play(() => {
    _ = joined("ann")
    close_joining()
    if each(false, true) {
      kill()
      start([])
    }

    (tab, since) = (open_tab("/"), checkpoint())
    expect tab.is_visible(needs_invitation) and not tab.is_visible("Create an account")
    expect is_turned_away("ann+1") and is_turned_away("ann") and is_turned_away("ann", "a-guess")
    wait(1m)
    expect since.outgoing_calls("MAIL ann@example.com").is_empty()
    expect since.outgoing_calls("MAIL ann+1@example.com").is_empty()

    expect signed_in("ann").send(Server.account.my_name()) == "ann"
    anonymous().send(Server.reset.send_link("ann@example.com"))
    anonymous().send(Server.reset.set_password(mailed_code("ann", since), "another-password"))
    anonymous().send(Server.account.sign_in("ann@example.com", "another-password"))
  })
}

test "a code from before joining closed is refused, but an invitation works" {
  play(() => {
    (tia, code) = (assistant("tia"), code_for("bo"))
    close_joining()
    expect is_turned_away("bo", code)
    expect listed_names(tia) == ["Instructor", "tia"]

    anonymous().send(Server.reset.set_password(invitation(tia, "bo").code, "a-password"))
    expect enter(signed_in("bo"), posted(), "2.45") == "2.45e0"
  })
}

test "a code that was refused works if joining is reopened within its hour" with test_tabs {
  play(() => {
    code = code_for("bo")
    close_joining()
    expect is_turned_away("bo", code)
    wait(50m)
    instructor().send(Server.people.set_joining(true))
    expect post_join("bo", code).status() == 200
    expect signed_in("bo").send(Server.account.my_name()) == "bo"
  })
}

test "a code that's still waiting for the relay is only mailed if joining is still open"
    with test_tabs {
  play(() => {
    (is_closing, since) = (each(false, true), checkpoint())
    scenarios.set_peer_behavior("smtp", scenarios.Behavior { response: :down })
    _ = post_join("bo", none)
    if is_closing { close_joining() }
    scenarios.set_peer_behavior("smtp", scenarios.Behavior { response: :ok })
    wait(10m)
    expect since.outgoing_calls("MAIL bo@example.com").is_empty() == is_closing
  })
}

test "only an instructor's request closes or reopens joining" {
  play(() => {
    (tia, ann, ida) = (assistant("tia"), joined("ann"), instructor())
    for wanted in [false, true] {
      request = Server.people.set_joining(wanted)
      expect tia.post_call(request).status() == 403 and ann.post_call(request).status() == 403
      expect anonymous().post_call(request).status() == 401
      expect is_open() != wanted
      ida.send(request)
      expect is_open() == wanted
    }

    expect joined("cy").send(Server.account.my_name()) == "cy"
  })
}

test "all staff see whether joining is open, and only an instructor has the button" with test_tabs {
  play(() => {
    desk = assistant("tia").open_tab("/people")
    office = instructor().open_tab("/people")
    expect desk.is_visible("Joining is open.") and not desk.is_visible("Close joining")

    office.click("Close joining")
    expect office.is_visible("Joining is closed.") and is_turned_away("cy")
    expect becomes_true(1s, () => desk.is_visible("Joining is closed."))
    expect not desk.is_visible("Reopen joining")

    wait(2s)
    office.click("Reopen joining")
    expect office.is_visible("Joining is open.")
    visitor = open_tab("/", browser: "cy")
    join_by_form(visitor, "cy")
    expect visitor.is_visible("Sign out")
  })
}

test "someone who joins just as it closes is either on the list by then, or never" {
  play(() => {
    simulate(only: [], () => {
      (ida, code) = (instructor(), code_for("bo"))
      is_in = tasks.map_index(2, i => {
        if i == 0 { return not is_turned_away("bo", code) }
        ida.send(Server.people.set_joining(false))
        listed_names(ida).has("bo")
      })

      expect is_in[0] == is_in[1] and is_in[0] == listed_names(ida).has("bo")
    })
  })
}

test "a new ADMIN_EMAIL still adds an instructor while joining is closed" {
  play(() => {
    close_joining()
    kill()
    start(["ADMIN_EMAIL=ida@example.com"])
    expect signed_in("ida").send(Server.account.is_instructor()) and not is_open()
  })
}

test "a visitor who is halfway through joining is told why they can't finish" with test_tabs {
  play(() => {
    (tab, since) = (open_tab("/"), checkpoint())
    tab.click("Create an account")
    tab.type("Email", "bo@example.com")
    tab.type("Name", "Bo")
    tab.type("Password", "a-password")
    tab.click("Join")
    tab.type("Code", mailed_code("bo", since))
    close_joining()
    tab.click("Join")
    expect tab.is_visible(needs_invitation)

    wait(2s)
    tab.click("Back")
    expect tab.is_visible(needs_invitation) and not tab.is_visible("Create an account")
    instructor().send(Server.people.set_joining(true))
    expect becomes_true(1s, () => tab.is_visible("Create an account"))
    expect not tab.is_visible(needs_invitation)
  })
}
