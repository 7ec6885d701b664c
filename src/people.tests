import tasks
import test_tabs { css, wait }
import server/scenarios { Reply, TestClient, anonymous, checkpoint }
import ./account { mailed_code, signed_in }
import ./course { assistant }
import ./main { play }
import ./people
import ./reset
import ./roles { Role }

// An account that hasn't been accepted yet, and the code that was mailed for it.
pub data Pending { id: Text, code: Text }

pub fn invitation(staff: TestClient, name: Str, role: Role = :student) -> Pending {
  since = checkpoint()
  staff.send(Server.people.invite(name, "{name}@example.com", role))
  Pending { id: id_of(staff, name), code: mailed_code(name, since) }
}

// Returns someone whom the admin has invited, and their account's id.
pub fn invited(name: Str, role: Role = :student) -> (TestClient, Text) {
  Pending { id, code } = invitation(signed_in("admin"), name, role)
  anonymous().send(Server.reset.set_password(code, "a-password"))
  (signed_in(name), id)
}

fn id_of(staff: TestClient, name: Str) -> Text {
  everyone = staff.send(Server.people.list())
  copy (everyone.first_where(it => it.email == "{name}@example.com") else panic("not listed")).id
}

test "an instructor invites an assistant, demotes them, and disables them"
    with scenarios, test_tabs {
  play(() => {
    (office, since) = (signed_in("admin").open_tab("/account"), checkpoint())
    office.click("People")
    office.click("Invite someone")
    office.type("Their name", "ann")
    office.type("Their email", "ann@example.com")
    office.type("Their role", "assistant")
    office.click("Invite")
    anonymous().send(Server.reset.set_password(mailed_code("ann", since), "a-password"))

    ann = signed_in("ann")
    expect ann.send(Server.people.list()).size == 2
    expect office.texts(css("tbody .badge"))[..2] == ["instructor", "assistant"]
    wait(2s)
    office.click("Change ann@example.com")
    office.click("Make student")
    expect ann.send(Server.people.list()) fails e and e.kind is :forbidden
    office.click("Change ann@example.com")
    office.click("Disable")
    expect ann.send(Server.people.list()) fails e and e.kind is :signed_out
  })
}

test "an assistant can't give a role, or change their equals or an instructor" with scenarios {
  play(() => {
    (ann, _) = (assistant("ann"), assistant("bo"))
    inviting = Server.people.invite("cy", "cy@example.com", :assistant)
    expect ann.send(inviting) fails e and e.kind is :forbidden
    for person in ann.send(Server.people.list()) {
      expect ann.send(Server.people.set_disabled(person.id, true)) fails e and e.kind is :forbidden
    }
  })
}

test "an assistant can disable a student and enable them again, but can't promote them"
    with scenarios {
  play(() => {
    (tia, (_, ann_id)) = (assistant("tia"), invited("ann"))
    expect tia.send(Server.people.set_role(ann_id, :assistant)) fails e and e.kind is :forbidden
    tia.send(Server.people.set_disabled(ann_id, true))
    expect anonymous().send(Server.account.sign_in("ann@example.com", "a-password")) fails _
    tia.send(Server.people.set_disabled(ann_id, false))
    expect not signed_in("ann").send(Server.account.is_staff())
  })
}

test "an instructor can disable another, even the first, but not themselves" with scenarios {
  play(() => {
    ((ann, ann_id), first) = (invited("ann", :instructor), signed_in("admin"))
    ann.send(Server.people.set_disabled(id_of(ann, "admin"), true))
    expect first.send(Server.people.list()) fails e and e.kind is :signed_out
    expect ann.send(Server.people.set_disabled(ann_id, true)) fails e and e.kind is :forbidden
  })
}

test "an instructor is asked before a student is shown the answers" with scenarios, test_tabs {
  play(() => {
    ((ann, _), office) = (invited("ann"), signed_in("admin").open_tab("/people"))
    is_sure = each(true, false)
    office.click("Change ann@example.com")
    office.click("Make assistant")
    office.click(if is_sure { "Add them" } else { "Cancel" })
    expect ann.send(Server.account.is_staff()) == is_sure
  })
}

// ## Withdrawing an invitation

pub fn listed_names(staff: TestClient) -> List<Text> {
  staff.send(Server.people.list()).map(person => copy person.name).sorted()
}

test "a withdrawn invitation leaves the list, its link stops working, and its address is free"
    with scenarios, test_tabs {
  play(() => {
    tia = assistant("tia")
    (ann, bo) = (invitation(tia, "ann"), invitation(tia, "bo"))
    office = tia.open_tab("/people")
    office.click("Change ann@example.com")
    office.click("Withdraw the invitation")
    expect listed_names(tia) == ["Instructor", "bo", "tia"]
    expect anonymous().send(Server.reset.set_password(ann.code, "a-password")) fails _

    anonymous().send(Server.reset.set_password(bo.code, "a-password"))
    expect invited("ann").1 != ann.id
  })
}

test "an invitation isn't withdrawn by a student, by an equal, or once it's accepted"
    with scenarios {
  play(() => {
    ((ann, ann_id), tia, ida) = (invited("ann"), assistant("tia"), signed_in("admin"))
    (bo, ted) = (invitation(ida, "bo"), invitation(ida, "ted", :assistant))
    expect ann.send(Server.people.withdraw(bo.id)) fails e and e.kind is :forbidden
    expect tia.send(Server.people.withdraw(ted.id)) fails e and e.kind is :forbidden
    expect ida.send(Server.people.withdraw(ann_id)) fails e and e.code == "in_use"
    expect listed_names(ida) == ["Instructor", "ann", "bo", "ted", "tia"]
  })
}

// ## Renaming

fn post_rename(sender: TestClient, id: Str, seen: Str, name: UserName) -> Reply {
  sender.post_call(Server.people.rename(Seen.of(Named { id, name: seen }), name))
}

test "each role can rename just those whom it can disable" with scenarios {
  play(() => {
    (own_role, their_role) = (each(Role.all), each(Role.all))
    ((ann, ann_id), (bo, bo_id)) = (invited("ann", own_role), invited("bo", their_role))
    is_allowed = (own_role, their_role) is (:instructor, _) | (:assistant, :student)
    status = if is_allowed { 200 } else { 403 }
    expect post_rename(anonymous(), bo_id, "bo", "Robert").status() == 401
    expect post_rename(ann, ann_id, "ann", "Annie").status() == 403
    expect post_rename(ann, bo_id, "bo", "Robert").status() == status
    expect bo.send(Server.account.my_name()) == if is_allowed { "Robert" } else { "bo" }
    expect ann.post_call(Server.people.set_disabled(bo_id, true)).status() == status
  })
}

test "an assistant can't rename invited staff by inviting them again" with scenarios {
  play(() => {
    tia = assistant("tia")
    _ = invitation(signed_in("admin"), "ted", each(:assistant, :instructor))
    expect tia.post_call(Server.people.invite("Teddy", "ted@example.com", :student)).status() == 403
    expect listed_names(tia) == ["Instructor", "ted", "tia"]
  })
}

test "inviting someone again gives them the name that's typed" with scenarios {
  play(() => {
    (ida, role) = (signed_in("admin"), each(Role.all))
    _ = invitation(ida, "ted", role)
    ida.send(Server.people.invite("Teddy", "ted@example.com", role))
    expect listed_names(ida) == ["Instructor", "Teddy"]
  })
}

test "someone who is only invited keeps their link when renamed, and can rename themselves"
    with scenarios {
  play(() => {
    ida = signed_in("admin")
    (bo, cy) = (invitation(ida, "bo"), invitation(ida, "cy"))
    before = ida.send(Server.people.list())
    expect post_rename(ida, bo.id, "bo", "Robert").status() == 200
    expect ida.send(Server.people.list())
      == [before[0], Person { ..before[1], name: "Robert" }, before[2]]

    anonymous().send(Server.reset.set_password(bo.code, "a-password"))
    _ = signed_in("bo").send(Server.account.rename(calls.Edit.of("Robert", "Bob")))
    ida.send(Server.people.withdraw(cy.id))
    expect post_rename(ida, cy.id, "", "Cyrus").status() == 404
    expect listed_names(ida) == ["Bob", "Instructor"]
  })
}

test "of two renames at the same moment, one is saved and the other is refused" with scenarios {
  play(() => {
    simulate(only: [], () => {
      (names, (_, id)) = (["Bob", "Robert"], invited("bo"))
      staff = ["tia", "ted"].map(name => assistant(name))
      replies = tasks.map_index(2, i => post_rename(staff[i], id, "bo", names[i]))
      winner = if replies[0].status() == 200 { 0 } else { 1 }
      expect replies[1 - winner].contains("changed_elsewhere")
      expect signed_in("bo").send(Server.account.my_name()) == names[winner]
    })
  })
}
