import calls { Edit, Seen }
import server/access_test { Customer }
import server/request_search
import server/scenarios { TestClient, anonymous }
import server/two_worlds
import ../share/notation { NumberText }
import ./account { joined, signed_in }
import ./course { assistant, enter, explain, first_pin, gas, instructor, new_explanation, posted }
import ./main { play }
import ./manage { Details, EditableProblem }
import ./people { Named, invitation, invited }
import ./threads
import ./results
import ./replies
import ./news
import ./pin_shapes { PinForm }
import ./pins
import ./reset

// This fails if a user can see or change what's another's, or use what's only for staff. It finds
// each export by itself, and what the class is meant to share is listed here.
test "each route keeps users apart" with scenarios {
  set_time_limit(5m)
  access_test.run(play, set_up_users, [
    :shared("/_calls/account/join"),
    :shared("/_calls/reset/*"),
    :shared("/_calls/problems/*"),
    :shared_input("/_calls/results/enter", "problem_id"),
  ])
}

test "no request breaks a rule, or gets a 500" (seed: request_search.Seed) with scenarios {
  set_time_limit(5m)
  request_search.run(play, seed, set_up_users)
}

// The first test lets a `:shared` route send anything. This one plays a scene twice, changing only
// a secret, and fails if any route then sends an outsider something different.
test "only staff can tell what a member's email address is" with scenarios {
  set_time_limit(5m)
  two_worlds.run(play, worlds => {
    (admin, (bo, _)) = (signed_in("admin"), invited("bo"))
    id = posted()
    _ = worlds.secretly_either(
      owner: admin,
      outsiders: [bo, anonymous()],
      () => admin.post_call(Server.people.invite("Ann", "ann@example.com", :student)),
      () => admin.post_call(Server.people.invite("Ann", "amy@example.com", :student)),
    )

    try_the_rest(bo, id, gas)
  })
}

// two_worlds can't make up a form's edit or a mailed code, so the outsiders send those here. The
// edit begins from what's saved, so only the test of who they are can refuse it.
fn try_the_rest(student: TestClient, problem_id: Str, saved: Details) {
  mending = Server.manage.update(problem_id, Edit.of(saved, Details { ..saved, title: "Mine" }))
  expect student.post_call(mending).status() == 403
  expect anonymous().post_call(mending).status() == 401

  // Staff would be told if this range had another explanation in it.
  pinning = Server.pins.save(problem_id, none, new_explanation("1", "1000", "Mine"))
  expect student.post_call(pinning).status() == 403
  expect anonymous().post_call(pinning).status() == 401
  for (name, outsider) in [("yan", copy student), ("zed", anonymous())] {
    outsider.send(Server.reset.set_password(invitation(instructor(), name).code, "a-password"))
  }
}

// List what a lower role may use after `except`, so that a route that's added later is refused too.
const only_for_instructors = """
  /_calls/manage/* /_calls/people/* except /_calls/people/list /_calls/people/invite /_calls/people/withdraw
  /_calls/people/set_disabled /_calls/people/rename
  """

// This is called for each of two users, on one server. If the test can't make an export work, it
// prints a line to add here, and a release waits for that.
fn set_up_users(name: Str) -> Customer {
  (user, signed_out, admin) = (joined(name), joined("old-{name}"), signed_in("admin"))
  expect signed_out.post("/_calls/sign_out", "").status() == 204
  (clerk, (leaver, leaver_id)) = (assistant("clerk-{name}"), invited("left-{name}", :assistant))
  use_forum(user, clerk, name)
  for is_open in [false, true] { admin.send(Server.people.set_joining(is_open)) }
  late = invitation(clerk, "late-{name}")  // This one is left open.
  clerk.send(Server.people.withdraw(invitation(clerk, "absent-{name}").id))
  clerk.send(
    Server.people.rename(Seen.of(Named { id: late.id, name: "late-{name}" }), "later-{name}")
  )
  Customer {
    people: [user],
    staff: [copy admin, copy clerk],  // They may see every user's data.
    staff_only: [
      "/_calls/crowds/*",
      "/_calls/manage/*", "/_calls/pins/*", "/_calls/people/*", "/_calls/threads/remove_working",
    ],
    refused: [(signed_out, "/_calls/account/my_name"), (clerk, only_for_instructors)],
    leavers: [(leaver, admin.new_call(Server.people.set_disabled(leaver_id, true)))],
  }
}

// Sends each route one request that works. The two users' names differ in length, so their results
// are in different threads.
fn use_forum(student: TestClient, staff: TestClient, name: Str) {
  (ida, id) = (instructor(), posted())
  _ = ida.send(Server.manage.update(id, Edit.of(gas, Details { ..gas, tries: 2 })))
  ida.send(Server.manage.delete(Seen.of(EditableProblem { id: posted(), details: gas })))
  number = enter(student, id, "{name.size}", "{name}'s first working")
  seen = Seen.of(student.send(Server.threads.show(id, number)).classmates[0].working)
  staff.send(Server.threads.remove_working(id, number, seen))
  _ = student.send(Server.threads.edit_working(id, number, Edit.of("", "{name}'s working")))
  for _ in 1..=3 {
    student.send(Server.replies.add(id, number, "{name}'s reply"))
  }

  _ = student.send(Server.replies.update(id, number, 1, Edit.of("{name}'s reply", "{name}'s edit")))
  last = student.send(Server.replies.list(id, number))[2].words
  student.send(Server.replies.delete(id, number, Seen.of(last)))
  explain(staff, id, number, "{name}'s slip")
  saved = first_pin(id)
  wider = Edit.of(some(saved.explanation), some(PinForm { ..saved.explanation, to: "20" }))
  _ = staff.send(Server.pins.save(id, saved.id, wider))
  staff.send(Server.pins.remove(id, Seen.of(first_pin(id))))
  explain(staff, id, number, "{name}'s second slip")
  revision = student.send(Server.threads.show(id, number)).pin?.revision
  student.send(Server.news.mark_read(id, number, 1, revision))
  student.send(Server.news.mark_verdict_seen(id, number, false))
}

// ## A student's secrets

// Whether Ann may still enter a result.
type Chance = has_tries | out_of_tries | closed

// With a try left, entering a number is meant to open its thread and say whether it's right. With
// none, it has to tell her nothing, or guesses would be free.
fn meant_to_tell(chance: Chance) -> List<Str> {
  if chance is :has_tries { ["POST /_calls/results/enter"] } else { [] }
}

// The problem as it's posted. Ann is about to use one try.
fn problem_for(chance: Chance) -> Details {
  Details { ..gas, tries: if chance is :out_of_tries { 1 } else { 6 } }
}

// Closes the problem if that's the case to try, and has Ann make each guess that has to be refused.
fn guess_in_vain(ann: TestClient, problem_id: Str, chance: Chance, guesses: [NumberText]) {
  if chance is :has_tries { return }
  if chance is :closed {
    instructor().send(Server.manage.set_closed(problem_id, true))
  }

  for guess in guesses {
    expect ann.post_call(Server.results.enter(problem_id, guess, "My steps")).status() == 400
  }
}

// Bo has the right answer in both worlds. In the first, Ann's result is a power of ten from it.
test "a student who is a power of ten off can't tell, or learn the right answer" with scenarios {
  set_time_limit(5m)
  chance = each(Chance.all)
  two_worlds.run(play, worlds => {
    details = problem_for(chance)
    (ida, ann, bo, id) = (instructor(), joined("ann"), joined("bo"), posted(details))
    number = enter(ann, id, "3.14")
    _ = worlds.secretly_either(
      owner: bo,
      outsiders: [ann, anonymous()],
      () => solve_with(ida, bo, id, details, "31.4"),
      () => solve_with(ida, bo, id, details, "77.7"),
    )
    guess_in_vain(ann, id, chance, ["31.4", "77.7", "5"])
    _ = ann.send(Server.threads.show(id, number))
    try_the_rest(ann, id, Details { ..details, answer: "31.4" })
    for guess in ["31.4", "77.7"] { _ = ann.post_call(Server.threads.show(id, guess)) }
  }, except: meant_to_tell(chance))
}

// Ann's 24.4 is right in both worlds, but it's the instructor's own in just the first. Bo's 24.2 is
// right there too, and wrong in the second.
test "a student can't tell whether their right number is the instructor's, or which others are right"
    with scenarios {
  set_time_limit(5m)
  two_worlds.run(play, worlds => {
    details = Details { ..problem_for(:out_of_tries), margin: 1 }
    (ida, ann, bo, id) = (instructor(), joined("ann"), joined("bo"), posted(details))
    (number, _) = (enter(ann, id, "24.4"), enter(bo, id, "24.2"))
    answers: List<NumberText> = ["24.4", "24.6"]
    mend_to = answers.map(answer => Edit.of(details, Details { ..details, answer }))
    _ = worlds.secretly_either(
      owner: ida,
      outsiders: [ann, anonymous()],
      () => ida.post_call(Server.manage.update(id, mend_to[0])),
      () => ida.post_call(Server.manage.update(id, mend_to[1])),
    )
    guess_in_vain(ann, id, :out_of_tries, ["24.2", "24.6", "24.8"])
    expect ann.send(Server.threads.show(id, number)).summary.is_correct
    try_the_rest(ann, id, Details { ..details, answer: "24.4" })
  })
}

// In the first world, Ann's -2.44 has a note, which leads to Bo's 24.4. Her own 24.5 is right in
// both.
test "a student who has got it right can't tell from a note which other numbers are right"
    with scenarios {
  set_time_limit(5m)
  two_worlds.run(play, worlds => {
    details = Details { ..gas, tries: 2, margin: 1 }
    (ida, ann, bo, id) = (instructor(), joined("ann"), joined("bo"), posted(details))
    _ = (enter(ann, id, "-2.44"), enter(ann, id, "24.5"), enter(bo, id, "24.4"))
    answers: List<NumberText> = ["24.4", "24.7"]
    mend_to = answers.map(answer => Edit.of(details, Details { ..details, answer }))
    _ = worlds.secretly_either(
      owner: ida,
      outsiders: [ann, anonymous()],
      () => ida.post_call(Server.manage.update(id, mend_to[0])),
      () => ida.post_call(Server.manage.update(id, mend_to[1])),
    )
    guess_in_vain(ann, id, :out_of_tries, ["24.4"])
    expect ann.send(Server.threads.show(id, "-2.44")).summary.note is none
    try_the_rest(ann, id, Details { ..details, answer: "24.4" })
  })
}

fn solve_with(
  ida: TestClient,
  student: TestClient,
  problem_id: Str,
  details: Details,
  answer: NumberText,
) -> scenarios.Reply {
  _ = ida.send(Server.manage.update(problem_id, Edit.of(details, Details { ..details, answer })))
  student.post_call(Server.results.enter(problem_id, answer, ""))
}

test "a student learns nothing of what's said in a thread that they're only pointed to"
    with scenarios {
  set_time_limit(5m)
  chance = each(Chance.all)
  two_worlds.run(play, worlds => {
    (ann, bo, id) = (joined("ann"), joined("bo"), posted(problem_for(chance)))
    (own, other) = (enter(ann, id, "2.05"), enter(bo, id, "205"))
    _ = worlds.secretly(owner: bo, outsiders: [ann, anonymous()], () => {
      _ = bo.send(Server.threads.edit_working(id, other, Edit.of("", "My steps")))
      explain(instructor(), id, other, "Milliliters")
      bo.post_call(Server.replies.add(id, other, "Try kelvin"))
    })

    guess_in_vain(ann, id, chance, ["205", "24.5", "5"])
    ann.send(Server.replies.add(id, own, "Anyone?"))
    _ = ann.post_call(Server.replies.update(id, other, 1, Edit.of("Try kelvin", "Hello")))
    _ = ann.post_call(Server.threads.edit_working(id, other, Edit.of("My steps", "")))
    try_the_rest(ann, id, problem_for(chance))
  }, except: meant_to_tell(chance))
}

// Ann is in 2.05, which is explained, and in 24.5, which is right. She's pointed to 205.
test "a student learns nothing of a range, or of an explanation that only spans their right thread"
    with scenarios {
  set_time_limit(5m)
  is_about_range = each(true, false)
  two_worlds.run(play, worlds => {
    (ida, ann, id) = (instructor(), joined("ann"), posted(Details { ..gas, tries: 2 }))
    _ = (enter(ann, id, "2.05"), enter(ann, id, "24.5"), enter(joined("bo"), id, "205"))
    outsiders = [copy ann, anonymous()]
    if is_about_range {
      _ = worlds.secretly_either(
        owner: ida,
        outsiders: outsiders,
        () => ida.post_call(Server.pins.save(id, none, new_explanation("2.04", "2.06", "Celsius"))),
        () => ida.post_call(Server.pins.save(id, none, new_explanation("1.11", "3.33", "Celsius"))),
      )
    } else {
      _ = worlds.secretly(owner: ida, outsiders: outsiders, () => {
        ida.post_call(Server.pins.save(id, none, new_explanation("20", "300", "Torr")))
      })
    }

    ann.send(Server.replies.add(id, "24.5", "Done"))
    for number in ["2.05", "24.5"] {
      _ = (ann.send(Server.threads.show(id, number)), ann.send(Server.replies.list(id, number)))
    }

    guess_in_vain(ann, id, :out_of_tries, ["2.04", "3.33", "205"])
    try_the_rest(ann, id, Details { ..gas, tries: 2 })
  })
}
