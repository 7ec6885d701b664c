// What the scenes share.
import calls { Edit }
import test_tabs { BrowserTab, wait }
import server/scenarios { TestClient }
import ../share/notation { NumberText }
import ./account { signed_in }
import ./manage { Details }
import ./people { invited }
import ./pin_shapes { EditablePin, PinForm }
import ./pins
import ./problems
import ./rows { Title, Working }
import ./results

// Its answer rounds to 24.5.
pub const gas = Details {
  assignment: "Week 5",
  title: "Oxygen volume",
  statement: "What volume does 1.00 mol of O₂ fill at 25 °C and 1.00 atm?",
  answer: "24.466",
  unit: "L",
}

pub fn instructor() -> TestClient { signed_in("admin") }
pub fn assistant(name: Str) -> TestClient { invited(name, :assistant).0 }

// Has the instructor post a problem, and returns its id.
pub fn posted(details: Details = gas) -> Text { instructor().send(Server.manage.add(details)) }

pub fn saved_details(problem_id: Str) -> Details {
  instructor().send(Server.manage.editing(problem_id)).saved.details
}

// Has the instructor change a problem, as in `mend(id, it => { it.margin = 1 })`.
pub fn mend(problem_id: Str, change: fn(edit Details)) {
  saved = saved_details(problem_id)
  var mended = copy saved
  change(edit mended)
  _ = instructor().send(Server.manage.update(problem_id, Edit.of(saved, mended)))
}

// Enters a result, and returns its thread's number as it's written in an address.
pub fn enter(
  student: TestClient,
  problem_id: Str,
  result: NumberText,
  working: Working = "",
) -> Text {
  notation.write_short(student.send(Server.results.enter(problem_id, result, working)).number)
}

// Describes each of a student's threads, as in "24.5 right 2".
pub fn own_threads(student: TestClient, problem_id: Str) -> List<Text> {
  student.send(Server.problems.show(problem_id)).own_threads.map(it => {
    "{notation.write(it.number, 3)} {if it.is_correct { "right" } else { "wrong" }} {it.headcount}"
  })
}

pub fn thread_tab(person: TestClient, problem_id: Str, number: Str) -> BrowserTab {
  person.open_tab("/problems/{problem_id}/threads/{number}")
}

// Has someone open a thread, and leave it again.
pub fn read_thread(person: TestClient, problem_id: Str, number: Str) {
  tab = thread_tab(person, problem_id, number)
  wait(1s)
  tab.close()
}

pub fn new_explanation(from: NumberText, to: NumberText, slip: Title) -> Edit<PinForm?> {
  Edit.of(none, some(PinForm { from, to, slip, text: "Look at that step again." }))
}

pub fn explain_range(
  staff: TestClient,
  problem_id: Str,
  from: NumberText,
  to: NumberText,
  slip: Title,
) {
  _ = staff.send(Server.pins.save(problem_id, none, new_explanation(from, to, slip)))
}

// Pins an explanation to just one number.
pub fn explain(staff: TestClient, problem_id: Str, number: Str, slip: Title) {
  typed = NumberText.of(number) else panic("it's a number")
  explain_range(staff, problem_id, typed, typed, slip)
}

// The explanation that has the lowest range.
pub fn first_pin(problem_id: Str) -> EditablePin {
  instructor().send(Server.pins.list(problem_id))[0].editable
}
