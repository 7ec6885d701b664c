// A wrong thread has a note if it's only off by its sign or a power of ten.
import server/scenarios { TestClient }
import ../share/note { Note }
import ./account { joined }
import ./course { enter, gas, instructor, posted }
import ./main { play }
import ./manage { Details }
import ./people { invited }
import ./problems
import ./threads

with scenarios

fn sent_note(person: TestClient, problem_id: Str, number: Str) -> Note? {
  person.send(Server.threads.show(problem_id, number)).summary.note
}

test "a student is sent a note only once they've entered the right number that it leads to" {
  play(() => {
    (id, ann, tia) =
      (posted(Details { ..gas, margin: 1 }), joined("ann"), invited("tia", :assistant).0)
    too_small = Note { is_wrong_sign: false, places: -1 }
    _ = enter(ann, id, "2.44")
    expect sent_note(tia, id, "2.44") == too_small and sent_note(ann, id, "2.44") is none

    // Another right number won't do, nor a classmate's result, nor one for another problem.
    _ = (enter(ann, id, "24.5"), enter(joined("bo"), id, "24.4"), enter(ann, posted(), "24.4"))
    instructor().send(Server.manage.set_closed(id, true))
    expect sent_note(ann, id, "2.44") is none
    expect ann.send(Server.problems.show(id)).own_threads.all(it => it.note is none)

    instructor().send(Server.manage.set_closed(id, false))
    _ = enter(ann, id, "24.4")
    expect sent_note(ann, id, "2.44") == too_small and sent_note(ann, id, "24.4") is none
  })
}
