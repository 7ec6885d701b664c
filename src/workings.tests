// The working that students share in a thread.
import calls { Edit, Seen }
import test_tabs { BoundingBox, BrowserTab, css, wait }
import server/scenarios { TestClient }
import ./account { joined }
import ./course { assistant, enter, instructor, posted, thread_tab }
import ./main { play }
import ./threads

with scenarios

test "working can be edited, and more is added below it if the number is entered again"
    with test_tabs {
  play(() => {
    (id, ann) = (posted(), joined("ann"))
    tab = thread_tab(ann, id, enter(ann, id, "2.05"))
    tab.click("Working (0)")
    tab.click("Add your working")
    tab.type("Your working", "First")
    tab.click("Save working")
    expect tab.texts(css(".paper")) == ["First"]

    tab.click("Try again")
    tab.type("Your result", "2.054")
    tab.type("Your working (optional)", "Second")
    tab.click("Find my thread")
    expect tab.is_visible("You already had this number, so it didn't use a try.")
    expect ann.send(Server.threads.show(id, "2.05")).classmates[0].working.text == "First\n\nSecond"
  })
}

fn own_working(student: TestClient, problem_id: Str) -> Text {
  copy student.send(Server.threads.show(problem_id, "2.05")).classmates[0].working.text
}

test "working that's entered again isn't repeated, and more than fits is refused, not lost" {
  play(() => {
    (id, ann, long) = (posted(), joined("ann"), "x".repeat(3_999))
    for _ in 1..=2 { _ = enter(ann, id, "2.05", "First") }
    expect enter(ann, id, "2.05", long) fails e and e.message.contains("Edit your working")
    expect own_working(ann, id) == "First"
    for _ in 1..=2 { _ = enter(ann, id, "2.05", "Second") }
    expect own_working(ann, id) == "First\n\nSecond"
  })
}

test "working that's entered again is kept, even if its letters are somewhere in the earlier working" {
  play(() => {
    (id, ann, more) = (posted(), joined("ann"), each("T = 25", "n = 1.0", "8 K"))
    for working in ["T = 258 K\nn = 1.005", more] { _ = enter(ann, id, "2.05", working) }
    expect own_working(ann, id) == "T = 258 K\nn = 1.005\n\n{more}"
  })
}

test "working that has changed isn't overwritten or removed from a screen that's behind" {
  play(() => {
    (id, ann) = (posted(), joined("ann"))
    _ = enter(ann, id, "2.05", "First")
    seen = Seen.of(ann.send(Server.threads.show(id, "2.05")).classmates[0].working)
    _ = ann.send(Server.threads.edit_working(id, "2.05", Edit.of("First", "Second")))
    expect ann.send(Server.threads.edit_working(id, "2.05", Edit.of("First", "Third"))) fails e
      and e.code == "changed_elsewhere"
    expect instructor().send(Server.threads.remove_working(id, "2.05", seen)) fails e
      and e.code == "changed_elsewhere"
    expect own_working(ann, id) == "Second"
  })
}

test "staff see who has solved it, and only they can remove someone's working" with test_tabs {
  play(() => {
    (id, ann, bo) = (posted(), joined("ann"), joined("bo"))
    _ = (enter(ann, id, "2.05", "It's 24.5"), enter(ann, id, "24.5"), enter(bo, id, "2.05"))
    seen = Seen.of(bo.send(Server.threads.show(id, "2.05")).classmates[0].working)
    expect bo.send(Server.threads.remove_working(id, "2.05", seen)) fails e and e.kind is :forbidden

    tab = thread_tab(assistant("tia"), id, "2.05")
    expect tab.is_visible("Answer: 24.466 L") and not tab.is_visible("Try again")
    tab.click("Working (1)")
    expect tab.texts(css(".working-card b, .working-card .badge")) == ["ann", "Solved", "bo"]
    tab.click("Remove ann's working")
    tab.click(css("dialog button", text: "Remove"))
    expect tab.count(css(".paper")) == 0
  })
}

// ## Comparing one's own with a classmate's
//
// These need a layout, so they run in Chromium.

fn working(lines: Int) -> Text { List.filled_by(lines, i => Text("Step {i + 1}")).join("\n") }

// Opens the working of a thread that has Ann and six classmates, as Ann.
fn working_tab(own_lines: Int, their_lines: Int) -> BrowserTab {
  (id, ann) = (posted(), joined("ann"))
  _ = enter(ann, id, "2.05", working(own_lines))
  for name in ["bo", "cy", "di", "ed", "flo", "gus"] {
    _ = enter(joined(name), id, "2.05", working(their_lines))
  }

  ann.open_tab("/problems/{id}/threads/2.05?section=working")
}

fn classmate(position: Int) -> Text { css(".working-cards > :nth-child({position})") }
fn bottom(box: BoundingBox) -> F64 { box.y + box.height }

fn turn_wheel(tab: BrowserTab, over: Str, pixels: F64) {
  tab.scroll_by(over, 0.0, pixels)
  wait(1s)
}

fn scroll_page_to(tab: BrowserTab, target: Str) {
  turn_wheel(tab, css(".shell > header"), tab.bounding_box(target).y - 100.0)
}

// Whether all of it is in a window of this height, and clear of the bar at the top.
fn is_in_view(tab: BrowserTab, target: Str, height: Int) -> Bool {
  box = tab.bounding_box(target)
  bottom(tab.bounding_box(css(".shell > header"))) <= box.y and bottom(box) <= F64(height)
}

test "beside a classmate's working, a student reaches the end of their own, and edits it"
    with test_tabs {
  set_time_limit(2m)
  play(() => {
    tab = working_tab(32, 32)
    tab.resize(1280, 650)
    scroll_page_to(tab, classmate(3))
    theirs = tab.bounding_box(classmate(3))
    expect (theirs.y - 100.0).abs() < 1.0 and is_in_view(tab, css(".mine .byline"), 650)

    turn_wheel(tab, css(".mine .byline"), 1000.0)
    expect bottom(tab.bounding_box(css(".mine .working"))) < bottom(tab.bounding_box(css(".mine")))
    expect is_in_view(tab, "Edit your working", 650)
    tab.click("Edit your working")
    tab.type("Your working", working(33))
    turn_wheel(tab, css(".mine"), 1000.0)
    expect is_in_view(tab, "Save working", 650)
    tab.click("Save working")
    expect tab.has_text(css(".mine .working"), "Step 33")
    expect tab.bounding_box(classmate(3)) == theirs
  })
}

test "both ends of one's working can be reached beside each classmate, at any length and size"
    with test_tabs {
  set_time_limit(5m)
  play(() => {
    tab = working_tab(each(2, 32, 400), each(1, 60))
    for (width, height) in [(1280, 650), (800, 400), (1920, 1080)] {
      tab.resize(width, height)
      for position in [1, 3, 6] {
        for (part, pixels) in [(css(".mine button"), 9000.0), (css(".mine .byline"), -9000.0)] {
          scroll_page_to(tab, classmate(position))

          // At the end of the list, one's own card moves up with the page.
          if tab.bounding_box(css(".mine")).y < 60.0 { scroll_page_to(tab, css(".mine")) }
          if not is_in_view(tab, part, height) { turn_wheel(tab, css(".mine"), pixels) }
          expect is_in_view(tab, part, height)
          theirs = tab.bounding_box(classmate(position))
          expect 0.0 < theirs.y < F64(height - 100)
        }
      }
    }
  })
}

test "on a phone, all of one's working comes above the classmates'" with test_tabs {
  play(() => {
    tab = working_tab(60, 2)
    tab.resize(390, 800)
    expect bottom(tab.bounding_box("Edit your working")) < tab.bounding_box(classmate(1)).y
  })
}
