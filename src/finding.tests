// How staff pick out threads, by the Problem filter and by a search.
import test_tabs { BrowserTab, css, wait }
import server/scenarios
import ../share/notation { NumberText }
import ../share/number { Digits }
import ./account { joined }
import ./course { enter, explain, gas, instructor, posted }
import ./main { play }
import ./manage { Details }
import ./rows { Title }

with scenarios

fn listed_numbers(tab: BrowserTab) -> List<Text> { tab.texts(css(".crowds .quantity")) }

fn found(tab: BrowserTab, search: Str) -> List<Text> {
  tab.type(css("input[type=search]"), search)
  wait(1s)
  listed_numbers(tab)
}

fn filter_tab() -> BrowserTab {
  tab = instructor().open_tab("/wrong-answers")
  tab.click(css("button[popovertarget]", text: "Problem"))
  tab
}

fn choices(tab: BrowserTab) -> List<Text> { tab.texts(css("[popover] input + *")) }
fn choose(tab: BrowserTab, choice: Str) { tab.click(css("[popover] input + *", text: choice)) }

test "problems that share a title each have a choice, which names the assignment" with test_tabs {
  play(() => {
    ann = joined("ann")
    _ = enter(ann, posted(Details { ..gas, title: "Problem 1" }), "2.05")
    _ = enter(ann, posted(Details { ..gas, title: "Problem 1", assignment: "Week 6" }), "16.3")
    tab = filter_tab()
    expect choices(tab) == ["Problem 1 · Week 5", "Problem 1 · Week 6"]
    choose(tab, "Problem 1 · Week 6")
    expect listed_numbers(tab) == ["16.3 L"]
  })
}

test "twins in one assignment are numbered, for as long as both are open" with test_tabs {
  play(() => {
    (twin, ann) = (Details { ..gas, title: "Problem 1" }, joined("ann"))
    (first, later) = (posted(twin), posted(twin))
    _ = (enter(ann, first, "2.05"), enter(ann, later, "16.3"))
    tab = filter_tab()
    expect choices(tab) == ["Problem 1 · Week 5", "Problem 1 · Week 5 (2)"]
    choose(tab, "Problem 1 · Week 5 (2)")
    expect listed_numbers(tab) == ["16.3 L"]
    instructor().send(Server.manage.set_closed(first, true))
    expect choices(filter_tab()) == ["Problem 1 · Week 5"]
  })
}

test "a search for a number finds the thread that it would land in" with test_tabs {
  play(() => {
    (id, ann) = (posted(), joined("ann"))
    _ = (enter(ann, id, "24500"), enter(ann, id, "0.0245"), enter(ann, id, "16.3"))
    tab = instructor().open_tab(if each(true, false) { "/wrong-answers" } else { "/problems/{id}" })
    for search in ["24500", "24,500", "2.45e4", "2.45 x 10^4", "24466", "too large"] {
      expect found(tab, search) == ["2.45 × 10⁴ L"]
    }

    expect found(tab, "2.45e-2") == ["0.0245 L"]
    expect found(tab, "16.32") == ["16.3 L"]
    expect found(tab, "16.36") == []
    expect found(tab, "").size == 3
  })
}

test "a search for a right number finds its thread only on the problem's screen" with test_tabs {
  play(() => {
    (id, ann) = (posted(), joined("ann"))
    _ = (enter(ann, id, "24.5"), enter(ann, id, "2.05"))
    expect found(instructor().open_tab("/problems/{id}"), "24.47") == ["24.5 L"]
    expect found(instructor().open_tab("/wrong-answers"), "24.47") == []
  })
}

test "a search still finds the words and figures that a row shows" with test_tabs {
  play(() => {
    (id, ann) = (posted(), joined("ann"))
    _ = (enter(ann, id, "24500"), enter(ann, id, "2.45"), enter(ann, id, "16.3"))
    _ = enter(ann, posted(Details { ..gas, title: "Acid", assignment: "Finals" }), "7")
    explain(instructor(), id, "16.3", "Used 273")
    tab = instructor().open_tab("/wrong-answers")
    expect found(tab, "2.45") == ["2.45 L", "2.45 × 10⁴ L"]
    expect found(tab, "273") == ["16.3 L"]
    expect found(tab, "finals acid") == ["7.00 L"]
  })
}

// ## Drawn cases

// Some of these read the same once they're joined or numbered.
table Name | text: Title {
  a        | "A"
  joined   | "A · A"
  numbered | "A (2)"
}

type Names = List<(Name, Name)> where 1 <= it.size <= 5

test "each problem has a choice that shows it alone, whatever they're called" (names: Names)
    with test_tabs {
  set_time_limit(2m)
  play(() => {
    ann = joined("ann")
    for i, (title, assignment) in names {
      id = posted(Details { ..gas, title: title.text, assignment: assignment.text })
      _ = enter(ann, id, "{i + 1}")
    }

    tab = filter_tab()
    var shown = List<Text>()
    for choice in choices(tab) {
      choose(tab, choice)
      shown.push(listed_numbers(tab).join(" and "))
      choose(tab, choice)
    }

    expect shown.sorted() == List.filled_by(names.size, i => Text("{i + 1}.00 L"))
  })
}

type Form = plain | with_e | with_caret | raised

fn spelled(whole: i16, fraction: u16, power: i8, form: Form) -> NumberText {
  match form {
    :plain => " {Int(whole).with_commas()}.{fraction} "
    :with_e => "{whole}.{fraction}E{power}"
    :with_caret => "{whole}.{fraction} * 10^({power})"
    :raised => "{whole}.{fraction} × {notation.power_of_ten(power)}".replace("-", "−")
  }
}

test "whatever a student typed finds their thread, by each problem's own digits" (
  whole: i16,
  fraction: u16,
  power: i8,
  form: Form,
  digits: (Digits, Digits),
) with test_tabs {
  set_time_limit(2m)
  play(() => {
    (ann, typed) = (joined("ann"), spelled(whole, fraction, power, form))
    for own in [digits.0, digits.1] {
      _ = enter(ann, posted(Details { ..gas, answer: "1e500", digits: own }), typed)
    }

    expect found(instructor().open_tab("/wrong-answers"), typed).size == 2
  })
}
