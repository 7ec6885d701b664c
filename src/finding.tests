// How staff pick out threads, by the Problem filter and by a search.
import test_tabs { BrowserTab, css, wait }
import server/scenarios
import ./account { joined }
import ./course { enter, explain, gas, instructor, posted }
import ./main { play }
import ./manage { Details }

with scenarios

fn listed(tab: BrowserTab) -> List<Text> { tab.texts(css(".crowds .quantity")) }

fn found(tab: BrowserTab, search: Str) -> List<Text> {
  tab.type(css("input[type=search]"), search)
  wait(1s)
  listed(tab)
}

fn filter_tab() -> BrowserTab {
  tab = instructor().open_tab("/wrong-answers")
  tab.click(css("button[popovertarget]", text: "Problem"))
  tab
}

fn choices(tab: BrowserTab) -> List<Text> { tab.texts(css("[popover] input + *")) }
fn choose(tab: BrowserTab, choice: Str) { tab.click(css("[popover] input + *", text: choice)) }

test "problems that share a title each have a choice, which names the assignment" with test_tabs {
  play(() => {
    ann = joined("ann")
    _ = enter(ann, posted(Details { ..gas, title: "Problem 1" }), "2.05")
    _ = enter(ann, posted(Details { ..gas, title: "Problem 1", assignment: "Week 6" }), "16.3")
    tab = filter_tab()
    expect choices(tab) == ["Problem 1 · Week 5", "Problem 1 · Week 6"]
    choose(tab, "Problem 1 · Week 6")
    expect listed(tab) == ["16.3 L"]
  })
}

test "a search for a number finds the thread that it would land in" with test_tabs {
  play(() => {
    (id, ann) = (posted(), joined("ann"))
    _ = (enter(ann, id, "24500"), enter(ann, id, "0.0245"), enter(ann, id, "16.3"))
    tab = instructor().open_tab(if each(true, false) { "/wrong-answers" } else { "/problems/{id}" })
    for search in ["24500", "24,500", "2.45e4", "2.45 x 10^4", "24466", "too large"] {
      expect found(tab, search) == ["2.45 × 10⁴ L"]
    }

    expect found(tab, "2.45e-2") == ["0.0245 L"]
    expect found(tab, "16.32") == ["16.3 L"]
    expect found(tab, "16.36") == []
    expect found(tab, "").size == 3
  })
}

test "a search still finds the words and figures that a row shows" with test_tabs {
  play(() => {
    (id, ann) = (posted(), joined("ann"))
    _ = (enter(ann, id, "24500"), enter(ann, id, "2.45"), enter(ann, id, "16.3"))
    _ = enter(ann, posted(Details { ..gas, title: "Acid", assignment: "Finals" }), "7")
    explain(instructor(), id, "16.3", "Used 273")
    tab = instructor().open_tab("/wrong-answers")
    expect found(tab, "2.45") == ["2.45 L", "2.45 × 10⁴ L"]
    expect found(tab, "273") == ["16.3 L"]
    expect found(tab, "finals acid") == ["7.00 L"]
  })
}
