import test_tabs { BrowserTab, css, open_tab }
import ../kit/steps { open_work }
import ../kit/works { short_photographs, two_owners, work_between }

with test_tabs

// Where a party's card is in the diagram, whatever the zoom.
fn place_of(tab: BrowserTab, name: Str) -> Text {
  style = tab.attribute(css(".place:has(> [aria-label='{name}'])"), "style") else ""
  style.split(';').list().map(part => "{part.trim()}").sorted().join(" ")
}

fn start_dragging(tab: BrowserTab, name: Str) {
  tab.point_at(name, 20.0, 20.0)
  tab.pointer_down()
  tab.point_at(name, 120.0, 60.0)
}

test "the diagram draws each contract's terms, and marks those in trouble" {
  tab = open_tab("/")
  expect tab.texts(css(".party")).size == 10
  expect tab.texts("Contract 4") == ["#4 Austria, Switzerland German · Print Oct 2027 – Mar 2028"]
  expect tab.texts(css(".label[data-trouble=clash] .tag")) == ["#3", "#4"]
  expect tab.texts(css(".label[data-trouble=overreach] .tag")) == ["#5", "#7", "#8"]
  expect tab.count(css(".wire.exclusive[data-number]")) == 5
  expect tab.count(css(".wire[data-number='2'] .head")) == 2
  expect tab.count(css(".wire[data-number='3'] .head")) == 1
}

test "another work has its own diagram" {
  tab = open_tab("/")
  tab.type("Work", "A City That Plans in Centuries")
  expect tab.texts(css(".party strong"))
    == ["Longitude", "Meridian Media", "Fernweh", "El Faro Sur"]
  expect tab.count(css("[data-trouble]")) == 0
}

test "a dragged card follows the pointer, is saved, and is one step to undo" {
  tab = open_tab("/")
  (place, box, other) =
    (place_of(tab, "Tagblatt"), tab.bounding_box("Tagblatt"), tab.bounding_box("Fernweh"))
  start_dragging(tab, "Tagblatt")
  tab.pointer_up()
  expect (tab.bounding_box("Tagblatt").x - box.x - 100.0).abs() < 4.0
  expect tab.bounding_box("Fernweh") == other
  moved = place_of(tab, "Tagblatt")
  tab.click("Undo")
  expect place_of(tab, "Tagblatt") == place and tab.is_disabled("Undo")
  tab.press("ctrl+shift+z")
  tab.reload()
  expect place_of(tab, "Tagblatt") == moved
}

test "a drag that's interrupted leaves the card where it was" {
  tab = open_tab("/")
  place = place_of(tab, "Tagblatt")
  start_dragging(tab, "Tagblatt")
  expect place_of(tab, "Tagblatt") != place
  tab.press("escape")
  tab.pointer_up()
  tab.finger_down("Tagblatt", 20.0, 20.0)
  tab.finger_move("Tagblatt", 90.0, 20.0)
  tab.cancel_touch()
  expect place_of(tab, "Tagblatt") == place and tab.is_disabled("Undo")
}

test "the arrow keys move a card" {
  tab = open_tab("/")
  tab.press_in("Tagblatt", "right")
  expect place_of(tab, "Tagblatt").contains("left: 20px")
}

test "the background pans, and F shows the whole diagram again" {
  tab = open_tab("/")
  x = tab.bounding_box("Fernweh").x
  tab.point_at(css("#stage"), 10.0, 10.0)
  tab.pointer_down()
  tab.point_at(css("#stage"), 60.0, 10.0)
  tab.pointer_up()
  expect (tab.bounding_box("Fernweh").x - x - 50.0).abs() < 0.1
  tab.press("f")
  expect tab.bounding_box("Fernweh").x == x
}

test "a change in another tab shows here, and Undo can't erase it" {
  (first, second) = (open_tab("/"), open_tab("/"))
  first.press_in("Tagblatt", "right")
  second.press_in("Tagblatt", "right")
  expect place_of(first, "Tagblatt").contains("left: 40px") and first.is_disabled("Undo")
}

test "a finger can tap a card, and draw a wire" {
  tab = open_tab("/")
  tab.tap("Boussole")
  expect tab.value("Party") == "6"
  tab.finger_down("New contract from Fernweh", 8.0, 8.0)
  tab.finger_move("Boussole", 30.0, 20.0)
  tab.finger_up()
  expect (tab.value("Seller"), tab.value("Buyer")) == ("4", "6")
}

test "the keyboard can pan to a card that zooming has put out of sight" {
  tab = open_tab("/")
  for _ in 0..2 { tab.press_in("Zoom in", "enter") }
  (stage, place) = (tab.bounding_box(css("#stage")), place_of(tab, "Tagblatt"))
  expect not tab.bounding_box("Tagblatt").overlaps(stage)
  for key in ["left", "down"] {
    for _ in 0..4 { tab.press_in(css("#stage"), key) }
  }

  expect tab.bounding_box("Tagblatt").overlaps(stage)
  expect place_of(tab, "Tagblatt") == place and tab.is_disabled("Undo")
}

test "after Tidy the page draws no label or card over another, and large enough to read" {
  pairs: List<(Int, Int)> =
    each([(0, 1), (1, 0), (0, 1), (0, 2)], List.filled_by(20, at => (0, at + 1)))
  var work = work_between(Set.of(pairs.map(it => it.1) + [0]).size, pairs)
  work.add_element("A very long name for some photographs", 0, [1, 2])
  tab = open_work(work)
  tab.resize(1400, 850)
  tab.click("Tidy")
  boxes = work.parties.map(it => tab.bounding_box(css(".party[aria-label='{it.name}']")))
    + work.contracts.map(it => tab.bounding_box("Contract {it.number}"))
  for at, box in boxes {
    expect box.height > 36.0 and not boxes[..at].any(it => it.overlaps(box))
  }
}

test "the fitted diagram keeps its cards and their marks below the highlight list" {
  tab = open_tab("/")
  (width, height) = each((1100, 720), (1400, 760), (390, 800))
  tab.resize(width, height)
  tab.type("Work", "The Salt Harvest")
  tab.click("May it run?")
  list = tab.bounding_box("Highlight")
  for name in ["Amara Okafor", "Jonas Lindqvist"] {
    mark = tab.bounding_box(css(".party[aria-label='{name}'] + .flag"))
    expect mark.y > list.y + list.height
  }
}

test "a label and the Timeline name a contract's elements, unless it covers all" {
  tab = open_work(two_owners(short_photographs))
  expect tab.texts(css(".label")) == [
    "#1 Text DE AT CH German · Print, Web Jan 2027 – Dec 2027",
    "#2 Photographs Germany, Austria German · Print Jan 2027 – Jun 2027",
    "#3 Germany German · Print Jan 2027 – Dec 2027",
  ]
  tab.click("Timeline")
  expect tab.texts(css("tbody td:nth-child(3)")) == [
    "Text Germany, Austria, Switzerland German · Print, Web",
    "Photographs Germany, Austria German · Print",
    "Germany German · Print",
  ]
}

test "a highlight lights just one element's contracts, until another work is opened" {
  tab = open_tab("/")
  expect not tab.is_visible("Highlight")
  tab.type("Work", "The Salt Harvest")
  for (choice, lit) in [
    ("Highlight Photographs", "#2 #3 #5"),
    ("No highlight", "#1 #2 #3 #4 #5"),
    ("Highlight Text", "#1 #3 #4"),
  ] {
    tab.type("Highlight", choice)
    expect tab.texts(css(".label:not(.dim) .tag")).join(" ") == lit
  }

  expect tab.count(css(".wire.dim")) == 2
  tab.type("Highlight", "Highlight Photographs")
  tab.type("Work", "The Last Ice Road")
  expect tab.count(css(".dim")) == 0
}

test "Tidy lines the cards up in one step" {
  tab = open_tab("/")
  tab.press_in("Alpenblick", "down")
  tab.click("Tidy")
  expect tab.bounding_box("Alpenblick").y == tab.bounding_box("Boussole").y
  tab.click("Undo")
  expect tab.bounding_box("Alpenblick").y > tab.bounding_box("Boussole").y
}
