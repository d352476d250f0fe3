import test_tabs
import ./testing/hand { mouse_on }
import ./testing/tabs { census_of, copy_link, open_finished, tilts }

with test_tabs

test "the design is still there after a reload, even in the middle of typing" {
  set_time_limit(120s)
  tab = open_finished()
  tab.click("Two halves")
  tab.type("Name", "Oak")
  tab.reload()
  expect tilts(tab) == ["-10°", "10°"] and tab.value("Name") == "Oak"
  tab.click("Island")
  tab.click("Undo")
  tab.reload()
  expect tilts(tab) == ["-10°", "10°"]
}

test "with two tabs open, each keeps its own comb, and the one that was changed last is saved" {
  set_time_limit(120s)
  (first, second) = (open_finished(), open_finished())
  first.click("Two halves")
  second.click("Hanging")
  expect tilts(first) == ["-10°", "10°"]
  first.click("Jar")
  expect tilts(second) == ["12°", "-8°", "20°"]
  second.reload()
  expect tilts(second) == ["-10°", "10°"] and second.attribute("Jar", "aria-pressed") == "true"
}

test "a tab that was left open doesn't put another tab's work beyond Undo" {
  set_time_limit(120s)
  (forgotten, other) = (open_finished(), open_finished())
  other.click("Two halves")
  other.close()
  forgotten.click("Jar")
  forgotten.click("Undo")
  forgotten.click("Undo")
  expect tilts(forgotten) == ["-10°", "10°"]
}

test "a link shows the same comb, and replaces one's own only when it's edited" {
  set_time_limit(120s)
  tab = open_finished()
  tab.click("Hanging")
  (link, census) = (copy_link(tab), census_of(tab))
  tab.click("Two halves")

  tab.visit(link)
  expect census_of(tab) == census
  tab.click("Wild")
  tab.visit("/")
  expect tilts(tab) == ["-10°", "10°"]

  tab.visit(link)
  tab.click("Remove start 1")
  tab.reload()
  expect tilts(tab) == ["-8°", "20°"]
}

test "Undo goes back from a link to one's own design" {
  set_time_limit(120s)
  tab = open_finished()
  link = copy_link(tab)
  tab.click("Two halves")
  tab.visit(link)
  tab.click("Jar")
  tab.click("Undo")
  tab.click("Undo")
  expect tilts(tab) == ["-10°", "10°"]
}

test "Undo goes back from a link to one's own design, even if that's newer than the link's tab" {
  set_time_limit(120s)
  (own, other) = (open_finished(), open_finished())
  other.visit(copy_link(own))
  own.click("Two halves")
  own.close()
  other.click("Jar")
  other.click("Undo")
  other.click("Undo")
  expect tilts(other) == ["-10°", "10°"]
}

test "a drag that's canceled on a link's comb leaves one's own design saved" {
  set_time_limit(120s)
  tab = open_finished()
  link = copy_link(tab)
  tab.click("Two halves")
  tab.visit(link)
  hand = mouse_on(tab)
  hand.press(hand.over(-31.0, -19.0))
  hand.move_to(hand.over(-10.0, 5.0))
  tab.press("escape")
  hand.let_go()
  expect tab.address() == link
  tab.visit("/")
  expect tilts(tab) == ["-10°", "10°"]
}

test "a letter that's typed on a link's label and deleted again leaves one's own design saved" {
  set_time_limit(120s)
  tab = open_finished()
  link = copy_link(tab)
  tab.click("Two halves")
  tab.visit(link)
  tab.type("Name", "O")
  tab.press("backspace")
  tab.visit("/")
  expect tilts(tab) == ["-10°", "10°"]
}

test "Undo and Redo between a link's comb and one's own leave one's own saved" {
  set_time_limit(120s)
  tab = open_finished()
  link = copy_link(tab)
  tab.click("Two halves")
  tab.visit(link)
  tab.click("Undo")
  tab.click("Redo")
  expect tilts(tab) == ["-14°", "8°", "26°"]
  tab.visit("/")
  expect tilts(tab) == ["-10°", "10°"]
}

test "an edit says so if it replaces a saved design that wasn't showing, and only then" {
  set_time_limit(120s)
  warning = "This replaces the comb that you had saved. Undo leads back to it, until you leave."
  tab = open_finished()
  link = copy_link(tab)
  tab.visit(link)
  tab.click("Heart")
  tab.click("Two halves")
  expect not tab.is_visible(warning)

  tab.visit(link)
  expect not tab.is_visible(warning)
  tab.click("Jar")
  expect tab.is_visible(warning)

  tab.reload()
  tab.store(:local, "design", `{"plan":{"starts":[{"at":{"x":0,"y":0}}]}}`)
  expect not tab.is_visible(warning)
  tab.click("Drop")
  expect tab.is_visible(warning)
}

// A test can't serve the site from a folder, but it can give the page another path.
test "editing a link's comb leaves the page at its own path, for a reload and for the next link" {
  set_time_limit(120s)
  tab = open_finished()
  tab.visit("/combs" + copy_link(tab)[1..])
  tab.click("Jar")
  expect tab.address() == "/combs"
  tab.click("Copy link")
  expect (tab.copied() else "").contains("/combs?comb=")
}

test "a link that was cut short says so, and leaves one's own design" {
  set_time_limit(120s)
  tab = open_finished()
  link = copy_link(tab)
  tab.click("Two halves")
  tab.visit(link.first_bytes(60))
  expect tab.is_visible("That link is damaged, so its comb can't be shown.")
  expect tilts(tab) == ["-10°", "10°"]
  tab.click("Jar")
  tab.click("Undo")
  expect tab.address() == "/"
}

test "the page works when what's stored is damaged, or nothing more can be stored" {
  set_time_limit(120s)
  tab = open_finished()
  tab.store(:local, "design", `{"plan":{"starts":[]}}`)
  tab.reload()
  tab.set_storage_full(true)
  tab.click("Remove start 1")
  expect tilts(tab) == ["8°", "26°"]

  // Saves that failed add no steps, and the next one that works has all the changes.
  tab.click("Jar")
  tab.click("Undo")
  tab.click("Undo")
  expect tilts(tab).size == 3 and tab.is_disabled("Undo")
  tab.click("Redo")
  tab.set_storage_full(false)
  tab.click("Heart")
  tab.reload()
  expect tilts(tab) == ["8°", "26°"]
}
