// Opening a link, including one that's damaged or was made by an earlier version of the page.
import codec
import test_tabs
import ./testing/png { is_600_dots_to_the_inch }
import ./testing/tabs { copy_link, enter, open_finished, pressed_in, save, tilts }

with test_tabs

// A test can't serve the site from a folder, but it can give the page another path.
test "editing a link's comb leaves the page at its own path, for a reload and for the next link" {
  set_time_limit(120s)
  tab = open_finished()
  tab.visit("/combs" + copy_link(tab)[1..])
  tab.click("Jar")
  expect tab.address() == "/combs"
  tab.click("Copy link")
  expect (tab.copied() else "").contains("/combs?comb=")
}

test "a link that was cut short says so, and leaves one's own design" {
  set_time_limit(120s)
  tab = open_finished()
  link = copy_link(tab)
  tab.click("Two halves")
  tab.visit(link.first_bytes(60))
  expect tab.is_visible("That link is damaged, so its comb can't be shown.")
  expect tilts(tab) == ["-10°", "10°"]
  tab.click("Jar")
  tab.click("Undo")
  expect tab.address() == "/"
}

// This was copied before there were formats. It's Three ways, named Oak.
const before_formats = "/?comb=eyJwbGFuIjp7InN0YXJ0cyI6W3siYXQiOnsieCI6LTMxMDAsInkiOi0xOTAwfSwidGlsdCI6LTE0LCJzaXplIjoid29ya2VyIn0seyJhdCI6eyJ4IjozMDAwLCJ5IjotMjUwMH0sInRpbHQiOjgsInNpemUiOiJkcm9uZSJ9LHsiYXQiOnsieCI6MzAwLCJ5IjozMzAwfSwidGlsdCI6MjYsInNpemUiOiJ3b3JrZXIifV0sIndvcmtlcl93aWR0aCI6NTQwLCJkcm9uZV93aWR0aCI6NjkwLCJzcXVlZXplIjo3MH0sIm91dGxpbmUiOiJoZXhhZ29uIiwibmVzdCI6eyJhdCI6eyJ4IjowLCJ5IjoxNTAwfSwiYnJvb2QiOjE0LCJwb2xsZW4iOjEwfSwiaG9uZXkiOiJjbG92ZXIiLCJtYXJrc19vZGRfY2VsbHMiOnRydWUsInRyYWNlc19saW5lcyI6ZmFsc2UsImJhY2tkcm9wIjoiZGFyayIsInRpdGxlIjoiT2FrIiwic3VidGl0bGUiOiIifQ"

test "an older link opens as a picture, which is the same after a visit to Jar" {
  set_time_limit(240s)
  tab = open_finished()
  tab.visit(before_formats)
  expect tab.attribute("Picture format", "aria-pressed") == "true" and tab.is_disabled("Save sheet")
  first = save(tab)
  expect first.name == "oak.png" and not is_600_dots_to_the_inch(first)
  expect first.body.be32(16) == 2400 and first.body.be32(20) == 2760
  tab.click("Jar format")
  enter(tab, "Weight", "340")
  tab.click("Picture format")
  expect save(tab) == first
}

// This was copied before there were styles. It's Two halves.
const before_styles = "/?comb=eyJwbGFuIjp7InN0YXJ0cyI6W3siYXQiOnsieCI6LTI5MDAsInkiOi0yMjAwfSwidGlsdCI6LTEwLCJzaXplIjoid29ya2VyIn0seyJhdCI6eyJ4IjoyOTAwLCJ5IjotMjIwMH0sInRpbHQiOjEwLCJzaXplIjoid29ya2VyIn1dLCJ3b3JrZXJfd2lkdGgiOjU0MCwiZHJvbmVfd2lkdGgiOjY5MCwic3F1ZWV6ZSI6NzB9LCJvdXRsaW5lIjoiaGVhcnQiLCJuZXN0Ijp7ImF0Ijp7IngiOjAsInkiOjI4MDB9LCJicm9vZCI6NywicG9sbGVuIjo5fSwiaG9uZXkiOiJoZWF0aGVyIiwibWFya3Nfb2RkX2NlbGxzIjp0cnVlLCJ0cmFjZXNfbGluZXMiOmZhbHNlLCJiYWNrZHJvcCI6ImRhcmsiLCJ0aXRsZSI6IiIsInN1YnRpdGxlIjoiIiwiZm9ybWF0IjoicGljdHVyZSIsImphcl93aWR0aCI6OTAsImphcl9oZWlnaHQiOjYwLCJsaWRfZGlhbWV0ZXIiOjYwLCJwcm9kdWNlciI6IiIsImJhdGNoIjoiIiwicGFwZXIiOiJhNCJ9"

test "an older link opens as Numbered, and its picture is the same after a visit to Gold" {
  set_time_limit(240s)
  tab = open_finished()
  tab.click("Two halves")
  numbered = save(tab)
  tab.click("Gold")
  tab.visit(before_styles)
  expect pressed_in(tab, "Style of the marks") == ["Numbered"] and save(tab) == numbered
  tab.click("Gold")
  expect save(tab) != numbered
  tab.click("Numbered")
  expect save(tab) == numbered
}

test "a design that was kept before there were styles opens as Numbered" {
  tab = open_finished()
  older = codec.from_base64_exact(before_styles[7..], codec.base64_url_safe)?.utf8_lossy()
  tab.store(:local, "design", older)
  tab.reload()
  expect pressed_in(tab, "Style of the marks") == ["Numbered"] and tilts(tab) == ["-10°", "10°"]
}
