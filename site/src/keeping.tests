import codec
import sha256 { sha256 }
import test_tabs { css, role, wait }
import ./geometry { crosses_itself, encloses, meeting_in }
import ./painting { paths_in }
import ./point { Outline }
import ./steps { drawn, hole_to_hang, open_studio, outline_only, write }

with test_tabs

test "the saved picture is the whole peel in one piece, on A4, even if it isn't pared yet" {
  tab = open_studio()
  write(tab, "O<3")
  tab.click("Save the picture")
  [file] = tab.downloads() else panic("one file should be saved")
  text = file.text()
  expect file.name == "one-long-peel-ornament.svg"
  expect text.contains(`width="297mm" height="210mm" viewBox="0 0 11880 8400"`)
  expect text.contains("<title>A peel that says: O&lt;3</title>")

  [[outline], holes] = paths_in(text) else panic("the peel should be one outline")
  expect not crosses_itself(outline) and holes.size == 2 + 2 + 2
  expect holes.all(hole => hole.all(point => encloses(outline, point)))
  expect outline.all(point => 600.0 <= point.x <= 11_280.0 and 600.0 <= point.y <= 7800.0)
  expect holes == drawn(tab, ".keepsake .holes")
}

test "the wreath is saved while it's showing, in color or as an outline" {
  tab = open_studio()
  write(tab, "Hi")
  tab.click("Damson paper")
  tab.click("Wreath")
  tab.click("Save the picture")
  tab.click(outline_only)
  tab.click("Save the picture")
  [colored, outlined] = tab.downloads() else panic("two files should be saved")
  expect colored.name == "one-long-peel-wreath.svg"
  expect colored.text().contains("url(#paper-1)") and not outlined.text().contains("url(")
  expect paths_in(outlined.text()).count(holes => holes.size == 4) == 8
  expect paths_in(colored.text()).all(outlines => meeting_in(outlines) is none)
}

test "a printout has the ornament, and none of the controls" {
  tab = open_studio()
  tab.click("Print")
  expect tab.is_visible("Save the picture") and tab.is_visible("Zoom in")
  tab.set_printing(true)
  expect tab.is_visible(css(".keepsake"))
  expect not tab.is_visible("Save the picture") and not tab.is_visible("Zoom in")
}

test "the browser's own Print has the whole ornament, even from a close-up" {
  tab = open_studio()
  for button in ["Ornament", "Zoom in"] { tab.click(button) }
  wait(1s)
  tab.set_printing(true)
  expect tab.bounding_box(css(".keepsake")).width <= tab.bounding_box(css(".frame")).width
}

test "a printout is laid out the same however the picture was zoomed and moved" {
  tab = open_studio()
  tab.click(each("Ornament", "Wreath"))
  tab.set_printing(true)
  whole = tab.bounding_box(css(".keepsake"))
  for key in ["+", "left", "+", "down", "+", "-"] {
    tab.set_printing(false)
    tab.press_in(role(:group, "Close-up"), key)
    wait(1s)
    expect tab.bounding_box(css(".keepsake")).width > tab.bounding_box(css(".frame")).width
    tab.set_printing(true)
    expect tab.bounding_box(css(".keepsake")) == whole
  }
}

test "the edge of a peel in a printed wreath doesn't meet itself" {
  tab = open_studio()
  for button in ["Wreath", "Print"] { tab.click(button) }
  expect meeting_in(drawn(tab, ".piece:last-of-type .paper")) == none
}

// So what's tested of the files holds for the printouts too.
test "a printout has exactly the cuts of the saved file" {
  tab = open_studio()
  write(tab, each("", "Zoë & Bob"))
  for button in ["Pip", "Fill the gaps", each("Ornament", "Wreath"), "Save the picture", "Print"] {
    tab.click(button)
  }

  var printed = List<List<Outline>>()
  for i in 1..=tab.count(css(".piece")) {
    for part in ["paper", "holes"] { printed.push(drawn(tab, ".piece:nth-of-type({i}) .{part}")) }
  }

  expect printed == paths_in(tab.downloads()[0].text())[tab.count(css(".keepsake .leaf"))..]
}

test "names are cut with their own letters, and no two of their cuts meet" {
  tab = open_studio()
  write(tab, "Åsa Dvořák Đorđe Þóra Sigurður")
  expect tab.count(css(".writing .notes p")) == 0
  tab.click("Save the picture")
  file = tab.downloads()[0].text()
  expect file.contains("<title>A peel that says: ÅSA DVOŘÁK ĐORĐE ÞÓRA SIGURÐUR</title>")
  expect meeting_in(paths_in(file).flat_map(cuts => cuts)) == none
}

fn fingerprint(file: [u8]) -> Text { codec.hex(sha256(file)[..8]) }

// These are the fingerprints of the files that were saved before there was a choice of size.
test "on one sheet of A4, the sample's files are just as they always were" {
  (picture, colored, outlined) = each(
    ("Ornament", "ea63dc4cc7555cf2", "6ce1841db35c15dd"),
    ("Wreath", "a1162e35d19fe588", "229b398047caed6d"),
  )

  tab = open_studio()
  for button in [picture, "Save the picture", outline_only, "Save the picture"] {
    tab.click(button)
  }

  expect tab.downloads().map(file => fingerprint(file.body)) == [colored, outlined]
}

test "with cutouts, the hole and a size of one's own, the files are the same to the byte" {
  set_time_limit(120s)
  tab = open_studio()
  for button in ["Green paper", "Fill the gaps"] { tab.click(button) }
  for (label, value) in [("Sheet", "Letter"), ("Print size", "My own")] { tab.type(label, value) }
  tab.click(hole_to_hang)
  expect tab.is_visible("Its thinnest tie is 0.56 mm.")
  ornament = steps.save(tab)
  expect ornament.size == 63_311 and fingerprint(ornament) == "8f3218f0ec49cd6a"

  for button in ["Wreath", "Mix the papers"] { tab.click(button) }
  expect fingerprint(steps.save(tab)) == "9113832eeb61ac63"
  tab.click(outline_only)
  expect fingerprint(steps.save(tab)) == "7f9838321ca0247c"
}
