import test_tabs { BrowserTab, css, open_blank_tab, wait }

with test_tabs

fn open_phone(width: Int, height: Int) -> BrowserTab {
  tab = open_blank_tab()
  tab.resize(width, height)
  tab.visit("/")
  wait(1s)
  tab
}

test "on a phone, the farthest name can be read, and the buttons are clear of the picture" {
  (width, height) = each((360, 740), (390, 800), (800, 390))
  tab = open_phone(width, height)
  farthest = tab.texts(css(".podium-view .name"))[0]

  // A line of text is taller than its letters, so 12 pixels is for letters of about 11.
  expect tab.bounding_box(css(".podium-view .name", text: farthest)).height >= 12.0
  frame = tab.bounding_box(css(".zoomable-frame"))
  expect tab.bounding_box("Zoom in").y >= frame.y + frame.height
  expect tab.bounding_box(css(".podium-view")).y <= frame.y + 1.0
  expect not tab.overflows_horizontally(css("html"))
}

test "on a phone, Show all brings every singer into the frame" {
  tab = open_phone(390, 800)
  tab.click("Show all")
  wait(1s)
  (frame, picture) =
    (tab.bounding_box(css(".zoomable-frame")), tab.bounding_box(css(".podium-view")))
  expect picture.width <= frame.width and picture.height <= frame.height
}
