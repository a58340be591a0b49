import test_tabs { css, open_tab }
import ./steps { encloses }

with test_tabs

test "the help opens at its top, and says what Emptied after all does" {
  tab = open_tab("/")
  tab.press("?")
  expect tab.has_text(
    css(".help"),
    "“Emptied after all” closes their call. It marks their curb as collected only if that’s Unknown",
  )
  expect encloses(tab.bounding_box(css(".help")), tab.bounding_box(css(".help h2")))
}
