import test_tabs { css, open_tab }
import ./steps { enter_call, open_list, promise }

with test_tabs

test "the return trip opens at its top after a call that was far down the list" {
  tab = open_tab("/")
  enter_call(tab, "17 Orchard Avenue", name: "Mr. Pell", words: "It’s still full.")
  promise(tab, "19 Orchard Avenue")
  promise(tab, "17 Orchard Avenue")
  open_list(tab, "Return trip")
  expect tab.bounding_box(css(".figures")).y > tab.bounding_box(css(".panel-body")).y
}
