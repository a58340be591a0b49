import test_tabs { BrowserTab, css, open_tab }

with test_tabs

// How many separate shapes a path has.
fn shapes_in(tab: BrowserTab, selector: Str) -> Size {
  (tab.attribute(css(selector), "d") else "").bytes.count(byte => byte == 'M')
}

test "every reading is drawn, and the trail is broken at the gap" {
  tab = open_tab("/")

  // The shift lasts 6,347 s. That's 1,269 readings, less 38 in an outage of 190 s.
  expect shapes_in(tab, ".readings") == 1231
  expect shapes_in(tab, ".trail") == 2
  expect shapes_in(tab, ".jolts") == 3
}

test "the planned route goes down Medlar Close, and the matched path doesn't" {
  tab = open_tab("/")
  expect tab.count(css("[data-layer=matched] .lane")) == 0
  tab.click("Matched path")
  tab.click("Readings")
  expect tab.count(css(".readings")) == 0
  expect is_in_medlar_close(tab, "plan") and not is_in_medlar_close(tab, "matched")
}

test "the matched path is dashed across the gap" {
  tab = open_tab("/")
  tab.click("Matched path")
  expect shapes_in(tab, "[data-layer=matched] .lane") == 2 and tab.count(css(".guess")) == 1
}

fn is_in_medlar_close(tab: BrowserTab, layer: Str) -> Bool {
  drawn = tab.attribute(css("[data-layer={layer}] .lane"), "d") else panic("the layer is showing")
  drawn.split('L').any(point => {
    (x, some(y)) = point.cut(' ') else return false
    (x.to_float() else 0.0) > 930.0 and (y.to_float() else 0.0) > 500.0
  })
}

test "a replay draws only what has happened so far" {
  tab = open_tab("/")
  tab.type("Time of day", "{7 * 3600 + 20}")

  // After 20 s, the truck is only just out of the depot's drive.
  expect shapes_in(tab, ".readings") == 4 and shapes_in(tab, ".lifts") == 0
}
