import test_tabs { css, open_tab }
import ./rules/season

with test_tabs

test "every egg has a curve, drawn from its own weighings" {
  tab = open_tab("/")
  expect tab.count(css(".curve")) == 1080
  expect tab.count(css(".curve.incubating")) == 6 * 36

  youngest = season.make(1)[1079].curve
  expect tab.attribute(css(".curve[data-egg='1080']"), "points")
    == "0,0 1,{youngest[1]} 2,{youngest[2]} 3,{youngest[3]}"
}
