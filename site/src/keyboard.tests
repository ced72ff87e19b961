// Plays with no pointer. These tests draw nothing, so they need no GPU.
import test_tabs { css, open_tab }
import ./looking { choose_layout, saved_canyon }
import ./rules/blueprint { Link }
import ./rules/canyon { nest, peg }

with test_tabs

test "the keys link a nest to a peg, and go on from there" {
  tab = open_tab("/")
  choose_layout(tab, "Empty canyon")
  tab.focus(css("canvas"))
  for key in ["down", "enter", "right", "enter", "space", "right", "space"] { tab.press(key) }
  expect saved_canyon(tab).links
    == [Link { from: nest(:yellow), to: peg(0, 0) }, Link { from: peg(0, 0), to: peg(0, 1) }]
}
