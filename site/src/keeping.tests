// Nothing that the player has built should be lost.
import test_tabs { open_tab }
import ./looking { choose_layout, link_by_keys, saved_canyon }
import ./rules/blueprint { Link }
import ./rules/canyon { nest, peg }

with test_tabs

test "a change in one tab keeps what was built in another" {
  (first, second) = (open_tab("/"), open_tab("/"))
  choose_layout(first, "Empty canyon")
  link_by_keys(first, nest(:red), peg(0, 2))
  link_by_keys(second, nest(:yellow), peg(1, 2))
  expect saved_canyon(first).links
    == [Link { from: nest(:red), to: peg(0, 2) }, Link { from: nest(:yellow), to: peg(1, 2) }]
}
