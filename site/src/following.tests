// Follows an egg, and reads its ticket.
import test_tabs { css }
import ./helpers/acting { link_by_keys, step_to, tap }
import ./helpers/looking { color_by, draw }
import ./helpers/reading { count }
import ./helpers/visiting { empty, open_canyon }
import ./rules/canyon { Stop, basket, nest, peg }
import ./scene/curve { Curve }

with test_tabs

test "a tapped egg shows its ticket and the rest of its route" {
  set_time_limit(12m)
  tab = open_canyon(has_gpu: true)
  tab.click("Step one beat")
  beat = count(tab, "Beat")
  tab.click("Follow")
  tap(tab, Curve(peg(5, 3), peg(5, 8), 16).at(2))
  expect tab.texts(css(".ticket h2")) == ["Damson's egg"]
  expect tab.texts(css(".ticket span"))
    == ["Nest", "Cable 6, peg 4", "Cable 6, peg 9", "Cable 4, peg 13", "Basket"]
  expect tab.texts(css(".ticket b"))[1..3] == ["beat {beat - 2}", "beat {beat + 14}"]
  expect tab.count(css(".punched")) == 2
  draw(tab)
  expect color_by(tab, peg(5, 8), 0, 44).b > 190 and color_by(tab, peg(5, 3), 0, 44).b < 120

  tab.click("Build")
  expect tab.count(css(".ticket")) == 0
}

test "a ticket lasts through the beat that its egg arrives on, and is then the newest egg's" {
  set_time_limit(5m)
  tab = open_canyon(saved: empty)
  route: List<Stop> = [nest(:red), peg(0, 2), peg(2, 6), peg(2, 10), basket(:red)]
  for i in 1..route.size { link_by_keys(tab, route[i - 1], route[i]) }
  step_to(tab, 81)
  tab.press("f")
  headlines = css(".ticket dl > div")
  step_to(tab, 144)
  expect tab.texts(headlines)[1] == "Arrives beat 144"
  step_to(tab, 145)
  expect tab.texts(headlines) == ["Next: Cable 1, peg 3 beat 161", "Arrives beat 208"]
}
