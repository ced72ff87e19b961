// Opens the page for a test, and reads what it has saved.
import json
import test_tabs { BrowserTab, open_blank_tab, open_tab, wait }
import ../rules/blueprint { Blueprint }
import ../rules/layouts { Layout }

// The GPU is slow, so the window is small, though it shows the whole sky, and nothing is drawn
// until a test asks.
pub fn open_canyon(width: Int = 840, height: Int = 500, saved: Blueprint? = none) -> BrowserTab {
  tab = open_blank_tab()
  if saved is some(blueprint) { tab.store(:local, "canyon", json.encode(blueprint)) }
  tab.add_gpu()
  tab.resize(width, height)
  tab.set_frame_rate(6)
  tab.visit("/")
  tab.set_gpu_drawing(false)
  wait(500ms)
  tab
}

// It's saved as it was before cogs could be set.
pub fn open_saved(layout: Layout) -> BrowserTab {
  (tab, blueprint) = (open_tab("/"), layout.blueprint())
  (trampolines, links) = (json.encode(blueprint.trampolines), json.encode(blueprint.links))
  tab.store(:local, "canyon", "\{\"trampolines\":{trampolines},\"links\":{links}}")
  tab.reload()
  tab
}

// Until the page saves one, it's the one that the test began with.
pub fn saved_canyon(tab: BrowserTab) -> Blueprint {
  text = tab.stored(:unsent, "canyon") else tab.stored(:local, "canyon")
  json.decode<Blueprint>(text else panic("nothing is saved"))
}
