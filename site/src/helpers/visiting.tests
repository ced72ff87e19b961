// Opens the page for a test, and reads what it has saved.
import json
import test_tabs { BrowserTab, open_blank_tab, wait }
import ../rules/blueprint { Blueprint }
import ../rules/layouts { Layout }

pub const braid = Layout.braid.blueprint()
pub const bottleneck = Layout.bottleneck.blueprint()
pub const carousel = Layout.carousel.blueprint()
pub const empty = Layout.empty.blueprint()

// Without `saved`, it opens whatever this browser has, which on a first visit is Braid. Without a
// GPU, nothing is drawn and the beat stands still. A touch screen gets larger buttons.
pub fn open_canyon(
  saved: Blueprint? = none,
  window: (Int, Int)? = none,
  has_gpu: Bool = false,
  has_touch: Bool = false,
  is_paused: Bool = false,
  browser: Str = "tab",
) -> BrowserTab {
  tab = open_blank_tab(browser: browser)
  if has_touch { tab.add_touch_screen() }

  // The GPU is slow, so the window is small, though it shows the whole sky.
  if has_gpu {
    tab.add_gpu()
    tab.resize(840, 500)
    tab.set_frame_rate(6)
  }

  if window is some((width, height)) { tab.resize(width, height) }
  tab.visit("/")

  // A test can store in :unsent only once the page is open.
  if saved is some(blueprint) {
    store_canyon(tab, blueprint, is_heard: false)
    tab.reload()
  }

  if is_paused { tab.click("Pause") }

  // The first frames fit the canyon to the window, but nothing is drawn until a test asks.
  if has_gpu {
    tab.set_gpu_drawing(false)
    wait(500ms)
  }

  tab
}

// JSON may end in a space, and the page's never does, so this tells a test's canyon from a save.
const tests_mark = " "

// The page takes it for another tab's save.
pub fn store_canyon(tab: BrowserTab, blueprint: Blueprint, is_heard: Bool = true) {
  tab.store(:unsent, "canyon", json.encode(blueprint) + tests_mark, is_heard: is_heard)
}

// Whether what's stored is a page's work, and not the test's.
pub fn has_saved(tab: BrowserTab) -> Bool {
  tab.stored(:unsent, "canyon") is some(text) and not text.ends_with(tests_mark)
}

// It may be the test's own, since the page doesn't write again what's already there.
pub fn stored_canyon(tab: BrowserTab) -> Blueprint {
  json.decode<Blueprint>(tab.stored(:unsent, "canyon") else panic("nothing is stored"))
}

pub fn saved_canyon(tab: BrowserTab) -> Blueprint {
  expect has_saved(tab)
  stored_canyon(tab)
}
