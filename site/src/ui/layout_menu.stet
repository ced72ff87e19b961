// The menu of layouts, the question before one replaces the player's work, and the toast after it.
import icons { Icon }
import widgets/dialog
import widgets/menus
import widgets/toasts
import ../game
import ../rules/layouts { Layout, is_ready_made }
import ../saving

// How many changes had been made once the last layout was built.
var changes_with_layout = 0

pub view LayoutMenu() {
  <menus.Menu class="ghost" aria-label="Layouts">
    view label() {
      <Icon name={icons.waypoints}/><span class="word">"Layouts"</span>
    }
    for layout in Layout.all {
      <menus.MenuItem on.click={switch_to(layout)}>{layout.title}</menus.MenuItem>
    }
  </menus.Menu>
}

action switch_to(layout: Layout) {
  restart if running

  if not await may_replace_canyon() { return }
  before = game.build(layout.blueprint())
  @changes_with_layout = game.changes

  if not await toasts.show_with_button("The layout is now “{layout.title}”.", "Undo") { return }
  if await may_replace_canyon() { game.go_back_to(before) }
}

// The toast goes once the toolbar's Undo has taken back its layout.
task withdraw_toast {
  run while game.changes < @changes_with_layout

  switch_to.stop()
}

// Both the check and the answer are about the newest canyon, whichever tab made it.
fn may_replace_canyon() -> Bool {
  await saving.sync()
  if is_ready_made(game.network) { return true }
  is_agreed = await dialog.confirm(
    "Replace the canyon that you built?",
    detail: "Only one canyon is kept.",
    accept: "Replace it",
    decline: "Keep it",
    is_destructive: true,
  )
  if is_agreed { await saving.sync() }
  is_agreed
}
