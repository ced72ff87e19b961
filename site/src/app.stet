// The page: a canvas that fills the window, with the controls over it.
import browser
import widgets/shortcuts
import widgets/tooltips
import ./game
import ./ui/commands
import ./ui/scoreboard { Scoreboard }
import ./ui/toolbar { Toolbar }

view Page() {
  var keys = shortcuts.Listener()

  <main
    class="dark"
    on.keydown={
      if @keys.press(event, commands.all_shortcuts) is some(command) { commands.run(command) }
    }
  >
    <canvas
      role="img"
      aria-label="Hens on one rim of a canyon bounce their eggs over trampolines to baskets on the other."
      on.mount={game.show_on(element)}
    ></canvas>
    <header>
      <h1>"Egg Relay Canyon"</h1>
      <Scoreboard/>
    </header>
    <footer>
      <Toolbar/>
    </footer>
    if game.has_gpu == false {
      <p class="no-gpu" role="alert">"This page needs a browser with WebGPU."</p>
    }
    <tooltips.Tooltips/>
  </main>
}
