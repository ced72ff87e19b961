// The page: a canvas that fills the window, with the controls over it.
import browser
import widgets/dialog
import widgets/shortcuts
import widgets/toasts
import widgets/tooltips
import ./frames
import ./game
import ./history { History }
import ./rules/layouts { is_ready_made }
import ./rules/relay { Relay }
import ./saving
import ./ui/board { Board }
import ./ui/commands
import ./ui/help { Help }
import ./ui/hints
import ./ui/keyboard
import ./ui/pointer
import ./ui/scoreboard { Scoreboard }
import ./ui/slots { Slots }
import ./ui/ticket { Ticket }
import ./ui/toolbar { Toolbar }
import ./ui/tools
import ./world { World }

// The page makes one world, as it opens. A new one would have none of the eggs that are in the air.
claim never uses World.new except [game.opening_world]

// So what's claimed of a tick is true of every beat.
claim never uses Relay.advance except [World.tick]
claim never uses Relay.launch except [World.tick]

// No change goes around the history.
claim never uses World.apply except [History.apply]
claim never uses World.build except [World.new, History.build, History.catch_up, history.restore]
claim never uses history.restore except [History.undo, History.go_back_to]
claim never uses History.catch_up except [game.catch_up]
claim never uses game.catch_up except [saving.take_up_news]

// Neither a layout nor its toast replaces the player's own work unless they've agreed to it.
claim before History.build(_, _, _) { is_ready_made returned true or dialog.confirm returned true }

claim before History.go_back_to(_, _, _) {
  is_ready_made returned true or dialog.confirm returned true
}

// These two claim to save the canyon that they leave.
claim never uses History.undo except [game.undo]
claim never uses History.go_back_to except [game.go_back_to]

view Page() {
  var keys = shortcuts.Listener()
  live advice = hints.advice(game.warnings, game.full_nests)
  live hint = hints.hint(tools.hand, game.network, game.leaving, @advice)

  <main
    class="dark"
    on.keydown={
      if @keys.press(event, commands.all_shortcuts) is some(command) { commands.run(command) }
    }
  >
    <canvas
      role="application"
      tabindex="0"
      aria-describedby="keys"
      aria-label="Hens on one rim of a canyon bounce their eggs over trampolines to baskets on the other."
      on.mount={frames.show_on(element)}
      on.pointerdown={pointer.press(event)}
      on.pointermove={pointer.move(event)}
      on.pointerup={pointer.lift(event)}
      on.pointercancel={pointer.cancel(event)}
      // Or a tap would go on to click any slot that it had brought up under the finger.
      on.touchend={event.prevent_default()}
      on.wheel={pointer.turn_wheel(event)}
      on.pointerleave={tools.withdraw()}
      on.keydown={keyboard.press(event)}
      on.blur={tools.withdraw()}
    ></canvas>
    <header>
      <h1>"Egg Relay Canyon"</h1>
      <Scoreboard/>
      <div class="notes">
        if board.is_open {
          <Board/>
        } else {
          <Ticket/>
          <Slots/>
        }
        <p id="keys">{hints.keys}</p>
        <p class="pinch">"Pinch to zoom in on the pegs."</p>
      </div>
    </header>
    <footer>
      <p class="hint">{@hint}</p>
      <Toolbar/>
    </footer>
    if frames.has_gpu == false {
      <p class="no-gpu" role="alert">"This page needs a browser with WebGPU."</p>
    }
    <Help/>
    <dialog.ConfirmDialog/>
    <toasts.ToastList/>
    <tooltips.Tooltips/>
  </main>
}
