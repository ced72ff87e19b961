// The page: a canvas that fills the window, with the controls over it.
import browser
import ./game

view Page() {
  <main class="dark">
    <canvas
      role="img"
      aria-label="Hens on one rim of a canyon bounce their eggs over trampolines to baskets on the other."
      on.mount={game.show_on(element)}
    ></canvas>
    if game.has_gpu == false {
      <p class="no-gpu" role="alert">"This page needs a browser with WebGPU."</p>
    }
  </main>
}
