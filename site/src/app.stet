// The page.
import browser
import site
import ./player

const config = site.Config { wasm: ["site/src/darkroom"] }

view Page() {
  <main class="darkroom dark">
    <div class="dish">
      <canvas
        id="dish"
        role="img"
        aria-label="A dish of swimming algae, which gather into a green picture of the slide."
        on.mount={player.show_dish_on(element)}
      ></canvas>
      if player.has_gpu == false {
        <p class="alert">"This page needs a browser with WebGPU."</p>
      }
    </div>
  </main>
}
