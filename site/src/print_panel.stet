import browser
import icons { Icon }
import ./changeover
import ./player
import ./presses
import ./snapshot { Census }
import ./studio
import ./tone_controls { ToneControls }

// A click anywhere in the panel bubbles up to the section, and takes over from the artist.
// Positive and Negative rely on that. The other buttons have already taken over by then.
pub view PrintPanel() {
  <section aria-labelledby="print-title" on.click={presses.take_over()}>
    <h2 id="print-title">"Print"</h2>
    <div class="beside">
      <canvas
        id="print"
        role="img"
        aria-label="The paper on the floor of the dish, with the cells that have settled on it."
        on.mount={player.show(:print, element)}
      ></canvas>
      <div class="actions">
        <button class="primary" disabled={changeover.due != :nothing} on.click={presses.settle()}>
          <Icon name={icons.arrow_down_to_line}/>"Settle"
        </button>
        <button
          disabled={studio.census.settled == 0 or changeover.is_hanging}
          on.click={presses.hang_up()}
        >
          <Icon name={icons.paperclip}/>"Hang up"
        </button>
        <small class="muted" role="status">
          if changeover.is_hanging and studio.is_settling {
            "Waiting for the last cells to land."
          } else if studio.was_settle_empty {
            <span class="news">"No cell sank. Only fed cells settle."</span>
          } else {
            "A third of the fed cells sink each time."
          }
        </small>
      </div>
    </div>
    <ToneControls/>
    <Count census={studio.census}/>
  </section>
}

view Count(census: Census) {
  <div class="census" aria-hidden="true">
    <div class="hungry" style.flex-grow={census.hungry}></div>
    <div class="content" style.flex-grow={census.content}></div>
    <div class="overexposed" style.flex-grow={census.overexposed}></div>
    <div class="settled" style.flex-grow={census.settled}></div>
  </div>
  <p class="sum">
    <span><b>{census.swimming().with_commas()}</b>" swimming"</span>
    "+"
    <span><b>{census.settled.with_commas()}</b>" settled"</span>
    "="
    <span><b>{census.poured.with_commas()}</b>" poured in"</span>
  </p>
}
