import browser
import ./cell { Cell, Facing }
import ./mind
import ./player
import ./studio

pub view MicroscopePanel() {
  <section aria-labelledby="microscope-title">
    <header>
      <h2 id="microscope-title">"Microscope"</h2>
      <label>
        <input
          type="checkbox"
          role="switch"
          checked={player.is_slow}
          on.change={player.slow_down(checked)}
        />
        "Slow motion"
      </label>
    </header>
    <canvas
      id="microscope"
      role="img"
      aria-label="One cell, close up, with a red eyespot that goes round as it rolls."
      on.mount={player.show(:microscope, element)}
    ></canvas>
    if studio.subject is some(subject) {
      <Thoughts subject={subject}/>
    } else {
      <p class="muted">"No cell is swimming."</p>
    }
    <figure>
      <canvas
        id="slice"
        role="img"
        aria-label="A slice through the dish, where beams of light dim as they pass each cell."
        on.mount={player.show(:slice, element)}
      ></canvas>
      <figcaption>"From the side: each shades those below."</figcaption>
    </figure>
  </section>
}

// All that the cell knows: two readings in each direction, and its energy.
view Thoughts(subject: Cell) {
  <div class="thoughts {subject.mind.mood().name}">
    for facing in Facing.all {
      <div class.latest={facing.next == subject.facing}>
        <div class="bars">
          <div style.height="{height_of(subject.reading(facing, rolls_ago: 1))}%"></div>
          <div style.height="{height_of(subject.reading(facing, rolls_ago: 0))}%"></div>
        </div>
        {facing.name}
      </div>
    }
    <div class="energy">
      <div class="bars">
        <div style.height="{100 * subject.mind.energy / mind.full_energy}%"></div>
      </div>
      "energy"
    </div>
  </div>
  <p id="doing" class="muted">{doing(subject)}</p>
}

// Like the eyespot, the bars go by ratios.
fn height_of(reading: mind.Light) -> Int { 100 * reading / (reading + 2000) }

fn doing(subject: Cell) -> Str {
  if subject.is_sinking { return "Settling. It sinks to the paper." }
  match subject.mind.mood() {
    :hungry => "Hungry. It turns to the brighter side."
    :content => "Content. It has stored enough light."
    :overexposed => "Overexposed. It dives for shade."
  }
}
