// The button that prints in tones, with its choice, and how far it has got.
import ./changeover
import ./presses
import ./studio
import ./tones { Polarity }
import ./toning { fewest_swimmers }

// Why a print can't begin now.
live obstacle: Text? = if changeover.is_hanging {
  "A print is being hung."
} else if changeover.due == :fresh_dish {
  "A fresh dish is on its way."
} else if studio.census.swimming() < fewest_swimmers {
  "Fewer than {fewest_swimmers.with_commas()} cells are swimming. Pour in more to print in tones."
} else if studio.afloat < fewest_swimmers {
  "Sinking cells don't count, and fewer than {fewest_swimmers.with_commas()} others are left. "
    + "Pour in more to print in tones."
} else if @is_slide_even {
  "The slide is one even tone. Draw on it, or pick another."
} else {
  none
}

live is_slide_even = tones.is_even(studio.drawing.slide)

pub view ToneControls() {
  var polarity = Polarity.positive

  <div class="tones">
    <button
      disabled={not studio.is_toning and @obstacle is not none}
      aria-describedby="toning"
      on.click={
        if studio.is_toning { presses.stop_toning() } else { presses.start_toning(@polarity) }
      }
    >
      if studio.is_toning { "Stop" } else { "Print in tones" }
    </button>
    <div class="segmented" role="group" aria-label="Kind of print">
      for choice in Polarity.all {
        <button
          aria-pressed={@polarity == choice}
          disabled={studio.is_toning}
          on.click={@polarity = choice}
        >
          {choice.label}
        </button>
      }
    </div>
    if studio.toning is :running(percent_done) {
      <div class="progress">
        <progress aria-label="Printing in tones" max="100" value={percent_done}></progress>
        <small>"{percent_done}%"</small>
      </div>
    }
    <small id="toning" class="muted" role="status">{note(@polarity)}</small>
  </div>
}

fn note(polarity: Polarity) -> Text {
  match studio.toning {
    :running(_) => "The cells spread out in the dark, and then settle a few at a time."
    :finished => "The print is finished. {@obstacle else ""}".trim()
    :idle => @obstacle else polarity.hint
  }
}
