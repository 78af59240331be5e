import ./lamp { Lamp }
import ./presses
import ./studio

pub view LampPanel() {
  <section aria-labelledby="lamp-title">
    <h2 id="lamp-title">"Lamp"</h2>
    <Rhythm setting={studio.setting}/>
    <div class="dial">
      <label for="brightness">"Brightness"</label>
      <span id="brightness-value">"×{studio.setting.brightness().to_fixed(1)}"</span>
      <input
        id="brightness"
        type="range"
        min={lamp.fewest_stops}
        max={lamp.most_stops}
        step="0.25"
        value={studio.setting.stops}
        on.input={presses.turn_brightness(value)}
      />
    </div>
    <div class="dial">
      <label for="flicker">"Flicker"</label>
      <span id="flicker-value">{rate(studio.setting.hertz)}</span>
      <input
        id="flicker"
        type="range"
        min="0"
        max={lamp.most_hertz}
        step="0.1"
        value={studio.setting.hertz}
        on.input={presses.turn_flicker(value)}
      />
    </div>
    <p id="forecast" class="note">
      if studio.is_toning {
        "The print has the lamp for now. Your settings come back when it ends."
      } else {
        {forecast(studio.setting)}
      }
    </p>
  </section>
}

fn rate(hertz: F64) -> Text {
  if hertz == 0 { "steady" } else { "{hertz.to_fixed(1)} a second" }
}

fn forecast(setting: Lamp) -> Str {
  if setting.hertz >= 1 {
    return "Too fast. The cells mistake flicker for direction, and bolt."
  }

  if setting.stops >= 2.5 {
    return "Fierce. The cells hide under the soot, and make a negative."
  }

  if setting.stops >= 2 {
    return "Glaring. The cells crowd along the edges of the drawing."
  }

  if setting.stops >= 1 {
    return "Too bright. The picture washes out, as the cells leave the clear glass."
  }

  if setting.stops >= 0.75 {
    return "Harsh. Cells turn gold, and dive behind their neighbors."
  }

  if setting.stops == lamp.fewest_stops {
    return "Dim. Nobody gets enough to eat, so nobody stays for long."
  }

  if setting.stops < -1 { return "Dim. The light is barely enough to feed the cells." }

  if setting.hertz > 0 {
    return "A slow pulse. The cells can keep up, and the picture breathes."
  }

  "Comfortable. The cells gather wherever the glass is clear."
}

const plotted_ticks = 4 * lamp.ticks_per_second

// A plot of the lamp's next few seconds. Its height goes by a root, so that any setting fits.
view Rhythm(setting: Lamp) {
  <svg class="rhythm" viewBox="0 0 {plotted_ticks} 20" aria-hidden="true">
    <polygon points="0,20 {plot(setting)} {plotted_ticks},20"/>
  </svg>
}

fn plot(setting: Lamp) -> Text {
  var beat: F32 = 0, points = List<Text>()
  for tick in 0..=plotted_ticks {
    points.push("{tick},{(20 - 8 * setting.power(beat).sqrt().sqrt()).to_fixed(1)}")
    beat = setting.beat_after(beat)
  }

  points.join(" ")
}

expect plot(Lamp {}).starts_with("0,12.0 1,12.0 ")
expect plot(Lamp { stops: 4, hertz: 2.5 }).starts_with("0,4.0 1,2.4 2,1.5 3,1.2 4,1.5 ")
