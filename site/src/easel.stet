// The dish with the tools under it, and the surface that both it and the slide are drawn on.
import browser
import icons { Icon }
import ./artist
import ./changeover
import ./dish
import ./gpu_watch
import ./hand { Tool }
import ./player { Picture }
import ./presses
import ./studio

live caption: Text = if changeover.due == :hanging_for_fresh_dish {
  "The print goes on the line first, and then you get a fresh dish."
} else if hand.tool == :pour and studio.census.swimming() >= dish.most_swimmers {
  "The dish is full. Let some cells settle, to make room."
} else {
  hand.tool.hint
}

pub view Easel() {
  <section class="easel" aria-label="Dish">
    <div
      class="dish"
      tabindex="0"
      role="application"
      aria-label="Your hand over the dish"
      aria-describedby="keys"
      on.keydown={hand.press_key(event)}
      on.keyup={if event.key == " " { hand.release_keys() }}
      on.blur={
        hand.release_keys()
        hand.leave()
      }
    >
      <Surface
        picture={:dish}
        label="A dish of swimming algae, which gather into a green picture of the slide."
      />
      <p id="keys">"Arrows move, faster with Shift. Hold Space to use the tool."</p>
      if gpu_watch.has_gpu == false {
        <p class="alert">"This page needs a browser with WebGPU."</p>
      }
    </div>
    <div class="caption">
      if artist.is_working {
        <p id="remark" role="status">{artist.remark}</p>
        <button class="link" on.click={presses.take_over()}>"Take over"</button>
      } else {
        <p role="status">{@caption}</p>
        <button class="link" on.click={presses.watch_artist()}>"Watch the artist"</button>
      }
    </div>
    <Tools/>
  </section>
}

// A picture of the whole dish, which the hand can work on.
pub view Surface(picture: Picture, label: Str) {
  <div class="surface">
    <canvas
      id={picture.name}
      role="img"
      aria-label={label}
      on.mount={player.show(picture, element)}
      on.pointerdown={hand.press(event)}
      on.pointermove={hand.move(event)}
      on.pointerup={hand.release(event)}
      on.pointercancel={hand.release(event)}
      on.pointerleave={hand.leave()}
    ></canvas>
    <svg viewBox="-4 -4 200 200" aria-hidden="true">
      if picture == :dish and studio.subject is some(subject) {
        <circle class="lens" cx={F64(subject.at.x)} cy={F64(subject.at.y)} r="2.5"/>
      }
      if artist.place is some(at) {
        <circle class="reach" cx={F64(at.x)} cy={F64(at.y)} r="4"/>
      }
      if hand.place is some(at) {
        <circle class="reach" cx={F64(at.x)} cy={F64(at.y)} r={hand.reach}/>
      }
    </svg>
  </div>
}

view Tools() {
  <div class="row tools">
    <div class="segmented" role="group" aria-label="Tool">
      for tool in Tool.all {
        <button aria-pressed={hand.tool == tool} on.click={hand.pick_up(tool)}>
          <ToolIcon tool={tool}/>
          {tool.label}
        </button>
      }
    </div>
    <label class="brush">
      "Brush"
      <input
        type="range"
        min="1"
        max="12"
        step="0.5"
        disabled={hand.tool is not :wipe | :soot}
        value={hand.brush_radius}
        on.input={hand.resize_brush(value)}
      />
    </label>
    <button on.click={presses.start_afresh()}><Icon name={icons.refresh_cw}/>"Fresh dish"</button>
  </div>
}

view ToolIcon(tool: Tool) {
  match tool {
    :wipe => <Icon name={icons.brush}/>
    :soot => <Icon name={icons.flame}/>
    :stir => <Icon name={icons.tornado}/>
    :pour => <Icon name={icons.pipette}/>
    :follow => <Icon name={icons.microscope}/>
  }
}
