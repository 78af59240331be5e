// The artist's hand: the tool that it holds, and what that does as it's moved over the dish.
import shading { Vec2, vec2 }
import ./artist
import ./closeup
import ./darkroom
import ./dish_picture { camera }
import ./studio
import ./water

pub table Tool | label: Str | hint: Str {
  wipe         | "Wipe"     | "Draw on the dish to wipe soot off the slide, and let light in."
  soot         | "Soot"     | "Draw on the dish to put soot back, and shut the light out."
  stir         | "Stir"     | "Drag through the water to smear the picture, and watch it swim back."
  pour         | "Pour"     | "Hold the pointer down to pour in more cells."
  follow       | "Follow"   | "Touch the dish to put the cell there under the microscope."
}

pub var tool = Tool.wipe
pub var brush_radius = 3.0

// Where the pointer is, while it's over the dish or the slide.
pub var place: Vec2? = none

// The pointer that's down. A second finger is ignored, or a line would be drawn between the two.
var pressing: Int? = none

// How far from the pointer the tool has an effect.
pub live reach = match @tool {
  :wipe | :soot => @brush_radius
  :stir => F64(water.rod_reach) / 2
  :pour => F64(darkroom.drop_radius)
  :follow => F64(closeup.field_radius) / 2
}

task keep_pouring {
  run while @tool == :pour and @pressing is not none

  loop {
    await sleep(50ms)
    if @place is some(at) { studio.order(:pour(at)) }
  }
}

pub fn pick_up(chosen: Tool) {
  if chosen != :follow { artist.step_aside() }
  @tool = chosen
}

pub fn resize_brush(radius: F64) { @brush_radius = radius }

pub fn press(event: PointerEvent) {
  if event.button != 0 or @pressing is not none { return }

  if @tool != :follow { artist.step_aside() }
  at = place_of(event)
  (@pressing, @place) = (event.id, at)

  // Whatever the tool is, it may be changed for a brush before it's lifted.
  studio.begin_drawing()
  match @tool {
    :pour => studio.order(:pour(at))
    :follow => studio.order(:follow(at))
    :wipe | :soot | :stir => {}
  }

  drag(at, at)
}

pub fn move(event: PointerEvent) {
  if @pressing is some(id) and id != event.id { return }

  to = place_of(event)
  if @pressing is not none { drag(@place else to, to) }
  @place = to
}

pub fn release(event: PointerEvent) {
  if @pressing == event.id { @pressing = none }
}

pub fn leave() {
  if @pressing is none { @place = none }
}

fn drag(from: Vec2, to: Vec2) {
  match @tool {
    :wipe => studio.stroke(from, to, F32(@brush_radius), 1)
    :soot => studio.stroke(from, to, F32(@brush_radius), 0)
    :stir => studio.order(:stir(from, to))
    :pour | :follow => {}
  }
}

fn place_of(event: PointerEvent) -> Vec2 {
  camera.top_left + vec2(F32(event.x), F32(event.y)) / F32(max(event.width, 1.0)) * camera.size
}
