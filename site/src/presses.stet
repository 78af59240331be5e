// What the visitor's controls do, and what each of them interrupts. A new control gets a function
// here, which begins with one of the first three. The tools have theirs in hand.stet.
//
// Follow, Brush, Slow motion and the drying line interrupt nothing, so they need none of this.
import ./artist
import ./changeover
import ./hand
import ./kept_slide
import ./lamp { Hertz, Lamp, Stops }
import ./player
import ./slide { Slide }
import ./studio
import ./tones { Polarity }

// For a control that works on the slide, the lamp or the water. A print in tones goes on, unless
// the slide or the lamp does change, and studio sees to that.
pub fn take_over() { artist.step_aside() }

// For one that decides what happens next to the paper. It also ends a print in tones, and makes
// "No cell sank" old news.
fn interrupt_print() {
  take_over()
  studio.stop_toning()
  studio.forget_empty_settle()
}

// For one that does all that, and makes the print in the dish the visitor's too.
fn take_over_print() {
  interrupt_print()
  studio.give_print_to_visitor()
}

pub fn choose_slide(take chosen: Slide) {
  take_over()
  studio.change_slide(:visitor, chosen)
}

pub fn undo() {
  take_over()
  studio.undo_drawing()
}

// With nothing to redo, its keys leave the artist at work.
pub fn redo() {
  if not studio.drawing.can_redo() { return }

  take_over()
  studio.redo_drawing()
}

// The dial that's moved takes the visitor's value. The other stays, unless the artist had it.
pub fn turn_brightness(stops: Stops) {
  spec hertz = if old artist.is_working { 0.0 } else { old studio.setting.hertz }
  claim studio.setting == Lamp { stops, hertz } and not artist.is_working

  take_over()
  studio.set_lamp(Lamp { ..studio.setting, stops })
}

pub fn turn_flicker(hertz: Hertz) {
  spec stops = if old artist.is_working { 0.0 } else { old studio.setting.stops }
  claim studio.setting == Lamp { stops, hertz } and not artist.is_working

  take_over()
  studio.set_lamp(Lamp { ..studio.setting, hertz })
}

pub fn stop_toning() {
  take_over()
  studio.stop_toning()
}

pub fn watch_artist() {
  interrupt_print()
  artist.start()
}

pub fn start_afresh() {
  // The press is always heard. It leaves the slide, Undo, Redo and the kept slide alone.
  claim changeover.is_for_fresh_dish and not artist.is_working and not studio.is_toning
  claim identical(studio.drawing, old studio.drawing)
  claim kept_slide.keep never called

  // The settings stay too, but for the dials if the artist had them.
  claim old artist.is_working or identical(studio.setting, old studio.setting)
  claim identical(
    (hand.tool, hand.brush_radius, player.is_slow),
    old (hand.tool, hand.brush_radius, player.is_slow),
  )

  interrupt_print()
  changeover.ask_for_fresh_dish()
}

pub fn settle() {
  take_over_print()
  studio.order(:visitor, :settle)
}

pub fn hang_up() {
  take_over_print()
  changeover.ask_to_hang_print()
}

pub fn start_toning(polarity: Polarity) {
  claim identical(studio.drawing, old studio.drawing) and kept_slide.keep never called
  claim studio.setting == if old artist.is_working { Lamp {} } else { old studio.setting }

  take_over_print()
  studio.start_toning(polarity)
}
