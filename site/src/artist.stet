// An artist who shows what can be done, and steps aside as soon as the visitor takes over.
import math { tau }
import shading { Vec2, direction }
import ./cabinet
import ./changeover
import ./lamp { Lamp, ticks_per_second }
import ./plates/ammonite
import ./plates/eye
import ./plates/fern
import ./plates/medusa
import ./plates/moth
import ./sketch { Sketch }
import ./slide { Slide }
import ./spots
import ./studio

pub var is_working = true
pub var remark = ""

// Where the artist's brush, rod or pipette is.
pub var place: Vec2? = none

var has_looked = false

pub fn start() { @is_working = true }

// The visitor gets a steady lamp, whatever the artist was in the middle of.
pub fn step_aside() {
  if not @is_working { return }

  (@is_working, @place) = (false, none)
  studio.set_lamp(Lamp {})
}

// For a visitor who has been here before, the artist waits to be asked.
task look_for_kept_work {
  if await cabinet.holds_anything() { step_aside() }
  @has_looked = true
}

task work {
  run while @is_working and @has_looked

  await clear_bench()
  await show_flicker()
  await show_stirring()
  await show_double_exposure()
  await show_negative()
  await show_pouring()
  step_aside()
}

// The visitor's print goes on the line, and their slide is left for Undo to bring back.
fn clear_bench() {
  studio.set_lamp(Lamp {})
  if studio.has_print { await hang_up() }
  if studio.drawing.version > 0 {
    await draw(fern.sketch(), "A fern, wiped into the soot on the slide.")
  }
}

fn show_flicker() {
  await say("Light falls through a drawing, and hungry cells swim into it.", 13)
  studio.set_lamp(Lamp { hertz: 2.5 })
  await say("Now the lamp flickers faster than a cell can think, and the fern blurs.", 9)
  studio.set_lamp(Lamp {})
  await say("With a steady lamp, they find their places again.", 8)
  await settle("Some of the fed cells sink to the paper, and stay there.")
  await hang_up()
}

fn show_stirring() {
  await draw(moth.sketch(), "A fresh dish, and a new slide.")
  await say("No cell knows where it is. Each only compares one glance with another.", 8)
  @remark = "A rod through the water smears the picture."
  await stir()
  await say("It swims back.", 10)
  await settle("Each settling makes the print darker.")
  await settle(@remark)
  await hang_up()
}

fn show_double_exposure() {
  await draw(medusa.sketch(), "A print can be made in layers.")
  await wait_seconds(6)
  await settle("First a sharp one.")
  studio.set_lamp(Lamp { stops: 0.5, hertz: 2.5 })
  await say("Then a soft one, under a flickering lamp.", 8)
  await settle(@remark)
  await hang_up()
}

fn show_negative() {
  await draw(ammonite.sketch(), "Too much light is as bad as too little.")
  await wait_seconds(4)
  studio.set_lamp(Lamp { stops: 1.25 })
  await say("Overexposed cells turn gold, and dive into their neighbors' shade.", 9)
  studio.set_lamp(Lamp { stops: 2.5 })
  await say("Brighter still, and they hide under the soot.", 9)
  await settle("So this print is a negative.")
  await settle(@remark)
  await hang_up()
}

fn show_pouring() {
  await draw(
    eye.sketch(),
    "Glass that's only half wiped holds fewer cells, which makes a half tone.",
  )
  @remark = "More cells can be poured in at any time."
  @place = spots.center
  for _ in 0..40 {
    studio.order(:artist, :pour(spots.center))
    await wait_ticks(3)
  }

  @place = none
  await say("Now it's your turn.", 6)
}

fn draw(sketch: Sketch, words: Str) {
  @remark = words
  studio.change_slide(:artist, Slide.smoked())
  for batch in sketch.marks.chunks(sketch.marks.size.ceil_div(8 * ticks_per_second)) {
    for mark in batch {
      studio.stroke(:artist, mark.from, mark.to, mark.radius, mark.clarity)
      @place = mark.to
    }

    await wait_ticks(1)
  }

  @place = none
}

fn stir() {
  for tick in 0..4 * ticks_per_second {
    along = F32(tick) / (4 * ticks_per_second)
    next = spots.center + direction(along * 2 * tau) * (75 - along * 60)
    studio.order(:artist, :stir(@place else next, next))
    @place = next
    await wait_ticks(1)
  }

  @place = none
}

fn settle(words: Str) {
  studio.order(:artist, :settle)
  await say(words, 6)
}

fn hang_up() {
  changeover.ask_to_hang_print()
  studio.set_lamp(Lamp {})
  await say("The print goes on the line to dry.", 3)
  await until not changeover.is_hanging
}

fn say(words: Str, seconds: Int) {
  @remark = words
  await wait_seconds(seconds)
}

fn wait_seconds(seconds: Int) { await wait_ticks(seconds * ticks_per_second) }

// The artist keeps the world's time, which stops in a hidden tab and drags in slow motion.
fn wait_ticks(count: Int) {
  end = studio.ticks_so_far + count
  await until studio.ticks_so_far >= end
}
