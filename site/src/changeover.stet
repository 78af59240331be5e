// Hangs the print and swaps the dish. A dish only goes once its print is on the line, or if its
// paper is blank.
import graphics { Texture }
import ./darkroom { Darkroom }
import ./drying_line
import ./gpu_watch
import ./kept_slide
import ./scene { Scene }
import ./snapshot { Census }
import ./studio

// What the dish is waiting for. A hanging ends in a new dish too, but only if a print was hung.
pub type Due = nothing | hanging | fresh_dish | hanging_for_fresh_dish

pub var due = Due.nothing
pub live is_hanging = @due is :hanging | :hanging_for_fresh_dish
pub live is_for_fresh_dish = @due is :fresh_dish | :hanging_for_fresh_dish

// Whatever is due waits for the last sinking cell to land.
pub live is_ready = @due != :nothing and not studio.is_settling

pub fn ask_to_hang_print() {
  @due = if @is_for_fresh_dish { :hanging_for_fresh_dish } else { :hanging }
}

// Any print that's in the dish is hung up first, and stays whoever's it was.
pub fn ask_for_fresh_dish() {
  @due = if studio.has_print or @is_hanging { :hanging_for_fresh_dish } else { :fresh_dish }
}

pub type Outcome = new_dish | same_dish | gpu_lost

// The dish stands still meanwhile. If the GPU is lost, what was due stays due, for the next one.
pub fn carry_out(edit room: Darkroom, edit world: Scene) -> Outcome {
  // A dish with a print in it stays, unless that print has just been hung.
  claim before replace_dish(_, _, cells) { cells == 0 or last try_to_hang(_, cells) returned :hung }

  outcome: Outcome = match await try_to_hang(world.grains, world.grain_count) {
    :hung => {
      replace_dish(edit room, studio.census, world.grain_count)

      // Only grains outlast a snapshot. A new Scene for blank paper would just make the glare jump.
      world = Scene.new()
      :new_dish
    }
    :blank_paper if @is_for_fresh_dish => {
      replace_dish(edit room, studio.census, 0)
      :new_dish
    }
    :blank_paper | :not_lifted => :same_dish
    :gpu_lost => return :gpu_lost
  }

  @due = :nothing
  outcome
}

type Hanging = hung | blank_paper | not_lifted | gpu_lost

fn try_to_hang(grains: Texture, cells: Size) -> Hanging {
  if cells == 0 { return :blank_paper }

  // A read from a GPU that has been lost would never end.
  await race(
    () => if await drying_line.hang(grains, cells) { Hanging.hung } else { Hanging.not_lifted },
    () => {
      await until gpu_watch.has_gpu != true
      Hanging.gpu_lost
    },
  )
}

// This is the only way to be rid of a dish. Every cell that was let settle has to be on the line.
fn replace_dish(edit room: Darkroom, census: Census, cells_on_line: Int) {
  require census.settled + census.sinking == cells_on_line

  // A new dish changes nothing of the slide, Undo, Redo, the dials or the kept slide.
  claim identical((studio.drawing, studio.setting), old (studio.drawing, studio.setting))
  claim kept_slide.keep never called

  room = fresh_dish()
  studio.note_fresh_dish()

  // A drop or a stir that's still waiting for its tick would leave the new cells uneven.
  if @is_for_fresh_dish { studio.cancel_orders() }
}

pub fn fresh_dish() -> Darkroom {
  darkroom.open(u32(Random.below(1_000_000)), studio.drawing.slide)
}
