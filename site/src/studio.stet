// What's on the bench, and all that the visitor or the artist can do with it. The visitor's
// controls come by way of presses.stet, which says what each of them interrupts.
import shading { Vec2 }
import ./cell { Cell }
import ./darkroom { Darkroom, Order }
import ./drawing { Drawing }
import ./kept_slide
import ./lamp { Lamp }
import ./plates { Plate }
import ./slide { Slide }
import ./snapshot { Census, Snapshot }
import ./tones { Polarity }

// Only the visitor's work is kept between visits.
pub type Maker = visitor | artist

pub var setting = Lamp {}
pub var drawing = Drawing(Plate.fern.to_slide())

pub var ticks_so_far = 0
pub var census = Census {}

// Whose the print in the dish is. One that's left blank goes back to the artist.
pub var print_owner = Maker.artist

// How a print in tones is getting on in this dish.
pub type ToningStatus = idle | running(percent_done: Int) | finished

pub var toning = ToningStatus.idle
pub live is_toning = @toning is :running(_)

// Whether the visitor's Settle sank no cell, until that's old news.
pub var was_settle_empty = false

// The cell that the microscope is following.
pub var subject: Cell? = none

// These wait for the next tick.
var orders = List<(Maker, Order)>()
var projected_version = 0

// Whether more cells are on their way to the paper.
pub live is_settling = @census.sinking > 0 or @orders.any(((_, next)) => next is :settle)

// Blank paper is no print, unless cells are on their way to it.
pub live has_print = @census.settled > 0 or @is_settling

// The swimmers that aren't sinking. A Settle counts from its press, since the next tick is a long
// way off if the GPU is lost.
pub live afloat = @census.afloat_after(@orders.count(((_, next)) => next is :settle))

task bring_back_slide {
  if await kept_slide.read_then_start_writing() is some(kept) {
    stop_toning()
    @drawing.start_over(kept)
  }
}

pub fn advance(edit room: Darkroom, ticks: Int, grains_drawn: Size) -> Snapshot {
  if @projected_version != @drawing.version {
    room.load(@drawing.slide)
    @projected_version = @drawing.version
  }

  for (maker, next) in @orders { carry_out(edit room, maker, next) }
  @orders.clear()
  for _ in 0..ticks {
    if room.tend_toning() {
      room.obey(:settle)
      forget_empty_settle()
    }

    room.tick(@setting)
  }

  @ticks_so_far += ticks
  latest = room.snapshot(grains_drawn)
  @census = latest.census
  if @is_toning {
    @toning = if latest.toning is some(print) { :running(print.percent_done) } else { :finished }
  }

  forget_blank_print()
  @subject = latest.closeup?.subject
  latest
}

fn carry_out(edit room: Darkroom, maker: Maker, next: Order) {
  if next is not :settle { return room.obey(next) }

  sinking_before = room.count_sinking()
  room.obey(next)
  @was_settle_empty = maker == :visitor and room.count_sinking() == sinking_before
}

pub fn forget_empty_settle() { @was_settle_empty = false }

fn forget_blank_print() {
  if not @has_print and not @is_toning { @print_owner = :artist }
}

pub fn order(maker: Maker, next: Order) { @orders.push((maker, next)) }

pub fn cancel_orders() { @orders.clear() }

pub fn give_print_to_visitor() { @print_owner = :visitor }

pub fn note_fresh_dish() { (@print_owner, @toning) = (:artist, :idle) }

// Neither starting nor stopping changes the slide, Undo, Redo, the dials or the kept slide.
pub fn start_toning(polarity: Polarity) {
  claim identical((@drawing, @setting), old (@drawing, @setting))
  claim kept_slide.keep never called

  order(:visitor, :start_toning(@drawing.slide, polarity))
  @toning = :running(0)
}

pub fn stop_toning() {
  claim identical((@drawing, @setting), old (@drawing, @setting))
  claim kept_slide.keep never called

  if not @is_toning { return }

  order(:visitor, :stop_toning)
  @toning = :idle
  forget_blank_print()
}

pub fn set_lamp(next: Lamp) {
  stop_toning()
  @setting = next
}

pub fn begin_drawing() { @drawing.begin_step() }

pub fn stroke(maker: Maker, from: Vec2, to: Vec2, radius: F32, clarity: F32) {
  @drawing.stroke(from, to, radius, clarity)
  note_change(maker)
}

pub fn change_slide(maker: Maker, take next: Slide) {
  @drawing.replace(next)
  note_change(maker)
}

pub fn undo_drawing() {
  if not @drawing.can_undo() { return }

  @drawing.undo()
  note_change(:visitor)
}

pub fn redo_drawing() {
  if not @drawing.can_redo() { return }

  @drawing.redo()
  note_change(:visitor)
}

fn note_change(maker: Maker) {
  stop_toning()
  if maker == :visitor { kept_slide.keep(@drawing.slide) }
}
