import shading { vec2 }

type Event = begin_step | stroke(x: u8) | invert | undo | redo

// These are fewer than the steps that Undo keeps.
type Events = List<Event> where it.size <= 20

fn Drawing.dab(edit self, x: u8) { @stroke(vec2(F32(x), 90), vec2(96, 96), 3, 0.5) }

fn after_events(events: [Event]) -> Drawing {
  var drawing = Drawing(Slide.smoked())
  for event in events {
    match event {
      :begin_step => drawing.begin_step()
      :stroke(x) => drawing.dab(x)
      :invert => drawing.replace(drawing.slide.inverted())
      :undo => drawing.undo()
      :redo => drawing.redo()
    }
  }

  drawing
}

test "whatever has been done, in whatever order, Undo leads back to the first slide" (
  events: Events,
) {
  var drawing = after_events(events)
  while drawing.can_undo() { drawing.undo() }
  expect drawing.slide == Slide.smoked()
}

test "one Undo takes back just the strokes since a step began, or the last Undo or Redo" (
  events: Events,
  first: u8,
  second: u8,
) {
  for boundary in [Event.begin_step, :undo, :redo] {
    var drawing = after_events(events + [boundary])
    before = copy drawing.slide
    drawing.dab(first)
    drawing.dab(second)
    drawing.undo()
    expect drawing.slide == before
  }
}

test "one Undo brings back a slide that was replaced" (events: Events) {
  expect after_events(events + [:invert, :undo]).slide == after_events(events).slide
}

test "Redo brings back each slide that Undo took away, one step at a time" (events: Events) {
  var drawing = after_events(events), undone = List<Slide>()
  while drawing.can_undo() {
    undone.push(drawing.slide)
    drawing.undo()
  }

  for slide in undone.reversed() {
    expect drawing.can_redo()
    drawing.redo()
    expect drawing.slide == slide
  }
}

test "any other change ends what could be redone" (events: Events, x: u8) {
  for change in [Event.stroke(x), :invert] {
    expect after_events(events + [:invert, :undo, :begin_step]).can_redo()
    expect not after_events(events + [:invert, :undo, change]).can_redo()
  }
}

test "all fifty steps that Undo keeps can be redone" {
  var drawing = Drawing(Slide.smoked())
  for x in 0..60 {
    drawing.begin_step()
    drawing.dab(u8(3 * x))
  }

  last = copy drawing.slide
  for _ in 0..60 { drawing.undo() }
  for _ in 0..50 { drawing.redo() }
  expect drawing.slide == last and not drawing.can_redo()
}
