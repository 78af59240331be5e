import shading { vec2 }

type Event = begin_step | stroke(x: u8) | invert | undo

// These are fewer than the steps that Undo keeps.
type Events = List<Event> where it.size <= 20

fn Drawing.dab(edit self, x: u8) { @stroke(vec2(F32(x), 90), vec2(96, 96), 3, 0.5) }

fn after_events(events: [Event]) -> Drawing {
  var drawing = Drawing(Slide.smoked())
  for event in events {
    match event {
      :begin_step => drawing.begin_step()
      :stroke(x) => drawing.dab(x)
      :invert => drawing.replace(drawing.slide.inverted())
      :undo => drawing.undo()
    }
  }

  drawing
}

test "whatever has been done, in whatever order, Undo leads back to the first slide" (
  events: Events,
) {
  var drawing = after_events(events)
  while drawing.can_undo() { drawing.undo() }
  expect drawing.slide == Slide.smoked()
}

test "one Undo takes back just the strokes since a step began, or since the last Undo" (
  events: Events,
  first: u8,
  second: u8,
) {
  for boundary in [Event.begin_step, :undo] {
    var drawing = after_events(events + [boundary])
    before = copy drawing.slide
    drawing.dab(first)
    drawing.dab(second)
    drawing.undo()
    expect drawing.slide == before
  }
}

test "one Undo brings back a slide that was replaced" (events: Events) {
  expect after_events(events + [:invert, :undo]).slide == after_events(events).slide
}
