import icons { Icon }
import uploads
import widgets/toasts
import ./easel { Surface }
import ./photo
import ./plates { Plate }
import ./presses
import ./slide { Slide }
import ./studio

// The press on Photo took over, so a photograph that arrives later doesn't do so again.
action open_photo(file: File) {
  restart if running

  if await photo.to_slide(file) is some(made) {
    studio.change_slide(:visitor, made)
  } else {
    toasts.show("That file isn't a picture that this browser can read.", kind: :error)
  }
}

// A click anywhere in the panel bubbles up to the section, and takes over from the artist. Photo
// relies on that. The other buttons have already taken over by then.
pub view SlidePanel() {
  <section aria-labelledby="slide-title" on.click={presses.take_over()}>
    <header>
      <h2 id="slide-title">"Slide"</h2>
      <div>
        <button
          class="ghost small"
          disabled={not studio.drawing.can_undo()}
          on.click={presses.undo()}
        >
          <Icon name={icons.undo_2}/>"Undo"
        </button>
        <button
          class="ghost small"
          disabled={not studio.drawing.can_redo()}
          on.click={presses.redo()}
        >
          <Icon name={icons.redo_2}/>"Redo"
        </button>
      </div>
    </header>
    <div class="beside">
      <Surface picture={:slide} label="The slide of smoked glass that the lamp shines through."/>
      <div class="actions">
        <button class="ghost small" on.click={presses.choose_slide(Slide.smoked())}>
          <Icon name={icons.square}/>"Blank"
        </button>
        <button
          class="ghost small"
          on.click={presses.choose_slide(studio.drawing.slide.inverted())}
        >
          <Icon name={icons.contrast}/>"Invert"
        </button>
        <uploads.FileButton
          class="ghost small"
          accept="image/*"
          multiple={false}
          on.files={for file in value { open_photo(file) }}
        >
          <Icon name={icons.image}/>"Photo"
        </uploads.FileButton>
      </div>
    </div>
    <div class="plates" role="group" aria-label="Ready-made slides">
      for plate in Plate.all {
        <button class="small" on.click={presses.choose_slide(plate.to_slide())}>
          {plate.label}
        </button>
      }
    </div>
  </section>
}
