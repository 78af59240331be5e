import icons { Icon }
import uploads
import widgets/toasts
import ./artist
import ./easel { Surface }
import ./photo
import ./plates { Plate }
import ./slide { Slide }
import ./studio

action open_photo(file: File) {
  restart if running

  if await photo.to_slide(file) is some(made) {
    studio.change_slide(:visitor, made)
  } else {
    toasts.show("That file isn't a picture that this browser can read.", kind: :error)
  }
}

pub view SlidePanel() {
  <section aria-labelledby="slide-title" on.click={artist.step_aside()}>
    <header>
      <h2 id="slide-title">"Slide"</h2>
      <div>
        <button
          class="ghost small"
          disabled={not studio.drawing.can_undo()}
          on.click={studio.undo_drawing()}
        >
          <Icon name={icons.undo_2}/>"Undo"
        </button>
        <button
          class="ghost small"
          disabled={not studio.drawing.can_redo()}
          on.click={studio.redo_drawing()}
        >
          <Icon name={icons.redo_2}/>"Redo"
        </button>
      </div>
    </header>
    <div class="beside">
      <Surface picture={:slide} label="The slide of smoked glass that the lamp shines through."/>
      <div class="actions">
        <button class="ghost small" on.click={studio.change_slide(:visitor, Slide.smoked())}>
          <Icon name={icons.square}/>"Blank"
        </button>
        <button
          class="ghost small"
          on.click={studio.change_slide(:visitor, studio.drawing.slide.inverted())}
        >
          <Icon name={icons.contrast}/>"Invert"
        </button>
        <uploads.FileButton
          class="ghost small"
          accept="image/*"
          multiple={false}
          on.files={for file in value { open_photo(file) }}
        >
          <Icon name={icons.image}/>"Photo"
        </uploads.FileButton>
      </div>
    </div>
    <div class="plates" role="group" aria-label="Ready-made slides">
      for plate in Plate.all {
        <button class="small" on.click={studio.change_slide(:visitor, plate.to_slide())}>
          {plate.label}
        </button>
      }
    </div>
  </section>
}
