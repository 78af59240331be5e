// The finished prints, which hang on a line until the page is closed.
import browser
import graphics { Texture }
import icons { Icon }
import extra/zoomable { Zoomable }
import widgets/dialog
import widgets/toasts
import ./line { Line, Print }
import ./print_picture

var hung = Line()

// Returns false if the browser couldn't make a picture of the print.
pub fn hang(grains: Texture, cells: Int) -> Bool {
  picture = await print_picture.to_png(grains) catch _ {
    toasts.show("The print couldn't be lifted out, so it's still in the dish.", kind: :error)
    return false
  }

  number = @hung.next_number()
  file = File([picture], "algae-print-{number}.png", type: "image/png")
  @hung.hang(Print { number, file, cells })
}

fn take_down(print: Print) { @hung.take_down(print.number) }

pub view DryingLine() {
  var open: Print? = none

  action ask_to_take_down(print: Print) {
    skip if running

    is_sure = await dialog.confirm(
      "Take down No. {print.number}?",
      detail: "It will be gone for good, unless you've saved it.",
      accept: "Take it down",
      decline: "Leave it up",
      is_destructive: true,
    )
    if is_sure {
      take_down(print)
      @open = none
      Window.focus("drying-line")
    }
  }

  <section id="drying-line" tabindex="-1" aria-labelledby="line-title">
    <h2 id="line-title">"Drying line"</h2>
    if @hung.prints.is_empty() {
      <p class="muted">"Let some cells settle, and then hang up the print."</p>
    } else {
      <div class="line">
        for print in @hung.prints {
          <button class="plain" aria-label="Print {print.number}" on.click={@open = print}>
            <img file={print.file} alt=""/>
          </button>
        }
      </div>
    }
    if @open is some(print) {
      <Viewer print={print} on.take_down={ask_to_take_down(print)} on.close={@open = none}/>
    }
  </section>
}

view Viewer(print: Print, on.take_down, on.close) {
  <dialog.Dialog class="viewer" aria-label="A finished print" on.close={on.close()}>
    <Zoomable label="Print" most={3.0}>
      <img file={print.file} alt="Green grains on cream paper."/>
    </Zoomable>
    <div class="row">
      <p>"No. {print.number}: {print.cells.with_commas()} cells on paper"</p>
      <button class="end" on.click={on.take_down()}>"Take down"</button>
      <button on.click={on.close()}>"Close"</button>
      <button class="primary" on.click={Files.download(print.file)}>
        <Icon name={icons.download}/>"Save"
      </button>
    </div>
  </dialog.Dialog>
}
