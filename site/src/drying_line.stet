// The finished prints, which hang on a line. The visitor's are there again on their next visit.
import browser
import graphics { Texture }
import icons { Icon }
import extra/zoomable { Zoomable }
import widgets/dialog
import widgets/toasts
import ./cabinet
import ./kept_prints
import ./line { Line, Print }
import ./print_picture
import ./studio { Maker }

var hung = Line()
var is_fetched = false

pub live is_at_risk = put_up.running or @hung.prints.any(print => print.keeping is :failed)

task bring_back_prints {
  var damaged = List<Text>()
  if await kept_prints.list() is some(found) {
    for (key, file) in found {
      is_back = await kept_prints.read_print(key, file) is some(print) and @hung.hang(print)
      if not is_back { damaged.push(key) }
    }
  } else {
    cabinet.warn("This browser couldn't look for prints from your last visit.")
  }

  @is_fetched = true
  if not damaged.is_empty() { await offer_to_discard(damaged) }
}

// What can't be read today may only be out of reach, so it's left until the visitor gives it up.
fn offer_to_discard(keys: [Text]) {
  news = "Couldn't bring back {keys.size.with_noun("damaged print", "damaged prints")}."
  if await toasts.show_with_button(news, "Discard", kind: :error, duration: 0s) {
    for key in keys { _ = await cabinet.remove(key) }
  }
}

// Returns false if the browser couldn't make a picture of the print. A lost GPU stops this wherever
// it's waiting, and it's then tried again, so the rest is left to an action, which isn't stopped.
pub fn hang(grains: Texture, cells: Size) -> Bool {
  png = await print_picture.to_png(grains) else {
    toasts.show("The print couldn't be lifted out, so it's still in the dish.", kind: :error)
    return false
  }

  put_up(png, cells, studio.print_owner)
  true
}

// A print of the visitor's doesn't show until it's on disk, or they've been told that it isn't.
action put_up(png: List<u8>, cells: Size, maker: Maker) {
  queue if running

  await until @is_fetched
  number = @hung.next_number()
  print = if maker == :artist {
    Print { number, file: kept_prints.file_of(number, png), cells, keeping: :artists_own }
  } else if await kept_prints.keep(png, cells, number) is some(kept) {
    kept
  } else {
    cabinet.warn("Print No. {number} couldn't be kept. Open it and press Save before you leave.")
    Print { number, file: kept_prints.file_of(number, png), cells, keeping: :failed }
  }

  if not @hung.hang(print) {
    panic("prints are put up one at a time, so its number is free")
  }
}

fn take_down(print: Print) {
  if print.keeping is :kept(key) and not await cabinet.remove(key) {
    cabinet.warn("This browser wouldn't remove No. {print.number}, so it's still on the line.")
    return
  }

  @hung.take_down(print.number)
}

pub view DryingLine() {
  var open: Print? = none

  action ask_to_take_down(print: Print) {
    skip if running

    is_sure = await dialog.confirm(
      "Take down No. {print.number}?",
      detail: "It will be gone for good, unless you've saved it.",
      accept: "Take it down",
      decline: "Leave it up",
      is_destructive: true,
    )
    if is_sure {
      await take_down(print)
      @open = none
      Window.focus("drying-line")
    }
  }

  <section id="drying-line" tabindex="-1" aria-labelledby="line-title">
    <h2 id="line-title">"Drying line"</h2>
    if @hung.prints.is_empty() {
      <p class="muted">"Let some cells settle, and then hang up the print."</p>
    } else {
      <div class="line">
        for print in @hung.prints {
          <button class="plain" aria-label="Print {print.number}" on.click={@open = print}>
            <img file={print.file} alt=""/>
          </button>
        }
      </div>
    }
    if @hung.prints.any(print => print.keeping is not :artists_own) {
      <p id="keeping" class="muted">
        "Prints are kept only in this browser. Open one and press Save for a lasting copy."
      </p>
    }
    if @open is some(print) {
      <Viewer print={print} on.take_down={ask_to_take_down(print)} on.close={@open = none}/>
    }
  </section>
}

view Viewer(print: Print, on.take_down, on.close) {
  <dialog.Dialog class="viewer" aria-label="A finished print" on.close={on.close()}>
    <Zoomable label="Print" most={3.0}>
      <img file={print.file} alt="Green grains on cream paper."/>
    </Zoomable>
    <div class="row">
      <p>"No. {print.number}: {print.cells.with_commas()} cells on paper"</p>
      <button class="end" on.click={on.take_down()}>"Take down"</button>
      <button on.click={on.close()}>"Close"</button>
      <button class="primary" on.click={Files.download(print.file)}>
        <Icon name={icons.download}/>"Save"
      </button>
    </div>
  </dialog.Dialog>
}
