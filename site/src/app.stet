// The page: the dish in the middle, with the rest of the bench on either side.
import site
import widgets/dialog
import widgets/shortcuts
import widgets/toasts
import ./cabinet { BrowserDrawer, Drawer }
import ./drying_line { DryingLine }
import ./easel { Easel }
import ./kept_prints
import ./kept_slide
import ./lamp_panel { LampPanel }
import ./leaving
import ./microscope_panel { MicroscopePanel }
import ./presses
import ./print_panel { PrintPanel }
import ./print_picture { CanvasPngMaker, GpuWait, PngMaker, ShaderWait }
import ./slide_panel { SlidePanel }

const config = site.Config { wasm: ["site/src/darkroom"] }

with GpuWait = ShaderWait {}, PngMaker = CanvasPngMaker {}, Drawer = BrowserDrawer {}

// No other code can write over what's kept, and so go round kept_slide's claims. The first of these
// three starts the loop that writes the slide, the second writes a new print, and the third removes
// a print that's taken down or discarded.
claim never uses Storage.set_file except [
  kept_slide.read_then_start_writing,
  kept_prints.keep,
  cabinet.remove,
]

type Shortcut = undo | redo

view Page() {
  var listener = shortcuts.Listener()
  live commands = [
    shortcuts.Command { id: Shortcut.undo, label: "Undo", keys: "mod+z" },
    shortcuts.Command { id: Shortcut.redo, label: "Redo", keys: "mod+shift+z" },
  ]

  fn run(shortcut: Shortcut) {
    match shortcut {
      :undo => presses.undo()
      :redo => presses.redo()
    }
  }

  <main
    class="darkroom dark"
    on.keydown={if @listener.press(event, @commands) is some(shortcut) { run(shortcut) }}
  >
    <header>
      <h1>"A Photograph That Swims"</h1>
      <p>
        "Each speck is an alga with one eye, looking for light that suits it. Draw on the dish."
      </p>
    </header>
    <Easel/>
    <div class="shelf left"><SlidePanel/><LampPanel/><DryingLine/></div>
    <div class="shelf right"><PrintPanel/><MicroscopePanel/></div>
    <dialog.ConfirmDialog/>
    <toasts.ToastList/>
  </main>
}
