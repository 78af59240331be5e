// The page: the dish in the middle, with the rest of the bench on either side.
import site
import widgets/toasts
import ./drying_line { DryingLine }
import ./easel { Easel }
import ./lamp_panel { LampPanel }
import ./microscope_panel { MicroscopePanel }
import ./print_panel { PrintPanel }
import ./slide_panel { SlidePanel }

const config = site.Config { wasm: ["site/src/darkroom"] }

view Page() {
  <main class="darkroom dark">
    <header>
      <h1>"A Photograph That Swims"</h1>
      <p>
        "Each speck is an alga with one eye, looking for light that suits it. Draw on the dish."
      </p>
    </header>
    <Easel/>
    <div class="shelf left"><SlidePanel/><LampPanel/><DryingLine/></div>
    <div class="shelf right"><PrintPanel/><MicroscopePanel/></div>
    <toasts.ToastList/>
  </main>
}
