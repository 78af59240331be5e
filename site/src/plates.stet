// The ready-made slides that are drawn in strokes, as the artist draws them.
import ./plates/ammonite
import ./plates/eye
import ./plates/fern
import ./plates/medusa
import ./plates/moth
import ./sketch { Sketch }

pub table Plate | label: Str {
  fern          | "Fern"
  moth          | "Moth"
  medusa        | "Medusa"
  ammonite      | "Shell"
  eye           | "Eye"
}

pub fn Plate.sketch(self) -> Sketch {
  match self {
    :fern => fern.sketch()
    :moth => moth.sketch()
    :medusa => medusa.sketch()
    :ammonite => ammonite.sketch()
    :eye => eye.sketch()
  }
}
