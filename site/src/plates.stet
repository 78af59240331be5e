// The ready-made slides, in the order that the page offers them.
import ./plates/ammonite
import ./plates/eye
import ./plates/fern
import ./plates/medusa
import ./plates/moth
import ./plates/pear
import ./slide { Slide }

pub table Plate | label: Str {
  fern          | "Fern"
  moth          | "Moth"
  medusa        | "Medusa"
  ammonite      | "Shell"
  eye           | "Eye"
  pear          | "Pear"
}

pub fn Plate.to_slide(self) -> Slide {
  match self {
    :fern => fern.sketch().to_slide()
    :moth => moth.sketch().to_slide()
    :medusa => medusa.sketch().to_slide()
    :ammonite => ammonite.sketch().to_slide()
    :eye => eye.sketch().to_slide()
    :pear => pear.painted()
  }
}
