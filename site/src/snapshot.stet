// What the page needs to know of the world.
import ./closeup { Closeup }
import ./dish { Dish }
import ./mind
import ./slide { Slide }

// `floor` is the part of the lamp's light that gets to each spot of the floor. `new_grains` has the
// packed places of the settled cells that haven't been drawn yet. `toning` is there for as long
// as a print in tones is being made.
pub data Snapshot {
  swimmers: List<u32>,
  new_grains: List<u32>,
  floor: List<F32>,
  power: F32,
  census: Census,
  closeup: Closeup?,
  toning: ToningReport?,
}

// The lamp is shining through `mask`, in place of the slide.
pub data ToningReport { percent_done: Int, mask: Slide }

// A cell that's `sinking` is also counted under its mood.
pub data Census {
  hungry: Size = 0,
  content: Size = 0,
  overexposed: Size = 0,
  sinking: Size = 0,
  settled: Size = 0,
  poured: Size = 0,
}

pub fn Census.swimming(self) -> Int { @hungry + @content + @overexposed }

// How many swimmers are afloat, and not sinking, after this many more Settles. Each is taken to
// sink its usual third of the fed ones, though chance makes that a few more or fewer.
pub fn Census.afloat_after(self, settles: Size) -> Int {
  claim if settles == 0 { result == @swimming() - @sinking }

  var fed = @content + @overexposed - @sinking
  for _ in 0..settles { fed -= fed / 3 }
  @hungry + fed
}

pub fn Census.of(dish: Dish) -> Census {
  // The figures that the page shows add up too.
  claim result.swimming() + result.settled == result.poured
  claim result.settled == dish.settled.size and result.poured == dish.poured
  claim result.sinking == dish.swimmers.count(swimmer => swimmer.is_sinking)
  claim result.afloat_after(0) == dish.swimmers.count(swimmer => not swimmer.is_sinking)
  claim result.hungry == dish.swimmers.count(swimmer => swimmer.mind.energy < mind.hungry_below)
  claim result.overexposed
    == dish.swimmers.count(swimmer => swimmer.mind.energy > mind.overexposed_above)

  var census = Census { settled: dish.settled.size, poured: dish.poured }
  for counted, swimmer in dish.swimmers {
    invariant census.swimming() == counted

    if swimmer.is_sinking { census.sinking += 1 }
    match swimmer.mind.mood() {
      :hungry => census.hungry += 1
      :content => census.content += 1
      :overexposed => census.overexposed += 1
    }
  }

  census
}
