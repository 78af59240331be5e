// All that a cell knows, and how it steers by that. This module imports nothing, so a cell can't
// know where it is, what's on the slide or what its neighbors are doing.

// An amount of light, in the whole units that cross one spot of the dish in one tick.
pub const brightest = 150_000
pub type Light = Int where 0 <= it <= brightest

pub const full_energy = 140_000
pub const hungry_below = 24_000
pub const overexposed_above = 110_000
pub type Energy = Int where 0 <= it <= full_energy

// A cell burns this part of its store in each tick, so it remembers a meal for about four seconds.
const burn_divisor = 128

// The eyespot faces left, up, right and down in turn, and the cell remembers two whole rolls.
pub const readings_per_roll = 4
pub const memory = 2 * readings_per_roll

// Light that's much dimmer than this all looks alike.
const faint = 60

// A hungry cell slows down in light that's nourishing, and an overexposed one in light that's
// bearable.
const nourishing = 1500
const bearable = 4000

pub type Mood = hungry | content | overexposed

pub type Percent = Int where 0 <= it <= 100
pub type Bend = Int where -100 <= it <= 100

// What a cell does with its flagella. A positive `bend` turns it toward the side that its eyespot
// is facing, and a negative one turns it away.
pub data Stroke { bend: Bend, effort: Percent }

// The newest reading comes first.
pub data Mind { readings: [Light; memory] = [0; memory], energy: Energy = 0 }

pub spec fn energy_after(energy: Energy, absorbed: Light) -> Int {
  min(energy * 127 / 128 + absorbed, full_energy)
}

pub fn Mind.feed(edit self, absorbed: Light) {
  // Energy comes from absorbed light alone, and runs down in the dark.
  claim @energy <= old @energy + absorbed
  claim if absorbed == 0 and old @energy > 0 { @energy < old @energy }

  // It keeps all that it absorbed, unless it's full, and burns a 128th of what it had.
  claim @energy == energy_after(old @energy, absorbed)
  claim @readings == old @readings

  @energy = min(@energy - @energy.ceil_div(burn_divisor) + absorbed, full_energy)
}

pub fn Mind.see(edit self, reading: Light) {
  // The oldest reading is forgotten.
  claim @readings[..] == [reading] + (old @readings)[..memory - 1] and @energy == old @energy

  [a, b, c, d, e, f, g, _] = copy @readings
  @readings = [reading, a, b, c, d, e, f, g]
}

pub fn Mind.mood(self) -> Mood {
  if @energy < hungry_below { return :hungry }
  if @energy > overexposed_above { :overexposed } else { :content }
}

pub fn Mind.steer(self) -> Stroke {
  // Half a roll ago, the eyespot was facing the opposite way.
  spec this_side = @readings[0]
  spec other_side = @readings[2]

  // A hungry cell never turns toward the darker side, nor an overexposed one toward the brighter.
  claim if @energy < hungry_below and result.bend > 0 { this_side > other_side }
  claim if @energy < hungry_below and result.bend < 0 { this_side < other_side }
  claim if @energy > overexposed_above and result.bend > 0 { this_side < other_side }
  claim if @energy > overexposed_above and result.bend < 0 { this_side > other_side }

  // Both do turn, if one side is plainly brighter.
  spec is_plain = max(this_side, other_side) >= 2 * min(this_side, other_side) + 10
  claim if is_plain and not (hungry_below <= @energy <= overexposed_above) { result.bend != 0 }

  // A cell that bolts swims hard, and nearly straight.
  (bend, alarm) = (contrast(@readings[0], @readings[2]) * @appetite() / 100, @alarm())
  Stroke { bend: bend * (120 - alarm) / 120, effort: max(@restlessness(), alarm) }
}

// How much brighter `a` looks than `b`, from -100 to 100. Like an eye, this goes by their ratio.
fn contrast(a: Light, b: Light) -> Int { (300 * (a - b) / (a + b + faint)).clamp(-100, 100) }

// How much the cell wants more light, from 100 when it's hungry to -100 when it's overexposed. A
// content cell begins to shy away a little before it has had too much.
fn Mind.appetite(self) -> Int {
  match @mood() {
    :hungry => 100
    :content => 100 - 120 * (@energy - hungry_below) / (overexposed_above - hungry_below)
    :overexposed => -100
  }
}

// A cell hurries through light that doesn't suit it, and idles in light that does.
fn Mind.restlessness(self) -> Percent {
  // One of any two readings is sideways, and so isn't dimmed by the cell's own shadow.
  light = max(@readings[0], @readings[1])
  match @mood() {
    :hungry => contrast(nourishing, light).clamp(12, 100)
    :content => 8
    :overexposed => (160 * (light - bearable) / (light + bearable)).clamp(8, 100)
  }
}

// Beside an edge, the light seems to swing back and forth between the two sideways glances, but not
// between those up and down. If it swings in both, the lamp is flickering, and the cell bolts.
pub fn Mind.alarm(self) -> Percent {
  [a, b, c, d, e, f, g, h] = @readings
  (6 * min(swing(a, c, e, g), swing(b, d, f, h)) - 145).clamp(0, 100)
}

// How far four readings double back on themselves, as a percentage of their sum. It's 0 for a fade.
fn swing(a: Light, b: Light, c: Light, d: Light) -> Int {
  detour = (a - b).abs() + (b - c).abs() + (c - d).abs() - (a - d).abs()
  100 * detour / (a + b + c + d + nourishing)
}

// Whatever two cells have lived through, once they've had the same eight readings and have the same
// energy, they steer alike.
pub proof fn steers_by_recent_readings_and_energy(a: Mind, b: Mind, recent: [Light; memory]) {
  claim if a.energy == b.energy {
    after_seeing(a, recent).steer() == after_seeing(b, recent).steer()
  }
}

spec fn after_seeing(mind: Mind, recent: [Light; memory]) -> Mind {
  var later = mind
  for reading in recent { later.see(reading) }
  later
}
