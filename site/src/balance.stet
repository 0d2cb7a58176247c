// When a stack of raccoons falls. A raccoon slips one step sideways for each ounce that it has
// stolen, so distances here are in ounces, as weights are.

pub const crew_size = 4

// What a raccoon weighs before it has stolen anything. Stretching makes it no heavier.
pub const body_weight = 160

// How far a raccoon's shoulders reach to each side of its middle.
pub const shoulder_reach = 24

// A place in a stack, counted from the floor.
pub type Level = Int where 0 <= it < crew_size

// A level that has somebody standing on it.
pub type Bearer = Int where 0 <= it < crew_size - 1

// How far a raccoon is to the right of the one beneath it, or of its mark on the floor. No raccoon
// carries more than its own weight.
pub type Slip = Int where -body_weight <= it <= body_weight
pub type Slips = [Slip; crew_size]

// All that rests on one raccoon. Its center is `moment / weight` right of that raccoon's middle.
data Load { weight: Int, moment: Int }

// The load on whoever is beneath a raccoon that has slipped this far and carries this load.
fn Load.passed_down(self, slip: Slip) -> Load {
  weight = @weight + body_weight + slip.abs()
  Load { weight, moment: @moment + weight * slip }
}

fn load_on(slips: Slips, bearer: Bearer) -> Load {
  on_belly = Load { weight: 0, moment: 0 }.passed_down(slips[3])
  on_knees = on_belly.passed_down(slips[2])
  on_feet = on_knees.passed_down(slips[1])
  [on_feet, on_knees, on_belly][bearer]
}

// How far a raccoon's middle is to the right of the mark on the floor.
pub spec fn middle_of(slips: Slips, level: Int) -> Int {
  slips[0]
    + (if level >= 1 { slips[1] } else { 0 })
    + (if level >= 2 { slips[2] } else { 0 })
    + (if level >= 3 { slips[3] } else { 0 })
}

spec fn weight_on(slips: Slips, bearer: Int, level: Level) -> Int {
  if level > bearer { body_weight + slips[level].abs() } else { 0 }
}

// The rule as a textbook has it, measured from the floor: the weighted mean of the places of those
// above a raccoon lies outside its shoulders.
pub spec fn is_past_shoulders(slips: Slips, bearer: Int) -> Bool {
  knees = weight_on(slips, bearer, 1)
  belly = weight_on(slips, bearer, 2)
  head = weight_on(slips, bearer, 3)
  weight = knees + belly + head
  moment = knees * middle_of(slips, 1) + belly * middle_of(slips, 2) + head * middle_of(slips, 3)
  middle = middle_of(slips, bearer)
  moment < (middle - shoulder_reach) * weight or moment > (middle + shoulder_reach) * weight
}

// Where the weight on one raccoon is centered, in tenths of an ounce from its middle.
pub data Lean { bearer: Bearer, tenths: Int, is_leftward: Bool }

// The room that's left before the edge of the shoulders, which is negative once that's passed.
pub fn Lean.spare_tenths(self) -> Int { shoulder_reach * 10 - @tenths }

fn lean_on(slips: Slips, bearer: Bearer) -> Lean {
  claim result.bearer == bearer
  claim (result.tenths > shoulder_reach * 10) == is_past_shoulders(slips, bearer)

  // Rounding up keeps a load that's barely past the edge from seeming to be on it.
  load = load_on(slips, bearer)
  Lean {
    bearer,
    tenths: (load.moment.abs() * 10).ceil_div(load.weight),
    is_leftward: load.moment < 0,
  }
}

// A lean is the textbook center of mass, on its true side, and rounded away from the middle.
pub proof fn leans_are_honest(slips: Slips, bearer: Bearer) {
  spec knees = weight_on(slips, bearer, 1)
  spec belly = weight_on(slips, bearer, 2)
  spec head = weight_on(slips, bearer, 3)
  spec weight = knees + belly + head
  spec moment = knees * middle_of(slips, 1)
    + belly * middle_of(slips, 2)
    + head * middle_of(slips, 3)
    - weight * middle_of(slips, bearer)
  spec lean = lean_on(slips, bearer)
  claim lean.is_leftward == (moment < 0)
  claim (lean.tenths - 1) * weight < 10 * moment.abs() <= lean.tenths * weight
}

// The lean on the raccoon that's worst off, or on the lowest of those that tie.
pub fn worst_lean(slips: Slips) -> Lean {
  claim result == lean_on(slips, result.bearer)
  claim every bearer in 0..3 { lean_on(slips, bearer).tenths <= result.tenths }

  worse(worse(lean_on(slips, 0), lean_on(slips, 1)), lean_on(slips, 2))
}

fn worse(lower: Lean, upper: Lean) -> Lean {
  if upper.tenths > lower.tenths { upper } else { lower }
}

pub fn topples(slips: Slips) -> Bool {
  claim result == any bearer in 0..3 { is_past_shoulders(slips, bearer) }

  worst_lean(slips).spare_tenths() < 0
}

// Whatever they weigh, raccoons that are each over the shoulders of all those below never fall.
pub proof fn a_tidy_stack_stands(slips: Slips) {
  require slips[1].abs() <= shoulder_reach and slips[2].abs() <= shoulder_reach
  require slips[3].abs() <= shoulder_reach and (slips[1] + slips[2]).abs() <= shoulder_reach
  require (slips[2] + slips[3]).abs() <= shoulder_reach
  require (slips[1] + slips[2] + slips[3]).abs() <= shoulder_reach
  claim not topples(slips)

  prove not is_past_shoulders(slips, 0)  // The feet hold.
  prove not is_past_shoulders(slips, 1)  // The knees hold.
  prove not is_past_shoulders(slips, 2)  // The belly holds.
}

// No counterweight lower down can hold up a head that's sitting on thin air.
pub proof fn nobody_floats(slips: Slips) {
  require slips[3].abs() > shoulder_reach
  claim topples(slips)
}
