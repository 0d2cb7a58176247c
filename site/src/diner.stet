// A diner's part in the script: who is in the apron, and what each of them does in each scene.
import ./balance { Level, crew_size }
import ./scenes { Scene, scene_count }

// The part of the chef that a raccoon plays.
pub table Part | level: Level | title: Str {
  feet         | 0            | "Feet"
  knees        | 1            | "Knees"
  belly        | 2            | "Belly"
  head         | 3            | "Head"
}

// A raccoon always slips to the same side, so its slip is all that it has stolen.
pub table Side | sign: Int | arrow: Str {
  left         | -1        | "←"
  right        | 1         | "→"
}

pub type Food =
  | apple
  | banana
  | cake
  | candy
  | carrot
  | cookie
  | croissant
  | donut
  | drumstick
  | egg
  | fish
  | grape
  | ham
  | milk
  | nut
  | pizza
  | sandwich

// An alibi or an excuse finishes a sentence that begins with the part, as in "The knees …".
// `points` has what's earned in each scene.
pub data Raccoon { name: Text, side: Side, points: [u8; scene_count], alibi: Text }
pub data Theft { scene: Scene, part: Part, ounces: u8, food: Food, excuse: Text }

// The crew is listed from the feet up, and the thefts in the order that they happen.
pub data Diner { name: Text, chef: Text, crew: [Raccoon; crew_size], thefts: List<Theft> }

pub fn Raccoon.new(name: Str, side: Side, points: [u8; scene_count], alibi: Str) -> Raccoon {
  Raccoon { name, side, points, alibi }
}

pub fn Theft.new(scene: Scene, part: Part, ounces: u8, food: Food, excuse: Str) -> Theft {
  Theft { scene, part, ounces, food, excuse }
}
