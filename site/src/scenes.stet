// The eight stops on the inspector's round, in order.
pub table Scene | title: Str      | remark: Str {
  door          | "The Door"      | "Good morning. What remarkably tall chefs this town has."
  sink          | "The Sink"      | "In thirty years I have never seen so many hands washed."
  pantry        | "The Pantry"    | "Spotless shelves. Not a crumb on them. Nor anything else."
  icebox        | "The Icebox"    | "My list says that there should be a ham here."
  griddle       | "The Griddle"   | "Pardon me, chef, but your waistcoat is chewing."
  pies          | "The Pie Case"  | "I shall now turn my back, and count slowly to ten."
  bins          | "The Bins"      | "It is rare to meet cooks who care so deeply about the bins."
  handshake     | "The Handshake" | "What a small, cold hand. Do have a mint."
}

pub const scene_count = 8

pub fn Scene.previous(self) -> Scene? { Scene.all.get(Int(self) - 1) }
pub fn Scene.next(self) -> Scene? { Scene.all.get(Int(self) + 1) }
