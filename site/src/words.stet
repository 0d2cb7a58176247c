// The sentences and labels that are worked out from the figures.
import ./cast { DinerId }
import ./diner { Part, Theft }
import ./dossier { Frame, Upset }
import ./finish { Finish }
import ./ranking { Order }
import ./scenes { Scene }
import ./stack { Figures, Stack }

// The figure that a diner is being sorted by.
pub fn sorted_figure(stack: Stack, order: Order) -> Text {
  match order {
    :points | :alphabet => "{stack.points()} points"
    :stolen => "{stack.ounces()} oz stolen"
    :peril => margin(stack)
    :knees => "{stack.crew[1].points} in the knees"
  }
}

fn margin(stack: Stack) -> Text {
  spare = stack.lean().spare_tenths()
  amount = "{spare.abs() / 10}.{spare.abs() % 10} steps"
  if spare < 0 { "{amount} too far" } else { "{amount} to spare" }
}

pub fn totals(stack: Stack) -> Text { "{stack.points()} points, {stack.ounces()} oz stolen" }

pub fn raccoon_figures(figures: Figures) -> Text {
  if figures.slip == 0 { return "{figures.points} points, stole nothing" }
  "{figures.points} points, stole {figures.ounces()} oz {figures.side.arrow}"
}

pub fn balance(stack: Stack) -> Text {
  state = if stack.is_toppled() {
    "Toppled"
  } else if stack.is_teetering() {
    "Teetering"
  } else {
    "Steady"
  }

  "{state}: {margin(stack)} on the shoulders of the {Part.all[stack.lean().bearer].name}."
}

pub fn mark_label(stack: Stack, scene: Scene, rank: Int?) -> Text {
  ranked = rank.map(number => ", rank {number}") else ""
  "{stack.name} at {scene.title}{ranked}{if stack.is_toppled() { ", as hats" } else { "" }}"
}

pub fn ending(finish: Finish) -> Text {
  match finish {
    :won(points) => "Won the day with {points} points."
    :standing(behind, winner) => "Finished standing, {behind} points behind {winner}."
    :hats(points) => "Finished as hats, with {points} points."
  }
}

pub fn points_with_gain(frame: Frame) -> Text {
  "{frame.stack.points()} points{gain(frame.gains?.points)}"
}

pub fn ounces_with_gain(frame: Frame) -> Text {
  "{frame.stack.ounces()} oz stolen{gain(frame.gains?.ounces)}"
}

fn gain(amount: Int?) -> Text { amount.map(gained => " (+{gained})") else "" }

pub fn charge(theft: Theft, stack: Stack) -> Text {
  "{stack.crew[theft.part.level].name} stole {theft.ounces} oz."
}

// The sentences on how a diner's luck has turned, of which a frame may have none.
pub fn turns(frame: Frame) -> List<Text> {
  var sentences = List<Text>()
  if frame.upset is some(upset) { sentences.push(cause(upset)) }
  if frame.stack.is_toppled() != frame.is_down_without_buns {
    sentences.push("{if frame.stack.is_toppled() { "Down" } else { "Up" }} only because of buns.")
  }

  if not frame.passed.is_empty() { sentences.push("Passed {names(frame.passed)}.") }
  if not frame.passed_by.is_empty() { sentences.push("Passed by {names(frame.passed_by)}.") }
  sentences
}

fn names(ids: [DinerId]) -> Text { ids.map(id => cast.diners[id].name).join(" and ") }

fn cause(upset: Upset) -> Text {
  match upset {
    :arrived_as_hats => "Arrived as hats."
    :brought_down(thief) => "Brought down by {thief}."
    :saved(thief) => "Saved by {thief}."
  }
}

// Who fell and who got up between two scenes, and who's ahead.
pub fn news(before: [Stack], after: [Stack], is_final: Bool) -> Text {
  (were_down, are_down) = (ids_down(before), ids_down(after))
  fallen = are_down.filter(id => not were_down.has(id))
  risen = were_down.filter(id => not are_down.has(id))

  var text = ""
  if not fallen.is_empty() { text += "Sudden hats at {names(fallen)}! " }
  if not risen.is_empty() { text += "The chef is back at {names(risen)}. " }
  text + standing(after, is_final)
}

fn ids_down(stacks: [Stack]) -> List<DinerId> {
  stacks.filter(stack => stack.is_toppled()).map(stack => stack.id)
}

fn standing(stacks: [Stack], is_final: Bool) -> Text {
  leaders = ranking.leaders(stacks)
  best = leaders.first() else return "There is nobody here but hats."
  if leaders.size > 1 {
    return "{names(leaders.map(stack => stack.id))} share the lead with {best.points()} points."
  }

  "{best.name} {if is_final { "wins" } else { "leads" }} with {best.points()} points."
}
