// The script. Every diner, raccoon and figure in it is invented.
import ./diner { Diner, Part, Raccoon, Theft }

pub const diner_count = diners.size
pub type DinerId = Size where it < diner_count

// A raccoon never changes its diner or its part, so those say which one it is.
pub data RaccoonId { diner: DinerId, part: Part }

// These are in alphabetical order, and a diner's position here is its id.
pub const diners: List<Diner> = [
  Diner {
    name: "Al's Alibi",
    chef: "Al",
    crew: [
      Raccoon("Gumshoe", :left, [12, 1, 1, 0, 2, 1, 2, 0], "had been elsewhere."),
      Raccoon("Hamlet", :right, [11, 2, 2, 5, 1, 0, 2, 1], "knew nothing."),
      Raccoon("Dumpling", :left, [12, 0, 1, 1, 0, 4, 1, 0], "had a witness."),
      Raccoon("Alphonse", :right, [10, 2, 0, 1, 1, 1, 0, 1], "was Al, and always had been."),
    ],
    thefts: [
      Theft(:door, :head, 6, :candy, "thought the mints were a welcome gift."),
      Theft(:sink, :knees, 8, :carrot, "were only rinsing those carrots."),
      Theft(:icebox, :knees, 16, :ham, "had found a ham."),
      Theft(:pies, :belly, 12, :cake, "ate a pie, purely as a counterweight."),
      Theft(:bins, :feet, 4, :banana, "removed a slipping hazard."),
    ],
  },
  Diner {
    name: "Bandit's Rest",
    chef: "Lefty",
    crew: [
      Raccoon("Spats", :right, [13, 2, 2, 1, 2, 0, 2, 1], "had gone straight."),
      Raccoon("Knuckles", :left, [12, 3, 2, 2, 1, 1, 1, 0], "wanted a lawyer."),
      Raccoon("Fats", :left, [13, 1, 4, 2, 3, 0, 1, 0], "was no longer in the business."),
      Raccoon("Lefty", :left, [11, 2, 1, 3, 1, 0, 0, 1], "wore the mask for its sinuses."),
    ],
    thefts: [
      Theft(:door, :knees, 4, :cookie, "were holding a cookie for a friend."),
      Theft(:sink, :head, 5, :apple, "won the apple fairly, by bobbing."),
      Theft(:pantry, :belly, 9, :nut, "said that the walnuts fell off a truck."),
      Theft(:icebox, :knees, 8, :fish, "had been told to sleep with the fishes."),
      Theft(:griddle, :belly, 10, :egg, "was offering the eggs protection."),
      Theft(:bins, :feet, 12, :pizza, "were disposing of the evidence."),
    ],
  },
  Diner {
    name: "Chez Poubelle",
    chef: "Gaston",
    crew: [
      Raccoon("Sabot", :left, [12, 1, 2, 2, 1, 2, 4, 0], "were merely resting."),
      Raccoon("Fifi", :right, [10, 2, 1, 2, 2, 3, 3, 1], "spoke no English."),
      Raccoon("Brioche", :right, [11, 1, 2, 1, 3, 3, 4, 0], "found the question vulgar."),
      Raccoon("Gaston", :right, [11, 1, 1, 2, 2, 2, 3, 1], "had trained behind the Ritz."),
    ],
    thefts: [
      Theft(:door, :belly, 5, :croissant, "did not consider a croissant to be food."),
      Theft(:pantry, :feet, 10, :grape, "were making wine."),
      Theft(:icebox, :head, 7, :milk, "was letting the cream breathe."),
      Theft(:griddle, :knees, 8, :egg, "could not make an omelet otherwise."),
      Theft(:pies, :belly, 10, :cake, "had been told to let them eat it."),
      Theft(:bins, :head, 19, :fish, "was overcome by memories of home."),
    ],
  },
  Diner {
    name: "Dave's, Really",
    chef: "Dave",
    crew: [
      Raccoon("Low Dave", :right, [11, 1, 0, 2, 1, 1, 1, 1], "were Dave's feet."),
      Raccoon("Also Dave", :left, [12, 0, 2, 1, 1, 1, 1, 0], "bent the usual way."),
      Raccoon("Big Dave", :left, [14, 1, 1, 0, 3, 1, 1, 1], "always rumbled in words."),
      Raccoon("Susan", :right, [10, 1, 1, 0, 0, 1, 2, 0], "answered to Dave."),
    ],
    thefts: [
      Theft(:door, :belly, 4, :donut, "had a donut, as Dave would."),
      Theft(:pantry, :knees, 6, :cookie, "were padded on a doctor's orders."),
      Theft(:griddle, :belly, 8, :sandwich, "was eating for four."),
      Theft(:bins, :head, 5, :apple, "had one a day, to keep the vet away."),
    ],
  },
  Diner {
    name: "Five Fingers",
    chef: "Dodger",
    crew: [
      Raccoon("Tiptoe", :left, [10, 3, 1, 2, 1, 2, 2, 1], "had touched nothing."),
      Raccoon("Pockets", :right, [10, 3, 3, 1, 2, 2, 2, 1], "were only browsing."),
      Raccoon("Magpie", :left, [10, 4, 1, 2, 2, 2, 1, 1], "had a receipt somewhere."),
      Raccoon("Dodger", :right, [10, 3, 1, 1, 2, 1, 2, 1], "was just looking, thank you."),
    ],
    thefts: [
      Theft(:door, :knees, 7, :sandwich, "had offered to take the inspector's lunch."),
      Theft(:sink, :belly, 8, :grape, "washed the grapes until they were gone."),
      Theft(:pantry, :knees, 12, :nut, "were taking inventory. All of it."),
      Theft(:icebox, :belly, 12, :drumstick, "felt that the chef could use more legs."),
      Theft(:griddle, :head, 11, :egg, "flipped them, and they never came down."),
      Theft(:pies, :knees, 12, :cake, "applied the usual discount."),
      Theft(:bins, :feet, 11, :pizza, "called it salvage."),
      Theft(:handshake, :head, 3, :candy, "took a mint, the dish, and a cufflink."),
    ],
  },
  Diner {
    name: "Honest Human",
    chef: "Hugh Mann",
    crew: [
      Raccoon("Prudence", :left, [9, 1, 1, 0, 1, 1, 0, 1], "stood on principle."),
      Raccoon("Earnest", :right, [9, 1, 0, 1, 1, 0, 1, 1], "had brought their own lunch."),
      Raccoon("Verity", :left, [10, 1, 1, 1, 0, 1, 0, 1], "was not even hungry."),
      Raccoon("Hugh", :right, [10, 1, 0, 1, 1, 0, 1, 1], "enjoyed taxes and daylight."),
    ],
    thefts: [Theft(:handshake, :head, 1, :candy, "took a second mint, and has not slept since.")],
  },
  Diner {
    name: "Loose Lid",
    chef: "Clatter",
    crew: [
      Raccoon("Skid", :right, [12, 1, 1, 0, 1, 0, 2, 0], "had seen this coming."),
      Raccoon("Wobbles", :left, [12, 2, 1, 0, 0, 1, 1, 0], "were doing their best."),
      Raccoon("Jelly", :right, [11, 1, 1, 1, 0, 1, 1, 0], "had asked to be the feet."),
      Raccoon("Clatter", :left, [12, 2, 4, 0, 0, 0, 1, 0], "had everything under control."),
    ],
    thefts: [
      Theft(:door, :head, 11, :donut, "had skipped breakfast."),
      Theft(:sink, :head, 8, :apple, "could stop at any time."),
      Theft(:pantry, :head, 8, :cookie, "had become stuck in the cookie jar."),
      Theft(:griddle, :belly, 5, :egg, "saw no further reason to behave."),
      Theft(:bins, :feet, 6, :banana, "said that fruit was being worn this season."),
    ],
  },
  Diner {
    name: "Midnight Oil",
    chef: "Luna",
    crew: [
      Raccoon("Slippers", :right, [10, 0, 1, 2, 3, 2, 3, 1], "had fallen asleep."),
      Raccoon("Nod", :left, [9, 1, 1, 2, 2, 3, 2, 1], "were not morning knees."),
      Raccoon("Blinken", :left, [9, 0, 1, 3, 3, 2, 2, 1], "was resting its eyes."),
      Raccoon("Luna", :right, [9, 1, 0, 2, 2, 2, 3, 1], "had always had those circles."),
    ],
    thefts: [
      Theft(:pantry, :head, 4, :cookie, "mistook the cookie for the moon."),
      Theft(:icebox, :belly, 10, :milk, "said that it was midnight somewhere."),
      Theft(:griddle, :feet, 9, :sandwich, "had been sleepwalking."),
      Theft(:pies, :knees, 11, :cake, "dreamed of a pie, and woke to find it gone."),
      Theft(:bins, :knees, 5, :pizza, "were having breakfast."),
    ],
  },
  Diner {
    name: "One Guy Grill",
    chef: "Guy",
    crew: [
      Raccoon("Uno", :left, [11, 1, 0, 1, 1, 0, 1, 1], "were part of one guy."),
      Raccoon("Solo", :right, [11, 0, 1, 1, 2, 0, 1, 0], "were the same guy."),
      Raccoon("Mono", :right, [10, 1, 1, 0, 4, 1, 1, 0], "had never met the knees."),
      Raccoon("Guy", :left, [10, 1, 0, 1, 1, 1, 2, 0], "spoke for all of himself."),
    ],
    thefts: [
      Theft(:sink, :knees, 3, :carrot, "acted alone."),
      Theft(:pantry, :belly, 7, :nut, "took one guy's portion, four times."),
      Theft(:griddle, :belly, 19, :sandwich, "misheard “hold the burger.”"),
      Theft(:bins, :head, 14, :fish, "ate a kipper to pull himselves together."),
    ],
  },
  Diner {
    name: "Ringtail Room",
    chef: "Odette",
    crew: [
      Raccoon("Pointe", :right, [12, 1, 2, 1, 2, 2, 2, 2], "were in first position."),
      Raccoon("Plié", :left, [11, 2, 1, 3, 1, 2, 2, 1], "had been classically trained."),
      Raccoon("Tutu", :right, [11, 1, 2, 1, 3, 2, 1, 2], "was holding itself in."),
      Raccoon("Odette", :left, [12, 1, 1, 2, 1, 3, 2, 2], "was above all that."),
    ],
    thefts: [
      Theft(:door, :knees, 8, :croissant, "curtsied, and came up with pastry."),
      Theft(:pantry, :belly, 7, :apple, "believed in a balanced diet."),
      Theft(:icebox, :knees, 15, :fish, "had been practicing their scales."),
      Theft(:griddle, :feet, 12, :egg, "were walking on eggshells, and had to empty them."),
      Theft(:pies, :head, 13, :cake, "took the cake."),
      Theft(:bins, :belly, 6, :banana, "was rehearsing a split."),
      Theft(:handshake, :knees, 5, :candy, "assumed that the mints were applause."),
    ],
  },
  Diner {
    name: "Tall Paul's",
    chef: "Paul",
    crew: [
      Raccoon("Stilts", :left, [14, 2, 2, 1, 2, 2, 2, 1], "had nothing to add."),
      Raccoon("Ladder", :right, [13, 2, 2, 2, 1, 2, 2, 0], "were still growing."),
      Raccoon("Mezzanine", :right, [13, 2, 1, 2, 2, 2, 2, 1], "was between floors."),
      Raccoon("Paul", :right, [14, 1, 2, 2, 2, 1, 2, 1], "could not hear from up there."),
    ],
    thefts: [
      Theft(:door, :head, 6, :cookie, "was dusting the top shelf."),
      Theft(:sink, :knees, 6, :carrot, "were growing boys."),
      Theft(:pantry, :belly, 8, :banana, "thought it was at eye level for a reason."),
      Theft(:icebox, :feet, 16, :milk, "needed the calcium."),
      Theft(:griddle, :knees, 7, :drumstick, "had requisitioned a spare shin."),
      Theft(:pies, :belly, 5, :cake, "was only leveling off the pie."),
      Theft(:bins, :head, 1, :grape, "had one raisin, very carefully."),
      Theft(:handshake, :knees, 1, :candy, "said that it was only one small mint."),
    ],
  },
  Diner {
    name: "Washed Grape",
    chef: "Sudsy",
    crew: [
      Raccoon("Puddles", :left, [9, 4, 0, 1, 0, 1, 0, 0], "were soaking."),
      Raccoon("Scrub", :right, [9, 4, 1, 0, 1, 0, 0, 1], "had been boiled."),
      Raccoon("Bubbles", :left, [10, 4, 0, 0, 1, 0, 1, 0], "contained only soap."),
      Raccoon("Sudsy", :right, [10, 3, 0, 1, 0, 1, 0, 0], "had washed behind all its ears."),
    ],
    thefts: [
      Theft(:sink, :head, 3, :candy, "washed the cotton candy, and wants it back."),
      Theft(:pantry, :knees, 5, :grape, "were taking the grapes for a bath."),
      Theft(:pies, :belly, 3, :donut, "thought that it was a sponge."),
    ],
  },
]
