# Stacked Raccoon Chart

This page is a silent film that is also a stacked bar chart. Twelve diners face a health inspection,
and each one's chef is four raccoons in an apron. Points make a raccoon taller, stolen food makes it
slip sideways, and a stack that slips too far has to pass for a row of hats. It's for watching who
wins, and for meddling. Every figure is invented.

## Running it

You need Stet, whose pages are experimental, and Node 22.15 or later.

1. Run `stet run` in this folder, and open the address that it prints.
2. Click **The Icebox** in the strip under the chart. Once the chefs have fallen, the caption reads
   "Sudden hats at Al's Alibi! Tall Paul's leads with 75 points."
3. Point at the hats over the sign for **Al's Alibi**. A card gives Hamlet's excuse: "The knees had
   found a ham."

From there, you can play all eight scenes, or line the chefs up by points, food stolen, peril, length
of knees or name. Click a chef to *hold* it. You can then slip a raccoon a *bun*, which may topple the
stack or save it, or *follow* one with a name tag. Further down, the *case files* have the day so far,
as a *race* of twelve lines and a file on each diner. The *notebook* lists all 48 raccoons, to search
and sort.

    stet prove            # proves the claims
    stet test             # runs the tests, most of them in Chromium, in about ten minutes
    stet test --scripts   # also checks colors, and plays the film in real time. Needs Python 3.11

## What's proved, and what's only tested

The proofs cover the figures and places that the code works out. That the page hands it the right
scene, order and buns, and then draws and words the answers correctly, is only tested. So is any rule
that this table leaves out.

| Rule | Proved | Only tested |
|-|-|-|
| Falling | When a stack falls, its margin, the frame in which it starts, and that hats stay down or get up | The drawn plumb line and chalk outline |
| Scales | Each raccoon's points and slip, its bar's size and place, and the gaps between hats | That the bars on the screen measure up |
| Traceable animals | Short moves, the somersault, that scrambles end, that chefs stand apart, and that a followed one is in front | The name tag, the furs, diagonal moves, and that each frame is shown |
| No stumbling | Every position in which some raccoon has a safe step | This cast's other positions, and that each frame uses the rule |
| Rank order | The lineup, the lanes, that ranks follow scores, the leaders and the winner | Which figure an order scores by, that the cast is alphabetical, and that no final scores tie |
| Case files | Their stacks, ranks, rows, passes, falls and recoveries, and that no frame depends on a later scene | The furthest scene, the gains, the thief, "only because of buns", the stills and the race's names |
| One winner | Each diner's finish, and that the winner is the chart's | The two rosettes |
| The news waits | When a scene counts as acted | Holding back the news, the ranks and the rosette |
| Scrolling | Which fall to go to, and where Follow puts the window for a raccoon within the chart's height | All measuring and scrolling, and holding the page still |
| Iris and card | That a card beside the iris leaves its chef clear | The iris, the apron, and a card below the chart |

The proof of short moves is for raccoons of up to 26 points and 60 oz, and a test shows that the cast
is within those. That none carries over 160 oz is checked as the page runs. It's also proved that the
animation cuts to its end only for less motion, but that relies on Stet's experimental model of pages.

## Rules that must always hold

1. **A stack falls exactly when the weight above some raccoon moves past its shoulders,** and starts to
   in that very frame. A chef that stands before and after a change doesn't stumble on the way. While a
   diner is down, its fall goes on and its hats never begin to get up.
2. **Heights and slips share honest scales.** A point is four units of height, and an ounce is one
   unit, or *step*, of slip. Bars go from the floor up with no gaps, and a hat keeps its height, from
   the floor to its flat top. Ears, tails, toques and a hat's taper, brim and face are decoration.
3. **Every animal stays traceable.** In one frame, no raccoon moves a stack's width or turns over 45
   degrees, even when interrupted. Every scramble ends, and chefs that stand still are a lane or more
   apart. Each part keeps its own fur, and a name tag stays on its raccoon.
4. **The chefs stand in rank order.** Diners that tie share a rank, and stand in alphabetical order.
   The next rank is skipped.
5. **At most one diner wins, and it's the one that the chart crowns.** Hats go on earning points and
   keep their rank, but only a standing chef can lead or win. The final scores can't tie.
6. **The case files agree with the chart, and give nothing away.** Every pass is in both diners' files,
   and a name at the race's finish is at the end of its own line.
7. **The news waits for the fall.** After a change of scene, the news, the signs' ranks and the
   winner's rosette are blank until every chef has stretched, leaned and tumbled.
8. **A change of scene leaves the page where it is,** whatever has the focus, unless a mark in the race
   made it. As the case files grow, the notebook stays still for its reader.
9. **The chart keeps up with whoever is being watched,** where it has to scroll sideways. That's a held
   chef first, then one that has the iris by being tabbed to, then a followed raccoon, then a fall.
10. **Follow in the notebook shows all that fits:** the raccoon first, then the chart's whole height,
    then the caption.
11. **Pointing at a chef, or tabbing to it, closes an iris and lifts the apron.** Its title card is
    outside the iris or at least a lane and a half from the chef, or in a narrow window, below the chart.

## The other rules

### Stacks and buns

- A slip is measured from the raccoon beneath, or for the feet from the chef's mark on the floor. Each
  raccoon always slips to the same side, so its slip is all that it has stolen. Food is given in
  ounces, and a margin in steps.
- A raccoon weighs 160 oz plus its loot, however tall it is. Its shoulders reach 24 steps each way, and
  weight that's exactly on the edge stands.
- Being down depends only on the present figures, so a counterweight puts a fallen chef back up. A
  chalk outline shows the stack as it would stand, and may pass through a balanced lean on the way.
- In a fall, each raccoon above the feet turns one somersault, and ends peeking from under a buckled
  hat. A diner's hats stay in its lane and never overlap. Counting brims and tails, there are at least
  16 steps of bare floor between two diners' hats, and fewer between one's own.
- A bun is 3 oz, and counts as stolen in every scene. A raccoon can hold nine. Confiscate has no undo.
- A chef keeps its lane while it's being fed, though its sign changes at once. It takes its new lane
  when it's let go, or when the scene or the order changes.

### The film

- The arrow keys stop at the first and last scenes, except in the strip, where they wrap around.
  Escape lets a held chef go, even from the notebook's search box.
- A chef that's interrupted on its way to a lane walks on, but slowly while it stretches or tumbles.
  The others then set off at once, to clear the way.
- Hats and raccoons in midair are in front of standing chefs. A followed raccoon's chef, with its sign,
  is in front of them all, and never fades. Where two standing chefs overlap, pointing finds the one in
  front.
- The news compares a scene with the one before it in the script, however you got there. A tied lead
  names every leader, in alphabetical order.
- The news, the ranks and the rosette keep their room while they wait, and don't wait for the walk. A
  press that changes the buns or the order shows them at once, even if the winner is still getting up.
- The flicker has a switch. If your device asks for less motion, it starts off, and the chefs cut
  straight to their places.
- Nothing is kept after a reload.

### Watching a chef

- If you scroll the chart away from the watched chef, it goes back when that chef next walks, when a
  held one tumbles, and when the window's width changes.
- The fall to watch is that of a chef who stood in the scene that was showing, even if you skipped or
  went back. Of several, it's the first in the alphabet. The chart stays with it until it has landed.
- Pointing never scrolls the chart. A mouse has to move to take the iris from a tabbed chef, and the
  chart then stays put until the next key, click, scene or step of a walk.
- Following a raccoon lets any other chef go, and its own stays held. The page goes up to the chart only
  when the tag is put on from the notebook.

### The case files

- They cover The Door through the furthest scene that has been reached, skipped scenes included, and
  mark the present one. Going back and Replay don't shorten them. They follow the order and the buns at
  once, even while a chef keeps its lane, and don't wait for a fall.
- In the race, the rows are the lineup. A mark has the rank that the sign would, and is a hat where the
  diner is down. Clicking one goes to its scene, pauses, holds the chef and brings the chart into view.
- Each line is named at its start and at its finish, which is as far as it has got. A window of 600 px
  or less has only the names at the finish. Tab stops once at each diner, down the leftmost names, and
  at each of the open file's marks.
- One file is open, at first Al's Alibi's. It stays open until you click another name, hold a chef or
  follow a raccoon, each of which opens that diner's.
- Nobody has finished until The Handshake has been reached. From then on, in any order and scene, the
  winner has a rosette at its finish, unless everyone is hats. Each file says that its diner won,
  finished standing so many points behind the winner, or finished as hats.
- Each scene's frame has a still, the totals and their gains, the balance and the scene's theft. All
  stills have one scale, in the chart's proportion, and mark a followed raccoon. Buns are in every
  total, but are no scene's theft.
- A fall or a recovery is put down to that scene's thief, and a diner that's down at The Door "arrived
  as hats". It's down or up "only because of buns" wherever it would be the opposite with none.
- A diner passes another when it has the better rank now, and had the worse in the last scene in which
  their ranks differed. So drawing level isn't passing, and neither is breaking a tie that dates from
  The Door. Hats pass and are passed.

## Limits

- The page has been tried only in Chromium, with emulated devices and no screen reader.
- Forced colors, as in a high contrast mode, aren't designed for, and lose the iris.
- Play doesn't wait for a slow device, so there the news can come just before the next scene.
- Walking chefs may hide each other, and neighbors may lean into each other.
- With buns, a raccoon that falls in the last lane can be mostly over the edge for a moment.
- At the very foot of the page, a scene that shortens the notebook moves the page by that much.
- In a small window, such as 720 by 450, a chef's card can be below the window until it's held.
- On a touch screen of 320 px, Confiscate covers part of the opening title, and the strip's last column
  is cut off until it's swiped.
- After Follow in the notebook and then P, that button's tooltip stays in the window's corner.

## The code

It's all in `site/src`. A file's styles and tests sit beside it under the same name, and what the tests
share is in `helpers.tests`.

| Part | Files |
|-|-|
| The script, and the ids of diners and raccoons | `scenes`, `diner`, `cast` |
| The rules and their claims, with no vars or views | `balance`, `buns`, `stack`, `ranking`, `layout`, `stage`, `actor`, `pose`, `depth`, `framing`, `day`, `passing`, `dossier`, `finish`, `words` |
| The state | `film`, `troupe`, `spotlight`, `following`, `cabinet`, `viewport` |
| The chart | `chart`, `scenery`, `chef`, `raccoon`, `costume`, `loot`, `chalk`, `name_tag`, `iris`, `flicker` |
| Scrolling the chart sideways | `panning`, `scroller` |
| Holding the page still, and moving it | `steady`, `going_up` |
| The case files | `case_files`, `race_chart`, `file_frames`, `still` |
| The rest of the page | `app`, `controls`, `keys`, `title_card`, `follow_button`, `guide`, `notebook` |

It uses Stet's look, icons, tabs, tooltips, shortcuts and data table. The title card isn't the
tooltips' `HoverCard`, since it stands beside the iris and can be held open. Nor is it a `dialog`,
which is modal, since the film can go on playing while a chef is held. The race isn't a data table,
since a diner changes its row in each column. Its names aren't tabs, since each leads on to its own
marks and the arrow keys belong to the film. It fits a phone, so it has no need of `zoomable`.
