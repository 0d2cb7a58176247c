# Stacked Raccoon Chart

A silent film that is also a stacked bar chart. Twelve diners face a health inspection, and each
one's chef is four raccoons in an apron. Points make a raccoon taller, stolen food makes it slip
sideways, and a stack that slips too far has to pass for a row of hats. Every figure is invented.

It's written in Stet, whose pages are experimental. It has been tried only in Chromium.

    stet run --watch      # serves it on port 8080, and needs Node 22.15 or later
    stet test             # runs the tests, some of them in Chromium
    stet test --scripts   # also checks colors, and plays the film in real time. Needs Python 3.11
    stet prove            # proves the claims

## Using it

- **Play** the eight scenes, or step through them with the buttons, the film strip or the arrow keys.
  The arrows stop at the ends, except in the strip, where they wrap around as in any row of tabs.
- **Line up** the chefs by points, food stolen, peril, length of knees or name.
- **Point at a chef,** or tab to it, to close the iris, lift the apron and read the excuses.
- **Click a chef** to hold it. Then slip a raccoon a bun, which can topple the stack or save it, or
  give one a name tag and follow it through the film. Escape lets the chef go, even from the
  notebook's search box.
- **The case files** have the whole day so far. In the race, click a name at either end of a line to
  open that diner's file, or a mark to see that moment on the chart. Tab goes down the names, and along
  the open file's marks. Once you've reached The Handshake, each file says how its diner finished.
- **The notebook** under them has all 48 raccoons, to search and sort.

The flicker has a switch. If your device asks for less motion, it starts off, and the chefs cut
straight to their places. On a phone, the chart scrolls sideways, and keeps up with the chef that
you're watching. Nothing is kept after a reload.

### Limits

- Forced colors, as in a high contrast mode, aren't designed for.
- Play doesn't wait for a slow device, so there the news can come just before the next scene.
- At the very foot of the page, a scene that shortens the notebook moves the page by that much.

## Rules beyond the brief

- A slip is measured from the raccoon beneath, or for the feet from the chef's mark on the floor.
  Each raccoon always slips to the same side, so its slip is all that it has stolen.
- A raccoon weighs 160 oz plus its loot, however tall it is. Its shoulders reach 24 steps each
  way. Weight that's exactly on the edge stands.
- An ounce of food is a step of slip. Food is given in ounces, and a margin in steps.
- Being down depends only on the present figures, so a counterweight puts a fallen chef back up.
- While a diner is down, its hats never begin to get up, and a fall goes on. Its chalk outline may pass
  through a balanced lean on the way to a new one.
- Hats go on earning points and keep their rank, but only a standing chef can lead or win. A chalk
  outline shows their stack as it would stand.
- A diner's four hats are a group. At rest there are at least 16 steps of bare floor between groups,
  counting brims and tails, and fewer within one. Each is a buckled hat with its raccoon peeking from
  under the brim, and its points are measured from the floor to its flat top.
- Diners that tie share a rank, and stand in alphabetical order. A tied lead names every standing
  diner that has the top points, in that order. Hats never share it, and the final scores can't tie.
- Walking chefs may hide each other, and neighbors may lean into each other.
- A chef that's interrupted on its way to a lane walks on, but slowly while it stretches or tumbles.
  The others then set off at once, to clear the way.
- A bun is 3 oz, and counts as stolen in every scene. A raccoon can hold nine.
- Buns and the name tag don't outlast a reload, and Confiscate has no undo.
- A chef keeps its lane while it's being fed, though its sign changes at once. It takes its new lane
  when it's let go, or when the scene or the order changes.
- A followed raccoon's whole chef, with its sign, is in front of all the others, and doesn't fade when
  the iris is on another. Where two standing chefs' raccoons overlap, pointing finds the one in front.
- The news compares a scene with the one before it in the script, however you got there.
- After a change of scene, the caption's news, the signs' ranks and the winner's rosette are blank
  until every chef has stretched, leaned and tumbled. They keep their room, and don't wait for the
  walk. A change of buns or order shows them at once, but a press that changes nothing doesn't. So a
  winner that's still getting up has its rosette already, beside its chalk outline.
- A change of scene leaves the page where it is, whatever has the focus. As the case files grow, the
  notebook stays still for its reader. Only a mark in the race goes to a scene and scrolls up too.
- Follow in the notebook brings the caption and the chart's whole height into view. In a window that's
  too short, the raccoon comes first, and then the chart. Its own chef stays held if it was, and any
  other is let go. Follow on the title card, and taking a tag off, don't move the page.
- The chart keeps up with a held chef first, then one that has the iris by being tabbed to, then a
  followed raccoon, then a fall. Pointing never scrolls it. A mouse has to move to take the iris from a
  tabbed chef, and the chart then stays put until the next key, click, scene or step of a walk.
- If you scroll the chart away from the chef that you're watching, it goes back when that chef next
  walks, or a held one tumbles, and whenever the window's width changes.
- With nobody being watched, a change of scene scrolls the chart sideways to a chef that it topples,
  or to the first of several in the alphabet. That's one who stood in the scene that was showing, so
  going back or skipping ahead counts too. The chart stays with it until it has landed.

### The case files

- They cover The Door through the furthest scene that has been reached, skipped scenes included, and
  mark the present one. Going back and Replay don't shorten them. They follow the order and the buns
  at once, even while a chef keeps its lane, and don't wait for a fall.
- In the race, the rows are the lineup. A mark has the rank that the sign would, and is a hat where
  the diner is down. Clicking one opens the file, goes to its scene, pauses, holds the chef and brings
  the chart into view.
- Each line is named at its start and at its finish, and either name opens the file. Until The
  Handshake, the finish is as far as the line has got, so its name moves along with it. A window of
  600 px or less has only the names at the finish. Tab stops once at each diner, and goes down the
  names at the start, or those at the finish where there are no others.
- Nobody has finished until The Handshake has been reached. From then on, whatever the order and the
  present scene, the diner that the chart crowns there has a rosette at its finish. If everyone is
  hats, there's none. Each file then says that its diner won, finished standing so many points behind
  the winner, or finished as hats.
- One file is open, at first Al's Alibi's. Holding a chef or following a raccoon opens its file, which
  stays open afterward. Pointing, letting go and taking a tag off open none.
- Each scene's frame has a still, the totals and their gains, the balance and the scene's theft. All
  stills have one scale, in the chart's proportion, and mark a followed raccoon. Buns are in every
  total, but are no scene's theft.
- A fall or a recovery is put down to that scene's thief, and a diner that's down at The Door "arrived
  as hats". It's down or up "only because of buns" wherever it would be the opposite with none.
- A diner passes another when it has the better rank now, and had the worse in the last scene in which
  their ranks differed. So drawing level isn't passing, and neither is breaking a tie that dates from
  The Door. Hats pass and are passed.

## The rules, and how they're kept

The proofs are about the figures and places that the code works out. That the page hands it the right
scene, order and buns, and then draws and words the answers correctly, is only tested. That goes for
every rule below.

**A stack falls exactly when the weight above some raccoon moves past its shoulders.**

- Proved: falling goes by the textbook center of mass, and the margin and the plumb line have that
  center to a tenth of a step. A stack never falls while each raccoon is over the shoulders of all
  those below, and always falls if the head's middle is past the belly's shoulders (`balance.stet`).
- Proved: in the animation, a standing chef starts to tumble in the very frame that its weight goes
  over. While its diner is down, hats stay hats and a fall goes on in every frame. One that's been
  saved gets up in each frame that it's balanced (`actor.stet`).

**Heights and slips share honest scales.**

- Proved: each raccoon's points and slip are the sums from the script and its own buns
  (`stack.stet`), and giving or taking a bun changes nobody else's (`buns.stet`). In any scene and
  order, with any buns, its bar is laid out at four units to a point and one to an ounce
  (`stage.stet`). The bars go from the floor up, with no gaps. A hat's bar keeps its height, stays in
  its lane and overlaps no other. Allowing for their brims, a diner's four hats are closer to each
  other than to a neighbor's (`layout.stet`).
- Only tested: the drawing. All 48 raccoons, their crowns and their chalk outlines are measured on the
  screen against the pole and the ruler, in all eight scenes, with no buns and with one handout of
  them (`chef.tests`). So is the floor between the hats, with everyone down. Ears, tails, toques
  and a hat's taper, brim and face are decoration, and reach outside the bars.
- Checked as it runs: that no raccoon carries over 160 oz. A test shows that none can pass 60.

**Every animal stays traceable.**

- Proved: no chef is lost or swapped from one frame of the animation to the next. Each height, slip,
  place and tumble changes by at most a short step toward its goal, even if that goal has just
  changed. A scramble that's left alone comes to an end (`actor.stet`).
- Proved: chefs that are standing still stay a lane or more apart, even after an interruption
  (`actor.stet`). No claim limits how long a walking chef hides another, or how far two neighbors lean
  into each other.
- Proved: in one frame, a raccoon moves less than a stack's width across, and less than that up or
  down, even in midair (`pose.stet`). That's for raccoons of up to 26 points and 60 oz. That the cast
  is within those is only tested, as is the same limit on a diagonal. No claim keeps a raccoon inside
  the picture, and with buns, one that falls in the last lane can be mostly over the edge for a moment.
- Proved: in one whole fall, each raccoon above the feet turns exactly one somersault, and the feet
  don't turn. Nobody turns by over 45 degrees between frames, even when interrupted (`pose.stet`).
  The drawn turn is tested in one fall.
- Partly proved: a chef that stands before and after a change doesn't stumble on the way. The rule for
  sliding is proved safe whenever some raccoon has a safe step to take (`actor.stet`). A test tries the
  other positions that this cast and its buns can reach, and another script could fail it
  (`actor.tests`). That every frame uses this rule is only tested (`pose.tests`).
- Proved: the animation cuts straight to its end only for someone who asks for less motion
  (`troupe.stet`). That relies on Stet's experimental model of pages. That the page otherwise shows
  each frame in turn is only tested, with interruptions from the controls (`troupe.tests`).
- Proved: in the order of drawing, each chef comes once, and the followed raccoon's chef is in front.
  The others keep their order, whoever is followed (`depth.stet`).
- Only tested: the name tag stays on its raccoon, and pointing finds the chef in front. Hats and
  raccoons in midair are in front of standing chefs that aren't followed. Screenshots show that each
  part has its own fur, and keeps it as a hat.
- Only tested: whoever is held, tabbed to or followed stays between the chart's edges, at any width and
  as that changes (`following.tests`, `panning.tests`).

**The chefs stand in rank order.**

- Proved: a lineup has each diner once, with the higher scores first and ties in the cast's order
  (`ranking.stet`), and each chef is sent to a lane of its own in that order (`stage.stet`). The top
  score has rank 1, equal scores share a rank, and a higher score has a better one. The winner is a
  standing chef whom no other standing chef beats on points, and the leaders are exactly all of those.
- Only tested: which figure each order scores by, that the cast is in alphabetical order, the rank
  that's skipped after a tie, that no final scores tie, and when buns begin to count toward the lanes.
  The caption's wording of the lead is tested in every scene, with every choice of who is standing.

**The case files agree with the chart, and give nothing away.**

- Proved: the case files have figures for each scene from The Door to the furthest one, and no more.
  Their stacks, ranks and rows are the chart's, for the same buns and order (`day.stet`). Nothing in a
  scene's frame depends on a later scene (`dossier.stet`).
- Proved: a scene's frame reports a fall, a recovery or an arrival as hats exactly where there is one
  (`dossier.stet`). While the buns stay the same, nobody falls or gets up from one scene to the next
  unless one of its raccoons steals (`stack.stet`).
- Only tested: how the furthest scene is remembered, which file is open, the gains, the thief's name,
  and "only because of buns". With one handout of buns, the race is compared with the chart in every
  scene and order, and each frame with the title card (`case_files.tests`). Every raccoon in every
  still is measured against one scale, by its height, and Hamlet by his slip too (`still.tests`).

**At most one diner wins, and it's the one that the chart crowns.**

- Proved: no diner has a finish before The Handshake, and every diner has one there. It finishes as
  hats exactly when it's down, and the points given for hats or a win are its own. Two diners never
  both win. In any order and with any buns, the one that wins is the winner by the chart's own rule,
  and each other standing diner is measured from that one, and is never ahead of it (`finish.stet`).
- Only tested: the sentences' wording, and that both rosettes are drawn on that diner. They're compared
  as each of eight winners is toppled in turn (`finish.tests`).

**A name at the finish is at the end of its own line.** That's only tested. It's measured on the screen
as each scene is reached, at 320 and 1440 px (`race_chart.tests`), and compared with the chart's lanes
at The Handshake in every order (`case_files.tests`).

**Every pass is in both diners' files.** It's proved that a file lists exactly the passes that the
rule above defines, that each is in the other diner's file for that scene, and that nobody passes the
same diner twice without being passed by it in between (`passing.stet`, `dossier.stet`).

**The news waits for the fall, and a phone sees it.** It's proved that a scene counts as acted
exactly when every chef has stretched, leaned and tumbled (`actor.stet`), and that the chef to scroll
to is the first in the cast that the change of scene topples (`stack.stet`). Holding back the news,
the ranks and the rosette is only tested, frame by frame, as is the scrolling (`film.tests`,
`panning.tests`).

**The film never moves the page up or down.** That's only tested, with the focus on each Tab stop and
the page at drawn places (`steady.tests`), and once in real time (`test/real_clock.py`).

**Follow in the notebook shows all that fits.** It's proved that the place chosen for the window shows
as much as it can of the raccoon, of the chart, and of the chart with its caption, so long as the
raccoon is within the chart's height (`framing.stet`). Measuring them, and scrolling there, is only
tested (`following.tests`).

**Pointing at a chef closes an iris and lifts the apron.** That's only tested. Page tests point at
each raccoon and measure the iris around each chef, and `test/colors.py` reads screenshots of one, to
see that it's dark outside the iris and that the fur shows where the apron was.

**The title card leaves its chef clear.** Where the card stands beside the iris, it's proved to be
outside the iris or at least a lane and a half from the chef (`title_card.stet`). So it may cover the
edge of a wide iris. In a narrow window it hangs below the chart, which is only tested.

The rest of the card, the captions, the notebook and the controls have page tests, and no proofs.

## The code

It's all in `site/src`.

| | |
|-|-|
| The script | `scenes`, `diner`, `cast` |
| The rules, with no vars or views | `balance`, `buns`, `stack`, `ranking`, `layout`, `stage`, `actor`, `pose`, `depth`, `framing`, `day`, `passing`, `dossier`, `finish`, `words` |
| The state | `film`, `troupe`, `spotlight`, `cabinet` |
| The drawing | `chart`, `scenery`, `chef`, `raccoon`, `costume`, `loot`, `chalk`, `following`, `iris`, `panning`, `flicker` |
| The case files | `case_files`, `race_chart`, `file_frames`, `still` |
| The rest of the page | `app`, `controls`, `keys`, `title_card`, `guide`, `ledger` |

It uses Stet's look, icons, tabs, tooltips, shortcuts and data table. The title card isn't the
tooltips' `HoverCard`, since it stands beside the iris and can be held open. Nor is it a `dialog`,
which is modal, since the film can go on playing while a chef is held. The race isn't a data
table, since a diner changes its row in each column. Its names aren't tabs, since each leads on to its
own marks and the arrow keys belong to the film. It fits a phone, so it has no need of `zoomable`.
