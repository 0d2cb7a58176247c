# Stacked Raccoon Chart

A silent film that is also a stacked bar chart. Twelve diners face a health inspection, and each
one's chef is four raccoons in an apron. Points make a raccoon taller, stolen food makes it slip
sideways, and a stack that slips too far has to pass for a row of hats. Every figure is invented.

It's written in Stet, whose pages are experimental. It has been tried only in Chromium.

    stet run --watch    # serves it on port 8080, and needs Node 22.15 or later
    stet test           # runs the tests, some of them in Chromium
    stet prove          # proves the claims

## Using it

- **Play** the eight scenes, or step through them with the buttons, the film strip or the arrow keys.
- **Line up** the chefs by points, food stolen, peril, length of knees or name.
- **Point at a chef,** or tab to it, to close the iris, lift the apron and read the excuses.
- **Click a chef** to hold it. Then slip a raccoon a bun, which can topple the stack or save it, or
  give one a name tag and follow it through the film. Escape lets the chef go.
- **The notebook** under the chart has all 48 raccoons, to search and sort.

The flicker has a switch. If your device asks for less motion, it starts off, and the chefs cut
straight to their places. On a phone, the chart scrolls sideways. Nothing is kept after a reload.

## Where the brief was open

- A slip is measured from the raccoon beneath, or for the feet from the chef's mark on the floor.
  Each raccoon always slips to the same side, so its slip is all that it has stolen.
- A raccoon weighs 160 oz plus its loot, however tall it is. Its shoulders reach 24 oz of slip each
  way. Weight that's exactly on the edge stands.
- Being down depends only on the present figures, so a counterweight puts a fallen chef back up.
- Hats go on earning points and keep their rank, but only a standing chef can lead or win. A chalk
  outline shows their stack as it would stand.
- Diners that tie share a rank, and stand in alphabetical order.
- A bun is 3 oz, and counts as stolen in every scene. A raccoon can hold nine.

## The rules, and how they're kept

**A stack falls exactly when the weight above some raccoon moves past its shoulders.** It's proved
that the code's answer is that of the textbook center of mass (`balance.stet`). Apart from that, it's
proved that a stack never falls while each raccoon is over the shoulders of all those below, and
that a head never sits on thin air. In the animation, a standing chef is proved to start its tumble
in the very frame that its weight goes over (`actor.stet`). The margin that's printed and the place
of the plumb line are only tested.

**Heights and slips share honest scales.** It's proved that every diner's bars are laid out at four
units to a point and one to an ounce, from the floor up, with no gaps. A hat's bar is proved to keep
its height, to stay in its lane and to overlap no other (`layout.stet`). Adding up the figures from
the script and the buns is only tested. So is the drawing: a page test reads back all 48 raccoons in
all eight scenes. Ears, tails, brims and toques are decoration, and reach outside the bars.

**Every animal stays traceable.** It's proved that a frame of the animation loses and swaps no chef,
and that it changes each height, slip, place and tumble by at most a short step toward its goal,
even if that goal has just changed (`actor.stet`). The arcs through the air are only tested: on the
way from any scene in order of points to any scene in any order, without buns, no raccoon moves by a
stack's width in one frame. That a scramble comes to an end is only tested too.

**The chefs stand in rank order.** It's proved that a lineup has each diner once, with the higher
scores first, and that the winner is a standing chef whom no other standing chef beats on points
(`ranking.stet`). Which figure each order scores by, the numbers on the signs, and giving each chef
its lane are only tested.

The captions, the title card, the iris, the notebook and the controls have page tests, and no proofs.

## The code

It's all in `site/src`.

| | |
|-|-|
| The script | `scenes`, `diner`, `cast` |
| The rules, with no vars or views | `balance`, `buns`, `stack`, `ranking`, `layout`, `stage`, `actor`, `pose`, `words` |
| The state | `film`, `troupe`, `spotlight` |
| The drawing | `chart`, `scenery`, `chef`, `raccoon`, `costume`, `loot`, `chalk`, `following`, `iris`, `flicker` |
| The rest of the page | `app`, `controls`, `keys`, `title_card`, `guide`, `ledger` |

It uses Stet's look, icons, tabs, tooltips, shortcuts and data table. The title card isn't the
tooltips' `HoverCard`, since it stands beside the iris and can be held open. Nor is it a `dialog`,
which is modal, since the film can go on playing while a chef is held.
