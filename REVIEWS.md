# Reviews

Each review describes the page as it was then. The three bugs below have since been fixed, and
README.md has the rules and limits that hold today.

## 2027-01-08, at 3b48b01

I found one bug. No figure, rank, fall or finish was wrong.

### The bug: turning a phone upright loses the chef that's held or followed

- **Input.** Open the page at 844 by 390, and tap One Guy Grill. Turn the phone upright, to 390 by 844.
- **Right answer.** The chart scrolls to One Guy Grill. README.md says that on a phone it "keeps up
  with a chef that's held or followed", and that such a chef "stays in sight".
- **What it did.** The chart shows from 10 to 380 px, and the chef is at 569 to 638. The iris is off
  the screen with it, so the whole picture is dark above the card. Give Guy nine buns, and the fall
  happens out of sight too. A swipe is the way back.
- **A name tag is lost the same way.** At 844 by 390, follow Hamlet, go to The Icebox and wait. Turn
  the phone, and press Next twice, waiting each time. Al's Alibi stays at 427 to 496 px, and gets
  back up unseen.

This prints the two boxes:

    stet eval site/src/app.stet <<'END'
    tab = open_tab("/"); tab.resize(844, 390); tab.click("One Guy Grill"); wait(1s); tab.resize(390, 844); wait(3s); (tab.bounding_box(css("#chef-8")), tab.bounding_box(css(".scroller")))
    END

### For the owner to decide

- **Should a falling raccoon stay inside the picture?** No claim says so. At The Door, hold Midnight
  Oil, in the last lane, and give nine buns to Slippers and then to Luna. Luna is flung over the right
  edge, and at worst 15% of her body shows, even at 1440 px. She lands in sight.
- **Should the news name the falls that were just seen?** It compares with the scene before in the
  script, though a phone's scrolling compares with the one that was showing. Skip from The Door to The
  Handshake, and four chefs fall, but the news has only "Sudden hats at Tall Paul's!" Go back from The
  Pie Case, and Al's Alibi falls, but the news names Bandit's Rest and One Guy Grill, who were down
  already.
- **Should Follow in the notebook always go up to the chart?** It does, unless that raccoon's chef is
  held. Hold Al's Alibi, and follow Alphonse from the notebook. The page stays where it is.
- **Should Escape in the notebook's search box clear it?** It doesn't. With a chef held, it lets the
  chef go, and takes the reader up to the chart.
- **Two blemishes on a touch screen of 320 px.** At The Door, once a bun is given and the card is
  closed, Confiscate covers half of "Inspection Day". The strip's last column reads "The" and "The H"
  until it's swiped.

### What I tried

All of it was on the built page, in Chromium alone, and with no screen reader.

- I wrote a separate model from the rules, and compared the page with it at 466 stops in random
  sessions, at 390, 800 and 1440 px, with and without less motion. They gave, took back and confiscated
  buns, and skipped and revisited scenes. Heights, slips, hats, lanes, ranks, news, both rosettes, the
  race and every sentence of the open file agreed.
- I measured some 5,000 frames of scrambles that were interrupted at random. No raccoon was lost, and
  none moved over 44 units across or 41 down, or turned over 32 degrees. In a run of 1,800 of them, the
  name tag was always on its raccoon, with that chef in front.
- I clicked the race's marks at six window sizes, four of them by touch, and clicked one twice. I tried
  the keys after a button was disabled or removed, and searched for accents, curly quotes and markup.
- In a copy, I made each frame skip the rule that keeps a standing chef from stumbling. The claims in
  `actor.stet` were all still proved, and two tests in `pose.tests` caught it.

## 2027-01-08, at f5567e1

I looked where the review above didn't, mostly at what the window shows as the film goes on. I found
two more bugs, and both lose a raccoon that's followed from the notebook. The bug above is still open,
since the code hasn't changed.

### Bug 1: the film throws the page back down to the notebook, and plays on unseen

- **Input.** Open the page at 1440 by 900. In the notebook, click Follow beside Hamlet, which takes
  you up to the chart. Press P, or the right arrow.
- **Right answer.** The page stays on the chart. README.md says that you can "give one a name tag and
  follow it through the film", and that whoever is followed "stays in sight".
- **What it did.** As The Sink began, the page jumped from 371 px down to 1,888, to the notebook. The
  whole chart was over 1,200 px above the window, and was still there when Al's Alibi fell.
- **How often.** I followed each of the 25 raccoons on the notebook's first page, and stepped through
  the film with the arrow. The page jumped for 11, at scenes from The Sink to The Pie Case. I didn't
  see it with only a mouse or a finger.
- **A reader is pulled up the same way.** Hold Five Fingers, close the card, press P, and scroll down
  1,000 px to the case files. At The Pantry, the page jumps back up to 39 px by itself. Stepping with
  the arrow did that for all six chefs that I tried.

This prints the chart's box, whose `y` is -1764:

    stet eval site/src/app.stet <<'END'
    tab = open_tab("/"); tab.resize(1440, 900); tab.click("Follow Hamlet"); wait(1s); tab.press("p"); wait(1s); tab.bounding_box(css(".chart"))
    END

### Bug 2: a raccoon that's followed from the notebook grows out of the top of the window

- **Input.** Open the page at 1440 by 900. Search the notebook for Odette, and click Follow. Click
  Play, which is in sight, and touch nothing else.
- **Right answer.** Odette and her name tag stay in sight, as README.md says. The window has room for
  the whole chart.
- **What it did.** Follow left the caption and the top 235 px of the chart above the window. Odette
  was partly out of it at The Icebox, and wholly out from The Pie Case on. At The Handshake, her tag
  was 43 to 134 px above the window. She won, and the rosette and the news were out of sight too.
  Scrolling up is the way back. It's the same at 1920 by 1080, and by touch at 390 by 844.

This prints the tag's box, whose `y` is -136 and whose height is 92:

    stet eval site/src/app.stet <<'END'
    tab = open_tab("/"); tab.resize(1440, 900); tab.type("Search the notebook", "odette"); wait(1s); tab.click("Follow Odette"); wait(1s); tab.click("Play"); wait(35s); tab.bounding_box(css(".name-tag"))
    END

### For the owner to decide

- **Should the chart keep up with a chef that's tabbed to?** README.md promises that only for one
  that's held or followed. At 720 by 900, tab to Washed Grape, and press the right arrow seven times.
  The chef and the iris leave by the right edge, and the whole picture is dark above its card.
- **Should the card show in a small window before its chef is held?** At 720 by 450, which is 1440 by
  900 at 200% zoom, tab to Loose Lid. The iris closes, but the card is wholly below the window.
- **Should there be an iris in high contrast?** With forced colors there's none, though the other chefs
  fade and the apron lifts. The card's four swatches of fur are blank, and the race doesn't mark the
  present scene.
- **Should a slow device get longer to read the news?** With the processor slowed six times, Play
  showed The Griddle's news 4.7 seconds into a scene of five.

### What I tried

All of it was on the built page, in Chromium alone, with emulated devices and no screen reader. I
didn't compare the figures with a model again.

- I changed the scene with the focus on a chef, a Follow button and the notebook's pager, by key, mouse
  and touch. A chef that's tabbed to keeps the focus and its card as the lineup changes.
- I paged the notebook and changed its page size, and changed the scene under a search so that its
  second page was gone. It showed the first.
- Ctrl+P, Alt or Shift with an arrow, and keys in the notebook's select leave the film alone.
- I tried windows from 375 to 3840 px wide, a tablet, a phone on its side, and asking for less motion
  in the middle of a session.
- After 672 quick changes of scene, the page had as many nodes and listeners as after 168, and the
  news was right.
