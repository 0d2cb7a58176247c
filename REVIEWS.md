# Reviews

## 2027-01-08, at 3b48b01

I found one bug. No figure, rank, fall or finish was wrong.

### The bug: turning a phone upright loses the chef that's held or followed

- **Input.** Open the page at 844 by 390, and tap One Guy Grill. Turn the phone upright, to 390 by 844.
- **Right answer.** The chart scrolls to One Guy Grill. README.md says that on a phone it "keeps up
  with a chef that's held or followed", and that such a chef "stays in sight".
- **What it did.** The chart shows from 10 to 380 px, and the chef is at 569 to 638. The iris is off
  the screen with it, so the whole picture is dark above the card. Give Guy nine buns, and the fall
  happens out of sight too. A swipe is the way back.
- **A name tag is lost the same way.** At 844 by 390, follow Hamlet, go to The Icebox and wait. Turn
  the phone, and press Next twice, waiting each time. Al's Alibi stays at 427 to 496 px, and gets
  back up unseen.

This prints the two boxes:

    stet eval site/src/app.stet <<'END'
    tab = open_tab("/"); tab.resize(844, 390); tab.click("One Guy Grill"); wait(1s); tab.resize(390, 844); wait(3s); (tab.bounding_box(css("#chef-8")), tab.bounding_box(css(".scroller")))
    END

### For the owner to decide

- **Should a falling raccoon stay inside the picture?** No claim says so. At The Door, hold Midnight
  Oil, in the last lane, and give nine buns to Slippers and then to Luna. Luna is flung over the right
  edge, and at worst 15% of her body shows, even at 1440 px. She lands in sight.
- **Should the news name the falls that were just seen?** It compares with the scene before in the
  script, though a phone's scrolling compares with the one that was showing. Skip from The Door to The
  Handshake, and four chefs fall, but the news has only "Sudden hats at Tall Paul's!" Go back from The
  Pie Case, and Al's Alibi falls, but the news names Bandit's Rest and One Guy Grill, who were down
  already.
- **Should Follow in the notebook always go up to the chart?** It does, unless that raccoon's chef is
  held. Hold Al's Alibi, and follow Alphonse from the notebook. The page stays where it is.
- **Should Escape in the notebook's search box clear it?** It doesn't. With a chef held, it lets the
  chef go, and takes the reader up to the chart.
- **Two blemishes on a touch screen of 320 px.** At The Door, once a bun is given and the card is
  closed, Confiscate covers half of "Inspection Day". The strip's last column reads "The" and "The H"
  until it's swiped.

### What I tried

All of it was on the built page, in Chromium alone, and with no screen reader.

- I wrote a separate model from the rules, and compared the page with it at 466 stops in random
  sessions, at 390, 800 and 1440 px, with and without less motion. They gave, took back and confiscated
  buns, and skipped and revisited scenes. Heights, slips, hats, lanes, ranks, news, both rosettes, the
  race and every sentence of the open file agreed.
- I measured some 5,000 frames of scrambles that were interrupted at random. No raccoon was lost, and
  none moved over 44 units across or 41 down, or turned over 32 degrees. In a run of 1,800 of them, the
  name tag was always on its raccoon, with that chef in front.
- I clicked the race's marks at six window sizes, four of them by touch, and clicked one twice. I tried
  the keys after a button was disabled or removed, and searched for accents, curly quotes and markup.
- In a copy, I made each frame skip the rule that keeps a standing chef from stumbling. The claims in
  `actor.stet` were all still proved, and two tests in `pose.tests` caught it.
