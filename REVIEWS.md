# Reviews

## 2027-01-09, of f9ac6f4

I played the built page in Chromium, on a software GPU, by mouse, keys and touch. I tried the ticket's
four choices of crop, a choice in every field, a minute of dragging a slider, and about 7,600 random
steps at three sizes of window. I checked from all 171 cards that a settled valley is stable. Off the
page, I made 2,400 valleys and read about 3,000 stories of random strokes, changes and undos. Nothing
panicked, hung or was slow, and no proved rule broke. I didn't try a real GPU or a real phone.

Unless it says otherwise, each case starts in the first valley, at 1280 by 800, once Year 1 has settled.

### Bugs

1. **After one drag of a slider, "moved" and the story can count only its last notch.**
   - Input: open Mint Mill's card, drag its slider from 29 places to 25 without letting go, and press M.
     It's the same paused or not.
   - Right: 4 moved, placed 169 → 165, 129.44 km → 109.99 km, and 4 worse off, which is what the page
     says if the slider jumps straight to 25. The drag is one act and one step to undo, and the story is
     there to say whether it helped. The same drag at Poppy or Marigold is told whole. README.md does let
     a story end when offers settle, but here the viewer never let go.
   - Seen: "1 moved", placed 166 → 165, 115.02 km → 109.99 km, 1 worse off, and "Mint Mill goes from 26
     places to 25." Foxton, Mossacre and Wrencombe lost their places too, and no step says so.

2. **The story can say that a farm is cut off when it has a road to every mill.**
   - Input: with Cut roads, click the road at (1113, 301), and undo at once or during a pause. Let offers
     settle, press M, and go to step 1.
   - Right: the step doesn't leave Wrencombe cut off, since the road is back and the step's own map shows
     it. README.md gives that reason for "a grower that's left with no road to any mill".
   - Seen: "0.20 km of road is cut. 0.20 km of road is laid. […] Wrencombe is cut off from every mill, and
     is unplaced." Mint then calls Wrencombe, with no more road laid. Elmstead and Yewbank were cut off for
     just as long, and aren't said to be.

### For the owner to decide

1. **Should a choice that begins a year put off every other field's next crop?** In the night of Year 1,
   choose wheat for Foxholt. In Year 2, Greenley, Yewholt and Elmstead grow maize, oats and wheat. Without
   the choice they grow oats, wheat and maize, which now come in Year 3. README.md gives this rule, and it
   follows your ticket on harvests. But you also said that a choice never changes what another field grows.
2. **Should a change during a year's first offers have a story?** Choose wheat for Foxholt just after the
   page opens. Offers settle with no "moved", and M does nothing, so that choice never gets its step.
3. **May a label hide a flag on a phone?** At 844 by 390, labels cover the flags of 13 of the first valley's
   181 fields. Choose oats for Dunford, at (454, 292), and no flag shows. At 390 by 800, they cover one in
   each of valleys 8, 9 and 10. I found none at 1280 by 800 or 1366 by 650.
4. **Is 200 steps of undo enough, now that each field is a step?** Give Poppy a place, choose for all 171
   fields, and then for 40 of them again. Undo stops after 200, with Poppy still at 34. Neither README.md
   nor the help gives the limit.
5. **Should the night still say "Next year, the crops will be different"?** It does with oats chosen for
   every field, and then no crop changes.

## 2027-01-09, of 419c4c9

The code is as it was for the review above, so its bugs stand, and I looked elsewhere. In Chromium, on a
software GPU, I tried pinches, keys after clicks, keys in dialogs and during a stroke, and the story in
over 30 sizes of window, some with a touch screen or large type. I tried dark mode, losing the GPU with
the story open, and 73 years left alone, in which the script's memory stayed level. Off the page, I moved
each mill to every dry corner of the first valley, and built one at each. I checked that 900 valleys are
joined up, and made and undid 11,641 single changes in 12 valleys. Nothing panicked or hung, and the
slowest of those moves settled in 31 seconds of watching. Touch was emulated: I had no real phone or GPU.

Unless it says otherwise, each case starts in the first valley, at 1280 by 800, once Year 1 has settled.

### Bugs

1. **A pinch with a finger on a label doesn't zoom, and moves any mill that's under the other finger.**
   - Input: on a touch screen of 390 by 800, with Look in hand, put one finger on Poppy Mill, at
     (112, 431), and one on Cornflower's label, at (289, 482). Spread them to (62, 417) and (339, 496).
   - Right: the map zooms and nothing in the valley changes, as happens if the second finger starts just
     below the label, at (289, 520). The help says "pinch to zoom".
   - Seen: no zoom. Poppy is moved, and offers settle with 6 moved and 22 worse off. At night, the same
     pinch also begins Year 2, and undo never turns a year back. With the first finger on a field, the
     pinch does nothing.

2. **After a click on a marked field, the arrows, Home and End no longer turn the story.**
   - Input: give Poppy one place more, let offers settle, and click "moved". Click Mossby, at (464, 381),
     as the hint invites, which goes to step 3. Press Right, Left, Down, Home and End.
   - Right: steps 4, 3, 4, "Before" and 5. README.md says "The arrows turn a step, Home and End go to the
     ends", and the help gives the arrows too. The viewer never tabbed to the valley.
   - Seen: it stays at step 3, and the keyboard's cursor appears on the map. After a click on Back or
     Next, Left and Right work, but Up, Down, Home and End do nothing.

3. **In a small window that's wider than it's tall, the story's buttons run off the screen.**
   - Input: on a touch screen of 568 by 320, which is a small phone held sideways, give Poppy one place
     fewer, settle at once, and open the story. Then do the same at 412 by 400, as in a split screen.
   - Right: Replay, Close and the whole valley are in sight. README.md says that the story replays and
     closes, with the whole valley in sight, "in windows from 360 to 1920 pixels wide".
   - Seen: at 568, over half of Close is off the screen, and the bottom bar takes two rows and covers
     fields and two labels. At 412, all of Close is off, and so are most of Replay and the word
     "unplaced". With a mouse, Close is wholly off at 420 by 400. "Moved" still closes the story.

### For the owner to decide

1. **Should undo put every grower back?** Go to the third valley and let it settle. Choose wheat for
   Ashcombe, at (162, 278), let offers settle, undo, and let them settle again. There's nothing left to
   undo, but Ashby, Larkford and Hazelcombe are at other mills than they began at. Ashby's trip was 0.55 km,
   and is now 4.23 km. It ties with Larkford at Poppy, so both results are stable. This came of 5 of the
   11,641 changes, all in that valley. README.md tells of ties, but not that undo can end elsewhere.
2. **Should beads join growers that only got their own places back?** Pause, give Poppy three places fewer,
   undo, go on, and open the story. Nobody moved, but step 2's beads say that Crowby made Foxley move, and
   step 3's that Foxley made Crowby move. README.md's rule of the oldest free place allows this.
3. **May a card hide the valley on a phone that's held sideways?** At 640 by 360 or 667 by 375, a mill's card
   takes the window's whole width and covers most of the valley, so the chain that a resize starts can't be
   watched until the card is closed. At 844 by 390, it takes a third of the width.
