# Reviews

## 2027-01-09, of f9ac6f4

I played the built page in Chromium, on a software GPU, by mouse, keys and touch. I tried the ticket's
four choices of crop, a choice in every field, a minute of dragging a slider, and about 7,600 random
steps at three sizes of window. I checked from all 171 cards that a settled valley is stable. Off the
page, I made 2,400 valleys and read about 3,000 stories of random strokes, changes and undos. Nothing
panicked, hung or was slow, and no proved rule broke. I didn't try a real GPU or a real phone.

Unless it says otherwise, each case starts in the first valley, at 1280 by 800, once Year 1 has settled.

### Bugs

1. **After one drag of a slider, "moved" and the story can count only its last notch.**
   - Input: open Mint Mill's card, drag its slider from 29 places to 25 without letting go, and press M.
     It's the same paused or not.
   - Right: 4 moved, placed 169 → 165, 129.44 km → 109.99 km, and 4 worse off, which is what the page
     says if the slider jumps straight to 25. The drag is one act and one step to undo, and the story is
     there to say whether it helped. The same drag at Poppy or Marigold is told whole. README.md does let
     a story end when offers settle, but here the viewer never let go.
   - Seen: "1 moved", placed 166 → 165, 115.02 km → 109.99 km, 1 worse off, and "Mint Mill goes from 26
     places to 25." Foxton, Mossacre and Wrencombe lost their places too, and no step says so.

2. **The story can say that a farm is cut off when it has a road to every mill.**
   - Input: with Cut roads, click the road at (1113, 301), and undo at once or during a pause. Let offers
     settle, press M, and go to step 1.
   - Right: the step doesn't leave Wrencombe cut off, since the road is back and the step's own map shows
     it. README.md gives that reason for "a grower that's left with no road to any mill".
   - Seen: "0.20 km of road is cut. 0.20 km of road is laid. […] Wrencombe is cut off from every mill, and
     is unplaced." Mint then calls Wrencombe, with no more road laid. Elmstead and Yewbank were cut off for
     just as long, and aren't said to be.

### For the owner to decide

1. **Should a choice that begins a year put off every other field's next crop?** In the night of Year 1,
   choose wheat for Foxholt. In Year 2, Greenley, Yewholt and Elmstead grow maize, oats and wheat. Without
   the choice they grow oats, wheat and maize, which now come in Year 3. README.md gives this rule, and it
   follows your ticket on harvests. But you also said that a choice never changes what another field grows.
2. **Should a change during a year's first offers have a story?** Choose wheat for Foxholt just after the
   page opens. Offers settle with no "moved", and M does nothing, so that choice never gets its step.
3. **May a label hide a flag on a phone?** At 844 by 390, labels cover the flags of 13 of the first valley's
   181 fields. Choose oats for Dunford, at (454, 292), and no flag shows. At 390 by 800, they cover one in
   each of valleys 8, 9 and 10. I found none at 1280 by 800 or 1366 by 650.
4. **Is 200 steps of undo enough, now that each field is a step?** Give Poppy a place, choose for all 171
   fields, and then for 40 of them again. Undo stops after 200, with Poppy still at 34. Neither README.md
   nor the help gives the limit.
5. **Should the night still say "Next year, the crops will be different"?** It does with oats chosen for
   every field, and then no crop changes.
