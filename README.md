# Where the Harvest Goes

A valley of about 175 growers, each with one cart, and a few windmills with only so much room. It's
written in Stet, and drawn in the browser by WebGPU.

    stet run     # serves it at http://127.0.0.1:8080
    stet prove   # proves the claims
    stet test    # runs the tests, some of them in Chromium on a software GPU
                 # with --scripts, it also measures the labels' contrast, which takes python3

Offers travel out along the roads, mills hold their favorites, and rejected growers try their next
choice. Each field takes its mill's color. Once offers settle the carts roll, night falls, and the
next year begins with different crops. From the second year on, if you've left things alone, a leak
closes one place in one mill, and strings of beads trace who displaces whom.

- **Click a mill** to resize it, change its favorite grain or pull it down. **Drag it** to move it.
- **Build mills,** up to nine. **Draw roads** along the hedges and over the river, or **cut** them.
- **Click a field** to choose its crop, and see its farm's name, its route and what each mill said to it.
- **Click "moved",** or press M, to read and replay what a change or a leak did, and see if it helped.
- Undo, zoom, pause, speed up, settle at once, or go to a new valley. `?` explains the marks and keys.
- **With a keyboard,** Tab to the valley. Arrows move a cursor, Enter clicks, Space starts and ends a
  drag, and + and - zoom.

Nothing is saved. Once you've changed a valley, the page asks before a new one, a reload or closing.

## The rules

A grower wants the nearest mill by road. A mill wants near farms too, but counts its favorite grain
as a kilometer nearer than it is. In a tie, a grower picks the mill whose color comes first, and a
mill keeps the cart that it has. Distances are in whole meters, so farms do sometimes tie at a mill,
and then the order of the offers matters. "Settle at once" answers them in another order than the
letters arrive in, so it can end with a few growers placed differently. Both results are stable.

Each year starts as plain deferred acceptance. A change doesn't start it over. Growers stay put if
they fairly can, mills with room call back growers that they had turned away, and then offers go on.
So one cart can start a chain, and the result, though stable, may differ from a fresh start's.

A change can also come while the carts roll, or in the night after they're in. If it moves no grower,
unsettles no offer and alters no cart's route or crop, the haul goes on. Otherwise, if no load is in yet,
the carts are called back, and roll again that year once offers have settled.

**A load that's in is never taken back.** Once the first is in, such a change ends the year instead.
That harvest stands as it was settled, and carts on their way count as delivered. The next year begins
at once with the change, even during a pause. It has the same crops, but for any that the change
chose, and any leak that there was, and springs no new one. Growers carry on from where they stand, and
the status line tells of the new year until its offers first settle, which can be at once. Undo and redo
are changes like any other.

A leak lasts until a year begins by itself, unless its mill is pulled down.

A run of changes to one mill's size is one step to undo. If it ends where it began it's no step at all,
and whatever could be redone before it still can.

**Zooming never changes the valley.** With any tool, two fingers on the map, its mills or its labels zoom
it. A second finger anywhere on the page gives up the stroke that the first began.

A click on a road cuts it, except at a fork of three roads or more. Over the water, a click or a stroke
cuts the whole bridge. Roads that reach the river from one side alone stop on the bank. If two meet
there they're still joined, and a cart that turns from one to the other wades in to do it.

### Choosing a crop

A field's card has four buttons: wheat, maize, oats and Rotate. Exactly one is on. Every field starts on
Rotate, where it grows whatever the year has sown in it. A field that isn't on Rotate has a small flag.

**A field grows the grain that you chose,** at once and in every later year, until you choose otherwise.
Going back to Rotate gives it, at once, the crop that this year sowed there. **Choosing for one field
never changes what another grows.**

A choice is a change like any other, even if it's of the grain that the field already grows. So it's one
step to undo, offers go on from where they stand, and no leak springs later that year. Undo brings back the
earlier choice, and not an earlier year's crop. The button that's on does nothing.

**A load keeps its grain.** From the moment that the carts roll, a new crop in any placed field stops the
haul, even if nobody moves and that field's cart is still at home. A choice that leaves the crop as it is
lets the haul go on. If a choice begins a year, the other fields keep their crops for that year, as after
any change, and the rotation then goes on from where it was.

### The story

Once offers settle after a change or a leak, "moved" opens the story. It starts where that figure
starts counting, takes in further changes until offers settle, and lasts as long as the figure does.

**One drag of a slider is one story and one count,** from press to release, even if offers settle on the
way or the drag begins a year. Only a year that begins by itself cuts it short, and the rest of it is then
told as a new drag. A drag whose first notch comes during a year's first offers has no story at all.

Each farm has a name that's unique in its valley and never changes. The steps are, in order:

- **A change, or the leak.** It says what changed, who lost or gave up a place, and who was unplaced
  and tries again. Changes with no other step between them are one step, but the leak is always its
  own. It says "cut off" of just the farms that had a road to a mill before it and have none after it,
  and those are unplaced in this step. One whose road is cut and laid again within the step may be left
  unplaced, to wait for a mill's call. A choice of crop names the farm and what was chosen, and gives
  both grains if the crop changed.
- **A mill taking a grower,** by offer or from the waiting list, with the mill that the grower left. If
  another is displaced it gives both distances, and if the winner is no nearer, it says that the
  favorite grain decided.
- **A grower being unplaced** because its last mill turned it away. Until that step it counts as
  applying, even if it was turned out of that very mill. Other refusals aren't steps.

Above them are the growers placed, the growers at their nearest mill and the placed growers' total
kilometers one way, before and after. Of two mills that tie for nearest, either counts. A grower is
better off if its trip is shorter, whether or not it moved, and any mill beats none.

The story opens at its last step, with the whole valley in sight and the moved fields marked. A click
on a marked field goes to the first step that names it. At each step the map is as it then stood, by
day, with that step's crops and flags. A field whose crop was chosen is picked out at that step, even if
it never moves. Beads trace the chain that led there, from each grower to the one that it made move. Where
a mill has several free places, it's taken to fill the oldest first. The year shown stays the present one.
Replay goes on from the present step, or from "Before" if that's the last, and gives a longer step more
time. The arrows turn a step, Home and End go to the ends, and R starts or stops a replay, whatever was
last clicked. If you Tab to the valley, or bring up its cursor with Enter, + or -, the arrows move that.

The story fits a window of **568 by 320,** one of **412 by 400,** and any that's larger than either, with
a mouse or a touch screen. It also fits an upright phone of 320 by 568. Its buttons, the tally, the whole
valley and the present step are then in sight. A change that names many farms can be taller than the
list, which then scrolls.

Time stands still while the story is open, and the map can't be edited. Closing it brings back the
moment, the zoom, the tool and any card. A tool, undo, redo or a new valley closes it first.

### Limits

- Undo keeps 200 steps.
- Where farms tie at a mill, undo can leave growers at other mills than they began at. Both results are
  stable.
- A change during a year's first offers has no story.
- On a small phone held sideways, a card can hide the valley until you close it.

### What's proved

**Offers,** for any distances, grains and places, in whatever order they arrive, and after any change
([promises.stet](site/src/promises.stet) and [market.stet](site/src/market.stet)):

- Once offers settle, no grower and mill would both rather have each other than what they got.
- No mill ever holds more carts than it has places, even while offers are on their way.
- Once offers settle, each grower has exactly one mill, which it has a road to, or is unplaced.
- Once offers settle, nobody is unplaced while a mill that they can reach has a free place.
- Left alone, offers can't go on forever, and "Settle at once" always ends with them settled.
- An offer displaces at most one cart, and only one that the mill likes less.

The rest hold whatever you change, and whenever. Their claims are in [world.stet](site/src/world.stet),
or in the file that's named.

**Crops, mills and changes:**

- A field grows the grain that you chose for it, or else what the year has sown in it. Every field of
  a new valley is on Rotate.
- A change alters no field's crop, unless it's a choice for that field.
- A change alters neither this year's sowing nor the next one. But a year that a change begins repeats
  this year's, so the other fields get their next crops a year later than they would have.
- Mills judge each field by the crop that it grows now, and by its distance on the present roads.
- Each mill has the favorite grain and the places that you gave it, less a leak. Resizing gives or takes
  just the places that you asked for, even during a leak, and even when it begins a year.
- A change that alters no mill's grain or places, no crop and no distance moves nobody.
- Apart from a leak, time alone changes no mill, road or choice of crop.

**The harvest** (promises.stet):

- No cart sets out until offers have settled. Then each placed field has exactly one cart, which has the
  field's crop, and the route to its own mill on the present roads. An unplaced field has none.
- Once the carts roll, time alone moves no grower, and sends no cart out again, until the next year.
- A change that moves nobody, unsettles no offer and alters no cart's route or crop lets the carts go on.
  Any other calls them back, or begins the next year if a load is in.
- Within a year, a load that's in stays in, at the same mill and as the same grain. So in a whole year no
  mill takes more loads than it has places, and no grower delivers twice.
- The year never goes back, and one change advances it by one at most.

**What the page is given to show,** with the story closed ([report.stet](site/src/report.stet)):

- The status line is one of "Settled", "The carts roll" and "The harvest is in" exactly when offers have
  settled. The tally counts each grower once.
- A field's card says that mills "chose other carts" only if each mill that it would rather have is full,
  and one of them holds a cart. If a leak has closed another's only place, it says that too.
- Paused or not, the map is told each field's present mill, or that it's unplaced or applying.

**The story's record,** whether you watch or settle at once ([story.stet](site/src/story.stet)):

- A change or a leak in a settled valley begins a story, with the roads, mills, leak and growers just as
  they stood. Until offers settle, later changes keep that start. The last step is the valley as it is now.
- The one exception is a later notch of a drag. It keeps the story's start even in a settled valley, until
  a year begins by itself. That the page can tell where a drag begins and ends is only tested.
- A step in which a mill takes a grower, or a grower is unplaced, moves just the growers that it records,
  and alters no road or mill. A change or a leak gives nobody a place.
- At no step does a mill hold more carts than it then had places, or a grower have two mills.
- A grower that displaces another and is no nearer grows the mill's favorite grain, and the other doesn't.

So a story starts and ends truly, and each step follows from the one before. That its steps are all that
happened in between is only tested, and so are its sentences, figures and pictures.

**Distances,** for any roads ([shortest.stet](site/src/shortest.stet)):

- No trip by road from a field to a mill is shorter than the distance that's used, and no mill that a
  road leads to is missed.
- Each distance has a route that's no longer. It goes straight from the farm's house to a corner of its
  field, and then by road to the mill.

### Where the proofs stop

- They take the land as given: its fields, where roads can run, and how long each stretch is.
- They don't cover the tools, buttons, undo or drawing. So it's only tested that a click makes the change
  that you meant and no other, and that the screen shows what it's given.
- They don't say when anything happens. That letters and carts arrive, that a year ends, and when a leak
  springs or is mended are only tested. That a load stays in assumes that the page's clock runs forward.
- Only the settling of offers is proved never to crash or hang. Elsewhere, what the compiler can't prove
  safe is checked as the page runs, such as that a route exists when one is asked for.
- They rely on Stet's libraries doing what they say.

### What's only tested

Tests check that:

- The lanes' lengths match the map, and the distances match those of a slow, plain search.
- With no ties, a fresh market ends as the textbook's procedure does, in whatever order offers come.
  With ties, it ends as that procedure would for one way of breaking them, which depends on the order.
- A full mill that loses one place turns out just one cart, and a leak springs where it moves the most
  growers.
- Whatever is done in whatever season, there's a letter for each open offer and call. Letters and
  carts keep to the roads, and letters do get delivered, so that the valley settles as you watch.
- A year that a change begins shows that change's chain, springs no leak, and has its own status line
  until its offers first settle. The year after it is sown afresh.
- After random changes and undos at random times, a reader who follows just the story's sentences has
  every grower and crop as the record does, at every step, and knows just who was cut off. What changed,
  the figures and the chains are checked on chosen cases, and that each chain is unbroken on random
  ones. Farms' names are unique.
- A drag of a slider, by mouse or finger, has a story from its press to its release, through pauses and
  settling at once. Separate drags, and presses of buttons or keys, each have their own.
- Keeping a story doesn't alter where offers settle, and after two minutes of reading each cart is
  where it was. The page's map, labels and tally follow the step, and no tool edits the past.
- The story opens, turns, replays and closes by mouse or keys, and the keys work after a click or a tap
  on each kind of thing in it. It fits 180 sizes of window, from the smallest up to 1920 by 1080, with no
  bar over a field or a label.
- The seasons follow one another. A cart drives along its route, counts as delivered only at the mill,
  and has arrived when night falls.
- The picture shows each field in its mill's color, or gray with a sign if it's unplaced, and shows
  the roads, mills, letters, chains, carts and night. The figures and cards are read back too.
- The tools, undo and zoom do what they say, by mouse or by keyboard. A run of resizing is one step, or
  none. A tap that slips a little is still a tap, and presses nothing on the card that it opens.
- With each tool, a pinch from any two of a road, a mill, a label and a bar changes nothing, and on the
  map it zooms by what the fingers spread.
- A crop button chooses for its own field alone, by mouse or keys, as one step to undo. The four stay in
  sight in windows from 320 pixels wide or 220 high. Over years of random changes, each field on Rotate
  grows what it does in a twin valley that's left alone, counting only years that begin by themselves.
- A flag shows by day and by night while a field is off Rotate, and follows the story's step. No label
  hides one in the first valley, at three sizes of window. On a phone, a label can hide one.
- The shears cut any bridge whole, and no road lies over the river where it can't be crossed.
- Cards fit the window, with "Pull it down" set apart. Labels can be read with every tool, and a stroke
  goes through them. Tab keeps the focus in sight, and leaving a changed valley asks first.

It has been run only on Chromium's software GPU, so its frame rate on a real one hasn't been measured.

## The code

It's all in site/src.

| | |
|-|-|
| The market | tastes, growers, market, revision, promises |
| The land | patchwork, lanes, valley, sowing |
| Mills, roads, chosen crops and distances | layout, founding, roadway, atlas, and its proof in shortest |
| What happens over time | world, which is the place to start, then post, haul, leaks and traces |
| The story | story and stills record it. telling, alterations, figures, chains and spotlight read it |
| The viewer | hand, camera, subjects, report, liveries, names |
| The page | app, session, editor, reader, steering, commands, and views/ |
| The shaders | draw/, starting with scene. There are no images: each shape is cut out of a quad |

The page uses Stet's look, icons, dialogs, tooltips, shortcuts, list keys, gestures and undo. It leaves
out extra/zoomable, which scales markup, since the GPU has to redraw the valley at each zoom. It also
leaves out extra/data_table, since a field's choices and a story's steps are lists whose order is the
point, and the story's three figures are one line with nothing to sort. It leaves out extra/panes,
since the story takes a fixed share of the window that the camera fits the valley beside, and toasts,
since the one status line already tells what has happened.
