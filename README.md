# Where the Harvest Goes

A valley of about 175 growers, each with one cart, and a few windmills with only so much room. It's
written in Stet, and drawn in the browser by WebGPU.

    stet run     # serves it at http://127.0.0.1:8080
    stet prove   # proves the claims
    stet test    # runs the tests, some of them in Chromium on a software GPU
                 # with --scripts, it also measures the labels' contrast, which takes python3

Offers travel out along the roads, mills hold their favorites, and rejected growers try their next
choice. Each field takes its mill's color. Once offers settle the carts roll, night falls, and the
next year begins with different crops. From the second year on, if you've left things alone, a leak
closes one place in one mill, and strings of beads trace who displaces whom.

- **Click a mill** to resize it, change its favorite grain or pull it down. **Drag it** to move it.
- **Build mills,** up to nine. **Draw roads** along the hedges and over the river, or **cut** them.
- **Click a field** to choose its crop, and see its farm's name, its route and what each mill said to it.
- **Click "moved",** or press M, to read and replay what a change or a leak did, and see if it helped.
- Undo, zoom, pause, speed up, settle at once, or go to a new valley. `?` explains the marks and keys.
- **With a keyboard,** Tab to the valley. Arrows move a cursor, Enter clicks, Space starts and ends a
  drag, and + and - zoom.

Nothing is saved. Once you've changed a valley, the page asks before a new one, a reload or closing.

## The rules

A grower wants the nearest mill by road. A mill wants near farms too, but counts its favorite grain
as a kilometer nearer than it is. In a tie, a grower picks the mill whose color comes first, and a
mill keeps the cart that it has. Distances are in whole meters, so farms do sometimes tie at a mill,
and then the order of the offers matters. "Settle at once" answers them in another order than the
letters arrive in, so it can end with a few growers placed differently. Both results are stable.

Each year starts as plain deferred acceptance. A change doesn't start it over. Growers stay put if
they fairly can, mills with room call back growers that they had turned away, and then offers go on.
So one cart can start a chain, and the result, though stable, may differ from a fresh start's.

A change can also come while the carts roll, or in the night after they're in. If it moves no grower,
unsettles no offer and alters no route, the haul goes on. Otherwise, if no load is in yet, the carts
are called back, and roll again that year once offers have settled.

**A load that's in is never taken back.** Once the first is in, such a change ends the year instead.
That harvest stands as it was settled, and carts on their way count as delivered. The next year begins
at once with the change, even during a pause. It has the same crops, but for any that the change
chose, and any leak that there was, and springs no new one. Growers carry on from where they stand, and
the status line tells of the new year until its offers first settle, which can be at once. Undo and redo
are changes like any other.

A leak lasts until a year begins by itself, unless its mill is pulled down.

A run of changes to one mill's size is one step to undo. If it ends where it began it's no step at all,
and whatever could be redone before it still can.

A click on a road cuts it, except at a fork of three roads or more. Over the water, a click or a stroke
cuts the whole bridge. Roads that reach the river from one side alone stop on the bank. If two meet
there they're still joined, and a cart that turns from one to the other wades in to do it.

### Choosing a crop

A field's card has four buttons: wheat, maize, oats and Rotate. Exactly one is on. Every field starts on
Rotate, where it grows whatever the year has sown in it. A field that isn't on Rotate has a small flag.

**A field grows the grain that you chose,** at once and in every later year, until you choose otherwise.
Going back to Rotate gives it, at once, the crop that this year sowed there. **Choosing for one field
never changes what another grows.**

A choice is a change like any other, even if it's of the grain that the field already grows. So it's one
step to undo, offers go on from where they stand, and no leak springs later that year. If it moves nobody
and unsettles no offer, the haul goes on, even if that field's load is in. If it begins a year, the other
fields keep their crops for that year, as after any change, and the rotation then goes on from where it
was. Undo brings back the earlier choice, and not an earlier year's crop. The button that's on does nothing.

### The story

Once offers settle after a change or a leak, "moved" opens the story. It starts where that figure
starts counting, takes in further changes until offers settle, and lasts as long as the figure does.
Each farm has a name that's unique in its valley and never changes. The steps are, in order:

- **A change, or the leak.** It says what changed, who lost or gave up a place, and who was unplaced
  and tries again. Changes with no other step between them are one step, but the leak is always its
  own. A grower that's left with no road to any mill is unplaced in this step. A choice of crop names
  the farm and what was chosen, and gives both grains if the crop changed.
- **A mill taking a grower,** by offer or from the waiting list, with the mill that the grower left. If
  another is displaced it gives both distances, and if the winner is no nearer, it says that the
  favorite grain decided.
- **A grower being unplaced** because its last mill turned it away. Until that step it counts as
  applying, even if it was turned out of that very mill. Other refusals aren't steps.

Above them are the growers placed, the growers at their nearest mill and the placed growers' total
kilometers one way, before and after. Of two mills that tie for nearest, either counts. A grower is
better off if its trip is shorter, whether or not it moved, and any mill beats none.

The story opens at its last step, with the whole valley in sight and the moved fields marked. A click
on a marked field goes to the first step that names it. At each step the map is as it then stood, by
day, with that step's crops and flags. A field whose crop was chosen is picked out at that step, even if
it never moves. Beads trace the chain that led there, from each grower to the one that it made move. Where
a mill has several free places, it's taken to fill the oldest first. The year shown stays the present one.
Replay goes on from the present step, or from "Before" if that's the last, and gives a longer step more
time. The arrows turn a step, Home and End go to the ends, and R starts or stops a replay.

Time stands still while the story is open, and the map can't be edited. Closing it brings back the
moment, the zoom, the tool and any card. A tool, undo, redo or a new valley closes it first.

### What's proved

These hold for any distances, grains and places, for offers that arrive in any order, and after any
change. The first four are in [promises.stet](site/src/promises.stet), and the rest are in
[market.stet](site/src/market.stet).

- Once offers settle, no grower and mill would both rather have each other than what they got.
- No mill ever holds more carts than it has places, even while offers are on their way.
- Once offers settle, each grower has exactly one mill, which it has a road to, or is unplaced.
- Once offers settle, nobody is unplaced while a mill that they can reach has a free place.
- Left alone, offers can't go on forever, and "Settle at once" always ends with them settled.
- An offer displaces at most one cart, and only one that the mill ranks strictly lower.

These hold for the world at every moment, whatever the viewer changes and whenever. They're claims on
`World` in [world.stet](site/src/world.stet), and promises.stet restates the main ones.

- A field whose grain was chosen grows that grain, and any other grows what the year has sown in it.
  Every field of a new valley is on Rotate.
- A change alters no field's crop unless it alters that field's own choice. Nor does it alter what this
  year sowed, or what the next year that begins by itself will sow, which no choice comes into.
- The market has a grower for each field, with the crop that it grows and the distances that were
  measured on the present roads. Each mill has the grain and the places that the viewer gave it, less a leak.
- The market is settled in every season but bargaining, and there are no carts until it is.
- In a haul, each placed field has exactly one cart, bound for its own mill, and an unplaced field has
  none. No mill is sent more carts than it has places.
- Each cart's route is the one that was found for it on the present roads.
- Within a year, a load that's in stays in. So in a whole year no mill takes more loads than it has
  places, and no grower delivers twice.
- The year never goes back, and one change advances it by one at most.
- A change leaves a haul just as it was, calls it back or begins a new year, by the rules above. One
  that alters no mill's grain or places, no crop and no distance moves nobody.
- A change gives or takes just the places that the viewer did, even at a mill that has a leak, and
  even when it begins a year.
- Time alone changes no mill, road or choice of crop. Once the carts roll, it moves no grower and sends
  no cart out again until the next year.
- With the story closed, the status line says "Settled", "The carts roll" or "The harvest is in"
  exactly when offers have settled, and the tally counts each grower once. A field's card says that
  mills "chose other carts" only if each mill that it would rather have is full, and one of them holds
  a cart. If another holds none, it also says that a leak has closed that mill's only place
  ([report.stet](site/src/report.stet)).
- After each step, paused or not, the record that a field is painted from has its present mill, or
  says that it's unplaced or applying.

These hold for every story, whether it's watched or settled at once. They're claims on `Story` in
[story.stet](site/src/story.stet) and on `World`, about the record that the story is told from. Putting
that record into words, figures and pictures is only tested.

- A change or a leak in a settled valley begins a story, with the roads, mills, leak and growers just as
  they stood. Until offers settle, later changes keep that start. The last step is always the valley
  as it is now.
- An offer, a call or an unplacing moves just the growers that it records, as it records, and alters no
  road or mill. A change or a leak gives nobody a place.
- At no step does a mill hold more carts than it then had places. A step records one place for each
  grower, so none can have two mills.
- A grower that displaces another and is no nearer grows the mill's favorite grain, and the other
  doesn't.

These hold for any roads ([shortest.stet](site/src/shortest.stet)).

- No trip by road from a field to a mill is shorter than the distance that the market is given, and no
  mill that a road leads to is missed.
- Wherever the market is given a distance, the route goes from that field's house through one of its
  gates, and then by road to that mill, and is no longer than that.

### Where the proofs stop

- They take the land as given: its fields, gates and lanes, and the lanes' lengths.
- They begin at the layout that the tools hand to the world, and end at the values that the page draws
  from. They don't say how long anything takes, so a world that never left one season would
  satisfy them. That a load stays in assumes that the page's clock runs forward.
- Only the market's settling is proved to end without a panic. The other claims are about calls that
  return. That a route exists when one is asked for is checked at run time, as is any index, sum or
  range that the compiler can't prove safe.
- They rely on Stet's libraries doing what they say.

### What's only tested

Tests check that:

- The lanes' lengths match the map, and the distances match those of a slow, plain search.
- With no ties, a fresh market ends as the textbook's procedure does, in whatever order offers come.
  With ties, it ends as that procedure would for one way of breaking them, which depends on the order.
- A full mill that loses one place turns out just one cart, and a leak springs where it moves the most
  growers.
- Whatever is done in whatever season, there's a letter for each open offer and call. Letters and
  carts keep to the roads, and letters do get delivered, so that the valley settles as you watch.
- A year that a change begins shows that change's chain, springs no leak, and has its own status line
  until its offers first settle. The year after it is sown afresh.
- After random changes at random times, a reader who follows just the story's sentences has every
  grower and crop as the record does, at every step. What changed, the figures and the chains are
  checked on chosen cases, and that each chain is unbroken on random ones. Farms' names are unique.
- Keeping a story doesn't alter where offers settle, and after two minutes of reading each cart is
  where it was. The page's map, labels and tally follow the step, and no tool edits the past.
- The story opens, turns, replays and closes by mouse or keys. It's clear of the map, with the whole
  valley and the present step in sight, in windows from 360 to 1920 pixels wide.
- The seasons follow one another. A cart drives along its route, counts as delivered only at the mill,
  and has arrived when night falls.
- The picture shows each field in its mill's color, or gray with a sign if it's unplaced, and shows
  the roads, mills, letters, chains, carts and night. The figures and cards are read back too.
- The tools, undo and zoom do what they say, by mouse or by keyboard. A run of resizing is one step, or
  none. A tap that slips a little is still a tap, and presses nothing on the card that it opens.
- A crop button chooses for its own field alone, by mouse or keys, as one step to undo. The four stay in
  sight in windows from 320 pixels wide or 220 high. Over years of random changes, each field on Rotate
  grows what it does in a twin valley that's left alone, counting only years that begin by themselves.
- A flag shows by day and by night while a field is off Rotate, and follows the story's step. No label
  hides one in the first valley, at three sizes of window. In a much smaller map, a label could.
- The shears cut any bridge whole, and no road lies over the river where it can't be crossed.
- Cards fit the window, with "Pull it down" set apart. Labels can be read with every tool, and a stroke
  goes through them. Tab keeps the focus in sight, and leaving a changed valley asks first.

It has been run only on Chromium's software GPU, so its frame rate on a real one hasn't been measured.

## The code

It's all in site/src.

| | |
|-|-|
| The market | tastes, growers, market, revision, promises |
| The land | patchwork, lanes, valley, sowing |
| Mills, roads, chosen crops and distances | layout, founding, roadway, atlas, and its proof in shortest |
| What happens over time | world, which is the place to start, then post, haul, leaks and traces |
| The story | story and stills record it. telling, alterations, figures, chains and spotlight read it |
| The viewer | hand, camera, subjects, report, liveries, names |
| The page | app, session, editor, reader, steering, commands, and views/ |
| The shaders | draw/, starting with scene. There are no images: each shape is cut out of a quad |

The page uses Stet's look, icons, dialogs, tooltips, shortcuts, list keys, gestures and undo. It leaves
out extra/zoomable, which scales markup, since the GPU has to redraw the valley at each zoom. It also
leaves out extra/data_table, since a field's choices and a story's steps are lists whose order is the
point, and the story's three figures are one line with nothing to sort. It leaves out extra/panes,
since the story takes a fixed share of the window that the camera fits the valley beside, and toasts,
since the one status line already tells what has happened.
