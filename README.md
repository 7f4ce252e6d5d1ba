# Where the Harvest Goes

This is a small world in which you can watch a matching market at work. A valley has about 175 growers,
each with one cart, and a few windmills with only so much room. You can change the mills, the roads and
the crops, and see how one rejected cart displaces others clear across the map. It's written in Stet, and
drawn in the browser by WebGPU.

Growers and mills are matched by **deferred acceptance.** Each grower sends an offer to the mill that it
likes best. A mill holds its favorites, up to its number of places, and turns the rest away to try their
next choice. A better offer can displace a cart that's held, so nothing is final until every offer has
been answered. Offers have then *settled,* and the result is **stable:** no grower and mill would both
rather have each other than what they got.

## Running it

    stet run     # serves it at http://127.0.0.1:8080
    stet prove   # proves the claims
    stet test    # runs the tests, some of them in Chromium on a software GPU
                 # with --scripts, it also measures the labels' contrast, which takes python3

The valley depends on the window's shape. For this example, give the page **1280 by 800** pixels before
you load it, not counting the browser's own bars.

1. Press S to settle the offers at once, and then P to pause. The tally says 169 placed and 2 unplaced.
2. Click the label of Poppy Mill, which is the red one, and then the minus button on its card.
3. Press S again, and then M to read the story.

The story shows these figures, and says "2 moved. 0 ended better off, and 2 worse off."

| | Before | After |
|-|-|-|
| Placed | 169 | 168 |
| At nearest mill | 151 | 150 |
| All trips, one way | 129.44 km | 128.74 km |

Its three steps tell why. Ivyfold loses its place at Poppy Mill, and then displaces Wrencombe at Mint Mill,
which leaves Wrencombe unplaced.

The tools and the controls for time are under the valley, and `?` explains the marks and the keys.

## The rules

### The market

A grower wants the nearest mill by road. A mill wants near farms too, but counts its favorite grain as a
kilometer nearer than it is. Each field takes the color of the mill that holds it.

In a tie, a grower picks the mill whose color comes first, and a mill keeps the cart that it has.
Distances are in whole meters, so farms do sometimes tie at a mill, and then the order of the offers
matters. "Settle at once" answers them in another order than the letters arrive in, so it can end with a
few growers placed differently. For the same reason, undo can leave growers at other mills than they began
at. All of these results are stable.

A *change* is anything that you do to a mill, a road or a field's choice of crop, including undo and redo.
It doesn't start the market over. Growers stay put if they fairly can, mills with room call back growers
that they had turned away, and then offers go on. So one cart can start a chain, and the result, though
stable, may differ from a fresh start's.

### The year

A year begins with plain deferred acceptance. Once offers settle, the carts roll and night falls, and then
the next year begins by itself, with different crops.

From the second year on, if you've changed nothing that year, a **leak** closes one place in one mill, and
strings of beads trace who displaces whom. It lasts until a year begins by itself, unless its mill is pulled
down.

From the moment that the carts roll until the end of the night, a change does one of three things:

- **The haul goes on** if the change moves no grower, unsettles no offer and alters no cart's route or
  crop. Every placed field has a cart by then, even if it's still at home, so a new crop in any of them
  stops the haul.
- Otherwise, if no load is in yet, **the carts are called back.** They roll again that year, once offers
  have settled.
- Otherwise **the year ends,** because a load that's in is never taken back, and keeps its grain. That
  harvest stands as it was settled, and carts on their way count as delivered.

When a change ends a year, the next begins at once with that change, even during a pause. It has the same
crops, but for any that the change chose, and the rotation later goes on from where it was. It keeps any
leak that there was, and springs no new one. Growers carry on from where they stand, and the status line
tells of the new year until its offers first settle, which can be at once.

### Mills and roads

Click a mill to resize it, change its favorite grain or pull it down, and drag it to move it. A mill has
from 1 to 60 places. You can build mills until there are nine, and each new one has 20 places.

You can draw roads along the hedges and over the river, or cut them. A click on a road cuts it, except at
a fork of three roads or more. Over the water, a click or a stroke cuts the whole bridge. Roads that reach
the river from one side alone stop on the bank. If two meet there they're still joined, and a cart that
turns from one to the other wades in to do it.

### Crops

Click a field to see its farm's name, its route and what each mill said to it. Its card has four buttons,
which are wheat, maize, oats and Rotate. Exactly one is on, and pressing that one does nothing. Every field
starts on Rotate, where it grows whatever the year has sown in it. Any other field has a small flag.

A field grows the grain that you chose, at once and in every later year, until you choose otherwise. Going
back to Rotate gives it, at once, the crop that this year sowed there. Choosing for one field never changes
what another grows. A choice counts as a change even if it's of the grain that the field already grows.

### Undo, and leaving

Undo takes back one change at a time, and keeps 200 steps. It brings back an earlier choice of crop, and
not an earlier year's crop. A run of changes to one mill's size is a single step. If it ends where it began
it's no step at all, and whatever could be redone before it still can.

Nothing is saved. Once you've changed a valley, the page asks before a new one, a reload or closing.

### The story

Once offers settle after a change or a leak, a click on "moved" in the tally, or the key M, opens the
story. It starts where that figure starts counting, takes in further changes until offers settle, and lasts
as long as the figure does. A change during a year's first offers has no story, and nor has any of a drag
whose first notch comes then.

One drag of a slider is one story and one count, from press to release, even if offers settle on the way or
the drag begins a year. Only a year that begins by itself cuts it short, and the rest of it is then told as
a new drag.

Each farm has a name that's unique in its valley and never changes. The steps come in the order that they
happened, and there are three kinds:

- **A change, or the leak.** The step says what changed, who lost or gave up a place, and who was unplaced
  and tries again. Changes with no other step between them are one step, but the leak is always its own.
  It says "cut off" of just the farms that had a road to a mill before it and have none after it, and
  those are unplaced in this step. One whose road is cut and laid again within the step may be left
  unplaced, to wait for a mill's call. A choice of crop names the farm and what was chosen, and gives both
  grains if the crop changed.
- **A mill takes a grower,** by offer or from the waiting list. The step names the mill that the grower
  left. If another is displaced it gives both distances, and if the winner is no nearer, it says that the
  favorite grain decided.
- **A grower is unplaced,** because its last mill turned it away. Until that step it counts as applying,
  even if it was turned out of that very mill. Other refusals aren't steps.

Above the steps are the growers placed, the growers at their nearest mill and the placed growers' total
kilometers one way, before and after. Of two mills that tie for nearest, either counts. A grower is better
off if its trip is shorter, whether or not it moved, and any mill beats none.

The story opens at its last step, with the whole valley in sight and the moved fields marked. A click on a
marked field goes to the first step that names it. At each step the map is as it then stood, by day, with
that step's crops and flags, though the year shown stays the present one. A field whose crop was chosen is
picked out at that step, even if it never moves. Beads trace the chain that led there, from each grower to
the one that it made move. Where a mill has several free places, it's taken to fill the oldest first.
Replay goes on from the present step, or from "Before" if that's the last, and gives a longer step more
time.

Time stands still while the story is open, and the map can't be edited. Closing it brings back the moment,
the zoom, the tool and any card. A tool, undo, redo or a new valley closes it first.

### Keys, zoom and small windows

To use a keyboard, Tab to the valley. The arrows then move a cursor, Enter clicks, Space starts and ends a
drag, and + and - zoom. Escape gives up a stroke, and puts the tool down. "Settle at once" also ends a pause.

In the story, the arrows turn a step, Home and End go to the ends, and R starts or stops a replay, whatever
was last clicked. But if you Tab to the valley, or bring up its cursor with Enter, + or -, the arrows move
that.

Zooming never changes the valley. With any tool, two fingers on the map, its mills or its labels zoom it.
A second finger anywhere on the page gives up the stroke that the first began. Resizing the window keeps
the valley, and drops the zoom.

The story fits a window of 568 by 320, one of 412 by 400, and any that's larger than either, with a mouse
or a touch screen. It also fits an upright phone of 320 by 568. Its buttons, the tally, the whole valley and
the present step are then in sight. A change that names many farms can be taller than the list, which then
scrolls. On a phone, a label can hide a flag, and on a small one that's held sideways, a card can hide the
valley until you close it.

## What's proved, and what's only tested

What's proved of offers holds for any distances, grains and places, in whatever order they arrive. The rest
holds whatever you change, and whenever.

### Offers

These are proved in [promises.stet](site/src/promises.stet) and [market.stet](site/src/market.stet):

- Once offers settle, no grower and mill would both rather have each other than what they got.
- No mill ever holds more carts than it has places, even while offers are on their way.
- Once offers settle, each grower has exactly one mill, which it has a road to, or is unplaced. Nobody is
  unplaced while a mill that they can reach has a free place.
- Left alone, offers can't go on forever, and "Settle at once" always ends with them settled.
- An offer displaces at most one cart, and only one that the mill likes less.

It's only tested that a fresh market ends as the textbook's procedure does, for one way of breaking any
ties, and that a full mill which loses one place turns out just one cart. So is the post: each open offer
and call has a letter, which keeps to the roads and arrives.

### Distances

These are proved for any roads, in [shortest.stet](site/src/shortest.stet):

- No trip by road from a field to a mill is shorter than the distance that's used, and no mill that a road
  leads to is missed.
- Each distance has a route that's no longer. It goes straight from the farm's house to a corner of its
  field, and then by road to the mill.

The proofs take the land as given. It's only tested that the lanes' lengths match the map, and that no road
lies over the river where it can't be crossed. Tests also compare the distances with a slow, plain search.

### Crops, mills and changes

These are proved in [world.stet](site/src/world.stet):

- A field grows the grain that you chose for it, or else what the year has sown in it. Every field of a new
  valley is on Rotate.
- A change alters no field's crop, unless it's a choice for that field.
- A change alters neither this year's sowing nor the next one. But a year that a change begins repeats this
  year's, so the other fields get their next crops a year later than they would have.
- Mills judge each field by the crop that it grows now, and by its distance on the present roads.
- Each mill has the favorite grain and the places that you gave it, less a leak. Resizing gives or takes
  just the places that you asked for, even during a leak, and even when it begins a year.
- A change that alters no mill's grain or places, no crop and no distance moves nobody.
- Apart from a leak, time alone changes no mill, road or choice of crop.

When a leak springs and is mended is only tested, and so is that it springs where it moves the most
growers. Tests also compare the crops, over years of random changes, with those of a twin valley that's
left alone.

### The harvest

These are proved in world.stet and promises.stet:

- No cart sets out until offers have settled. Then each placed field has exactly one cart, which has the
  field's crop, and the route to its own mill on the present roads. An unplaced field has none.
- Once the carts roll, time alone moves no grower, and sends no cart out again, until the next year.
- A change lets the haul go on, calls the carts back or ends the year, in just the cases that the rules give.
- Within a year, a load that's in stays in, at the same mill and as the same grain. So in a whole year no
  mill takes more loads than it has places, and no grower delivers twice. This assumes that the page's clock
  runs forward.
- The year never goes back, and one change advances it by one at most.

No proof says when anything happens. It's only tested that the seasons follow one another, and that each
cart drives along its route, counts as delivered only at the mill, and has arrived when night falls.

### The story's record

These are proved in [story.stet](site/src/story.stet) and world.stet, whether you watch or settle at once:

- A change or a leak in a settled valley begins a story, with the roads, mills, leak and growers just as
  they stood. Until offers settle, later changes keep that start. The last step is the valley as it is now.
- The one exception is a later notch of a drag. It keeps the story's start even in a settled valley, until
  a year begins by itself.
- A step in which a mill takes a grower, or a grower is unplaced, moves just the growers that it records,
  and alters no road or mill. A change or a leak gives nobody a place.
- At no step does a mill hold more carts than it then had places, or a grower have two mills.
- A grower that displaces another and is no nearer grows the mill's favorite grain, and the other doesn't.

So a story starts and ends truly, and each step follows from the one before. It's only tested that its steps
are all that happened in between, that keeping it doesn't alter where offers settle, and that the page can
tell where a drag begins and ends. Its sentences, figures, chains and farms' names are only tested too. In
one test, a reader follows just the sentences of random stories, and has to know where every grower stands,
what it grows and who was cut off.

### The page

These are proved of what the page is given to show with the story closed, in
[report.stet](site/src/report.stet) and world.stet:

- The status line is one of "Settled", "The carts roll" and "The harvest is in" exactly when offers have
  settled. The tally counts each grower once.
- A field's card says that mills "chose other carts" only if each mill that it would rather have is full,
  and one of them holds a cart. If a leak has closed another's only place, it says that too.
- Paused or not, the map is told each field's present mill, or that it's unplaced or applying.

The rest of the page is only tested. Tests work the tools, cards, undo, zoom and story by mouse, keys and
emulated touch, to see that each makes the change that you meant and no other. They read back the picture,
the labels and the cards, and check that they fit windows of many sizes. The page has
been run only on Chromium's software GPU, so its frame rate on a real one hasn't been measured.

Only the settling of offers is proved never to crash or hang. Elsewhere, what the compiler can't prove safe
is checked as the page runs, such as that a route exists when one is asked for. All of the proofs rely on
Stet's libraries doing what they say.

## The code

The code is in site/src, and its styles are in site/style.css. Start with world.stet.

| Subject | Files |
|-|-|
| The market | tastes, growers, market, revision, promises |
| The land, and each year's sowing | patchwork, lanes, valley, sowing |
| Mills, roads, chosen crops and distances | layout, founding, roadway, atlas, shortest |
| What happens over time | world, post, haul, leaks, traces |
| Recording the story | story, stills |
| Reading it | reader, telling, alterations, figures, chains, spotlight |
| Words and names | report, subjects, liveries, names |
| Sharing the window, and zooming | framing, which has to agree with style.css, and camera |
| The mouse and fingers | pointers |
| Keys, buttons and the keyboard's cursor | keys, commands, steering |
| The tool in hand, and its strokes | editor, hand |
| Changes, undo and the open card | edits, selection |
| The page | app, session, views/ |
| The shaders, which use no images | draw/, starting with scene |

Most tests are in a .tests file beside the code that they try, and those of choosing crops are in
crops.tests. Three files have only helpers. trials.tests has the valleys to start in and the changes to make,
meddling.tests makes random changes, and stage.tests opens the page.

The page uses Stet's look, icons, dialogs, tooltips, shortcuts, list keys, gestures and undo. It leaves out
extra/zoomable, which scales markup, since the GPU has to redraw the valley at each zoom. It also leaves out
extra/data_table, since a field's choices and a story's steps are lists whose order is the point, and the
story's three figures are one line with nothing to sort. It leaves out extra/panes, since the story takes a
fixed share of the window that the camera fits the valley beside, and toasts, since the one status line
already tells what has happened.
