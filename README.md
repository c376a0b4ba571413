# Mind the Guy Ropes

A word puzzle in a web page. Pitch tents by naming them, and leave a clear midnight path to the
washroom.

Choose a tent, and type a word or tap pegs to spell one. Each letter runs a rope to a peg, and the
dotted paths bend round the ropes as you go. When every tent stands, let night fall and see who trips.
There are nine sites, and a new one each day. If you're stuck, ask the warden. The browser keeps your
tents and best scores.

    stet run --watch    # serves it at http://127.0.0.1:8080
    stet test           # some page tests need Chromium
    stet prove
    stet release        # writes the site to site/dist

It's written in Stet, whose pages are experimental. It has only been tried in Chromium.

## The rules

- A name is a word of 3 to 8 letters from the built-in list.
- Each letter in turn takes the nearest free peg that bears it. A peg holds one rope.
- A tent stands only when its pegs enclose its center.
- Campers step north, south, east or west over the lawn, from their doormat to the washroom's. They take
  a route that crosses the fewest ropes, and the shortest of those.
- A camper who never trips is worth 100. If nobody trips, each rope adds 10. The stars are for getting
  half of the campers there safely, for all of them, and for doing that with the site's par in ropes.

The brief left these open:

- A center that's exactly on the edge of the pegs' outline isn't enclosed.
- Of two pegs that are equally near, a letter takes the more northerly, and then the one to the west. A
  wild site is a mirror image, so there it's the one to the east.
- Crossing the same rope twice counts as two crossings.
- Ropes pass over water, hedges, trees and each other.
- Renaming a tent pulls up its ropes first. Other tents' ropes stay put, even if a nearer peg comes free.
- Two tents may have the same name.
- If two tabs play the same site, the tents that are kept are those of the last one to move.

## What's proved

- Every pitched tent has one rope for each letter, on a peg that bears it, and no peg holds two ropes.
- Each rope goes to the nearest peg of its letter that was free when it was run. A name only runs out
  of pegs when there's none left. The formula for distance is only tested.
- Every pitched tent is enclosed: whichever way the wind blows, one of its ropes pulls against it.
- A listed word whose ropes all find pegs and enclose the tent is accepted, on any map that has no peg
  at that tent's center. A name that's refused changes nothing, and pitching or striking one tent never
  changes another.
- A camper's route is a real walk over the lawn to the washroom, its count of trips is the sum of its
  steps' crossings, and no other walk has fewer, or as few in fewer steps. Whether one rope crosses one
  step is only tested.
- A rope is never in line with the middle of a square, so nobody slips through by standing on it. This
  needs the pegs and tents to be where the map format puts them, which is tested for the nine maps.
- On one site, a night with more safe campers always scores more, however many ropes the other had.
  Two stars mean that every camper was counted safe, and three that par was reached too.

## What's only tested

- That a name is looked up correctly in the word list, and that maps are read correctly.
- That no door is walled in, and that each of the nine sites can be won with three stars. The wild site
  is tested for that on 60 days.
- Counting the safe campers, and the score's arithmetic.
- The warden's hints. The warden's search has a limit, so it can miss a way that exists.
- Saving, Undo, and what the page draws and says.

Nothing tests how the sounds sound. The word list was written by hand, with plurals and tenses added by
rule, so it lacks some real words and may have a few odd ones.

## The code

It's all in site/src.

| | |
|-|-|
| The rules | geometry, ground, words, ropes, camp, routes and night, with lemmas in proofs/ |
| The sites | maps, sites and wild |
| Other plain functions | moves, advice, warden, walks, drawing and campers |
| The state | game, midnight and saved |
| The map | board, scenery, rigging, trails and darkness |
| The rest of the page | app, naming, ideas, roster, nightfall, report, stars, picker, help and sound |

The page uses Stet's look, dialog, toasts and icons. It leaves these parts:

- extra/undo, because the saved list of moves is already the history, and it outlasts a reload.
- widgets/combobox, because its list would cover the advice under the field, and the words on offer
  have to show while a name is spelled on the pegs, when the field doesn't have the focus.
- extra/zoomable, because a rope can run anywhere, so the whole map has to stay in sight.
- widgets/shortcuts, because every letter key spells a name.
- extra/data_table, because the list of tents is a chooser of at most six buttons, and not a table.
