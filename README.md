# Mind the Guy Ropes

A word puzzle in a web page. Pitch tents by naming them, and leave a clear midnight path to the
washroom.

Choose a tent, and type a word or tap pegs to spell one. Each letter runs a rope to a peg, and the
dotted paths bend round the ropes as you go. When every tent stands, let night fall and see who trips.
There are nine sites, and a new one each day. You can make your own too, and send it to a friend as a
link. If you're stuck, ask the warden. The browser keeps your sites, tents and best scores.

    stet run --watch    # serves it at http://127.0.0.1:8080
    stet test           # some page tests need Chromium, as does test/tabs.py, which --scripts adds
    stet prove
    stet release        # writes the site to site/dist

It's written in Stet, whose pages are experimental. It has only been tried in Chromium.

## The rules

- A name is a word of 3 to 8 letters from the built-in list.
- Each letter in turn takes the nearest free peg that bears it. A peg holds one rope.
- A tent stands only when its pegs enclose its center.
- A walk begins at the door, which is the middle of the tent's front edge, and goes straight to the middle
  of the doormat. Each rope that touches that stretch is one trip, even one that lies along the front
  edge. A rope under the tent, behind its door, trips nobody. A pitch with no tent yet has a door too.
- From there, campers step north, south, east or west over the lawn to the washroom's doormat. They take
  a route that crosses the fewest ropes, and the shortest of those.
- A camper who never trips is worth 100. If nobody trips, each rope adds 10. The stars are for getting
  half of the campers there safely, for all of them, and for doing that with the site's par in ropes.
- By day, the selected tent's ropes and pegs stand out from the others.

The brief left these open:

- A center that's exactly on the edge of the pegs' outline isn't enclosed.
- Of two pegs that are equally near, a letter takes the more northerly, and then the one to the west. A
  wild site is a mirror image, so there it's the one to the east. On a copy of one it's the west again.
- Crossing the same rope twice counts as two crossings.
- Ropes pass over water, hedges, trees and each other.
- Renaming a tent pulls up its ropes first. Other tents' ropes stay put, even if a nearer peg comes free.
- Two tents may have the same name.
- A key that isn't a letter leaves the name, the caret and any selection as they were. Of a paste, only the
  letters go in, and the caret follows them. Letters past the eighth drop off the end.
- A screen reader finds every peg in a list at the end of the panel, nearest to the selected tent first,
  with ties as for ropes. Each line has the letter, the way there in squares from that tent's center, and
  whose rope the map shows on it, even for a name that's only typed. The list is never announced.
- Night falls only when every tent stands and no name is half typed. Until morning, nothing can be
  pitched, struck, undone or typed.
- The wild site changes at midnight where the player is, and is the same for everyone on that date. An
  unfinished one stays until the player reloads or chooses a site, and then there's no way back to it.
- There's no Redo. An undone name has to be typed again, and a best night keeps its score and stars but
  not its tents.
- A saved best score and its stars are believed, even if they were edited by hand, or their tents would
  trip someone today.
- Two tabs on the same site share its tents and its Undo. A tab where it's night catches up in the
  morning.
- A saved move that the rules refuse, or that names a tent the site doesn't have, does nothing. Undo
  still takes one press to remove it.

## Saving, and several tabs

These always hold:

- Nothing that one tab does to a site loses another site or its progress, whatever the timing.
- What the player does is saved, or they're told that it wasn't. The first two rules below are its limits.

The rules:

- **If two tabs change the same site in the same instant, the later save wins,** and both tabs then show it.
  The other's change is lost, with no notice. An instant is the time that the browser takes to tell one tab
  of another's save, which is usually milliseconds. Opening a link to a site that's kept doesn't change it.
- Each site is saved under its own key. Earlier versions saved them all in one text, under guy-ropes, and a
  site is read from there until it's next changed. After that, a tab that's still running an earlier version
  no longer shares the site, and what it does there isn't seen.
- Each change that can't be saved brings a notice, unless that's still showing, and play goes on. The tab
  tries again at each change, every two seconds, and as it's left. The notice goes once all is saved. If the
  tab is closed or reloaded while there's still no room, its unsaved work is lost.
- If another tab saves the same site meanwhile, the unsaved changes come after that tab's. An unsaved choice
  of site or sound gives way to another tab's.
- A change that no longer fits what another tab has saved, such as a move on a map that has since changed,
  is dropped, and the player is told.
- A reload comes back to that tab's own site, in the editor or in play as it was. A new tab with no link opens
  where the player last went. Either gets Back Garden for a deleted site, and today's for an earlier wild one.
- A site whose saved record can't be read starts afresh alone, and so does the choice of site or of sound.
  If an earlier version's text isn't a JSON object, as when it's cut short, all that it held starts afresh.
- Either way the player is told once, in a notice that stays until it's dismissed, and the browser keeps
  the latest such text under the key guy-ropes.unread, with a line for each if several are found together.
  While there's no room for that, no save loses the old text, and each reload tells the player again.

## Making and sending a site

- A map begins as a copy of any site's, or as bare lawn, 6 to 13 squares wide and 5 to 10 deep.
- It has up to 60 pegs, one to a corner, up to six pitches, one washroom, and trees, hedges and ponds.
  Nothing may share a square, doormats included, or lie outside the fence.
- Campers take the pitches in order of their centers, north first and then west. Peg ties go that way too.
- A site can be played once it has a pitch, and a washroom that every camper can reach.
- Par is the most ropes that its maker has had on a quiet night there. Until then there's no link.
- Placing or removing a piece clears the site's tents, their Undo, its best score, stars and par, after a
  warning. A new title clears nothing, and nor does [moving the fence](#moving-the-fence).
- A link holds the map, the title, the par and moves that earn it. One that's cut short, breaks these
  rules or doesn't bear out its par is refused, and nothing saved changes.
- Links with the same map, title and par are one site. A received site can be copied, sent on or deleted,
  but never changes.
- Made and received sites don't count toward the 27 stars, and their nights lead on to no other site.

These always hold:

- Every site that opens from a link can be won with three stars, even if the link was edited by hand.
- A link opens exactly the site that was sent.
- Making, opening, changing or deleting one site never alters another, or its progress.

The ticket left these open:

- In the editor, a pitch is placed by its back square, and the washroom by the half with its door. Either
  goes whole when any of its squares is cleared. On the map, the arrow keys, Home and End move, Enter uses
  the tool, Delete removes, and Ctrl+Z undoes. With the Peg tool, a letter's key places its peg.
- Nothing is placed over something else, not even a peg over a peg.
- A title's characters are counted as Unicode code points, without the spaces at its ends. While the field
  holds one that won't do, the site keeps the last that did.
- Making's Undo is for the map alone. It lasts until the tab reloads or edits another site, or another tab
  changes this map. Taking back a piece's change is a change like any other, so it warns too, and never
  brings back what was cleared.
- A change that's refused clears nothing, and nor does looking at the map in the editor.
- A link bears out its par when its moves make a quiet night with exactly that many ropes. They're those
  of the maker's moves that it takes to put that night's ropes on their pegs. They're encoded, but not
  secret from someone who sets out to read them.
- A maker who opens their own link gets a received site, apart from the one that they made.
- "Newest" goes by when a site was made, or first received. Playing, editing or reopening doesn't move it.
- Choosing an unfinished site opens its editor.
- A tab that's playing a site follows another tab's changes to it by day, into the editor if the site can
  no longer be played. A move or a night on a map that has since changed isn't saved. Deleting doesn't wait
  for the morning.
- A made or received site and its progress are one saved record, so if that can't be read, the site goes.
  Its saved par is believed, as a best score is, but whoever opens its link checks it.

## Moving the fence

- In the editor, each side moves out or in by a square at a time, and the new size is said. That adds a
  strip of bare lawn, or takes one away. Columns, rows and corners count from the new northwest corner.
- A move is refused, with the reason, if the map wouldn't be 6 to 13 squares wide and 5 to 10 deep, or if a
  peg, a doormat or any other piece would be left outside. A peg may end up on the fence.
- There's no warning. The site keeps its tents, their Undo, its best score, stars and par, and its link
  holds the new map. The editor's Undo moves the side back on the same terms, so it can be refused too.
- Another tab that's playing the site follows by day, with its tents and any half-typed name. As with
  any change to the map, a move or a night in a tab that hasn't yet heard of it isn't saved.

These always hold:

- Moving the fence never adds, removes or shifts a piece. Each camper keeps their pitch, and each rope its peg.
- Moving a side out and straight back in leaves the same site as before.

The ticket left these open:

- **A side can't move in if the par needs that strip,** because on the night that set it, some camper had
  no other clear way, with the ropes on the pegs that they had then. The site would keep a par that perhaps
  nobody could reach, and its link wouldn't open. The side does move if the tents that stand now make that
  par without the strip, and the link then carries their moves. Placing or removing a piece clears the par,
  which also frees the side.
- After other tents have freed a side, the next side moves in if the par's own night, the link's moves or the
  tents that stand make the par on the smaller map.
- **For a par that an earlier version saved, the moves saved with it stand for its night.** They may pitch
  other tents than that night had. If they hold a side back, pitching that night's tents again frees it.
- Nothing else about play holds a side back. Moving it in may trip the tents that stand, and on a site with
  no par it may cut campers off. The tents and the best score then wait until the site can be played again.
- A saved par that its own moves don't bear out, as after editing by hand, holds no side back. If moving a
  side out makes it true, it counts from then on, even against moving straight back.
- When several pieces are in the way, the refusal names the first, from the north and then the west.

## What's proved

The proofs are about the rules' functions, and hold for any map. These gaps apply to all of them:

- The page, which calls those functions and draws their answers, is only tested.
- They don't rule out a panic, which the player sees as "Something went wrong".
- "Saved" means put in the record that the page asks the browser to keep. That the browser keeps it, or
  that the player is told, is only tested.

Pitching:

- Every pitched tent's name is in the word list and has 3 to 8 letters. It has one rope for each letter,
  on a peg that bears it, and no peg holds two ropes.
- Each rope goes to the peg of its letter that's nearest as the crow flies, of those that were free when
  it was run. A name only runs out of pegs when there's none left. A tie goes to the peg that's first in
  the site's list. That this means north, and then west or east, is only tested.
- Every pitched tent is enclosed: whichever way the wind blows, one of its ropes pulls against it.
- A listed word whose ropes all find pegs and enclose the tent is accepted, on any map that has no peg
  at that tent's center. The tent goes up with the ropes that were shown for it. A name that's refused
  changes nothing, and pitching or striking one tent never changes another.
- The screen reader's list has each peg once, nearest first. Its ties and its words are only tested.

Walking:

- A rope trips a camper on a step just when it touches that step, even at an end of either.
- No rope passes over the middle of a square, where one crossing would count for two steps. That relies on
  pegs being on corners and tents on squares, which is only tested.
- Each camper's route is a real walk from their door to their doormat, and over the lawn to the
  washroom's. No other such walk has fewer trips, or as few in fewer steps.
- The dotted path is that route, with each of its trips, and a camper who arrives has fallen once for
  each. Where and when they fall is only tested.

Scoring:

- A camper is counted safe just when there's a way from their door to the washroom's doormat that touches
  no rope, and just then does their path show no trip. At night, the ropes are those of the pitched tents.
- The score and the stars follow the rules above. On one site, a night with more safe campers always
  scores more, however many ropes the other had.
- A night can save only the score and stars that it earned, under its own site, and they replace only
  lower ones. Saving moves or a score leaves every other site's alone. A best score that's read back from
  the browser is taken on trust.

Playing:

- Asking for night works just when every pitch has a tent and nothing is typed. Then nothing can be
  pitched, struck, undone or typed until the player wakes up or chooses a site, which opens by day.
- Whatever moves were saved, the selected tent is one that the site has.
- The tents are always the ones that replaying the list of moves would give, and Undo drops just the last
  move.
- Saving a move adds it to those that are saved already, unless its map has been changed or deleted. Saving
  an Undo removes just the last one, and only if the saved moves are the ones that the tab was showing.

Saving:

- No two sites or settings share a key. A change to one site leaves every other as it was, and the only
  sites that a tab has to write are those that it has changed, and those that can't be read.
- What's written for a site reads back as the tab has it. Rewriting an earlier version's text keeps each site
  that could be read from it, apart from one that's being deleted.
- Hearing of another tab's save leaves a site's unsaved changes alone, unless that site's record changed. If
  any is then dropped, that's reported to the page. What the rest come to is only tested.
- What's read of a site that has its own key depends on that text alone. When an earlier version's text is
  damaged, each site's record that's found in it is kept just when it can be read by itself, whatever the
  others hold. Finding the records is only tested.

Making and sending:

- No made map has two pieces on one square or corner, anything outside the fence, or too many pegs, pitches
  or washrooms. A piece is refused just when it would break one of those rules or isn't a proper shape, and
  placing or removing one leaves the rest. Which squares a piece covers is only tested.
- In play, a made site has just the pegs and pitches that were placed, in the same order. That its lawn and
  its washroom match the editor's is only tested.
- A site counts as playable just when it has a pitch, a washroom, and a walk to it from each doormat. Those
  who are said to be cut off are just the ones with no such walk.
- A night raises a made site's par just when it's quiet and has more ropes. The moves that are kept for the
  link make a quiet night with that many. They pitch that night's tents, with each rope on the same peg.
- Whatever a link's text is, it opens only with a playable map, and with moves that make a quiet night with
  its par in ropes. That's checked on each link as it's opened, and such a night earns three stars.
- The link to a playable site whose moves bear out its par is never refused, and gives the same map, title
  and par. Putting it in an address, and taking it out again, are only tested.
- Making, receiving, retitling, changing or deleting a site leaves every other site's saved record as it
  was. A received site's map, title and par never change until it's deleted. Receiving a site again changes
  nothing, though recognizing it as the same site is only tested.
- A new title changes nothing else. Placing or removing a piece clears the site's progress and par. If there's
  any to lose, the change waits for the page to say that it has warned. That it does warn is only tested.

Moving the fence:

- A side moves by one square, and the other three stay. No piece is added, removed or shifted on the ground.
  Whatever moves were saved, each camper has the same pitch and the same tent, with each rope on the same peg.
- A move is refused just when the size would be out of bounds, a piece would be outside, or a move in would
  spoil the par. It spoils the par when none of the link's moves, those kept of the par's own night, and the
  tents that stand make a quiet night without the strip, with exactly the par in ropes.
- Moving the fence never changes the moves that are kept of the par's own night. That they need just the strips
  which all of that night's moves did is only tested.
- A refusal changes nothing, and nor does a move in a tab that missed another tab's change to the map.
- The site keeps its title, its moves, its best score, its stars and its par, and no other site changes.
- If a site's link opened before a side moved in, its new link opens too, which is checked on every such
  move. That the new link opens after a side moves out is only tested.
- After a side moves out, moving it straight back in is never refused, and gives the same site, down to
  the moves in its link. That leaves out a site whose saved par was never true, as after editing by hand.

## What's only tested

- That maps are read and mirrored correctly, with each door on its tent's front edge and its doormat just
  outside, and with ties going the way that the rules say. Ties are tested on the nine maps and on each
  land that a wild site uses.
- That no door is walled in, and that each of the nine sites can be won with three stars. The wild site
  is tested for that on 60 days, and on each land with the tour's own letters, which it falls back on.
- Which day's wild site a player gets, in time zones on either side of UTC.
- Turning what's typed into a name, where the caret goes, and which tent is selected next.
- The warden's hints and the words on offer. For the last tent, the warden tries every word. With more
  to pitch, the search has a limit, so it can miss a way that exists.
- That each move and each night reaches the browser's storage and comes back, and that two tabs show
  each other's moves.
- That two tabs which save different sites at one moment both keep their work, and that links opened
  together are each kept once. test/tabs.py tries that in Chromium, with its own timing and its own storage.
- That unsaved work is saved once there's room, that the player is told until then, and where a reload goes.
- That damaged text is copied, that the player is told, and that the settings outlast it.
- That a copy has its model's map, with campers and ties going north and then west.
- That a link which is cut short anywhere is refused, and that the fullest map's is under 2,000 characters.
- The editor's Undo, the order of the lists, and where a tab goes when its site is changed or deleted.
- That the fence's buttons move the side that they name, and that a refusal gives the right reason.
- What the page draws and says.

A few things are checked as they run, and would panic: that a site has a tent, that a tent which the page
names is on the site, that no door is walled in, that a map which is copied keeps the rules for making one,
that a move or a night is saved under its own site, and that a link's spare random id isn't in use. The build
checks the order and sizes of the words.

Nothing tests how the sounds sound, or uses a real screen reader or a phone's keyboard.

The word list was written by hand, with plurals and tenses added by rule, so it lacks some real words and
may have a few odd ones. Before you add one of five letters or fewer, see `late_additions` in warden.stet.

## The code

It's all in site/src.

| | |
|-|-|
| The rules | geometry, ground, words, ropes, camp, moves, routes, walks, night, forecast and play, with lemmas in proofs/ |
| The sites | maps, sites and wild |
| The rules for made sites | plans, par, custom and links, with proofs/shifting for the fence |
| The rules for saving | visits, ledger and old_save |
| Other plain functions | advice, wording, warden, drawing and campers |
| The state | game, making, midnight and saved |
| The map | board, plot, scenery, rigging, trails and darkness |
| The rest of the page | app, naming, ideas, roster, peg_list, nightfall, report, stars, picker, editor, fence, sharing, help and sound |

Links that have been sent have to go on opening. `stet check` guards their format, but not the rules that
judge their moves, so taking a word out of the list, or changing how ropes run, can turn old links away.

The page uses Stet's look, dialog, toasts and icons, and in the editor, extra/undo and list_keys. It leaves
these parts:

- storage.slot, because after a failed save it won't merge with another tab's, and storage.records, because
  it's read only after the page has opened. The page uses Storage and storage.watch.
- extra/undo for the tents, because the saved list of moves is already the history, and it outlasts a reload.
- widgets/combobox, because its list would cover the advice under the field, and the words on offer
  have to show while a name is spelled on the pegs, when the field doesn't have the focus.
- extra/zoomable, because a rope can run anywhere, so the whole map has to stay in sight. In the editor,
  its arrow keys and double click would also fight with those that place pieces.
- widgets/shortcuts, because every letter key spells a name or places a peg.
- widgets/tabs, because the editor's tools are a choice of one, which radio buttons give, and not panels.
- extra/data_table, because the list of tents is a chooser of at most six buttons, and the editor's grid
  lies over a picture. Neither is a table of records.
