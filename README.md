# Mind the Guy Ropes

This is a word puzzle in a web page. You pitch tents by naming them, and each letter runs a rope to a peg.
Longer names score more, but at midnight every camper has to get to the washroom without tripping.

There are nine sites, and a wild one that's new each day. You can also make a site of your own, and send it to
a friend as a link. The browser keeps your sites, tents and best scores, so there's no server.

## Your first night

Start the game with Stet, the language that it's written in, and open http://127.0.0.1:8080.

    stet run

1. The game opens on Back Garden, with Ada's tent selected. Type SLEEP, and press Enter. As you type, the
   ropes go out, and the campers' dotted paths bend round them.
2. Bo's tent is selected next. Type NIGHT, and press Enter.
3. Press "Let night fall". Both campers arrive safely, and you score 300, with three stars.

You can also spell a name by tapping pegs. If you're stuck, ask the warden.

## The rules

### What must always hold

- Nothing that's done to one site alters or loses another site or its progress, in any tab, whatever the
  timing.
- What the player does is saved, or they're told that it wasn't. The first two [known limits](#known-limits)
  say where that ends.
- A link opens exactly the site that was sent.
- Every site that opens from a link can be won with three stars, even if the link was edited by hand.
- Moving the fence never adds, removes or shifts a piece. Each camper keeps their pitch, and each rope its
  peg.
- Moving a side of the fence out and straight back in leaves the same site as before.

### Pitching

- A name is a word of 3 to 8 letters from the built-in list. Two tents may have the same name.
- Each letter in turn takes the nearest free peg that bears it, and a peg holds one rope. A tie goes to the
  more northerly peg, and then to the one in the west.
- A tent stands only when its pegs enclose its center. A center on the edge of their outline isn't enclosed.
- Ropes pass over water, hedges, trees and each other.
- Renaming a tent pulls up its ropes first. Other tents' ropes stay put, even if a nearer peg comes free.
- Undo takes back the last move, even after a reload. There's no Redo.
- A key that isn't a letter leaves the name, the caret and any selection as they were. Of a paste, only the
  letters go in, and the caret follows them. Letters past the eighth drop off the end.
- By day, the selected tent's ropes and pegs stand out from the others.
- A screen reader finds every peg in a list at the end of the panel, which is never announced. The pegs that
  are nearest to the selected tent come first, with ties as for ropes. Each line has the letter, the way there
  in squares from that tent's center, and whose rope the map shows on it, even for a name that's only typed.

### The night and the score

- Night falls only when every tent stands and no name is half typed. Until morning, nothing can be pitched,
  struck, undone or typed.
- A walk begins at the door, which is the middle of the tent's front edge, and goes straight to the middle of
  the doormat. Each rope that touches that stretch is one trip, even one that lies along the front edge. A
  rope under the tent, behind its door, trips nobody. A pitch with no tent yet has a door too.
- From there, campers step north, south, east or west over the lawn to the washroom's doormat. They take a
  route that crosses the fewest ropes, and the shortest of those. Crossing the same rope twice counts twice.
- A camper who never trips is worth 100. A night is quiet if nobody trips, and then each rope adds 10.
- The three stars are for getting half of the campers there safely, for a quiet night, and for a quiet night
  with at least the site's par in ropes.
- A site keeps its best score and stars, but not the tents that earned them.
- Only the nine sites count toward the 27 stars, and only their quiet nights lead on to another site.

### The wild site

- It changes at midnight where the player is, and is the same for everyone on that date. An unfinished one
  stays until the player reloads or chooses a site, and then there's no way back to it.
- It's a mirror image, so its ties between pegs go north and then east. On a copy of it, they go west again.

### Making a site

- A map begins as a copy of any site's, or as bare lawn. It's 6 to 13 squares wide, and 5 to 10 deep.
- It has up to 60 pegs, up to six pitches, one washroom, and trees, hedges and ponds. No two pieces may share
  a corner or a square, doormats included, and nothing may lie outside the fence. A peg may be on it.
- Campers take the pitches in order of their centers, north first and then west.
- A site can be played once it has a pitch, and a washroom that every camper can reach.
- A pitch is placed by its back square, and the washroom by the half with its door. Either goes whole when any
  of its squares is cleared.
- On the map, the arrow keys, Home and End move, Enter uses the tool, Delete removes, and Ctrl+Z undoes. With
  the Peg tool, a letter's key places its peg.
- Placing or removing a piece clears the site's tents, their Undo, its best score, stars and par, after a
  warning. Nothing else in the editor clears them, and nor does a change that's refused.
- The editor's Undo is for the map alone. It lasts until the tab reloads or edits another site, or another tab
  changes this map. Taking a change back is a change like any other, so it can warn or be refused, and it
  never brings back what was cleared.
- A title has 1 to 24 Unicode code points, without the spaces at its ends. While the field holds one that
  won't do, the site keeps the last that did.
- Campsites lists made and received sites newest first, by when they were made or first received.

### Moving the fence

- In the editor, each side moves out or in by a square at a time, with no warning, and the new size is said.
  That adds a strip of bare lawn, or takes one away. Columns, rows and corners count from the new northwest
  corner.
- A move is refused, with the reason, if the map would be too large or too small, if a piece would be left
  outside, or if [the par needs that strip](#par). Of several pieces, it names the first from the north and
  then the west.
- Nothing else holds a side back. Moving it in may trip the campers whose tents stand, and on a site with no
  par it may cut them off. The tents and the best score then wait until the site can be played again.

### Par

- A made site's par is the most ropes that its maker has had on a quiet night there.
- The site keeps those of the maker's moves that it takes to put that night's ropes on their pegs. At first
  its link has the same ones. Moves bear out a par when they make a quiet night with exactly that many ropes.
- A side can move in only if the par is still borne out on the smaller map, or else nobody might be able to
  reach it. The game tries the link's moves, then those of the par's own night, and then the tents that stand.
  The link carries the first that will do.
- For a par that an earlier version saved, the moves saved with it stand for its night. They may pitch other
  tents than that night had. If they hold a side back, pitching that night's tents again frees it.
- A saved par that its own moves don't bear out, as after editing by hand, holds no side back. If moving a
  side out makes it true, it counts from then on, even against moving straight back.

### Links

- A site has a link once it has a par. That holds the map as it is now, the title, the par and the moves for
  it. The moves are encoded, but aren't secret from someone who sets out to read them.
- A link that's cut short, breaks the rules for a map or doesn't bear out its par is refused, and nothing
  saved changes.
- Links with the same map, title and par are one site, and opening one again doesn't change that site.
- A received site can be copied, sent on or deleted, but never changes. A maker who opens their own link gets
  a received site, apart from the one that they made.

### Where a tab opens

- A reload comes back to that tab's own site, in the editor or in play as it was. A new tab with no link opens
  where the player last went.
- A made site that can't be played yet opens in its editor. An earlier day's wild site gives way to today's.
  Back Garden opens in place of a deleted site, or of a received one that damage has made unplayable.

### Saving

- Each site is saved with its progress under a key of its own. Earlier versions saved them all in one text,
  under guy-ropes, and a site is read from there until it's next changed.
- Each change that can't be saved brings a notice, unless that's still showing, and play goes on. The tab
  tries again at each change, every two seconds, and as it's left. The notice goes once all is saved.
- A saved best score, its stars and a saved par are believed, even if they were edited by hand, or their tents
  would trip someone today.
- A saved move that the rules refuse, or that names a tent the site doesn't have, does nothing. Undo still
  takes one press to remove it.
- A site whose record can't be read starts afresh alone, or goes if it was made or received. The choices of
  site and of sound each start afresh alone too. If an earlier version's text isn't a JSON object, as when
  it's cut short, all that it held starts afresh.
- The player is told once of text that can't be read, in a notice that stays until it's dismissed. The browser
  keeps the latest such text under guy-ropes.unread, with a line for each if several are found together. While
  there's no room for that, no save loses the old text, and each reload tells the player again.

### Several tabs

- Tabs share the choice of sound. Those on the same site share its tents and its Undo, and follow each other's
  changes to its title, par and map. A change to the map brings a notice.
- A tab keeps its half-typed name unless a piece was placed or removed, and goes to the editor if the site can
  no longer be played.
- A tab where it's night catches up in the morning, but it leaves a deleted site at once.
- Changes that are waiting for room come after any that another tab has saved to the same site. An unsaved
  choice of site or sound gives way to another tab's.
- A change that no longer fits what another tab has saved is dropped, and the player is told. So it is with a
  move or a night on a map that has since changed, even if only its fence has moved.

## Known limits

- If two tabs change the same site in the same instant, the later save wins, and both tabs then show it. The
  other's change is lost, with no notice. An instant is the time that the browser takes to tell one tab of
  another's save, which is usually milliseconds.
- If a tab is closed or reloaded while there's still no room to save, its unsaved work is lost.
- A tab that's still running a version from before sites had their own keys stops sharing a site once this
  version has changed it. What that tab does there isn't seen.
- Ctrl+Z does nothing in the editor when Caps Lock makes its key a capital.
- In high contrast, the editor doesn't show which tool is chosen, and grid lines cut through the pegs'
  letters.
- The word list was written by hand, with plurals and tenses added by rule, so it lacks some real words and
  may have a few odd ones.
- With more than one tent to pitch, the warden's search has a limit, so it can miss a way that exists. For the
  last tent, it tries every word.
- Stet's pages are experimental, and this one has only been tried in Chromium. Nothing tests how the sounds
  sound, or uses a real screen reader or a phone's keyboard.

## What's proved

The proofs are about the rules' functions, and hold for any map. They don't rule out a panic, which the player
sees as "Something went wrong". Here "saved" means put in the record that the page asks the browser to keep.

- **Pitching.** Every tent that stands has a listed name, the nearest free pegs and an enclosed center, and no
  peg holds two ropes. Any such name is accepted, unless a peg is at the tent's center, and goes up as it was
  shown. A refusal changes nothing, and one tent never changes another. The tents are always those that
  replaying the moves would give, Undo drops just the last move, and the selected tent is one that the site
  has. The screen reader's list has each peg once, nearest first.
- **The night.** It falls just when the rules say, and nothing can be played until morning. A rope trips a
  camper on a step just when it touches that step. With pegs on corners and tents on squares, one crossing
  never counts for two steps. Each route is a real walk, and no other has fewer trips, or as few in fewer
  steps. The dotted path is that route, and a camper who arrives has fallen once for each of its trips.
- **The score.** A camper is counted safe just when some way touches no rope. The score and the stars follow
  the rules, and on one site, more safe campers always score more. A night saves only what it earned, under
  its own site, and never over a better result.
- **Making.** No made map breaks the rules for its pieces, and a well-shaped piece is refused only if it
  would. Placing or removing one leaves the rest, and play has just the pegs and pitches that were placed, in
  order. Whether a site can be played, and who's cut off, are both exact. A new title changes nothing else. A
  piece's change clears the progress and the par, but if there's any to lose, it waits for the page to say
  that it has warned.
- **The fence.** One side moves by one square, and the site keeps its pieces, each rope's peg, its title, its
  progress and its par. A move is refused just when the rules say, and then changes nothing, as in a tab that
  missed a change to the map. Out and straight back in is never refused, and gives the same site and link,
  unless its saved par was never true. A link that opened before a side moved in still opens, which is checked
  on every such move.
- **Par.** A night raises it just when it's quiet and has more ropes. The moves that are kept bear it out,
  with that night's ropes on the same pegs, and moving the fence never changes those that are kept for the
  night.
- **Links.** Any text opens only with a playable map and moves that earn three stars there, which is checked
  on each link as it's opened. A playable site whose moves bear out its par is never refused, and arrives with
  the same map, title and par. Those then never change, and receiving the site again changes nothing.
- **Opening.** A made or received site opens in play only if it can be played. Only a made site opens in the
  editor, and while it's kept, Back Garden never opens in its place.
- **Saving.** No two sites or settings share a key, and a change to one site leaves every other as it was. A
  tab only has to write the sites that it has changed or can't read, and they read back as it has them. A move
  is added to those that are saved, unless its map has changed or gone. Undo removes just the last, and only
  if the tab was showing the saved moves. Another tab's save leaves a site's unsaved changes alone unless it
  changed that site, and the page is told if any is dropped.
- **Damage.** What's read of a site that has its own key depends on that text alone. Each record that's found
  in an earlier version's damaged text is kept just when it can be read by itself. Rewriting that text keeps
  each readable site that isn't being deleted.

## What's only tested

Every other rule is only tested. So is the page, which calls the proved functions and draws their answers, and
so are these jobs, which the proofs rely on or stop short of.

- Maps are read, copied and mirrored correctly, with pegs on corners, tents on squares, doors in place and
  none walled in. Ties go the way that the rules say. Each piece covers the right squares, and a made site's
  lawn and washroom match the editor's.
- Each of the nine sites can be won with three stars. The wild site is tried on 60 days, and on each land with
  the letters that it falls back on.
- A par's kept moves need just the strips that its whole night did, and its link still opens after a side
  moves out.
- A link survives its trip through an address, is known again, is refused if it's cut short, and is under
  2,000 characters for the fullest map.
- The browser keeps what's saved, or the player is told. Unsaved changes go on top of another tab's, and the
  records in damaged text are found. test/tabs.py tries tabs that save at one moment, and full storage, in
  real Chromium.

A few things are checked as the game runs, and would panic: that a site has a tent, that a tent which the page
names is on the site, that no door is walled in, that a copied map keeps the rules for making one, that a move
or a night is saved under its own site, and that a link's spare random id isn't in use. The build checks the
order and sizes of the words.

## Working on it

    stet run --watch      # serves the page, and reloads it as you edit
    stet test --scripts   # some page tests need Chromium, as does test/tabs.py
    stet prove
    stet release          # writes the site to site/dist

The code is all in site/src.

| For | Open |
|-|-|
| The rules of play | geometry, ground, words, ropes, camp, moves, routes, walks, night, forecast and play, with lemmas in proofs/ |
| The sites | maps, sites and wild |
| The rules for made sites | plans, par, custom and links, with proofs/shifting for the fence |
| The rules for opening and saving | places, visits, ledger and old_save |
| Other plain functions | advice, wording, warden, drawing and campers |
| The state | whereabouts, game, making, midnight and saved, which begins with how to save a new kind of change |
| The map | board, plot, scenery, rigging, trails and darkness |
| The rest of the page | app, naming, ideas, roster, peg_list, nightfall, report, stars, picker, editor, fence, sharing, help and sound |

A module's tests are in the .tests file of the same name, and the helpers that they share are in helpers/.
These subjects span several modules.

| For the tests of | Open |
|-|-|
| Making and deleting a site | editor, making and deleting |
| Earning a par, and a par that holds the fence back | par, custom and fence |
| Where a tab opens | whereabouts |
| What a reload keeps | saved |
| Full storage, damaged saves, and earlier versions' saves | full_storage, damage and old_save |
| Tabs that hear each other, miss a change, or save together | tabs, tabs_behind and tabs_at_once |

Links that have been sent have to go on opening. `stet check` guards their format, but not the rules that
judge their moves, so taking a word out of the list, or changing how ropes run, can turn old links away.
Before you add a word of five letters or fewer, see `late_additions` in warden.stet.

The page uses Stet's look, dialog, toasts and icons, and in the editor, extra/undo and list_keys. It leaves
these parts.

- storage.slot won't merge with another tab's save after a failed one, and storage.records is read only after
  the page has opened. So the page uses Storage and storage.watch.
- extra/undo isn't needed for the tents, since the saved list of moves is already a history that outlasts a
  reload.
- widgets/combobox would cover the advice under the field, and the words on offer have to show while a name is
  spelled on the pegs, when the field doesn't have the focus.
- extra/zoomable would hide part of the map, where a rope can run anywhere. In the editor, its arrow keys and
  double click would also fight with those that place pieces.
- widgets/shortcuts has no keys to use, since every letter spells a name or places a peg.
- widgets/tabs is for panels, and the editor's tools are a choice of one, which radio buttons give.
- extra/data_table is for records. The list of tents is a chooser of at most six buttons, and the editor's
  grid lies over a picture.
