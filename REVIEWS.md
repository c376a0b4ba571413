# Reviews

Bugs 1 to 5 below have been fixed. Bug 6 stands, since the ticket leaves the editor's keys as they are.

## 2027-01-09, of 1a45e3f

Three bugs, each seen in the built site in Chromium. Each case starts with nothing saved.

### What was tried

- About 3,000 random steps in two tabs, against a separate model of the rules: pitching, Undo, reloads, 400
  nights, 1,000 presses of the fence's buttons, and 115 links opened elsewhere. Tents, trips, scores, pars and
  maps always agreed. The only differences were over whether a par needs a strip (see bug 2).
- Full storage, a save that's cut short, a tab that has fallen behind, double clicks, keys pressed in dialogs,
  odd titles, links with text added, and the editor at small sizes.
- A 13 by 10 map with six tents and 2,000 moves, the warden on it, and 200 saved sites. The slowest step was
  opening Campsites with those 200, at a second.
- Not tried: a real phone, a screen reader, sound, or any other browser.

### Bugs, worst first

**1. After one failed save, a tab can stop saving until it's reloaded, and say nothing more.** It takes full
storage, so it's rare.

- Input: open Back Garden in one tab and The Orchard in another, and fill the browser's local storage. In the
  first, pitch Ada SLEEP, and dismiss "Your changes couldn't be saved on this device". Free the room. In the
  second, pitch Bo AGED. In the first, pitch Bo NIGHT and let night fall (300). Then make a copy of Duck Pond,
  move its east side out, and reload.
- Right answer: the tents, the best score and the new site are kept, since there was room, and README.md says
  that the browser keeps them. Failing that, the player is told that this later work isn't being saved. With no
  second tab, SLEEP and NIGHT are both saved.
- What it did: no notice came after the first. After the reload, only The Orchard's AGED was left.

**2. A side is refused for a par that never needed its strip.**

- Input: copy Back Garden, and move the east side out. Pitch Ada SLEEP and Bo HEAL, strike Bo's tent, and pitch
  Bo HERO. Let night fall: 290, par 9. Strike all, go to the editor, and move the east side in.
- Right answer: it moves, to 9 by 7. README.md holds a side back only if "on the night that set it, some camper
  had no other clear way". The only night was SLEEP and HERO's, which is quiet without the strip. The same
  steps without HEAL do move the side.
- What it did: "The east side can't move in: your par needs that strip. Make par without it first." The
  editor's Undo is refused too. The moves saved with the par are SLEEP and HEAL, which never had a night.
- The random steps twice met the reverse, where a side moved though the par's night did need it. The kept
  moves still made that par, so no link was spoiled.

**3. Changing the tool by keyboard panics if the mouse rests on the west or north fence.**

- Input: copy Back Garden. Choose Pitch, set Facing to west, and click Peg. Rest the mouse on corner (0, 3), and
  press the right arrow, which chooses Pitch again. Facing north, corner (3, 0) does the same.
- Right answer: the tool changes, with no error. These are ordinary uses of the editor's controls.
- What it did: it panicked with "convert out of range at site/src/plans.stet:31", and the page said "Something
  went wrong." The editor went on working.

### For the owner to decide

README.md or the last ticket's closing note owns up to each of these, and each was tried.

- **Should a par hold the fence back at all?** The ticket doesn't ask for that. After its case 5, neither the
  button nor Undo can move the east side back, so the editor's earlier steps can't be undone either.
- **Should beating the par free the side?** After case 5, strike all, and pitch Bo HECTIC and Ada DATED, which
  is 11 ropes and needs no strip. The maker is still told "Make par without it first", since only exactly 9
  will do. Letting night fall frees the side, but nothing says so.
- **Should a night count in a tab that missed a move of the fence?** It shows 310 and three stars, and then
  there's no best score, par or link. The ticket says that the fence shouldn't cost the maker their work. The
  tents stay, so a second night mends it.
- **Should Undo bring back what a piece cleared?** Place one peg, accept the warning, and Undo. The map is as
  it was, but its tents, best score, par and link are gone.
- **Should "Unfinished" move off the picture?** On bare lawn of 10 by 7, it hides a washroom on columns 2 and 3
  of row 1, as the delete button used to.

## 2027-01-09, again, of 5a67ed1

The code is the same as above, so those three bugs stand. Here are three more, each seen in the released site in
Chromium. Each case starts with nothing saved.

### What was tried

- Tabs that save at the same moment, a frozen tab, Back and Forward, restarting the browser, blocked storage,
  plain HTTP, and a link and a save from before the fence could move.
- The wild site on 730 days in a row, and in 1969, 2100 and 3122. Taking every hint always left every path
  clear, and no step took half a second. Its date was right in seven locales, each in its own time zone.
- About 18,000 random clicks, taps, hovers and keys, 1,200 damaged links, a link with 40,000 moves, and huge
  numbers in a save. None panicked.
- Fast typing on a slowed processor, composed input, tapping each peg and tent of four sites at a phone's size,
  dark mode, high contrast, and the word list.
- Not tried: a real phone or keyboard, a screen reader, sound, or any other browser.

### Bugs, worst first

**4. Links that open at the same moment lose each other's sites, and nothing is said.**

- Input: put links to two different sites on a page, as in a friend's message. Ctrl+click one, and a second
  later the other, while the game's script takes two seconds to arrive, as on a slow first visit.
- Right answer: each tab shows its site, and both are under Sent to you. README.md says "A link opens exactly
  the site that was sent", and that opening one site never alters another, or its progress.
- What it did: in 8 tries of 8, only one site was kept. The other tab showed Back Garden, with no notice, and
  its address no longer held the link. With three links and three seconds, two were lost, 8 times of 8. Opening
  the links again, one at a time, brings them back.
- With no delay, links that were opened together lost a site in 14 tries of 15, and 0.15 seconds apart, never.
- It can lose play too. Type SLEEP in Back Garden, open a link in a background tab, and press Enter as that
  loads. At 1 of 28 timings, the tent was gone from the page and the save. Work that was saved earlier was kept.

**5. A reload goes to where another tab was.** Nothing is lost.

- Input: copy Back Garden, and stay in its editor. In a second tab, choose The Orchard. Reload the first.
- Right answer: the editor. README.md says "A reload comes back to the editor if that's where the player was",
  and with one tab it does.
- What it did: it showed The Orchard. It goes the other way too. Open the editor again in the first tab, and
  reload the second, and that leaves The Orchard for the editor.

**6. Ctrl+Z does nothing in the editor when Caps Lock makes its key a capital.**

- Input: start from bare lawn, and press A to place a peg. Then press Ctrl+Z, arriving as "Z" without Shift.
  That key was sent through Chromium's debugging protocol, and not from a real keyboard.
- Right answer: the peg goes. README.md says "Ctrl+Z undoes", and pegs are capitals, so a maker may well have
  Caps Lock on.
- What it did: the peg stayed, and nothing was said. With "z" it went.

### For the owner to decide

- **Should the editor work in high contrast?** With forced colors, the chosen tool looks like the other seven.
  With a tool for squares, white grid lines also cut through every peg's letter.
- **Should the word list be filled out?** README.md owns up to gaps. CONTRAST, DECIMAL, ELECTRIC, EQUALITY,
  INTERNET, READABLE and SOFTWARE are all missing. Long words are the ones that score.
