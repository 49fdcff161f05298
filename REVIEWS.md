# Reviews

## 2027-01-08, after "Let me catch the ball" (f1381c7)

**No bug was found.**

### What was tried

The released site was played in Chromium, by mouse, touch and keys. An aim is place/turn/push.

- 159 random rolls, 114 of them caught, over all fourteen visits and ten wishes, with some resizes
  during a roll. No symbol warmed after a catch, and each roll used one of the seven. Every sheet
  had the same words and picture after "Fresh sheet", a reload and "Bring back the last sheet".
- Catching twice, at once, straight after a flick, with a slider held, and after leaving the page
  and going back. C with Caps Lock, during a drag, and in each dialog with the focus in many places.
- "Catch" and the table at 390 by 800 and 844 by 390, on every visit and on an ordered wish of five.
  In eight sizes of window, a late press on "Catch" after the seventh roll met no other button.
- Two tabs that finish one visit with different seals, a winning roll that's replaced and brought
  back, a reading that ends behind a dialog, damaged saves, full storage, and the saved picture.
- A sheet of six hard rolls reloads in under a second, and aims at 60 frames a second.
- A wish isn't promised to be winnable. A search that used catches won all three seals on each of
  100 random ordered wishes of five symbols.

The sound wasn't heard, and no other browser or real phone was tried.

### For the owner to decide

Each of these was seen, and could hurt a player. The worst is first.

1. **A slow double tap in "Callers" can lose the last sheet for good.** At 390 by 800, with a seal
   from the Fortune Teller, make a roll on any sheet. Open "Callers", and tap her second visit
   twice, 0.45 seconds apart, at (288, 707). The second tap lands on "Roll", which spends a roll and
   ends the offer to bring the sheet back. Taps 0.25 seconds apart are safe. Should "Roll" ignore a
   tap that soon after a new sheet?
2. **A catch that couldn't be saved is undone by a reload.** Roll 331/32/20 for the Postmistress,
   fill the tab's session storage, and press C at 0.6 seconds. Only the Crown is warm, and the page
   says "Your changes couldn't be saved on this device." After a reload the Letter is singed and the
   Heart is at 119°, though a caught roll must burn nothing more. The game never fills that storage
   by itself. Is the warning enough?
3. **"Catch" misses a tap while another finger is on the table.** At 390 by 800, roll, rest a finger
   on the paper, and tap "Catch" with another. The ball rolls on and keeps burning, with no sign
   that the tap was missed. Browsers treat any button so, but this one is pressed in a hurry. Should
   it act as soon as it's touched?
4. **C doesn't catch with Shift held, or on a Russian keyboard layout,** where that key types the
   Cyrillic "с". The ball rolls on. Should the key work in both cases?

## 2027-01-08, a second look (eaccca1)

**Two bugs were found,** in the released site in Chromium.

### Bugs

1. **The browser's Back button can bring up an older sheet, and playing on loses the newer one.**
   - **Input.** In one tab, roll 331/32/20 for the Postmistress and let it settle. Go to another
     page, and then open the game's address again. The sheet is there, at 10 a.m. Roll 289/-16/83,
     which ends in "A perfect reading". Press Back twice.
   - **Right answer.** The finished sheet, with the Letter and the Heart singed. SPEC.md says that
     marks never fade. README.md says that each tab has its own sheet, that a roll uses one of the
     seven, and that a sheet that's "replaced in any way" after a roll is offered back.
   - **What it did.** It's 10 a.m. with 6 rolls left, the Heart is back at 119°, and there's no
     offer or warning. Roll 305/35/45 and reload, and the finished sheet is gone for good. Pressing
     "Fresh sheet" in place of that roll loses it too, since the offer brings back the older sheet.
     The seals are kept.
   - **To see it,** leave Chromium's back/forward cache on, as it is by default. With the cache off,
     the same steps give the right answer.
2. **If the browser blocks site data, a notice hides "Catch" on an upright phone.** This is minor.
   - **Input.** Set Chromium not to let sites save data. At 390 by 800, roll 331/32/20 for the
     Postmistress, and tap "Catch" at (248, 742) after half a second.
   - **Right answer.** The ball is caught. TICKET.md and README.md say that "Catch" is in sight at
     that size during a roll.
   - **What it did.** As the roll starts, "Your changes couldn't be saved on this device." covers
     all but the button's right edge. The tap does nothing, and the ball goes on to singe the
     Letter. After "Dismiss", later rolls can be caught. At 844 by 390 the button is clear.

### What else was tried, with no bug

- Sheets of your own and seals that three earlier releases had saved (2b76f00, 87763f2 and
  d69aa25), opened in this one. The heats, fortunes, order, offers and seals were kept.
- Seals that another tab won while this one was away, a tab opened from the game's own, and a whole
  reading with site data blocked.
- Taps outside a dialog, over "Roll", "Fresh sheet" and the offer. Enter and Space, doubled and
  held, on "Next caller", "Try again" and the offer. A pen, a right click during a drag, a drag that
  ends outside the window, and G with Ctrl, Alt or Meta.
- The sound, by measuring its output. Five chosen symbols ring five rising notes. It's silent when
  switched off during a roll, after a catch, and for a sheet that's brought back.
- The saved picture of an eight-line fortune, with the sheet replaced as it was being saved. High
  contrast colors, ten more sizes of window, and 400 sheets in a row, which took about 4 MB of heap.

No other browser or real phone was tried.

### For the owner to decide

Each of these was seen too. The first review's four questions are still open.

1. **Pinching the table to zoom spends a roll.** At 390 by 800, finish a reading and tap "Next
   caller". Put two fingers on the paper, spread them and let go. Nothing zooms, the ball rolls, and
   the offer to bring back the finished sheet ends for good. Should a second finger call off a drag?
2. **A won reading earns nothing if its tab is closed before the ball settles.** Roll 331/32/20 and
   then 289/-16/83. Once the Heart is singed, switch to another tab, wait, and close the game's. No
   seal is saved, and her second visit stays shut. Should the first seal be saved sooner?
3. **In some windows, "Catch" is out of sight during a roll.** On the Fortune Teller's second visit,
   it's below the window's edge at 390 by 664, 360 by 640 and 768 by 1024 until you scroll. At 640
   by 360, no scrolling shows it with the whole table. Only two sizes were promised, but a phone's
   toolbars often leave less than 800. Should more sizes fit?
