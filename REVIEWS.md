# Reviews

## 2027-01-08, after "Let me catch the ball" (f1381c7)

**No bug was found.**

### What was tried

The released site was played in Chromium, by mouse, touch and keys. An aim is place/turn/push.

- 159 random rolls, 114 of them caught, over all fourteen visits and ten wishes, with some resizes
  during a roll. No symbol warmed after a catch, and each roll used one of the seven. Every sheet
  had the same words and picture after "Fresh sheet", a reload and "Bring back the last sheet".
- Catching twice, at once, straight after a flick, with a slider held, and after leaving the page
  and going back. C with Caps Lock, during a drag, and in each dialog with the focus in many places.
- "Catch" and the table at 390 by 800 and 844 by 390, on every visit and on an ordered wish of five.
  In eight sizes of window, a late press on "Catch" after the seventh roll met no other button.
- Two tabs that finish one visit with different seals, a winning roll that's replaced and brought
  back, a reading that ends behind a dialog, damaged saves, full storage, and the saved picture.
- A sheet of six hard rolls reloads in under a second, and aims at 60 frames a second.
- A wish isn't promised to be winnable. A search that used catches won all three seals on each of
  100 random ordered wishes of five symbols.

The sound wasn't heard, and no other browser or real phone was tried.

### For the owner to decide

Each of these was seen, and could hurt a player. The worst is first.

1. **A slow double tap in "Callers" can lose the last sheet for good.** At 390 by 800, with a seal
   from the Fortune Teller, make a roll on any sheet. Open "Callers", and tap her second visit
   twice, 0.45 seconds apart, at (288, 707). The second tap lands on "Roll", which spends a roll and
   ends the offer to bring the sheet back. Taps 0.25 seconds apart are safe. Should "Roll" ignore a
   tap that soon after a new sheet?
2. **A catch that couldn't be saved is undone by a reload.** Roll 331/32/20 for the Postmistress,
   fill the tab's session storage, and press C at 0.6 seconds. Only the Crown is warm, and the page
   says "Your changes couldn't be saved on this device." After a reload the Letter is singed and the
   Heart is at 119°, though a caught roll must burn nothing more. The game never fills that storage
   by itself. Is the warning enough?
3. **"Catch" misses a tap while another finger is on the table.** At 390 by 800, roll, rest a finger
   on the paper, and tap "Catch" with another. The ball rolls on and keeps burning, with no sign
   that the tap was missed. Browsers treat any button so, but this one is pressed in a hurry. Should
   it act as soon as it's touched?
4. **C doesn't catch with Shift held, or on a Russian keyboard layout,** where that key types the
   Cyrillic "с". The ball rolls on. Should the key work in both cases?
