# Reviews

## 2027-01-09, at c26d44d

**Tried in Chromium, on the built page:** changes while there's no chart, mirroring, Sundays before and after telling, 120 singers, odd pasted lines, backups that are cut short or aren't backups, full storage, double clicks, two tabs (also frozen, and returned to with Back), the printout and a phone's size.

**Tried through tests that aren't committed:** Sundays with 150 generated choirs, 250 choirs that nearly fill their risers and floor, 1,500 Sundays and 413 moves on the sample, 340 Sundays with pins, and 150 runs of up to 40 random changes, each saved and read back. I saw no panic, no lost data and no proved rule broken.

### Bug

**1. A formation that's chosen while there's no chart is never applied, though the page says that it is.**

- Input: on the sample, press *Fewer places*. Paste `Amy, alto, 160` and `Tim, tenor, 175`, which fills the 36 places. Paste `Bob, bass, 180`, so that there's no chart. Choose the formation *Mixed*. Remove Bob.
- Right answer: a mixed chart. README.md says that changing the formation arranges everyone afresh, and its one exception is a resize. There was none after the formation was chosen.
- What it did: all 36 are back at their *Side by side* places, in four solid sections. The settings say *Mixed* and "Parts are spread out, so that everyone hears the whole chord", and the review says "Nothing needs your attention". That outlasts a reload, and stays until she presses *Try again*. The other two formations went the same way, with seven altos added to the sample and then removed.
- A shorter way to the same screen: on the sample, press *Fewer steps*, choose *High voices in front*, and press *More steps*. The chart is side by side, under "Sopranos and altos in front of the basses and tenors". README.md allows her last chart to come back here, but the formation and its hint then describe another one.

### For the owner to decide

README.md allows each of these, but they could hurt.

1. **Editing or adding a singer on Sunday, before *I've told them*, moves people who aren't on the list of moves.** The edit changes the usual chart, and the list is measured from the new one, which the choir has never seen.
   - On the sample, mark Carl Jensen away, and change Owen Price to *No steps*. Eight singers change places, but the list and the printed moves have only "Anders Berg moves to Step 1, place 9". That's Ray Molina's place, and Ray isn't sent on. Nor is Owen sent down from Step 3.
   - With Carl away, add `Zak Visitor, tenor, 170, no steps` instead. Four singers change places and Zak joins, under "Nobody has to move".
2. **One move can rearrange nearly everyone, and a pin can come out needlessly.** The page says so each time, and Undo works.
   - On the sample, move Ruth Becker to Floor, place 5, Leah Stern to Step 3, place 5, and June Park to Step 2, place 10. The last moves 30 other singers. On full risers of 120, sending a soprano to the far back corner moved 116 others.
   - After those three moves, mark Daniel Kim and Amara Diallo away. June is unpinned "so that everyone has a place", and moving her back is refused. A chart with all three pins exists: `arrange` finds one with seed 4 or 6, though it moves many.
3. **Sunday can leave a gap, even with no pins.** I saw that twice on generated choirs, and never on the sample without pins. The gap is reported. With 120 singers and nine away, *Close up* closed it with one more move.

## 2027-01-09, second review, at fc51078

The code is the same as in the review above, so its findings still stand.

**Tried in Chromium, on the released page:** where the sections stand, on about 800 generated choirs and 1,800 presses of *Try again* on the sample; entering a choir in several sittings; removing each singer of the sample; a visitor who comes and goes; pinning everyone; the roster's search and sorting; emulated touch (drags, long presses and interruptions); moving a singer by keyboard; Undo's shortcut in fields and dialogs; dark mode and its printout; losing the connection; and blocked storage. I also made 39 runs of up to 45 random clicks, drags and cancels without waiting for the worker, and then undid and redid each run. I saw no panic, no lost choir and no chart that broke a rule in SPEC.md. I tried no other browser, and no real phone.

### Bugs

**1. A fresh chart can have its sections in the wrong order, with no pins and no warning.**

- Input: on the sample, press *Start your own*, paste this list, and open *Arrange*.

      Ann, alto, 146
      Bea, soprano, 167, unsure
      Cath, soprano, 161, strong
      Dan, bass, 172
      Ed, bass, 187
      Fay, soprano, 166, unsure
      Gus, alto, 162
      Hal, soprano, 158
      Ida, tenor, 175

- Right answer: the sopranos on her left, and the basses on her right. The hint says "Sopranos, altos, tenors and basses, from your left", and TICKET.md says that every formation in sections puts the sopranos on her left. Nothing prevents it: 4 of 8 presses of *Try again* gave that order, also with nothing flagged.
- What it did: both basses are at her far left (Dan at Floor, place 4, and Ed at Step 1, place 4), at the opposite end from the tenor. The review says "Nothing needs your attention".
- How often: going by each section's average place, 76 of 461 generated choirs of 6 to 36 were out of order, side by side on the default risers. Most had two neighboring sections swapped, or one behind the other. In 13, the sopranos weren't furthest left. It happens in the other two formations in sections, and when mirrored. The sample kept its order on its own risers, but not always on narrower, taller ones.

**2. The roster's search doesn't find the words in its Steps column.**

- Input: on the sample, open *Singers*, and type `Needs a chair` in *Find a singer*.
- Right answer: Edith Lowe and Dot Fisher, whose rows say just that. `No steps` and `chair` do find their singers.
- What it did: "No results", as if nobody needed a chair. `Can climb` finds nobody either, though 30 rows say it.

**3. A slider whose touch is interrupted shows a value that isn't saved.** This is minor, and I saw it only with emulated touch.

- Input: on the sample at a phone's size, drag *Podium* to 75 cm, and have the browser cancel the touch, as it may for an incoming call. Then press *Try again*.
- Right answer: the podium is either kept at 75 cm, or goes straight back to 20 cm, as the director does when a drag of her is interrupted.
- What it did: it showed 75 cm while 20 cm was saved. *Try again* then put it back to 20 cm without a word.

### For the owner to decide

README.md allows each of these, but they could hurt.

1. **A choir that's entered in several sittings may not get its formation.** Once she has looked at the chart or reloaded, even a whole new section is only fitted in. Start your own choir, and paste the sample's singers one section at a time, from the sopranos to the basses, opening *Arrange* after each. The basses end up on her far left, the sopranos in the middle of the front two rows, and the altos wrapped round behind them. The hint still gives the usual order, and "Nothing needs your attention". The same four pastes with no look between them give the right chart.
2. **A visitor can change the usual chart for good, and nothing says who moved.** On the sample, mark Carl Jensen away, press *I've told them*, and add `Zak Visitor, tenor, 170, no steps`. End the day, and remove Zak. Five of the 34 now have a different usual place, and the only message is "Removed Zak Visitor". The next Sunday's moves are measured from that chart, which the choir was never given.
