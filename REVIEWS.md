# Reviews

## 2027-01-09, at c26d44d

**Tried in Chromium, on the built page:** changes while there's no chart, mirroring, Sundays before and after telling, 120 singers, odd pasted lines, backups that are cut short or aren't backups, full storage, double clicks, two tabs (also frozen, and returned to with Back), the printout and a phone's size.

**Tried through tests that aren't committed:** Sundays with 150 generated choirs, 250 choirs that nearly fill their risers and floor, 1,500 Sundays and 413 moves on the sample, 340 Sundays with pins, and 150 runs of up to 40 random changes, each saved and read back. I saw no panic, no lost data and no proved rule broken.

### Bug

**1. A formation that's chosen while there's no chart is never applied, though the page says that it is.**

- Input: on the sample, press *Fewer places*. Paste `Amy, alto, 160` and `Tim, tenor, 175`, which fills the 36 places. Paste `Bob, bass, 180`, so that there's no chart. Choose the formation *Mixed*. Remove Bob.
- Right answer: a mixed chart. README.md says that changing the formation arranges everyone afresh, and its one exception is a resize. There was none after the formation was chosen.
- What it did: all 36 are back at their *Side by side* places, in four solid sections. The settings say *Mixed* and "Parts are spread out, so that everyone hears the whole chord", and the review says "Nothing needs your attention". That outlasts a reload, and stays until she presses *Try again*. The other two formations went the same way, with seven altos added to the sample and then removed.
- A shorter way to the same screen: on the sample, press *Fewer steps*, choose *High voices in front*, and press *More steps*. The chart is side by side, under "Sopranos and altos in front of the basses and tenors". README.md allows her last chart to come back here, but the formation and its hint then describe another one.

### For the owner to decide

README.md allows each of these, but they could hurt.

1. **Editing or adding a singer on Sunday, before *I've told them*, moves people who aren't on the list of moves.** The edit changes the usual chart, and the list is measured from the new one, which the choir has never seen.
   - On the sample, mark Carl Jensen away, and change Owen Price to *No steps*. Eight singers change places, but the list and the printed moves have only "Anders Berg moves to Step 1, place 9". That's Ray Molina's place, and Ray isn't sent on. Nor is Owen sent down from Step 3.
   - With Carl away, add `Zak Visitor, tenor, 170, no steps` instead. Four singers change places and Zak joins, under "Nobody has to move".
2. **One move can rearrange nearly everyone, and a pin can come out needlessly.** The page says so each time, and Undo works.
   - On the sample, move Ruth Becker to Floor, place 5, Leah Stern to Step 3, place 5, and June Park to Step 2, place 10. The last moves 30 other singers. On full risers of 120, sending a soprano to the far back corner moved 116 others.
   - After those three moves, mark Daniel Kim and Amara Diallo away. June is unpinned "so that everyone has a place", and moving her back is refused. A chart with all three pins exists: `arrange` finds one with seed 4 or 6, though it moves many.
3. **Sunday can leave a gap, even with no pins.** I saw that twice on generated choirs, and never on the sample without pins. The gap is reported. With 120 singers and nine away, *Close up* closed it with one more move.
