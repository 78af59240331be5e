# Reviews

## 2027-01-09, at 14c2639

Nothing broke the spec's three rules, Fresh dish or printing in tones, and no print was lost. One
bug can lose a slide, and the others are small.

### What was tried

All of it was in Chromium on a software GPU, or on the dish itself.

- Fresh dish with cells sinking, in slow motion, with the artist started meanwhile, and with the GPU
  lost, destroyed or crashed around the press. Each print was hung once, with all of its cells.
- 56 prints in tones: squares, rings and discs of five greys, both ways, from 24,000 and 48,000
  cells, spread or huddled. The greys were always in order. Also 30 settings of the lamp.
- Two tabs hanging prints at once, and a line of 300 prints, which opens in 7 seconds. A browser
  that won't read, write or remove, and a print that can't be lifted out: the page says so each time.
- Photographs of 1 pixel and of 108 million, a panorama, the same one twice, and one cut short.
- 55 changes and then Undo, ten sizes of window, and several hundred presses at random.

### Bugs, worst first

1. **Following cells while the artist draws uses up Undo, and can lose your slide for good.**
   - Input: press Blank, draw an L, and reload. Choose Follow, press "Watch the artist", and touch
     the dish every 0.7 seconds until the tour ends. Then Undo, to get the L back.
   - Right: five Undos give the L, as they do if the dish isn't touched. Follow doesn't change the
     slide, and README.md says "Undo can bring yours back during that visit".
   - Seen: Undo runs out after 50 steps, and none is the L. The L was still kept until the first
     Undo, but after a reload it's gone too. Fewer touches do less harm: after eight in one drawing,
     it takes nine Undos to get past that drawing, and not one.
2. **The lamp's note says that no cell is fed, when all of them can be.**
   - Input: press Blank and Invert, set Brightness one notch below ×0.5 (it reads ×0.4), press Fresh
     dish, wait 30 seconds, and press Settle.
   - Right: a note that agrees with the dish. Settle only takes fed cells.
   - Seen: "Dim. Nobody gets enough to eat, so nobody stays for long." Yet 15,983 cells settle, a
     third of the whole dish. Under clear bars that cover a quarter of the slide, 15,643 are fed and
     81% are on the bars. Only at the lowest notch was none fed.
3. **A white drawing on a transparent ground becomes whole soot, without a word.**
   - Input: choose as the Photo a PNG of a white square on a transparent ground.
   - Right: a slide that shows the square, or a word that the picture came out blank.
   - Seen: every spot is whole soot, and that replaces the kept slide. Undo takes it back. A picture
     that's all white gives whole soot too.
4. **Taking over by a dial leaves the other dial as the artist had it.**
   - Input: 15 seconds into the tour, move Brightness up one notch.
   - Right: ×1.2 and steady. README.md says that the dials go back to a steady ×1.0 "whenever the
     artist steps aside".
   - Seen: ×1.2 and 2.5 a second, so the picture stays blurred. Moving Flicker during the artist's
     negative likewise leaves Brightness at ×5.7.

### For the owner to decide

- **Should a touch that changes nothing end Redo?** Press Blank, Moth and Undo, and touch the dish
  with Soot. The slide is the same, spot for spot, but Redo is disabled and the moth can't come back.
- **Should a slide that couldn't be read be written over?** If the browser refuses to read it as the
  page opens, the page says so and starts the tour. One touch then replaces the kept slide for good.
- **Should Fresh dish have a way past a print that can't be lifted out?** The old dish stays, as
  README.md says. While that lasts, only a reload gives a fresh one.
- **Should Photo take an SVG drawing?** It says "That file isn't a picture that this browser can
  read", though the browser can show it.
- **Should the page fit a window 320 pixels wide?** The row of tools is 327 wide, so the page scrolls
  sideways. It fits from 330 up.
