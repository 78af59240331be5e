# Reviews

## 2027-01-09, at 14c2639

Nothing broke the spec's three rules, Fresh dish or printing in tones, and no print was lost. One
bug can lose a slide, and the others are small.

### What was tried

All of it was in Chromium on a software GPU, or on the dish itself.

- Fresh dish with cells sinking, in slow motion, with the artist started meanwhile, and with the GPU
  lost, destroyed or crashed around the press. Each print was hung once, with all of its cells.
- 56 prints in tones: squares, rings and discs of five greys, both ways, from 24,000 and 48,000
  cells, spread or huddled. The greys were always in order. Also 30 settings of the lamp.
- Two tabs hanging prints at once, and a line of 300 prints, which opens in 7 seconds. A browser
  that won't read, write or remove, and a print that can't be lifted out: the page says so each time.
- Photographs of 1 pixel and of 108 million, a panorama, the same one twice, and one cut short.
- 55 changes and then Undo, ten sizes of window, and several hundred presses at random.

### Bugs, worst first

1. **Following cells while the artist draws uses up Undo, and can lose your slide for good.**
   - Input: press Blank, draw an L, and reload. Choose Follow, press "Watch the artist", and touch
     the dish every 0.7 seconds until the tour ends. Then Undo, to get the L back.
   - Right: five Undos give the L, as they do if the dish isn't touched. Follow doesn't change the
     slide, and README.md says "Undo can bring yours back during that visit".
   - Seen: Undo runs out after 50 steps, and none is the L. The L was still kept until the first
     Undo, but after a reload it's gone too. Fewer touches do less harm: after eight in one drawing,
     it takes nine Undos to get past that drawing, and not one.
2. **The lamp's note says that no cell is fed, when all of them can be.**
   - Input: press Blank and Invert, set Brightness one notch below ×0.5 (it reads ×0.4), press Fresh
     dish, wait 30 seconds, and press Settle.
   - Right: a note that agrees with the dish. Settle only takes fed cells.
   - Seen: "Dim. Nobody gets enough to eat, so nobody stays for long." Yet 15,983 cells settle, a
     third of the whole dish. Under clear bars that cover a quarter of the slide, 15,643 are fed and
     81% are on the bars. Only at the lowest notch was none fed.
3. **A white drawing on a transparent ground becomes whole soot, without a word.**
   - Input: choose as the Photo a PNG of a white square on a transparent ground.
   - Right: a slide that shows the square, or a word that the picture came out blank.
   - Seen: every spot is whole soot, and that replaces the kept slide. Undo takes it back. A picture
     that's all white gives whole soot too.
4. **Taking over by a dial leaves the other dial as the artist had it.**
   - Input: 15 seconds into the tour, move Brightness up one notch.
   - Right: ×1.2 and steady. README.md says that the dials go back to a steady ×1.0 "whenever the
     artist steps aside".
   - Seen: ×1.2 and 2.5 a second, so the picture stays blurred. Moving Flicker during the artist's
     negative likewise leaves Brightness at ×5.7.

### For the owner to decide

- **Should a touch that changes nothing end Redo?** Press Blank, Moth and Undo, and touch the dish
  with Soot. The slide is the same, spot for spot, but Redo is disabled and the moth can't come back.
- **Should a slide that couldn't be read be written over?** If the browser refuses to read it as the
  page opens, the page says so and starts the tour. One touch then replaces the kept slide for good.
- **Should Fresh dish have a way past a print that can't be lifted out?** The old dish stays, as
  README.md says. While that lasts, only a reload gives a fresh one.
- **Should Photo take an SVG drawing?** It says "That file isn't a picture that this browser can
  read", though the browser can show it.
- **Should the page fit a window 320 pixels wide?** The row of tools is 327 wide, so the page scrolls
  sideways. It fits from 330 up.

## 2027-01-09, a second look, at ef9162f

This looked where the review above didn't. The code is the same, so that one's bugs and questions
still stand. Nothing broke the spec's three rules, and no slide or print was lost. There are two
more bugs.

### What was tried

All of it was in Chromium on a software GPU, or on the dish itself.

- What Settle puts on the paper under the brighter lamps, on six slides, and the hung pictures
  themselves. Also 105 pairs of Brightness and Flicker, most of them slow pulses.
- A count of the light in every spot and of the cells, with a full dish, violent stirring, pouring
  from outside the glass and the lamp at its extremes. A print of 991,636 cells was hung with all of
  them, after the loss of the GPU.
- 28 prints in tones: ready-made slides, hairlines, a checkerboard, one dot, and dim or flat
  photographs.
- 200 random strokes, slides, Undos, Redos and fresh dishes, checked spot for spot against a list
  of the earlier slides. 900 fresh dishes in a row, over which memory levels off.
- Killing the browser as a print appears, leaving and coming Back, clearing the site's data during
  a visit, and a browser with no GPU.
- Photographs in all eight of a camera's orientations. Letting go outside the window, two fingers,
  an interrupted touch, Ctrl+Z on other keyboards, Tab order, and a phone on its side.

### Bugs, worst first

1. **At ×4.0 and ×4.8 the lamp's note promises a negative, and a drawing prints as a positive.**
   - Input: press Blank, and draw an L with the brush as it comes, from (70, 50) to (70, 140) to
     (130, 140). Set a steady ×4.0, press Fresh dish, wait 40 seconds, and press Settle.
   - Right: a pale L on a green ground, as ×8.0 gives, or a note that doesn't promise one. It says
     "Fierce. The cells hide under the soot, and make a negative." README.md says so too, of any
     lamp above ×3.4, and that a steady lamp's note foretells the picture.
   - Seen: a thick green L on bare paper. The L is 3% of the dish and gets 25% of the 8,223 grains,
     and the rest hug its edges. The four fifths of the dish that are over 15 spots from its middle
     line get 17 grains, where ×8.0 puts 12,027. At ×4.8 they get 37, and the L gets 15%. At ×4.0 a
     clear block prints as a green frame, and the Fern as a blurred green leaf, both on bare paper.
2. **In a narrow window, Shift+Tab puts the focus on controls that are hidden under the dish.**
   - Input: in a window of 390 by 800, pick Moth. Tab down to Slow motion, and Shift+Tab back up.
   - Right: the control that has the focus can be seen, as it always can on the way down.
   - Seen: 14 of the 24 are wholly under the dish, with no sign of where the focus is. They include
     both dials, Undo, Blank and Fresh dish, which asks no question. At 600 by 900 it's 13, and at
     640 by 400, which is a laptop zoomed to 200%, it's five.

### For the owner to decide

- **Should a photograph that's still loading give way to a later choice?** Choose one of 48 million
  pixels, and pick Moth within half a second. The photograph then replaces the moth, and is what's
  kept. It stops a print in tones that was begun meanwhile, too. Nothing shows that it's loading.
- **Should a bright corner cost a dark photograph its shadows?** README.md says that printing in
  tones stretches the greys that are over the dish. Take bands of 0, 10, 20, 30 and 40, with a white
  dot in a corner, outside the dish. A Positive gives 1,902, 1,897, 580, 210 and 0 grains, so the
  two darkest are alike. Bands 20 apart print well.
- **Should README.md offer "or print it twice" as the other way to deepen a print?** A Positive of
  the Fern leaves 14,647 swimming, so the second print can't begin without pouring either. The page
  does say so.
