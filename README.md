# What the Dark Remembers

A cave wall, seen through the pupil of an eye. Put out the lamp and wait. Over half an hour the pupil widens, the newer paintings dissolve into glare, and older ones of the same valley surface: goats and smoke, a forest of deer, horses in the grass, bison at the edge of the ice, and mammoths on it. Under them all, the first painter left the line of the peak, the stars that wheel around it, and two hands.

- **Tap the wall,** or press the button, to put out the lamp or light it. Lighting it brings the years rushing back.
- **The dark remembers** how far you got. Put the lamp out again, and you're back there within a minute. Anything older has to be waited for. Time counts the same whether the tab is watched, hidden or drawn slowly, and a reload starts the wait afresh.
- **Move the pointer,** or drag a finger, to carry the lamp across the rock. In the dark, calcite glitters where you point.
- **Stay here** holds the picture still, and the list of ages takes you back to any that you've seen.
- **The words keep out of the way.** They stand beside the opening in a wide window, above and below it in a tall one, and otherwise in the four corners. Any that may lie on the painting or the lit iris have a dark shade. Where there's no room for names, the ages are dots, and a dot in a column shows its name when you point at it or tab to it.
- Add `?valley=7`, or another number, to the address for another valley.

It's written in Stet, and needs a browser that has WebGPU.

    stet run      # serves it at http://127.0.0.1:8080
    stet prove    # proves the claims
    stet test     # runs the tests, some of them in Chromium. Add --scripts for test/legibility.py

## How it works
No paint ever moves. A seed puts about 80,000 marks on the wall, once, and each has a span of years in which it shows. The pupil's width gives a date, and the date picks the marks. Whatever seems to wander, graze or fly was painted many times over.

The code is in site/src.

| | |
|-|-|
| The rules | pupil, ages, spans, visit |
| The marks | wall holds them, and paintings calls each painter: first_painter, sky, peak, plants, ice, river, village and herds |
| The drawing | picture turns a date into pigment, and scene lights it, with rock, iris and lamp |
| The page | app, captions |

The page has only a caption and plain buttons over a canvas, so it uses none of Stet's ready-made parts.

## The rules that it keeps
**Proved**
- In the dark the pupil only widens, and by lamplight it only tightens, at least ten times as fast as it first opened. It never stalls on the way, and a pupil that's held where it is doesn't move.
- The same presses at the same times bring the pupil to exactly the same width, however many frames are drawn between them, and whenever.
- After a minute with the lamp out, and no age or date held, the pupil is at least as wide as it has ever been.
- The widest that it has been is never forgotten, and grows no faster than the clock. So the oldest date takes the full half hour to reach.
- A wider pupil never sees a newer date or a newer age. Every age is reached, and on the first way down each second is worth 15 to 32 years.
- A mark that finishes surfacing before it begins to dissolve never flickers: between two dates, its strength is at least the lesser of theirs.
- When a thing is painted over and over in a succession, as the river and each animal are, the strengths of its paintings add up to exactly one painting's, at every date from its first to its last.
- The span that's given to the first painter's line of the peak is at full strength at every date that the eye can see.

Those proofs are about widths, dates and strengths. They say nothing about where a mark lies, which span it's given, how a shader draws it, or how the page reads the clock.

**Only tested**
- The same width shows the same picture, after the lamp is relit and after the GPU is lost. The lamp's light, the glitter and the sway of the iris lie over the picture, and do change.
- A seed always gives the same wall, with one line over the summit that lasts through every age. Every mark surfaces before it dissolves, and the wall is never bare.
- The river and the animals' bodies change only a little from one painting to the next.
- The iris, lamp, peak, river, ice, herds, plants, village, sky and hands are drawn where and when they should be, and the captions and controls work.
- The page gives each frame and press the right time, so that watched, slow and hidden tabs show the same dates. The exact pace of tightening, and of the way back, is only tested too.
- In 54 windows, from 400 by 240 to 1280 by 1000, each age's words and the controls fit and keep apart. They cover at most 2% of the widest opening if the window's shorter side is 640 or more, 4% from 480, and 12% below that. The soft edges of their shades aren't counted.
- Each line has a contrast of at least 4.5 with what's behind it, in screenshots of four cramped windows by lamplight, in the sea of grass and in the long winter.

It has only been run on Chromium's software GPU, so its frame rate on a real one hasn't been measured.
