# What the Dark Remembers

A cave wall, seen through the pupil of an eye. Put out the lamp and wait. Over half an hour the pupil widens, the newer paintings dissolve into glare, and older ones of the same valley surface: goats and smoke, a forest of deer, horses in the grass, bison at the edge of the ice, and mammoths on it. Under them all, the first painter left the line of the peak, the stars that wheel around it, and two hands.

- **Tap the wall,** or press the button, to put out the lamp or light it. Lighting it brings the years rushing back. A tap is one finger on its own, or a click that stays put.
- **The dark remembers** how far you got. Put the lamp out again, and you're back there within a minute. Anything older has to be waited for. Time counts the same whether the tab is watched, hidden or drawn slowly, or the device is asleep. Setting the device's clock forward looks just like a sleep, so that counts too. A reload starts the wait afresh.
- **Move the pointer,** or drag a finger, to carry the lamp across the rock. In the dark, calcite glitters where you point.
- **Stay here** holds the picture still, and the list of ages takes you back to any that you've seen.
- **The words keep out of the way.** They stand beside the opening in a wide window, above and below it in a tall one, and otherwise in the four corners. Any that may lie on the painting or the lit iris have a dark shade. Where there's no room for names, the ages are dots, and a dot in a column shows its name when you point at it or tab to it.
- Add `?valley=7`, or another whole number from 0 to 4294967295, to the address for another valley. Anything else gives valley 1.

It's written in Stet, and needs a browser that has WebGPU.

    stet run      # serves it at http://127.0.0.1:8080
    stet prove    # proves the claims
    stet test     # runs the tests, some of them in Chromium. Add --scripts for test/legibility.sh
    slow/legibility.py    # checks the words' contrast in more windows, which takes over a minute

## How it works
No paint ever moves. A seed puts about 80,000 marks on the wall, once, and each has a span of years in which it shows. The pupil's width gives a date, and the date picks the marks. Whatever seems to wander, graze or fly was painted many times over.

One painting hands over to the next by a short double exposure: the older one rises early and the newer one fades late, into glare, so that the figure stays solid. The next age's painting shows faintly under the current one while it's 6,000 to 1,500 years away, so there's none under an age at its very height.

"Ever fainter" is taken to be about the paint, which is worn thinner with age. The screen as a whole doesn't dim steadily: the sea of grass is brighter than the forest, and the winter's white ice stands out the most.

The code is in site/src.

| | |
|-|-|
| The rules | pupil, ages, spans, fading, visit, stopwatch |
| The marks | wall holds them, and paintings calls each painter: first_painter, sky, peak, plants, ice, river, village and herds |
| The drawing | picture turns a date into pigment, and scene lights it, with rock, iris and lamp |
| The page | app, captions, clocks |

The page has only a caption and plain buttons over a canvas, so it uses none of Stet's ready-made parts.

## The rules that it keeps
**Proved, about the eye and the lamp**
- In the dark the pupil only widens, and by lamplight it only tightens, at least ten times as fast as it first opened. It never stalls on the way.
- A visit begins with the lamp lit. The lamp's press puts it out if it's lit, and otherwise lights it, which brings the newest date back within 15 seconds. "Stay here" holds the pupil at the width of that moment, and "Go deeper" lets it go on in the dark. No press makes the pupil jump, and pointing changes neither the pupil nor which light is on. One finger never moves or lifts another's place on the rock.
- An age counts as seen exactly when it shows at some width up to the widest that the pupil has been.
- Choosing an age that's been seen brings the eye into it within a minute. The eye is at its height by then if it has been that far before, and otherwise within five minutes. It stays there until the next press.
- The same presses at the same times bring the pupil to exactly the same width, however many frames are drawn between them, and whenever.
- After a minute with the lamp out, and no age or date held, the pupil is at least as wide as it has ever been.
- The widest that it has been is never forgotten, and grows no faster than the clock. So the oldest date takes the full half hour to reach.
- Each gap between frames or presses counts for all of the time that the device was awake, even if its clock is set back. A sleep of over a quarter of a second counts too, as its clock measures it, and nothing else does.
- A wider pupil never sees a newer date or a newer age. Every age is reached, and on the first way down each second is worth 15 to 32 years.

Those proofs stop at the page. Which press a button or a tap makes, what the captions and the list of ages show, and that the clocks are read for each frame and press are only tested.

**Proved, about the picture**
- The width alone sets the date, the size of the opening and the light in the dark. Each drawing of the scene asks for the picture of that date, which is redrawn whenever the date has changed or its textures have been remade.
- Every mark, in any valley, finishes surfacing before it begins to dissolve.
- A mark's presence, which is the number that the shader fades it by, never flickers on any grain of rock: between two dates, it's at least the lesser of theirs. It's nothing when the mark has no strength, and whole from three quarters of its strength.
- When a thing is painted over and over in a succession, the strengths of its paintings add up to exactly one painting's at every date from its first to its last, and their presences to at least one's. So it never blinks out.
- No more than two of those paintings show at once. Both can be nearly whole in the middle of a handover, but one that has a quarter of its strength or less is at most half there, and the other is then whole.
- The span that's given to the first painter's line of the peak is at full strength at every date that the eye can see.

Those proofs are about dates and the fade, which is in whole numbers so that they hold on a GPU. They say nothing about where a mark lies, which span it's given, its faint showing under a newer age, or the floats that turn its presence into color. That a redraw picks the right marks and gives the shader the right date is only tested, and so is the opening's growth with the width. They trust the browser and its GPU.

**Only tested**
- The same width shows the same picture, on about 450 points, whether it's reached by tightening or by widening. That's tried at seven widths, five of them in the middle of a change of age. At one more, on 24 points, it's the same after the way back and after the GPU is lost. The lamp's light, the glitter and the sway of the iris lie over the picture, and do change.
- The shaders' code, run on the CPU, draws just as much of a mark as is present. On the screen, one deer stays solid through a handover, and only its older painting is left.
- In two valleys, the river and all nine animals are unbroken successions, and each animal is in a single painting for three quarters of the time. The river and the animals' bodies change only a little from one painting to the next.
- The same brush covers at least 1% less of the rock in each age than in the one before, and 8% less in the oldest than in the newest. That's worked out by the shaders' code on the CPU, and not read from the screen.
- Each age's painting but the newest reaches the screen faintly before its time, which is tried on one part of each. It comes and goes gradually.
- A seed always gives the same wall, with one line over the summit that lasts through every age, and the wall is never bare.
- Every age before the long winter has clouds, which keep clear of the sun. Snow falls all through that winter, and each flake moves down as the years come forward. Both reach the screen.
- The iris, lamp, peak, river, ice, herds, plants, village, sky and hands are drawn where and when they should be, and the captions and controls work.
- In every order in which two fingers can tap or drag, only a lone tap changes the light. A thumb on the iris doesn't take the lamp from the finger that carries it.
- The page gives each frame and press the right time, so that watched, slow, hidden and sleeping tabs show the same dates. The sleep is simulated. The exact pace of tightening, and of the way back, is only tested too.
- The flame and all else that sways keep their pace however long the page has been open. Their clock starts over every four hours, with one small hop.
- In 54 windows, from 400 by 240 to 1280 by 1000, each age's words and the controls fit and keep apart. They cover at most 2% of the widest opening if the window's shorter side is 640 or more, 4% from 480, and 12% below that. The soft edges of their shades aren't counted.
- Each line has a contrast of at least 4.5 with what's behind it, in screenshots of four cramped windows by lamplight, in the sea of grass and in the long winter. The gate tries two of those windows, and slow/legibility.py all four.

It has only been run on Chromium's software GPU, so its frame rate on a real one hasn't been measured.
