# Reviews

## 2027-01-08, at 98c7288
**No bug was found.**

### For the owner to decide
Each of these was seen. README.md or a ticket allows it, but it could let a viewer down.

1. **A friend who opens a link isn't told that its picture is still to come.** With nothing kept, open `/?valley=20&years=12400`. A minute later the page has "Goats and smoke", "4,200 years ago", with the controls of a held picture. The link's date comes at 397 seconds, and neither the page nor the address names it meanwhile. A reload loses it, and "Go deeper", which looks like the way on, runs past it. The ticket has the eye hurry there, and the standing rule forbids that. Should the page say where it's going?
2. **A tab that's been left in the dark undoes "Forget".** With ten minutes kept in valley 7, put out the lamp in one tab, and a minute later forget the valley in another. The row reads "Valley 7, by lamplight", and five seconds later "Valley 7, 16,600 years ago", with no word of why.
3. **A hidden tab that's frozen and then killed loses its wait since it was frozen.** After 5 seconds in the dark and 30 more frozen, a killed tab had kept 5. A phone may do this to a tab that's left for the half hour. A frozen tab that's closed in the usual way kept all 35.
4. **A link's picture isn't quite the one that was held.** In valley 7, hold the picture at 402 seconds and open its link. The herd is the same, but the river is in the middle of a handover, and another tree is in glare.
5. **Far-apart valleys can look like one place.** By lamplight, 38 and 326 have nearly the same peak, with the hut, the smoke and the goats in much the same places.

### What was tried
In Chromium with its software GPU, mostly on the served page, and with the clocks moved on for long waits. Nothing was tried on a real GPU or phone, and slow/ wasn't run.
- **Addresses:** 23 odd ones, with broken escapes, signs, leading zeros, repeated or extra parameters, fragments and huge numbers.
- **Links:** in a background tab, with no WebGPU, and followed by a reload, by Back and Forward through the browser's cache of closed pages, and by forgetting the valley.
- **Copying:** pasted back from the real clipboard, also with no Clipboard API, and with the permission denied.
- **The proved rules of the eye:** 30 links, each followed by 30 random waits and presses. Every date and kept wait matched a separate model.
- **Storage:** full, blocked and cleared; three tabs waiting in one valley at once; a restart of the browser.
- **Doing it twice:** a double click on "Close" or "A new valley" leaves the lamp lit. The question's "Forget" never lay under "Forget valley 7", in six windows with five lengths of list.
- **Layout:** each age held in 530 windows, from 400 by 240 to 1920 by 1366. Nothing overlapped or was cut off.
- **Valleys:** 0 to 31,999 each pass the tests' check of the first sight, on the CPU. Valley 23 was looked at in every age.
- **The claims:** they all still prove with five slips in a scratch copy: the visit isn't begun afresh in another valley, a wait is stored as 0, the wrong painting is drawn underneath, the flame isn't stilled for reduced motion, and the limit on flashes is far too loose. The committed code has none of those slips.

## 2027-01-08, again, at 812d91b
**One bug was found.** It only spoils some pictures. No lost wait or wrong date was found.

### The bug
1. **At an age's height, two animals can fuse into one beast.**
   - **Input:** at 1280 by 720, open `/?valley=31&years=15000` or `/?valley=199&years=27000`, and wait until the eye stops. Those are the pictures that "Return to" stops at.
   - **Right answer:** each animal can be made out by itself. README.md says that a place "is only taken if it's clear of the river and the other figures". The ticket "Make the old paintings faint" has each animal "recognizable at a glance" and "one whole painting" at every height, in every valley, and calls a horse with two heads a spoiled picture.
   - **What it did:** on the left of valley 31, two horses face each other and share one head. In valley 199, four of the eight mammoths make two dark lumps, each with a rump at both ends and tusks in the middle. Valleys 749 and 799 each have such a lump at 27,000 years.
   - **How often:** going by the marks, 57 of valleys 0 to 999 have a height at which one animal's eye is under another's coat. Only the worst were looked at, and slight ones may pass for a crowded herd.

### For the owner to decide
1. **The iris can hide a deer's whole head at its own height.** See the right edge of `/?valley=115&years=9000`, or valleys 137 and 363. Going by the marks, ten of valleys 0 to 999 have a deer's eye behind the iris there. README.md only promises whole goats by lamplight. Should each animal's head be inside the opening at its height?

### What was tried
The built site, in Chromium with its software GPU, where the review above hadn't looked. Nothing was tried on a real GPU or phone, or in another browser.
- **The herds:** every animal at five heights in valleys 0 to 999, on the CPU, and 36 pictures from 24 valleys by eye. 10,000 random valleys above 31,999 each pass the tests' check of the first sight.
- **Faintness:** the tests' measure in valleys 13 to 399. Six have deer that hide just over nine tenths of what their goats do, but that's the test's sparse sampling: on a fine grid they hide 87 to 89%.
- **A real half hour,** with no clock moved and the GPU's draw calls skipped, after 60 changes of valley and 40 resizes. Each height came on time, and memory stayed level.
- **Real crashes of the GPU's process.** The wait went on, and the picture came back whenever Chromium offered a GPU again.
- **Reduced motion:** a film of a quarter of the pixels at 640 by 360, through a first visit's first 15 seconds and three later stretches at the eye's own pace. No spot had more than two flashes in a second. slow/flashes.py's own film wasn't run.
- **The words:** slow/legibility.py in six new windows, most of them just too roomy for shades, where the least contrast was 7.3. Also two wider fonts, forced colors, and the browser's settings for font size. Lines overlap in some small windows if the default size is 9 or the least size is 24.
- **Windows** from 1 by 1 to 9000 by 700, and at several pixel densities.
- **Fingers and keys:** double taps, a tap outside the list after a two-finger touch, held Enter and Escape, and leaving the page and coming back with the question open. None forgot a valley unasked.
- **A list of 2,000 valleys** opens in a third of a second, and keeps its place as it's scrolled.
