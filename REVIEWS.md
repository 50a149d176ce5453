# Reviews

## 2027-01-08, at 98c7288
**No bug was found.**

### For the owner to decide
Each of these was seen. README.md or a ticket allows it, but it could let a viewer down.

1. **A friend who opens a link isn't told that its picture is still to come.** With nothing kept, open `/?valley=20&years=12400`. A minute later the page has "Goats and smoke", "4,200 years ago", with the controls of a held picture. The link's date comes at 397 seconds, and neither the page nor the address names it meanwhile. A reload loses it, and "Go deeper", which looks like the way on, runs past it. The ticket has the eye hurry there, and the standing rule forbids that. Should the page say where it's going?
2. **A tab that's been left in the dark undoes "Forget".** With ten minutes kept in valley 7, put out the lamp in one tab, and a minute later forget the valley in another. The row reads "Valley 7, by lamplight", and five seconds later "Valley 7, 16,600 years ago", with no word of why.
3. **A hidden tab that's frozen and then killed loses its wait since it was frozen.** After 5 seconds in the dark and 30 more frozen, a killed tab had kept 5. A phone may do this to a tab that's left for the half hour. A frozen tab that's closed in the usual way kept all 35.
4. **A link's picture isn't quite the one that was held.** In valley 7, hold the picture at 402 seconds and open its link. The herd is the same, but the river is in the middle of a handover, and another tree is in glare.
5. **Far-apart valleys can look like one place.** By lamplight, 38 and 326 have nearly the same peak, with the hut, the smoke and the goats in much the same places.

### What was tried
In Chromium with its software GPU, mostly on the served page, and with the clocks moved on for long waits. Nothing was tried on a real GPU or phone, and slow/ wasn't run.
- **Addresses:** 23 odd ones, with broken escapes, signs, leading zeros, repeated or extra parameters, fragments and huge numbers.
- **Links:** in a background tab, with no WebGPU, and followed by a reload, by Back and Forward through the browser's cache of closed pages, and by forgetting the valley.
- **Copying:** pasted back from the real clipboard, also with no Clipboard API, and with the permission denied.
- **The proved rules of the eye:** 30 links, each followed by 30 random waits and presses. Every date and kept wait matched a separate model.
- **Storage:** full, blocked and cleared; three tabs waiting in one valley at once; a restart of the browser.
- **Doing it twice:** a double click on "Close" or "A new valley" leaves the lamp lit. The question's "Forget" never lay under "Forget valley 7", in six windows with five lengths of list.
- **Layout:** each age held in 530 windows, from 400 by 240 to 1920 by 1366. Nothing overlapped or was cut off.
- **Valleys:** 0 to 31,999 each pass the tests' check of the first sight, on the CPU. Valley 23 was looked at in every age.
- **The claims:** they all still prove with five slips in a scratch copy: the visit isn't begun afresh in another valley, a wait is stored as 0, the wrong painting is drawn underneath, the flame isn't stilled for reduced motion, and the limit on flashes is far too loose. The committed code has none of those slips.
