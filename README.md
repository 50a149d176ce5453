# What the Dark Remembers

A cave wall, seen through the pupil of an eye. Put out the lamp and wait. Over half an hour the pupil widens, the newer paintings dissolve into glare, and older ones of the same valley surface: goats and smoke, a forest of deer, horses in the grass, bison at the edge of the ice, and mammoths on it. Under them all, the first painter left the line of the peak, the stars that wheel around it, and two hands.

- **Tap the wall,** or press the button, to put out the lamp or light it. Lighting it brings the years rushing back. A tap is one finger on its own, or a click that stays put.
- **The dark remembers** how far you got. Put the lamp out again, and you're back there within a minute. Anything older has to be waited for. Time counts the same whether the tab is watched, hidden or drawn slowly, or the device is asleep. Setting the device's clock forward looks just like a sleep, so that counts too.
- **Each valley remembers.** This browser keeps the widest that your pupil has been in each valley. A reload or a closed tab loses five seconds at most, and time while the page is closed, or in another valley, counts for nothing. But a hidden tab that the browser freezes and then kills keeps only what it had when it was frozen. You always arrive by lamplight, with the pupil at its narrowest.
- **"Valleys"** is offered at rest, which is with the lamp lit and the pupil at its narrowest. It lists the current valley and every remembered one, in order of number. "A new valley" goes to the next higher number that isn't remembered, and after 4294967295 comes 0. The address follows, and Back and Forward work, even in the dark. The list closes by "Close", Escape, a tap outside or a change of valley, and the arrows, Home and End move through its rows. "Forget valley 7" asks first, and then gives you the current valley's half hour again. The question always warns that a tab that's still in the dark there may remember it again.
- **Tabs don't fight.** Of two waits in one valley the deeper is kept, and they never add up. A tab at rest takes up within five seconds what another has reached or forgotten. Any other tab goes on with its own wait, and keeps that again if it goes deeper.
- **If the browser won't keep a wait,** it lasts until the page closes, and the list says so for as long as it has a wait that isn't kept. It's kept after all if room turns up. Whatever is kept but unreadable or impossible counts as never visited.
- **Each valley is its own place,** with its own peak, its own arrangement of the herd and its own site for the village. By lamplight each shows its summit, river, smoke and at least two whole goats. No animal stands on a hut.
- **Each animal can be made out by itself.** At every height, no animal's head or body lies on another's, though legs, tails, horns, antlers, trunks and tusks may cross. From the deer's height on, every head is inside the opening. Hair counts as part of the body, except in valley 1, where a mammoth's long hair touches its neighbor. Between heights, animals may overlap as they wander.
- **Move the pointer,** or drag a finger, to carry the lamp across the rock. In the dark, calcite glitters where you point.
- **Stay here** holds the picture still, and the list of ages takes you back to any that you've seen. It stops at the age's height, where every mark is whole.
- **On the way to a date** from a link or the list of ages, the caption's line is "On the way to 12,400 years ago. About 6 minutes to go." for just as long as the pupil is widening. The minutes are what's left beyond this tab's deepest wait in the valley, rounded up, and are left out if you've been that far. Meanwhile the controls are "Stay here" and "Light the lamp", and any press that changes the light drops the date. "Go deeper" is offered on arrival, or at once if the pupil is tightening toward a newer date.
- **"Copy link"** is offered whenever "Go deeper" is. It copies the page's full address, ending as `/?valley=7&years=12400`, with the date that the caption has at that press, or 2400 for "By lamplight". For two seconds after the latest press it reads "Copied", or "Not copied" if the browser refuses. The page's own address stays as it is.
- **Opening a link** puts out the lamp by itself, and the eye goes to exactly that date and stays there, until a press changes the light. `years` must be a multiple of 100 from 2500 to 36000, and with anything else the valley opens by lamplight. Either way the address becomes just `/?valley=7` on arrival, with no extra step for Back, so a link acts once.
- **A link skips no waiting.** The eye hurries as far as you've been in that valley, and goes the rest of the way at its own pace, which counts as a wait like any other. So someone who's new to the valley sees 12,400 years after 397 seconds, and 36,000 after half an hour.
- **The screen is kept awake** while the tab is visible and the pupil is widening, if the browser is willing.
- **With reduced motion,** the flame, dust, glitter and iris keep still, and no spot flashes more than three times in a second. A rush or a change of valley blurs like a long exposure, and so do the date's hundreds in a rush. Words change at once, so they keep the pace of your own presses. The dates and times are the same, and a change of the preference needs no reload.
- **If the GPU goes away,** the caption and controls go on working, and the page says that the picture will be back and the wait is kept.
- **The words keep out of the way.** They stand beside the opening in a wide window, above and below it in a tall one, and otherwise in the four corners. Any that may lie on the painting or the lit iris have a dark shade. Where there's no room for names, the ages are dots, and a dot shows its name when you point at it or tab to it: beside a column of dots, or above a row.
- Add `?valley=7`, or another whole number from 0 to 4294967295, to the address for another valley. Anything else gives valley 1.

It's written in Stet, and needs a browser that has WebGPU.

    stet run      # serves it at http://127.0.0.1:8080
    stet prove    # proves the claims
    stet test     # runs the tests, some of them in Chromium. Add --scripts for test/legibility.sh
    slow/legibility.py    # checks the words' contrast in more windows, which takes over a minute
    slow/flashes.py       # films both rushes and a change of valley with reduced motion, which takes about 40 minutes

Seven rules must always hold:
- No valley shows a date that you haven't waited for in that valley, whatever you reload, open twice or switch between.
- A kept wait never shrinks unless you forget it.
- In a valley, the same pupil width always reveals the same picture, on every visit.
- Left alone, a link always ends at the same picture.
- Copying a link changes neither the picture nor your wait.
- The page says that it's on the way to a date exactly while the eye is widening toward a chosen one, and left alone it stops at that date.
- At every height, in every valley, each animal can be made out by itself.

## How it works
No paint ever moves. A seed puts about 80,000 marks on the wall, once, and each has a span of years in which it shows. The pupil's width gives a date, and the date picks the marks. Whatever seems to wander, graze or fly was painted many times over.

One painting hands over to the next by a short double exposure: the older one rises early and the newer one fades late, into glare, so that the figure stays solid. A handover that would cross an age's height is cut short there.

The older the painting, the fainter it is. The finished painting is faded as a whole, scenery and all, so that its thickest paint hides 99% of the rock's light at the goats' height, and then 86, 74, 63, 54 and 47%. The screen as a whole doesn't dim steadily, since each age has its own light.

The next older painting lies under the current one, wherever that leaves room, and is at most half as bold. It rises while its own height is 6,600 to 6,000 years away, and has gone when that's 1,500 away. So it shows at the first four heights, and the first painter's doesn't show at the mammoths'.

With reduced motion, each pixel may change by only one level of 255 in 8 milliseconds during a rush, and for three seconds after a rush, a press, a move of the pointer or a change of valley. At other times the screen has the exact picture.

Valley 1's peak, village and herd were placed by hand. In any other, the peak has two of nine shapes of flank, which chance stretches and roughens. A pair comes round again after 36 valleys, and then has a crag or a cleft too, so valleys whose numbers are far apart can have a family likeness. The village takes one of four sites in turn, with its own plan, and six to ten animals gather along a trail. Chance proposes each place, and one is only taken if it's clear of the river and the other figures. An animal that would be in the village's way isn't painted until the village has gone.

The herd is then settled. Chance proposes each animal's temper, which sets how it wanders and turns, and one is only taken if at every height the animal's head is in the opening and its figure is clear of the others. Where turning isn't enough, the animals move a little, and shrink a very little.

A link's date stands for the narrowest width that shows it. A caption rounds its date down to a hundred, so a link's picture can be up to 99 years newer than the one that was held. Opening a link counts as a press.

A wait is kept every two seconds, at each press that changes the light, and as the tab is hidden or closed or changes valley. It's in the browser's local storage, where a wait of 546 seconds in valley 7 is the key `valley/7/546000` with the value `546000`. That storage has no lock, so no wait is ever overwritten: the deepest counts, and shallower ones are cleared away afterward. A browser that's killed outright may lose what it hadn't yet written to its disk.

The code is in site/src.

| | |
|-|-|
| The rules | pupil, ages, spans, fading, boldness, visit, link, memory, stopwatch |
| The land | valley, with outline for its peak, haunts for its herd, and patch to keep figures apart |
| The marks | wall holds them, and paintings calls each painter: first_painter, sky, peak, plants, ice, river, village and herds |
| The drawing | picture turns a date into pigment, and scene lights it, with rock, iris and lamp. calm keeps it from flashing |
| The page | app, captions, valley_list, copy_link, clocks, wake_lock, and shelf for the browser's storage |

Of Stet's ready-made parts, the list of valleys uses dialog and list_keys. data_table was left because each row is one button, with no columns and a fixed order, and menus because the list also holds a notice and has to stay open under the question. storage's slots were left because two tabs can overwrite each other's, and its records because they make the browser ask before a tab closes. The page keeps its own dark styles in place of the starter's look. The tooltips widget was left because each dot's name is already in its button, where the styles show it if there's room, and a tooltip would say it twice. toasts was left because "Copy link" gives its answer in its own words.

## The rules that it keeps
The proofs cover the rules, but little of the page that uses them, so each list is followed by what it leaves out. The proofs trust the browser, its GPU and Stet's model of a page, which is experimental.

**Proved, about the eye and the lamp**
- In the dark the pupil only widens, and by lamplight it only tightens, at least ten times as fast as it first opened. It never stalls on the way.
- The lamp's button puts it out if it's lit, and otherwise lights it, which brings the newest date back within 15 seconds. "Stay here" holds the pupil at the width of that moment, and "Go deeper" lets it go on in the dark.
- No press makes the pupil jump. Pointing changes neither the pupil nor which light is on, and what one finger does never moves or lifts another.
- An age counts as seen exactly when the pupil has been wide enough to show it.
- Choosing an age that's been seen brings the eye into it within a minute. The eye is at its height by then if it has been that far before, and otherwise within five minutes. It stays there until you change the light.
- A link brings the eye to exactly its date, always at the same width, and it stays there until you change the light. That takes a minute at most if you've been that far. Otherwise it takes no longer than a first visit would, or 15 seconds if that's more. A link to an age's height ends at the same width as choosing that age.
- The caption's line begins "On the way" exactly when a date has been chosen and the pupil is about to be wider. It then names the date at which the eye stops if it's left alone, and the minutes that this adds to your deepest wait, rounded up, if it adds any.
- A link's text has the current valley and the caption's date, or 2400 by lamplight. Its `years` is accepted exactly when it's a multiple of 100 from 2500 to 36000.
- The same presses at the same times bring the pupil to exactly the same width, however many frames are drawn between them, and whenever.
- After a minute with the lamp out, and no age or date held, the pupil is at least as wide as it has ever been.
- Neither time nor a change of light shortens your wait, and it grows no faster than the clock. So the oldest date takes the full half hour to reach.
- All of the time that the device is awake counts, even if its clock is set back. So does a sleep, or a clock that's set forward, of over a quarter of a second. Nothing else does.
- The pupil counts as widening, which is what keeps the screen awake, exactly when it's about to be wider.
- A wider pupil never sees a newer date or a newer age. Every age is reached, and on the first way down each second is worth 15 to 32 years.

Only tested: which buttons are offered, that each button or tap is tied to the right rule, that the caption's line reaches the page, what else the captions and the list of ages show, asking the browser to keep the screen awake, reading the clocks for each frame and press, and taking a link from the address. So is all that "Copy link" does with the link's text, and that copying changes neither the picture nor your wait.

**Proved, about what's remembered**
- A fresh visit to a valley begins at rest, with exactly the wait that the page knows of there. After a press or a link, the pupil is never wider than that wait and the time since.
- Of two waits in a valley the deeper is remembered. Taking in the waits that were read from the browser never makes one up, adds two together or moves one to another valley. It only shortens one if the browser has less than it had.
- A tab at rest takes up exactly what's remembered for its valley, and any other goes on with its own wait. A tab only records a wait that has gone deeper, and only for its own valley.
- The page only removes a kept wait once it has written a deeper one in the same valley, or when that valley is forgotten, which only follows a "yes" to a question. Forgetting leaves every other valley as it was.
- A stored entry only counts as a wait if it's above zero, at most half an hour, and under its own key.
- The list has the current valley and every remembered one, once each, in order, and with the right wait. A new valley is the next one up that isn't remembered, and after the last comes 0.

Only tested: that the page begins a fresh visit whenever the valley changes, when it writes and reads the waits, that a written one reads back, that forgetting removes all of a valley's, which valley the address and the question stand for, and the list's words. So "no date that you haven't waited for" and "a kept wait never shrinks" rest on tests as well as proofs.

**Proved, about the picture**
- The width alone sets the date, the size of the opening, the light in the dark, and how bold the painting and the one under it are.
- Each frame asks for the picture of the current date, and it's redrawn whenever that has changed or the picture has been resized. The wall is painted afresh whenever the valley has changed.
- Two valleys whose numbers are less than 36 apart never have the same pair of shapes for their peaks' flanks, even mirrored.
- An older painting is never bolder, and boldness never jumps. It falls in every 200 years, and by at least a tenth from each height to the next, and is still at least 45% at the oldest.
- At each of the first four heights the very next age is chosen to lie underneath, with a boldness of at least 30%. What lies underneath is never more than half as bold as what's on top, and changes by at most a thousandth in a year. One age only takes another's place there when neither shows.
- Every mark, in any valley, finishes surfacing before it begins to dissolve. At an age's height it's whole or not there at all.
- No speck of a mark flickers: between two dates, it shows at least as much as at the fainter of them.
- A thing that's painted over and over, like the river or an animal, never thins or blinks out between its first date and its last. At any height between those, exactly one of its paintings shows.
- No more than two of those paintings show at once. Both can be nearly whole in the middle of a handover. In its first and last quarter, one is whole and the other is at most half there.
- The dates that are given to the first painter's line of the peak cover all that the eye can see.
- With reduced motion, every frame goes through the step that can limit how fast its pixels change, and any pace of the pupil but the clock's counts as a rush. At the limit's pace, no second has room for three flashes, whatever is drawn and at any frame rate.

Those proofs are about dates and amounts of paint, and not about the colors on the screen. Only tested: where each mark lies and which dates it's given, that the right valley's marks are drawn for the right date, on top and underneath, that the opening grows with the width, that the peaks look different, and that each animal can be made out by itself. So the same width showing the same picture, by a link or otherwise, rests on tests as well as proofs. With reduced motion, it's only tested that the flame, dust, glitter and iris keep still, and that the screen is really held to the limit on flashes.

**Only tested**
- The same width shows the same picture, on about 450 points, whether it's reached by tightening or by widening. That's tried at seven widths, five of them in the middle of a change of age. At one more, on 24 points, it's the same after the way back and after the GPU is lost. With reduced motion it's the same to one level, on 60 points. The lamp's light, the glitter and the sway of the iris lie over the picture, and do change.
- A link ends at a first visit's picture, on about 450 points, in a browser that has waited for it and in one that hasn't. Copying it changes none of those points, nor the kept wait or the address. A reload, Back and Forward don't make it act again, and another tab's forgetting doesn't stop it.
- After every pair of six presses, the page says "On the way" just if it goes on to widen to a chosen date, and offers "Stay here" just if it goes on to widen.
- A finger and a keyboard each copy a link in all 54 windows that are named below, and in five more that are 390 wide. The button keeps its size and the focus. The test of a refusal fakes the clipboard, and a real refusal was tried by hand, in Chromium.
- The shaders' code, run on the CPU, draws just as much of a mark as the proved fade says. On the screen, one deer stays solid through a handover, and only its older painting is left.
- In two valleys, the river and all of the animals are painted over and over with no break, and each animal is in a single painting for three quarters of the time. The river and the animals' bodies change only a little from one painting to the next.
- At each height, the figures hide at most nine tenths as much of the rock as at the one before. That's read from the screen in two valleys, and worked out by the shaders' code on the CPU in twelve.
- Before that fading, the same brush covers at least 1% less of the rock in each age than in the one before, and 8% less in the oldest than in the newest. That's worked out on the CPU too.
- Each age's painting but the newest reaches the screen faintly before its time, which is tried on one part of each. At the first four heights it hides at least a fifth of the rock under its thick paint, and is the same after "Return to". That its shapes can be made out, and that each faded animal can be recognized, was judged by eye.
- In four valleys, each animal is one whole painting at every height. In generated valleys, the river starts in the glacier's cliff at both heights that have one.
- In valleys 2 to 999 and in generated ones, no animal's head or body lies on another's at any height, and every head is inside the iris's fringe from the deer's height on. The same is so in valley 1, apart from hair. That's worked out from the marks, on the CPU. In valleys 2 to 999, settling leaves a herd as many at every date, and within a twentieth of its size.
- Valley 1's marks are, bit for bit, those that it had before the valleys differed. In valleys 1 and 2, a width shows the same 60 points after a reload or a stay in the other.
- No two of valleys 1 to 36 have one outline or one arrangement of the herd, however they're shifted or mirrored. In valleys 1 to 8 the village has at least three places, and the first painter's line is that valley's peak. That any two of those eight can be told apart at a glance was judged by eye.
- In thirteen chosen valleys and in generated ones, lamplight shows the summit, two whole goats, and at least seven tenths of the smoke and of the upper river, and no part of an animal lies on a hut. That's worked out from the marks, on the CPU. The search for a village and a herd has no proved end, but it moves to another site or tries smaller animals until they fit.
- A wait survives a reload, a closed tab and Back, and is never more than two seconds behind. Two tabs wait in one valley at once, a tab at rest follows another, and storage is tried full and spoiled. The browser's cache of closed pages hasn't been tried on purpose.
- A finger and a keyboard each reach all of a list of 100 valleys, at 390 by 760 and at 400 by 240. Its longest words fit in all 54 windows that are named below, and so does the question about forgetting.
- A seed always gives the same wall, with one line over the summit that lasts through every age, and the wall is never bare.
- Every age before the long winter has clouds, which keep clear of the sun. Snow falls all through that winter, and each flake moves down as the years come forward. Both reach the screen.
- The iris, lamp, peak, river, ice, herds, plants, village, sky and hands are drawn where and when they should be, and the captions and controls work.
- The controls work through losses of the GPU from a tenth of a second to twenty minutes, and the picture comes back at the right date.
- The wake lock is held just while the tab shows and the pupil widens, after every pair of four presses, and a refusal changes nothing. Those tests fake the browser's lock. The real one was tried by hand, in Chromium.
- With reduced motion, frames a second apart by lamplight are alike. The village's smoke, which is the busiest place, has at most three flashes a second in either rush and at the eye's own pace, and so does a spot that the lamp is waved over. Twelve spots don't flash at all as the valley changes eight times in a second. slow/flashes.py watches a quarter of a small window's pixels, words and all, through a whole relight, the way back and three changes of valley.
- In every order in which two fingers can tap or drag, only a lone tap changes the light. A thumb on the iris doesn't take the lamp from the finger that carries it.
- The page gives each frame and press the right time, so that watched, slow, hidden and sleeping tabs show the same dates. The sleep is simulated. The exact pace of tightening, and of the way back, is only tested too.
- The flame and all else that sways keep their pace however long the page has been open. Their clock starts over every four hours, with one small hop.
- In 54 windows, from 400 by 240 to 1280 by 1000, each age's words and the controls fit and keep apart, whether it's held or the eye is on its way through. They cover at most 2% of the widest opening if the window's shorter side is 640 or more, 4% from 480, and 12% below that. The soft edges of their shades aren't counted. In eight windows, a dot's name shows inside the window and covers nothing else.
- Each line has a contrast of at least 4.5 with what's behind it, in screenshots of six cramped windows, with a dot pointed at, by lamplight, in the sea of grass, in the long winter and on the way to a link's date. The gate tries two of those windows, and slow/legibility.py all six.

It has only been run on Chromium's software GPU, so its frame rate on a real one hasn't been measured.
