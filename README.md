# What the Dark Remembers

This is a cave wall, seen through the pupil of an eye, and it's meant to be waited in front of. When you put out the lamp, the pupil widens for half an hour. The newer paintings dissolve into glare, and older, fainter ones of the same valley surface. Under them all, the first painter left the line of the peak, the stars that wheel around it, and two hands.

The date runs from 2,400 years ago by lamplight back to 36,000, through six ages. An age's **height** is the date at which its painting is at its fullest, with no mark half there.

| Age | Its animals | Its height, in years ago | Reached after, in minutes and seconds |
|-|-|-|-|
| Goats and smoke | goats | 3,000 | 0:20 |
| The deer forest | deer | 9,000 | 3:30 |
| The sea of grass | horses | 15,000 | 9:00 |
| The edge of the ice | bison | 21,000 | 15:30 |
| The long winter | mammoths | 27,000 | 22:00 |
| The first painter | none | 36,000 | 30:00 |

## How to run it
It's written in Stet, and needs a browser that has WebGPU. Start it from this folder:

    stet run

Then open http://127.0.0.1:8080/?valley=7&years=3000. The lamp goes out by itself, and the opening widens on a peak, a river, three huts and some goats. Twenty seconds later the picture stops, and the caption reads "Goats and smoke", "3,000 years ago". Press "Go deeper" to go on.

These commands check it:

    stet prove            # proves the claims
    stet test --scripts   # runs the tests, many of them in Chromium
    slow/legibility.py    # checks the words' contrast in more windows, which takes over a minute
    slow/flashes.py       # films the page with reduced motion, which takes about 40 minutes

It has only been run on Chromium's software GPU, so its frame rate on a real one hasn't been measured.

## What you can do
**Put out the lamp, or light it,** with its button or a tap on the wall. A tap is one finger on its own, or a click that stays put. Lighting the lamp brings the years rushing back. Your **wait** in a valley is the widest that your pupil has been there, and when you put the lamp out again, the eye hurries back that far.

**Carry the lamp** across the rock by moving the pointer or dragging a finger. In the dark, calcite glitters where you point.

**Hold a picture** with "Stay here", and let it go on with "Go deeper". The list of ages takes you to the height of any age that you've seen. While the eye widens toward a date that you've chosen, the controls are "Stay here" and "Light the lamp", and any press that changes the light drops that date. "Go deeper" is offered on arrival, or at once if the pupil is tightening toward a newer date.

**Share a picture** with "Copy link", which is offered whenever "Go deeper" is. It copies the page's full address, ending as `/?valley=7&years=12400`. For two seconds after the latest press it reads "Copied", or "Not copied" if the browser refuses. A caption rounds its date down to a hundred, so a link's picture can be up to 99 years newer than the one that you held.

**Open a link,** and the lamp goes out and the eye goes to its date. It hurries as far as you've been, and the rest is a wait like any other, so 12,400 years takes 397 seconds in a new valley. Opening a link counts as a press. `years` must be a multiple of 100 from 2500 to 36000, and with anything else the valley opens by lamplight. Either way the address becomes just `/?valley=7`, with no extra step for Back, so a link acts once.

**Go to another valley** by its address, where `valley` is a whole number from 0 to 4294967295, and anything else gives valley 1. Or press "Valleys", which is offered **at rest**, when the lamp is lit and the pupil is at its narrowest. That lists the current valley and every remembered one, in order of number. "A new valley" goes to the next higher number that isn't remembered, and after the last comes 0. The address follows, and Back and Forward work even in the dark. The arrows, Home and End move through the list, and it closes by "Close", Escape, a tap outside or a change of valley.

**Forget the current valley** from that list, to have its half hour again. The page asks first, and always warns that a tab that's still in the dark there may remember it again.

## The rules that must always hold
The proofs cover the rules, but little of the page that uses them. They trust the browser, its GPU and Stet's model of a page, which is experimental. It's only tested that the right buttons are offered, that each button or tap is tied to the right rule, and that the right words reach the page.

### 1. No valley shows a date that you haven't waited for in that valley
That holds whatever you reload, open twice or switch between. You always arrive by lamplight, and time while the page is closed or in another valley counts for nothing. Otherwise time counts the same whether the tab is watched, hidden or drawn slowly, or the device is asleep. Setting the device's clock forward looks just like a sleep, so that counts too.

**Proved**
- A fresh visit begins at rest, with exactly the wait that the page knows of in that valley. A wait grows no faster than the clock, whichever button or link you use, so the oldest date takes the full half hour.
- All of the time that the device is awake counts, even if its clock is set back. So does a sleep, or a clock that's set forward, of over a quarter of a second. Nothing else does.
- The same presses at the same times bring the pupil to the same width, whenever frames are drawn.
- An age counts as seen exactly when the pupil has been wide enough to show it.
- Taking in the waits that were read from the browser never makes one up, adds two together or moves one to another valley. A stored entry only counts if it's above zero, at most half an hour, and under its own key.

**Only tested:** The page begins a fresh visit whenever the valley changes, and reads the clocks for each frame and press. The sleep in those tests is simulated, and the browser's cache of closed pages hasn't been tried on purpose.

### 2. A kept wait never shrinks unless you forget it
This browser keeps each valley's wait every two seconds, at each press that changes the light, and as the tab is hidden or closed or changes valley. So a reload or a closed tab loses five seconds at most. But a hidden tab that's frozen and then killed keeps only what it had when it was frozen, and a browser that's killed outright may lose what it hadn't yet written to its disk.

If the browser won't keep a wait, it lasts until the page closes, and the list of valleys says so for as long as it isn't kept. It's kept after all if room turns up. Whatever is kept but unreadable or impossible counts as never visited.

**Proved**
- Neither time nor a change of light shortens your wait. Of two waits in a valley the deeper is remembered, and taking in the browser's waits only shortens one if the browser has less than it had.
- A tab at rest takes up exactly what's remembered for its valley, and any other goes on with its own wait. A tab only records a wait that has gone deeper, and only for its own valley.
- The page only removes a kept wait once it has written a deeper one in the same valley, or when that valley is forgotten, which only follows a "yes" to a question. Forgetting leaves every other valley as it was.
- The list of valleys has each of its rows once, in order and with the right wait, and a new valley's number is the next one up that isn't remembered.

**Only tested:** Waits are written and read at the right times, and read back, even with two tabs in one valley or with storage that's full or spoiled. A tab at rest follows within five seconds what another has reached or forgotten. Forgetting removes all of a valley's waits, and the address and the question stand for the right valley.

### 3. In a valley, the same pupil width always reveals the same picture
That holds on every visit. The lamp's light, the glitter and the sway of the iris lie over the picture, and do change.

**Proved**
- The width alone sets the date, the size of the opening, the light in the dark, and how bold the paint is.
- Each frame asks for the picture of the current date, which is redrawn whenever that date or its size has changed. The wall is painted afresh whenever the valley has changed.

**Only tested:** A valley's number always gives the same marks, and the right ones are drawn for each date. The screen has the same colors whether a width is reached by widening or by tightening, and after a reload, a stay in another valley or a lost GPU. With reduced motion they're the same to one level of 255.

### 4. Left alone, a link always ends at the same picture
**Proved**
- A link's text has the current valley and the caption's date, or 2400 by lamplight, and just the dates that are given above are accepted.
- A link brings the eye to exactly its date, always at the narrowest width that shows it, and it stays there until you change the light. A link to an age's height ends at the same width as choosing that age.
- That takes a minute at most if you've been that far. Otherwise it takes no longer than a first visit would, or 15 seconds if that's more.

**Only tested:** The page takes the link from its address, and ends at the colors that a first visit has there. A reload, Back and Forward don't make it act again, and another tab's forgetting doesn't stop it.

### 5. Copying a link changes neither the picture nor your wait
**Only tested:** Copying leaves the colors, the kept wait and the page's own address as they were, and the button keeps its size and the focus. The test of a refusal fakes the clipboard, and a real refusal was tried by hand, in Chromium.

### 6. The page says that it's on the way to a date exactly while the eye widens toward a chosen one
Left alone, the eye stops at that date. The caption's line is then as in "On the way to 12,400 years ago. About 6 minutes to go." The minutes are what's left beyond this tab's own wait, rounded up, even if another tab has gone deeper meanwhile. They're left out if you've been that far.

**Proved:** The line begins "On the way" exactly when a date has been chosen and the pupil is about to be wider. It then has those minutes, and the date at which the eye stops.

**Only tested:** After any two presses, the page shows that line just if it goes on to widen to a chosen date, and offers "Stay here" just if it goes on to widen.

### 7. At every height, in every valley, each animal can be made out by itself
No animal's head or body lies on another's, though legs, tails, horns, antlers, trunks and tusks may cross. From the deer's height on, every head is inside the iris's fringe. Hair counts as part of the body, except in valley 1, where a mammoth's long hair may touch its neighbor. Between heights, animals may overlap as they wander.

**Only tested:** This is worked out from the marks, in valleys 1 to 999 and in generated ones. In valleys 2 to 999, making room for the animals leaves a herd as many at every date, and within a twentieth of its size. That each faded animal can be recognized was judged by eye.

## The other rules
### The eye and the lamp
**Proved**
- In the dark the pupil only widens, and by lamplight it only tightens, at least ten times as fast as it first opened. It never stalls on the way, and no press makes it jump.
- The lamp's button puts it out if it's lit, and otherwise lights it, which brings the newest date back within 15 seconds. "Stay here" holds the width of that moment, and "Go deeper" lets it go on.
- After a minute with the lamp out and no date held, the pupil is at least as wide as it has ever been.
- Choosing an age that's been seen brings the eye into it within a minute. The eye is at its height by then if it has been that far, and otherwise within five minutes. It stays there until you change the light.
- A wider pupil never sees a newer date or age. Every age is reached, and on the first way down each second is worth 15 to 32 years.
- Pointing changes neither the pupil nor which light is on, and what one finger does never moves or lifts another.
- The pupil counts as widening, which keeps the screen awake, exactly when it's about to be wider.

**Only tested**
- The opening grows with the pupil's width, and the pupil tightens and finds its way back at the right pace.
- In every order in which two fingers can tap or drag, only a lone tap changes the light. A thumb on the iris doesn't take the lamp from the finger that carries it.
- The screen is kept awake just while the tab is visible and the pupil is widening, and it changes nothing if the browser refuses. The tests fake the browser's lock, and the real one was tried by hand, in Chromium.
- If the GPU goes away, the caption and controls go on working, and the page says that the picture will be back and the wait is kept. It comes back at the right date.
- The flame and all else that sways keep their pace however long the page has been open. Their clock starts over every four hours, with one small hop.

### The paintings
No paint ever moves. A valley's number puts about 80,000 marks on the wall, once, and each has a span of years in which it shows. Whatever seems to wander, graze or fly was painted many times over. One painting of it hands over to the next by a short double exposure, in which the older rises early and the newer fades late, into glare.

An older painting is fainter, scenery and all. At the six heights its thickest paint hides 99, 86, 74, 63, 54 and 47% of the rock's light. The screen as a whole doesn't dim steadily, since each age has its own light. The next older painting lies underneath, wherever the current one leaves room. It rises while its own height is 6,600 to 6,000 years away, and has gone when that's 1,500 away, so the first painter's doesn't show at the mammoths' height.

These proofs are about dates and amounts of paint, and not about the colors on the screen.

**Proved**
- Every mark finishes surfacing before it begins to dissolve, and at a height it's whole or not there at all. No speck of it flickers: between two dates, it shows at least as much as at the fainter of them.
- A thing that's painted over and over never thins or blinks out between its first date and its last, and at any height between those, exactly one of its paintings shows. No more than two ever show at once. Both can be nearly whole in the middle of a handover, but in its first and last quarter one is whole and the other is at most half there.
- Boldness never rises with age, and never jumps. It falls in every 200 years, and by at least a tenth from each height to the next, and is still at least 45% at the oldest.
- At each of the first four heights the very next age lies underneath, with a boldness of at least 30%. What's underneath is never more than half as bold as what's on top, and changes by at most a thousandth in a year. One age only takes another's place there when neither shows.
- The dates that are given to the first painter's line of the peak cover all that the eye can see.

**Only tested**
- Each thing reaches the screen where and when it should be, and the wall is never bare. The first painter's line follows that valley's peak, and the river starts in the glacier's cliff at both heights that have one.
- The shaders draw just as much of a mark as is proved to be there, and a deer stays solid on the screen through a handover.
- The river and the animals are painted over and over with no break, and change only a little each time. Each animal is in a single painting for three quarters of the time, and at every height.
- At each height, the figures hide at most nine tenths as much rock as at the one before. That's read from the screen in two valleys, and worked out in twelve. Before that fading, the same brush covers at least 1% less in each age than in the one before, and 8% less in the oldest than in the newest.
- Each painting but the newest reaches the screen faintly before its time. At the first four heights the one underneath hides at least a fifth of the rock under its thick paint. That its shapes can be made out was judged by eye.
- Every age before the long winter has clouds, which keep clear of the sun. Snow falls all through that winter, and each flake moves down as the years come forward.

### The valleys
Each valley has its own peak, site for the village and arrangement of the herd. Valley 1's were placed by hand. Any other peak has two of nine shapes of flank, which chance stretches and roughens. A pair comes round again after 36 valleys, then with a crag or a cleft, so valleys whose numbers are far apart can have a family likeness. The village takes one of four sites in turn, and six to ten animals gather along a trail.

**Proved:** Two valleys whose numbers are less than 36 apart never have the same pair of flanks, even mirrored.

**Only tested**
- No two of valleys 1 to 36 have one outline or one arrangement of the herd, however they're shifted or mirrored. In valleys 1 to 8 the village has at least three places, and that those eight can be told apart at a glance was judged by eye.
- Lamplight shows the summit, at least two whole goats, and seven tenths of the smoke and of the upper river.
- No part of an animal lies on a hut. One that would be in the village's way isn't painted until the village has gone.
- The searches for a village and a herd end. They move to another site or try smaller animals until those fit.

### Reduced motion
If you've asked for reduced motion, the flame, dust, glitter and iris keep still, and no spot flashes more than three times in a second. A **rush** is when the pupil tightens or hurries back. During one, and for three seconds after a rush, a press, a move of the pointer or a change of valley, each pixel may change by only one level of 255 in 8 milliseconds. So those blur like a long exposure, as do the date's hundreds in a rush, and at other times the screen has the exact picture. Words change at once, so they keep the pace of your own presses. The dates and times are the same, and changing the preference needs no reload.

**Proved:** Every frame goes through the step that can limit its pixels, and any pace of the pupil but the clock's counts as a rush. At the limit's pace, no second has room for three flashes, whatever is drawn and at any frame rate.

**Only tested:** Those things keep still, and the screen really is held to the limit. The tests watch the busiest places in both rushes and at the eye's own pace, and as the lamp is waved or the valley changes. slow/flashes.py watches a whole small window, words and all.

### The words
The words stand beside the opening in a wide window, above and below it in a tall one, and otherwise in the four corners. Any that may lie on the painting or the lit iris have a dark shade. Where there's no room for names, the ages are dots. A dot shows its name when you point at it or tab to it, beside a column of dots or above a row.

The tests' windows are 280, 400, 520, 640, 700, 850, 1000 or 1280 pixels wide, and 240, 320, 400, 520, 640, 760 or 1000 tall, apart from the two that are under 400 both ways.

**Only tested**
- In all of those windows, each age's words and the controls fit and keep apart, whether it's held or the eye is on its way through. So do the list's longest words and the question about forgetting.
- The words and controls cover at most 2% of the widest opening if the window's shorter side is 640 or more, 4% from 480, and 12% below that. The soft edges of their shades aren't counted.
- A finger and a keyboard can each copy a link in those windows and in ones that are 390 wide. At 390 by 760 and at 400 by 240, each reaches all of a list of 100 valleys.
- In a window of each layout, a dot's name shows whole and covers nothing else.
- Each line has a contrast of at least 4.5 with what's behind it, in screenshots of six cramped windows that slow/legibility.py lists. `stet test --scripts` tries two of them.

## A guide to the code
The code is in site/src.

| Job | Files |
|-|-|
| The light and the wait | visit has the rules, with pupil, ages, link and stopwatch. memory knows each valley's wait, and shelf keeps it in the browser. |
| When and how boldly a mark shows | spans, fading and boldness have those rules. |
| What hides the wall | opening has the iris's edge and the lamp's ledge, and the limits that villages and herds keep to. |
| The land | valley lays it out, with outline for its peak and patch to keep figures apart. |
| The herd | herds makes one in two stages. gathering finds the haunts where its animals stand, and posing turns or moves them until each can be made out. Both keep to the rules in pasture. lineage paints one haunt's animals through the ages, with animal and anatomy. |
| The marks | wall holds them, and paintings calls each painter: first_painter, sky, peak, plants, ice, river, village and herds. |
| The drawing | picture turns a date into pigment, and scene lights it, with sight, rock, iris and lamp. carried_lamp has the flame's fading and the fingers that move it, and calm keeps the screen from flashing. |
| The page | app ties it together, with captions, valley_list, copy_link, clocks and wake_lock. |

A module's tests are beside it, under the same name. A rule that spans modules has a file of its own: controls, each_animal, faintness, fingers, first_sight, hidden_time, layout, lost_gpu, on_the_way, reduced_motion, same_picture and scenery. Each of those ends in .tests, as do helpers, descent and windows, which the page's tests share.

A wait of 546 seconds in valley 7 is kept in the browser's local storage as the key `valley/7/546000`, with the value `546000`. That storage has no lock, so no wait is ever overwritten. The deepest counts, and shallower ones are cleared away afterward.

Of Stet's ready-made parts, the list of valleys uses dialog and list_keys. These were left:
- data_table doesn't suit rows that are each one button, with no columns and a fixed order.
- menus doesn't suit a list that also holds a notice, and has to stay open under the question.
- storage's slots let two tabs overwrite each other's, and its records make the browser ask before a tab closes.
- tooltips would say a dot's name twice, since that's already in its button.
- toasts isn't needed, since "Copy link" gives its answer in its own words.
- The starter's look gave way to the page's own dark styles.
