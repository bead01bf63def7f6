# Reviews

## 2027-01-09, of 589af65

This review looked where the one below didn't, and found one more bug. The code hasn't changed since, so that one's bug is still open too. Each case starts from a fresh page, with the first island and the Gentle sea.

### Bug: neighboring passes are counted as one, so digging a pass can lower the count

**Input.** Go on from year 100,000, which has "14 islets · 3 passes". Still paused, drag Dig for one second across the rim between the two northwestern passes. Start 3,540 m west and 1,560 m north of the map's middle, and end 2,820 m west and 1,260 m north of it. Click Play, and pause at year 103,000.

**Right answer.** "4 passes". The map shows four separate gaps in the rim, each with a current running through it. Reef stands between the three in the northwest, and an islet too between two of them. README.md says that a pass is water that joins a lagoon to the open sea, and that a dug gap "counts once the ebb has run through it".

**What it did.** The caption says "15 islets · 2 passes", which is one fewer than before the digging. It says 4 until year 101,000, then 2 until year 106,000, and then 3.

**With no tool at all.** Run to year 800,000, and choose that stop. It says "3 passes", and the map shows six gaps with currents. They're the same six that year 350,000 calls "6 passes".

Whoever fixes this should know that the timeline's ticket gives "3 passes" for year 400,000, where the currents of neighboring gaps have run together as well.

### For the owner to decide

- **A sudden rise that lasts often doesn't drown the reef,** though README.md says that it does. Go on from year 10,000, set the sea to 50 m, and hold it at the chart's top on Fast. It's a "Sunken reef" at year 40,000, but a "Barrier reef" with 14 islets by year 70,000, on much the same outline. On the world alone, over half of the rim also came back from years 100,000 and 200,000, and none from 50,000 or 350,000. The test of this rule lowers the sea first, for a rise of 80 m.
- **The caption promises a recovery that can't come.** Go on from year 1,150,000, and set the sea to -40 m. It says "Lower it, and the coral may recover.", but the sea is too cold by then. On the world alone, no coral lived in 30,000 years at -30, -50 or -70 m.
- **Holding the "Sea level" slider doesn't hold the sea,** as holding the chart does. After four seconds on Fast with its thumb held at 50 m, the reading beside it was 4 m.
- **The chart offers ages that never come.** At year 1,150,000 it draws a sea for 168,000 years ahead, with no sign that the ages end after 50,000.

### What else was tried, and held

- On the page, in Chromium with a software GPU: a whole life to year 1,200,000, with its 26 stops, and the figures of eleven of them. Then the sea, Lava, Dig and Sand on the ended island, and going on from a late stop.
- Also on the page: letting go of the chart outside it or under About, the sea's slider by keyboard while running, five storms at once, and Lava and Slice by finger on a phone with doubled pixels, which was then turned on its side.
- On the world alone: the chapter at every meter of the sea and twelve forces of the swell, in twelve ages. Also whole lives under each forecast, and twenty more islands to year 60,000. Nothing panicked.

The page still hasn't been run on a real GPU, and its memory wasn't measured.

## 2027-01-09, of 593523c

One bug was found. Each case starts from a fresh page, with the first island and the Gentle sea.

### Bug: a reef that's deep under a flood is said to have passes, once time runs

**Input.** Run past year 10,000, and go on from that stop, which has "Fringing reef" and "5 islets · 0 passes". Set the sea to 50 m. Click Play, and pause at year 10,500, about half a second later.

**Right answer.** "0 passes", as the caption says after the drag and before Play. README.md says that a pass joins a lagoon to the open sea, and that a lagoon has none if its "rim is too deep to shelter it". The reef is about 45 m down at its highest. Both pictures show open water right up to the volcano, with no lagoon and no gap in any rim.

**What it did.** The caption says "Sunken reef" and "0 islets · 6 passes", and keeps that while paused. Passes are counted from year 10,300 to 11,400.

**On a barrier reef.** Do the same from year 100,000, as case 3 of the timeline's ticket does, and pause at year 104,000. The rim is at least 37 m down, and the caption says "0 islets · 3 passes". The only currents on the map are round the volcano, far inside the rim. The count is 0 after the drag, and then between 1 and 4 in every century from year 102,400 to 105,500.

### For the owner to decide

README.md names the first two.

- **Sand runs out,** though its ticket says that it works at any age. It heaps nothing in year 0, and the deep doesn't hold one full heap from 40 m until after year 6,000. Paused at year 120,000, the 19th heap in the lagoon used up the last of it.
- **A heap of sand can be captioned as the volcano.** Pause at year 310,200, which is an "Atoll" with 9 islets. Hold Sand for three seconds, 360 m south of the map's middle. The caption becomes "Almost an atoll" and "Only the last peaks of the volcano still stand in the lagoon.", still with 9 islets. No basalt is above water. It comes right once a century passes.
- **A pinch can pour lava.** Lava is in hand at first, and it pours until the second finger lands. With 40 ms between the fingers, New volcano then asked about an island that had only been zoomed.
- **Clicking the forecast that's already lit starts it again.** With Ice ages chosen at year 11,400, a second click at year 50,400 put off the next thaw by about 39,000 years.
- **Lava that's poured in year 50,000 is nearly black in the slice,** and doesn't match the key's basalt. Go on from that stop, and pour it in the western lagoon.

### What else was tried, and held

- On the page, in Chromium with a software GPU: Lava and Slice at and beyond the map's edge, Sand in a dug pit, losing the GPU after shaping, going on from one stop twice, shortcuts with the focus on a slider or a disabled button, opening About with a tool held, and 300 random steps.
- The layout in 256 windows, from 320 by 320 to 844 by 780, before and after Sand was added. Six tools fit wherever five did. Neither fits every window that's under 360 pixels wide.
- On the world alone: 400 heaps at random places on and off the map, among digging, lava and drags of the sea. Each kept to Sand's rules, and the mineral always matched the ground. Five whole lives, on four islands, with every forecast and both ends of the swell's force, ran without a panic.

The page wasn't run to year 1,200,000 or on a real GPU, and its memory wasn't measured.
