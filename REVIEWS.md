# Reviews

## 2027-01-09, of 593523c

One bug was found. Each case starts from a fresh page, with the first island and the Gentle sea.

### Bug: a reef that's deep under a flood is said to have passes, once time runs

**Input.** Run past year 10,000, and go on from that stop, which has "Fringing reef" and "5 islets · 0 passes". Set the sea to 50 m. Click Play, and pause at year 10,500, about half a second later.

**Right answer.** "0 passes", as the caption says after the drag and before Play. README.md says that a pass joins a lagoon to the open sea, and that a lagoon has none if its "rim is too deep to shelter it". The reef is about 45 m down at its highest. Both pictures show open water right up to the volcano, with no lagoon and no gap in any rim.

**What it did.** The caption says "Sunken reef" and "0 islets · 6 passes", and keeps that while paused. Passes are counted from year 10,300 to 11,400.

**On a barrier reef.** Do the same from year 100,000, as case 3 of the timeline's ticket does, and pause at year 104,000. The rim is at least 37 m down, and the caption says "0 islets · 3 passes". The only currents on the map are round the volcano, far inside the rim. The count is 0 after the drag, and then between 1 and 4 in every century from year 102,400 to 105,500.

### For the owner to decide

README.md names the first two.

- **Sand runs out,** though its ticket says that it works at any age. It heaps nothing in year 0, and the deep doesn't hold one full heap from 40 m until after year 6,000. Paused at year 120,000, the 19th heap in the lagoon used up the last of it.
- **A heap of sand can be captioned as the volcano.** Pause at year 310,200, which is an "Atoll" with 9 islets. Hold Sand for three seconds, 360 m south of the map's middle. The caption becomes "Almost an atoll" and "Only the last peaks of the volcano still stand in the lagoon.", still with 9 islets. No basalt is above water. It comes right once a century passes.
- **A pinch can pour lava.** Lava is in hand at first, and it pours until the second finger lands. With 40 ms between the fingers, New volcano then asked about an island that had only been zoomed.
- **Clicking the forecast that's already lit starts it again.** With Ice ages chosen at year 11,400, a second click at year 50,400 put off the next thaw by about 39,000 years.
- **Lava that's poured in year 50,000 is nearly black in the slice,** and doesn't match the key's basalt. Go on from that stop, and pour it in the western lagoon.

### What else was tried, and held

- On the page, in Chromium with a software GPU: Lava and Slice at and beyond the map's edge, Sand in a dug pit, losing the GPU after shaping, going on from one stop twice, shortcuts with the focus on a slider or a disabled button, opening About with a tool held, and 300 random steps.
- The layout in 256 windows, from 320 by 320 to 844 by 780, before and after Sand was added. Six tools fit wherever five did. Neither fits every window that's under 360 pixels wide.
- On the world alone: 400 heaps at random places on and off the map, among digging, lava and drags of the sea. Each kept to Sand's rules, and the mineral always matched the ground. Five whole lives, on four islands, with every forecast and both ends of the swell's force, ran without a panic.

The page wasn't run to year 1,200,000 or on a real GPU, and its memory wasn't measured.
