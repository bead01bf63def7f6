# Reviews

The bugs that have since been fixed, and the questions that the owner has settled, have been taken out.

## 2027-01-09, of 589af65

This review looked where the one below didn't. Each case starts from a fresh page, with the first island and the Gentle sea.

### For the owner to decide

- **The caption promises a recovery that can't come.** Go on from year 1,150,000, and set the sea to -40 m. It says "Lower it, and the coral may recover.", but the sea is too cold by then. On the world alone, no coral lived in 30,000 years at -30, -50 or -70 m.
- **The chart offers ages that never come.** At year 1,150,000 it draws a sea for 168,000 years ahead, with no sign that the ages end after 50,000.

### What else was tried, and held

- On the page, in Chromium with a software GPU: a whole life to year 1,200,000, with its 26 stops, and the figures of eleven of them. Then the sea, Lava, Dig and Sand on the ended island, and going on from a late stop.
- Also on the page: letting go of the chart outside it or under About, the sea's slider by keyboard while running, five storms at once, and Lava and Slice by finger on a phone with doubled pixels, which was then turned on its side.
- On the world alone: the chapter at every meter of the sea and twelve forces of the swell, in twelve ages. Also whole lives under each forecast, and twenty more islands to year 60,000. Nothing panicked.

The page still hasn't been run on a real GPU, and its memory wasn't measured.

## 2027-01-09, of 593523c

Each case starts from a fresh page, with the first island and the Gentle sea.

### For the owner to decide

- **Clicking the forecast that's already lit starts it again.** With Ice ages chosen at year 11,400, a second click at year 50,400 put off the next thaw by about 39,000 years.
- **Lava that's poured in year 50,000 is nearly black in the slice,** and doesn't match the key's basalt. Go on from that stop, and pour it in the western lagoon.

### What else was tried, and held

- On the page, in Chromium with a software GPU: Lava and Slice at and beyond the map's edge, Sand in a dug pit, losing the GPU after shaping, going on from one stop twice, shortcuts with the focus on a slider or a disabled button, opening About with a tool held, and 300 random steps.
- The layout in 256 windows, from 320 by 320 to 844 by 780, before and after Sand was added. Six tools fit wherever five did. Neither fits every window that's under 360 pixels wide.
- On the world alone: 400 heaps at random places on and off the map, among digging, lava and drags of the sea. Each kept to Sand's rules, and the mineral always matched the ground. Five whole lives, on four islands, with every forecast and both ends of the swell's force, ran without a panic.

The page wasn't run to year 1,200,000 or on a real GPU, and its memory wasn't measured.
