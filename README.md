# Keeping Up With the Sea

This is a toy world that shows how an atoll is made. A volcanic island sinks while its reef builds upward. Surf breaks the reef into rubble and sand, the sand gathers into islets, and the lagoon's ebb keeps passes open. In about three minutes the volcano is gone and an atoll is left. In about ten, it has drifted into cold water and drowned. It's written in Stet, and drawn in the browser by WebGPU.

## Running it

    stet run      # serves it at http://127.0.0.1:8080
    stet prove    # proves the rules
    stet test     # takes twenty to forty minutes, and needs Chromium

Type `stet run`, open that address in a browser that has WebGPU, and click **Fast**. After about twenty seconds, the timeline has a stop marked **100**. Click it, and the caption says:

> Year 100,000\
> **Barrier reef**\
> The rim keeps up with the sea, and a lagoon opens behind it.\
> 14 islets · 3 passes

Click **Latest** to go on. At any age, you can pour lava, dig, heap up sand or send a storm. You can also drag the sea's level on its chart, turn the swell and set its force, or slice along any line to see the buried beds.

The keyboard can do all of this. The keys 1 to 6 choose Lava, Dig, Storm, Slice, Look and Sand. On the map, the arrows aim and Space presses. On the sea's chart they choose an age and move its sea, and on the timeline they choose a stop.

## The rules

### Coral and mineral

- The ground is a grid of cells, each 60 m across, and its heights are whole millimeters.
- Coral grows only under water, within the 60 m that light reaches, and never builds above the surface. Murky water stops it, and half a meter of loose sand smothers it. It can live on rubble, and on sand that has set into rock, which the figures still count as sand.
- Each century, coral goes by the ground as that century began and by the chart's sea. So it outlives a drag of the sea until a century passes.
- Only coral adds reef or takes mineral from the sea. What it has taken always equals the reef, rubble and sand, plus what has "Slid into the deep". Mineral gets there by sliding over the map's edge or by being dug out.

### The tools

- Lava, Dig and Sand kill the coral on any ground that they raise or lower. Coral can live on where a storm has torn the reef.
- Sand heaps loose sand within 240 m of the pointer, up to 3 m above the present sea. It leaves alone ground that's already that high, or under more than 60 m of water. It buries plants, and is then like any other sand. From 40 m of water a heap takes under two seconds, even while the waves are taking it away.
- That sand comes out of the deep, which falls by just what "Sand" gains. A full heap from 40 m takes about 8 million m³, and the first island's deep has 11 by year 9,000. When the deep is empty, as it is in year 0, Sand heaps nothing, and its hint says why while it's held.
- A click with Slice moves the slice's line there.
- A pinch only moves the map. If a second finger lands within 150 ms of the first, while that's still down, no tool does anything, even if one of them misses the map. So a lone finger's work is held back until the first frame after 150 ms, or until it lifts, and is then all done. The mouse and the keyboard don't wait.
- A second finger that lands on the map later puts the tool down, and what's been done stays.

### The sea

- You can drag the sea now or in ages to come, but never in the past. A reef keeps up with a slow rise. A sudden one can sink it, though it may catch up while light still reaches it.
- The sea stays where its chart or its "Sea level" slider is held, by mouse or finger, and eases back once that's let go. Holding either one still while the ages run bends the sea too. The slider's keys only set the level, and looking back lets go of the slider.

### The caption

- The counts are taken every 0.4 seconds, and at once when the sea is dragged.
- Land is the volcano only if some of its basalt stands above the sea, with nothing on it but loose sand or rubble. Any other land is an islet once it covers five cells.
- A pass joins a lagoon to the open sea. It's a channel that the ebb has scoured, that's under water from end to end, and that's over 6 m deep in part. So a gap that's dug while paused counts once the ebb has run through it.
- That lagoon has to be at least a hundred cells of water that get under a fifth of the swell. So one that's dry, cut off or too little sheltered has no passes. A "Sunken reef", a "Sunken bank" and a "Drowned seamount" never have any.
- Each mouth is a pass, even where its current joins others in the lagoon. A mouth is a stretch of current that touches the open sea and gets at least 30% of the swell. A channel that's too narrow to have one counts once.

### The timeline

- There's a stop for year 0, year 10,000 and every 50,000th year that the island has reached. It holds the island as it arrived in that year, before you did anything there, with the sea's whole curve, the forecast and the swell.
- Looking back changes nothing. No century passes, no lava cools, and Pause is lit. Play, Fast, Lava, Dig, Sand, Storm, the sea, the forecasts and the swell are unavailable. Look replaces any tool but Slice, and stays in hand afterward. The zoom and the slice's line stay where they are. Latest returns to the island as it was left, with its sea, swell and pace.
- Go on from here asks first, and Keep or Escape goes on looking back. Forget makes that stop the latest moment, paused, and drops all that came after the island arrived there. The stop itself is kept. An ended island's ages can run again in this way.

### Ending and starting again

- The ages end at year 1,200,000, and no storm outlasts them. "The ages have ended." then replaces the caption's story, as it does at that year's stop and no other. The chart stops at the present, and Pause is lit. Play, Fast, Storm and the forecasts are unavailable, and Look replaces Storm if that was in hand. The other tools, the swell and the present sea still work, and a new volcano makes everything available again.
- New volcano asks first if the island has reached year 10,000 or been worked on. No century passes while it asks, and Keep or Escape leaves everything as it was.
- Using Lava, Dig, Sand or Storm is work, even if Sand had nothing to heap. So is bending the sea by hand, even if a forecast is then chosen. Choosing a forecast, pinching and looking back aren't, and nor is work that's been forgotten.
- New volcano goes by the latest moment, whichever is shown. The new island has only its year 0, and carries over the forecast, the swell and the pace that was last chosen.
- Nothing is saved, so a reload starts afresh.

## Limits

- The rates were tuned to make a good story. Terns, mantas and drifting specks are scenery, and change nothing.
- Two gaps count as one pass if their currents also join in the rough water on the seaward side.
- A bed that's worn or dug down keeps its dates, so the slice's ages within it can be out by up to 12,000 years.
- Lava that's poured in year 50,000 is nearly black in the slice, unlike the key's basalt.
- A "Sunken bank" says that its coral may recover, even when the sea has grown too cold for that.
- Until the ages end, the chart draws 168,000 years ahead, even if fewer are left.
- Clicking the forecast that's already lit starts it again.
- The page hasn't been run on a real GPU.

With its stops, the first island's whole life may take at most three times the memory that it would without them. Each stop adds about 4 MB, since they share their buried beds. Measured by hand in Chromium, on a software GPU, that life took 261 MB with 26 stops and 137 MB without, and about 545 s either way. A stop took 0.3 s to show as a rule, and 0.9 s at worst. A reef that grows little has less to share, so under ice ages and the weakest swell it took 129 MB against 36 MB.

## What's proved

- **The mineral adds up,** to what the ground really holds, loose or buried, and no amount is negative. The page rounds each figure by less than one, and they still add up. Only coral takes mineral or adds reef. Only sliding off the edge and digging send it to the deep, and only Sand brings it back, as just that much loose sand. Where the edge lies is only tested.
- **Coral grows only under water, in light and clear of sand,** by that century's ground and sea, and never above the surface. That the limits are just 60 m and half a meter is only tested.
- **Rubble and sand arrive in just the amount that left.** Moving them, breaking rock, or pouring or digging in a cell changes only the cells concerned.
- **The buried history is kept.** Beds lie in order of age, none is dated in the future, and none can be changed while another lies on it.
- **Sand keeps within its reach, height and depth.** It adds nothing but loose sand, and lowers nothing. That it does raise the ground, and how quickly, is only tested.
- **Lava, Dig and Sand kill the coral on ground that they raise or lower, and no storm outlasts the last century.**
- **The island's sea is the one on its chart,** whether it's running, paused or at a stop. No drag or forecast changes a century that's over, and every stop agrees with the later ones about the past. Between centuries, the water only shifts if the sea's level or the swell has changed.
- **A drag puts the century that's held at just that level.** Other centuries may come nearer to that level, but never pass it or move away from it.
- **A stop is exactly the island that arrived in its year,** with its sea and swell. One is made in year 10,000 and each 50,000th year, and nothing changes it afterward. That year 0's stop is the new island is only tested.
- **While a stop is shown, no tool works on the latest island,** and its year, sea, forecast and swell stay as they are. That its pace is kept is only tested.
- **Go on from here only forgets after a yes.** It keeps just the stops up to the one that's shown, and takes up that one's year, sea and swell. That the ages then go on from that stop's own island is only tested.
- **New volcano needs a yes** to replace an island that's been worked on or has reached year 10,000. Changing its ground, sending a storm or dragging its sea marks it as worked on. That the page keeps that mark for as long as it should is only tested.
- **An island that's counted as sunken or drowned has no passes, and its volcano only stands while some basalt is above the sea.** It stands in every chapter from "Volcanic island" to "Almost an atoll", and in "Sunken reef". That the caption shows that count is only tested.

The proofs say what may happen, and not that it does, so they'd all hold of a sea in which nothing grew or moved. Those about the chart and the stops rest on a check that's made as the page runs. Before it moves the island on, it checks that no stop is shown, and that the island is in the latest year.

## What's only tested

No other rule is proved. The tests try the rules by example, mostly on the page itself, and they also cover these:

- **Nature's forces.** Waves, ebb, murk, coral, surf, slides, rain, storms and the tools are each tried on simple seabeds. Living coral is only drawn where reef could grow, and the water is drawn at the chart's level.
- **The story.** Four islands are followed from volcano to drowned seamount, under swells from the weakest to the strongest. Two more lives are followed through ice ages. None is called a young volcano again once it has had a reef. Other islands and settings aren't followed to their ends.
- **That the frame rate doesn't change the story,** given the same actions in the same centuries. How much a held tool does goes by the viewer's clock. A stop that's left alone lives on as it would have, bed for bed.
- **The counts.** Islets and passes are compared with the exact answers on drawn mounds and rims. On grown islands, no pass is counted unless the sea can get into a lagoon.
- **What the page says and offers.** Its figures are compared with those of a twin, which is a world that the test runs beside it. The usual tests skip to the ages' last centuries, and `stet test --browser` also lives through them all.
- **The pictures.** Tests read the pixels of the map and the slice on a software GPU, and check that a tool works where it's aimed.
- **The mouse, the wheel, fingers and the keyboard.** Every tool is tried under one finger, and under two.
- **The layout.** The caption, the hint and the buttons fit the map and keep apart, in windows from 360 by 380 pixels up. Only the caption's story may wrap, and the shortest maps show no hint but Sand's. On six upright phones, the rim and the slice's line are clear of the tools, though on a short one the caption covers a corner of the rim.

## The code

In `site/src`, start with `world.stet`, which lets a century pass, and `history.stet`, which keeps the stops and the sea. The world runs on the CPU, and the GPU keeps a smoothed copy to draw from.

| Folder | What it has |
|-|-|
| `rules/` | The proved state. The only ways to change the ground are in `seabed.stet`. |
| `nature/` | A module for each force. |
| `census/` | The chapters and the passes that `census.stet` gives the caption. |
| `picture/` | The shaders. |
| `page/` | The controls. `stage.stet` runs each frame, and `press.stet` follows one press on the map. |
| `testing/` | The helpers that tests share. Tests skip to a late year through the port in `page/opening.stet`. |

The page uses Stet's look, icons, panes, gestures, zoom buttons, dialog, shortcuts, tooltips and list keys. It leaves out `Zoomable`, which zooms markup, since the map has to be drawn again to stay sharp. The tools choose a mode and not a panel, so they aren't tabs. Nor are the stops, since none is chosen while the ages run, and each needs its own color and tooltip. `extra/undo` steps one version at a time, and forgets later ones without asking. The caption tells the story, so there are no toasts.
