# Keeping Up With the Sea

A volcanic island sinks while its reef builds upward. Surf breaks the reef into rubble and sand, the sand gathers into islets, and the lagoon's ebb keeps passes open. In about three minutes the volcano is gone and an atoll is left. In about ten, it has drifted into cold water and drowned. It's written in Stet, and drawn in the browser by WebGPU.

    stet run      # serves it at http://127.0.0.1:8080
    stet prove    # proves the rules
    stet test     # takes twenty to forty minutes, and needs Chromium

- **Shape the volcano** by pouring lava or digging, at any age, or send a **storm** against the reef.
- **Heap up sand,** to raise an islet of your own or to fill a pass.
- **Drag the sea's level** on its chart, now or in ages to come. It eases back once you let go. A reef keeps up with a slow rise. A sudden one can sink it, though it may catch up again while light still reaches it.
- **Turn the swell,** and set its force.
- **Slice** along any line, to see the beds of basalt, reef, rubble and sand under it. A click moves the line there.
- **Look back** at any stop on the timeline, and go on from there to try the ages another way.

The keyboard can do all of these. On the map, the arrows aim and Space presses. On the sea's chart they choose an age and move its sea, and on the timeline they choose a stop.

## Rules and limits

- **A pass is water that joins a lagoon to the open sea.** It's counted where the ebb has scoured a channel, part of it over 6 m deep, that's under water from end to end. A lagoon is at least a hundred cells of water that get under a fifth of the swell. So a dry lagoon has no passes, and nor has one that's cut off, or whose rim is too deep to shelter it. A "Sunken reef", a "Sunken bank" and a "Drowned seamount" never have any, running or paused. A gap that's dug while paused counts once the ebb has run through it. The counts are taken every 0.4 seconds, and at once when the sea is dragged.
- **Each mouth on the open sea is a pass,** even where its current joins others in the lagoon. A mouth is a stretch of the current that touches the open sea and gets at least 30% of the swell, and a channel that's too narrow to have one counts once. The limit is that two gaps count as one if there's so little rim between them that their currents also join in that rough water.
- **Land is only the volcano where its basalt stands above the sea,** with nothing on it but loose sand or rubble. Land that has no such place is an islet, whatever lies under the water, once it covers five cells.
- **A pinch only moves the map.** If a second finger lands within 150 ms of the first, while that's still down, no tool does anything and it isn't work on the island. That holds even if one of them misses the map. So a lone finger's work is held back until the first frame after 150 ms, or until it lifts, and is then all done. A second finger that lands on the map later puts the tool down, and what's been done stays. The mouse and the keyboard don't wait.
- **Holding the "Sea level" slider holds the present sea,** by mouse or finger, as holding the chart does. Holding it still while the ages run bends the sea too. Its keys only set the level, and looking back lets go of it.
- **The ages end at year 1,200,000,** and "The ages have ended." then takes the place of the caption's story. Play, Fast, Storm and the forecasts are unavailable, Pause is lit, and Look replaces Storm if that was in hand. The chart stops at the present. Lava, Dig, Sand, Slice, Look, the swell and the present sea still work. New volcano makes everything available again, at the pace that was chosen before the end.
- **The timeline has a stop for year 0, year 10,000 and every 50,000th year** that the island has reached. A stop holds the island as it arrived in that year, before anything that the viewer did in it, with the sea's whole curve, the forecast and the swell. So the stop for year 1,200,000 has the ending's notice, and no other does.
- **Looking back changes nothing.** No century passes, no lava cools, and Pause is lit. Play, Fast, Lava, Dig, Sand, Storm, the sea, the forecasts and the swell are unavailable. Look replaces any tool but Slice, and stays in hand afterward. The zoom and the slice's line stay where they are. Latest returns to the island as it was left, with its sea, swell and pace.
- **Go on from here asks first.** Keep or Escape goes on looking back. Forget makes that stop the latest moment, paused, and drops the later stops and all that was done since the island arrived there. The stop itself stays as it was. An ended island's ages can run again in this way.
- **New volcano asks first,** and no century passes while it does. Keep or Escape leaves everything as it was. It only doesn't ask before year 10,000, if the viewer hasn't used Lava, Dig, Sand or Storm on this island or bent its sea by hand. Choosing a forecast isn't bending it, and doesn't undo having bent it. Looking back isn't work, and nor is work that's been forgotten. It goes by the latest moment, whichever is shown, both for that and for the forecast, swell and pace that carry over. A new island has only its year 0.
- **A reload starts afresh.** No island is saved, and nor are its stops.
- **Light reaches 60 m, and half a meter of loose sand smothers a cell.** Only loose sand does, so coral can live on rubble, and on sand that has set into rock. That still counts as sand in the figures.
- **What's dug out is tipped into the deep,** and is counted under "Slid into the deep".
- **Sand heaps loose sand within 240 m of the pointer, up to 3 m above the present sea.** From 40 m of water that takes under two seconds, though while the ages run the waves are already taking it away. It leaves alone ground that's already that high, or under more than 60 m of water. It kills the coral and plants that it covers, and from then on it's like any other sand. Its key is 6. An island on which it isn't used lives as if there were no such tool.
- **That sand comes out of the deep.** "Slid into the deep" falls by just what "Sand" gains, and the mineral from the sea stays the same. When the deep is empty, as it is in year 0, Sand heaps nothing, and its hint says why while it's held. Using it counts as work even then. A full heap from 40 m takes about 8 million m³, and the first island's deep has 11 by year 9,000, and 109 by year 120,000.
- **A bed that's worn or dug down keeps its dates,** so the slice's ages within it can be out by up to 12,000 years.

## What the timeline costs

A stop is a whole copy of the world. Copies share their buried beds, so each adds about 4 MB, and nothing has to be rebuilt to show it. These were measured by hand, on the built page in Chromium, for the first island's whole life on Fast. The GPU was a software one, which ran its loops but didn't draw.

| | Without the timeline | With 26 stops |
|-|-|-|
| Memory at year 1,200,000, once garbage is collected | 137 MB | 261 MB, or 1.9 times as much, and no more while looking back |
| Time to get there, side by side on one machine | 546 s | 544 s |
| From choosing a stop until the GPU has it | | 0.3 s as a rule, and 0.9 s at worst |

The limit of three times is taken against that whole life. A reef that grows little has less to share: under ice ages and the weakest swell, the same island takes 129 MB where it took 36 MB.

## What's proved

The ground is a grid of cells, each 60 m across, and its heights are kept in whole millimeters. These rules are proved:

- **Mineral taken from the sea equals reef, rubble and sand, plus what has gone into the deep.** The first three are what the ground really holds, loose or buried, and none is ever negative. The page rounds each figure by less than one, and they still add up.
- **Mineral only reaches the deep by sliding over the map's edge, or by being dug out.** Only the Sand tool brings it back, as just that much loose sand. Where the edge lies is only tested.
- **Coral grows only under water, within reach of light, and where sand doesn't smother it.** It never builds above the surface. Each century, it goes by the ground as that century began and by the chart's sea, even if that has just been dragged.
- **Nothing but coral adds reef, or takes mineral from the sea.**
- **The island's sea is the one on its chart,** whether it's running, paused or at a stop.
- **The chart's past is the sea that the coral grew in.** No drag or forecast changes a century that's over. Every stop agrees with the later ones about the past, even after going on another way.
- **Dragging the sea puts the century that's held at just that level.** Other centuries may come nearer to that level, but never pass it or move away from it.
- **Rubble and sand arrive in just the amount that left.** Moving them, breaking rock, or pouring or digging in a cell changes only the cells concerned.
- **The buried history is kept.** Beds lie in order of age, none is dated in the future, and none can be changed while another lies on it.
- **Sand only raises ground within 240 m of where it's used, and never to more than 3 m above the sea.** It adds nothing but loose sand, lowers nothing, and leaves alone ground under more than 60 m of water. That it does raise the rest of the ground in its ring, and how quickly, is only tested.
- **Lava, Dig and Sand kill the coral on any ground that they raise or lower.** Storm doesn't, so coral can live on where a storm has torn the reef.
- **No storm outlasts the last century.**
- **A stop is exactly the island that arrived in its year,** down to every buried bed, with the sea and swell that had been chosen. One is made in year 10,000 and each 50,000th year, and nothing changes it afterward. That year 0's stop is the new island, and that the ages go on from a stop's own island after Forget, is only tested.
- **Looking back changes nothing.** While a stop is shown, no tool works on the latest island, and its year, sea, forecast and swell stay as they are. That its pace is kept is only tested.
- **Go on from here only forgets after a yes.** It keeps just the stops up to the one that's shown, and takes up that one's year, sea and swell.
- **New volcano never replaces an island that's been worked on, or has reached year 10,000, without a yes.** Changing its ground, sending a storm or dragging its sea marks it as worked on. That the page keeps that mark for as long as it should is only tested.
- **Between centuries, the water doesn't shift by itself.** Bringing it up to date changes nothing unless the sea's level or the swell has changed.
- **An island that's called sunken or drowned has no passes.**
- **The volcano is only said to stand while some basalt is above the sea.** That's every chapter from "Volcanic island" to "Almost an atoll", and "Sunken reef". Both of these rules are proved of the island when it's counted. That the caption shows that count is only tested, and it's only taken again every 0.4 seconds.

The proofs say what may happen, and not that it does: they'd all hold of a sea in which nothing grew or moved. Beyond those last two rules, they don't cover the captions or the counts of islets and passes. Nor do they cover the pictures, or that a tool works where its ring is drawn.

The rules about the chart and the stops rest on a check that's made as the page runs. Before it moves the island on, it checks that no stop is shown, and that the island is in the latest year.

## What's only tested

- That light ends at just 60 m, and that just half a meter of sand smothers coral.
- How much is asked of the seabed, and where: waves, ebb, murk, the pace of coral, surf, slides, rain, storms and the viewer's tools. That murky water stops coral is one of these.
- That living coral, as it's drawn, is only found where reef could grow in the century that has just ended, and that the water is drawn at the present one's level. So coral outlives a drag of the sea until a century passes.
- That the frame rate doesn't change the story, given the same actions in the same centuries. How much lava is poured, ground is dug or sand is heaped does go by the viewer's clock.
- The story. Four islands are followed from volcano to atoll to drowned seamount, under swells from the weakest to the strongest. Ice ages strand the first island's reef and then outrun it, and it recovers. With the weakest swell as well, a fifth island sinks while the sea is still warm. None is captioned as a young volcano again once it has had a reef. Other islands and settings aren't followed to their ends.
- What Sand makes: an islet that's counted and drawn in both pictures, a pass that's closed, and a bank once the waves have had it. That an island lives as before without it is checked against the first island's figures.
- The count of passes. It's compared with the exact answer on drawn rims, with up to sixteen gaps whose currents may meet. On two grown islands, paused with the sea dragged to every fifth meter, it has to be 0 unless water can get into a lagoon.
- Which land is the volcano and which is an islet, on mounds that are built from any layers of lava and sand.
- What the page says. Its year, chapter, counts, sea level and mineral are compared with those of a twin, a world that the test runs beside it with the same sea and swell.
- What the page offers once the ages have ended. The usual tests skip to the last few centuries, and `stet test --browser` also lives through them all, and goes on from one of their stops.
- That a stop, left alone, lives on as it would have. It's compared, bed for bed, with a world that was never meddled with.
- What the page shows and offers while looking back, after Latest and after Forget, and that all 26 stops can be chosen by finger and by keyboard.
- That New volcano doesn't ask when there's nothing to lose, holds the ages while it asks, and carries over the latest moment's settings.
- What's shown. Tests open the page on a software GPU, and look in both pictures for land, water, coral, sand, surf, lava, steam, clouds, storms, currents, animals and the slice's age lines. On a grown reef the twin says where to look, so retuning doesn't mean finding pixels again. The tests of the young volcano do name places on the first island's coast.
- That the sea stays where its chart or its slider is held, and eases back once that's let go.
- Dragging, pinching, the wheel and the keyboard. Every tool is tried under one finger, and under two that land up to 150 ms apart.
- That the caption, the hint and the map's buttons fit the map and keep apart, in windows from 360 by 380 pixels up. Every chapter's caption is tried, with the line about colder seas, without it and with the ending's notice, at four widths and at each height where the layout changes. Only a caption's story may take more than one line. The shortest maps show no hint but Sand's.
- That the first island's rim at year 120,000 and the ends of the slice's line are clear of the tools on six upright phones. At 390 by 844 they're clear of the caption too, but on a short phone that covers a corner of the rim.

The page hasn't been run on a real GPU.

It's a toy, and its rates were tuned to make a good story. Terns, mantas and drifting specks are scenery, and change nothing.

## The code

In `site/src`, start with `world.stet`, which lets a century pass, and `history.stet`, which keeps the stops and the sea. `rules/` has the proved state, with the only ways to change the ground in `rules/seabed.stet`. `nature/` has a module for each force, `picture/` has the shaders, and `page/` has the controls. The world runs on the CPU, and the GPU keeps a smoothed copy to draw from. Tests skip to a late year or a rare caption through the port in `page/opening.stet`.

The page uses Stet's look, icons, panes, gestures, zoom buttons, dialog, shortcuts, tooltips and list keys. It leaves out `Zoomable`, which zooms markup, since the map has to be drawn again to stay sharp. The tools choose a mode and not a panel, so they aren't tabs. Nor are the stops, since none is chosen while the ages run, and each needs its own color and tooltip. `extra/undo` steps one version at a time, and forgets later ones without asking. The caption tells the story, so there are no toasts.
