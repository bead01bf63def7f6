# Keeping Up With the Sea

A volcanic island sinks while its reef builds upward. Surf breaks the reef into rubble and sand, the sand gathers into islets, and the lagoon's ebb keeps passes open. In about three minutes the volcano is gone and an atoll is left. In about ten, it has drifted into cold water and drowned. It's written in Stet, and drawn in the browser by WebGPU.

    stet run      # serves it at http://127.0.0.1:8080
    stet prove    # proves the rules
    stet test     # takes a few minutes, and needs Chromium

- **Shape the volcano** by pouring lava or digging, at any age, or send a **storm** against the reef.
- **Drag the sea's level** on its chart, now or in ages to come. It eases back once you let go. A reef keeps up with a slow rise, and drowns under a sudden one that lasts.
- **Turn the swell,** and set its force.
- **Slice** along any line, to see the beds of basalt, reef, rubble and sand under it.

## The rules, and what's proved

The ground is kept in whole millimeters, and can only be changed through `site/src/rules/seabed.stet`. These are proved, for every call that returns:

- **Mineral taken from the sea equals reef, rubble and sand, plus what has gone into the deep.** The first three totals are what the cells really hold, loose or buried. What the viewer digs out counts as gone into the deep.
- **Coral grows only under water, within reach of light, and where sand doesn't smother it.** There it grows by just what's asked, up to the surface and never above it. Nothing else adds reef to a cell, or takes mineral from the sea.
- Bending the sea's curve from a given century on leaves all earlier ones alone.
- The page's rounded figures for the mineral still add up.

The brief gives no numbers. Here light reaches 60 m, and half a meter of loose sand smothers a cell. Sand that has set into rock still counts as sand, but coral can grow on it.

## What's only tested

- Those two limits, at their edges.
- How much is asked of the seabed, and where: waves, ebb, murk, the pace of coral, surf, slides, rain, storms and the viewer's tools. That murky water stops coral is one of these.
- The story. The first island, left alone, passes from volcano to atoll to drowned seamount. Other islands and settings aren't followed to their ends.
- What's shown. Tests open the page on a software GPU, read its words, and look in both pictures for land, water, coral, sand, surf, lava, storms, currents and animals. Clouds, steam and the slice's age lines were only checked by eye. It hasn't been run on a real GPU.

It's a toy, and its rates were tuned to make a good story. Terns, mantas and drifting specks are scenery, and change nothing.

## The code

In `site/src`, start with `world.stet`, which lets a century pass. `rules/` has the proved state, `nature/` has a module for each force, `picture/` has the shaders, and `page/` has the controls. The world runs on the CPU, and the GPU keeps a smoothed copy to draw from.

The page uses Stet's look, icons, panes, gestures, zoom buttons, dialog and shortcuts. It leaves out `Zoomable`, which zooms markup, since the map has to be drawn again to stay sharp. The tools choose a mode and not a panel, so they aren't tabs. Every control has a label or an obvious icon, and the caption tells the story, so there are no tooltips or toasts.
