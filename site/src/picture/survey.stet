// The GPU's copy of the world. It follows the real one with a short lag, which hides the jumps from
// one century to the next, and shaders read it as smooth textures.

import graphics as g
import shading { Rgba, Vec2, abs, exp, ln, rgba, saturate, sign, smoothstep, sqrt, vec2 }
import ../grid
import ../rules/seabed { Seabed }
import ../world { World }
import ./crests { Crests }
import ./gpu_field { GpuField }
import ./layer { Layer, sample_smoothly }

// What there is at one place. `height` is in meters above the sea, a slope is a rise over a run,
// and `lag` is as in Crests. The rest go from 0 to about 1.
pub data Spot {
  height: F32 = 0,
  slope_x: F32 = 0,
  slope_y: F32 = 0,
  sunlight: F32 = 0,
  waves: F32 = 0,
  lag: F32 = 0,
  murk: F32 = 0,
  scour: F32 = 0,
  sand: F32 = 0,
  rubble: F32 = 0,
  basalt: F32 = 0,
  coral: F32 = 0,
  plants: F32 = 0,
  stream: F32 = 0,
  heat: F32 = 0,
}

// `flow` holds the ebb, and each other layer holds up to four of a Spot's numbers.
pub type Survey {
  relief: Layer,
  water: Layer,
  floor: Layer,
  land: Layer,
  flow: Layer,
  crests: Crests,
}

pub fn Survey.new(world: World) -> Survey {
  var survey = Survey {
    relief: Layer(),
    water: Layer(),
    floor: Layer(),
    land: Layer(),
    flow: Layer(),
    crests: Crests(),
  }

  survey.crests.bend(world.swell.heading(), GpuField(world.sea.depths), grid.side)
  survey.follow(world, 1)
  survey
}

// Moves this share of the way to how the world is now.
pub fn Survey.follow(edit self, world: World, share: F32) {
  @follow_relief(world, share)
  @follow_water(world, share)
  @follow_ground(world, share)
}

fn Survey.follow_relief(edit self, world: World, share: F32) {
  depths = GpuField(world.sea.depths)
  @crests.bend(world.swell.heading(), depths, 2)
  @relief.follow(share, (x, y) => {
    slope_x = (depths.at(x -% 1, y) - depths.at(x +% 1, y)) / (2 * grid.cell_meters)
    slope_y = (depths.at(x, y -% 1) - depths.at(x, y +% 1)) / (2 * grid.cell_meters)
    rgba(squeeze(-depths.at(x, y)), slope_x, slope_y, sunlight(depths, x, y))
  })
}

fn Survey.follow_water(edit self, world: World, share: F32) {
  (east, south) = (GpuField(world.sea.ebb.east), GpuField(world.sea.ebb.south))
  @flow.follow(share, (x, y) => rgba(east.at(x, y), south.at(x, y), 0, 0))

  (energy, murk, scour) =
    (GpuField(world.sea.waves.energy), GpuField(world.sea.ebb.murk), GpuField(world.sea.ebb.scour))
  lags = @crests.lags
  @water.follow(
    share,
    (x, y) => rgba(energy.at(x, y), lags.at(x, y), murk.at(x, y), scour.at(x, y)),
  )
}

fn Survey.follow_ground(edit self, world: World, share: F32) {
  (sand, rubble, basalt) = surface_of(world.seabed)
  coral = GpuField(world.coral.cover)
  @floor.follow(
    share,
    (x, y) => rgba(sand.at(x, y), rubble.at(x, y), basalt.at(x, y), coral.at(x, y)),
  )

  (plants, streams) = (GpuField(world.land.plants), GpuField(world.land.streams))
  heat = GpuField(world.land.heat)
  @land.follow(
    share,
    (x, y) => rgba(plants.at(x, y), saturate(sqrt(streams.at(x, y) / 150)), heat.at(x, y), 0),
  )
}

// How much of each cell looks sandy, stony and volcanic.
fn surface_of(bed: Seabed) -> (GpuField, GpuField, GpuField) {
  var sand = grid.empty_field(), rubble = grid.empty_field(), basalt = grid.empty_field()
  for cell, column in bed.columns {
    sand[cell] = saturate(F32(column.sand) / seabed.smothering_sand)
    rubble[cell] = saturate(grid.meters(column.rubble))
    if column.bedrock() == :basalt { basalt[cell] = 1 }
  }

  (GpuField(sand), GpuField(rubble), GpuField(basalt))
}

// The sun is low in the northwest, and high ground that way casts a shadow.
fn sunlight(depths: GpuField, x: Int, y: Int) -> F32 {
  eye = min(depths.at(x, y), 0)
  var steepest: F32 = 0
  for k in 1..12 {
    steepest = max(steepest, (eye - depths.at(x -% k, y -% k)) / F32(k))
  }

  smoothstep(16, 5, steepest)
}

// The part of a Survey that shaders read.
pub type Maps {
  relief: g.Texture,
  water: g.Texture,
  floor: g.Texture,
  land: g.Texture,
  flow: g.Texture,
}

pub fn Survey.maps(self) -> Maps {
  Maps {
    relief: @relief.texture,
    water: @water.texture,
    floor: @floor.texture,
    land: @land.texture,
    flow: @flow.texture,
  }
}

pub fn Maps.spot(self, place: Vec2) -> Spot {
  (relief, water) = (sample_smoothly(@relief, place), sample_smoothly(@water, place))
  (floor, land) = (sample_smoothly(@floor, place), sample_smoothly(@land, place))
  Spot {
    height: unsqueeze(relief.r),
    slope_x: relief.g,
    slope_y: relief.b,
    sunlight: relief.a,
    waves: water.r,
    lag: water.g,
    murk: water.b,
    scour: water.a,
    sand: floor.r,
    rubble: floor.g,
    basalt: floor.b,
    coral: floor.a,
    plants: land.r,
    stream: land.g,
    heat: land.b,
  }
}

pub fn Maps.heat(self, place: Vec2) -> F32 { @land.sample(place / grid.side).b }

pub fn Maps.flow(self, place: Vec2) -> Vec2 { @flow.sample(place / grid.side).rg() }

// The way in which the waves grow weaker.
pub fn Maps.toward_calm(self, place: Vec2) -> Vec2 {
  (east, south) = (vec2(1, 0), vec2(0, 1))
  vec2(@waves(place - east) - @waves(place + east), @waves(place - south) - @waves(place + south))
    .normalize_or_zero()
}

fn Maps.waves(self, place: Vec2) -> F32 { @water.sample(place / grid.side).r }

// Heights are blended as logarithms, or a drop of a hundred meters would swallow the reef beside
// it.
fn squeeze(height: F32) -> F32 { sign(height) * ln(1 + abs(height) / 3) }

fn unsqueeze(level: F32) -> F32 { sign(level) * (exp(abs(level)) - 1) * 3 }
