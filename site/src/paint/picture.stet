// Draws one frame, as a few passes that build on each other.
import browser
import gpu
import graphics { Frame, RenderPass, Texture }
import shading { Camera2d, Rgb, Vec2, black, exp, smoothstep, transparent, vec2 }
import ../game { Game }
import ./aurora { Aurora }
import ./camera { uv_of }
import ./finale { SkyLantern }
import ./globes { Globe }
import ./plants
import ./quads { Stage }
import ./sky
import ./sparks { Spark }
import ./strokes { Stroke }
import ./trails { Dash }
import ./water
import ./wings { Wings }

// What lasts from one frame to the next.
pub type Painter { plants: gpu.Buffer<Stroke> }

// What the passes of one frame share.
data Shot {
  view: Camera2d,
  sparks: gpu.Buffer<Spark>,
  dashes: gpu.Buffer<Dash>,
  wings: gpu.Buffer<Wings>,
  sky_lanterns: gpu.Buffer<SkyLantern>,
  globes: gpu.Buffer<Globe>,
}

fn Shot.new(game: Game, view: Camera2d) -> Shot {
  world = game.world
  Shot {
    view,
    sparks: gpu.Buffer.of(sparks.gather(world)),
    dashes: gpu.Buffer.of(trails.gather(world)),
    wings: gpu.Buffer.of(wings.gather(world)),
    sky_lanterns: gpu.Buffer.of(finale.gather(world.now, game.won_at)),
    globes: gpu.Buffer.of(globes.gather(world)),
  }
}

pub fn Painter.new() -> Painter { Painter { plants: gpu.Buffer.of(plants.grow()) } }

pub fn Painter.draw(self, canvas: HTMLCanvasElement, game: Game, view: Camera2d) {
  var frame = Frame.new(canvas)
  (shot, time) = (Shot(game, view), game.world.seconds())
  glory = Aurora.at(game.world.now, game.judge.great_flash_at)
  light = layer(edit frame, shot, 6, (edit pass) => draw_light(edit pass, shot))
  mirror = layer(edit frame, shot, 2, (edit pass) => {
    @draw_figures(edit pass, shot, Stage { time, light, is_mirrored: true })
  })

  scene = layer(edit frame, shot, 1, (edit pass) => {
    pass.fill(pixel => backdrop(pixel.position_2d(), time, view, mirror, glory))
    @draw_figures(edit pass, shot, Stage { time, light, is_mirrored: false })
  })

  frame.render_to_screen(black, (edit pass) => pass.fill(pixel => {
    haze = light.sample(pixel.uv).rgb() * 0.035
    develop(scene.sample(pixel.uv).rgb() + haze, pixel.uv)
  }))
}

// A picture of the shot's view, whose pixels are `coarseness` times as wide as the screen's.
fn layer(edit frame: Frame, shot: Shot, coarseness: Int, draw: fn(edit RenderPass)) -> Texture {
  (width, height) = (frame.width.ceil_div(coarseness), frame.height.ceil_div(coarseness))
  frame.render_to_texture(width, height, transparent, (edit pass) => {
    pass.camera = shot.view
    draw(edit pass)
  })
}

// The light that falls on the leaves.
fn draw_light(edit pass: RenderPass, shot: Shot) {
  quads.draw(
    edit pass,
    shot.sparks,
    spark => (spark.pool(), none),
    (spot, spark) => spark.light_at(spot.uv).with_alpha(0),
  )
  quads.draw(
    edit pass,
    shot.globes,
    globe => (globe.pool(), none),
    (spot, globe) => globe.light_at(spot.at).with_alpha(0),
  )
}

fn Painter.draw_figures(self, edit pass: RenderPass, shot: Shot, stage: Stage) {
  quads.draw_figures(edit pass, @plants, stage)
  quads.draw_figures(edit pass, shot.dashes, stage)
  quads.draw_figures(edit pass, shot.wings, stage)
  quads.draw_figures(edit pass, shot.sparks, stage)
  quads.draw_figures(edit pass, shot.sky_lanterns, stage)
  quads.draw_figures(edit pass, shot.globes, stage)
}

fn backdrop(at: Vec2, time: F32, view: Camera2d, mirror: Texture, glory: Aurora) -> Rgb {
  if at.y < sky.shore_at(at.x) { return sky.color_at(at, time) + glory.in_sky(at) }
  bend = water.ripple(at, time)
  var mirrored = transparent
  for k in -1..=1 {
    mirrored += mirror.sample(uv_of(view, at + bend + vec2(F32(k) * 2.5, 0))) / 3
  }

  surface = water.color_at(at, bend, time) + glory.on_water(at, bend)
  surface * (1 - min(mirrored.a, 1) * 0.72) + mirrored.rgb() * 0.36
}

// As on film, the corners are darker, and bright light fades gently to white.
fn develop(light: Rgb, uv: Vec2) -> Rgb {
  vignette = 0.8 + 0.45 * smoothstep(0.8, 0.2, (uv - 0.5).length())
  light.map(amount => 1 - exp(-amount * vignette))
}
