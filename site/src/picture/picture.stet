// Draws one frame of a world.
import browser
import graphics { Frame, RenderPass }
import shading { black }
import ../geology { Geology }
import ../places
import ../world { World }
import ./carts
import ./cave_in { CaveIn }
import ./chart { Textures }
import ./gauges
import ./halls
import ./lamps
import ./plan
import ./scene { Scene }
import ./stakes
import ./strain

pub table Look | label: Str {
  halls        | "Halls"
  roof         | "Roof"
  plan         | "Plan"
}

// One look fades into the next as `progress` goes from 0 to 1.
pub data Fade { from: Look = :halls, to: Look = :halls, progress: F32 = 1 }

pub fn Fade.move_toward(edit self, look: Look, seconds: F32) {
  if look != @to { self = Fade { from: @to, to: look, progress: 0 } }
  @progress = min(@progress + seconds * 2, 1)
}

pub fn draw(canvas: HTMLCanvasElement, world: World, cave_in: CaveIn, scene: Scene, fade: Fade) {
  var frame = Frame.new(canvas)
  marks = cave_in.render(edit frame, scene.time)
  ground = Ground {
    textures: world.chart.render(edit frame, marks, scene.seconds),
    geology: world.hidden_geology(),
    scene,
  }

  frame.render_to_screen(black, (edit pass) => {
    pass.camera = scene.camera
    if fade.progress < 1 { ground.draw(edit pass, fade.from, alpha: 1) }
    ground.draw(edit pass, fade.to, alpha: fade.progress)
    cave_in.draw(edit pass, marks, scene)
    gauges.draw_refusals(edit pass, world.refusals, scene)
    carts.draw(edit pass, world.haulage.carts, places.center_of(world.mine.shaft), scene)
    stakes.draw(edit pass, world.crew.faces, scene)
    lamps.draw(edit pass, world.crew.faces, scene)
    gauges.draw_finding(edit pass, world.finding(), scene)
  })
}

type Ground { textures: Textures, geology: Geology, scene: Scene }

fn Ground.draw(self, edit pass: RenderPass, look: Look, alpha: F32) {
  match look {
    :halls => pass.fill_with_alpha(:alpha, pixel => {
      halls.color_at(pixel.position_2d(), @scene, @textures, @geology).with_alpha(alpha)
    })
    :roof => pass.fill_with_alpha(:alpha, pixel => {
      strain.color_at(pixel.position_2d(), @scene, @textures).with_alpha(alpha)
    })
    :plan => pass.fill_with_alpha(:alpha, pixel => {
      plan.color_at(pixel.position_2d(), @scene, @textures, @geology).with_alpha(alpha)
    })
  }
}
