// Draws one frame of a world.
import browser
import graphics { Frame }
import shading { black }
import ../places
import ../world { World }
import ./carts
import ./gauges
import ./halls
import ./lamps
import ./scene { Scene }
import ./stakes

pub fn draw(canvas: HTMLCanvasElement, world: World, scene: Scene) {
  var frame = Frame.new(canvas)
  (textures, geology) = (world.chart.render(edit frame, scene.seconds), world.geology)
  frame.render_to_screen(black, (edit pass) => {
    pass.camera = scene.camera
    pass.fill(pixel => halls.color_at(pixel.position_2d(), scene, textures, geology))
    gauges.draw_refusals(edit pass, world.refusals, scene)
    carts.draw(edit pass, world.haulage.carts, places.center_of(world.mine.shaft), scene)
    stakes.draw(edit pass, world.crew.faces, scene)
    lamps.draw(edit pass, world.crew.faces, scene)
    gauges.draw_finding(edit pass, world.finding(), scene)
  })
}
