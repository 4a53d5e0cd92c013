// The page: it steps the world, and draws it on each frame.
import browser
import gpu
import graphics
import ./miners/crew { Crew }
import ./miners/foreman { Foreman }
import ./miners/road { Road }
import ./order { Order }
import ./page/controls { Controls }
import ./page/ending { Ending }
import ./page/lag { Lag }
import ./page/ledger { Ledger }
import ./page/legend { Legend }
import ./page/presence { Presence }
import ./page/sentence { Sentence }
import ./page/stage { Stage, TrialButtons, ZoomButtons }
import ./picture/cave_in { CaveIn }
import ./picture/picture { Fade }
import ./picture/scene { Scene }
import ./places
import ./rules/mine { Mine }
import ./rules/survey { Survey }
import ./trial { Press, Trial }
import ./world { Figures, World, head_start }

part what_if

// These are the only ways in that world_twins.stet covers, so any other has to be added there too.
claim never uses Mine.advance except [World.run]
claim never uses Crew.choose_cuts except [World.run]
claim never uses Crew.begin_halls except [World.run]
claim never uses Foreman.obey except [World.obey]
claim never uses Crew.set_stake except [World.obey]
claim never uses Crew.plan_chamber except [Foreman.obey]

// Every road begins with a stake, so the claims about stakes cover them all.
claim never uses Road.toward except [Crew.set_stake]

// The miners get only the visitor's own orders and lantern.
claim before World.obey(_, order) {
  any stage.take_orders returned orders {
    any given in orders { identical(given, order) }
  }
}

claim before World.run(world, _) {
  not world.lantern.is_lit
    or any stage.held_lantern returned held { identical(held, world.lantern) }
}

// The view follows just the mine's own spread, which owes nothing to hidden rock.
claim before stage.follow(spread, _) {
  any World.run(world, _) returned _ { identical(spread, world.spread) }
}

// Only one function makes ready for the next visitor, and its claims say when.
claim never uses controls.make_ready except [make_ready_if_left]
claim never uses stage.make_ready except [make_ready_if_left]

// A hidden tab gets no frames, so the time that one frame can make up is limited.
const longest_frame = 0.5

const invitation =
  "Sweep the dark to find rose salt. Click or drag there, and the miners will come."

const farewell = "The mine is worked out. Can you find a pocket of salt that the miners missed?"

var was_touched = false
var visitor = Presence()
var caption: Text = invitation
var trial_words = Trial().words()
var has_gpu: Bool? = none
var figures: Figures? = none

// A browser may take its GPU away, as after a long sleep, and then have none for a while.
task find_gpu {
  loop {
    @has_gpu = await gpu.start()
    if @has_gpu == true {
      await gpu.lost()
      @has_gpu = none
    }

    await sleep(2s)
  }
}

// Handlers for these on <main> would capture the pointer, and take its drags from the canvas. A
// screen reader may only click, and the label keeps its key presses from the window.
task watch_window {
  loop {
    await Window.wait_for([
      "pointermove", "pointerdown", "pointerup", "wheel", "keydown", "keyup", "click",
    ])
    notice_visitor()
  }
}

fn notice_visitor() {
  @was_touched = true
  @visitor.notice(Clock.monotonic())
}

task play {
  run while stage.canvas is some(canvas)
  restart on controls.bed

  var world = World(u32(controls.bed)), what_if = WhatIf {}
  var ending = Ending(), fade = Fade {}, time = 0.0
  world.run(head_start)
  stage.reset()
  @trial_words = what_if.trial.words()
  var last_frame = await Window.next_frame()
  loop {
    now = await Window.next_frame()
    seconds = min((now - last_frame) / 1000.0, longest_frame)
    last_frame = now
    time += seconds
    make_ready_if_left(edit ending, Clock.monotonic())

    // The world keeps nothing on the GPU, so it can simply wait for a lost one to come back.
    if @has_gpu != true { continue }

    orders = stage.take_orders()
    what_if.obey(world.mine.survey, orders)
    work(edit world, orders, seconds)
    what_if.keep_up(world, time, seconds)

    describe(world, what_if.trial)
    wind_down(edit ending, world, seconds)
    stage.follow(world.spread, seconds * max(controls.pace.speed, 1.0))
    fade.move_toward(controls.look, F32(seconds))
    graphics.resize_to_display(canvas)
    picture.draw(canvas, world, what_if.cave_in, scene_on(canvas, time, seconds), fade)
  }
}

fn make_ready_if_left(edit ending: Ending, now: MonotonicTime) {
  spec has_left = (old @visitor).last_sign is some(sign) and now - sign >= 2m

  claim (controls.make_ready called) == has_left
  claim (stage.make_ready called) == has_left

  // It isn't given the world, and these are the ways to lose a mine or its orders without one.
  claim never uses controls.open_next_bed
  claim never uses stage.take_orders
  claim never uses stage.reset

  if not @visitor.has_just_left(now) { return }
  controls.make_ready()
  stage.make_ready()
  ending.make_ready()
}

fn work(edit world: World, orders: [Order], seconds: F64) {
  world.lantern = stage.held_lantern()
  for order in orders { world.obey(order) }
  world.run(seconds * controls.pace.speed)
}

fn describe(world: World, trial: Trial) {
  @figures = world.figures()
  @trial_words = trial.words()
  @caption = match world.finding() {
    none | some(:hidden) if world.is_worked_out() => farewell
    some(finding) => trial.caption(finding, places.cell_under(world.lantern.at))
    none => invitation
  }
}

fn wind_down(edit ending: Ending, world: World, seconds: F64) {
  is_attended = replace(edit @was_touched, false) or controls.pace == :paused
  match ending.step(seconds, world.is_worked_out(), is_attended) else return {
    :show_plan => controls.show(:plan)
    :next_bed => controls.open_next_bed()
  }
}

fn scene_on(canvas: HTMLCanvasElement, time: F64, seconds: F64) -> Scene {
  camera = stage.sight.camera()
  pixel = camera.size.y / F32(canvas.height)
  css_pixel = camera.size.y / F32(stage.sight.height)
  Scene {
    camera,
    pixel,
    css_pixel,
    time: F32(time),
    seconds: F32(seconds),
    lantern: stage.held_lantern(),
  }
}

view Page() {
  <main
    class="dark"
    on.keydown={
      stage.press_key(event)
      controls.press_key(event)
    }
  >
    <Stage/>
    <Legend look={controls.look}/>
    <ZoomButtons/>
    <header>
      <h1>"Halls in the Salt"</h1>
      <p class="bed">"Bed no. {controls.bed}"</p>
      <p class="hint"><Sentence text={@caption}/></p>
    </header>
    <section class="trial" aria-label="Trial">
      <p><span><Sentence text={@trial_words}/></span></p>
      <TrialButtons/>
    </section>
    if @has_gpu == false { <p class="notice">"This page needs WebGPU."</p> }
    if @figures is some(figures) {
      <footer>
        <Ledger figures={figures}/>
        <Controls on.key_in_label={notice_visitor()}/>
      </footer>
    }
  </main>
}
