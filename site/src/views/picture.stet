// The picture of a dam, with a grid over its ice for the caller's buttons.
import browser
import ../paint/brush
import ../paint/frame { Frame, crest }
import ../paint/marks { Marks }
import ../paint/motion { Motion }
import ../paint/scene
import ../rules/dam { Dam }
import ../rules/grid { Grid }

// `whole` is the grid as it was before anything melted. The water starts afresh with each
// `dam_key`.
pub view Picture(dam_key: Str, whole: Grid, dam: Dam, marks: Marks, label: Str, children: view()) {
  var width = 0.0
  var height = 0.0

  live frame = Frame.fit(whole, @width, @height)

  fn follow_size(element: HTMLElement) {
    ResizeObserver(_ => {
      @width = F64(element.client_width)
      @height = F64(element.client_height)
    }).observe(element)
  }

  task paint_scenery {
    restart on @frame, whole

    await next_draw()
    if pen_of("canvas#back", @frame) is some(pen) { scene.paint_back(pen, @frame, whole) }
    if pen_of("canvas#front", @frame) is some(pen) { scene.paint_front(pen, @frame, whole) }
  }

  task animate {
    restart on dam_key

    var motion = Motion(), last_frame = await Window.next_frame()
    loop {
      now = await Window.next_frame()

      // Someone who has asked for less motion sees each change finish at once.
      is_still = Window.matches_media("(prefers-reduced-motion: reduce)")
      motion.advance(dam, if is_still { 60.0 } else { (now - last_frame) / 1000.0 })
      last_frame = now
      pen = pen_of("canvas#middle", @frame) else continue
      time = if is_still { 0.0 } else { now / 1000.0 }
      scene.paint_middle(pen, @frame, whole, dam, motion, marks, time)
    }
  }

  <div class="stage" on.mount={follow_size(element)}>
    <canvas id="back" aria-hidden="true"></canvas>
    <canvas id="middle" aria-hidden="true"></canvas>
    <canvas id="front" aria-hidden="true"></canvas>
    <div
      class="squares"
      role="group"
      aria-label={label}
      style.left="{-@frame.left * @frame.scale}px"
      style.top="{(crest - @frame.top) * @frame.scale}px"
      style.width="{@frame.width * @frame.scale}px"
      style.height="{(@frame.foot - crest) * @frame.scale}px"
    >
      children()
    </div>
  </div>
}

fn pen_of(selector: Str, frame: Frame) -> brush.Pen? {
  canvas = try document.query_selector(selector)?.as<HTMLCanvasElement>()
  brush.pen_for(canvas, frame)
}
