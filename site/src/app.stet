import browser
import vectors { vec3 }
import ./paint/fur { paint_fur }
import ./paint/pen { begin_picture }
import ./rules/coat { Coat }
import ./rules/gust { Gust }
import ./rules/viewpoint { Viewpoint }

fn paint(canvas: HTMLCanvasElement) {
  pen = canvas.get_context("2d") else return
  var coat = Coat.groomed(vec3(0.8, 0.6, 0.0))
  var gust = Gust { center: vec3(0.0, 0.0, 1.0), heading: vec3(1.0, 0.0, 0.0) }
  gust.blow(edit coat, 5.0)
  begin_picture(pen, 1.6)
  paint_fur(pen, coat, Viewpoint.facing(gust.center))
}

view Page() {
  <canvas
    width="760"
    height="760"
    role="img"
    aria-label="A furry ball"
    on.mount={paint(element)}
  ></canvas>
}
