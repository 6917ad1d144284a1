// The picture of the fountain.
import browser
import ../art/courtyard { draw_courtyard }
import ../art/layout
import ../art/pen { animate, paint_on_change }
import ../art/pool { Pool }
import ../session

fn animate_pool(canvas: HTMLCanvasElement) {
  var pool = Pool(session.game)
  await animate(canvas, layout.width, (pen, frame) => pool.paint(pen, session.game, frame))
}

pub view Scene(children: view()) {
  <div class="scene">
    <canvas
      id="courtyard"
      role="img"
      aria-label="The fountain cut open, with {session.game.fountain.mud.layers.size} layers of mud"
      on.mount={
        await paint_on_change(
          element,
          layout.width,
          () => session.revision,
          pen => draw_courtyard(pen, session.game),
        )
      }
    ></canvas>
    <canvas
      id="pool"
      role="img"
      aria-label="{session.game.fountain.water.fleas.size.with_noun("flea", "fleas")} in the fountain"
      on.mount={await animate_pool(element)}
    ></canvas>
    children()
  </div>
}
