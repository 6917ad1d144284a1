// The picture of the fountain.
import browser
import ../art/courtyard { draw_courtyard }
import ../art/layout
import ../art/pen { animate, paint_on_change }
import ../art/pool { Pool }
import ../attention
import ../rules/mud { columns }
import ../session

fn animate_pool(canvas: HTMLCanvasElement) {
  var pool = Pool(session.game)
  await animate(canvas, layout.width, (pen, frame) => pool.paint(pen, session.game, frame))
}

pub view Scene() {
  <div class="scene">
    <canvas
      id="courtyard"
      role="img"
      aria-label="The fountain cut open, with {session.game.fountain.mud.layers.size} layers of mud"
      on.mount={
        await paint_on_change(
          element,
          layout.width,
          () => session.revision,
          pen => draw_courtyard(pen, session.game),
        )
      }
    ></canvas>
    <canvas
      id="pool"
      role="img"
      aria-label="{session.game.fountain.water.fleas.size.with_noun("flea", "fleas")} in the fountain"
      on.mount={await animate_pool(element)}
    ></canvas>
    <CoringSpots/>
  </div>
}

// A button lies over each column of the mud.
view CoringSpots() {
  live mud = session.game.fountain.mud
  live surface = layout.layer_edges(session.game).last() else 0.0

  <div
    class="spots"
    class.spent={session.game.cores_left == 0}
    role="group"
    aria-label="The mud"
    style.top="{(@surface - 24.0) / layout.height * 100.0}%"
  >
    for column in 0..columns {
      <button
        class="plain"
        aria-label="Take a core at spot {column + 1}"
        data-tip="Take a core: {@mud.buried_under(column).with_noun("egg", "eggs")} here"
        on.click={if session.take_core(column) { attention.show_cores() }}
      >
        if @mud.holes.last()?.column == column {
          <span class="corer" key={@mud.holes.size}></span>
        }
      </button>
    }
  </div>
}
