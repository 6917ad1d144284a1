// The picture of the fountain.
import browser
import ../art/courtyard { draw_courtyard }
import ../art/layout
import ../art/pen { paint_on_change }
import ../session

pub view Scene(children: view()) {
  <div class="scene">
    <canvas
      id="courtyard"
      role="img"
      aria-label="The fountain cut open, with {session.game.fountain.mud.layers.size} layers of mud"
      on.mount={
        await paint_on_change(
          element,
          layout.width,
          () => session.revision,
          pen => draw_courtyard(pen, session.game),
        )
      }
    ></canvas>
    children()
  </div>
}
