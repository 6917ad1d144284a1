// The row of jars, and the one that's under the lens.
import browser
import widgets/tabs
import ../art/glassware { draw_empty_jar, draw_jar, draw_lens, jar_width, lens_width }
import ../art/pen { animate }
import ../art/school { School }
import ../attention
import ../rules/game { Slot }
import ../rules/genes { Threat }
import ../session { bare_name_of }
import ./line { Line }
import ./parts { ThreatIcon }

const slots: List<Slot> = [0, 1, 2, 3, 4]

pub view Bench() {
  <section class="panel bench" aria-label="Jars">
    <tabs.Tabs
      id="jars"
      class="shelf"
      aria-label="Jars"
      items={slots}
      selected={attention.chosen}
      on.select={attention.choose(value)}
    >
      view label(slot) { <JarOnShelf slot={slot}/> }
    </tabs.Tabs>
    <tabs.Panel id="jars" class="study">
      <canvas
        class="lens"
        role="img"
        aria-label="The view through the lens"
        on.mount={await animate_lens(element)}
      ></canvas>
      if session.game.jars[attention.chosen] is some(jar) {
        <Line slot={attention.chosen} jar={jar} key={jar.name}/>
      } else {
        <div class="vacant">
          <h3>"An empty jar"</h3>
          <p class="muted">
            "A resting egg can sleep in the mud for centuries. Hatch one from your cores, and she'll fill a jar with copies of herself."
          </p>
        </div>
      }
    </tabs.Panel>
  </section>
}

view JarOnShelf(slot: Slot) {
  live jar = session.game.jars[slot]

  <canvas
    class="jar"
    aria-hidden="true"
    key={@jar?.name else ""}
    on.mount={await animate_jar(element, slot)}
  ></canvas>
  <span class="jar-label">
    if @jar is some(jar) {
      <span class="name">{bare_name_of(jar.name)}</span> " " <small>"{jar.count()}"</small>
    } else {
      "Empty"
    }
  </span>
  <span class="jar-scores">
    for threat in Threat.all {
      if @jar?.known(threat) is some(level) {
        <span class={threat.name}>
          <ThreatIcon threat={threat}/><span class="sr-only">"{threat.name} "</span>"{level}"
        </span>
      }
    }
  </span>
}

fn animate_jar(canvas: HTMLCanvasElement, slot: Slot) {
  var school = School(17.0)
  await animate(canvas, jar_width, (pen, frame) => {
    jar = session.game.jars[slot] else return draw_empty_jar(pen)
    draw_jar(pen, jar, edit school, session.game.home_year(), frame)
  })
}

fn animate_lens(canvas: HTMLCanvasElement) {
  await animate(canvas, lens_width, (pen, frame) => {
    draw_lens(pen, session.game.jars[attention.chosen], session.game.home_year(), frame.time)
  })
}
