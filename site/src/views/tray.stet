// The eggs that cores have brought up, laid out by layer in the order that they lay in the mud.
import icons { Icon }
import ../art/strata { layer_color }
import ../attention
import ../rules/history { clues, title }
import ../rules/mud { Layer }
import ../session

const most_eggs_drawn = 8

// A list with more layers than this scrolls.
const layers_in_view = 6

pub view Tray() {
  live mud = session.game.fountain.mud
  live layer_clues = clues(@mud)
  live listed = List
    .filled_by(@mud.layers.size, i => (i, @mud.cored_from(i)))
    .filter(((i, eggs)) => @mud.layers[i].past != :yours or not eggs.is_empty())
  live is_long = @listed.size > layers_in_view

  <section id="tray" class="panel" aria-label="Your cores">
    <header>
      <h2>"Your cores"</h2>
      <p class="muted cores-left">
        "{session.game.cores_left.with_noun("core", "cores")} left this year"
      </p>
    </header>
    <ol class.long={@is_long} aria-label="Layers" tabindex={if @is_long { 0 } else { -1 }}>
      for (i, eggs) in reverse @listed key @mud.layers[i].year {
        <Slice layer={@mud.layers[i]} clue={@layer_clues[i]} eggs={eggs}/>
      }
    </ol>
    if @is_long {
      <p class="more">
        <Icon name={icons.chevrons_down}/>
        "{@listed.size} layers. Scroll the list for the oldest, back to {@mud.layers[0].year}."
      </p>
    }
  </section>
}

view Slice(layer: Layer, clue: Str, eggs: List<Int>) {
  live color = layer_color(layer)

  <li class="slice">
    <span class="sample" style.background-color="rgb({@color.red} {@color.green} {@color.blue})">
      for _ in 0..min(eggs.size, most_eggs_drawn) { <i></i> }
    </span>
    <span class="story">
      <b>"{layer.year} · {title(layer.past)}"</b>
      <small class="muted">{clue}</small>
    </span>
    if eggs.first() is some(id) {
      <small class="muted egg-count">{eggs.size.with_noun("egg", "eggs")}</small>
      <button
        class="small"
        aria-label="Hatch an egg from {layer.year}"
        on.click={if session.hatch(id) is some(slot) { attention.show_hatchling(slot) }}
      >
        "Hatch"
      </button>
    }
  </li>
}
