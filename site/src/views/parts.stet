// Small views that the fountain and the jars share.
import icons { Icon }
import ../rules/census { stars_in_summer }
import ../rules/copies { Bounds }
import ../rules/genes { Level, Threat }
import ../rules/water { Water, crowded_percent, hungry_below }

pub view ThreatIcon(threat: Threat) {
  <span class="threat-icon {threat.name}">
    match threat {
      :heat => <Icon name={icons.sun}/>
      :fish => <Icon name={icons.fish}/>
      :salt => <Icon name={icons.sparkles}/>
    }
  </span>
}

// A tested score is solid, and one that the stud book has worked out is in a dashed ring.
pub view Score(threat: Threat, tested: Level?, bounds: Bounds) {
  if tested is some(level) {
    <b class="score tested {threat.name}"><span class="sr-only">"tested "</span>"{level}"</b>
  } else if bounds.score() is some(level) {
    <em class="score worked-out {threat.name}">
      <span class="sr-only">"worked out "</span>"{level}"
    </em>
  } else {
    <span class="score muted"><span class="sr-only">"untested"</span></span>
  }
}

pub view Stars(count: Int) {
  <span class="stars" role="img" aria-label="{count} of {stars_in_summer} stars">
    for star in 0..stars_in_summer {
      <span class.won={star < count}><Icon name={icons.star}/></span>
    }
  </span>
}

// The two things that a female goes by, and what she's laying because of them.
pub view Gauges(water: Water) {
  <div class="gauges">
    <Gauge
      label="Crowding"
      percent={water.crowding_percent()}
      mark={crowded_percent}
      is_bad={water.is_crowded()}
    />
    <Gauge label="Food" percent={water.food} mark={hungry_below} is_bad={water.is_hungry()}/>
    <p class="brood" class.bad={water.brood() == :resting_eggs}>
      if water.fleas.is_empty() {
        "No fleas"
      } else if water.brood() == :clones {
        "Cloning"
      } else {
        "Laying resting eggs"
      }
    </p>
  </div>
}

// `mark` is where the females switch.
view Gauge(label: Str, percent: Int, mark: Int, is_bad: Bool) {
  <div class="gauge" class.bad={is_bad}>
    <small>"{label} {percent}%"</small>
    <span class="track" aria-hidden="true">
      <span class="level" style.width="{min(percent, 100)}%"></span>
      <span class="mark" style.left="{mark}%"></span>
    </span>
  </div>
}
