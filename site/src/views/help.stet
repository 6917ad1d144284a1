// How to play, and the way to begin again.
import icons { Icon }
import widgets/dialog
import ../attention
import ../dialogs
import ../rules/census { fleas_to_win }
import ../rules/game { cores_in_year }
import ../rules/names { longest_name }
import ../rules/water { crowded_percent, hungry_below }
import ../session

pub view Help() {
  <button class="ghost" on.click={dialogs.show_help(true)}>
    <Icon name={icons.book_open}/>"How to play"
  </button>
  if dialogs.is_reading_help {
    <dialog.Dialog class="help" aria-label="Field notes" on.close={dialogs.show_help(false)}>
      <h2 tabindex="-1" autofocus>"Field notes"</h2>
      <Notes/>
      <footer>
        <button class="ghost" on.click={await start_over()}>"Start a new fountain"</button>
        <button class="primary" on.click={dialogs.show_help(false)}>"Back to the fountain"</button>
      </footer>
    </dialog.Dialog>
  }
}

view Notes() {
  <dl>
    <dt>"The aim"</dt>
    <dd>
      "See the fountain through six summers. A summer earns a star if {fleas_to_win} fleas are alive all through its last week, and a second if {fleas_to_win} are descendants or children of both."
    </dd>
    <dt>"Family"</dt>
    <dd>
      "Descendants come from the newest of the old layers, and ancestors from deeper down. A cross between them gives children of both."
    </dd>
    <dt>"Core"</dt>
    <dd>
      "Click the mud to take one of the year's {cores_in_year} cores. An old layer's eggs suit the time when they were laid. Your own layers hold whatever was laid that year, and the clue says so if few of those eggs can bear its summer. Each egg hatches only once."
    </dd>
    <dt>"Test"</dt>
    <dd>
      "A hatchling fills her jar with clones, and a test scores them from 0 to 9. They're safe from a threat up to their score. One point short is a struggle, and four is the end of them."
    </dd>
    <dt>"Release"</dt>
    <dd>
      "Pour a tested line in before summer builds. Winter kills every flea outdoors, and spring starts again from the newest eggs. Your jars are safe indoors."
    </dd>
    <dt>"Cross"</dt>
    <dd>
      "A female stops cloning and lays resting eggs when her own water is {crowded_percent}% full, or its food is under {hungry_below}%. Those eggs have a father, whom you can choose in a jar."
    </dd>
    <dt>"Genes"</dt>
    <dd>
      "A flea has two copies of each gene, and the stronger shows. An egg gets one from each parent by chance, so a mixed line's daughters differ. Test several."
    </dd>
    <dt>"Book"</dt>
    <dd>
      "The stud book keeps every line that you've hatched, even once her jar is emptied. Choose one to see her family tree. For each threat it gives her stronger and weaker copy: “8 and 0–1” means that one is 8, and the other is 0 or 1. An egg from an old or a quiet layer has two equal copies, and testing a parent tells you about her offspring too. A score in a dashed ring is only worked out, and release still needs a real test."
    </dd>
    <dt>"Names"</dt>
    <dd>
      "To call a line something that you'll remember, press Rename on her jar, or choose her in the stud book and press it there. A name has 1 to {longest_name} characters, and changes nothing in play."
    </dd>
    <dt>"Chance"</dt>
    <dd>
      "For each father, a jar shows the chance that an egg can bear the summer that you pick, which means being at most one point short in all. A range such as 50–100% means that the book doesn't know enough yet, and more tests may narrow it."
    </dd>
    <dt>"Advice"</dt>
    <dd>
      "The note with the feather gives one step at a time. Once the coming summer is provided for, it breeds for the later ones. The shelf shows each jar's tested scores."
    </dd>
    <dt>"It's real"</dt>
    <dd>
      "Biologists have hatched water fleas from lake mud that's centuries old, and compared them with their living descendants. They call it resurrection ecology."
    </dd>
  </dl>
}

fn start_over() {
  answer = await dialogs.confirm(
    "Start a new fountain?",
    "This one's mud, and every egg that you've added to it, will be lost.",
    "Start over",
  )

  if answer is some(asked) and session.start_over(asked) {
    attention.reset()
    dialogs.show_help(false)
  }
}
