// A line's family tree, which runs from her on the left to her grandparents on the right.
import ../rules/book { Book }
import ../rules/entry { Entry }
import ../rules/genes { Threat }
import ../session { bare_name_of }
import ./parts { Score, ThreatIcon }

pub view FamilyTree(name: Str, entries: Map<Text, Entry>, book: Book) {
  <section class="family-tree" aria-label="{bare_name_of(name)}'s family tree">
    <Branch name={name} role="" generations={2} entries={entries} book={book}/>
  </section>
}

// A parent who left before there was a book has a name, but no entry.
view Branch(name: Str, role: Str, generations: Int, entries: Map<Text, Entry>, book: Book) {
  live entry = entries.get(name)

  <div class="branch" role="group" aria-label="{role}{bare_name_of(name)}">
    <div class="relative">
      <b class="name">{bare_name_of(name)}</b>
      if @entry is some(known) {
        if known.source is :dug_up(year) { <small class="muted">"{year}"</small> }
        <span class="scores">
          for threat in Threat.all {
            <span>
              <ThreatIcon threat={threat}/>
              <span class="sr-only">"{threat.name} "</span>
              <Score
                threat={threat}
                tested={known.scores.against(threat)}
                bounds={book.copies(name).against(threat)}
              />
            </span>
          }
        </span>
      } else {
        <small class="muted no-entry">"No entry"</small>
      }
    </div>
    if generations > 0 and @entry?.source is some(:bred(mother, father)) {
      <div class="parents">
        <Branch
          name={mother}
          role="Mother, "
          generations={generations - 1}
          entries={entries}
          book={book}
        />
        <Branch
          name={father}
          role="Father, "
          generations={generations - 1}
          entries={entries}
          book={book}
        />
      </div>
    }
  </div>
}
