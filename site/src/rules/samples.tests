// Values that the tests of several files share.
import ./genes { Genes, Levels, Year }

// Genes whose two copies are the same.
pub fn purebred(levels: Levels, root: Year = 1950) -> Genes {
  Genes { from_mother: levels, from_father: levels, oldest_root: root, newest_root: root }
}

// The text as the browser orders it around its isolates, with "□" for each. This goes by Unicode's
// bidirectional algorithm, in which isolates nest, and the end of a paragraph closes them all.
pub fn outside_isolates(text: Str) -> Text {
  var outside = "", depth = 0
  for c in text.chars {
    if c is '\n' | '\r' | '\u{1c}'..='\u{1e}' | '\u{85}' | '\u{2029}' { depth = 0 }
    if c is '\u{2066}'..='\u{2068}' {
      if depth == 0 { outside.add("□") }
      depth += 1
    } else if depth == 0 {
      outside.push_char(c)
    } else if c == '\u{2069}' {
      depth -= 1
    }
  }

  outside
}
