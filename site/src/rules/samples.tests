// Values that the tests of several files share.
import ./genes { Genes, Levels, Year }

// Genes whose two copies are the same.
pub fn purebred(levels: Levels, root: Year = 1950) -> Genes {
  Genes { from_mother: levels, from_father: levels, oldest_root: root, newest_root: root }
}
