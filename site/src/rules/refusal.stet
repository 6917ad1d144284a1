// The reasons why a move may be refused, in the words that the player sees.

pub table Refusal | message: Str {
  no_cores_left   | "You've taken this year's cores. You'll have more once winter is over."
  barren_column   | "No eggs lie under that spot. Try another."
  no_such_egg     | "That egg isn't there to hatch."
  no_free_jar     | "Every jar is in use. Empty one first."
  no_such_line    | "That line is no longer on the bench."
  empty_jar       | "That jar has no fleas in it."
  already_tested  | "That line has had this test."
  too_few_to_test | "A test uses three fleas, and one has to stay behind."
  untested        | "Test a line before you release it."
  too_few_to_pour | "One flea has to stay behind to keep the line going."
  no_water        | "Fleas can only be released while the fountain runs."
  no_entry        | "That line is no longer in the stud book."
  blank_name      | "A name needs at least one character that isn't a space."
  long_name       | "A name can have at most 16 characters."
  other_fountain  | "The fountain that you were asked about has been replaced, so nothing was changed."
  other_era       | "You've already left that era, so nothing was changed."
}
