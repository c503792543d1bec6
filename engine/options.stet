// The options that a caller can give a search.

// Where a search's words count, which nodes lend them, and how many matches an answer shows.
pub data Options {
  // No word counts in a node of one of these kinds, or anywhere below one.
  skipped: List<Text> = [],
  // Skipping wins over these. A word that's confined twice has both lists of kinds.
  confined: List<Confinement> = [],
  // A node of one of these kinds lends the words that count among its own tokens to every node
  // below it.
  headings: List<Text> = [],
  // How many matches each answer shows, or none for all of them. It keeps the first match of each
  // word, even if that's more than this, and then the earliest of the others.
  matches_shown: Size? = none,
}

// The word only counts in a node of one of the kinds, or anywhere below one.
pub data Confinement { word: Text, kinds: List<Text> }
