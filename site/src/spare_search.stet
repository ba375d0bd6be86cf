// What's been typed in "Choose a spare", and when that goes with the fitting.
//
// Enter can pick a look-alike before the server has said that the typed blade can't go in. So the
// typed text outlasts the pick, and the server refuses to fit another blade for it. It's only
// dropped if they chose from the list on purpose.

pub type Gesture =
  | search(Text)  // The field wants options for these words. A pick makes them empty.
  | typing        // They changed the text themselves. This comes after its `search`.
  | browsing      // They used the arrows, or pressed on the list.

// `words` narrows the list, and `typed` goes with the fitting.
pub type SpareSearch {
  pub readonly words: Text = "",
  pub readonly typed: Text = "",
  has_browsed: Bool = false,  // since they last typed
}

pub fn SpareSearch.new() -> SpareSearch { SpareSearch {} }

pub fn SpareSearch.hear(edit self, gesture: Gesture) {
  match gesture {
    :search(words) => {
      @words = words
      if words.is_empty() and @has_browsed { @typed = "" }
    }
    :typing => (@typed, @has_browsed) = (copy @words, false)
    :browsing => @has_browsed = true
  }
}
