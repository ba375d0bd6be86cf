// src/picking.tests has the same through the page.

fn typing(text: Str) -> List<Gesture> { [:search(text), :typing] }

const pick: List<Gesture> = [:search("")]
const browse: List<Gesture> = [:browsing]

// What narrows the list afterwards, and what would go with a fitting.
fn after(gestures: [Gesture]) -> (Text, Text) {
  var search = SpareSearch()
  for gesture in gestures { search.hear(gesture) }
  (search.words, search.typed)
}

test "the typed text outlasts a pick by Enter, whatever they did before typing" (
  earlier: List<Gesture>,
) {
  expect after(earlier + typing("FB-2")) == ("FB-2", "FB-2")
  expect after(earlier + typing("FB-2") + pick) == ("", "FB-2")
}

test "a pick with the arrows or the pointer drops it, but only looking at the list doesn't" {
  expect after(typing("FB-2") + browse + pick) == ("", "")
  expect after(typing("FB-2") + pick + browse + pick) == ("", "")
  expect after(typing("FB-2") + browse) == ("FB-2", "FB-2")
  expect after(typing("FB-2") + pick + browse) == ("", "FB-2")
}

test "emptying the field drops it" { expect after(typing("FB-2") + typing("")) == ("", "") }
