// Choosing the least disruptive spares for a slot. This is plain arithmetic on weights, and
// offers.stet applies it to a rotor.
import ../share/measures { Grams, Spare, Tolerance, Weight, are_matched, difference }

// A single spare leaves the opposite blade where it is, and a pair replaces that too.
pub type Choice = single(Spare) | pair(lighter: Spare, heavier: Spare)

pub spec fn are_distinct(spares: [Spare]) -> Bool {
  every j in 0..spares.size {
    every i in 0..j { spares[i].serial != spares[j].serial }
  }
}

pub spec fn is_lightest_first(spares: [Spare]) -> Bool {
  every i in 0..spares.size {
    every j in i..spares.size { spares[i].weight <= spares[j].weight }
  }
}

// By weight, and then by serial number.
pub spec fn is_in_order(spares: [Spare]) -> Bool {
  every j in 0..spares.size {
    every i in 0..j {
      (spares[i].weight, spares[i].serial) < (spares[j].weight, spares[j].serial)
    }
  }
}

pub proof fn has_one_order(a: [Spare], b: [Spare]) {
  require is_in_order(a), is_in_order(b)
  require every spare in a { b.has(spare) }
  require every spare in b { a.has(spare) }
  claim a == b

  if a.size > 0 {
    prove b.size > 0 and a[0] == b[0]
    has_one_order(a[1..], b[1..])
  }
}

// `across` is the weight of the opposite blade, if there is one. A pair is chosen to be near
// `target`.
pub fn choose(spares: [Spare], across: Weight?, target: Weight, tolerance: Tolerance) -> Choice? {
  proved require is_lightest_first(spares)

  // A single spare is chosen whenever one would do, so a pair is chosen only when none would.
  claim (result is some(:single(_)))
    == (across is some(weight) and spares.any(it => are_matched(it.weight, weight, tolerance)))

  // That spare is the closest.
  claim if result is some(:single(chosen)) and across is some(weight) {
    spares.has(chosen)
      and are_matched(chosen.weight, weight, tolerance)
      and spares.all(it => difference(chosen.weight, weight) <= difference(it.weight, weight))
  }

  // Of two that are equally close, it's the lighter.
  claim if result is some(:single(chosen)) and across is some(weight) {
    spares.all(it => is_as_close(chosen, it, weight))
  }

  // A pair is two of the spares that match each other, and no other such two are nearer. Of two
  // pairs that are equally near, it's the better matched.
  claim if result is some(:pair(lighter, heavier)) {
    is_best_pair(spares, lighter, heavier, target, tolerance)
  }

  // Nobody is told that nothing fits when something does.
  claim if result is none { has_no_pair(spares, tolerance) }

  if across is some(weight) and closest(spares, weight) is some(spare) {
    if are_matched(spare.weight, weight, tolerance) { return :single(spare) }
  }

  at = try best_pair(spares, target, tolerance)
  :pair(spares[at - 1], spares[at])
}

// Of two that are equally close, this gives the first.
pub fn closest(spares: [Spare], weight: Weight) -> Spare? {
  spares.min_by(spare => difference(spare.weight, weight))
}

pub fn has_pair(spares: [Spare], tolerance: Tolerance) -> Bool {
  proved require is_lightest_first(spares)
  claim result != has_no_pair(spares, tolerance)

  lightest = spares.first() else return false
  best_pair(spares, lightest.weight, tolerance) is not none
}

// Returns the position of the pair's heavier blade. Only neighbors in weight are tried, since a
// blade that lies between two others makes at least as good a pair with either of them.
fn best_pair(spares: [Spare], target: Weight, tolerance: Tolerance) -> Size? {
  proved require is_lightest_first(spares)
  claim if result is some(at) {
    0 < at < spares.size and is_best_pair(spares, spares[at - 1], spares[at], target, tolerance)
  } else {
    has_no_pair(spares, tolerance)
  }

  var best: Size? = none
  for at in 1..spares.size {
    if not are_matched(spares[at - 1].weight, spares[at].weight, tolerance) { continue }
    if best is none or cost(spares, at, target) < cost(spares, best else at, target) { best = at }
  }

  best
}

// The first number is how far the pair strays from the target, and the second settles a tie.
fn cost(spares: [Spare], at: Size, target: Weight) -> (Grams, Grams) {
  (lighter, heavier) = (spares[at - 1].weight, spares[at].weight)
  (max(target - lighter, heavier - target), heavier - lighter)
}

// ## What the claims mean

pub spec fn has_no_pair(spares: [Spare], tolerance: Tolerance) -> Bool {
  every j in 0..spares.size {
    every i in 0..j {
      not are_matched(spares[i].weight, spares[j].weight, tolerance)
    }
  }
}

pub spec fn is_best_pair(
  spares: [Spare],
  a: Spare,
  b: Spare,
  target: Weight,
  tolerance: Tolerance,
) -> Bool {
  are_two_spares = any j in 1..spares.size { a == spares[j - 1] and b == spares[j] }
  is_nearest = every j in 0..spares.size {
    every i in 0..j {
      if are_matched(spares[i].weight, spares[j].weight, tolerance) {
        is_as_near(a, b, spares[i], spares[j], target)
      }
    }
  }

  are_two_spares and are_matched(a.weight, b.weight, tolerance) and is_nearest
}

// Whether `a` is at least as good a single spare as `b`.
pub spec fn is_as_close(a: Spare, b: Spare, weight: Weight) -> Bool {
  (difference(a.weight, weight), a.weight) <= (difference(b.weight, weight), b.weight)
}

// Whether `a` and `b` are at least as good a pair as `c` and `d`.
pub spec fn is_as_near(a: Spare, b: Spare, c: Spare, d: Spare, target: Weight) -> Bool {
  (farther_from(target, a, b), difference(a.weight, b.weight))
    <= (farther_from(target, c, d), difference(c.weight, d.weight))
}

spec fn farther_from(target: Weight, a: Spare, b: Spare) -> Grams {
  max(difference(a.weight, target), difference(b.weight, target))
}
