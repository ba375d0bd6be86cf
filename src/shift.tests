// Plays a shift of generated steps on the server and on a plain model of one rotor, and compares
// the two after each step. The model shares no code with the server, and counts in hundredths of a
// gram.
import calls { Seen }
import server/scenarios
import ../share/measures { Grams }
import ./main { play }
import ./offers
import ./workshop { Workshop, full_rig }

type Pick = Int where 0 <= it <= 7
type SlotIndex = Int where 0 <= it <= 3

type Step =
  | register(Pick)
  | fit(SlotIndex, Pick)
  | remove(SlotIndex)
  | damage(Pick)
  | repair(SlotIndex)
  | approve

data Model {
  hundredths: Map<Text, Int>,
  damaged: Set<Text> = Set(),
  slots: List<Text?>,
  is_approved: Bool = false,
}

fn Model.serial(self, pick: Pick) -> Text { @hundredths.keys()[pick % @hundredths.size] }

fn Model.gap(self, a: Str, b: Str) -> Int {
  ((@hundredths.get(a) else never) - (@hundredths.get(b) else never)).abs()
}

fn Model.spares(self) -> List<Text> {
  @hundredths.keys().filter(serial => not @damaged.has(serial) and not @slots.has(serial))
}

fn Model.is_sound(self, index: Int) -> Bool {
  @slots[index] is some(serial) and not @damaged.has(serial)
}

// The spares that could go in a slot without disturbing the one opposite.
fn Model.candidates(self, index: Int) -> List<Text> {
  across = @slots[(index + 2) % 4] else return @spares()
  @spares().filter(serial => @gap(serial, across) <= 100)
}

fn Model.set(edit self, index: Int, serial: Text?) {
  @slots[index] = serial
  @is_approved = false
}

fn Model.take_step(edit self, shop: Workshop, step: Step) {
  match step {
    :register(pick) => {
      serial: Text = "N{@hundredths.size}"
      @hundredths[serial] = [9_900, 9_950, 10_100, 10_150, 10_500, 10_550, 10_900, 11_100][pick]
      shop.register([(serial, Grams.units(@hundredths.get(serial) else never))])
    }
    :fit(index, pick) => {
      serial = @serial(pick)
      is_allowed = @slots[index] is none and @candidates(index).has(serial)
      expect is_allowed != (shop.fit(index + 1, serial) fails e and e.kind is :invalid)
      if is_allowed { @set(index, serial) }
    }
    :remove(index) => {
      shop.remove(index + 1, @slots[index] else return)
      @set(index, none)
    }
    :damage(pick) => {
      serial = @serial(pick)
      if @damaged.has(serial) { return }
      shop.damage(serial)
      @damaged.add(serial)
      if @slots.has(serial) { @is_approved = false }
    }
    :repair(index) => @repair(shop, index)
    :approve => {
      is_allowed = not @is_approved and [0, 1, 2, 3].all(index => @is_sound(index))
      expect is_allowed != (shop.approve() fails e and e.kind is :invalid)
      if is_allowed { @is_approved = true }
    }
  }
}

// Checks the offer for a slot, and accepts it.
fn Model.repair(edit self, shop: Workshop, index: Int) {
  found = shop.tess.send(Server.offers.advice(shop.rotor_id, index + 1)).offer
  (spares, across) = (@spares(), copy @slots[(index + 2) % 4])
  has_single = across is not none and not @candidates(index).is_empty()
  has_pair = spares.any(a => spares.any(b => a != b and @gap(a, b) <= 100))
  expected_size = if @is_sound(index) {
    0
  } else if has_single {
    1
  } else if has_pair {
    2
  } else {
    0
  }

  expect (found?.moves.size else 0) == expected_size
  offer = found else return
  if has_single and across is some(staying) {
    expect @gap(offer.moves[0].incoming.serial, staying)
      == spares.map(it => @gap(it, staying)).min()
  }

  shop.tess.send(Server.offers.accept(Seen.of(offer)))
  for at, move in offer.moves { @set((index + 2 * at) % 4, move.incoming.serial) }
}

test "the server agrees with a plain model, whatever the team does" (steps: [Step; 60])
    with scenarios {
  set_time_limit(2m)
  play(() => {
    shop = full_rig()
    var model = Model {
      hundredths: Map.of(
        [("A", 10_000), ("B", 11_000), ("C", 10_040), ("D", 10_910)],
        it => (Text(it.0), it.1),
      ),
      slots: ["A", "B", "C", "D"],
    }

    for step in steps {
      model.take_step(shop, step)
      expect shop.slots() == model.slots.map(serial => Text(serial else "-")).join(" ")
      expect (shop.rotor().stage == :approved) == model.is_approved
    }
  })
}
