// Screens follow other people's work, so the data behind a dialog can change while it's open.
import calls { Seen }
import test_tabs { BrowserTab, css }
import server/scenarios { wait }
import ./approvals
import ./fitting
import ./main { play }
import ./rotor_set_up
import ./rotor_set_up { Settings }
import ./workshop { Workshop, full_rig, open_settings }

type Form =
  | slot_damage
  | blade_damage
  | weight
  | part_number
  | part_numbers
  | settings
  | withdrawal
  | new_rotor
  | new_blade

// Returns the tab, and the label of a field in the form. A is in slot 1, and S is a spare.
fn open(shop: Workshop, form: Form) -> (BrowserTab, Text) {
  rig = shop.slot_address(1)
  (address, presses, field): (Text, List<Text>, Text) = match form {
    :slot_damage => (rig, ["Report damage"], "What's wrong with it?")
    :blade_damage => ("/blades/A", ["Report damage"], "What's wrong with it?")
    :weight => ("/blades/S", ["Reweigh"], "Weight in grams")
    :part_number => ("/blades/A", ["Change part number"], "Part number")
    :part_numbers => ("/blades", ["Set part numbers"], "Serial numbers")
    :settings => (rig, [], "Name")
    :withdrawal => (rig, ["Withdraw approval"], "Reason")
    :new_rotor => ("/", ["New rotor"], "Name")
    :new_blade => ("/blades", ["Register blades"], "Weight in grams")
  }

  tab = shop.eve.open_tab(address)
  for label in presses { tab.click(label) }
  if form == :settings { open_settings(tab) }
  (tab, field)
}

type Work = damage | remove | replace | strip | withdraw | widen | renumber

fn do_work(shop: Workshop, work: Work) {
  seen = Seen.of(shop.rotor().revision)
  match work {
    :damage => for serial in ["A", "S"] { shop.damage(serial) }
    :remove => shop.remove(1, "A")
    :replace => {
      shop.remove(1, "A")
      shop.fit(1, "S")
    }
    :strip => shop.tess.send(Server.fitting.strip(seen))
    :withdraw => shop.eve.send(Server.approvals.withdraw(seen, "Why"))
    :renumber => shop.renumber("A\nS", "FAN")
    :widen => shop.save_settings(Settings { ..shop.settings(), tolerance: 2 })
  }
}

test "a dialog keeps its subject and what's been typed, whatever anyone else does"
    with scenarios, test_tabs {
  set_time_limit(2m)
  play(() => {
    shop = full_rig()
    shop.register([("S", 100)])
    shop.approve()
    (tab, field) = open(shop, each(Form.all))
    tab.type(field, "77")
    heading = tab.texts(css("dialog h2"))
    do_work(shop, each(Work.all))
    wait(15s)
    expect tab.texts(css("dialog h2")) == heading and tab.value(field) == "77"
  })
}
