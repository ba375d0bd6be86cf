import test_tabs { BrowserTab, css }
import server/scenarios { wait }
import ./main { play }
import ./workshop { empty_rig, open_history }

with scenarios, test_tabs

pub fn sentences(tab: BrowserTab) -> List<Text> { tab.texts(css(".history p")) }

test "a rotor's history has only its own entries, latest first, with who and when" {
  play(() => {
    shop = empty_rig()
    _ = shop.add_rig()
    shop.fit(3, "A")
    wait(2h)
    shop.remove(3, "A")
    tab = shop.open_rotor(shop.eve)
    open_history(tab)
    expect sentences(tab) == [
      "A was removed from slot 3 of Rig A.",
      "A was fitted in slot 3 of Rig A.",
      "Rig A was set up with 4 slots and a tolerance of 1.00 g.",
    ]

    notes = tab.texts(css(".history small"))
    expect notes[0].starts_with("tess · Mar 1, 2027, 11:0")
    expect notes[2].starts_with("eve · Mar 1, 2027, 9:0")
  })
}

test "the older entries start where the latest ones end" {
  play(() => {
    shop = empty_rig()
    for number in 1..=26 { shop.register([("N{number}", 50)]) }
    tab = shop.tess.open_tab("/history")
    expect sentences(tab).size == 25 and sentences(tab)[24] == "N2 was registered at 50.00 g."
    tab.click("Older entries")
    expect sentences(tab).size == 6 and sentences(tab)[0] == "N1 was registered at 50.00 g."
    tab.click("Latest entries")
    expect sentences(tab)[0] == "N26 was registered at 50.00 g."
  })
}
