import test_tabs { css }
import server/scenarios
import ./main { play }
import ./people { technician }

test "a serial number is registered once, however it's typed" with scenarios {
  play(() => {
    ann = technician()
    ann.send(Server.blades.register(" fb-1 ", 4512.3))
    expect ann.send(Server.blades.register("FB-1", 4000)) fails e
      and e.message == "FB-1 is already in the register."
    expect ann.send(Server.blades.list()) == [ListedBlade { serial: "FB-1", weight: 4512.3 }]
  })
}

test "a mistake in a new blade is explained, and what was typed stays" with scenarios, test_tabs {
  play(() => {
    tab = technician().open_tab("/blades")
    tab.type("Serial number", "FB-1")
    tab.type("Weight in grams", "0")
    tab.click("Register")
    expect tab.is_visible("Enter a weight from 0.01 to 100,000 grams.")
    tab.type("Weight in grams", "4512.3")
    tab.click("Register")
    expect tab.texts(css("tbody td")) == ["FB-1", "4512.30"]
  })
}
