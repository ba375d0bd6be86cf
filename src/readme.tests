// Follows the example in README.md, step by step, and checks each figure that it gives.
import test_tabs { BrowserTab, css }
import server/scenarios { checkpoint }
import ./account { mailed_code, sign_in_by_form, signed_in }
import ./main { play }

fn tiles(tab: BrowserTab) -> List<Text> { tab.texts(css(".tile a, .tile strong")) }

fn offer(tab: BrowserTab) -> List<Text> { tab.texts(css(".offer p, .moves li > *")) }

fn stage(tab: BrowserTab) -> List<Text> { tab.texts(css("h1 .badge")) }

fn become_eve(tab: BrowserTab) {
  since = checkpoint()
  tab.click("People")
  tab.click("Invite someone")
  tab.type("Their name", "Eve")
  tab.type("Their email", "eve@example.com")
  tab.type("Their role", "engineer")
  tab.click("Invite")
  tab.visit("/reset#{mailed_code("eve", since)}")
  tab.type("Password", "eves-password")
  tab.click("Set password")
  tab.click("Sign in with it")
  sign_in_by_form(tab, "eve", "eves-password")
}

test "the sample rotor is repaired and approved as README.md shows" with scenarios, test_tabs {
  play(() => {
    tab = signed_in("admin").open_tab("/")
    for label in ["Load sample data", "Load it", "Bird strike rig"] { tab.click(label) }
    expect tab.is_visible("18 slots · opposite blades within 1.50 g")
    expect tab.is_visible("The blades in slots 7 and 14 are damaged.")

    tab.click(css("#slot-14"))
    expect tiles(tab) == ["4511.00 g", "BS-101", "4511.41 g", "BS-116"]
    expect offer(tab) == [
      "It's 0.74 g from the opposite blade, which stays where it is.",
      "Slot 14",
      "BS-101 → BS-220 FAN-BS4",
      "4512.15 g",
    ]

    tab.click("Fit this spare")
    tab.click(css("#slot-7"))
    expect tiles(tab) == ["4505.40 g", "BS-107", "4505.23 g", "BS-108"]
    expect offer(tab) == [
      "No single spare is within 1.50 g of BS-108. The closest, BS-219, is 5.17 g away. These two are 0.55 g apart.",
      "Slot 7",
      "BS-107 → BS-221 FAN-BS4",
      "4526.10 g",
      "Slot 16",
      "BS-108 → BS-222 FAN-BS4",
      "4526.65 g",
    ]

    tab.click("Fit this pair")
    expect stage(tab) == ["Awaiting approval"] and not tab.is_visible("Approve layout")
    expect tab.texts(css(".figures dd"))[2..] == ["0.84 g", "1.86 g"]
    tab.visit("/blades/BS-108")
    expect stage(tab) == ["Spare"]

    become_eve(tab)
    tab.click("Bird strike rig")
    tab.click("Approve layout")
    expect stage(tab) == ["Approved"]
  })
}
