// Opening a blade's screen from its links.
import test_tabs { BrowserTab, css }
import server/scenarios
import ../share/measures { Grams }
import ./main { play }
import ./workshop { Workshop, bare_rig }

with scenarios, test_tabs

const awkward: List<Text> = ["FB-1/.", "FB-1/", "FB-1", "A/./B", "A/../B", "A/B"]

// The first weighs 100 g, and each of the others is 1 g heavier than the one before.
fn stocked_with(serials: [Text]) -> Workshop {
  shop = bare_rig(2, [])
  for at, serial in serials { shop.register([(serial, Grams.units(10_000 + 100 * at))]) }
  shop
}

fn expect_screen(tab: BrowserTab, serial: Str, grams: Int) {
  expect tab.title() == serial and tab.texts(css(".stats dd"))[0] == "{grams}.00 g"
}

// Clicks the blade's link inside `area`, and then reloads.
fn expect_link(tab: BrowserTab, area: Str, serial: Str, grams: Int) {
  tab.click(css("{area} a.serial", text: serial))
  expect_screen(tab, serial, grams)
  tab.reload()
  expect_screen(tab, serial, grams)
}

test "a serial number that looks like a path opens its own blade from the list" {
  play(() => {
    tab = stocked_with(awkward).tess.open_tab("/blades")
    at = each(0..awkward.size)
    expect_link(tab, "tbody", awkward[at], 100 + at)
  })
}

test "such a blade opens from the history and its slot's panel, and can be struck off" {
  play(() => {
    shop = stocked_with(awkward)
    tab = shop.eve.open_tab("/history")
    expect_link(tab, ".history", "FB-1/.", 100)
    shop.fit(1, "FB-1/.")
    tab.visit(shop.slot_address(1))
    expect_link(tab, ".tile", "FB-1/.", 100)

    shop.remove(1, "FB-1/.")
    tab.reload()
    tab.click("Strike off")
    tab.click("Strike it off")
    expect tab.texts(css("tbody .serial")).sorted() == awkward[1..].sorted()
  })
}

test "a blade's address can be typed or bookmarked with its slashes escaped" {
  play(() => {
    shop = stocked_with(awkward)
    (address, at) = each(("FB-1%2F.", 0), ("FB-1%2F", 1), ("fb-1", 2), ("A%2FB", 5))
    expect_screen(shop.tess.open_tab("/blades/{address}"), awkward[at], 100 + at)
  })
}

test "a link only has ~ for a slash if it needs to, though any address may" {
  play(() => {
    tab = stocked_with(["FB-1/.", "A/B"]).tess.open_tab("/blades")
    expect tab.attribute(css("a.serial", text: "FB-1/."), "href") == "/blades/FB-1~."
    expect tab.attribute(css("a.serial", text: "A/B"), "href") == "/blades/A%2FB"
    tab.visit("/blades/fb-1~.")
    expect_screen(tab, "FB-1/.", 100)
    tab.visit("/blades/A~B")
    expect_screen(tab, "A/B", 101)
    tab.visit("/blades/NOPE")
    expect tab.is_visible("That blade isn't in the register.")
  })
}

// Every mark that a serial number can have, with more of those that mean something in an address.
table Piece  | text: Str {
  slash      | "/"
  dot        | "."
  slash_dot  | "/."
  slash_dots | "/.."
  dash       | "-"
  underscore | "_"
  letter     | "B"
  digits     | "20"
  file_type  | ".JS"
}

type Pieces = List<Piece> where it.size <= 10

test "any serial number's link opens that blade, and outlasts a reload" (pieces: Pieces) {
  set_time_limit(2m)
  play(() => {
    serial: Text = "A{pieces.map(piece => Text(piece.text)).join("")}"
    expect_link(stocked_with([serial]).tess.open_tab("/blades"), "tbody", serial, 100)
  })
}
