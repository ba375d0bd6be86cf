// One rotor, drawn as a ring.
import widgets/tabs
import ../../share/balance { Imbalance }
import ../../share/parts { describe_list }
import ../../share/rotor_layout { Layout, Slot }
import ../../src/account
import ../../src/blades
import ../../src/rotors { ShownRotor }
import ./history_screen { HistoryList }
import ./layout { Shell }
import ./pairs_table { PairsTable }
import ./ring { Ring }
import ./rotor_menu { RotorMenu }
import ./slot_panel { SlotPanel }
import ./standing { StageBadge, StandingBanner }

view RotorScreen(id: Text, edit slot: Int? = none) at "/rotors/{id}" in Shell {
  live me = await Server.account.me()
  live rotor = await Server.rotors.one(id)
  live spare_count = await Server.blades.spare_count(id)
  live layout = @rotor.layout

  // This doesn't follow the layout, or someone else's change would move the panel from under a
  // click.
  var first_slot = most_urgent_slot(@layout)
  live selected = @layout.slot_numbered(@slot else @first_slot) else @first_slot

  <title>{@rotor.name}</title>
  <header>
    <hgroup>
      <h1 class="titled">{@rotor.name} <StageBadge stage={@rotor.stage}/></h1>
      <p>"{@layout.slot_count} slots · opposite blades within {@layout.tolerance} g"</p>
      <p class="takes">
        <span>"Takes {describe_list(@layout.takes)}"</span>
        " · "
        <span>"{@spare_count.with_noun("suitable spare", "suitable spares")} in stock"</span>
      </p>
    </hgroup>
    <RotorMenu rotor={@rotor} allowed={@me.allowed}/>
  </header>
  <StandingBanner rotor={@rotor} allowed={@me.allowed}/>
  <div class="bench">
    <Ring layout={@layout} selected={@selected} on.select={@slot = value}>
      <HubText layout={@layout} slot={@selected}/>
    </Ring>
    <SlotPanel rotor={@rotor} slot={@selected} allowed={@me.allowed} on.select={@slot = value}/>
  </div>
  <Figures layout={@layout}/>
  <Details rotor={@rotor}/>
}

fn most_urgent_slot(layout: Layout) -> Slot {
  layout.damaged_slots().first() else layout.empty_slots().first() else 1
}

view Figures(layout: Layout) {
  live fitted = layout.fitted()

  <dl class="stats figures">
    <div><dt>"Blades fitted"</dt><dd>"{@fitted.size} of {layout.slot_count}"</dd></div>
    <div><dt>"Their weight"</dt><dd>"{@fitted.sum(blade => blade.weight)} g"</dd></div>
    <div>
      <dt>"Largest difference"</dt>
      <dd>
        if layout.largest_difference() is some(gap) { "{gap} g" } else { "—" }
      </dd>
    </div>
    <div>
      <dt>"Net imbalance"</dt>
      <dd>
        if @fitted.size == layout.slot_count {
          "{Imbalance.of(layout).grams().to_fixed(2)} g"
        } else {
          "—"
        }
      </dd>
    </div>
  </dl>
}

table Detail | label: Str {
  pairs      | "Pairs"
  history    | "History"
}

view Details(rotor: ShownRotor) {
  var shown = Detail.pairs

  <div class="stack">
    <tabs.Tabs
      id="details"
      aria-label="Details"
      items={Detail.all}
      selected={@shown}
      on.select={@shown = value}
    >
      view label(detail) { {detail.label} }
    </tabs.Tabs>
    <tabs.Panel id="details">
      match @shown {
        :pairs => <PairsTable layout={rotor.layout}/>
        :history => {
          <div class="screen-only"><HistoryList topic={:rotor(rotor.id)}/></div>
          <div class="paper-only"><PairsTable layout={rotor.layout}/></div>
        }
      }
    </tabs.Panel>
  </div>
}

view HubText(layout: Layout, slot: Slot) {
  <span>"Slots {slot} and {layout.opposite(slot)}"</span>
  if layout.difference_at(slot) is some(gap) {
    <strong>"{gap} g"</strong>
    <span>"apart"</span>
  } else {
    <strong>"Unpaired"</strong>
  }
}
