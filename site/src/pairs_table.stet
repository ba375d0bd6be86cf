// A rotor's layout as a table, with a row for each two opposite slots.
import fields
import extra/data_table
import ../../share/measures { Grams, Weight }
import ../../share/rotor_layout { Layout, Slot, max_slots }
import ./blade_parts { BladeLink }

data PairRow {
  slot: Slot,
  serial: Text?,
  weight: Weight?,
  far_slot: Slot,
  far_serial: Text?,
  far_weight: Weight?,
  difference: Grams?,
}

PairRow is fields.Fields

fn pair_rows(layout: Layout) -> List<PairRow> {
  var rows = List<PairRow>()
  for slot in 1..=layout.slot_count / 2 {
    far_slot = layout.opposite(slot)
    (near, far) = (layout.blade_in(slot), layout.blade_in(far_slot))
    rows.push(PairRow {
      slot,
      serial: near?.serial,
      weight: near?.weight,
      far_slot,
      far_serial: far?.serial,
      far_weight: far?.weight,
      difference: layout.difference_at(slot),
    })
  }

  rows
}

pub view PairsTable(layout: Layout) {
  live columns = [
    data_table.column("slot", "Slot", numeric: true),
    data_table.column("serial", "Blade"),
    data_table.column("weight", "Weight (g)"),
    data_table.column("far_slot", "Opposite slot", numeric: true),
    data_table.column("far_serial", "Opposite"),
    data_table.column("far_weight", "Its weight (g)"),
    data_table.column("difference", "Difference (g)"),
  ]
  live rows = pair_rows(layout)
  var query = data_table.Query { page_size: max_slots / 2 }  // Every pair fits on one page.
  live table =
    data_table.table(@rows, row => "{row.slot}", @columns, @query, on.query: @query = value)

  <data_table.Table table={@table} label="Pairs" class="pairs" cards={false}>
    view cell(row, field) {
      match field {
        "serial" => <SlotBlade layout={layout} slot={row.slot}/>
        "far_serial" => <SlotBlade layout={layout} slot={row.far_slot}/>
        else => "{@table.cell_text(row, field)}"
      }
    }
  </data_table.Table>
}

view SlotBlade(layout: Layout, slot: Slot) {
  if layout.blade_in(slot) is some(blade) {
    <BladeLink serial={blade.serial}/>
    if blade.is_damaged() { " " <span class="badge danger">"Damaged"</span> }
  } else {
    <span class="muted">"Empty"</span>
  }
}
