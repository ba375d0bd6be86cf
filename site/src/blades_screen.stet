// The register of blades.
import icons { Icon }
import extra/data_table { DataTable, FilterOption, Query }
import ../../src/account
import ../../src/blades { ShownBlade, Status }
import ./blade_parts { BladeBadge, BladeLink, DamageReports, PositionLink, status_label }
import ./layout { Shell }
import ./numbering_dialogs { RenumberListDialog }
import ./register_dialog { RegisterDialog }

// The table's search, filter and order are in the address, so Back returns to the same rows.
view BladesScreen(
  edit search: Text = "",
  edit filter: Text = "",
  edit sort: Text = "",
  edit page: Int = 1,
  edit page_size: Int = 25,
) at "/blades" in Shell {
  live me = await Server.account.me()
  live listed = await Server.blades.list()
  live query = Query {
    search: @search,
    filter: @filter,
    sort: @sort,
    page: @page,
    page_size: @page_size,
  }

  var is_adding = false
  var is_renumbering = false

  <title>"Blades"</title>
  <header>
    <hgroup>
      <h1>"Blades"</h1><p>"Every trial blade that's been weighed, and where it is."</p>
    </hgroup>
    <div class="row">
      if @me.allowed.has(:renumber) {
        <button on.click={@is_renumbering = true}>
          <Icon name={icons.tag}/>"Set part numbers"
        </button>
      }
      <button class="primary" on.click={@is_adding = true}>
        <Icon name={icons.plus}/>"Register blades"
      </button>
    </div>
  </header>
  <dl class="stats">
    <div><dt>"Registered"</dt><dd>"{@listed.size}"</dd></div>
    for status in Status.all {
      <div>
        <dt>{status_label(status)}</dt><dd>"{@listed.count(it => it.status == status)}"</dd>
      </div>
    }
  </dl>
  <BladesTable
    listed={@listed}
    query={@query}
    on.query={(@search, @filter, @sort, @page, @page_size) = value.parts()}
  />
  if @is_adding { <RegisterDialog on.close={@is_adding = false}/> }
  if @is_renumbering { <RenumberListDialog on.close={@is_renumbering = false}/> }
}

// The table can't search or filter for a blank, so its rows have this in place of one. A real part
// number is all in capitals.
const no_part_number = "None"

view BladesTable(listed: List<ShownBlade>, query: Query, on.query: Query) {
  live rows = listed.map(it => ShownBlade { ..it, part_number: it.part_number else no_part_number })
  live statuses = Status.all.map(it => FilterOption { value: it.name, label: status_label(it) })
  live part_numbers = part_number_options(listed)
  live columns = [
    data_table.column("serial", "Serial number"),
    data_table.column("part_number", "Part number", options: @part_numbers),
    data_table.column("weight", "Weight (g)"),
    data_table.column("status", "Status", options: @statuses),
    data_table.column("position.rotor_name", "Where"),
    data_table.column("damage", "Damage", cell_class: "wrap"),
  ]
  live table = data_table.table(
    @rows,
    blade => blade.serial,
    @columns,
    query,
    default_sort: "serial",
    on.query: on.query(value),
  )

  <DataTable table={@table} label="Blades" empty="No blades have been registered yet.">
    view cell(blade, field) {
      match field {
        "serial" => <BladeLink serial={blade.serial}/>
        "part_number" if blade.part_number == no_part_number => <span class="muted">
          {no_part_number}
        </span>
        "status" => <BladeBadge status={blade.status}/>
        "position.rotor_name" => <PositionLink position={blade.position}/>
        "damage" => <DamageReports notes={blade.damage} prefix=""/>
        else => "{@table.cell_text(blade, field)}"
      }
    }
  </DataTable>
}

fn part_number_options(listed: [ShownBlade]) -> List<FilterOption> {
  numbers = Set.of(listed.filter_map(blade => blade.part_number)).into_list().sorted()
  ([Text(no_part_number)] + numbers).map(number => FilterOption { value: number, label: number })
}
