// The field for the part numbers that a rotor takes.
import editing { Draft }
import widgets/combobox

pub view PartListField(edit takes: Draft<List<Text>>) {
  live chosen = (@takes.value() else []).map(it => combobox.Option { value: it, label: it })

  <div>
    <label for="takes">"Part numbers that it takes"</label>
    <combobox.MultiSelect
      id="takes"
      form-part={edit @takes}
      allows_custom={true}
      options={[]}
      no_options=""
      chosen={@chosen}
      on.change={@takes.set(value.map(option => copy option.value))}
    />
    <small class="muted">"Up to 8, with commas between. With none, it takes any blade."</small>
  </div>
}
