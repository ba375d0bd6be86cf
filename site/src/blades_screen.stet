// The register of blades.
import extra/data_table { DataTable }
import ../../src/blades
import ./layout { Field, Shell }

view BladesScreen() at "/blades" in Shell {
  live listed = await Server.blades.list()
  live columns = [data_table.column("serial", "Serial"), data_table.column("weight", "Weight (g)")]
  live table = data_table.table(@listed, blade => blade.serial, @columns)

  <title>"Blades"</title>
  <header><h1>"Blades"</h1></header>
  <form
    on.submit={
      await Server.blades.register(form)
      form.reset()
    }
  >
    <Field label="Serial number" name="serial" required autocomplete="off"/>
    <Field label="Weight in grams" name="weight" required inputmode="decimal" autocomplete="off"/>
    <button class="primary">"Register"</button>
  </form>
  <DataTable table={@table} label="Blades" empty="No blades have been registered yet."/>
}
