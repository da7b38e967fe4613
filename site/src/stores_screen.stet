// The dispatchers' list of stores.
import calls
import fields
import icons { Icon }
import extra/data_table { DataTable }
import widgets/dialog
import ../../src/stores { ListedStore }
import ./layout { Shell }
import ./store_forms { EditStoreDialog, NewStoreDialog }

view StoresScreen() at "/stores" in Shell {
  live listed = await Server.stores.list()
  var is_adding = false

  <title>"Stores"</title>
  <header>
    <hgroup>
      <h1>"Stores"</h1><p>"Where the trucks go, and when each dock can take them."</p>
    </hgroup>
    <button class="primary" on.click={@is_adding = true}>
      <Icon name={icons.plus}/>"Add a store"
    </button>
  </header>
  if @listed.is_empty() {
    <div class="empty">
      <Icon name={icons.store}/>
      <h2>"No stores yet"</h2>
      <p>"Add each store once, and then use it in any run."</p>
    </div>
  } else {
    <StoreTable listed={@listed}/>
  }
  if @is_adding { <NewStoreDialog on.close={@is_adding = false}/> }
}

data Row {
  id: Text,
  name: Text,
  directions: Text,
  hours: Text,
  unloading: Int,
  phone: Text,
  receivers: Text,
}

Row is fields.Fields

fn Row.new(listed: ListedStore) -> Row {
  store = listed.store
  Row {
    id: listed.id,
    name: store.name,
    directions: store.directions,
    hours: store.hours.text(),
    unloading: store.unloading,
    phone: store.phone,
    receivers: listed.receivers.join(", "),
  }
}

view StoreTable(listed: List<ListedStore>) {
  live columns = [
    data_table.column("name", "Store", cell_class: "wrap", also_shows: ["directions"]),
    data_table.column("hours", "Receives"),
    data_table.column("unloading", "Unloading"),
    data_table.column("phone", "Phone", sortable: false),
    data_table.column("receivers", "Receivers", cell_class: "wrap"),
    data_table.actions_column("Changes", width: 96),
  ]
  live table = data_table.table(listed.map(it => Row(it)), row => row.id, @columns)
  var edited_id: Text? = none

  <DataTable table={@table} label="Stores">
    view cell(row, field) {
      match field {
        "name" => <div class="titled">
          <strong>{row.name}</strong><small>{row.directions}</small>
        </div>
        "unloading" => "{row.unloading} min"
        "receivers" if row.receivers.is_empty() => <a class="warning" href="/people">"None yet"</a>
        "actions" => if listed.first_where(it => it.id == row.id) is some(found) {
          <StoreButtons listed={found} on.change={@edited_id = row.id}/>
        }
        else => "{@table.cell_text(row, field)}"
      }
    }
  </DataTable>
  if listed.first_where(it => it.id == @edited_id) is some(edited) {
    <EditStoreDialog listed={edited} on.close={@edited_id = none}/>
  }
}

view StoreButtons(listed: ListedStore, on.change) {
  live name = listed.store.name
  live decision = calls.deciding_on(listed.store)

  <button class="ghost icon small" aria-label="Edit {@name}" on.click={on.change()}>
    <Icon name={icons.pencil}/>
  </button>
  <button
    class="ghost icon small"
    aria-label="Remove {@name}"
    on.click={
      if await dialog.confirm("Remove {@name}?", accept: "Remove", is_destructive: true) {
        await Server.stores.remove(listed.id, @decision.seen)
      }
    }
  >
    <Icon name={icons.trash}/>
  </button>
}
