// The forms for a store's details.
import editing { Draft }
import widgets/dialog
import ../../share/hours { Hours }
import ../../share/supermarket { Store }
import ../../src/dock
import ../../src/stores
import ./layout { Field, FormButtons }

pub view NewStoreDialog(on.close) {
  var draft = Draft<Store>.blank()

  <dialog.Dialog aria-label="New store" on.close={on.close()}>
    <form
      edits={edit @draft}
      key="new"
      on.submit={
        _ = await Server.stores.add(form)
        on.close()
      }
    >
      <h2>"New store"</h2>
      <StoreFields store={edit @draft}/>
      <FormButtons submit="Add" on.cancel={on.close()}/>
    </form>
  </dialog.Dialog>
}

pub view EditStoreDialog(listed: stores.ListedStore, on.close) {
  var draft = Draft.of(listed.store)

  <dialog.Dialog aria-label="Edit store" on.close={on.close()}>
    <form
      edits={edit @draft}
      key={listed.id}
      on.submit={
        await Server.stores.update(listed.id, form)
        on.close()
      }
    >
      <h2>"Edit store"</h2>
      <StoreFields store={edit @draft}/>
      <NewHoursNotice/>
      <FormButtons submit="Save" on.cancel={on.close()}/>
    </form>
  </dialog.Dialog>
}

pub view UsualHoursDialog(store_id: Text, hours: Hours, on.close) {
  var draft = Draft.of(hours)

  <dialog.Dialog aria-label="Usual hours" on.close={on.close()}>
    <form
      edits={edit @draft}
      key={store_id}
      on.submit={
        await Server.dock.set_hours(store_id, form)
        on.close()
      }
    >
      <h2>"Usual hours"</h2>
      <HoursFields hours={edit @draft}/>
      <NewHoursNotice/>
      <FormButtons submit="Save" on.cancel={on.close()}/>
    </form>
  </dialog.Dialog>
}

view NewHoursNotice() {
  <p class="alert">
    "Planned deliveries will follow new hours, unless the driver has already left for the store. If a delivery's hours change, any offer to stay open for it lapses."
  </p>
}

view StoreFields(edit store: Draft<Store>) {
  <Field label="Name" value={edit @store.name} required autofocus/>
  <HoursFields hours={edit @store.hours}/>
  <small class="muted">
    "Once they're saved, only the store's own receiver can extend these hours. For a dock that never closes, enter the same time twice."
  </small>
  <div class="pair">
    <Field label="Minutes to unload" type="number" value={edit @store.unloading} required/>
    <Field label="Dock phone" type="tel" value={edit @store.phone}/>
  </div>
  <Field label="Directions for drivers" value={edit @store.directions}/>
}

view HoursFields(edit hours: Draft<Hours>) {
  <div class="pair">
    <Field label="Dock opens" type="time" value={edit @hours.opens} required/>
    <Field label="Dock closes" type="time" value={edit @hours.closes} required/>
  </div>
}
