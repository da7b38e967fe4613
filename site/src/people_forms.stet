// The forms for inviting someone and for giving them a job.
import editing { Draft }
import widgets/dialog { Dialog }
import widgets/toasts
import ../../src/jobs { JobKind }
import ../../src/people { Person }
import ../../src/roles { Role }
import ../../src/stores
import ./layout { Field, FormButtons }

pub view InviteDialog(is_admin: Bool, on.close) {
  <Dialog aria-label="New invitation" on.close={on.close()}>
    <form
      on.submit={
        await Server.people.invite(form)
        toasts.show("The invitation is on its way.", kind: :success)
        on.close()
      }
    >
      <h2>"New invitation"</h2>
      <Field label="Their name" name="name" required autocomplete="off"/>
      <Field label="Their email" name="email" type="email" required autocomplete="off"/>
      <label>
        "Their role"
        <select name="role">
          for role in Role.all.filter(it => is_admin or it is :member) key role {
            <option value={role}>{role.name}</option>
          }
        </select>
      </label>
      <small class="muted">
        "A member can be made a driver or a receiver as soon as they're invited."
        if is_admin {
          " An admin can demote or disable any other admin, including you."
        }
      </small>
      <FormButtons submit="Invite" on.cancel={on.close()}/>
    </form>
  </Dialog>
}

pub view JobDialog(person: Person, on.close) {
  live listed = Server.stores.list()
  var draft = Draft.of(person.job)

  <Dialog aria-label="A job for {person.name}" on.close={on.close()}>
    <form
      edits={edit @draft}
      key={person.id}
      on.submit={
        await Server.jobs.assign(person.id, form)
        on.close()
      }
    >
      <h2>"A job for {person.name}"</h2>
      <label>
        "Their job"
        <select value={edit @draft.kind}>
          for kind in JobKind.all { <option value={kind.name}>{kind.label}</option> }
        </select>
      </label>
      if @draft.kind.value() is some(:receiver) and @listed is some(choices) {
        <label>
          "Their store"
          <select value={edit @draft.store_id}>
            <option value="">"Choose a store"</option>
            for choice in choices { <option value={choice.id}>{choice.store.name}</option> }
          </select>
        </label>
      }
      <FormButtons submit="Save" on.cancel={on.close()}/>
    </form>
  </Dialog>
}
