// The forms for inviting someone and for correcting a name or an address.
import editing { Draft }
import widgets/dialog
import widgets/toasts
import ../../src/people { Person }
import ../../src/roles { Role }
import ./layout { Field }

pub view InviteDialog(is_lead: Bool, on.close) {
  <dialog.Dialog aria-label="Invite someone" on.close={on.close()}>
    <form
      on.submit={
        await Server.people.invite(form)
        toasts.show("They'll get an email with a link to choose a password.", kind: :success)
        on.close()
      }
    >
      <h2>"Invite someone"</h2>
      <Field label="Their name" name="name" required autocomplete="off" autofocus/>
      <Field label="Their email" name="email" type="email" required autocomplete="off"/>
      <label>
        "Their role"
        <select name="role">
          for role in Role.all.filter(it => is_lead or it is :trainee) key role {
            <option value={role}>{role.label}</option>
          }
        </select>
      </label>
      if is_lead {
        <p class="muted">"A training lead can demote or disable any other, including you."</p>
      }
      <footer>
        <button type="button" on.click={on.close()}>"Cancel"</button>
        <button class="primary">"Invite"</button>
      </footer>
    </form>
  </dialog.Dialog>
}

pub view RenameDialog(person: Person, on.close) {
  var draft = Draft.of(person.name)

  <dialog.Dialog aria-label="Rename" on.close={on.close()}>
    <form
      edits={edit @draft}
      key={person.id}
      on.submit={
        await Server.people.rename(person.id, form)
        on.close()
      }
    >
      <h2>"Rename"</h2>
      <Field label="Name for {person.email}" value={edit @draft} required autofocus/>
      <footer>
        <button type="button" on.click={on.close()}>"Cancel"</button>
        <button class="primary">"Save"</button>
      </footer>
    </form>
  </dialog.Dialog>
}

pub view AddressDialog(person: Person, on.close) {
  var draft = Draft.of(person.email)

  <dialog.Dialog aria-label="Correct the address" on.close={on.close()}>
    <form
      edits={edit @draft}
      key={person.id}
      on.submit={
        await Server.people.correct_address(person.id, form)
        toasts.show("The address has been corrected.", kind: :success)
        on.close()
      }
    >
      <h2>"Correct the address"</h2>
      <Field
        label="Email for {person.name}"
        type="email"
        value={edit @draft}
        required
        autocomplete="off"
        autofocus
      />
      <p class="muted">
        if person.is_disabled {
          "The account stays disabled, so no link is sent. To send one, enable it and invite them again."
        } else {
          "Every link to the old address stops working, and a new one goes to this address."
        }
      </p>
      <footer>
        <button type="button" on.click={on.close()}>"Cancel"</button>
        <button class="primary">"Save"</button>
      </footer>
    </form>
  </dialog.Dialog>
}
