// A user's own account, and for a manager, the service's name.
import editing { Draft }
import widgets/toasts
import ../../src/account { UserName }
import ../../src/service { ServiceName }
import ./layout { Field, Shell }

view AccountScreen() at "/account" in Shell {
  live role = await Server.account.my_role()
  live me = await Server.account.me()
  live service_name = await Server.service.name()

  <title>"Settings"</title>
  <hgroup><h1>"Settings"</h1><p>"Your role is {@role.name}."</p></hgroup>
  <div class="two-columns">
    <div class="stack">
      if @me is some(me) {
        <NameForm name={me.name}/>
        if me.is_manager { <ServiceForm name={@service_name}/> }
      }
    </div>
    <PasswordForm/>
  </div>
}

view NameForm(name: UserName) {
  var draft = Draft.of(name)

  <form
    class="card"
    edits={edit @draft}
    key={1}
    on.submit={
      await Server.account.rename(form)
      toasts.show("Your name has been changed.", kind: :success)
    }
  >
    <Field label="Your name" value={edit @draft} required autocomplete="name"/>
    <button>"Change your name"</button>
  </form>
}

view ServiceForm(name: ServiceName) {
  var draft = Draft.of(name)

  <form
    class="card"
    edits={edit @draft}
    key={1}
    on.submit={
      await Server.service.rename(form)
      toasts.show("Visitors now see the new name.", kind: :success)
    }
  >
    <Field label="The service's name" value={edit @draft} required autocomplete="off"/>
    <button>"Rename the service"</button>
  </form>
}

view PasswordForm() {
  <form
    class="card"
    on.submit={
      await Server.account.change_password(form)
      form.reset()
      toasts.show("Your password has been changed.", kind: :success)
    }
  >
    <Field
      label="Current password"
      name="old_password"
      type="password"
      required
      autocomplete="current-password"
    />
    <Field
      label="New password"
      name="new_password"
      type="password"
      required
      autocomplete="new-password"
    />
    <button>"Change password"</button>
  </form>
}
