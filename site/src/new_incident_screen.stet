// Opening an incident, which publishes its first post.
import router
import widgets/toasts
import ../../share/incident { Title }
import ../../src/desk
import ../../src/posting
import ./layout { Field, Shell }
import ./update_fields { Entries, UpdateFields }

view NewIncidentScreen() at "/desk/new" in Shell {
  live queue = await Server.desk.queue()
  live follower_count = await Server.desk.follower_count(none)

  fn open(title: Title, entries: Entries) {
    id = await Server.posting.open(title, entries.update())
    toasts.show("It's on the status page.", kind: :success)
    router.replace("/desk/incidents/{id}")
  }

  <title>"Open an incident"</title>
  <hgroup>
    <h1>"Open an incident"</h1>
    <p>"It's public at once, and it's yours until a manager hands it over."</p>
  </hgroup>
  <div class="two-columns">
    // allow(unchecked-edit): it shows a saved count, but only ever adds an incident.
    <form class="card" key={1} on.submit={await open(form)}>
      <Field
        label="What's wrong?"
        name="title"
        placeholder="A headline, such as “Checkout is failing”"
        required
        autofocus
        autocomplete="off"
      />
      <UpdateFields follower_count={@follower_count}/>
    </form>

    // Two people often notice the same outage at once.
    if not @queue.is_empty() {
      <aside class="stack">
        <h2>"Is it already open?"</h2>
        <ul class="list">
          for queued in @queue key queued.open.id {
            <li>
              <div>
                <a href="/desk/incidents/{queued.open.id}">{queued.open.title}</a>
                <small>{queued.ownership.owner.name}</small>
              </div>
            </li>
          }
        </ul>
      </aside>
    }
  </div>
}
