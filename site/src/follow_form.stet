// Asking to follow one incident by mail, or all of them.
import ../../src/following
import ./layout { Field }

pub view FollowForm(incident_id: Text? = none) {
  var is_sent = false

  <form
    class="card follow"
    aria-label="Follow by mail"
    key={incident_id else ""}
    on.submit={
      @is_sent = false
      await Server.following.ask(incident_id, form)
      @is_sent = true
    }
  >
    <hgroup>
      <h2>"Follow by mail"</h2>
      <p>
        if incident_id is none {
          "Get every update on all incidents, present and future."
        } else {
          "Get every update on this incident."
        }
      </p>
    </hgroup>
    <div>
      <div class="entry">
        // With type="email", a browser would refuse some addresses that the server takes.
        <Field
          label="Your email"
          name="email"
          inputmode="email"
          autocomplete="email"
          autocapitalize="none"
          required
        />
        <button class="primary">"Follow"</button>
      </div>
      <p role="status">
        if @is_sent { "Check your mail for a link to confirm." }
      </p>
    </div>
  </form>
}
