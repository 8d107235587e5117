// Shows the post that "No news yet" would make, and publishes it or says why it can't.
import calls { Seen }
import widgets/dialog
import widgets/toasts
import ../../src/desk
import ../../src/no_news { Offer }
import ./times { Time }

type Step = asking | confirming(Offer) | refused(Text)

pub view NoNewsDialog(id: Text, title: Text, on.close) {
  // The offer is fetched once. If it were live, a second tab would move on to the next promise, and
  // its Publish would post again.
  var step = Step.asking
  live follower_count = Server.desk.follower_count(id)

  // A request that's on its way can't be called back, so there's no Cancel until it's answered.
  var is_sending = false

  task ask {
    offer = await Server.no_news.offer(id) catch e {
      @step = :refused(e.message)
      return
    }

    @step = :confirming(offer)
  }

  fn publish(offer: Offer) {
    @is_sending = true

    // allow(unchecked-edit): no refresh changes the offer, so it's still as they read it.
    await Server.no_news.publish(id, Seen.of(offer)) catch e {
      @is_sending = false

      // After a bad connection, they can press again.
      if e.kind is not :invalid { fail e }
      @step = :refused(e.message)
      return
    }

    toasts.show("Published.", kind: :success)
    await on.close()
  }

  <dialog.AlertDialog aria-label="No news yet" on.close={if not @is_sending { on.close() }}>
    <form on.submit={if @step is :confirming(offer) { await publish(offer) }}>
      <h2>"No news yet on “{title}”"</h2>
      match @step {
        :asking => <div class="spinner" role="status" aria-label="Loading"></div>
        :confirming(offer) => {
          <div class="card stack">
            <p class="post-text">{offer.text}</p>
            <strong>"Next update by " <Time at={offer.next_due}/></strong>
          </div>
          if @follower_count is some(count) {
            <small class="muted">
              "Will be mailed to {count.with_noun("address", "addresses")}"
            </small>
          }
        }
        :refused(reason) => <p class="alert warning" role="alert">
          "This wasn't published. {reason}"
        </p>
      }
      <footer>
        <button type="button" disabled={@is_sending} on.click={on.close()}>"Cancel"</button>
        if @step is :refused(_) {
          <a class="button primary" href="/desk/incidents/{id}">"Go to the incident"</a>
        } else {
          <button class="primary" disabled={@step is :asking or @follower_count is none}>
            "Publish"
          </button>
        }
      </footer>
    </form>
  </dialog.AlertDialog>
}
