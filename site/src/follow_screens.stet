// The screens that a follower's links open. Mail scanners open links too, so each has a button.
import locale
import router
import ../../src/following
import ./layout { Shell }

// The mailed link is /follow#CODE. Opening a second one in the same tab changes only the code.
view ConfirmScreen() at "/follow" in Shell {
  var is_confirmed = false

  <title>"Follow by mail"</title>
  <h1>"Follow by mail"</h1>
  if @is_confirmed and router.fragment().is_empty() {
    <p role="status">"You're following by mail. Each update has a link to stop."</p>
    <p><a href="/" autofocus>"Go to the status page"</a></p>
  } else {
    <form
      class="card short-form"
      key={router.fragment()}
      on.submit={
        await Server.following.confirm(router.fragment(), locale.zone_name())
        @is_confirmed = true
        router.replace("/follow")
      }
    >
      <p>"Confirm, and we'll mail you the updates that you asked for."</p>
      <button class="primary">"Confirm"</button>
      <a href="/">"Go to the status page"</a>
    </form>
  }
}

// The mailed link is /stop#CODE.
view StopScreen() at "/stop" in Shell {
  var was_following: Bool? = none

  <title>"Stop following"</title>
  <h1>"Stop following"</h1>
  if @was_following is not none and router.fragment().is_empty() {
    <p role="status">
      if @was_following == true {
        "You've stopped following, so we won't mail you any more updates."
      } else {
        "This link has nothing left to stop. If you still get updates, use the link in the newest one."
      }
    </p>
    <p><a href="/" autofocus>"Go to the status page"</a></p>
  } else {
    <form
      class="card short-form"
      key={router.fragment()}
      on.submit={
        @was_following = await Server.following.stop(router.fragment())
        router.replace("/stop")
      }
    >
      <p>
        "This ends the mail about every incident that you follow. You can follow again at any time."
      </p>
      <button class="primary">"Stop following"</button>
      <a href="/">"Go to the status page"</a>
    </form>
  }
}
