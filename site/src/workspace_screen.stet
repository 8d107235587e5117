// One incident as the team works on it: what has been said, beside the form for what's next.
import calls
import widgets/dialog
import widgets/toasts
import ../../src/desk { Workspace }
import ../../src/posting
import ./incident_screen { IncidentHeading }
import ./layout { Shell }
import ./ownership { HandoverLog, Owner }
import ./scorecard { Scorecard }
import ./timeline { Timeline }
import ./update_fields { Entries, UpdateFields }

view WorkspaceScreen(id: Text) at "/desk/incidents/{id}" in Shell {
  live work = await Server.desk.workspace(id)
  live follower_count = await Server.desk.follower_count(id)
  live posts = @work.incident.posts
  live is_open = @work.incident.closed_at() is none
  live read_count = if @is_open { @work.read_count } else { @posts.size }

  <title>"{@work.incident.title} · Desk"</title>
  <IncidentHeading incident={@work.incident}>
    <div class="row">
      <Owner id={id} title={@work.incident.title} ownership={@work.ownership}/>
      <a class="end" href="/incidents/{id}">"Public page"</a>
    </div>
  </IncidentHeading>
  if @read_count < @posts.size { <UnreadNotice count={@posts.size - @read_count}/> }
  <div class="two-columns">
    if @is_open {
      <Composer id={id} work={@work} follower_count={@follower_count}/>
    } else {
      <Scorecard incident={@work.incident}/>
    }
    <div class="stack" tabindex="-1">
      if not @work.handovers.is_empty() { <HandoverLog handovers={@work.handovers}/> }
      <h2>"What customers have been told"</h2>
      if @read_count < @posts.size { <UnreadPosts id={id} work={@work}/> }
      <Timeline posts={@posts[..@read_count]} authors={@work.authors}/>
    </div>
  </div>

  // This comes last so that, on a phone, it isn't between the form and the posts to read.
  if @is_open { <Scorecard incident={@work.incident}/> }
}

view Composer(id: Text, work: Workspace, follower_count: Int) {
  live obstacle: Text? = match work.authors[work.read_count..] {
    [] => none
    [author] => "Read {author}'s post before you publish."
    unread => "Read the {unread.size} new posts before you publish."
  }

  // allow(unchecked-edit): it suggests the latest stage and impact, but only ever adds a post.
  <form class="card" key={id} on.submit={if await publish(id, form) { form.reset() }}>
    <UpdateFields
      follower_count={follower_count}
      latest={work.incident.latest()}
      obstacle={@obstacle}
    />
  </form>
}

// Returns false if they think better of closing the incident.
fn publish(id: Text, entries: Entries) -> Bool {
  if entries.stage == :resolved {
    detail = "Its record of promises becomes final, and it can't be reopened."
    if not await dialog.confirm("Close this incident?", detail, accept: "Close it") { return false }
  }

  await Server.posting.publish(id, entries.update())
  toasts.show("Published.", kind: :success)
  true
}

// This only shows on a narrow screen, where the posts are below the form and not beside it.
view UnreadNotice(count: Int) {
  <div class="unread-notice row">
    <strong>"{count.with_noun("unread post", "unread posts")}"</strong>
    <button
      class="small end"
      on.click={
        Window.focus("unread")
        Window.scroll_to("unread")
      }
    >
      "Jump to unread"
    </button>
  </div>
}

// The button comes after the posts, so that nobody reaches it without passing them.
view UnreadPosts(id: Text, work: Workspace) {
  live decision = calls.deciding_on(Int(work.incident.posts.size))

  <div id="unread" class="unread stack" tabindex="-1">
    <strong role="alert">"New to you"</strong>
    <Timeline
      posts={work.incident.posts[work.read_count..]}
      authors={work.authors[work.read_count..]}
    />
    <button class="primary" on.click={await Server.posting.mark_read(id, @decision.seen)}>
      "I've read this"
    </button>
  </div>
}
