// An incident's posts, newest first, each with the promise that it answered.
import ../../share/incident { Post }
import ../../share/promises { minutes_late }
import ./times { Time }

// The team's screen passes each post's author.
pub view Timeline(posts: [Post], authors: [Text] = []) {
  <ol class="timeline">
    for i in reverse 0..posts.size key i {
      <Entry post={posts[i]} author={authors.get(i)}/>
    }
  </ol>
}

view Entry(post: Post, author: Str?) {
  live minutes = minutes_late(post)

  <li class.was-late={@minutes > 0} class.was-kept={post.was_due is not none and @minutes == 0}>
    <div class="row">
      <h3>{post.stage.label}</h3>
      <span class="muted">
        // Without its seconds, a post that only just missed its promise would look punctual.
        <Time at={post.at} time_style={if @minutes > 0 { :medium } else { :short }}/>
        if post.stage != :resolved { " · {post.impact.label}" }
        if author is some(name) { " · {name}" }
      </span>
    </div>
    <p class="post-text">{post.text}</p>
    <div class="row">
      if post.was_due is some(due) {
        <span class="badge {if @minutes > 0 { "danger" } else { "success" }}">
          <span>
            "Promised by " <Time at={due}/>
            if @minutes > 0 { ", {@minutes} min late" } else { ", kept" }
          </span>
        </span>
      }
      if post.next_due is some(due) {
        <small class="muted">"Next update by " <Time at={due}/></small>
      }
    </div>
  </li>
}
