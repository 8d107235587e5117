// The fields of a post, for both the form that opens an incident and the one that follows it up.
import ../../share/incident { Impact, Post, PostText, Stage }
import ../../src/updates { Deadline, Update }
import ./clock
import ./times { Time }

pub table Pace | label: Str   | minutes: Int? {
  quarter_hour | "15 min"     | 15
  half_hour    | "30 min"     | 30
  hour         | "1 hour"     | 60
  two_hours    | "2 hours"    | 120
  set_time     | "A set time" | none
}

const usual_pace = Pace.half_hour

// What these fields give their form. A closing post has no fields for `next` or `next_at`.
pub data Entries { text: PostText, stage: Stage, impact: Impact, next: Pace?, next_at: Moment? }

pub fn Entries.update(self) -> Update {
  next: Deadline? = match (@next?.minutes, @next_at) {
    (some(minutes), _) => :in_minutes(minutes)
    (none, some(time)) => :at(time)
    (none, none) => none
  }

  Update { text: @text, stage: @stage, impact: @impact, next }
}

// `latest` is none for a new incident. While there's an `obstacle`, it's shown, and they can't
// publish.
pub view UpdateFields(follower_count: Int, latest: Post? = none, obstacle: Str? = none) {
  var picked_stage: Stage? = none
  live first_stage = latest?.stage else :investigating
  live is_closing = @picked_stage == :resolved

  <div>
    <label>
      "What do you know so far?"
      <textarea
        name="text"
        rows="4"
        required
        placeholder="What customers will notice, and what you're doing about it"
      ></textarea>
    </label>
  </div>
  <fieldset name="stage" class="chips">
    <legend>"Stage"</legend>
    for stage in Stage.all if stage != :resolved or latest is not none {
      <label>
        <input
          type="radio"
          name="stage"
          value={stage.name}
          checked={stage == @first_stage}
          on.change={@picked_stage = stage}
          on.reset={@picked_stage = none}
        />
        {stage.label}
      </label>
    }
  </fieldset>
  <fieldset name="impact" class="chips" hidden={@is_closing}>
    <legend>"Impact"</legend>
    for impact in Impact.all {
      <label>
        <input
          type="radio"
          name="impact"
          value={impact.name}
          checked={impact == (latest?.impact else :degraded)}
        />
        {impact.label}
      </label>
    }
  </fieldset>
  if @is_closing {
    <p class="alert success">"This post closes the incident, so it promises nothing more."</p>
  } else {
    <PromiseFields/>
  }
  <footer>
    <small class="muted" class.warning={obstacle is not none}>
      {obstacle else "A post can't be edited or taken back."}
    </small>
    <div class="row">
      <small class="muted audience">
        "Will be mailed to {follower_count.with_noun("address", "addresses")}"
      </small>
      <button class="primary" disabled={obstacle is not none}>
        if @is_closing { "Publish and close" } else { "Publish" }
      </button>
    </div>
  </footer>
}

view PromiseFields() {
  var picked = usual_pace

  <fieldset name="next" class="chips">
    <legend>"When will you post next?"</legend>
    for pace in Pace.all {
      <label>
        <input
          type="radio"
          name="next"
          value={pace.name}
          checked={pace == usual_pace}
          on.change={@picked = pace}
          on.reset={@picked = usual_pace}
        />
        {pace.label}
      </label>
    }
    <div class="outcome">
      if @picked.minutes is some(minutes) {
        "Visitors will read: "
        <strong>"Next update by " <Time at={clock.now + 1m * minutes}/></strong>
      } else {
        <SetTimeField/>
      }
    </div>
  </fieldset>
}

view SetTimeField() {
  // This is a var, so that it's worked out as the field appears, and then holds still.
  var suggested_time = (clock.now + 3h).round_up(1h)

  <input
    type="datetime-local"
    name="next_at"
    value={@suggested_time}
    aria-label="Time of the next update"
    required
  />
}
