// How well an incident's promises were kept, in figures and as a bar.
import ../../share/incident { Incident }
import ../../share/promises { Tally, gap_end, open_gap_end, tally }
import ./clock
import ./times { Time }

pub view Scorecard(incident: Incident) {
  <div class="card stack">
    <Figures record={tally(incident, clock.now)}/>
    <WaitBar incident={incident}/>
  </div>
}

pub view Figures(record: Tally, children: view()) {
  <dl class="stats">
    <div>
      <dt>"Promises kept"</dt>
      <dd>
        if record.promise_count() == 0 {
          "None due yet"
        } else {
          "{record.kept} of {record.promise_count()}"
        }
      </dd>
    </div>
    <div>
      <dt>"Minutes waited beyond them"</dt>
      <dd class.missed={record.minutes_late > 0}>{record.minutes_late.with_commas()}</dd>
    </div>
    children()
  </dl>
}

// The silence after one post, split at the time that it promised.
data Wait { promised: Duration, beyond: Duration }

fn waits(incident: Incident, now: Moment) -> List<Wait> {
  var found = List<Wait>()
  for i, post in incident.posts {
    due = post.next_due else continue
    answer = incident.posts.get(i + 1)
    end = if answer is some(next) { gap_end(next) } else { open_gap_end(incident, now) }
    found.push(Wait { promised: max(min(end, due) - post.at, 0s), beyond: max(end - due, 0s) })
  }

  found
}

view WaitBar(incident: Incident) {
  live is_closed = incident.closed_at() is not none

  <figure>
    <div
      class="waits"
      role="img"
      aria-label="The time between posts, and how much of it was overdue"
    >
      for i, wait in waits(incident, clock.now) key i {
        <span class="dot"></span>
        <span class="promised" style.flex-grow="{max(wait.promised.seconds(), 1)}"></span>
        if wait.beyond > 0s {
          <span class="beyond" style.flex-grow="{wait.beyond.seconds()}"></span>
        }
      }
      if @is_closed { <span class="dot"></span> }
    </div>
    <figcaption>
      <Time at={incident.opened_at()}/>
      <span class="legend">
        <span><span class="dot"></span>"A post"</span>
        <span><span class="promised"></span>"As promised"</span>
        <span><span class="beyond"></span>"Overdue"</span>
      </span>
      if @is_closed { <Time at={incident.latest().at}/> } else { <span>"Now"</span> }
    </figcaption>
  </figure>
}
