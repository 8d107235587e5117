// These call the server directly, as anyone could.
import tasks
import server/scenarios { anonymous, kill, start, wait }
import ../share/promises { Tally, tally }
import ./helpers/incidents { catch_up, closing, opened, promising, published }
import ./helpers/team { invited }
import ./main { play }
import ./people
import ./status

with scenarios

test "a late post stays on the record, whatever follows it" {
  play(() => {
    (ann, _) = invited("ann")
    id = opened(ann, 15)
    wait(21m)
    ann.send(Server.posting.publish(id, promising(120)))
    ann.send(Server.posting.publish(id, closing()))

    // A scene starts just past the minute, so a seventh minute had begun.
    expect tally(published(id), Clock.now()) == Tally { kept: 1, missed: 1, minutes_late: 7 }
    expect anonymous().send(Server.status.open_incidents()).is_empty()
    expect ann.send(Server.posting.publish(id, promising(5))) fails e
      and e.message.contains("has been closed")
  })
}

test "a visitor can't post, and nor can someone who has left" {
  play(() => {
    ((ann, ann_id), (meg, _)) = (invited("ann"), invited("meg", :manager))
    id = opened(ann, 15)
    meg.send(Server.people.set_disabled(ann_id, true))
    for outsider in [anonymous(), ann] {
      expect opened(outsider, 15) fails e and e.kind is :signed_out
      expect outsider.send(Server.posting.publish(id, closing())) fails e and e.kind is :signed_out
    }

    expect meg.send(Server.posting.publish("no-such-id", closing())) fails e
      and e.kind is :not_found
  })
}

test "a promise runs late while the server is down" {
  play(() => {
    (ann, _) = invited("ann")
    id = opened(ann, 15)
    kill()
    wait(24m)
    start([])
    ann.send(Server.posting.publish(id, closing()))
    expect tally(published(id), Clock.now()) == Tally { missed: 1, minutes_late: 10 }
  })
}

test "a post is published once, even if the server crashes or its disk fails" {
  play(() => {
    (ann, _) = invited("ann")
    id = opened(ann, 15)
    same_call = ann.with_header("idempotency-key", "second-post")
    _ = simulate(() => same_call.post_call(Server.posting.publish(id, promising(30))))
    same_call.send(Server.posting.publish(id, promising(30)))
    expect published(id).posts.size == 2
  })
}

test "a responder has to read a colleague's newer post, even on their own incident" {
  play(() => {
    ((ann, _), (bo, _)) = (invited("ann"), invited("bo"))
    (id, other_id) = (opened(ann, 15), opened(ann, 15))
    update = each(promising(30), closing())
    catch_up(bo, other_id)
    expect bo.send(Server.posting.publish(id, update)) fails e and e.message.contains("Read theirs")
    catch_up(bo, id)
    bo.send(Server.posting.publish(id, promising(30)))

    expect ann.send(Server.posting.publish(id, update)) fails e
      and e.message.contains("Read theirs")
    expect ann.send(Server.posting.mark_read(id, Seen.of(each(1, 3)))) fails e
      and e.message.contains("Read that one too")
    catch_up(ann, id)
    ann.send(Server.posting.publish(id, update))
    expect published(id).posts.size == 3
  })
}

test "of four responders who publish at once, only one gets through" {
  play(() => {
    team = ["ann", "bo", "cy", "di"].map(name => invited(name).0)
    id = opened(team[0], 15)
    for responder in team { catch_up(responder, id) }
    replies = simulate(only: [], () => {
      tasks.map_index(team.size, i => team[i].post_call(Server.posting.publish(id, promising(30))))
    })

    expect replies.count(reply => reply.status() == 200) == 1
    expect replies.count(reply => reply.contains("Read theirs first")) == 3
    expect published(id).posts.size == 2
  })
}
