// Who owns an incident, how it came to them, and a manager's way to change that.
import avatar { Avatar }
import calls { Seen }
import widgets/dialog
import widgets/toasts
import ../../src/desk { Ownership, PastHandover }
import ../../src/handovers
import ./times { Time }

pub view Owner(id: Text, title: Text, ownership: Ownership) {
  live owner = ownership.owner
  live colleagues = Server.handovers.colleagues()
  live decision = calls.deciding_on(ownership.handover_count)
  var is_choosing = false

  <span class="muted">"Owner"</span>
  <Avatar name={@owner.name}/>
  <span class="owner">
    {@owner.name} if ownership.is_mine { " (you)" }
  </span>
  if @colleagues is some(team) and not team.any(it => it.id == @owner.id) {
    <span class="badge danger">"Can no longer sign in"</span>
  }
  if ownership.may_hand_over {
    <button class="link" aria-label="Hand over {title}" on.click={@is_choosing = true}>
      "Hand over"
    </button>
  }
  if @is_choosing {
    <HandoverDialog
      id={id}
      title={title}
      ownership={ownership}
      shown={@decision.seen}
      on.close={@is_choosing = false}
    />
  }
}

view HandoverDialog(id: Text, title: Text, ownership: Ownership, shown: Seen<Int>, on.close) {
  live colleagues = Server.handovers.colleagues()
  live queue = Server.desk.queue()
  live others = (@colleagues else []).filter(it => it.id != ownership.owner.id)

  // A plain Dialog would close at a click outside it, and lose the note.
  <dialog.AlertDialog aria-label="Hand over this incident" on.close={on.close()}>
    <form
      on.submit={
        await Server.handovers.hand_over(id, shown, form)
        toasts.show("Handed over.", kind: :success)
        on.close()
      }
    >
      <hgroup>
        <h2>"Hand over “{title}”"</h2>
        <p>"{ownership.owner.name} has it now. Its promise stays as it is."</p>
      </hgroup>
      <fieldset name="to_id">
        <legend>"Who takes it?"</legend>
        if @colleagues is not none and @others.is_empty() {
          <p class="empty">"Nobody else has joined yet."</p>
        }
        for colleague in @others {
          load = (@queue else []).count(it => it.ownership.owner.id == colleague.id)
          <label>
            <input type="radio" name="to_id" value={colleague.id} required/>
            <span>
              {colleague.name} if load > 0 { <span class="muted">" · has {load} open"</span> }
            </span>
          </label>
        }
      </fieldset>
      <div>
        <label>
          "Note for the team"
          <textarea name="note" rows="3" placeholder="Optional. Visitors never see it."></textarea>
        </label>
      </div>
      <footer>
        <button type="button" on.click={on.close()}>"Cancel"</button>
        <button class="primary" disabled={@others.is_empty()}>"Hand it over"</button>
      </footer>
    </form>
  </dialog.AlertDialog>
}

pub view HandoverLog(handovers: [PastHandover]) {
  <div class="card stack">
    <h2>"Handovers"</h2>
    <ul class="list handovers">
      for i in reverse 0..handovers.size key i {
        handover = handovers[i]
        <li>
          <div>
            "{handover.from} → {handover.to}"
            <small><Time at={handover.at}/> " · by {handover.manager}"</small>
            if not handover.note.is_blank() { <p class="post-text">{handover.note}</p> }
          </div>
        </li>
      }
    </ul>
  </div>
}
