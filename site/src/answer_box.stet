// A payer's own share of a change, with their buttons to approve or decline it.
import calls
import widgets/dialog { Dialog }
import widgets/toasts
import ../../share/money { dollars }
import ../../src/answers
import ../../src/change { Status }
import ../../src/shown { Ask }
import ./parts { FormButtons }

pub view AnswerBox(title: Str, status: Status, ask: Ask) {
  live decision = calls.deciding_on(ask)
  live amount = dollars(ask.share.total())
  live may_answer = status is not :overdue | :ordered | :withdrawn
  var is_declining = false

  fn approve() {
    thanks = "Vinaka! You approved {@amount} for {title}."
    await Server.answers.approve(@decision.seen)
    toasts.show(thanks, kind: :success)
  }

  <div class="answer-box">
    <div>
      <p class="muted">"Your share"</p>
      <p class="amount">{@amount}</p>
      <p class="explanation">{explain(status, ask)}</p>
    </div>
    <div class="row">
      if @may_answer and ask.standing is not :declined {
        <button aria-label="Decline {title}" on.click={@is_declining = true}>"Decline"</button>
      }
      if @may_answer and ask.standing is not :agreed {
        <button
          class="primary"
          aria-label="Approve {@amount} for {title}"
          on.click={await approve()}
        >
          "Approve {@amount}"
        </button>
      }
    </div>
  </div>
  if @is_declining {
    <Dialog aria-label="Decline your share" on.close={@is_declining = false}>
      <form
        on.submit={
          await Server.answers.decline(@decision.seen, form)
          @is_declining = false
        }
      >
        <h2>"Decline your share of {title}?"</h2>
        <p>"It won't be ordered as it stands. You can change your mind later."</p>
        <label>
          "Reason (optional)"
          <textarea name="reason" aria-label="Reason"></textarea>
          <small>"The manager, the couple and the other payers can read this."</small>
        </label>
        <FormButtons save="Decline my share" on.cancel={@is_declining = false}/>
      </form>
    </Dialog>
  }
}

fn explain(status: Status, ask: Ask) -> Text {
  if status is :ordered { return "This has been ordered, and is on your bill." }
  if status is :overdue {
    return "This wasn't ordered in time, and isn't on your bill."
  }

  if status is :awaiting_others {
    return "You've approved this. It's waiting for others on the shared charter, and goes on your bill when that's ordered."
  }

  if ask.standing is :agreed {
    return "You've approved this. It goes on your bill when it's ordered."
  }

  if ask.standing is :declined {
    return "You've declined this, so it won't be ordered as it stands."
  }

  if ask.approved is some(approved) {
    var causes = List<Text>()
    if ask.share.goods > approved.goods { causes.push("your part of the cost has gone up") }
    if ask.share.charter > approved.charter {
      causes.push(
        if approved.charter == 0 {
          "it now needs a charter boat"
        } else {
          "your part of the charter fee has gone up"
        }
      )
    }

    cause = causes.join(" and ")
    return "You approved {dollars(approved.total())}, but {cause}, so we're asking again."
  }

  if ask.share.charter > 0 {
    return "This includes {dollars(ask.share.charter)} of the charter fee."
  }

  "You'll never be charged more than you approve."
}
