// Where a manager enters or edits a change.
import calls { Edit }
import editing { Draft }
import router
import time
import ../../share/fiji_time
import ../../share/money { dollars }
import ../../share/planning { charter_days }
import ../../src/change { Request }
import ../../src/changes
import ../../src/family
import ../../src/sailings
import ../../src/setbacks
import ../../src/weddings
import ./change_fields { ChangeFields }
import ./known_setbacks { known_setbacks }
import ./layout { Shell }
import ./parts { BackLink, FormButtons }

view NewChangeScreen(id: Text) at "/weddings/{id}/new-change" in Shell {
  live listed = await Server.weddings.one(id)
  live relatives = await Server.family.list(id)
  live charter_fee = await Server.sailings.charter_fee()
  var today = fiji_time.date(Clock.now())
  var draft = Draft<Request>.blank().preset((edit new) => {
    new.need.cargo.set(:flowers)
    new.need.needed_by.set(suggested_day(@listed.wedding.day, @today))
  })

  <title>"New change"</title>
  <hgroup>
    <BackLink href="/weddings/{id}" label={@listed.wedding.couple}/>
    <h1>"New change"</h1>
    <p>
      "If no sailing can bring it in time, a {dollars(@charter_fee)} charter fee is added once it's needed within {charter_days} days."
    </p>
  </hgroup>
  <form
    class="change-form"
    edits={edit @draft}
    key={id}
    on.submit={
      change_id = await Server.changes.enter(id, form)
      router.push("/changes/{change_id}")
    }
  >
    <ChangeFields request={edit @draft} relatives={@relatives} wedding_day={@listed.wedding.day}/>
    <FormButtons save="Ask for approval" on.cancel={router.push("/weddings/{id}")}/>
  </form>
}

// A boat that comes on the wedding day may come after the ceremony, so this is the day before.
fn suggested_day(wedding_day: time.Date, today: time.Date) -> time.Date {
  eve = wedding_day.plus_days(-1) else wedding_day
  if eve < today { today } else { eve }
}

view EditChangeScreen(
  wedding_id: Text,
  id: Text,
) at "/weddings/{wedding_id}/edit-change/{id}" in Shell {
  live saved = await Server.changes.one(id)
  live relatives = await Server.family.list(wedding_id)
  live known_at_first = await Server.setbacks.line_counts(wedding_id)
  live known = known_setbacks(wedding_id, @known_at_first)
  var draft = Draft.of(@saved.request)

  fn save(edited: Edit<Request>) {
    await @known.send(it => await Server.changes.revise(id, edited, known: it))
    router.push("/changes/{id}")
  }

  <title>"Edit the change"</title>
  <hgroup>
    <BackLink href="/changes/{id}" label={@saved.request.title}/>
    <h1>"Edit the change"</h1>
    <p>
      "Anyone whose share goes up is asked again. If you alter what's wanted, or either day, everyone is."
    </p>
  </hgroup>
  <form class="change-form" edits={edit @draft} key={id} on.submit={await save(form)}>
    <ChangeFields
      request={edit @draft}
      relatives={@relatives}
      wedding_day={@saved.wedding_day}
      saved={@saved.request.need}
      shared_id={@saved.terms.berth.map(_ => copy id)}
    />
    <FormButtons save="Save" on.cancel={router.push("/changes/{id}")}/>
  </form>
}
