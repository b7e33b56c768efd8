// The weddings that someone may open.
import editing { Draft }
import icons { Icon }
import locale
import router
import time
import widgets/dialog { Dialog }
import ../../share/fiji_time
import ../../src/account
import ../../src/weddings { ListedWedding, Wedding }
import ./layout { Field, Shell }
import ./parts { DateTile, FormButtons }

view WeddingsScreen() at "/weddings" in Shell {
  live listed = await Server.weddings.list()
  live is_manager = await Server.account.is_manager()
  var today = fiji_time.date(Clock.now())
  live coming = @listed.filter(it => it.wedding.day >= @today)
  live past = @listed.filter(it => it.wedding.day < @today).reversed()
  var is_adding = false

  <title>"Weddings"</title>
  <header>
    <h1>"Weddings"</h1>
    if @is_manager {
      <button class="primary" on.click={@is_adding = true}>
        <Icon name={icons.plus}/>"Add a wedding"
      </button>
    }
  </header>
  if @is_adding { <NewWeddingDialog on.close={@is_adding = false}/> }
  if @coming.is_empty() { <p class="empty">"No weddings are coming up."</p> }
  <WeddingCards listed={@coming} today={@today}/>
  if not @past.is_empty() {
    <h2>"Already married"</h2>
    <WeddingCards listed={@past} today={@today}/>
  }
}

view WeddingCards(listed: [ListedWedding], today: time.Date) {
  <div class="tiles">
    for item in listed {
      <a class="card tile" href="/weddings/{item.id}" aria-label={item.wedding.couple}>
        <DateTile day={item.wedding.day}/>
        <div>
          <h2>{item.wedding.couple}</h2>
          <p class="muted">{locale.relative_date(item.wedding.day, today)}</p>
        </div>
      </a>
    }
  </div>
}

view NewWeddingDialog(on.close) {
  var draft = Draft<Wedding>.blank()

  <Dialog aria-label="New wedding" on.close={on.close()}>
    <form
      edits={edit @draft}
      key={1}
      on.submit={
        id = await Server.weddings.add(form)
        router.push("/weddings/{id}?section=family")
      }
    >
      <h2>"New wedding"</h2>
      <WeddingFields wedding={edit @draft}/>
      <FormButtons save="Add wedding" on.cancel={on.close()}/>
    </form>
  </Dialog>
}

pub view WeddingFields(edit wedding: Draft<Wedding>) {
  <Field label="Couple" placeholder="Ana & Tom" value={edit @wedding.couple} required autofocus/>
  <Field label="Wedding day" type="date" value={edit @wedding.day} required/>
}
