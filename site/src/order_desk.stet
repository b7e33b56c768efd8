// A manager's view of every open change, grouped by what has to happen next.
import widgets/relative_time { RelativeTime }
import ../../src/absentees
import ../../src/shown { ShownChange }
import ./change_lists { ChangeList }
import ./dates

// `open` has the most urgent first.
pub view OrderDesk(open: [ShownChange]) {
  live listed = Server.absentees.list()
  live absent = @listed else []

  <hgroup class="greeting">
    <h1>"Order desk"</h1>
    <NextDeadline open={open}/>
  </hgroup>
  if open.is_empty() {
    <div class="empty">
      <p>
        "No changes are open. List the " <a href="/sailings">"sailings"</a>
        ", and then enter changes under each " <a href="/weddings">"wedding"</a> "."
      </p>
    </div>
  }
  <ChangeList
    class="ready"
    title="Ready to order"
    can_order={true}
    changes={open.filter(it => it.terms.status is :ready)}
  />
  <ChangeList
    class="stuck"
    title="Needs a new plan"
    absentees={@absent}
    changes={open.filter(it => it.terms.status is :declined | :overdue)}
  />
  <ChangeList
    class="waiting"
    title="With the relatives"
    absentees={@absent}
    changes={open.filter(it => it.terms.status is :waiting)}
  />
  <ChangeList
    class="boatless"
    title="Waiting for a sailing"
    absentees={@absent}
    changes={open.filter(it => it.terms.status is :awaiting_sailing)}
  />
}

view NextDeadline(open: [ShownChange]) {
  live passage = open.first_where(change => change.passage is some(:by_sailing(_)))?.passage

  if @passage is some(:by_sailing(sailing)) {
    count = open.count(change => change.passage == @passage)
    <p>
      <strong>
        "{count.with_noun("change is", "changes are")} still to order for {sailing.boat}."
      </strong>
      " Its orders close " <RelativeTime at={sailing.deadline()}/>
      ", on {dates.moment_text(sailing.deadline())}."
    </p>
  } else {
    <p>"No change is racing a boat's deadline."</p>
  }
}
