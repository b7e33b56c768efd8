// One wedding.
import icons { Icon }
import widgets/tabs
import ../../share/fiji_time
import ../../src/account
import ../../src/bills
import ../../src/changes
import ../../src/family
import ../../src/weddings
import ./bills_panel { BillsPanel }
import ./changes_panel { ChangesPanel }
import ./edit_wedding_dialog { EditWeddingDialog }
import ./family_panel { FamilyPanel }
import ./layout { Shell }
import ./offers { is_late }

table Section | label: Str {
  changes     | "Changes"
  bills       | "Bills"
  family      | "Family"
}

view WeddingScreen(id: Text, edit section: Section = :changes) at "/weddings/{id}" in Shell {
  live listed = await Server.weddings.one(id)
  live book = await Server.changes.list(id)
  live visible_bills = await Server.bills.list(id)
  live relatives = await Server.family.list(id)
  live is_manager = await Server.account.is_manager()
  var is_editing = false

  <title>{@listed.wedding.couple}</title>
  <header>
    <hgroup>
      <h1>{@listed.wedding.couple}</h1>
      <p>{fiji_time.day_and_year_text(@listed.wedding.day)}</p>
    </hgroup>
    if @is_manager {
      <button class="ghost" on.click={@is_editing = true}>"Edit wedding"</button>
      if @book.count(is_late) >= 2 {
        <a class="button" href="/weddings/{id}/new-charter">"Share a charter"</a>
      }
      <a class="button primary" href="/weddings/{id}/new-change">
        <Icon name={icons.plus}/>"New change"
      </a>
    }
  </header>
  if @is_editing {
    <EditWeddingDialog key={id} listed={@listed} book={@book} on.close={@is_editing = false}/>
  }

  <tabs.Tabs
    id="section"
    aria-label="Sections"
    items={Section.all}
    selected={@section}
    on.select={@section = value}
  >
    view label(item) { {item.label} }
  </tabs.Tabs>
  <tabs.Panel id="section" class="stack">
    match @section {
      :changes => <ChangesPanel
        changes={@book}
        if_empty={
          if @is_manager {
            "Enter each change that the couple want, and its payers are asked to approve it."
          } else {
            "There are no changes for you to see yet."
          }
        }
      />
      :bills => <BillsPanel wedding_id={id} bills={@visible_bills}/>
      :family => <FamilyPanel wedding_id={id} relatives={@relatives} is_manager={@is_manager}/>
    }
  </tabs.Panel>
}
