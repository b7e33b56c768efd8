// One wedding.
import ../../share/fiji_time
import ../../src/account
import ../../src/family
import ../../src/weddings
import ./family_panel { FamilyPanel }
import ./layout { Shell }
import ./weddings_screen { EditWeddingDialog }

view WeddingScreen(id: Text) at "/weddings/{id}" in Shell {
  live listed = await Server.weddings.one(id)
  live relatives = await Server.family.list(id)
  live is_manager = await Server.account.is_manager()
  var is_editing = false

  <title>{@listed.wedding.couple}</title>
  <header>
    <hgroup>
      <h1>{@listed.wedding.couple}</h1>
      <p>{fiji_time.day_and_year_text(@listed.wedding.day)}</p>
    </hgroup>
    if @is_manager {
      <button class="ghost" on.click={@is_editing = true}>"Edit wedding"</button>
    }
  </header>
  if @is_editing {
    <EditWeddingDialog listed={@listed} on.close={@is_editing = false}/>
  }
  <FamilyPanel wedding_id={id} relatives={@relatives} is_manager={@is_manager}/>
}
