// The villages that the boat serves.
import icons { Icon }
import ../../src/account
import ../../src/villages
import ./layout { Wide }
import ./village_forms { NewVillageForm, VillageRow }

view SailingScreen() at "/sailing" in Wide {
  live me = await Server.account.me()
  live listed = await Server.villages.list()
  live may_edit = @me.allowed.has(:edit_draft)

  <title>"Villages"</title>
  <header>
    <hgroup>
      <h1>"Villages and sailing times"</h1>
      <p>"Where the boat calls, and how long it needs to get there."</p>
    </hgroup>
  </header>
  <section>
    <h2>"Villages"</h2>
    if @listed.is_empty() {
      <div class="empty"><Icon name={icons.anchor}/><p>"There are no villages yet."</p></div>
    }
    <ul class="list villages">
      for village in @listed { <VillageRow listed={village} may_edit={@may_edit}/> }
    </ul>
    if @may_edit { <NewVillageForm/> }
  </section>
}
