// The villages that the boat serves, and the sailing times between them.
import icons { Icon }
import ../../src/account
import ../../src/sailing_times
import ../../src/sample
import ../../src/villages
import ./layout { Wide }
import ./sailing_chart { SailingChart }
import ./village_forms { NewVillageForm, VillageRow }

view SailingScreen() at "/sailing" in Wide {
  live me = await Server.account.me()
  live listed = await Server.villages.list()
  live crossings = await Server.sailing_times.list()
  live may_edit = @me.allowed.has(:edit_draft)

  <title>"Villages"</title>
  <header>
    <hgroup>
      <h1>"Villages and sailing times"</h1>
      <p>"Where the boat calls, and how long it needs to get there."</p>
    </hgroup>
  </header>
  <section>
    <h2>"Villages"</h2>
    if @listed.is_empty() {
      <div class="empty">
        <Icon name={icons.anchor}/>
        <p>"There are no villages yet."</p>
        if @may_edit {
          <button on.click={await Server.sample.load()}>"Try it with a sample fjord"</button>
        }
      </div>
    }
    <ul class="list villages">
      for village in @listed { <VillageRow listed={village} may_edit={@may_edit}/> }
    </ul>
    if @may_edit { <NewVillageForm/> }
  </section>
  if @listed.size >= 2 {
    <section>
      <h2>"Sailing times"</h2>
      <p class="muted">
        "You only need those that the boat sails. The plan flags any that's missing."
      </p>
      <SailingChart villages={@listed} crossings={@crossings} may_edit={@may_edit}/>
    </section>
  }
}
