// One village's timetable: the next visit, what has changed, and the visits after that.
import icons { Icon }
import ../../share/wording
import ../../src/timetable
import ../../src/timetable { Stopover, VillageTimetable }
import ./banner { Banner }
import ./home_choice { HomeChoice }
import ./layout { Wide }
import ./notice_list { KindBadge, NoticeList }

const short_list = 6

view VillageScreen(id: Text) at "/villages/{id}" in Wide {
  live shown = await Server.timetable.village(id)

  <OneVillage shown={@shown}/>
}

pub view OneVillage(shown: VillageTimetable) {
  <title>"{shown.village.name}: the library boat"</title>
  <Banner>
    <a class="back" href="/villages"><Icon name={icons.arrow_left}/>"All villages"</a>
    <h1>{shown.village.name}</h1>
    <NextVisit shown={shown}/>
  </Banner>
  <div class="columns">
    <section class="stack">
      <h2>"Changes for {shown.village.name}"</h2>
      if shown.changes.is_empty() {
        <p class="status success">"Nothing has changed."</p>
      } else {
        <NoticeList changes={shown.changes}/>
      }
      <HomeChoice id={shown.id} name={shown.village.name}/>
    </section>
    <Visits shown={shown}/>
  </div>
}

view NextVisit(shown: VillageTimetable) {
  <div class="next-visit">
    if shown.coming.first() is some(next) {
      date = next.slot.date()
      <p>
        if shown.is_here {
          "The boat is here now"
        } else {
          "Next visit, {wording.days_until(date, shown.today)}"
        }
      </p>
      <p class="when">"{wording.long_day(date)}, " <time>{wording.hours(next.slot)}</time></p>
      if not shown.village.quay.is_blank() {
        <p class="quay"><Icon name={icons.map_pin}/>{shown.village.quay}</p>
      }
    } else {
      <p class="when">"No visits are planned."</p>
    }
  </div>
}

view Visits(shown: VillageTimetable) {
  var shows_all = false

  <section class="stack">
    <h2>"Coming visits"</h2>
    <ul class="list coming">
      for i, stopover in shown.coming if @shows_all or i < short_list key stopover.slot.starts {
        <VisitRow stopover={stopover}>
          if shown.changes.first_where(it => it.now == stopover.slot) is some(change) {
            <KindBadge kind={change.kind()}/>
          }
        </VisitRow>
      }
    </ul>
    <p class="row muted">
      if shown.coming.size > short_list and not @shows_all {
        <button class="link" on.click={@shows_all = true}>"Show all {shown.coming.size}"</button>
      }
      "The timetable runs to {wording.full_date(shown.through)}."
    </p>
    if not shown.recent.is_empty() {
      <details>
        <summary>"Recent visits"</summary>
        <ul class="list recent">
          for stopover in shown.recent key stopover.slot.starts { <VisitRow stopover={stopover}/> }
        </ul>
      </details>
    }
  </section>
}

view VisitRow(stopover: Stopover, children: view()) {
  <li>
    <div>
      <strong>{wording.long_day(stopover.slot.date())}</strong>
      if not stopover.note.is_blank() { <small>{stopover.note}</small> }
    </div>
    children()
    <time class="number">{wording.hours(stopover.slot)}</time>
  </li>
}
