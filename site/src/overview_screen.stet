// Every village, with its next visit.
import time { Date }
import ../../share/wording
import ../../src/timetable
import ../../src/timetable { Overview, VillageSummary }
import ./banner { Banner }
import ./layout { Wide }

view OverviewScreen() at "/villages" in Wide {
  live overview = await Server.timetable.overview()

  <AllVillages overview={@overview}/>
}

pub view AllVillages(overview: Overview) {
  live soonest = overview.villages
    .filter(it => it.next is not none)
    .min_by(it => it.next?.starts else Moment.epoch())

  <Banner>
    <h1>"When is the library boat coming?"</h1>
    <p class="whereabouts">
      if @soonest is some(first) and first.next is some(slot) {
        if first.is_here {
          "It's at {first.village.name} now, {wording.hours(slot)}."
        } else {
          "Its next call is {first.village.name}, {wording.days_until(slot.date(), overview.today)}, {wording.hours(slot)}."
        }
      } else if overview.villages.is_empty() {
        "The skipper hasn't published a timetable yet."
      } else {
        "No visits are planned just now."
      }
    </p>
  </Banner>
  <ul class="villages-served">
    for summary in overview.villages { <VillageCard summary={summary} today={overview.today}/> }
  </ul>
}

view VillageCard(summary: VillageSummary, today: Date) {
  <li>
    <a class="card" href="/villages/{summary.id}">
      <h2>{summary.village.name}</h2>
      if summary.next is some(slot) {
        <p>{wording.when(slot)}</p>
        <p class="row">
          if summary.is_here {
            <span class="badge success">"Here now"</span>
          } else {
            <span class="muted">{wording.days_until(slot.date(), today)}</span>
          }
          <ChangeCount count={summary.change_count}/>
        </p>
      } else {
        <p class="muted">"No visits planned"</p>
        <p class="row"><ChangeCount count={summary.change_count}/></p>
      }
    </a>
  </li>
}

view ChangeCount(count: Int) {
  if count > 0 {
    <span class="badge warning end">{count.with_noun("change", "changes")}</span>
  }
}
