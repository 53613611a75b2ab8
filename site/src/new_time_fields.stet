// The fields for a moved or an extra visit, which say whether the boat could make it.
import editing { Draft }
import ../../share/reach { Leg }
import ../../share/village
import ../../share/village { ListedVillage }
import ../../share/visit { Visit }
import ../../share/wording
import ../../src/exceptions { NewTime }
import ../../src/plan
import ./layout { Field }

pub view NewTimeFields(
  edit draft: Draft<NewTime>,
  village_id: Text,
  moving: Visit?,
  villages: List<ListedVillage>,
) {
  <div class="fields">
    <Field label="Date" type="date" value={edit @draft.date} required/>
    <Field label="Arrives" type="time" value={edit @draft.arrives} required/>
    <Field label="Stays (min)" inputmode="numeric" value={edit @draft.stay} required/>
  </div>
  <div class="fit" role="status">
    if @draft.value() is some(at) and not village_id.is_empty() {
      <Fit
        village_id={village_id}
        moving={moving}
        at={NewTime { ..at, reason: "" }}
        villages={villages}
      />
    }
  </div>
  <ReasonField value={edit @draft.reason}/>
}

pub view ReasonField(...input) {
  <div>
    <label>
      "Reason"
      <input autocomplete="off" aria-label="Reason" .../>
      <small>"Optional. Residents see this once it's published."</small>
    </label>
  </div>
}

view Fit(village_id: Text, moving: Visit?, at: NewTime, villages: List<ListedVillage>) {
  live fit = Server.plan.fit(village_id, moving, at)

  if @fit?.before is some(before) {
    <FitLine
      leg={before.leg}
      trip="From {village.name_in(villages, before.other.visit.village_id)}"
    />
  }
  if @fit?.after is some(after) {
    <FitLine
      leg={after.leg}
      trip="On to {village.name_in(villages, after.other.visit.village_id)}"
    />
  }
}

view FitLine(leg: Leg, trip: Text) {
  match leg {
    :untimed => <p class="status warning">"{trip}: no sailing time yet"</p>
    :short_notice(_) => <p class="status danger">"{trip}: the notice is too short"</p>
    :timed(_, spare) if spare < 0 => <p class="status danger">
      "{trip}: {wording.minutes(-spare)} short"
    </p>
    :timed(_, spare) if spare >= 12 * 60 => <p class="status success">"{trip}: plenty of time"</p>
    :timed(_, spare) => <p class="status success">"{trip}: {wording.minutes(spare)} to spare"</p>
  }
}
