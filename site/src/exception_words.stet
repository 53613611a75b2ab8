// How an exception and its fate are put to the crew.
import ../../share/exception { Entry, Verdict }
import ../../share/village
import ../../share/village { ListedVillage }
import ../../share/wording

pub fn describe(entry: Entry, villages: [ListedVillage]) -> Text {
  name = village.name_in(villages, entry.exception.visit()?.village_id else "")
  match entry.exception {
    :cancel(_) => "Cancel {name} on {wording.day(entry.date())}"
    :move(_, to) if to.date() == entry.date() =>
      "Move {name} on {wording.day(to.date())} to {wording.hours(to)}"
    :move(_, to) => "Move {name} from {wording.day(entry.date())} to {wording.when(to)}"
    :extra(_, at) => "Extra visit to {name} on {wording.when(at)}"
    :closure(first, last) if first == last => "Out of service on {wording.day(first)}"
    :closure(first, last) => "Out of service from {wording.day(first)} to {wording.day(last)}"
  }
}

pub fn explain(verdict: Verdict) -> Str {
  match verdict.fate {
    :lost => "Its round no longer makes that visit."
    :closed => "The boat is out of service that day."
    :missed => "That time passed before it was published, and the village is still waiting."
    :too_late if verdict.entry.exception is :closure(_, _) => "It wasn't published in time to stop every call on those days. This doesn't hold up publishing."
    :too_late =>
      "It wasn't published in time, so it had no effect. This doesn't hold up publishing."
    :in_effect | :over => ""
  }
}

pub fn once_withdrawn(verdict: Verdict) -> Text {
  match verdict.fallback {
    none => "The visit is back as usual in the draft."
    some(:published(_)) => "The late move is withdrawn from the draft."
    some(:closed(day)) => "The visit is canceled in the draft, since the boat is out of service on {wording.long_date(day)}."
  }
}
