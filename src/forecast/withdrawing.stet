// Whether an exception may be withdrawn, and what that would leave its visit with.
part of forecast

pub fn Forecast.why_not_withdraw(self, verdict: Verdict) -> Str? {
  // Withdrawing puts a visit back as usual, unless its round has lost it or it's too late to
  // matter.
  claim if result is none and verdict.entry.exception is :move(visit, _) | :cancel(visit) {
    verdict.fate is :lost | :too_late or @usual.any(call => call.visit == visit)
  }

  if verdict.fate is :over { return "That's in the past, which doesn't change." }
  if verdict.fate is :lost | :too_late { return none }
  has_usual_time = @usual.any(call => call.visit == verdict.entry.exception.visit())
  match verdict.entry.exception {
    :move(_, _) if not has_usual_time => "Its usual time has passed. Move it again, or cancel it."
    :cancel(_) if not has_usual_time => "It has no usual time to go back to. Give it a new one."
    else => none
  }
}

fn fallback(entry: Entry, fate: Fate, facts: Facts, usual: [Call]) -> Fallback? {
  claim facts.keeps_what_is_published(Verdict { entry, fate, fallback: result })

  if fate is :over { return none }
  which = try entry.exception.visit()

  // A move that has missed its time has no effect, so it mustn't undo one that's published.
  if fate is :missed
      and facts.published.first_where(it => it.visit == which and facts.was_one_time(it))
        is some(known) {
    return :published(known)
  }

  slot = try usual.first_where(call => call.visit == which)?.slot
  some(:closure(first, _)) =
    fates.closure_during(facts.exceptions, slot)?.exception else return none
  :closed(max(first, slot.date()))
}

// Whether a published call is an extra visit, or was moved there.
pub fn Facts.was_one_time(self, known: Call) -> Bool {
  known.visit.is_extra or @undone.has(:move(known.visit, known.slot))
}
