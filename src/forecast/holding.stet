// Finds the calls that are held: they stay in the plan at the times that residents know, until the
// librarian settles them. Without that, publishing late would cost a village its visit.
part of forecast

// A published call is held if the time that the draft gave its visit has passed unpublished, and
// there's no other to fall back on. That time came from a late move, or else from the visit's
// round, which makes the visit overdue.
fn held_calls(facts: Facts, setting: Setting, usual: [Call], verdicts: [Verdict]) -> List<Call> {
  claim every call in result {
    facts.published.has(call)
      and (verdicts.any(it => it.fate is :missed and it.entry.exception.visit() == call.visit)
        or (not has_exception(call, facts.exceptions)
          and not setting.has_begun(call.visit)
          and not usual.any(other => other.visit == call.visit)))
  }

  claim every verdict in verdicts {
    every known in facts.published {
      if verdict.fate is :missed and verdict.entry.exception.visit() == known.visit {
        result.has(known) or usual.any(call => call.visit == known.visit)
      }
    }
  }

  claim every known in facts.published {
    result.has(known)
      or setting.has_begun(known.visit)
      or has_exception(known, facts.exceptions)
      or not fates.is_owed(known, facts.rounds, facts.was_overdue)
      or usual.any(call => call.visit.shares_week_with(known.visit))
  }

  late = verdicts.filter(verdict => verdict.fate is :missed)
  usual_visits = Set.of(usual.map(call => copy call.visit))
  facts.published.filter(known => {
    has_usual_time = usual_visits.has(known.visit)
    match late.first_where(verdict => verdict.entry.exception.visit() == known.visit) {
      some(verdict) => not has_usual_time or verdict.fallback is some(:published(_))
      none => not has_usual_time and is_overdue(known, facts, setting, usual)
    }
  })
}

// Whether the village is still owed the visit, and nothing in the draft gives it one that week.
fn is_overdue(known: Call, facts: Facts, setting: Setting, usual: [Call]) -> Bool {
  not setting.has_begun(known.visit)
    and not has_exception(known, facts.exceptions)
    and fates.is_owed(known, facts.rounds, facts.was_overdue)
    and not usual.any(call => call.visit.shares_week_with(known.visit))
}
