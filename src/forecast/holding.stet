// Finds the calls that stay at their published times until the librarian settles them.
part of forecast

// Leaves out the visits that keep their published calls.
fn without_kept(usual: [Call], verdicts: [Verdict]) -> List<Call> {
  claim every call in result { usual.has(call) }
  claim every call in usual {
    result.has(call) or verdicts.any(verdict => verdict.entry.exception.visit() == call.visit)
  }

  keeping = verdicts.filter(verdict => verdict.fallback is some(:published(_)))
  usual.filter(call => not keeping.any(verdict => verdict.entry.exception.visit() == call.visit))
}

// A visit that has missed its new time falls back on its call in `usual`. If it has none there, it
// stays in view at the time that residents know, so that the librarian can move or cancel it.
fn left_waiting(published: [Call], verdicts: [Verdict], usual: [Call]) -> List<Call> {
  claim every call in result {
    published.has(call)
      and verdicts.any(it => it.fate is :missed and it.entry.exception.visit() == call.visit)
  }

  claim every verdict in verdicts {
    every known in published {
      if verdict.fate is :missed and verdict.entry.exception.visit() == known.visit {
        result.has(known) or usual.any(call => call.visit == known.visit)
      }
    }
  }

  missed = verdicts.filter(verdict => verdict.fate is :missed)
  published.filter(known => {
    missed.any(verdict => verdict.entry.exception.visit() == known.visit)
      and not usual.any(call => call.visit == known.visit)
  })
}

// A visit is overdue if it's put back, or its round is changed, and its usual time passes before
// that's published. It too stays at the time that residents know, until it's settled.
fn overdue_calls(facts: Facts, setting: Setting, usual: [Call]) -> List<Call> {
  claim every call in result {
    facts.published.has(call) and not setting.has_begun(call.visit)
  }

  claim every known in facts.published {
    result.has(known)
      or setting.has_begun(known.visit)
      or has_exception(known, facts.exceptions)
      or not facts.still_has(known)
      or usual.any(call => call.visit.shares_week_with(known.visit))
  }

  coming = Set.of(usual.map(call => copy call.visit))
  facts.published.filter(known => {
    not setting.has_begun(known.visit)
      and not coming.has(known.visit)
      and not has_exception(known, facts.exceptions)
      and facts.still_has(known)
      and not usual.any(call => call.visit.shares_week_with(known.visit))
  })
}

// Whether its round has the call's visit, or had it when its usual time passed.
pub fn Facts.still_has(self, call: Call) -> Bool {
  @was_overdue.has(call.visit) or @rounds.any(listed => {
    listed.id == call.visit.series_id and listed.has_visit(call.visit.village_id, call.usual_date())
  })
}
