// What the steps of `forecast.of` add up to, where the prover needs help to see it.
part of forecast

// Each usual visit is made, or else an exception or a closure is about it. And no other is added.
proof fn rounds_are_followed(
  facts: Facts,
  usual: [Call],
  verdicts: [Verdict],
  held: [Call],
  calls: [Call],
) {
  spec applied = to_apply(verdicts)
  spec untouched = untouched_calls(usual, applied, held)

  require every verdict in verdicts { facts.exceptions.has(verdict.entry) }
  require every verdict in verdicts {
    if verdict.fate is :in_effect | :closed and verdict.entry.exception is :closure(_, last) {
      oslo.date(facts.now) <= last
    }
  }

  require every call in held {
    facts.published.has(call)
      and (has_exception(call, facts.exceptions) or not usual.any(it => it.visit == call.visit))
  }

  require identical(calls, on_calls(untouched, applied, held))

  claim every call in usual {
    calls.has(call) or has_exception(call, facts.exceptions) or facts.is_closed(call.slot)
  }

  claim every call in calls { usual.has(call) or facts.knows(call.visit) }
}

// A visit that's awaited stays in the plan, on or off, if it's usual, held or has an exception to
// apply.
proof fn visits_stay_in_view(
  setting: Setting,
  usual: [Call],
  applied: [Entry],
  held: [Call],
  calls: [Call],
  called_off: [Call],
) {
  spec untouched = untouched_calls(usual, applied, held)

  require identical(calls, on_calls(untouched, applied, held))
  require identical(called_off, off_calls(untouched, applied, setting))

  claim every visit: Visit {
    if setting.awaited.has(visit)
        and (usual.any(call => call.visit == visit)
          or held.any(call => call.visit == visit)
          or applied.any(entry => entry.exception.visit() == visit)) {
      calls.any(call => call.visit == visit) or called_off.any(call => call.visit == visit)
    }
  }
}
