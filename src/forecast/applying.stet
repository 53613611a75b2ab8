// Applies the exceptions to the rounds' calls.
part of forecast

// A call that's caught in a closure stays in view, so that the librarian can move it.
fn to_apply(verdicts: [Verdict]) -> List<Entry> {
  claim every verdict in verdicts {
    if verdict.fate is :in_effect | :closed { result.has(verdict.entry) }
  }

  claim every entry in result {
    verdicts.any(it => it.entry == entry and it.fate is :in_effect | :closed)
  }

  verdicts.filter(it => it.fate is :in_effect | :closed).map(it => copy it.entry)
}

// The calls that are left once these exceptions are applied to the usual ones, in order. A closure
// doesn't take away those that are `waiting`.
fn apply(applied: [Entry], usual: [Call], waiting: [Call]) -> List<Call> {
  claim is_in_order(result)
  claim every call in waiting { result.has(call) or has_exception(call, applied) }
  claim every entry in applied {
    if one_time_call(entry) is some(call) { result.has(call) }
  }

  claim every call in result {
    (usual.has(call)
        and not has_exception(call, applied)
        and fates.closure_during(applied, call.slot) is none)
      or applied.any(entry => one_time_call(entry) == call)
      or (waiting.has(call) and not has_exception(call, applied))
  }

  claim every call in usual {
    result.has(call)
      or has_exception(call, applied)
      or fates.closure_during(applied, call.slot) is not none
  }

  regular = usual.filter(call => {
    not has_exception(call, applied) and fates.closure_during(applied, call.slot) is none
  })

  kept = waiting.filter(call => not has_exception(call, applied))
  (regular + applied.filter_map(one_time_call) + kept).sorted_by(call => call.slot.starts)
}

// The visits that a closure or a cancellation takes away.
fn off_calls(applied: [Entry], usual: [Call], setting: Setting) -> List<Call> {
  claim every off in result {
    usual.any(call => call.visit == off.visit)
      or setting.awaited.has(off.visit)
      or setting.published.any(call => call.visit.village_id == off.visit.village_id)
  }

  claim every call in usual {
    if not has_exception(call, applied) and fates.closure_during(applied, call.slot) is not none {
      result.any(off => off.visit == call.visit)
    }
  }

  claim every entry in applied {
    if entry.exception is :cancel(visit) and setting.awaited.has(visit) {
      result.any(off => off.visit == visit)
    }
  }

  usual.filter_map(call => closed_call(call, applied))
    + applied.filter_map(entry => canceled_call(entry, setting))
}

// An exception that's about this very visit comes before a closure.
fn closed_call(call: Call, applied: [Entry]) -> Call? {
  if has_exception(call, applied) { return none }
  closure = try fates.closure_during(applied, call.slot)
  Call { ..call, note: closure.reason }
}

// It's shown at the time that residents know, if they still expect it.
fn canceled_call(entry: Entry, setting: Setting) -> Call? {
  :cancel(visit) = entry.exception else return none
  if setting.awaited.get(visit) is some(slot) { return call_by(entry, visit, slot) }
  known = try setting.published.first_where(call => {
    call.visit.village_id == visit.village_id and call == entry.stands_for
  })

  call_by(entry, visit, known.slot)
}

fn has_exception(call: Call, applied: [Entry]) -> Bool {
  applied.any(entry => entry.exception.visit() == call.visit)
}

fn one_time_call(entry: Entry) -> Call? {
  call_by(entry, try entry.exception.visit(), try entry.exception.slot())
}

fn call_by(entry: Entry, visit: Visit, slot: Slot) -> Call {
  Call { visit, slot, note: entry.reason, shifted_to: entry.shifted_to }
}
