// Applies the exceptions to the rounds' calls.
part of forecast

// A call that's caught in a closure stays in view, so that the librarian can move it.
pub fn to_apply(verdicts: [Verdict]) -> List<Entry> {
  claim every verdict in verdicts {
    if verdict.fate is :in_effect | :closed { result.has(verdict.entry) }
  }

  claim every entry in result {
    verdicts.any(it => it.entry == entry and it.fate is :in_effect | :closed)
  }

  verdicts.filter(it => it.fate is :in_effect | :closed).map(it => copy it.entry)
}

// The usual calls whose visits have no exception to apply, and aren't held.
fn untouched_calls(usual: [Call], applied: [Entry], held: [Call]) -> List<Call> {
  claim every call in result { usual.has(call) and not has_exception(call, applied) }
  claim every call in usual {
    result.has(call) or has_exception(call, applied) or held.any(it => it.visit == call.visit)
  }

  usual.filter(call => {
    not has_exception(call, applied) and not held.any(it => it.visit == call.visit)
  })
}

// The calls that the boat would make, in order. A closure only takes away untouched ones.
fn on_calls(untouched: [Call], applied: [Entry], held: [Call]) -> List<Call> {
  claim is_in_order(result)
  claim every call in held { result.has(call) or has_exception(call, applied) }
  claim every entry in applied {
    if one_time_call(entry) is some(call) { result.has(call) }
  }

  claim every call in result {
    (untouched.has(call) and fates.closure_during(applied, call.slot) is none)
      or applied.any(entry => one_time_call(entry) == call)
      or (held.has(call) and not has_exception(call, applied))
  }

  claim every call in untouched {
    result.has(call) or fates.closure_during(applied, call.slot) is not none
  }

  open = untouched.filter(call => fates.closure_during(applied, call.slot) is none)
  waiting = held.filter(call => not has_exception(call, applied))
  (open + applied.filter_map(one_time_call) + waiting).sorted_by(call => call.slot.starts)
}

// The calls that a closure or a cancellation takes away, each with the reason as its note.
fn off_calls(untouched: [Call], applied: [Entry], setting: Setting) -> List<Call> {
  claim every off in result {
    untouched.any(call => call.visit == off.visit)
      or setting.awaited.has(off.visit)
      or setting.published.any(call => call.visit.village_id == off.visit.village_id)
  }

  claim every call in untouched {
    if fates.closure_during(applied, call.slot) is not none {
      result.any(off => off.visit == call.visit)
    }
  }

  claim every entry in applied {
    if entry.exception is :cancel(visit) and setting.awaited.has(visit) {
      result.any(off => off.visit == visit)
    }
  }

  untouched.filter_map(call => closed_call(call, applied))
    + applied.filter_map(entry => canceled_call(entry, setting))
}

fn closed_call(call: Call, applied: [Entry]) -> Call? {
  closure = try fates.closure_during(applied, call.slot)
  Call { ..call, note: closure.reason }
}

// It's shown at the time that residents know, if they still expect it.
fn canceled_call(entry: Entry, setting: Setting) -> Call? {
  :cancel(visit) = entry.exception else return none
  if setting.awaited.get(visit) is some(slot) { return call_by(entry, visit, slot) }
  known = try setting.published.first_where(call => {
    call.visit.village_id == visit.village_id and call == entry.stands_for
  })

  call_by(entry, visit, known.slot)
}

fn has_exception(call: Call, entries: [Entry]) -> Bool {
  entries.any(entry => entry.exception.visit() == call.visit)
}

fn one_time_call(entry: Entry) -> Call? {
  call_by(entry, try entry.exception.visit(), try entry.exception.slot())
}

fn call_by(entry: Entry, visit: Visit, slot: Slot) -> Call {
  Call { visit, slot, note: entry.reason, shifted_to: entry.shifted_to }
}
