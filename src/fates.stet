// Decides what becomes of each exception, as the rounds are edited and time passes.
import time { Date }
import ../share/exception { Entry, Fate }
import ../share/oslo
import ../share/visit { Call, Slot, Visit }

// What an exception is judged against.
pub data Setting {
  now: Moment,
  usual: Map<Visit, Slot>,      // what the rounds alone would do, from the start of today
  published: Map<Visit, Slot>,  // past visits too
  closures: List<Entry>,
}

pub fn fate(entry: Entry, setting: Setting) -> Fate {
  claim if result is :in_effect | :closed and entry.exception.slot() is some(slot) {
    slot.starts > setting.now
  }

  // A new time only counts as over if the boat really called then.
  claim if result is :over
      and entry.exception.slot() is some(slot)
      and entry.exception.visit() is some(visit) {
    setting.published.get(visit) == slot and slot.starts <= setting.now
  }

  match entry.exception {
    :cancel(visit) => setting.fate_of_cancel(visit)
    :move(visit, slot) | :extra(visit, slot) => setting.fate_of_new_time(visit, slot)
    :closure(first, last) => setting.fate_of_closure(first, last, entry.made_at)
  }
}

fn Setting.fate_of_cancel(self, visit: Visit) -> Fate {
  if @has_begun(visit) { return :too_late }
  if @is_stranded(visit) { return :stranded }
  if @is_awaited(visit) { :in_effect } else { :over }
}

fn Setting.fate_of_new_time(self, visit: Visit, slot: Slot) -> Fate {
  if @has_begun(visit) {
    return if @published.get(visit) == slot { :over } else { :too_late }
  }

  if slot.starts <= @now {
    return if @is_awaited(visit) { :missed } else { :too_late }
  }

  if @is_stranded(visit) { return :stranded }
  if closure_during(@closures, slot) is none { :in_effect } else { :closed }
}

fn Setting.fate_of_closure(self, first: Date, last: Date, made_at: Moment) -> Fate {
  if oslo.date(@now) <= last { return :in_effect }
  has_sailed_anyway =
    @published.any((_, slot) => slot.starts > made_at and slot.touches(first, last))
  if has_sailed_anyway { :too_late } else { :over }
}

pub fn Setting.has_begun(self, visit: Visit) -> Bool {
  @published.get(visit) is some(slot) and slot.starts <= @now
}

// Whether it would still be made, or residents still expect it.
fn Setting.is_awaited(self, visit: Visit) -> Bool {
  [@usual.get(visit), @published.get(visit)].any(
    known => known is some(slot) and slot.starts > @now
  )
}

// Editing a round says nothing about days that have passed, so a visit that was put off from one of
// those keeps its new time.
fn Setting.is_stranded(self, visit: Visit) -> Bool {
  not visit.is_extra and visit.usual_date >= oslo.date(@now) and not @usual.has(visit)
}

pub fn closure_during(entries: [Entry], slot: Slot) -> Entry? {
  entries.first_where(
    entry => entry.exception is :closure(first, last) and slot.touches(first, last)
  )
}

pub fn slots_by_visit(calls: [Call]) -> Map<Visit, Slot> {
  Map.of(calls, call => (copy call.visit, call.slot))
}
