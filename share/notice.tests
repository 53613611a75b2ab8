// A call here is just a number. It starts that many hours after 1970, and lasts half an hour.
fn slot(hour: Int) -> Slot {
  starts = Moment.epoch() + 1h * hour
  Slot { starts, ends: starts + 30m }
}

fn hour_of(slot: Slot) -> Int { slot.starts.ms() / 3_600_000 }

fn summed(steps: [(Int?, Int?)], at: Int = 0) -> List<Text> {
  notices =
    steps.map(((was, now)) => Word.notice(Notice { was: was.map(slot), now: now.map(slot) }))
  net_changes(notices, slot(at).starts).map(change => {
    was = change.was.map(it => " was {hour_of(it)}").join("")
    "{change.kind().name} {change.now.map(it => "{hour_of(it)}") else "-"}{was}"
  })
}

expect summed([]).is_empty()
expect summed([(5, none), (none, 3), (1, 9)]) == ["moved 9 was 1", "added 3", "canceled - was 5"]

test "a call that's changed twice is one change, with both of its old times" {
  expect summed([(1, 2), (2, 3)]) == ["moved 3 was 1 was 2"]
  expect summed([(1, 2), (2, none)]) == ["canceled - was 1 was 2"]
  expect summed([(none, 2), (2, none)]) == ["canceled - was 2"]
}

test "a time that's back on is never shown as off" {
  expect summed([(1, 2), (2, 1)]) == ["moved 1 was 2"]
  expect summed([(1, none), (none, 1)]) == ["added 1"]
  expect summed([(1, none), (2, 1)]) == ["moved 1 was 2"]
}

test "a change is listed until both its old and its new time have passed" {
  expect summed([(1, 5), (6, 2), (3, none)], at: 4) == ["moved 5 was 1", "moved 2 was 6"]
  expect summed([(1, 5), (6, 2)], at: 7).is_empty()
}
