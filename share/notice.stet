// What a village is told about one call.
import ./visit { Slot }

// `was` is none for a call that's added, and `now` is none for one that's canceled.
pub data Notice { was: Slot?, now: Slot?, reason: Text = "" } where was != now

pub table Kind | title: Str {
  moved        | "Moved"
  added        | "Added"
  canceled     | "Canceled"
}

pub fn Notice.kind(self) -> Kind {
  if @now is none { :canceled } else if @was is none { :added } else { :moved }
}

// The first time that it matters to someone.
pub fn Notice.soonest(self) -> Moment {
  [@was, @now].filter_map(slot => slot?.starts).min() else panic("the two differ, so one is there")
}
