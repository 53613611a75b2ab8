// What the librarian works on. Residents see none of it.
import server/store
import ../share/round { ListedRound, Round }
import ../share/sailing { Crossing, SailingMinutes }
import ../share/village { ListedVillage, Village }
import ./forecast
import ./forecast { Facts, Forecast }
import ./published { Published }

// A row wraps what the page sends, so that a caller can't set a field that's added to it later.
pub data SavedVillage { village: Village }
pub data SavedRound { round: Round }

pub data Draft {
  villages: store.Table<Text, SavedVillage> = store.Table(),  // by id

  // By the two villages' ids, with the lower one first.
  sailing_times: store.Table<(Text, Text), SailingMinutes> = store.Table(),
  rounds: store.Table<Text, SavedRound> = store.Table(),  // by id
  revision: Int = 0,                                      // goes up with each edit
}

pub Draft is store.Tables

// In the order that they were added, which is usually the order along the fjord.
pub fn Draft.listed_villages(self) -> List<ListedVillage> {
  @villages.all().map(row => ListedVillage { id: row.key(), village: row.value().village })
}

pub fn Draft.crossings(self) -> List<Crossing> {
  @sailing_times.all()
    .map(row => Crossing { from: row.key().0, to: row.key().1, minutes: row.value() })
}

pub fn Draft.listed_rounds(self) -> List<ListedRound> {
  @rounds.all().map(row => ListedRound { id: row.key(), round: row.value().round })
}

pub fn Draft.forecast(self, published: Published, now: Moment) -> Forecast {
  // What's published is never cut short, even if the clock is put back.
  through = forecast.last_day(max(now, published.latest()?.at else now))
  forecast.of(Facts {
    rounds: @listed_rounds(),
    crossings: @crossings(),
    published: published.all_calls(),
    now,
    through,
  })
}

pub fn Draft.is_same_as(self, before: Draft) -> Bool {
  Draft { villages, sailing_times, rounds, revision: _ } = self
  villages.all_changes(before.villages, (_, _, _) => false)
    and sailing_times.all_changes(before.sailing_times, (_, _, _) => false)
    and rounds.all_changes(before.rounds, (_, _, _) => false)
}
