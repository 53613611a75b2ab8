// News that's right about two lists of calls is right about the rows, once it's published.
part of guarantees

pub proof fn news_is_right(
  before: Published,
  after: Published,
  now: Moment,
  told: [Call],
  coming: [Call],
  until: Moment,
  news: [VillageNews],
) {
  require before.has_just_coming(told, now) and after.has_just_coming(coming, now)
  require after.has_same_past(before, now)
  require after.has_new_bulletins(before, after.editions.size(), news)
  require if before.latest() is some(edition) { until == oslo.end_of(edition.through) }
  require comparing.is_all_news(news, told, coming, until)
  claim notices_are_true(before, after) and changes_are_told(before, after)

  prove every village_id: Text {
    every slot: Slot {
      is_only_in(before, after, village_id, slot)
          == comparing.is_only_among(told, coming, village_id, slot)
        and is_only_in(after, before, village_id, slot)
          == comparing.is_only_among(coming, told, village_id, slot)
    }
  }

  prove notices_are_true(before, after)
  prove every village_id: Text {
    every slot: Slot { is_told_of(before, after, village_id, slot) }
  }
}
