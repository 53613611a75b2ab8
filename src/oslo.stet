// The boat keeps Norwegian time, wherever the server and the reader are.
import time { Date }
import tzdata
import zone { Zone }

const oslo: Zone = tzdata.load("Europe/Oslo") else panic("the zone is built in")

pub fn date(moment: Moment) -> Date { oslo.to_local(moment).date }

expect "{date(time.parse("2027-03-01T23:30:00Z") else Moment.epoch())}" == "2027-03-02"
