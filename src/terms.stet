// What has to be true of a model before it may be stranded. The operator sets these for the whole
// service, and no request can change them.
import json { Json }
import settings

pub type NoticeDays = Int where 1 <= it <= 3_650
pub type LowWeeks = Int where 1 <= it <= 104

pub data Terms is Json {
  notice_days: NoticeDays,
  low_weeks: LowWeeks,  // how many low-usage weeks in a row are needed
  low_viewers: Int,     // the most viewers that a low-usage week can have
}

pub fn terms_from_settings() -> Terms {
  Terms {
    notice_days: settings.int("NOTICE_DAYS", 1, 3_650) else 90,
    low_weeks: settings.int("LOW_WEEKS", 1, 104) else 4,
    low_viewers: settings.int("LOW_VIEWERS", 0) else 100,
  }
}
