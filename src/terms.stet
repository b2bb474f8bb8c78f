// What has to be true of a model before it may be stranded. The operator sets these for the whole
// service as it starts, and they're saved with its data. No request can change them.
import json { Json }
import settings

pub type NoticeDays = Int where 1 <= it <= 3_650
pub type LowWeeks = Int where 1 <= it <= 104

pub data Terms is Json {
  notice_days: NoticeDays,
  low_weeks: LowWeeks,  // how many low-usage weeks in a row are needed
  low_viewers: Int,     // the most viewers that a low-usage week can have
}

// The terms that this start was given. One that was left out is none.
pub data TermSettings { notice_days: NoticeDays?, low_weeks: LowWeeks?, low_viewers: Int? }

pub fn terms_from_settings() -> TermSettings {
  TermSettings {
    notice_days: settings.int("NOTICE_DAYS", 1, 3_650),
    low_weeks: settings.int("LOW_WEEKS", 1, 104),
    low_viewers: settings.int("LOW_VIEWERS", 0),
  }
}

pub fn Terms.updated_by(self, given: TermSettings) -> Terms {
  Terms {
    notice_days: given.notice_days else @notice_days,
    low_weeks: given.low_weeks else @low_weeks,
    low_viewers: given.low_viewers else @low_viewers,
  }
}
