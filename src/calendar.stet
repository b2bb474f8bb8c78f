// Days and weeks, all in UTC.
import time

// A date that a caller gave. The range leaves room to add or subtract any notice period.
pub type GivenDate = time.Date where 2000 <= it.year <= 2999, "must be in the years 2000 to 2999"
