// How times are written. Each is in the reader's own time zone.
import locale

pub fn day(at: Moment) -> Text { locale.moment_date(at, :month_and_day) }

pub fn day_and_time(at: Moment) -> Text { "{day(at)}, {locale.moment_time(at)}" }
