// How times are written. Each is in the reader's own time zone.
import locale

pub fn day(at: Moment) -> Text { locale.moment_date(at, :month_and_day) }

pub fn day_and_time(at: Moment) -> Text { "{day(at)}, {locale.moment_time(at)}" }

pub fn in_full(at: Moment) -> Text {
  "{locale.moment_date(at, :short_weekday)}, {day_and_time(at)}"
}

// This rounds up to the minute, so that it never shows a time that's too early.
pub fn deadline(at: Moment) -> Text { in_full(at.round_up(1m)) }

pub fn zone_note() -> Text {
  zone = locale.zone_name() else "UTC"
  "Times are in your time zone, {zone.replace("_", " ")}."
}
