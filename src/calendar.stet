// Time is counted in watches from the first morning of the tour.

pub type Time = Size

const watch_names = ["morning", "afternoon", "evening"]

pub const watches_per_day = 3
pub const tour_days = 30
pub const winter = tour_days * watches_per_day

// The first day is day 1.
pub fn day_of(time: Time) -> Size { time / watches_per_day + 1 }
pub fn watch_name(time: Time) -> Str { watch_names[time % watches_per_day] }

// The court dines as the evening watch ends, which is when the next day starts.
pub fn is_dinner_time(time: Time) -> Bool { time % watches_per_day == 0 }

// Whether something that happens as time reaches `at` is part of the tour. Its last watch counts.
pub fn happens_before_winter(at: Time) -> Bool { at <= winter }

// Whether a stay that ends at this time takes in the tour's last night.
pub fn lasts_until_winter(ends: Time) -> Bool { ends >= winter }

expect day_of(0) == 1 and day_of(2) == 1 and day_of(winter - 1) == tour_days
expect watch_name(2) == "evening" and is_dinner_time(3) and not is_dinner_time(2)
expect happens_before_winter(90) and not happens_before_winter(91)
expect lasts_until_winter(90) and not lasts_until_winter(89)
