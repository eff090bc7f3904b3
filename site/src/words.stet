// Phrases that several screens use.

pub fn days(count: Int) -> Text { count.with_noun("day", "days") }
