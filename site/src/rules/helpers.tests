import ./days { EnteredDay }

// A day of March 2027. The 1st is a Monday, and is today in page tests. The 32nd is April 1.
pub fn march(day: Int) -> EnteredDay { 20_877 + day }
