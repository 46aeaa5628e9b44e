// Which day it is. The number of a day or a week decides all of its news, so the rivals and the
// morning and trading screens are never given this. The screens get just its weekday or its name.
import ./trading { Weekday }
import ./week { Week }

// A week includes today from the closing bell on.
pub type Today = single_day(number: u32) | in_week(Weekday, Week)

pub fn Today.weekday(self) -> Weekday? {
  if self is :in_week(weekday, _) { weekday } else { none }
}

// As in "day 7" or "Monday of week 12".
pub fn Today.name(self) -> Text {
  match self {
    :single_day(number) => "day {number}"
    :in_week(weekday, week) => "{weekday.title} of week {week.number}"
  }
}
