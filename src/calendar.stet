// A case's deadline rules, and the day on which they make a response due.
import json { Json }
import sql { Row }
import time { Date }

// A date that a person enters. The range catches a mistyped century.
pub type EnteredDate = Date where 1970 <= it.year <= 2199, "must be in the years 1970 to 2199"

// The rules count in days from 1970-01-01, which was a Thursday.
pub type Day = Int

pub fn date_of(day: Day) -> Date { Date.from_day_number(day) }

pub type Service = hand | electronic | overnight | mail
pub Service is Json
pub Service is Row

// When a period that ends on a weekend or a holiday runs on to the next court day. Federal courts
// do that both before and after they add the days for the manner of service.
pub type Rollover = off | after_added_days | before_and_after_added_days

pub type ResponseDays = Int where 1 <= it <= 365
pub type ExtraDays = Int where 0 <= it <= 60
pub type Holidays = List<EnteredDate> where it.size <= 500

pub data AddedDays { electronic: ExtraDays = 0, overnight: ExtraDays = 0, mail: ExtraDays = 0 }

pub data Rules {
  response_days: ResponseDays,
  added_days: AddedDays = AddedDays {},
  rollover: Rollover,
  holidays: Holidays = [],
}

pub Rules is Json { is_saved = true }

fn AddedDays.when_served_by(self, service: Service) -> ExtraDays {
  match service {
    :hand => 0
    :electronic => @electronic
    :overnight => @overnight
    :mail => @mail
  }
}

fn Rules.is_closed(self, day: Day) -> Bool {
  is_weekend = day.floor_mod(7) is 2 | 3
  is_weekend or @holidays.any(holiday => holiday.day_number() == day)
}

fn Rules.court_day_from(self, start: Day) -> Day {
  claim result >= start and not @is_closed(result)
  claim every skipped in start..result { @is_closed(skipped) }

  var day = start
  while @is_closed(day) { day += 1 }
  day
}

// The last day to respond, before any extension. The day of service isn't counted.
pub fn Rules.due_day(self, served: Day, service: Service) -> Day {
  spec full_time = served + @response_days + @added_days.when_served_by(service)
  claim result >= full_time
  claim if @rollover is :off { result == full_time } else { not @is_closed(result) }

  var day = served + @response_days
  if @rollover is :before_and_after_added_days { day = @court_day_from(day) }
  day += @added_days.when_served_by(service)
  if @rollover is :off { day } else { @court_day_from(day) }
}
