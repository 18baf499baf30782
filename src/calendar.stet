// A case's deadline rules, and the day on which they make a response due.
import json { Json }
import sql { Row }
import time { Date }

// A date that a person enters. The range catches a mistyped century.
pub type EnteredDate = Date where 1970 <= it.year <= 2199, "must be in the years 1970 to 2199"

// The rules count in days from 1970-01-01, which was a Thursday.
pub type Day = Int

pub fn date_of(day: Day) -> Date { Date.from_day_number(day) }

pub type Service = hand | electronic | overnight | mail
pub Service is Json
pub Service is Row

// When a period that ends on a weekend or a holiday runs on to the next court day. Federal courts
// do that both before and after they add the days for the manner of service.
pub type Rollover = off | after_added_days | before_and_after_added_days

pub type ResponseDays = Int where 1 <= it <= 365
pub type ExtraDays = Int where 0 <= it <= 60
pub type Holidays = List<EnteredDate> where it.size <= 500

pub data AddedDays { electronic: ExtraDays = 0, overnight: ExtraDays = 0, mail: ExtraDays = 0 }

pub data Rules {
  response_days: ResponseDays,
  added_days: AddedDays = AddedDays {},
  rollover: Rollover,
  holidays: Holidays = [],
}

pub Rules is Json { is_saved = true }

fn AddedDays.when_served_by(self, service: Service) -> ExtraDays {
  match service {
    :hand => 0
    :electronic => @electronic
    :overnight => @overnight
    :mail => @mail
  }
}

fn Rules.is_closed(self, day: Day) -> Bool {
  is_weekend = day.floor_mod(7) is 2 | 3
  is_weekend or @holidays.any(holiday => holiday.day_number() == day)
}

// Monday to Friday, unless it's a holiday. Day 4 was a Monday.
spec fn Rules.is_court_day(self, day: Int) -> Bool {
  (day - 4).floor_mod(7) < 5 and every holiday in @holidays { holiday.day_number() != day }
}

// Whether `end` is the first court day that's on or after `start`.
spec fn Rules.runs_on_to(self, start: Int, end: Int) -> Bool {
  start <= end and @is_court_day(end) and every skipped in start..end { not @is_court_day(skipped) }
}

fn Rules.court_day_from(self, start: Day) -> Day {
  claim @runs_on_to(start, result)

  var day = start
  while @is_closed(day) { day += 1 }
  day
}

// The last day to respond, before any extension. The day of service isn't counted.
pub fn Rules.due_day(self, served: Day, service: Service) -> Day {
  spec period_end = served + @response_days
  spec added = match service {
    :hand => 0
    :electronic => @added_days.electronic
    :overnight => @added_days.overnight
    :mail => @added_days.mail
  }

  // It's exactly the day that the rules give.
  claim match @rollover {
    :off => result == period_end + added
    :after_added_days => @runs_on_to(period_end + added, result)
    :before_and_after_added_days => any rolled: Day {
      @runs_on_to(period_end, rolled) and @runs_on_to(rolled + added, result)
    }
  }

  // The responding side always has its full time.
  claim result >= period_end + added

  // The requesting side waits no longer than that, unless a period ends when the court is closed.
  claim if @is_court_day(period_end) and @is_court_day(period_end + added) {
    result == period_end + added
  }

  var day = served + @response_days
  if @rollover is :before_and_after_added_days { day = @court_day_from(day) }
  day += @added_days.when_served_by(service)
  if @rollover is :off { day } else { @court_day_from(day) }
}
