fn date(text: Str) -> Date { Date.parse(text) else panic("that's a date") }

fn due(rollover: Rollover, served: Str, service: Service) -> Text {
  added_days = AddedDays { electronic: 1, overnight: 2, mail: 3 }
  holidays: Holidays = [date("2027-07-05"), date("2027-05-31")]
  rules = Rules { response_days: 30, added_days, rollover, holidays }
  "{date_of(rules.due_day(date(served).day_number(), service))}"
}

test "each manner of service adds its own days" {
  expect due(:off, "2027-03-01", :hand) == "2027-03-31"
  expect due(:off, "2027-03-01", :electronic) == "2027-04-01"
  expect due(:off, "2027-03-01", :overnight) == "2027-04-02"
  expect due(:off, "2027-03-01", :mail) == "2027-04-03"
}

test "a period that ends on the Saturday before Memorial Day runs to the Tuesday" {
  expect due(:off, "2027-04-29", :hand) == "2027-05-29"
  expect due(:after_added_days, "2027-04-29", :hand) == "2027-06-01"
}

test "the days for mail are added before or after the first rollover, as the case says" {
  expect due(:after_added_days, "2027-04-29", :mail) == "2027-06-01"
  expect due(:before_and_after_added_days, "2027-04-29", :mail) == "2027-06-04"
}

test "a leap day counts" { expect due(:off, "2028-02-01", :hand) == "2028-03-02" }

test "with no holidays, the court is closed on just Saturday and Sunday" (on: EnteredDate) {
  rules = Rules { response_days: 30, rollover: :off }
  expect rules.is_closed(on.day_number()) == (on.weekday() >= 6)
}
