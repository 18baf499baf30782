// Large dockets about one request, which are put together from parts. test/list_work.py counts the
// work that their lists take.
import json
import time { Date }
import ./bates { PageRange }
import ./docket { Entry }
import ./events {
  Citation, Delivery, Event, Motion, Narrowing, Objection, Outcome, Production, Recall, Response,
  Ruling, Withdrawal,
}

pub type Part =
  | objections   // 2,400 of them
  | grants       // 150 motions, all granted
  | settlements  // 150 of them
  | withdrawals  // 300 objections, each withdrawn the next day
  | rulings      // 900 objections, and 900 motions with every outcome
  | recalls      // A production, and 1,000 recalls of a page from it
  | answers      // A promise and then `complete`, before all the rest
  | privilege    // One more objection, after all the rest
  | denial       // A motion that's denied, after all the rest
  | drop         // A narrowing that drops the request, after all the rest

// Day 0 is 2026-07-01.
pub fn date_of(day: Int) -> Date { Date.from_day_number(20_635 + day) }

// A part's entries are dated one a day for this long, and then start again from day 0.
const days = 150

const about: List<Citation> = [Citation { set: "P1", request: 1 }]

type Docket { entries: List<Entry> = [] }

// Returns the new entry's id.
fn Docket.enter(edit self, day: Int, take event: Event) -> Int {
  id = @entries.size
  @entries.push(Entry { id, date: date_of(day), event: json.AsText(event) })
  id
}

fn Docket.object(edit self, day: Int) -> Int {
  @enter(day, :objection(Objection { about, grounds: [:burden] }))
}

// Enters a motion, and its ruling on the same day.
fn Docket.litigate(edit self, day: Int, outcome: Outcome) {
  motion = @enter(day, :motion(Motion { about }))
  _ = @enter(day, :ruling(Ruling {
    motion,
    about,
    outcome,
    comply_by: if outcome is :granted { date_of(183) } else { none },
  }))
}

fn Docket.add(edit self, part: Part) {
  match part {
    :objections => for n in 0..2_400 { _ = @object(n % days) }
    :grants => for day in 0..days { @litigate(day, :granted) }
    :settlements => for day in 0..days {
      _ = @enter(day, :narrowing(Narrowing { about, scope: "Less", settles: true }))
    }
    :withdrawals => for n in 0..300 {
      objection = @object(n % days)
      _ = @enter(n % days + 1, :withdrawal(Withdrawal { objection, about }))
    }
    :rulings => for n in 0..900 {
      _ = @object(n % days)
      @litigate(n % days, Outcome.all[n / days % 3])
    }
    :recalls => {
      delivery = Delivery { pages: PageRange { prefix: "ACME", first: 0, last: 2_000 }, about }
      _ = @enter(0, :production(Production { deliveries: [delivery] }))
      for n in 0..1_000 {
        page = PageRange { prefix: "ACME", first: 2 * n, last: 2 * n }
        _ = @enter(n % days, :recall(Recall { pages: [page] }))
      }
    }
    :answers => {
      _ = @enter(-11, :response(Response {
        about,
        answer: :will_produce,
        promised_by: date_of(-1),
      }))

      _ = @enter(-6, :response(Response { about, answer: :complete }))
    }
    :privilege => _ = @enter(172, :objection(Objection { about, grounds: [:privilege] }))
    :denial => @litigate(172, :denied)
    :drop => _ = @enter(172, :narrowing(Narrowing { about, drops: true }))
  }
}

pub fn entries_of(parts: [Part]) -> List<Entry> {
  var docket = Docket {}
  for part in parts { docket.add(part) }
  docket.entries
}
