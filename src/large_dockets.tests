// Large dockets about one request, which are put together from parts. test/list_work.py counts the
// work that their lists take.
import json
import time { Date }
import ./docket { Entry }
import ./events { Citation, Event, Motion, Objection, Outcome, Response, Ruling }

pub type Part =
  | objections  // 2,400 of them
  | grants      // 150 motions, all granted
  | rulings     // 900 objections, and 900 motions with every outcome
  | answers     // A promise and then `complete`, before all the rest
  | privilege   // One more objection, after all the rest

// Day 0 is 2026-07-01.
pub fn date_of(day: Int) -> Date { Date.from_day_number(20_635 + day) }

// A part's entries are dated one a day for this long, and then start again from day 0.
const days = 150

const about: List<Citation> = [Citation { set: "P1", request: 1 }]

type Docket { entries: List<Entry> = [] }

// Returns the new entry's id.
fn Docket.enter(edit self, day: Int, take event: Event) -> Int {
  id = @entries.size
  @entries.push(Entry { id, date: date_of(day), event: json.AsText(event) })
  id
}

fn Docket.object(edit self, day: Int) -> Int {
  @enter(day, :objection(Objection { about, grounds: [:burden] }))
}

// Enters a motion, and its ruling on the same day.
fn Docket.litigate(edit self, day: Int, outcome: Outcome) {
  motion = @enter(day, :motion(Motion { about }))
  _ = @enter(day, :ruling(Ruling {
    motion,
    about,
    outcome,
    comply_by: if outcome is :granted { date_of(183) } else { none },
  }))
}

fn Docket.add(edit self, part: Part) {
  match part {
    :objections => for n in 0..2_400 { _ = @object(n % days) }
    :grants => for day in 0..days { @litigate(day, :granted) }
    :rulings => for n in 0..900 {
      _ = @object(n % days)
      @litigate(n % days, Outcome.all[n / days % 3])
    }
    :answers => {
      _ = @enter(-11, :response(Response {
        about,
        answer: :will_produce,
        promised_by: date_of(-1),
      }))

      _ = @enter(-6, :response(Response { about, answer: :complete }))
    }
    :privilege => _ = @enter(172, :objection(Objection { about, grounds: [:privilege] }))
  }
}

pub fn entries_of(parts: [Part]) -> List<Entry> {
  var docket = Docket {}
  for part in parts { docket.add(part) }
  docket.entries
}
