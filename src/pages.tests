// With so few pages and days, ranges often overlap and days often tie.
type FewPages = Int where 0 <= it <= 11
type FewDays = Int where 0 <= it <= 2
data Step { from: FewPages, to: FewPages, day: FewDays, state: State }

fn span(from: Page, to: Page) -> Span { Span { first: min(from, to), last: max(from, to) } }

fn Step.run(self) -> Run {
  Run { span: span(@from, @to), mark: Mark { day: @day, state: @state } }
}

fn pages_in(spans: [Span]) -> List<Int> {
  var pages = List<Int>()
  for each_span in spans {
    for page in each_span.first..=each_span.last { pages.push(page) }
  }

  pages
}

test "the ledger agrees with asking about one page at a time" (
  steps: List<Step>,
  asked: List<(FewPages, FewPages)>,
) {
  spans = asked.map(((from, to)) => span(from, to))
  var in_hand = List<Int>(), kept_back = List<Int>()
  for page in 0..12 {
    here = steps.filter(step => min(step.from, step.to) <= page <= max(step.from, step.to))
    if here.is_empty() or not pages_in(spans).has(page) { continue }
    is_in_hand = here.any(
      delivery => delivery.state is :delivered
        and not here.any(recall => recall.state is not :delivered and recall.day >= delivery.day)
    )
    if is_in_hand { in_hand.push(page) } else { kept_back.push(page) }
  }

  ledger = Ledger.of(steps.map(step => step.run())).within(spans)
  expect pages_in(ledger.in_hand()) == in_hand
  expect pages_in(ledger.kept_back()) == kept_back
}

test "a recall splits a delivery, and delivering the pages again joins it" {
  delivery = Step { from: 1, to: 10, day: 0, state: :delivered }.run()
  recall = Step { from: 4, to: 5, day: 1, state: :recalled }.run()
  again = Step { from: 4, to: 5, day: 2, state: :delivered }.run()
  expect Ledger.of([delivery, recall]).in_hand() == [span(1, 3), span(6, 10)]
  expect Ledger.of([delivery, recall]).last_contested_recall() == 1
  expect Ledger.of([again, delivery, recall]).in_hand() == [span(1, 10)]
  expect Ledger.of([again, delivery, recall]).last_contested_recall() is none
}
