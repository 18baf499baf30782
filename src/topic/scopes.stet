// Which narrowings and grants give a topic a new scope, and which of them is shown.
import ../calendar { Day }
import ../facts { Act }

pub spec fn narrows(act: Act) -> Bool {
  match act.what {
    :narrowed | :settled => true
    :ruled(_, :granted(order)) => order.has_scope
    else => false
  }
}

// A grant's scope counts as a narrowing's does.
pub fn gives_scope(act: Act) -> Bool {
  act.what is :narrowed | :settled or (act.what is :ruled(_, :granted(order)) and order.has_scope)
}

// The latest day's scope is shown. Within a day, a grant's beats a narrowing's, then the later
// `comply_by` wins, and then the last entered.
fn scope_rank(act: Act) -> (Day, Bool, Day, Int) {
  :ruled(_, :granted(order)) = act.what else return (act.day, false, 0, act.entry)
  (act.day, true, order.comply_by, act.entry)
}

// The narrowing or the grant whose scope is shown.
pub fn shown(acts: [Act]) -> Act? {
  acts.filter(act => gives_scope(act)).max_by(act => scope_rank(act))
}
