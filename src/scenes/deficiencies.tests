// The list that attorneys read.
import sql
import tasks
import server/scenarios
import ../firm {
  Matter, add_requests, add_set, admin, discussion, extension, is_taken, objection,
  one_request_due_july_1, response, set_details,
}
import ../main { with_server }

with main

test "the list has what's late or withheld, for both sides, and can be filtered" {
  with_server(() => {
    matter = Matter.open(admin())
    _ = add_set(admin(), matter.path, "D1", set_details("2027-01-05", requested_by: "them"))
    _ = add_requests(admin(), "{matter.path}/sets/D1", [7])
    _ = matter.enter("2027-02-01", response("1a", "none_exist"))
    _ = matter.enter("2027-02-01", extension("2", until: "2027-04-01"))
    _ = matter.enter("2027-02-01", objection("2b", "privacy"))
    _ = matter.enter("2027-02-05", discussion("1 2"))

    ours = "P1/1b:ready P1/2b:not_yet_due"
    theirs = "D1/7a:needs_discussion D1/7b:needs_discussion"
    expect matter.deficiencies() == "{ours} {theirs}"
    expect matter.deficiencies("?requested_by=us") == ours
    expect matter.deficiencies("?set=D1") == theirs
    expect matter.deficiencies("?stage=ready") == "P1/1b:ready"
    expect admin().get("{matter.path}/deficiencies?set=D2").status() == 404
    expect admin().get("{matter.path}/deficiencies").text_at("as_of") == "2027-03-01"
  })
}

test "an unknown filter is ignored, but an unknown stage or topic is refused" {
  with_server(() => {
    matter = one_request_due_july_1()
    expect matter.deficiencies("?stage=ready") == ""
    expect matter.deficiencies("?stag=ready") == "P1/1a:needs_discussion P1/1b:needs_discussion"
    expect admin().get("{matter.path}/deficiencies?stage=readyy").status() == 400
    expect admin().get("{matter.path}/sets/P1/requests/1/topics/z/pages").status() == 404
  })
}

test "a report doesn't mix a case's old rules with its new entries" {
  with_server(() => {
    matter = Matter.open(admin())

    // The requests are late and undiscussed before this, and not yet due after it. A clerk would
    // make two calls, but one statement is likelier to fall in the middle of a report.
    talk = discussion("1")
    change: sql.Statement = """
      with longer as (update lawsuit set rules = jsonb_set(rules, array['response_days'], '90'))
      insert into entry (lawsuit_id, date, event, entered_by, bytes)
      values (1, '2027-02-10', {talk}::text::jsonb, 1, {talk.size})
      """

    _ = simulate(only: [], () => tasks.map_index(3, i => if i == 0 {
      expect is_taken(change)
    } else {
      expect matter.deficiencies("?stage=ready") == ""
    }))
  })
}
