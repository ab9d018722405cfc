import ./figures { Figures }
import ./testing/samples { on }

type Few = Int where 1 <= it <= 4

fn line_for(day: Few, employee_id: Few, place: Int, type: Type) -> Line {
  Line {
    employee_id,
    fund_id: 1,
    pay_run_id: 1000 - place,  // as if the later ones were corrected first
    place,
    pay_day: on("2027-01-01"),
    type,
    due_on: on("2027-01-0{day}"),
    figures: Figures {},
    last_paid_on: none,
  }
}

test "the pages have every line once, oldest first" (drawn: List<(Few, Few)>, limit: Few) {
  some_drawn = drawn.first_items(100)

  // Each three are in one pay run, so lines often differ only by type.
  lines = List.filled_by(some_drawn.size, at => {
    line_for(some_drawn[at].0, some_drawn[at].1, at / 3, Type.all[at % 3])
  })

  var seen = List<Line>(), after: Rank? = none
  loop {
    var ranking = Ranking(after, limit)
    for line in reverse lines { ranking.offer(line) }
    (page, next) = ranking.finish()
    expect page.size == min(limit, lines.size - seen.size)
    seen.extend(page)
    expect (next is none) == (seen.size == lines.size)
    after = read_cursor(next else break)
  }

  expect seen == lines.sorted_by(line => (line.due_on, line.employee_id))
}
