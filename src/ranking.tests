import ./figures { Figures }
import ./testing/samples { on }

type Few = Int where 1 <= it <= 4

fn row_for(day: Few, employee_id: Few, place: Int, type: Type) -> Row {
  Row {
    employee_id,
    fund_id: 1,
    pay_run_id: 1000 - place,  // as if the later ones were corrected first
    place,
    pay_day: on("2027-01-01"),
    type,
    due_on: on("2027-01-0{day}"),
    figures: Figures {},
    last_paid_on: none,
  }
}

test "the pages have every row once, oldest first" (drawn: List<(Few, Few)>, limit: Few) {
  some_drawn = drawn.first_items(100)

  // Each three are in one pay run, so rows often differ only by type.
  rows = List.filled_by(some_drawn.size, at => {
    row_for(some_drawn[at].0, some_drawn[at].1, at / 3, Type.all[at % 3])
  })

  var seen = List<Row>(), after: Rank? = none
  loop {
    var ranking = Ranking(after, limit)
    for row in reverse rows { ranking.offer(row) }
    (page, next) = ranking.finish()
    expect page.size == min(limit, rows.size - seen.size)
    seen.extend(page)
    expect (next is none) == (seen.size == rows.size)
    after = read_cursor(next else break)
  }

  expect seen == rows.sorted_by(row => (row.due_on, row.employee_id))
}

test "a cursor names every type but the employer's, and reads back as its row's rank" {
  rows = Type.all.map(type => row_for(2, 3, 4, type))
  expect rows.map(row => cursor_after(row))
    == ["2027-01-02.3.4", "2027-01-02.3.4~sacrifice", "2027-01-02.3.4~after_tax"]
  for row in rows { expect read_cursor(cursor_after(row)) == rank_of(row) }
}
