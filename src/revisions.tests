import ./samples { taxed }

fn line(earned: Amounts, so_far: Amounts = Amounts {}) -> Pay {
  Pay { earned, year_to_date: so_far.plus(earned) }
}

test "a revision has what changed, and turns the old sheet into the new" {
  was = Sheet {
    lines: Map.of_pairs([
      ("same", line(taxed(100, 10))),
      ("raised", line(taxed(100, 10))),
      ("earlier bonus", line(taxed(100, 10))),
      ("never started", line(taxed(100, 10))),
    ]),
  }

  now = Sheet {
    lines: Map.of_pairs([
      ("same", line(taxed(100, 10))),
      ("raised", line(taxed(150, 20))),
      ("earlier bonus", line(taxed(100, 10), so_far: taxed(5, 0))),
      ("forgotten", line(taxed(70, 7))),
    ]),
  }

  revision = between(was, now)
  expect revision.lines.keys() == ["raised", "earlier bonus", "forgotten", "never started"]
  expect revision.differences == Map.of_pairs([
    ("raised", taxed(50, 10)),
    ("forgotten", taxed(70, 7)),
    ("never started", taxed(-100, -10)),
  ])

  var sheet = copy was
  revision.apply_to(edit sheet)
  expect between(sheet, now) == Revision {}
}
