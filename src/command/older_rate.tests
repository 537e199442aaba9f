// Runs the command on changes that keep or end a family's older rate.
import server/scenarios
import ../main { cancel_for_all, edit_file, lines_with, with_tool, write_mina }

const shorter_from_saturday = `{"from": "2027-01-09", "minutes": 30}`

test "a length that's put back before any lesson has it doesn't end the older rate" with scenarios {
  with_tool(() => {
    write_mina(changes: [shorter_from_saturday])
    lines = lines_with("--today 2027-01-10 --from 2027-01-11 --minutes 45")
    expect lines[2] == "The family keeps its older rate."
    expect lines.has("Fees for the year 35 1,408.75")
  })
}

test "the older rate ends on the date of a shorter lesson, even a canceled one" with scenarios {
  with_tool(() => {
    cancel_for_all("2027-01-12")
    write_mina(changes: [shorter_from_saturday])
    lines = lines_with("--today 2027-01-12 --from 2027-01-13 --minutes 45")
    expect lines[2] == "From 2027-01-12, a shorter lesson ends the family's older rate."
    expect lines.has("Canceled by the teacher 2 -72.25")
      and lines.has("Fees for the year 34 1,487.25")
  })
}

test "a last day ends the older rate only if it drops a lesson" with scenarios {
  with_tool(() => {
    edit_file("studio", "shorter_lesson", "earlier_leaving")
    kept = lines_with("--today 2027-01-08 --last-day 2027-06-01")
    expect kept[2] == "The family keeps its older rate."
    expect kept.has("Fees for the year 35 1,408.75") and kept.has("2027-06-01 136.85")

    ended = lines_with("--today 2027-01-08 --last-day 2027-05-31")
    expect ended[2] == "From 2027-01-09, an earlier leaving date ends the family's older rate."
    expect ended.has("Fees for the year 34 1,487.25") and ended.has("2027-05-01 190.68")
  })
}

test "a family can keep its older rate for a length that only the studio lists" with scenarios {
  with_tool(() => {
    lines = lines_with("--today 2027-01-08 --minutes 60 --lessons")
    expect lines[2] == "The family keeps its older rate."
    expect lines.has("2027-01-12 Tuesday 60 min 53.67 older rate to come")
    expect lines.has("Fees for the year 35 1,677.15") and lines.has("2027-06-01 190.53")
  })
}
