// Generated files and options, compared with the slow model in plain_study.tests.
import server/scenarios { CommandResult }
import ../main { printed_lines, run_with }
import ../plain_study { Case }

test "every figure of the report agrees with the plain model" (drawn: Case) with scenarios {
  start = each(drawn.unconnected(), drawn)
  case = each(start.unsteered(), start, start.crowded())
  expect printed_lines(run_with(case.files(), case.arguments())) == case.summary()
}

test "every row of any traffic file reaches the ledger" (drawn: Case) with scenarios {
  start = each(drawn.unconnected(), drawn)
  case = each(start.unsteered(), start, start.crowded())
  stderr = case.warnings().map(line => "{line}\n").join("")
  expect run_with(case.files(), "{case.arguments()} --ledger")
    == CommandResult { stdout: case.ledger(), stderr }
}
