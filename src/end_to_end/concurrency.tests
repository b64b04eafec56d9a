// Commands that use one log at the same time.
import server/scenarios { check_concurrent }
import ../main { with_tool }

table Concurrent | arguments: Str {
  pack_monday    | "pack log monday"
  pack_tuesday   | "pack log tuesday"
  pack_elsewhere | "pack log elsewhere"
  skip_old       | "pack --skip-old log monday tuesday"
  report         | "report log"
  survey         | "survey log"
}

test "two commands at once act as if one ran after the other" (
  first: Concurrent,
  second: Concurrent,
) with scenarios {
  with_tool(() => check_concurrent(first.arguments, second.arguments))
}

test "two runs with --skip-old at once pack their shared rows just once" with scenarios {
  other = each("monday", "monday tuesday elsewhere")
  with_tool(() => {
    check_concurrent("pack --skip-old log monday tuesday", "pack --skip-old log {other}")
  })
}
