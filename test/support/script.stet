// What the scripts in test/ share, in order to read their arguments and time their phases.

// A whole number that a script can be given.
pub data Parameter { name: Str, usual: Size, least: Size }

// Returns a number for each parameter. A script is given all of them, or none for the usual ones.
// Otherwise this logs how to call it, and returns none.
pub fn numbers_given(script: Str, parameters: [Parameter]) -> List<Size>? {
  given = Env.args()
  if given.is_empty() { return parameters.map(parameter => parameter.usual) }
  var numbers = List<Size>()
  for i, parameter in parameters {
    if given.get(i)?.to_int() is some(n) and n >= parameter.least { numbers.push(n) }
  }

  if given.size == parameters.size and numbers.size == parameters.size { return numbers }
  names = parameters.map(parameter => parameter.name).join(" ")
  limits =
    parameters.map(parameter => "{parameter.name} is at least {parameter.least.with_commas()}")
  Log.line("usage: {script} [{names}], where {limits.join(" and ")}")
  none
}

// Does the same for a script that takes only a number of messages.
pub fn message_count(script: Str) -> Size? {
  (try numbers_given(script, [Parameter { name: "COUNT", usual: 100_000, least: 10_000 }]))[0]
}

pub fn time_of<E>(work: fn() fails E) -> Duration fails E {
  start = Clock.monotonic()
  work()
  Clock.monotonic() - start
}

// Prints how long some work took, and returns its result.
pub fn timed<T, E>(phase: Str, work: fn() -> T fails E) -> T fails E {
  start = Clock.monotonic()
  done = work()
  Console.print("{phase}: {(Clock.monotonic() - start).float_seconds().to_fixed(3)} s")
  done
}
