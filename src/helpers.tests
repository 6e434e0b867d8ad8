// What the tests of several modules share.
import zone { Zone }

// In 2027, these clocks skip 02:00 to 03:00 on 28 March, and repeat it on 31 October.
pub const berlin_rule = "CET-1CEST,M3.5.0,M10.5.0/3"

pub fn berlin() -> Zone { zone_of(berlin_rule) }

pub fn zone_of(rule: Str) -> Zone { zone.parse_posix(rule) else panic("that's a valid rule") }

// Returns what `attempt` fails with. If it succeeds, the test fails.
pub fn refusal_of<T, E>(attempt: fn() -> T fails E) -> E {
  _ = attempt() catch e { return e }
  panic("the input was accepted")
}
