import scan
import ./conversion
import ./helpers { berlin_rule, zone_of }
import ./parse { parse }
import ./units { Scale }

test "a tidy line is written as it was" {
  tag = each(
    "18C until SG<1.020; +1/12h to 21; hold stable 48h; drop to 2",
    "from 2027-01-05 14:30; 19C +1/12h to 21 next in 5h1m; 21C",
    "64F hold 13d5h; 60F hold 28h and until stable 48h within 0.002 gap 8h; 70F",
    "-1C; -0.25/1h30m to -2; until SG<=0.9985; until stable 24h",
    "from 2027-01-05 14:30; smooth 6h; 18C until SG<1.020",
  )
  expect line(parse(tag), parse(tag), Zone.new_utc()) == tag
}

test "any schedule reads back the same" (plan: Schedule) {
  rule = each("UTC0", berlin_rule, "NST3:30NDT,M3.2.0,M11.1.0")
  local = zone_of(rule)
  written = line(plan, plan, local)

  // Nothing makes a ramp that's already at its target, and the parser refuses one.
  if plan.steps.any(step => step.work is :ramp(ramp) and ramp.target == step.temperature) {
    expect parse(written, local) fails scan.ParseError { .. }
  } else {
    expect parse(written, local) == plan
  }
}

test "a schedule that can be converted is written as just that" (plan: Schedule, scale: Scale) {
  converted = conversion.in_scale(plan, scale) else return
  if plan.steps.any(step => step.work is :ramp(ramp) and ramp.target == step.temperature) { return }
  expect parse(line(converted, plan, Zone.new_utc())) == converted
}
