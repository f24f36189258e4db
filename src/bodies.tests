// The bodies of requests that define measures. A `min` or a `max` is given as its JSON, so that a
// test can spell it any way, and is left out if it's empty.
import json

pub const from_new_year = `{"north":{"from":"2027-01-01"},"south":{"from":"2027-01-01"}}`

// A flow or a stock.
pub fn quantity(
  kind: Str,
  places: Int,
  collected: Str = from_new_year,
  unit: Str = "t",
  min: Str = "",
  max: Str = "",
) -> Text {
  with_limits(measure(kind, unit, places).raw("collected", collected), min, max)
}

// A ratio in percent.
pub fn percent(numerator: Str, weight: Str, places: Int = 2, max: Str = "") -> Text {
  ratio = measure("ratio", "%", places).put("scale", 100)
  with_limits(ratio.put("numerator", numerator).put("weight", weight), "", max)
}

pub fn weighted(weight: Str, places: Int = 2, min: Str = "", max: Str = "") -> Text {
  with_limits(measure("weighted", "%", places).put("weight", weight), min, max)
}

pub fn portion(ratio: Str, places: Int = 2, rest: Bool = false, scale: Int = 100) -> Text {
  body = measure("portion", "t", places).put("by", ratio).put("scale", scale)
  if rest { body.put("rest", true).finish() } else { body.finish() }
}

fn measure(kind: Str, unit: Str, places: Int) -> json.Writer {
  json.object().put("kind", kind).put("unit", unit).put("places", places)
}

fn with_limits(take body: json.Writer, least: Str, most: Str) -> Text {
  var limited = body
  if not least.is_empty() { limited = limited.raw("min", least) }
  if not most.is_empty() { limited = limited.raw("max", most) }
  limited.finish()
}
