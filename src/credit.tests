const required: List<Text> = ["signs", "speed"]

fn visit(topic_id: Str, missed: Missed, verdict: Verdict = :accepted) -> Visit {
  Visit {
    topic_id,
    length: 90,
    minimum: 80,
    missed,
    verdict,
    is_canceled: false,
    instructor_id: "ivo",
  }
}

test "a topic counts from exactly its minimum" {
  expect missing(required, [visit("signs", 10)]) == ["speed"]
  expect missing(required, [visit("signs", 11)]) == required
}

test "two partial visits don't add up, and don't spoil a full one" {
  halves = [visit("signs", 45), visit("signs", 45)]
  expect missing(required, halves) == required
  expect missing(required, halves + [visit("signs", 0)]) == ["speed"]
}

test "a topic that's attended twice, or isn't required, doesn't stand in for another" {
  expect missing(required, [visit("signs", 0), visit(each("signs", "first aid"), 0)]) == ["speed"]
}

test "a claim counts only once it's accepted" {
  visits = [visit("signs", 0, :waiting), visit("speed", 0, :returned("You weren't there"))]
  expect missing(required, visits) == required
  expect missing(required, if_accepted(visits)) == ["speed"]
  expect missing(required, if_accepted([visit("signs", 11, :waiting)])) == required
}

expect missing([], [visit("signs", 0)]).is_empty() and missing(required, []) == required
