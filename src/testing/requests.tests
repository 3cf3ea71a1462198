// The callers that main.tests gives tokens to, and what they post.
import json
import server/scenarios { Reply, TestClient, as_user }
import ../units { Millimeters }
import ./calendar { midnight }

pub fn caller(name: Str) -> TestClient {
  as_user(name).with_header("authorization", "Bearer token-of-{name}-for-tests")
}

pub fn depot() -> TestClient { caller("depot") }

pub fn engineer() -> TestClient { caller("erin") }

pub fn place(client: TestClient, since: Str, beacons: [(Str, Str)]) -> Reply {
  listed = beacons.map(((name, meters)) => "\{\"beacon\":\"{name}\",\"position_m\":{meters}}")
  client.post(
    "/beacons",
    "\{\"track\":\"red\",\"since\":\"{since}\",\"beacons\":[{listed.join(",")}]}",
  )
}

pub fn put_back(since: Str, beacon: Str, meters: Str) -> Reply {
  entry = "\{\"beacon\":\"{beacon}\",\"position_m\":{meters},\"put_back\":true}"
  depot().post("/beacons", "\{\"track\":\"red\",\"since\":\"{since}\",\"beacons\":[{entry}]}")
}

pub data Posted is json.Json {
  trip: Text = "trip-1",
  number: Int,
  at: Moment,
  beacon: Text,
  mode: Text = "coasting",
  pulses: Map<Text, Int>,
}

// A passage on day 0, from 08:00, when each number takes a minute.
pub fn passage(number: Int, beacon: Str, count: Int) -> Posted {
  at = midnight(0) + 8h + 1m * number
  Posted { number, at, beacon, pulses: Map.of_pairs([("w", count)]) }
}

pub fn report(client: TestClient, passages: List<Posted>) -> Reply {
  client.post("/passages", json.object().put("passages", passages).finish())
}

pub fn put_wheel(
  client: TestClient,
  train: Str,
  wheel: Str = "w",
  setting_mm: Millimeters = 904,
  pulses_per_turn: Int = 2840,
) -> Reply {
  body = json.object().put("pulses_per_turn", pulses_per_turn).put("setting_mm", setting_mm)
  client.put("/trains/{train}/wheels/{wheel}", body.finish())
}

pub fn change_wheel(client: TestClient, train: Str, at: Str, wheel: Str = "w") -> Reply {
  client.post("/trains/{train}/wheels/{wheel}/changes", json.object().put("at", at).finish())
}
