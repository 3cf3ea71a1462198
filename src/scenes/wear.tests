// How fast a wheel wears, in `/wheels`.
import server/scenarios { Reply }
import ../runs { Mode }
import ../testing/calendar { midnight, moment }
import ../testing/replies { diameters, statuses, wheels }
import ../testing/requests { change_wheel, depot }
import ../testing/trips { Trip, register, with_red_line }
import ../units { Millimeters }

with scenarios

fn with_wheel(scene: fn()) {
  with_red_line(() => {
    register("t1")
    scene()
  })
}

// A trip of t1 in one mode, by a wheel of that size.
fn outing(day: Int, size: Millimeters = 904, mode: Mode = :coasting) -> Trip {
  Trip("t1", day).with_size(size).with_modes(_ => mode)
}

fn change(at: Moment, train: Str = "t1", wheel: Str = "w") {
  expect change_wheel(depot(), train, "{at}", wheel).status() == 204
}

fn first_wear() -> Text { wheels().json_at("wheels.0.wear") }

fn worn(days: Int, worn_mm: Millimeters, mm_per_30_days: Millimeters) -> Text {
  "\{\"days\":{days},\"worn_mm\":{worn_mm},\"mm_per_30_days\":{mm_per_30_days}}"
}

test "wear is measured over as long a time as it can be" {
  with_wheel(() => {
    outing(0, 904).post()
    outing(15, 903.2).post()
    outing(30, 903.1).post()
    expect first_wear() == `{"days":30,"worn_mm":0.90,"mm_per_30_days":0.90}`
  })
}

test "wear goes back 30 days at most, to an estimate that draws on the days before" {
  with_wheel(() => {
    outing(0, 904).post()
    outing(1, 903.9).post()
    outing(31, 903).post()
    expect first_wear() == worn(30, 0.95, 0.95)
  })
}

test "wear can be measured over 14 days" {
  with_wheel(() => {
    outing(10, 904).post()
    outing(24, 903.8).post()
    expect first_wear() == worn(14, 0.2, 0.43)
  })
}

test "13 days are too few for wear, until an older trip arrives" {
  with_wheel(() => {
    outing(10, 904).post()
    outing(23, 903.8).post()
    expect first_wear() == "null"

    outing(2, 904.2).post()
    expect first_wear() == worn(21, 0.4, 0.57)
  })
}

test "half a hundredth of wear rounds away from zero, also if the wheel reads larger" {
  (size, expected) =
    each<(Millimeters, Text)>((903.99, worn(20, 0.01, 0.02)), (904.01, worn(20, -0.01, -0.02)))

  with_wheel(() => {
    outing(0, 904).post()
    outing(20, size).post()
    expect first_wear() == expected
  })
}

test "wear isn't measured from a day without an estimate" {
  with_wheel(() => {
    outing(0, 904, :driving).post()
    outing(10, 904).post()
    outing(25, 903.5).post()
    expect first_wear() == worn(15, 0.5, 1)
  })
}

test "wear goes by the day of the current estimate, and is null without one" {
  with_wheel(() => {
    expect statuses() == ["t1 unknown"] and first_wear() == "null"

    outing(0, 904).post()
    outing(30, 903.1).post()
    outing(45, 903.1, :driving).post()
    expect first_wear() == worn(30, 0.9, 0.9)
  })
}

test "each wheel has its own wear, whatever its setting" {
  with_wheel(() => {
    register("t1", "x")
    outing(0).with_wheels([("w", 904), ("x", 904)]).post()
    outing(30).with_wheels([("w", 901), ("x", 903.5)]).post()
    to_update = wheels("?status=needs_update")
    expect to_update.int_at("wheels.size") == 1 and to_update.text_at("wheels.0.wheel") == "w"
    expect to_update.json_at("wheels.0.wear") == worn(30, 3, 3)

    register("t1", setting_mm: 901)
    expect statuses() == ["t1 ok", "t1 ok"] and first_wear() == worn(30, 3, 3)
    expect wheels().json_at("wheels.1.wear") == worn(30, 0.5, 0.5)
  })
}

test "a wheel change isn't wear, however late it's posted, and can be taken back" {
  with_wheel(() => {
    outing(0, 904).post()
    outing(10, 903.8).post()
    outing(10, 890).leaving(midnight(10) + 14h).post()
    outing(30, 889.5).post()
    expect first_wear() == worn(30, 14.5, 14.5)

    change(midnight(10) + 12h)
    expect first_wear() == worn(20, 0.5, 0.75)

    later = midnight(each(11, 30, 31))
    change(later)
    expect first_wear() == "null"

    expect depot().delete("/trains/t1/wheels/w/changes/{later}").status() == 204
    expect first_wear() == worn(20, 0.5, 0.75)
  })
}

test "wear is found on whichever day has the oldest estimate" {
  with_wheel(() => {
    outing(40, 903).post()
    for days in 13..=31 {
      outing(40 - days, 904).post()
      expect first_wear()
        == if days < 14 {
          "null"
        } else {
          worn(min(days, 30), 1, Millimeters(30).div(min(days, 30), :half_up))
        }
    }
  })
}

test "wear can be measured from a day on which the train only drove, if it coasted just before" {
  (coasted, expected) = each<(Int, Text)>((-2, worn(30, 1, 1)), (-3, "null"))
  with_wheel(() => {
    outing(coasted, 904).post()
    outing(0, 904, :driving).post()
    outing(30, 903).post()
    expect first_wear() == expected
  })
}

test "wear is found after any number of days whose coasting gives no estimate" {
  with_wheel(() => {
    // No wheel is large enough to roll 300 m in one pulse.
    for day in 0..=30 {
      in_the_yard = Trip("t1", day).leaving(midnight(day) + 6h).over("AB")
      in_the_yard.with_modes(_ => :coasting).slipping(_ => -299_999).post()
    }

    outing(30, 903).post()
    expect first_wear() == "null"

    for days in 14..=30 {
      outing(30 - days, 904).post()
      expect first_wear() == worn(days, 1, Millimeters(30).div(days, :half_up))
    }
  })
}

// A wheel's past. Days are counted back from day 50, and one estimate's runs can differ in size.
type DaysAgo = Int where 0 <= it <= 45
type SizeMm = Millimeters where 880 <= it <= 910
type Hour = Int where 0 <= it <= 23
data Outing { days_ago: DaysAgo, hour: Hour, size: SizeMm, coasts: Bool }
data Past { outings: [Outing; 10], change: (DaysAgo, Hour)? }

fn Past.change_at(self) -> Moment? {
  @change.map(((days_ago, hour)) => midnight(50 - days_ago) + 1h * hour)
}

// `others` has the sizes of the wheels that are counted along with `w`.
fn Past.post(self, others: [(Text, Millimeters)] = []) {
  var started = Set<Moment>()
  for one in @outings {
    start = midnight(50 - one.days_ago) + 1h * one.hour
    if started.has(start) { continue }
    started.add(start)
    own: List<(Text, Millimeters)> = [("w", one.size)]
    mode: Mode = if one.coasts { :coasting } else { :driving }
    outing(50 - one.days_ago, one.size, mode).leaving(start).with_wheels(own + others).post()
  }

  if @change_at() is some(at) { change(at) }
}

// Works it out as an engineer would by hand, from the other replies.
fn wear_by_hand(changed: Moment?) -> Text {
  estimate = wheels().json_at("wheels.0.estimate")
  if estimate == "null" { return "null" }

  listed = diameters("?from=2026-12-01")
  count = listed.int_at("estimates.size")
  current = "estimates.{count - 1}"
  expect listed.json_at(current) == estimate

  for days in reverse 14..=30 {
    for i in 0..count {
      earlier = "estimates.{i}"
      apart = moment(listed.text_at("{current}.until")) - moment(listed.text_at("{earlier}.until"))
      is_replaced = changed is some(at) and moment(listed.text_at("{earlier}.since")) < at
      if apart != 24h * days or is_replaced { continue }

      lost = hundredths(listed, earlier) - hundredths(listed, current)
      rate = lost.sign() * ((lost.abs() * 60 + days) / (days * 2))
      return worn(days, Millimeters.units(lost), Millimeters.units(rate))
    }
  }

  "null"
}

fn hundredths(listed: Reply, estimate: Str) -> Int {
  listed.json_at("{estimate}.diameter_mm").replace(".", "").to_int() else panic("it's a number")
}

test "whatever a wheel's past, its wear is what its diameters give by hand" (past: Past) {
  with_wheel(() => {
    past.post()
    expect first_wear() == wear_by_hand(past.change_at())
  })
}

test "a wheel's wear is the same with another setting, and beside other wheels" (
  past: Past,
  setting_mm: SizeMm,
  other: Outing,
) {
  var alone = ""
  with_wheel(() => {
    past.post()
    alone = first_wear()
  })

  with_wheel(() => {
    register("t1", "w", setting_mm)
    register("t1", "x")
    register("t2")
    past.post(others: [("x", other.size)])

    at = midnight(50 - other.days_ago) + 1h * other.hour + 30m
    Trip("t2").leaving(at).with_size(other.size).with_modes(_ => :coasting).post()
    change(at, "t1", "x")
    change(at, "t2", "w")
    expect first_wear() == alone
  })
}

test "a wheel that's no longer counted keeps its wear for as long as its current estimate" {
  with_wheel(() => {
    outing(-20, 904).post()
    outing(10, 903).post()
    outing(40).with_wheels([("x", 904)]).post()
    expect first_wear() == worn(30, 1, 1)

    outing(41).with_wheels([("x", 904)]).post()
    expect statuses() == ["t1 unknown"] and first_wear() == "null"
  })
}
