// A passage that was accepted is never lost, changed or counted twice.
import tasks
import server/scenarios { Reply, anonymous }
import ../main { with_server }
import ../testing/calendar { midnight, today }
import ../testing/requests { Posted, caller, depot, engineer, passage, report }

with scenarios

test "a passage that's posted again is stored once, and can't be rewritten" {
  with_server(() => {
    a = passage(1, "A", 0)
    b = passage(2, "B", 900)
    expect report(caller("t1"), [a, a]).body == `{"stored":1,"repeated":1}`
    expect report(caller("t2"), [a]).body == `{"stored":1,"repeated":0}`

    // Nothing in a refused batch is stored.
    expect report(caller("t1"), [b, passage(1, "A", 5)]).status() == 409
    expect report(caller("t1"), [b, a]).body == `{"stored":1,"repeated":1}`
  })
}

test "an impossible passage is refused, and so is anyone who isn't a train" {
  with_server(() => {
    good = passage(1, "A", 0)
    mistakes = [
      passage(1, "A", -1),
      Posted { ..good, mode: "flying" },
      Posted { ..good, pulses: Map() },
      Posted { ..good, at: midnight(today) + 10h },
    ]

    for mistake in mistakes { expect report(caller("t1"), [mistake]).status() == 400 }

    expect report(anonymous(), [good]).status() == 401
    expect report(engineer(), [good]).status() == 403
    expect report(depot(), [good]).status() == 403
  })
}

test "a repeat may list its wheels in another order, but one batch can't have two versions" {
  with_server(() => {
    first = Posted { ..passage(1, "A", 0), pulses: Map.of_pairs([("v", 1), ("w", 2)]) }
    again = Posted { ..first, pulses: Map.of_pairs([("w", 2), ("v", 1)]) }
    expect report(caller("t1"), [first, Posted { ..first, mode: "braking" }]).status() == 409
    expect report(caller("t1"), [first, again]).body == `{"stored":1,"repeated":1}`
  })
}

test "when overlapping batches are posted at once, each passage is stored once" {
  with_server(() => {
    stored = simulate(only: [], () => tasks.map_index(3, i => {
      report(caller("t1"), [passage(i, "A", 0), passage(i + 1, "A", 0)]).int_at("stored")
    }))

    expect stored.sum() == 4
  })
}

test "when two versions of a passage are posted at once, just one is accepted, and it stays" {
  with_server(() => {
    replies = simulate(only: [], () => tasks.map_index(2, i => {
      report(caller("t1"), [passage(1, "A", i)]).status()
    }))

    expect replies.sorted() == [200, 409]
    for i, status in replies {
      expect report(caller("t1"), [passage(1, "A", i)]).status() == status
    }
  })
}

test "whatever fails, a batch is stored whole or not at all, and an accepted one is kept" {
  with_server(() => {
    batch: List<Posted> = [passage(1, "A", 0), passage(2, "B", 900)]
    first = simulate(() => report(caller("t1"), batch))
    repeated = report(caller("t1"), batch).int_at("repeated")
    expect repeated == 2 or (repeated == 0 and first.end is not :status(200))
  })
}

// A train stands over a beacon on day 0, and reports it once a second from midnight.
fn standing(number: Int) -> Posted {
  Posted { ..passage(number, "A", 0), at: midnight(0) + 1s * number }
}

fn post_standing(train: Str, count: Size) {
  for batch in List.filled_by(count, number => standing(number)).chunks(5000) {
    expect report(caller(train), batch).int_at("stored") == batch.size
  }
}

fn is_too_many(reply: Reply) -> Bool {
  reply.status() == 409 and reply.text_at("error") == "too_many_passages"
}

test "a train can store 10,000 passages for a day, and a batch that would add more is refused whole" {
  with_server(() => {
    post_standing("t1", 9999)
    expect is_too_many(report(caller("t1"), [standing(9999), standing(10_000)]))

    last: List<Posted> = [standing(9999), standing(0)]
    expect report(caller("t1"), last).body == `{"stored":1,"repeated":1}`
    expect report(caller("t1"), last).body == `{"stored":0,"repeated":2}`
    expect is_too_many(report(caller("t1"), [standing(10_000)]))

    next_day = standing(86_400)
    expect is_too_many(report(caller("t1"), [next_day, standing(10_000)]))
    expect report(caller("t1"), [next_day]).int_at("stored") == 1
    expect report(caller("t2"), [standing(10_000)]).int_at("stored") == 1
  })
}

test "when batches for a nearly full day are posted at once, just those that fit are stored" {
  with_server(() => {
    post_standing("t1", 9998)
    replies = simulate(only: [], () => tasks.map_index(3, i => {
      report(caller("t1"), [standing(9998 + i)]).status()
    }))

    expect replies.sorted() == [200, 200, 409]
  })
}
