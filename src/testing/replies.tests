// Reads the engineers' reports.
import server/scenarios { Reply }
import ./calendar { date }
import ./requests { engineer }

// Returns that field of each item in one of the reply's lists, as JSON.
pub fn column(reply: Reply, list: Str, field: Str) -> List<Text> {
  List.filled_by(reply.int_at("{list}.size"), i => reply.json_at("{list}.{i}.{field}"))
}

pub fn runs_on(day: Int, wheel: Str = "w") -> Reply {
  engineer().get("/trains/t1/wheels/{wheel}/runs?day={date(day)}")
}

pub fn diameters(query: Str = "", wheel: Str = "w") -> Reply {
  engineer().get("/trains/t1/wheels/{wheel}/diameters{query}")
}

pub fn wheels(query: Str = "") -> Reply { engineer().get("/wheels{query}") }

// Returns each wheel's train and status, as in "t1 ok".
pub fn statuses(query: Str = "") -> List<Text> {
  reply = wheels(query)
  List.filled_by(reply.int_at("wheels.size"), i => {
    "{reply.text_at("wheels.{i}.train")} {reply.text_at("wheels.{i}.status")}"
  })
}
