// Helpers for reading the server's replies.
import server/scenarios { Reply }

// The status, and for an error its code too, as in "200" or "409 closed".
pub fn outcome(reply: Reply) -> Text {
  if reply.status() < 300 {
    "{reply.status()}"
  } else {
    "{reply.status()} {reply.text_at("error")}"
  }
}

// One field of each item in a reply's list, without its quotes.
pub fn column(reply: Reply, list: Str, field: Str) -> List<Text> {
  var values = List<Text>()
  for i in 0..reply.int_at("{list}.size") {
    values.push(reply.json_at("{list}.{i}.{field}").trim_chars("\""))
  }

  values
}

// A verdict's place in README.md's table, where the strongest is first. A truck that's left out of
// the evidence has none, and is the weakest.
pub fn weakness(verdict: Text?) -> Int {
  order = ["likely", "blade_up", "unknown", "nearby", "far_side", "elsewhere"]
  order.find(verdict else return order.size) else panic("README.md lists every verdict")
}
