import ./input { BadInput }
import ./reading { Fault }
import ./samples { contest_json }

fn refusal(before: Str, after: Str) -> Text {
  _ = parse(contest_json.replace(before, after)) catch e { return e.message }
  "accepted"
}

test "each layout has its own order, and may leave out a withdrawn candidate" {
  contest = parse(contest_json)
  expect contest.name(contest.layouts["B"].candidate(1)) == "Chloé Martin"
  expect contest.withdrawn_rows(contest.layouts["A"]) == [4]
  expect contest.withdrawn_rows(contest.layouts["B"]) == [2]
  expect contest.withdrawn_rows(contest.layouts["web"]).is_empty()
  expect contest.rules.tie == :stop
}

test "mistakes in the candidates and layouts are refused" {
  expect refusal(`"candidates": [`, `"candidates": ["DEV PATEL", `)
    == `candidates has "Dev Patel" twice`
  expect refusal(`["Dev Patel"]`, `["Dev"]`) == `withdrawn has "Dev", who isn't a candidate`
  expect refusal(`["Ben Lindqvist", `, `["Amara Okafor", `)
    == `layout "web" has "Amara Okafor" twice`
  expect refusal(`["Ben Lindqvist", `, `[`)
    == `layout "web" leaves out "Ben Lindqvist", who hasn't withdrawn`
  expect refusal(`["Dev`, `["Amara Okafor", "Ben Lindqvist", "Chloé Martin", "Dev`)
    == "no candidate is standing"
  expect refusal(`"ranks": 3`, `"ranks": 0`).contains("must be at least 1")
  expect refusal("Amara Okafor", each("", "Amara ", `Amara\nOkafor`))
    .contains("must be one line of text")
}

test "a name that's pasted with a Unicode line separator is refused" {
  expect refusal("Amara Okafor", "Amara\u{2028}Okafor").contains("must be one line of text")
}

// Every character after which Unicode requires a new line.
const line_breaks: Str = "\n\u{b}\u{c}\r\u{85}\u{2028}\u{2029}"

test "a name or a title may be in any script, but has no kind of line break" {
  word = each("Okafor", "contest")
  expect refusal(word, "李\u{a0}علی\u{200c}زاده\u{200f}") == "accepted"
  for symbol in line_breaks.chars {
    expect refusal(word, "a\\u{Int(symbol).hex(4)}b").contains("must be one line of text")
  }
}

test "mistakes in the rules are refused" {
  expect refusal(`"tie"`, `"ties"`).contains("ties isn't allowed here")
  expect refusal(`"tie": "stop"`, `"tie": "first"`).contains("rules.tie")
  expect refusal(`"tie": "stop"`, `"order": ["tie", "tie", "withdrawal"]`).contains("once each")
}

test "a rule or a layout that's given twice is refused, since either could be meant" {
  expect refusal(`"tie": "stop"`, `"tie": "stop", "tie": "skip"`).contains("appears twice")
  expect refusal(`"B":`, `"A":`).contains("appears twice")
}

test "a contest needs a layout" {
  expect parse(`{"title": "T", "candidates": ["Ann"], "layouts": {}}`) fails BadInput {
    message: "there are no layouts",
  }
}

test "a rule that the file leaves out has no default" {
  rules = each("", `, "rules": {}`, `, "rules": {"tie": null}`)
  start = `{"title": "T", "candidates": ["Ann"], "layouts": {"A": {"ranks": 1, "rows": ["Ann"]}}`
  found = parse(start + rules + "}").rules
  expect found.order is none and Fault.all.all(fault => found.action(fault) is none)
}
