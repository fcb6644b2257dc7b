import ./input
import ./productions { salt_harbor }

fn plan_for(source: Str) -> Plan { Plan.of(input.read_schedule(source), 10) }

test "only the days' scenes change, and the rest keeps its order and its spelling" {
  source = """
    \u{feff}\{"days": [\{"scenes": ["3"], "date": "2027-03-03"},
      \{"date": "2027-03-01", "locked": true, "scenes": ["é"]}, \{"date": "2027-03-02", "scenes": []}],
    "scenes": [\{"id": "é", "cast": ["AL"]}, \{"after": ["é"], "id": "3", "cast": ["al "]}],
    "cast": [\{"contract": \{"wait_rate": 23058430092136939.51, "work_rate": 1.50}, "name": "Al"}]}
    """
  wanted = source.trim_prefix("\u{feff}")
    .replace(`"scenes": []`, `"scenes":["3"]`)
    .replace(`"scenes": ["3"]`, `"scenes": []`)
  expect text(source, plan_for(source)) == "{json.pretty(json.parse(wanted).root().json())}\n"
  expect text(source, plan_for(source)).contains("\n        \"wait_rate\": 23058430092136939.51,\n")
}

test "the revised file reads back as the schedule that the plan leaves" {
  plan = plan_for(salt_harbor)
  expect plan.steps.size == 3 and input.read_schedule(text(salt_harbor, plan)) == plan.revised
}
