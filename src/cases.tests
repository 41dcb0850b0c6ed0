fn read(line: Str) -> Arrival { parse(line, Secrets.of([])) }

fn marked(line: Str) -> List<Text> {
  read(line).marks.map(mark => match mark {
    :name(name) => copy name
    :network(network) => "{network}"
  })
}

test "a case is routine and has no marks unless it says so" {
  arrival = read(`{"id":"C-1","deadline_seconds":1.5,"text":"see Evil[.]test"}`)
  expect arrival.marks.is_empty()
  expect arrival.outcome is :accepted(case)
    and (case.id, case.priority, case.time_allowed) == ("C-1", :routine, 1.5s)
    and case.indicators.map(indicator => indicator.value) == ["evil.test"]
}

test "a case marks the names that it lists, or all that it has" {
  start = `{"id":"C-1","deadline_seconds":5,"text":"a.test 192.0.2.1",`
  expect marked(start + `"confidential":true}`) == ["a.test", "192.0.2.1"]
  expect marked(start + `"confidential_names":["B.test","192.0.2.0/24"]}`)
    == ["b.test", "192.0.2.0/24"]
  expect marked(start + `"confidential":true,"confidential_names":["b.test"]}`)
    == ["a.test", "192.0.2.1", "b.test"]
}

test "a case with a mistake is rejected by its id" {
  rest = each(
    `"deadline_seconds":0}`,
    `"priority":"urgent"}`,
    `"deadline_seconds":5,"priority":"high"}`,
    `"deadline_seconds":5,"confidental":true}`,
    `"deadline_seconds":5,"confidential":null}`,
    `"deadline_seconds":5,"confidential_names":["two words"]}`,
  )
  expect read(`{"id":"C-1","text":"a.test",` + rest).outcome is :rejected(rejection)
    and rejection.case == "C-1"
}

test "a line that isn't a case is rejected without one" {
  line = each("[]", `{"id":`, `{"confidential":true,"confidential":false}`)
  expect read(line).outcome is :rejected(rejection) and rejection.case is none
}

test "a rejected case's marks still hold" {
  expect marked(`{"text":"a.test","confidential":true,"confidential_names":["?","b.test"]}`)
    == ["a.test", "b.test"]
  expect marked(`{"confidential_names":["192.0.2.1-192.0.2.9"]}`) == ["192.0.2.1", "192.0.2.9"]
  expect marked(`{"confidential_names":["a.test,192.0.2.0/24"]}`)
    == ["192.0.2.0/24", "a.test", "192.0.2.0"]
}

test "a mark holds even if the list that it's in is the mistake" {
  names = each(`"b.test"`, `["b.test",null]`, `[7,"b.test"]`)
  expect marked(`{"id":"C-1","deadline_seconds":5,"text":"","confidential_names":` + names + "}")
    == ["b.test"]
}

test "a confidential case's marks hold even if its line isn't JSON" {
  start = `{"id":"C-1","deadline_seconds":5,"confidential":true,"text":"secret.test `
  expect marked(start + each(`C:\Users"}`, "a\tb\"}", "cut sho")) == ["secret.test"]
}
