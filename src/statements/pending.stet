// What's left to build of a batch, and how useful each of those indexes is.
import ../refusal { Refusal }
import ../schema { Definition }
import ../storage/relation { Summary }
import ./dump
import ./sql { Request }

// What FILE holds.
pub type Input = statements(Text) | dump(List<dump.Statement>)

// An index of a dump that can't be built as it's written.
pub data Skipped { name: Text, line: Size, reason: Text }

pub data Pending { requests: List<Request> = [], skipped: List<Skipped> = [] }

// Leaves out the requests that are already built, so that running a batch again resumes it.
pub fn of(input: Input, first: [Text], catalog: [Summary]) -> Pending {
  existing = Map.of(catalog, summary => (summary.definition.name, summary.definition))
  tables = existing.values().filter(definition => definition.is_table())
  Pending { requests: asked, skipped } = take match input {
    :statements(text) => Pending { requests: sql.parse(text, tables) }
    :dump(statements) => sort_out(statements, tables)
  }

  check_first(
    first,
    asked.map(request => request.definition.name) + skipped.map(index => index.name),
  )
  var unbuilt = List<Request>()
  for request in take asked {
    name = request.definition.name
    if existing.get(name) is some(definition) {
      if definition != request.definition {
        fail Refusal { message: "{name} already exists, with another definition" }
      }
    } else {
      unbuilt.push(request)
    }
  }

  raised = first.filter(name => unbuilt.any(request => request.definition.name == name))
  Pending { requests: put_first(unbuilt, raised), skipped }
}

fn sort_out(statements: [dump.Statement], tables: [Definition]) -> Pending {
  // Each index that was found is asked for or else skipped, and nothing else is asked for.
  claim if succeeds {
    every statement in statements {
      every name in statement.names {
        (any request in result.requests { request.definition.name == name })
          or any index in result.skipped { index.name == name and index.line == statement.line }
      }
    }
  }

  claim if succeeds {
    every request in result.requests {
      any statement in statements { statement.names == [request.definition.name] }
    }
  }

  var found = Pending {}, names = Set<Text>()
  for statement in statements {
    line = statement.line
    request = request_in(statement, tables) catch refusal {
      for name in statement.names {
        found.skipped.push(Skipped { name, line, reason: refusal.message })
      }

      continue
    }

    name = request.definition.name
    if names.has(name) {
      fail Refusal { message: "line {line}: two indexes are called {name}" }
    }

    names.add(name)
    found.requests.push(request)
  }

  found
}

fn request_in(statement: dump.Statement, tables: [Definition]) -> Request {
  if statement.obstacle is some(message) { fail Refusal { message } }
  request = sql.parse_one(statement.text, tables, statement.is_in_public)
  if statement.names != [request.definition.name] {
    fail Refusal { message: "its name can be read in two ways" }
  }

  request
}

fn check_first(first: [Text], defined: [Text]) {
  for i, name in first {
    if first[..i].has(name) { fail Refusal { message: "--first has {name} twice" } }
    if not defined.has(name) {
      fail Refusal { message: "--first has '{name}', which the statements don't define" }
    }
  }
}

// Raises the named requests above all the others, and each above those named after it.
fn put_first(unbuilt: [Request], names: [Text]) -> List<Request> {
  claim result.size == unbuilt.size
  claim every i, request in unbuilt {
    result[i].definition == request.definition
      and (names.has(request.definition.name) or result[i].priority == request.priority)
  }

  claim every request in result {
    every other in result {
      if names.find(request.definition.name) is some(place)
          and place < (names.find(other.definition.name) else names.size) {
        request.priority > other.priority
      }
    }
  }

  highest = unbuilt.map(request => request.priority).max() else return []
  unbuilt.map(request => {
    place = names.find(request.definition.name) else return request
    Request { ..request, priority: highest + (names.size - place) }
  })
}
