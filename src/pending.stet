// What's left to build of a batch, and how useful each of those indexes is.
import ./refusal { Refusal }
import ./relation { Summary }
import ./sql { Request }

// Returns the requests that aren't built yet, so that running a batch again resumes it.
pub fn requests(statements: Str, first: [Text], catalog: [Summary]) -> List<Request> {
  existing = Map.of(catalog, summary => (summary.definition.name, summary.definition))
  tables = existing.values().filter(definition => definition.is_table())
  asked = sql.parse(statements, tables)
  check_first(first, asked.map(request => request.definition.name))
  var unbuilt = List<Request>()
  for request in take asked {
    name = request.definition.name
    if existing.get(name) is some(definition) {
      if definition != request.definition {
        fail Refusal { message: "{name} already exists, with another definition" }
      }
    } else {
      unbuilt.push(request)
    }
  }

  put_first(unbuilt, first.filter(name => not existing.has(name)))
}

fn check_first(first: [Text], defined: [Text]) {
  for i, name in first {
    if first[..i].has(name) { fail Refusal { message: "--first has {name} twice" } }
    if not defined.has(name) {
      fail Refusal { message: "--first has '{name}', which the statements don't define" }
    }
  }
}

// Raises the named requests above all the others, and each above those named after it.
fn put_first(unbuilt: [Request], names: [Text]) -> List<Request> {
  claim result.size == unbuilt.size
  claim every i, request in unbuilt {
    result[i].definition == request.definition
      and (names.has(request.definition.name) or result[i].priority == request.priority)
  }

  claim every request in result {
    every other in result {
      if names.find(request.definition.name) is some(place)
          and place < (names.find(other.definition.name) else names.size) {
        request.priority > other.priority
      }
    }
  }

  highest = unbuilt.map(request => request.priority).max() else return []
  unbuilt.map(request => {
    place = names.find(request.definition.name) else return request
    Request { ..request, priority: highest + (names.size - place) }
  })
}
