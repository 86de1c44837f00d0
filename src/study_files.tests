// Study files for the tests of the whole command. Each starts as an example, and a test names every
// field that it changes. They're JSON and not a `Study`, so that they can hold a mistake, and leave
// a default out.
import json { Json }
import ./samples { triple_json }

const quad_json: Str = embed "../examples/quad.json"

// A study file, or a vehicle in one.
pub data Source { tree: json.Tree }

fn Source.new(text: Str) -> Source {
  Source { tree: json.parse(text).tree() catch e { panic("{e}") } }
}

// A path has a dot between its steps, and picks an item of a list by its index or its name, as in
// trailers.hay.load.mass_kg. This returns the steps with each such name turned into an index.
fn Source.steps(self, path: Str) -> List<Text> {
  var steps = List<Text>(), node = copy @tree
  for step in path.split('.') {
    if node is :list(items) {
      index = step.to_int()
        else items.find_where(item => item.get("name")?.as_text() == step)
        else panic("nothing is named {step}")
      steps.push("{index}")
      node = items[index]
    } else {
      steps.push(step)
      node = node.get(step) else json.Tree.null
    }
  }

  steps
}

// Replaces the field at this path, or adds it.
pub fn Source.set<T: Json>(take self, path: Str, value: T) -> Source {
  steps = @steps(path)
  if not @tree.put_at(steps.map(step => step[..]), Source(json.encode(value)).tree) {
    panic("{path} can't be set")
  }

  self
}

// Replaces the file's dollies or its trailers.
pub fn Source.set_list(take self, path: Str, vehicles: [Source]) -> Source {
  @set(path, vehicles.map(vehicle => vehicle.tree))
}

pub fn triple_file() -> Source { Source(triple_json) }

pub fn quad_file() -> Source { Source(quad_json) }

// The trailer of this name in triple.json.
pub fn trailer(name: Str) -> Source {
  trailers = triple_file().tree.list_at("trailers") else panic("a study has trailers")
  Source {
    tree: trailers.first_where(found => found.get("name")?.as_text() == name)
      else panic("no trailer is named {name}"),
  }
}

// These are the three dollies of yard.json, without their counts and limits.
pub fn long() -> Source {
  Source("""
    \{"name": "long", "eye": "50mm", "axles_m": [3.9, 5.2],
    "tare": \{"mass_kg": 2600, "at_m": 4.2, "height_m": 0.8},
    "hitch": \{"kind": "fifth_wheel", "size": "90mm", "at_m": 4.5}}
    """)
}

pub fn single() -> Source {
  Source("""
    \{"name": "single", "eye": "50mm", "axles_m": [2.8],
    "tare": \{"mass_kg": 1500, "at_m": 2.5, "height_m": 0.8},
    "hitch": \{"kind": "fifth_wheel", "size": "90mm", "at_m": 2.75}}
    """)
}

pub fn tri() -> Source {
  Source("""
    \{"name": "tri", "eye": "50mm", "axles_m": [3.5, 4.8, 6.1],
    "tare": \{"mass_kg": 3400, "at_m": 4.4, "height_m": 0.8},
    "hitch": \{"kind": "fifth_wheel", "size": "90mm", "at_m": 4.75}}
    """)
}
