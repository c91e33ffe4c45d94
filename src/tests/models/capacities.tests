// Histories of which drives are in service, beside a model of the capacity that each was last
// given. The pool has no photos, so a drive's free space is its capacity.
import io
import server/scenarios { main_host, remove_file }
import ../helpers { catalog_path, make_folder, ok, plug_in, start_pool, stripes, unplug }

// The pool starts with a, and with w, x, y and z, which nothing happens to.
pub type Name = a | b

pub type Bytes = Int where 1 <= it <= 999

pub type Given = nothing | no_limit | limit(Bytes)

// What becomes of a drive in service before it's named to add-drive.
pub type Event = stays | is_retired | is_replaced | loses_catalog | misses_a_change

pub data Step { name: Name, event: Event, given: Given }

pub type Steps = List<Step> where it.size <= 5

fn Given.suffix(self) -> Text {
  match self {
    :nothing => ""
    :no_limit => "=none"
    :limit(bytes) => "={bytes}"
  }
}

fn Given.after(self, was: Int?) -> Int? {
  match self {
    :nothing => was
    :no_limit => none
    :limit(bytes) => bytes
  }
}

fn Event.befall(self, name: Str) {
  match self {
    :stays => {}
    :is_retired => _ = ok("retire {name}")
    :is_replaced => main_host().run_function(() => io.remove_tree("p/{name}"))
    :loses_catalog => remove_file(catalog_path(name))
    :misses_a_change => {
      unplug(name)
      _ = ok("repair")
      plug_in(name)
    }
  }
}

// The file system has megabytes free, so only a capacity is shown in bytes.
fn shown_capacities() -> Map<Text, Int?> {
  lines = ok("drives").lines().map(line => line.words().map(word => "{word}"))
  rows = lines[1..lines.size - 1]  // These are between the heading and the room line.
  Map.of(rows, row => (row[0], if row[5] == "B" { row[4].to_int() } else { none }))
}

pub fn expect_only_given_changes(first: Given, steps: Steps) {
  start_pool("a{first.suffix()} w=700 x=800 y z")
  var model = Map<Text, Int?>()
  (model["a"], model["w"], model["x"]) = (first.after(none), 700, 800)
  (model["y"], model["z"]) = (none, none)
  expect shown_capacities() == model

  for step in steps {
    name = step.name.name
    if model.has(name) { step.event.befall(name) }
    make_folder("p/{name}")
    result = stripes("add-drive {name}{step.given.suffix()}")
    capacity = step.given.after(model.get(name) else none)
    model[name] = capacity
    expect shown_capacities() == model

    ending = if step.given is :nothing and capacity is some(bytes) {
      ", with its capacity of {bytes} B"
    } else {
      ""
    }

    expect (result.exit_code, result.stdout) == (0, "drive {name} is in service{ending}\n")
  }
}
