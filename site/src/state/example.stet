// The made-up case that a first visit opens with. It has one of everything that the page can find.
import vectors { vec2 }
import ../rules/length { Length }
import ../rules/scene { Caption, Mark, Reading, Scene, Sightline }
import ../rules/thing { Kind, Pose, Thing }

const meters_per_foot = 0.3048

// Each has its name, its kind, and in feet its x, y, length and width. Ids count from 1.
const things: List<(Text, Kind, F64, F64, F64, F64)> = [
  ("West lamp", :lamppost, -46.0, -4.0, 0.0, 0.0),
  ("East lamp", :lamppost, 41.0, -5.0, 0.0, 0.0),
  ("Hydrant", :hydrant, 2.0, 41.0, 0.0, 0.0),
  ("Van", :van, -22.0, 4.0, 20.0, 7.0),
  ("Store", :building, -18.0, -20.0, 32.0, 20.0),
  ("Doorway", :spot, -8.0, -7.0, 0.0, 0.0),
  ("Ms. Okafor", :witness, -21.0, 44.0, 0.0, 0.0),
  ("Mr. Reyes", :witness, -48.0, 42.0, 0.0, 0.0),
  ("Cyclist", :witness, 22.0, 42.0, 0.0, 0.0),
  ("Sedan", :car, 50.0, 32.0, 15.0, 6.0),
  ("Alder Street", :street, 2.0, 18.0, 120.0, 36.0),
  ("Fifth Avenue", :street, 22.0, 11.0, 28.0, 86.0),
]

const west_lamp = Mark { thing: 1 }
const east_lamp = Mark { thing: 2 }
const hydrant = Mark { thing: 3 }
const van_b = Mark { thing: 4, corner: 1 }
const van_c = Mark { thing: 4, corner: 2 }
const van_d = Mark { thing: 4, corner: 3 }
const store_b = Mark { thing: 5, corner: 1 }
const store_c = Mark { thing: 5, corner: 2 }
const store_d = Mark { thing: 5, corner: 3 }
const door = Mark { thing: 6 }
const okafor = Mark { thing: 7 }
const reyes = Mark { thing: 8 }
const cyclist = Mark { thing: 9 }
const sedan_a = Mark { thing: 10 }

// Each has its ends, its distance and its likely error.
const tapes: List<(Mark, Mark, Text, Text)> = [
  (west_lamp, east_lamp, `87' 0"`, `1"`),
  (west_lamp, hydrant, `65' 10"`, `1"`),
  (east_lamp, hydrant, `60' 4"`, `1"`),
  (west_lamp, van_c, `35' 11"`, `1"`),
  (hydrant, van_c, `36' 1"`, `1"`),
  (east_lamp, van_c, `54' 6"`, `1"`),
  (west_lamp, van_d, `18' 3"`, `1"`),
  (hydrant, van_d, `47' 7"`, `1"`),
  (east_lamp, van_d, `47' 1"`, `1"`),  // It's really 74 feet.
  (van_c, van_d, `20' 0"`, `1"`),
  (van_b, van_c, `6' 8"`, `1"`),
  (east_lamp, store_c, `43' 3"`, `1"`),
  (hydrant, store_c, `51' 2"`, `1"`),
  (west_lamp, store_d, `13' 5"`, `1"`),
  (hydrant, store_d, `62' 5"`, `1"`),
  (store_c, store_d, `32' 0"`, `1"`),
  (store_b, store_c, `20' 0"`, `1"`),
  (west_lamp, door, `38' 1"`, `3"`),
  (east_lamp, door, `49' 0"`, `3"`),
  (hydrant, door, `49' 0"`, `3"`),
  (west_lamp, okafor, `54' 1"`, `1'`),
  (hydrant, okafor, `23' 2"`, `1'`),
  (van_c, okafor, `37' 5"`, `1'`),
  (west_lamp, reyes, `46' 1"`, `6"`),
  (hydrant, reyes, `50' 0"`, `6"`),
  (van_d, reyes, `37' 10"`, `6"`),
  (east_lamp, cyclist, `50' 8"`, `6"`),
  (hydrant, cyclist, `20' 0"`, `6"`),
  (east_lamp, sedan_a, `34' 0"`, `1"`),
]

pub fn example() -> Scene {
  build() catch _ { panic("the example breaks a rule") }
}

fn build() -> Scene {
  var scene = Scene()
  scene.caption = Caption { title: "Fifth and Alder", matter: "A made-up example" }
  for (name, kind, x, y, length, width) in things {
    size = vec2(length, width) * meters_per_foot
    pose = Pose(vec2(x, y) * meters_per_foot, 0.0, size.x, size.y)
    scene.place(Thing { name, kind, pose, is_low: kind == :car })
  }

  for (from, to, distance, error) in tapes {
    scene.measure(Reading { from, to, distance: written(distance), error: written(error) })
  }

  for witness in [okafor, reyes, cyclist] {
    scene.add_sightline(Sightline { eye: witness.thing, target: door.thing })
  }

  scene
}

fn written(text: Str) -> Length { Length.read(text) else panic("the example has a bad length") }
