// The bakery's recipe book. A recipe is a row of steps, each of which is some work and then a wait.

pub type Length = Int where 1 <= it <= 360
pub type Pause = Int where 0 <= it <= 360

pub type Need =
  | hands
  | bowl       // hands, and also a bowl, which the dough stays in until its next step
  | oven(Int)  // a shelf, at this heat

// A wait lasts until the next step starts, or after the last step, until the shop opens.
pub data Wait { verb: Text, least: Pause, most: Pause } where least <= most

pub data Step { verb: Text, need: Need, minutes: Length, wait: Wait }

// A short title fits beside the chart.
pub table Dish | title: Str        | short_title: Str {
  baguettes    | "Baguettes"       | "Baguettes"
  brioche      | "Brioche"         | "Brioche"
  buns         | "Cinnamon buns"   | "Buns"
  cottage_loaf | "Cottage loaf"    | "Cottage"
  croissants   | "Croissants"      | "Croissant"
  focaccia     | "Focaccia"        | "Focaccia"
  muffins      | "Muffins"         | "Muffins"
  pretzels     | "Pretzels"        | "Pretzels"
  rye          | "Rye loaf"        | "Rye"
  scones       | "Scones"          | "Scones"
  tarts        | "Custard tarts"   | "Tarts"
  turnovers    | "Apple turnovers" | "Turnovers"
}

fn step(verb: Str, need: Need, minutes: Length, wait: Str, least: Pause, most: Pause) -> Step {
  require least <= most

  Step { verb, need, minutes, wait: Wait { verb: wait, least, most } }
}

pub fn Dish.steps(self) -> List<Step> {
  match self {
    :baguettes => [
      step("mix", :bowl, 15, "rise", 25, 40),
      step("shape", :hands, 20, "prove", 15, 25),
      step("bake", :oven(220), 20, "cool", 5, 35),
    ]
    :brioche => [
      step("mix", :bowl, 20, "rise", 25, 40),
      step("plait", :hands, 15, "prove", 15, 25),
      step("bake", :oven(180), 25, "cool", 10, 60),
    ]
    :buns => [
      step("mix", :bowl, 15, "rise", 20, 35),
      step("roll", :hands, 15, "prove", 10, 20),
      step("bake", :oven(180), 20, "cool", 5, 20),
      step("glaze", :hands, 10, "set", 0, 25),
    ]
    :cottage_loaf => [
      step("mix", :bowl, 15, "rise", 30, 45),
      step("shape", :hands, 10, "prove", 15, 25),
      step("bake", :oven(220), 30, "cool", 10, 60),
    ]
    :croissants => [
      step("fold", :hands, 25, "chill", 15, 35),
      step("shape", :hands, 20, "prove", 20, 30),
      step("bake", :oven(200), 20, "cool", 5, 35),
    ]
    :focaccia => [
      step("mix", :bowl, 10, "rise", 30, 50),
      step("dimple", :hands, 10, "prove", 10, 20),
      step("bake", :oven(220), 20, "cool", 5, 45),
    ]
    :muffins => [
      step("mix", :bowl, 15, "stand", 0, 10),
      step("spoon", :hands, 10, "stand", 0, 5),
      step("bake", :oven(180), 20, "cool", 10, 45),
    ]
    :pretzels => [
      step("mix", :bowl, 10, "rise", 20, 30),
      step("twist", :hands, 25, "rest", 5, 15),
      step("dip", :hands, 10, "drip", 0, 5),
      step("bake", :oven(200), 15, "cool", 5, 30),
    ]
    :rye => [
      step("mix", :bowl, 15, "rise", 30, 40),
      step("shape", :hands, 10, "prove", 10, 20),
      step("bake", :oven(200), 35, "cool", 25, 75),
    ]
    :scones => [
      step("mix", :bowl, 10, "rest", 5, 15),
      step("cut", :hands, 15, "stand", 0, 10),
      step("bake", :oven(220), 15, "cool", 5, 25),
    ]
    :tarts => [
      step("line", :hands, 20, "chill", 10, 30),
      step("bake", :oven(200), 10, "cool", 5, 25),
      step("fill", :hands, 15, "stand", 0, 5),
      step("bake", :oven(180), 15, "cool", 10, 40),
    ]
    :turnovers => [
      step("peel", :hands, 15, "steep", 5, 25),
      step("crimp", :hands, 20, "chill", 10, 20),
      step("bake", :oven(200), 20, "cool", 10, 40),
    ]
  }
}

test "a recipe is baked, and keeps to the five-minute marks that the chart shows" {
  steps = each(Dish.all).steps()
  expect steps.any(step => step.need is :oven(_))
  for Step { minutes, wait, .. } in steps {
    expect minutes % 5 == 0 and wait.least % 5 == 0 and wait.most % 5 == 0
  }
}
