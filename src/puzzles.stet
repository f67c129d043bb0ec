// The order lists: a week that's picked by hand, and then one drawn for each later night.
import random
import ./clock { Minute, opening }
import ./night { Night, Orders, Plan }
import ./recipes { Dish }
import ./referee
import ./rules
import ./solver

pub type Number = Int where it >= 1

// The chart of a night that began any sooner wouldn't fit in 80 columns.
const earliest_arrival: Minute = 3 * 60 + 20

// A drawn night has to start this much sooner than its slowest order alone would.
const least_crowding = 15

pub type Puzzle {
  pub readonly number: Number,
  pub readonly title: Text,
  pub readonly night: Night,
  pub readonly answer: Plan,
}
  // Each order list has a working schedule.
  claim rules.works(@night, @answer) and @night.follows_recipes()

  // Two orders are dropped at most, and never all of them.
  claim @night.dropped.is_empty() or @night.dropped.size < min(3, @night.dishes.size)

data OrderList { title: Text, bowls: Size, shelves: Size, dishes: List<Dish> }

const first_week: List<OrderList> = [
  OrderList { title: "Just the scones", bowls: 1, shelves: 1, dishes: [:scones] },
  OrderList { title: "One oven, two heats", bowls: 1, shelves: 2, dishes: [:muffins, :scones] },
  OrderList {
    title: "Who has the bowl?",
    bowls: 1,
    shelves: 2,
    dishes: [:brioche, :focaccia, :scones],
  },
  OrderList {
    title: "Room for two",
    bowls: 2,
    shelves: 2,
    dishes: [:baguettes, :buns, :focaccia, :muffins],
  },
  OrderList {
    title: "Only four hands",
    bowls: 2,
    shelves: 2,
    dishes: [:focaccia, :pretzels, :tarts, :turnovers],
  },
  OrderList {
    title: "Market day",
    bowls: 2,
    shelves: 2,
    dishes: [:baguettes, :cottage_loaf, :pretzels, :scones, :turnovers],
  },
  OrderList {
    title: "The wedding breakfast",
    bowls: 2,
    shelves: 3,
    dishes: [:brioche, :cottage_loaf, :croissants, :muffins, :pretzels, :tarts],
  },
]

pub const first_week_size: Size = first_week.size

const drawn_title = "Whatever they order"

// This is much quicker than making the puzzle.
pub fn title_of(number: Number) -> Text { first_week.get(number - 1)?.title else drawn_title }

// Has the bakers come in at the last five-minute mark that leaves a working schedule.
fn tightest(number: Number, list: OrderList) -> Puzzle? {
  for sleep in reverse 0..(opening - earliest_arrival) / 5 {
    night = Night(list.dishes, earliest_arrival + sleep * 5, list.bowls, list.shelves)
    if solver.finish(night, night.blank_plan()) is some(answer) {
      return Puzzle { number, title: list.title, night, answer }
    }
  }

  none
}

fn is_crowded(night: Night) -> Bool {
  night.dishes.all(dish => {
    quickest = dish.steps().sum(step => step.minutes + step.wait.least)
    night.arrival + quickest + least_crowding <= opening
  })
}

fn draw(number: Number) -> Puzzle {
  var rng = random.new(number)
  order_count = rng.between(4, 6)
  loop {
    dishes = rng.sample(Dish.all, order_count).sorted_by(dish => dish.title)
    list = OrderList { title: drawn_title, bowls: 2, shelves: rng.between(2, 3), dishes }
    if tightest(number, list) is some(puzzle) and is_crowded(puzzle.night) { return puzzle }
  }
}

// A number always gives the same puzzle.
pub fn Puzzle.new(number: Number) -> Puzzle {
  list = first_week.get(number - 1) else return draw(number)
  tightest(number, list) else panic("an order list of the first week has no working schedule")
}

// Takes orders off a whole list. The arrival, the kitchen and the rest of the answer stay.
pub fn Puzzle.without(self, dropped: Orders) -> Puzzle {
  require @night.dropped.is_empty(), @night.can_drop(dropped)
  claim result.number == @number
    and identical(result.night, Night { ..@night, jobs: result.night.jobs, dropped })

  night = Night(@night.dishes, @night.arrival, @night.bowls, @night.shelves, dropped)
  answer = night.carry_over(@night, @answer)
  if not referee.accepts(night, answer) { panic("a schedule still works with fewer orders") }
  Puzzle { number: @number, title: @title, night, answer }
}
