// One night's work: the kitchen, and the jobs that its orders add up to.
import ./clock { Minute }
import ./recipes { Dish, Step }

pub const bakers: List<Text> = ["Ana", "Ben"]

pub type Orders = Set<Size>

const most_drops = 2

// One step of one order. Its label is the order's letter and the step's number, as in B2.
pub data Job { order: Size, label: Text, step: Step }

// An order's jobs are next to each other, in the order of its recipe. Elsewhere, a job is known by
// its position in `jobs`. A dropped order keeps its dish and its letter, but has no jobs.
pub data Night {
  arrival: Minute,  // when the bakers come in
  bowls: Size,
  shelves: Size,
  dishes: List<Dish>,
  jobs: List<Job>,
  dropped: Orders = Set(),
}

// A start time for each of a night's jobs, or none if it hasn't been given one.
pub type Plan = List<Minute?>

// The time of a job that's known to have one, such as any job of a working schedule.
pub fn start_of(plan: [Minute?], job: Size) -> Minute {
  plan[job] else panic("the job has no time")
}

pub fn letter(order: Size) -> Char {
  require order < 26

  Char(u8('A' + order))
}

pub fn label(order: Size, step: Size) -> Text { "{letter(order)}{step + 1}" }

// The rules read their lengths and limits from the jobs, so those have to be the recipes' own: each
// dish's steps, all of them and in order, as one order, unless that's dropped.
pub spec fn Night.follows_recipes(self) -> Bool {
  every a in 0..@jobs.size {
    @jobs[a].order < @dishes.size and every b in 0..a { @jobs[b].order <= @jobs[a].order }
  }
    and every order, dish in @dishes {
      @jobs.filter(job => job.order == order).map(job => job.step)
        == if @dropped.has(order) { [] } else { dish.steps() }
    }
}

pub fn Night.new(
  dishes: [Dish],
  arrival: Minute,
  bowls: Size,
  shelves: Size,
  dropped: Orders = Set(),
) -> Night {
  claim result.follows_recipes()
  claim result.dishes == dishes
    and result.arrival == arrival
    and result.bowls == bowls
    and result.shelves == shelves
    and identical(result.dropped, dropped)

  var jobs = List<Job>()
  for order, dish in dishes {
    invariant every job in jobs { job.order < order }

    if dropped.has(order) { continue }
    spec earlier = jobs
    for index, step in dish.steps() {
      invariant jobs.filter(job => job.order == order).map(job => job.step) == dish.steps()[..index]
      invariant every done in 0..order {
        jobs.filter(job => job.order == done) == earlier.filter(job => job.order == done)
      }

      jobs.push(Job { order, label: label(order, index), step })
    }
  }

  Night { arrival, bowls, shelves, dishes, jobs, dropped }
}

pub fn Night.orders(self) -> List<Size> { List.filled_by(@dishes.size, order => Size(order)) }

pub fn Night.orders_left(self) -> List<Size> { @orders().filter(order => not @dropped.has(order)) }

pub fn Night.can_drop(self, orders: Orders) -> Bool {
  orders.size <= most_drops
    and orders.size < @dishes.size
    and orders.all(order => order < @dishes.size)
}

// Gives each job the time that it had when other orders were dropped, or none if it wasn't there.
pub fn Night.carry_over(self, before: Night, plan: [Minute?]) -> Plan {
  @jobs.map(job => plan[try before.jobs.find(job)])
}

pub fn Night.blank_plan(self) -> Plan { List.filled(@jobs.size, none) }

pub fn Night.jobs_of(self, order: Size) -> List<Size> {
  var found = List<Size>()
  for index, job in @jobs {
    if job.order == order { found.push(index) }
  }

  found
}

pub fn Night.is_last(self, job: Size) -> Bool {
  job + 1 == @jobs.size or @jobs[job + 1].order != @jobs[job].order
}

pub fn Night.heat_of(self, tray: Size) -> Int {
  :oven(heat) = @jobs[tray].step.need else panic("only baking takes a shelf")
  heat
}

test "orders become labeled jobs" {
  night = Night([:scones, :buns], 240, bowls: 1, shelves: 2)
  expect night.jobs.map(job => job.label).join(" ") == "A1 A2 A3 B1 B2 B3 B4"
  expect night.jobs_of(1) == [3, 4, 5, 6]
  job = each(0..7)
  expect night.is_last(job) == (job is 2 | 6)
}

test "a dropped order has no jobs, and the others keep their labels and times" {
  whole = Night([:scones, :buns, :muffins], 240, bowls: 1, shelves: 2)
  night = Night(whole.dishes, 240, bowls: 1, shelves: 2, dropped: Set.of([1]))
  expect night.jobs.map(job => job.label).join(" ") == "A1 A2 A3 C1 C2 C3"
  expect night.orders_left() == [0, 2]

  plan = night.carry_over(whole, [1, none, 3, 4, 5, 6, 7, 8, 9, 10])
  expect plan == [1, none, 3, 8, 9, 10]
  expect whole.carry_over(night, plan) == [1, none, 3, none, none, none, none, 8, 9, 10]
}
