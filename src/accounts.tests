import ./samples { cars_on, usual }

fn settle_shortages(shortages: [Int]) -> Train {
  settle(shortages.map(kg => samples.shipment(kg)), usual)
}

fn Train.biases(self) -> List<Int> { @accounts.map(account => account.scale_bias) }

fn Train.losses(self) -> List<Int> { @accounts.map(account => account.apparent_loss) }

fn Train.leaked(self) -> List<Int> { @accounts.filter_map(account => account.leaked_kg) }

fn Train.unclear(self) -> List<Int> { @accounts.filter_map(account => account.unclear_kg) }

test "a leak doesn't move the train's bias" {
  train = settle_shortages([390, 400, 9000, 410, 380])
  expect train.biases() == [400, 400, 400, 400, 400]
  expect train.losses() == [-10, 0, 8600, 10, -20]
}

test "bias is in proportion to the load, and can favor the cooperative" {
  train =
    settle([samples.shipment(-300), samples.shipment(-300), samples.shipment(0, 50_000)], usual)
  expect train.biases() == [-300, -300, -150]
}

test "two cars are too few for an estimate" {
  train = settle_shortages([400, 400])
  expect train.verdict == :too_few_cars and train.losses() == [400, 400]
}

test "cars that disagree show no steady bias" {
  expect settle_shortages([0, 300, 600]).verdict == :steady(3000)
  train = settle_shortages([0, 301, 602])
  expect train.verdict == :unsteady(3010) and train.losses() == [0, 301, 602]
}

test "a shared difference that's too large for a scale stays in the apparent loss" {
  sign = each(1, -1)
  expect settle_shortages([2000 * sign; 3]).losses() == [0, 0, 0]
  train = settle_shortages([2001 * sign; 3])
  expect train.verdict == :too_large(20_010 * sign) and train.biases() == [0, 0, 0]
}

test "the parts add up for any weights" (train: List<Shipment>, thresholds: Thresholds) {
  for account in settle(train, thresholds).accounts {
    shipment = account.shipment
    expect shipment.trip.ticket.kg
        + shipment.moisture
        + shipment.cleaning
        + account.scale_bias
        + account.apparent_loss
      == shipment.trip.loading.kg
  }
}

test "a leak is measured from its train, and has to reach the threshold" {
  expect settle_shortages([400, 400, 400, 699, 700]).leaked() == [300]
  expect settle_shortages([-500, -500, 0]).leaked() == [500]
  expect settle_shortages([0, 100_000, 0]).leaked() == [100_000]
}

test "a leak is found on a train that's short as a whole" {
  train = settle_shortages([5000, 5000, 5000, 6200])
  expect train.losses() == [5000, 5000, 5000, 6200] and train.leaked() == [1200]
}

test "a car that lost nothing isn't a leak, whatever the others gained" {
  expect settle_shortages([-5000, -5000, 0]).leaked().is_empty()
}

test "on a noisy train a leak has to stand further out" {
  expect settle_shortages([-200, -200, 0, 0, 0, 999, 1000]).leaked() == [1000]
}

test "there's no leak without most of a train to compare with" {
  expect settle_shortages([9000]).leaked().is_empty()
  expect settle_shortages([0, 9000]).leaked().is_empty()
  expect settle_shortages([0, 0, 9000, 9000]).leaked().is_empty()
}

// Each car is given as its load in tonnes, and its shortage.
fn settle_loads(cars: [(Int, Int)]) -> Train {
  settle(cars.map(((tonnes, kg)) => samples.shipment(kg, tonnes * 1000)), usual)
}

test "a heavy or a light car isn't a leak when a shared amount and rate pull apart" {
  // These are short by 1.5% less 900 kg, and then by 1,500 kg less 1.5%.
  expect settle_loads([(60, 0), (60, 0), (60, 0), (60, 0), (100, 600)]).leaked().is_empty()
  expect settle_loads([(100, 0), (100, 0), (100, 0), (100, 0), (60, 600)]).leaked().is_empty()
}

test "an odd load isn't a leak when the weights are noisy, or another car did leak" {
  expect settle_loads([(60, 30), (61, -20), (59, -10), (60, 0), (100, 640)]).leaked().is_empty()
  expect settle_loads([(60, 0), (60, 4000), (60, 0), (60, 0), (100, 600)]).leaked() == [4000]
}

test "an odd load is a leak if no believable rate explains it" {
  expect settle_loads([(60, 0), (60, 0), (60, 0), (60, 0), (100, 2001)]).leaked().is_empty()
  expect settle_loads([(60, 0), (60, 0), (60, 0), (60, 0), (100, 2002)]).leaked() == [2002]
  expect settle_loads([(100, 0), (100, 0), (100, 0), (100, 0), (60, 2002)]).leaked() == [2002]
}

test "an odd load is a leak if the other loads show that there's no such rate" {
  expect settle_loads([(60, 0), (70, 0), (80, 0), (90, 0), (100, 500)]).leaked() == [500]
  expect settle_loads([(60, 500), (70, 0), (80, 0), (90, 0), (100, 0)]).leaked() == [500]
  expect settle_loads([(100, 500), (90, 0), (80, 0), (70, 0), (60, 0)]).leaked() == [500]
}

type Tonnes = Int where 20 <= it <= 110
type FixedKg = Int where -5000 <= it <= 5000
type KgPerTonne = Int where -50 <= it <= 50

test "a shared amount, a shared rate or both is no leak, whatever the loads" (
  loads: List<Tonnes>,
  fixed: FixedKg,
  rate: KgPerTonne,
) {
  train = loads.map(tonnes => samples.shipment(fixed + rate * tonnes, tonnes * 1000))
  expect settle(train, Thresholds { ..usual, min_leak_kg: 1 }).leaked().is_empty()
}

fn leaked_after_monday(later: [Shipment]) -> List<Int> {
  settle(cars_on(5, 12, [400; 5]) + later, usual).leaked()
}

test "a second train under the same name isn't listed as leaks, whenever it arrives" {
  loaded = each(6..=8)
  unloaded = each(11, 12, 15)
  expect leaked_after_monday(cars_on(loaded, unloaded, [1000; 4])).is_empty()
  expect leaked_after_monday(cars_on(loaded, unloaded, [960, 1000, 1050])).is_empty()
}

test "a short second train that arrives on its own day isn't listed as leaks" {
  expect leaked_after_monday(cars_on(8, 15, List.filled(each(1, 2), 1000))).is_empty()
  expect leaked_after_monday(cars_on(7, 15, [1000; 2]) + cars_on(8, 15, [1000; 2])).is_empty()
}

test "a leak on a name's second train has to stand out from it, but is measured from both" {
  expect leaked_after_monday(cars_on(8, 15, [1000, 1000, 3000, 1000])) == [2600]
  expect leaked_after_monday(cars_on(8, 15, [1000, 1000, 1300, 1000])) == [900]
  expect leaked_after_monday(cars_on(8, 15, [1000, 1000, 1299, 1000])).is_empty()
}

test "a leak is measured from both trains of a name, even if they were loaded on one day" {
  expect leaked_after_monday(cars_on(5, 15, [1000, 1000, 3000, 1000])) == [2600]
}

test "cars that arrive together and are all tonnes short are still reported" {
  train = settle(cars_on(5, 12, [400; 5]) + cars_on(5, 15, [20_400; 3]), usual)
  expect train.leaked().is_empty() and train.unclear() == [20_000, 20_000, 20_000]
}

test "a leak has to stand out of the noise of its own day" {
  (loaded, unloaded) = each((8, 15), (8, 12), (5, 15))
  expect leaked_after_monday(cars_on(loaded, unloaded, [0, 200, 400, 600, 1399])).is_empty()
  expect leaked_after_monday(cars_on(loaded, unloaded, [0, 200, 400, 600, 1400])) == [1000]
}

test "a leak has to stand out of the whole train's noise, however quiet its day was" {
  noisy = cars_on(5, 12, [0, 200, 200, 600, 600, 800])
  expect settle(noisy + cars_on(6, 12, [400, 400, 1399]), usual).leaked().is_empty()
  expect settle(noisy + cars_on(6, 12, [400, 400, 1400]), usual).leaked() == [1000]
}

test "a car that was loaded late and arrived with the rest can be a leak" {
  expect leaked_after_monday(cars_on(6, 12, [3000])) == [2600]
}

test "a car that was loaded with the rest and arrived late can be a leak" {
  expect leaked_after_monday(cars_on(5, 20, [3000])) == [2600]
}

test "a loss that isn't a leak is still named from the threshold" {
  cars = cars_on(5, 12, [400; 5]) + cars_on(8, 15, [699, 700])
  expect settle(cars, usual).unclear() == [300]
  expect settle(cars, Thresholds { ..usual, min_leak_kg: 301 }).unclear().is_empty()
}

test "however noisy its train is, a loss is named from two tonnes" {
  train = settle_shortages([0, 0, 800, 800, 1600, 1600, 3800])
  expect train.leaked().is_empty() and train.unclear() == [3000]
  expect settle_shortages([0, 0, 800, 800, 1600, 2799, 2800]).unclear() == [2000]
}

test "an odd load in a train that shares an amount and a rate is named, but not as a leak" {
  train = settle_loads([(60, 0), (60, 0), (60, 0), (60, 0), (100, 600)])
  expect train.leaked().is_empty() and train.unclear() == [600]
}

test "a named loss is at most the apparent loss" {
  cars = cars_on(5, 12, [-5000; 5]) + cars_on(8, 15, [299, 300])
  expect settle(cars, usual).unclear() == [300]
}

test "one or two cars are named from two tonnes, or from a higher threshold" {
  cars = [samples.shipment(2000), samples.shipment(2500)]
  expect settle(cars, usual).unclear() == [2000, 2500]
  expect settle(cars, Thresholds { ..usual, min_leak_kg: 2001 }).unclear() == [2500]
}

test "above 5%, a loss is also measured from the train's least, from two tonnes" {
  expect settle_shortages([400, 5000, 5000]).unclear().is_empty()
  expect settle_shortages([400, 2399, 2400, 5001, 5001, 5001]).unclear() == [2000, 4601, 4601, 4601]

  cars = [400, 9400, 9400].map(kg => samples.shipment(kg))
  expect settle(cars, Thresholds { ..usual, min_leak_kg: 9000 }).unclear() == [9000, 9000]
  expect settle(cars, Thresholds { ..usual, min_leak_kg: 9001 }).unclear().is_empty()
}

test "the smallest shortage and the smallest rate can be two cars', and the lesser excess counts" {
  // The first car has the smallest shortage, and the second the smallest rate.
  train = settle_loads([(10, 1000), (100, 3000), (100, 20_000), (20, 20_000)])
  expect train.unclear() == [17_000, 19_000]
}

test "the smallest rate is rounded up to a millionth, and its share to the nearest kilogram" {
  // That's 3,333.3 millionths, and 3,334 of 250 tonnes is 833.5 kg.
  expect settle_loads([(30, 100), (250, 25_000), (250, 25_000)]).unclear() == [24_166, 24_166]
}

test "a bias that's above 5% is still no part of a named loss" {
  cars = [400, 6000, 6000, 9000].map(kg => samples.shipment(kg))
  train = settle(cars + [samples.shipment(6000)], Thresholds { ..usual, max_bias: 10 })
  expect train.leaked() == [3000] and train.unclear().is_empty()
}

type UsualTonnes = Int where 88 <= it <= 101
type NoiseKg = Int where -30 <= it <= 30
type BiasPerTonne = Int where -15 <= it <= 15
type LeakKg = Int where 1000 <= it <= 50_000
type SoundCars = List<(UsualTonnes, NoiseKg)> where it.size >= 2

// This asks for more than detection.stet proves, whose margin for these loads is 1,363 kg.
test "on an ordinary train, a leak of a tonne is found and no sound car is listed" (
  sound: SoundCars,
  rate: BiasPerTonne,
  tonnes: UsualTonnes,
  leak: LeakKg,
) {
  cars = sound.map(((load, noise)) => (Int(load), rate * load + noise))
  [kg] = settle_loads(cars + [(tonnes, rate * tonnes + leak)]).leaked() else panic("one leak")
  expect leak - 225 <= kg <= leak + 36
}

// What follows works out each car's figure from README.md's words, on trains where any number of
// cars can be tonnes short.
type Day = Int where 1 <= it <= 9
type ShortPercent = Int where -3 <= it <= 12
type OddKg = Int where 0 <= it <= 400
type MixedCars = List<(Day, Tonnes, ShortPercent, OddKg)> where 3 <= it.size <= 9

fn plain_share(car: Shipment, ppm: Int) -> Int {
  ppm.sign() * ((ppm.abs() * car.trip.loading.kg + 500_000) / 1_000_000)
}

fn plain_figure(account: Account, train: [Shipment], min_leak_kg: Int) -> Int? {
  shortages = train.map(car => car.unexplained()).sorted()
  rates = train.map(car => (car.unexplained() * 1_000_000).ceil_div(car.trip.loading.kg)).sorted()
  middle = train.size / 2
  [beyond_least, beyond_middle] = [0, middle].map(at => {
    shared = max(shortages[at], plain_share(account.shipment, rates[at]))
    min(account.shipment.unexplained() - shared, account.apparent_loss)
  }) else panic("there are two")

  if rates[middle] > 50_000 and beyond_least >= max(2000, min_leak_kg) { return beyond_least }

  distances = train.map(car => (car.unexplained() - plain_share(car, rates[middle])).abs()).sorted()
  clear_kg = max(min_leak_kg, min(2000, 5 * distances[middle]))
  if beyond_middle >= clear_kg { beyond_middle } else { none }
}

test "a car's figure is what it lost beyond its train, whichever list it's in" (cars: MixedCars) {
  train = cars.map(((day, tonnes, percent, odd_kg)) => {
    samples.shipment(tonnes * percent * 10 + odd_kg, tonnes * 1000, unloaded: 8 + day % 2)
  })

  for min_leak_kg in [300, 4000] {
    for account in settle(train, Thresholds { ..usual, min_leak_kg }).accounts {
      expect (account.leaked_kg else account.unclear_kg)
        == plain_figure(account, train, min_leak_kg)
    }
  }
}

type AnyLoadKg = Int where 10_000 <= it <= 110_000
type LongTrain = List<AnyLoadKg> where it.size >= 3
type HighPpm = Int where 40_000 <= it <= 1_000_000

test "a large share that's rounded to whole kilograms is in neither list" (
  loads: LongTrain,
  ppm: HighPpm,
) {
  train = settle(loads.map(kg => samples.shipment((kg * ppm + 500_000) / 1_000_000, kg)), usual)
  expect train.leaked().is_empty() and train.unclear().is_empty()
}
