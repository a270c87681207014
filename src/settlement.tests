import ./samples { usual }

type Day = Int where 1 <= it <= 9
type Tonnes = Int where 20 <= it <= 110
type ShortKg = Int where -3000 <= it <= 9000

data Load { day: Day, tonnes: Tonnes, short_kg: ShortKg }

type Loads = List<Load> where it.size <= 12

fn Load.with_grain(self, grain: Str) -> Shipment {
  samples.shipment(@short_kg, @tonnes * 1000, loaded: @day, unloaded: 12, grain: grain)
}

test "a grain is settled as if it had traveled alone" (wheat_loads: Loads, canola_loads: Loads) {
  wheat = wheat_loads.map(load => load.with_grain("wheat"))
  canola = canola_loads.map(load => load.with_grain("canola"))
  mixed = settle_all(canola + wheat, usual)
  with_wheat = mixed.filter(train => train.accounts.any(account => wheat.has(account.shipment)))
  expect with_wheat == settle_all(wheat, usual)
}
