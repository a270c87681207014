// The price of each grade of each grain.
import csv
import ./records { BadLine }
import ./values { Dollars, Name, Price }

data Row { grain: Name, grade: Name, price: Price }

Row is csv.Csv { price as "price_per_tonne" }

pub type Prices { by_grade: Map<(Name, Name), Price> }

pub fn read_prices(text: Str) -> Prices {
  var by_grade = Map<(Name, Name), Price>()
  for (line, row) in records.read_rows<Row>(text) {
    if by_grade.has((row.grain, row.grade)) {
      fail BadLine { line, problem: "{row.grain} {row.grade} already has a price" }
    }

    by_grade[(row.grain, row.grade)] = row.price
  }

  Prices { by_grade }
}

pub fn Prices.per_tonne(self, grain: Name, grade: Name) -> Price? { @by_grade.get((grain, grade)) }

pub fn value_of(kg: Int, per_tonne: Dollars) -> Dollars {
  per_tonne.mul_div(kg, 1000, :half_up) else panic("weights and prices have limits")
}
