import ./borrowing
import ./samples

fn train_short_by(kg: Int) -> TrainPart {
  periods.whole_train(accounts.settle(List.filled(3, samples.shipment(kg)), samples.usual))
}

test "a pair of scales is summed up from its steady trains" {
  price_list = prices.read_prices("grain,grade,price_per_tonne\nwheat,1 CWRS,300")
  expect bias_by_scales([310, 5000, -45, 290].map(kg => train_short_by(kg)), price_list) == """
    Steady scale bias (positive is against the cooperative)
    Scales                 Trains  Median  Lowest  Highest  Value as loaded
    ROSETOWN to VANCOUVER       3   0.29%  -0.05%    0.31%          $499.50

    """
}

fn car_that_borrows(ppm: Int, terminal: Str = "Vancouver") -> TrainPart {
  car = samples.shipment(500, terminal: terminal)
  periods.whole_train(borrowing.settle_borrowing([car], samples.lender(ppm), samples.usual))
}

expect train_row(car_that_borrows(4040))[5..]
  == ["0.40%", "404", "96", "bias from G0 of 2026-09-21"]

test "a borrowed bias adds to its scales' value, but not to their count or their rates" {
  price_list = prices.read_prices("grain,grade,price_per_tonne\nwheat,1 CWRS,300")
  trains = [car_that_borrows(-2000, "Rupert"), train_short_by(310), car_that_borrows(9000)]
  expect bias_by_scales(trains, price_list) == """
    Steady scale bias (positive is against the cooperative)
    Scales                 Trains  Median  Lowest  Highest  Value as loaded
    ROSETOWN to RUPERT          0       -       -        -          -$60.00
    ROSETOWN to VANCOUVER       1   0.31%   0.31%    0.31%          $549.00

    """
}

expect money(-1234.5) == "-$1,234.50" and money(-0.03) == "-$0.03" and money(0) == "$0.00"
