import ./samples

fn train_short_by(kg: Int) -> TrainPart {
  thresholds = accounts.Thresholds { max_bias: 2, min_leak_kg: 300 }
  periods.whole_train(accounts.settle(List.filled(3, samples.shipment(kg)), thresholds))
}

test "a pair of scales is summed up from its steady trains" {
  price_list = prices.read_prices("grain,grade,price_per_tonne\nwheat,1 CWRS,300")
  expect bias_by_scales([310, 5000, -45, 290].map(kg => train_short_by(kg)), price_list) == """
    Steady scale bias (positive is against the cooperative)
    Scales                 Trains  Median  Lowest  Highest  Value as loaded
    ROSETOWN to VANCOUVER       3   0.29%  -0.05%    0.31%          $499.50

    """
}

expect money(-1234.5) == "-$1,234.50" and money(-0.03) == "-$0.03" and money(0) == "$0.00"
