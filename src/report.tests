import ./samples

fn train_short_by(kg: Int) -> Train {
  thresholds = accounts.Thresholds { max_bias: 2, min_leak_kg: 300 }
  accounts.settle(List.filled(3, samples.shipment(kg)), thresholds)
}

test "a pair of scales is summed up from its steady trains" {
  expect bias_by_scales([310, 5000, -45, 290].map(kg => train_short_by(kg))) == """
    Steady scale bias (positive is against the cooperative)
    Scales                 Trains  Median  Lowest  Highest
    ROSETOWN to VANCOUVER       3   0.29%  -0.05%    0.31%

    """
}
