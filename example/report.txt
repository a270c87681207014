Weights of 11 paired cars
                        kg  Value as loaded
Loaded           1,042,970      $520,302.67
Paid on          1,016,650      $507,374.58
Difference          26,320       $12,928.09
  Moisture           2,104        $1,151.41
  Cleaning          17,778        $9,030.95
  Scale bias         4,070        $2,004.23
  Apparent loss      2,368          $741.50

Trains
Train  Grain   Loaded      Scales                 Cars  Shared  Bias kg  Loss kg  Finding
G401   WHEAT   2026-10-05  ROSETOWN to VANCOUVER     5   0.41%    1,929    2,360  steady
G417   CANOLA  2026-10-29  ROSETOWN to VANCOUVER     6   0.38%    2,141        8  steady

Steady scale bias (positive is against the cooperative)
Scales                 Trains  Median  Lowest  Highest  Value as loaded
ROSETOWN to VANCOUVER       2   0.41%   0.38%    0.41%        $2,004.23

Cars that probably leaked
Car          Train  Loaded      Terminal   Ticket  Unloaded    Leaked kg    Value
CPWX 601203  G401   2026-10-05  VANCOUVER  88103   2026-10-12      2,382  $743.18
Total: 2,382 kg, worth $743.18

Grade changes worth appealing
Car          Terminal   Ticket  Unloaded    Grain   Grade                 kg      Value
CPWX 601205  VANCOUVER  88105   2026-10-12  WHEAT   1 CWRS to 3 CWRS  90,400  $2,802.40
CPWX 601202  VANCOUVER  88108   2026-11-06  CANOLA  1 CAN to 2 CAN    91,150  $1,184.95
Total: $3,987.35, before fees of $120.00

Tickets with no loading
Line  Ticket  Car          Unloaded        kg  Why
  13  88113   CPWX 601260  2026-11-06  92,410  no earlier loading of this car

Loadings with no ticket
Line  Car          Loaded      Train      kg
   7  CPWX 601206  2026-10-05  G401   98,590
