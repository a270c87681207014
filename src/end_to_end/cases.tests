// The owner's own cases, each with all that the command has to print for it.
import server/scenarios { CommandResult, write_file }
import ./command { no_shrink, railcars, with_files }

const general_formulas = """
  moisture = loaded_kg * (loaded_moisture - ticket_moisture) / (100 - ticket_moisture)
  cleaning = ticket_kg * ticket_dockage / (100 - ticket_dockage)

  """

const example_formulas = general_formulas + """
  [Canola]
  moisture = max(0, loaded_kg * (loaded_moisture - ticket_moisture) / (100 - ticket_moisture))
  """

const wheat_at_312 = "Wheat,1,312"

// A case gives the rows of its CSV files without their headers.
fn write_case(loadings: Str, tickets: Str, formulas: Str, prices: Str) {
  write_file("loadings.csv", "{command.loadings_header}{loadings}\n")
  write_file("tickets.csv", "{command.tickets_header}{tickets}\n")
  write_file("formulas.txt", formulas)
  write_file("prices.csv", "{command.prices_header}{prices}\n")
}

fn run_on(loadings: Str, tickets: Str, formulas: Str, options: Str, prices: Str) -> CommandResult {
  var ran = CommandResult {}
  with_files(() => {
    write_case(loadings, tickets, formulas, prices)
    ran = railcars(options)
  })

  ran
}

fn printed_for(
  loadings: Str,
  tickets: Str,
  formulas: Str,
  options: Str = "",
  prices: Str = "Wheat,1,300\nCanola,1,650",
) -> Text {
  ran = run_on(loadings, tickets, formulas, options, prices)
  expect ran.exit_code == 0 and ran.stderr.is_empty()
  ran.stdout
}

test "sound wheat isn't compared with canola that arrived wetter" with scenarios {
  loadings = """
    CN 1,2026-01-01,G1,Kyle,Canola,1,100000,8,0
    CN 2,2026-01-01,G1,Kyle,Wheat,1,100000,14,0
    CN 3,2026-01-01,G1,Kyle,Canola,1,100000,8,0
    CN 4,2026-01-01,G1,Kyle,Wheat,1,100000,14,0
    CN 5,2026-01-01,G1,Kyle,Canola,1,100000,8,0
    CN 6,2026-01-01,G1,Kyle,Wheat,1,100000,14,0
    CN 7,2026-01-01,G1,Kyle,Canola,1,100000,8,0
    CN 8,2026-01-01,G1,Kyle,Wheat,1,100000,14,0
    CN 9,2026-01-01,G1,Kyle,Canola,1,100000,8,0
    """
  tickets = """
    101,CN 1,2026-01-08,Vancouver,Canola,1,100546,8.5,0
    102,CN 2,2026-01-08,Vancouver,Wheat,1,100000,14,0
    103,CN 3,2026-01-08,Vancouver,Canola,1,100546,8.5,0
    104,CN 4,2026-01-08,Vancouver,Wheat,1,100000,14,0
    105,CN 5,2026-01-08,Vancouver,Canola,1,100546,8.5,0
    106,CN 6,2026-01-08,Vancouver,Wheat,1,100000,14,0
    107,CN 7,2026-01-08,Vancouver,Canola,1,100546,8.5,0
    108,CN 8,2026-01-08,Vancouver,Wheat,1,99100,14,0
    109,CN 9,2026-01-08,Vancouver,Canola,1,100546,8.5,0
    """
  expect printed_for(loadings, tickets, example_formulas) == """
    Weights of 9 paired cars
                          kg  Value as loaded
    Loaded           900,000      $445,000.00
    Paid on          901,830      $446,504.50
    Difference        -1,830       -$1,504.50
      Moisture             0            $0.00
      Cleaning             0            $0.00
      Scale bias      -2,730       -$1,774.50
      Apparent loss      900          $270.00

    Trains
    Train  Grain   Loaded      Scales             Cars  Shared  Bias kg  Loss kg  Finding
    G1     CANOLA  2026-01-01  KYLE to VANCOUVER     5  -0.55%   -2,730        0  steady
    G1     WHEAT   2026-01-01  KYLE to VANCOUVER     4   0.00%        0      900  steady

    Steady scale bias (positive is against the cooperative)
    Scales             Trains  Median  Lowest  Highest  Value as loaded
    KYLE to VANCOUVER       2   0.00%  -0.55%    0.00%       -$1,774.50

    Cars that probably leaked
    Car   Train  Loaded      Terminal   Ticket  Unloaded    Leaked kg    Value
    CN 8  G1     2026-01-01  VANCOUVER  108     2026-01-08        900  $270.00
    Total: 900 kg, worth $270.00

    Grade changes worth appealing: none

    Tickets with no loading: none

    Loadings with no ticket: none

    """
}

test "the CSV marks the cars of both lists, and no car twice" with scenarios {
  loadings = """
    CN 1,2026-01-01,G1,Kyle,Wheat,1,100000,14,0
    CN 2,2026-01-01,G1,Kyle,Wheat,1,100000,14,0
    CN 3,2026-01-01,G1,Kyle,Wheat,1,100000,14,0
    CN 4,2026-01-01,G1,Kyle,Wheat,1,100000,14,0
    CN 5,2026-01-01,G1,Kyle,Wheat,1,100000,14,0
    CN 6,2026-01-01,G1,Kyle,Wheat,1,100000,14,0
    CN 7,2026-01-02,G1,Kyle,Wheat,1,100000,14,0
    CN 8,2026-01-02,G1,Kyle,Wheat,1,100000,14,0
    CN 9,2026-01-02,G1,Kyle,Wheat,1,100000,14,0
    CN 10,2026-01-02,G1,Kyle,Wheat,1,100000,14,0
    CN 11,2026-01-01,G1,Kyle,Wheat,1,100000,14,0
    """
  tickets = """
    101,CN 1,2026-01-08,Vancouver,Wheat,1,99600,14,0
    102,CN 2,2026-01-08,Vancouver,Wheat,1,99600,14,0
    103,CN 3,2026-01-08,Vancouver,Wheat,1,99600,14,0
    104,CN 4,2026-01-08,Vancouver,Wheat,1,99600,14,0
    105,CN 5,2026-01-08,Vancouver,Wheat,1,99600,14,0
    106,CN 6,2026-01-08,Vancouver,Wheat,1,99600,14,0
    107,CN 7,2026-01-08,Vancouver,Wheat,1,99600,14,0
    108,CN 8,2026-01-08,Vancouver,Wheat,1,99600,14,0
    109,CN 9,2026-01-08,Vancouver,Wheat,1,94600,14,0
    110,CN 10,2026-01-08,Vancouver,Wheat,1,90600,14,0
    111,CN 11,2026-01-08,Vancouver,Wheat,1,98600,14,0
    """
  expect printed_for(loadings, tickets, no_shrink, "--csv") == """
    car,train,loaded,terminal,ticket,unloaded,loaded_kg,ticket_kg,difference_kg,moisture_kg,cleaning_kg,scale_bias_kg,apparent_loss_kg,leaked_kg,unclear_kg
    CN 1,G1,2026-01-01,VANCOUVER,101,2026-01-08,100000,99600,400,0,0,400,0,,
    CN 2,G1,2026-01-01,VANCOUVER,102,2026-01-08,100000,99600,400,0,0,400,0,,
    CN 3,G1,2026-01-01,VANCOUVER,103,2026-01-08,100000,99600,400,0,0,400,0,,
    CN 4,G1,2026-01-01,VANCOUVER,104,2026-01-08,100000,99600,400,0,0,400,0,,
    CN 5,G1,2026-01-01,VANCOUVER,105,2026-01-08,100000,99600,400,0,0,400,0,,
    CN 6,G1,2026-01-01,VANCOUVER,106,2026-01-08,100000,99600,400,0,0,400,0,,
    CN 11,G1,2026-01-01,VANCOUVER,111,2026-01-08,100000,98600,1400,0,0,400,1000,1000,
    CN 7,G1,2026-01-02,VANCOUVER,107,2026-01-08,100000,99600,400,0,0,400,0,,
    CN 8,G1,2026-01-02,VANCOUVER,108,2026-01-08,100000,99600,400,0,0,400,0,,
    CN 9,G1,2026-01-02,VANCOUVER,109,2026-01-08,100000,94600,5400,0,0,400,5000,,5000
    CN 10,G1,2026-01-02,VANCOUVER,110,2026-01-08,100000,90600,9400,0,0,400,9000,,9000

    """
}

test "a car that's loaded late and arrives alone is named from --leak-kg" with scenarios {
  loadings = """
    CN 1,2026-01-01,G1,Kyle,Wheat,1,100000,14,0
    CN 2,2026-01-01,G1,Kyle,Wheat,1,100000,14,0
    CN 3,2026-01-01,G1,Kyle,Wheat,1,100000,14,0
    CN 4,2026-01-01,G1,Kyle,Wheat,1,100000,14,0
    CN 5,2026-01-01,G1,Kyle,Wheat,1,100000,14,0
    CN 6,2026-01-01,G1,Kyle,Wheat,1,100000,14,0
    CN 7,2026-01-02,G1,Kyle,Wheat,1,100000,14,0
    CN 8,2026-01-03,G1,Kyle,Wheat,1,100000,14,0
    CN 9,2026-01-04,G1,Kyle,Wheat,1,100000,14,0
    """
  tickets = """
    101,CN 1,2026-01-08,Vancouver,Wheat,1,99600,14,0
    102,CN 2,2026-01-08,Vancouver,Wheat,1,99600,14,0
    103,CN 3,2026-01-08,Vancouver,Wheat,1,99600,14,0
    104,CN 4,2026-01-08,Vancouver,Wheat,1,99600,14,0
    105,CN 5,2026-01-08,Vancouver,Wheat,1,99600,14,0
    106,CN 6,2026-01-08,Vancouver,Wheat,1,99600,14,0
    107,CN 7,2026-01-13,Vancouver,Wheat,1,98100,14,0
    108,CN 8,2026-01-14,Vancouver,Wheat,1,99300,14,0
    109,CN 9,2026-01-15,Vancouver,Wheat,1,99301,14,0
    """
  expect printed_for(loadings, tickets, no_shrink) == """
    Weights of 9 paired cars
                          kg  Value as loaded
    Loaded           900,000      $270,000.00
    Paid on          894,301      $268,290.30
    Difference         5,699        $1,709.70
      Moisture             0            $0.00
      Cleaning             0            $0.00
      Scale bias       3,600        $1,080.00
      Apparent loss    2,099          $629.70

    Trains
    Train  Grain  Loaded      Scales             Cars  Shared  Bias kg  Loss kg  Finding
    G1     WHEAT  2026-01-01  KYLE to VANCOUVER     9   0.40%    3,600    2,099  steady

    Steady scale bias (positive is against the cooperative)
    Scales             Trains  Median  Lowest  Highest  Value as loaded
    KYLE to VANCOUVER       1   0.40%   0.40%    0.40%        $1,080.00

    Cars that probably leaked: none

    Losses that can't be told from a shared difference
    Car   Train  Loaded      Terminal   Ticket  Unloaded    Lost kg    Value
    CN 7  G1     2026-01-02  VANCOUVER  107     2026-01-13    1,500  $450.00
    CN 8  G1     2026-01-03  VANCOUVER  108     2026-01-14      300   $90.00
    Total: 1,800 kg, worth $540.00

    Grade changes worth appealing: none

    Tickets with no loading: none

    Loadings with no ticket: none

    """
}

test "a car that's loaded late and arrives alone is named from five times its train's scatter"
    with scenarios {
  loadings = """
    CN 1,2026-01-01,G1,Kyle,Wheat,1,100000,14,0
    CN 2,2026-01-01,G1,Kyle,Wheat,1,100000,14,0
    CN 3,2026-01-01,G1,Kyle,Wheat,1,100000,14,0
    CN 4,2026-01-01,G1,Kyle,Wheat,1,100000,14,0
    CN 5,2026-01-01,G1,Kyle,Wheat,1,100000,14,0
    CN 6,2026-01-01,G1,Kyle,Wheat,1,100000,14,0
    CN 7,2026-01-01,G1,Kyle,Wheat,1,100000,14,0
    CN 8,2026-01-02,G1,Kyle,Wheat,1,100000,14,0
    CN 9,2026-01-03,G1,Kyle,Wheat,1,100000,14,0
    """
  tickets = """
    101,CN 1,2026-01-08,Vancouver,Wheat,1,99700,14,0
    102,CN 2,2026-01-08,Vancouver,Wheat,1,99700,14,0
    103,CN 3,2026-01-08,Vancouver,Wheat,1,99700,14,0
    104,CN 4,2026-01-08,Vancouver,Wheat,1,99600,14,0
    105,CN 5,2026-01-08,Vancouver,Wheat,1,99600,14,0
    106,CN 6,2026-01-08,Vancouver,Wheat,1,99500,14,0
    107,CN 7,2026-01-08,Vancouver,Wheat,1,99500,14,0
    108,CN 8,2026-01-13,Vancouver,Wheat,1,99100,14,0
    109,CN 9,2026-01-14,Vancouver,Wheat,1,99101,14,0
    """
  expect printed_for(loadings, tickets, no_shrink) == """
    Weights of 9 paired cars
                          kg  Value as loaded
    Loaded           900,000      $270,000.00
    Paid on          895,501      $268,650.30
    Difference         4,499        $1,349.70
      Moisture             0            $0.00
      Cleaning             0            $0.00
      Scale bias       3,600        $1,080.00
      Apparent loss      899          $269.70

    Trains
    Train  Grain  Loaded      Scales             Cars  Shared  Bias kg  Loss kg  Finding
    G1     WHEAT  2026-01-01  KYLE to VANCOUVER     9   0.40%    3,600      899  steady

    Steady scale bias (positive is against the cooperative)
    Scales             Trains  Median  Lowest  Highest  Value as loaded
    KYLE to VANCOUVER       1   0.40%   0.40%    0.40%        $1,080.00

    Cars that probably leaked: none

    Losses that can't be told from a shared difference
    Car   Train  Loaded      Terminal   Ticket  Unloaded    Lost kg    Value
    CN 8  G1     2026-01-02  VANCOUVER  108     2026-01-13      500  $150.00
    Total: 500 kg, worth $150.00

    Grade changes worth appealing: none

    Tickets with no loading: none

    Loadings with no ticket: none

    """
}

test "a part load that's short is named, though an amount and a rate could explain it"
    with scenarios {
  loadings = """
    CN 1,2026-01-01,G1,Kyle,Wheat,1,100000,14,0
    CN 2,2026-01-01,G1,Kyle,Wheat,1,100500,14,0
    CN 3,2026-01-01,G1,Kyle,Wheat,1,101000,14,0
    CN 4,2026-01-01,G1,Kyle,Wheat,1,100250,14,0
    CN 5,2026-01-01,G1,Kyle,Wheat,1,50000,14,0
    """
  tickets = """
    101,CN 1,2026-01-08,Vancouver,Wheat,1,99600,14,0
    102,CN 2,2026-01-08,Vancouver,Wheat,1,100098,14,0
    103,CN 3,2026-01-08,Vancouver,Wheat,1,100596,14,0
    104,CN 4,2026-01-08,Vancouver,Wheat,1,99849,14,0
    105,CN 5,2026-01-08,Vancouver,Wheat,1,47800,14,0
    """
  expect printed_for(loadings, tickets, no_shrink, "--csv") == """
    car,train,loaded,terminal,ticket,unloaded,loaded_kg,ticket_kg,difference_kg,moisture_kg,cleaning_kg,scale_bias_kg,apparent_loss_kg,leaked_kg,unclear_kg
    CN 1,G1,2026-01-01,VANCOUVER,101,2026-01-08,100000,99600,400,0,0,400,0,,
    CN 2,G1,2026-01-01,VANCOUVER,102,2026-01-08,100500,100098,402,0,0,402,0,,
    CN 3,G1,2026-01-01,VANCOUVER,103,2026-01-08,101000,100596,404,0,0,404,0,,
    CN 4,G1,2026-01-01,VANCOUVER,104,2026-01-08,100250,99849,401,0,0,401,0,,
    CN 5,G1,2026-01-01,VANCOUVER,105,2026-01-08,50000,47800,2200,0,0,200,2000,,1798

    """
}

test "on a train of one or two cars, a loss is named from two tonnes" with scenarios {
  loadings = """
    CN 1,2026-01-01,G1,Kyle,Wheat,1,100000,14,0
    CN 2,2026-01-01,G1,Kyle,Wheat,1,100000,14,0
    CN 3,2026-01-01,G1,Kyle,Wheat,1,100000,14,0
    CN 4,2026-01-01,G1,Kyle,Canola,1,100000,14,0
    CN 5,2026-01-01,G1,Kyle,Canola,1,100000,14,0
    CN 6,2026-01-01,G1,Kyle,Wheat,1,100000,14,0
    """
  tickets = """
    101,CN 1,2026-01-08,Vancouver,Wheat,1,99600,14,0
    102,CN 2,2026-01-08,Vancouver,Wheat,1,99600,14,0
    103,CN 3,2026-01-08,Vancouver,Wheat,1,99600,14,0
    104,CN 4,2026-01-08,Vancouver,Canola,1,98000,14,0
    105,CN 5,2026-01-08,Vancouver,Canola,1,98001,14,0
    106,CN 6,2026-01-08,Prince Rupert,Wheat,1,79600,14,0
    """
  expect printed_for(loadings, tickets, no_shrink) == """
    Weights of 6 paired cars
                          kg  Value as loaded
    Loaded           600,000      $250,000.00
    Paid on          574,401      $240,920.65
    Difference        25,599        $9,079.35
      Moisture             0            $0.00
      Cleaning             0            $0.00
      Scale bias       1,200          $360.00
      Apparent loss   24,399        $8,719.35

    Trains
    Train  Grain   Loaded      Scales                 Cars  Shared  Bias kg  Loss kg  Finding
    G1     WHEAT   2026-01-01  KYLE to VANCOUVER         3   0.40%    1,200        0  steady
    G1     CANOLA  2026-01-01  KYLE to VANCOUVER         2       -        0    3,999  too few cars to compare
    G1     WHEAT   2026-01-01  KYLE to PRINCE RUPERT     1       -        0   20,400  too few cars to compare

    Steady scale bias (positive is against the cooperative)
    Scales             Trains  Median  Lowest  Highest  Value as loaded
    KYLE to VANCOUVER       1   0.40%   0.40%    0.40%          $360.00

    Cars that probably leaked: none

    Losses that can't be told from a shared difference
    Car   Train  Loaded      Terminal       Ticket  Unloaded    Lost kg      Value
    CN 6  G1     2026-01-01  PRINCE RUPERT  106     2026-01-08   20,400  $6,120.00
    CN 4  G1     2026-01-01  VANCOUVER      104     2026-01-08    2,000  $1,300.00
    Total: 22,400 kg, worth $7,420.00

    Grade changes worth appealing: none

    Tickets with no loading: none

    Loadings with no ticket: none

    """
}

test "a train that's all short by one amount is in neither list" with scenarios {
  loadings = """
    CN 1,2026-01-01,G1,Kyle,Wheat,1,100000,14,0
    CN 2,2026-01-01,G1,Kyle,Wheat,1,98000,14,0
    CN 3,2026-01-01,G1,Kyle,Wheat,1,101000,14,0
    CN 4,2026-01-01,G1,Kyle,Wheat,1,99000,14,0
    CN 5,2026-01-03,G1,Kyle,Wheat,1,50000,14,0
    """
  tickets = """
    101,CN 1,2026-01-08,Vancouver,Wheat,1,97000,14,0
    102,CN 2,2026-01-08,Vancouver,Wheat,1,95000,14,0
    103,CN 3,2026-01-08,Vancouver,Wheat,1,98000,14,0
    104,CN 4,2026-01-08,Vancouver,Wheat,1,96000,14,0
    105,CN 5,2026-01-13,Vancouver,Wheat,1,47000,14,0
    """
  expect printed_for(loadings, tickets, no_shrink) == """
    Weights of 5 paired cars
                          kg  Value as loaded
    Loaded           448,000      $134,400.00
    Paid on          433,000      $129,900.00
    Difference        15,000        $4,500.00
      Moisture             0            $0.00
      Cleaning             0            $0.00
      Scale bias           0            $0.00
      Apparent loss   15,000        $4,500.00

    Trains
    Train  Grain  Loaded      Scales             Cars  Shared  Bias kg  Loss kg  Finding
    G1     WHEAT  2026-01-01  KYLE to VANCOUVER     5   3.03%        0   15,000  too large for scale bias

    Steady scale bias (positive is against the cooperative): none

    Cars that probably leaked: none

    Grade changes worth appealing: none

    Tickets with no loading: none

    Loadings with no ticket: none

    """
}

test "an empty car lost its load, and didn't dry" with scenarios {
  loadings = """
    CN 1,2026-01-01,G1,Kyle,Wheat,1,100000,14,0
    CN 2,2026-01-01,G1,Kyle,Wheat,1,100000,14,0
    CN 3,2026-01-01,G1,Kyle,Wheat,1,100000,14,0
    CN 4,2026-01-01,G1,Kyle,Wheat,1,100000,14,0
    CN 5,2026-01-01,G1,Kyle,Wheat,1,100000,14,0
    """
  tickets = """
    101,CN 1,2026-01-08,Vancouver,Wheat,1,99600,14,0
    102,CN 2,2026-01-08,Vancouver,Wheat,1,99600,14,0
    103,CN 3,2026-01-08,Vancouver,Wheat,1,99600,14,0
    104,CN 4,2026-01-08,Vancouver,Wheat,1,99600,14,0
    105,CN 5,2026-01-08,Vancouver,Wheat,1,0,0,0
    """
  expect printed_for(loadings, tickets, general_formulas) == """
    Weights of 5 paired cars
                          kg  Value as loaded
    Loaded           500,000      $150,000.00
    Paid on          398,400      $119,520.00
    Difference       101,600       $30,480.00
      Moisture             0            $0.00
      Cleaning             0            $0.00
      Scale bias       2,000          $600.00
      Apparent loss   99,600       $29,880.00

    Trains
    Train  Grain  Loaded      Scales             Cars  Shared  Bias kg  Loss kg  Finding
    G1     WHEAT  2026-01-01  KYLE to VANCOUVER     5   0.40%    2,000   99,600  steady

    Steady scale bias (positive is against the cooperative)
    Scales             Trains  Median  Lowest  Highest  Value as loaded
    KYLE to VANCOUVER       1   0.40%   0.40%    0.40%          $600.00

    Cars that probably leaked
    Car   Train  Loaded      Terminal   Ticket  Unloaded    Leaked kg       Value
    CN 5  G1     2026-01-01  VANCOUVER  105     2026-01-08     99,600  $29,880.00
    Total: 99,600 kg, worth $29,880.00

    Grade changes worth appealing: none

    Tickets with no loading: none

    Loadings with no ticket: none

    """
}

test "each car is valued to the cent, and the apparent loss takes what's left" with scenarios {
  loadings = """
    CN 1,2026-01-05,G1,Kyle,Wheat,1,90001,14,0
    CN 2,2026-01-05,G1,Kyle,Wheat,1,90001,14,0
    CN 3,2026-01-05,G1,Kyle,Wheat,1,90001,14,0
    CN 4,2026-01-06,G2,Kyle,Canola,1,100000,9,0
    CN 5,2026-01-06,G2,Kyle,Canola,1,100000,9,0
    CN 6,2026-01-06,G2,Kyle,Canola,3,100000,9,0
    """
  tickets = """
    301,CN 1,2026-01-12,Vancouver,Wheat,1,89538,14,0
    302,CN 2,2026-01-12,Vancouver,Wheat,1,89538,14,0
    303,CN 3,2026-01-12,Vancouver,Wheat,1,89538,14,0
    304,CN 4,2026-01-13,Prince Rupert,Canola,1,100200,9,0
    305,CN 5,2026-01-13,Prince Rupert,Canola,1,100200,9,0
    306,CN 6,2026-01-13,Prince Rupert,Canola,3,100200,9,0
    """
  formulas = "moisture = 101\ncleaning = 1\n[Canola]\nmoisture = 0\ncleaning = 0\n"
  expect printed_for(loadings, tickets, formulas, prices: "Wheat,1,305\nCanola,1,650") == """
    Weights of 6 paired cars
                          kg  Value as loaded
    Loaded           570,003      $212,350.93
    Paid on          569,214      $212,187.27
    Difference           789          $163.66
      Moisture           303           $92.43
      Cleaning             3            $0.93
      Scale bias         483           $70.33
      Apparent loss        0           -$0.03
    Cars with no price, valued at $0.00: 1

    Trains
    Train  Grain   Loaded      Scales                 Cars  Shared  Bias kg  Loss kg  Finding
    G1     WHEAT   2026-01-05  KYLE to VANCOUVER         3   0.40%    1,083        0  steady
    G2     CANOLA  2026-01-06  KYLE to PRINCE RUPERT     3  -0.20%     -600        0  steady

    Steady scale bias (positive is against the cooperative)
    Scales                 Trains  Median  Lowest  Highest  Value as loaded
    KYLE to VANCOUVER           1   0.40%   0.40%    0.40%          $330.33
    KYLE to PRINCE RUPERT       1  -0.20%  -0.20%   -0.20%         -$260.00

    Cars that probably leaked: none

    Grade changes worth appealing: none

    Tickets with no loading: none

    Loadings with no ticket: none

    """
}

// G1 unloads over the end of January, and G2 is never heard of again.
const month_end_loadings = """
  CN 1,2026-01-24,G1,Kyle,Wheat,1,100000,14,0
  CN 2,2026-01-24,G1,Kyle,Wheat,1,100000,14,0
  CN 3,2026-01-24,G1,Kyle,Wheat,1,100000,14,0
  CN 4,2026-01-24,G1,Kyle,Wheat,1,100000,14,0
  CN 5,2026-01-24,G1,Kyle,Wheat,1,100000,14,0
  CN 6,2026-01-31,G2,Kyle,Wheat,1,90000,14,0
  CN 7,2026-02-01,G2,Kyle,Wheat,1,80000,14,0
  """

const month_end_tickets = """
  101,CN 1,2026-01-31,Vancouver,Wheat,2,99600,14,0
  102,CN 2,2026-01-31,Vancouver,Wheat,1,98100,14,0
  103,CN 3,2026-02-01,Vancouver,Wheat,1,99600,14,0
  104,CN 4,2026-02-01,Vancouver,Wheat,2,99600,14,0
  105,CN 5,2026-02-01,Vancouver,Wheat,1,99600,14,0
  106,CN 9,2026-02-01,Vancouver,Wheat,1,95000,14,0
  """

const graded_prices = "Wheat,1,300\nWheat,2,290\nCanola,1,650"

fn printed_at_month_end(options: Str) -> Text {
  printed_for(month_end_loadings, month_end_tickets, no_shrink, options, graded_prices)
}

test "the CSV has only the period's cars, and no warning for those still on their way"
    with scenarios {
  expect printed_at_month_end("--from 2026-01-01 --to 2026-01-31 --csv") == """
    car,train,loaded,terminal,ticket,unloaded,loaded_kg,ticket_kg,difference_kg,moisture_kg,cleaning_kg,scale_bias_kg,apparent_loss_kg,leaked_kg,unclear_kg
    CN 1,G1,2026-01-24,VANCOUVER,101,2026-01-31,100000,99600,400,0,0,400,0,,
    CN 2,G1,2026-01-24,VANCOUVER,102,2026-01-31,100000,98100,1900,0,0,400,1500,1500,

    """
}

test "January has the cars that were unloaded in it, and the rest are in transit" with scenarios {
  expect printed_at_month_end("--from 2026-01-01 --to 2026-01-31") == """
    Statement for 2026-01-01 to 2026-01-31
                         Cars       kg  Value as loaded
    In transit at start     0        0            $0.00
    Shipped                 6  590,000      $177,000.00
    Arrived                 2  200,000       $60,000.00
    No ticket               0        0            $0.00
    In transit at end       4  390,000      $117,000.00

    Weights of 2 paired cars
                          kg  Value as loaded
    Loaded           200,000       $60,000.00
    Paid on          197,700       $59,310.00
    Difference         2,300          $690.00
      Moisture             0            $0.00
      Cleaning             0            $0.00
      Scale bias         800          $240.00
      Apparent loss    1,500          $450.00

    Trains
    Train  Grain  Loaded      Scales               Cars  Shared  Bias kg  Loss kg  Finding
    G1     WHEAT  2026-01-24  KYLE to VANCOUVER  2 of 5   0.40%      800    1,500  steady

    Steady scale bias (positive is against the cooperative)
    Scales             Trains  Median  Lowest  Highest  Value as loaded
    KYLE to VANCOUVER       1   0.40%   0.40%    0.40%          $240.00

    Cars that probably leaked
    Car   Train  Loaded      Terminal   Ticket  Unloaded    Leaked kg    Value
    CN 2  G1     2026-01-24  VANCOUVER  102     2026-01-31      1,500  $450.00
    Total: 1,500 kg, worth $450.00

    Grade changes worth appealing
    Car   Terminal   Ticket  Unloaded    Grain  Grade       kg    Value
    CN 1  VANCOUVER  101     2026-01-31  WHEAT  1 to 2  99,600  $996.00
    Total: $996.00, before fees of $0.00

    Tickets with no loading: none

    Loadings with no ticket: none

    Cars in transit
    Line  Car   Loaded      Train       kg
       4  CN 3  2026-01-24  G1     100,000
       5  CN 4  2026-01-24  G1     100,000
       6  CN 5  2026-01-24  G1     100,000
       7  CN 6  2026-01-31  G2      90,000

    """
}

test "February starts with January's cars in transit, and gives up on two" with scenarios {
  expect printed_at_month_end("--from 2026-02-01 --to 2026-02-28") == """
    Statement for 2026-02-01 to 2026-02-28
                         Cars       kg  Value as loaded
    In transit at start     4  390,000      $117,000.00
    Shipped                 1   80,000       $24,000.00
    Arrived                 3  300,000       $90,000.00
    No ticket               2  170,000       $51,000.00
    In transit at end       0        0            $0.00

    Weights of 3 paired cars
                          kg  Value as loaded
    Loaded           300,000       $90,000.00
    Paid on          298,800       $89,640.00
    Difference         1,200          $360.00
      Moisture             0            $0.00
      Cleaning             0            $0.00
      Scale bias       1,200          $360.00
      Apparent loss        0            $0.00

    Trains
    Train  Grain  Loaded      Scales               Cars  Shared  Bias kg  Loss kg  Finding
    G1     WHEAT  2026-01-24  KYLE to VANCOUVER  3 of 5   0.40%    1,200        0  steady

    Steady scale bias (positive is against the cooperative)
    Scales             Trains  Median  Lowest  Highest  Value as loaded
    KYLE to VANCOUVER       1   0.40%   0.40%    0.40%          $360.00

    Cars that probably leaked: none

    Grade changes worth appealing
    Car   Terminal   Ticket  Unloaded    Grain  Grade       kg    Value
    CN 4  VANCOUVER  104     2026-02-01  WHEAT  1 to 2  99,600  $996.00
    Total: $996.00, before fees of $0.00

    Tickets with no loading
    Line  Ticket  Car   Unloaded        kg  Why
       7  106     CN 9  2026-02-01  95,000  no earlier loading of this car

    Loadings with no ticket
    Line  Car   Loaded      Train      kg
       7  CN 6  2026-01-31  G2     90,000
       8  CN 7  2026-02-01  G2     80,000

    Cars in transit: none

    """
}

test "a quiet month's statement has all five rows" with scenarios {
  expect printed_at_month_end("--from 2026-03-01 --to 2026-03-31") == """
    Statement for 2026-03-01 to 2026-03-31
                         Cars  kg  Value as loaded
    In transit at start     0   0            $0.00
    Shipped                 0   0            $0.00
    Arrived                 0   0            $0.00
    No ticket               0   0            $0.00
    In transit at end       0   0            $0.00

    Weights of 0 paired cars
                     kg  Value as loaded
    Loaded            0            $0.00
    Paid on           0            $0.00
    Difference        0            $0.00
      Moisture        0            $0.00
      Cleaning        0            $0.00
      Scale bias      0            $0.00
      Apparent loss   0            $0.00

    Trains: none

    Steady scale bias (positive is against the cooperative): none

    Cars that probably leaked: none

    Grade changes worth appealing: none

    Tickets with no loading: none

    Loadings with no ticket: none

    Cars in transit: none

    """
}

test "a transit ends on the car's next record, or when --max-days has run out" with scenarios {
  loadings = """
    CN 1,2026-01-01,A,Kyle,Wheat,1,91000,14,0
    CN 2,2026-01-02,A,Kyle,Wheat,1,92000,14,0
    CN 3,2026-01-10,B,Kyle,Wheat,1,93000,14,0
    CN 3,2026-01-23,C,Kyle,Wheat,1,94000,14,0
    CN 4,2026-01-15,B,Kyle,Wheat,1,95000,14,0
    CN 5,2026-01-15,B,Kyle,Wheat,Feed,96000,14,0
    CN 6,2026-01-14,B,Kyle,Wheat,1,97000,14,0
    CN 7,2026-01-24,C,Kyle,Wheat,1,98000,14,0
    """
  tickets = """
    201,CN 4,2026-01-23,Vancouver,Wheat,1,50000,14,0
    202,CN 4,2026-01-24,Vancouver,Wheat,1,44000,14,0
    203,CN 5,2026-01-24,Vancouver,Wheat,Feed,96000,14,0
    204,CN 6,2026-01-22,Vancouver,Wheat,1,97000,14,0
    """
  one_day = "--from 2026-01-23 --to 2026-01-23"
  expect printed_for(loadings, tickets, no_shrink, one_day, graded_prices) == """
    Statement for 2026-01-23 to 2026-01-23
                         Cars       kg  Value as loaded
    In transit at start     5  467,000      $111,300.00
    Shipped                 1   94,000       $28,200.00
    Arrived                 0        0            $0.00
    No ticket               3  279,000       $83,700.00
    In transit at end       3  282,000       $55,800.00
    Cars with no price, valued at $0.00: 1

    Weights of 0 paired cars
                     kg  Value as loaded
    Loaded            0            $0.00
    Paid on           0            $0.00
    Difference        0            $0.00
      Moisture        0            $0.00
      Cleaning        0            $0.00
      Scale bias      0            $0.00
      Apparent loss   0            $0.00

    Trains: none

    Steady scale bias (positive is against the cooperative): none

    Cars that probably leaked: none

    Grade changes worth appealing: none

    Tickets with no loading
    Line  Ticket  Car   Unloaded        kg  Why
       2  201     CN 4  2026-01-23  50,000  another ticket also follows the loading on 2026-01-15

    Loadings with no ticket
    Line  Car   Loaded      Train      kg
       2  CN 1  2026-01-01  A      91,000
       4  CN 3  2026-01-10  B      93,000
       6  CN 4  2026-01-15  B      95,000

    Cars in transit
    Line  Car   Loaded      Train      kg
       3  CN 2  2026-01-02  A      92,000
       5  CN 3  2026-01-23  C      94,000
       7  CN 5  2026-01-15  B      96,000

    """
}

const short_train_loadings = """
  CN 1,2026-01-01,G1,Kyle,Wheat,1,100000,14,0
  CN 2,2026-01-01,G1,Kyle,Wheat,1,100000,14,0
  CN 3,2026-01-01,G1,Kyle,Wheat,1,100000,14,0
  CN 4,2026-01-10,S1,Kyle,Wheat,1,100000,14,0
  CN 5,2026-01-31,S2,Kyle,Wheat,1,90000,14,0
  CN 6,2026-01-31,S2,Kyle,Wheat,1,100000,14,0
  """

const short_train_tickets = """
  101,CN 1,2026-01-08,Vancouver,Wheat,1,99596,14,0
  102,CN 2,2026-01-08,Vancouver,Wheat,1,99596,14,0
  103,CN 3,2026-01-08,Vancouver,Wheat,1,99586,14,0
  104,CN 4,2026-01-17,Vancouver,Wheat,1,99570,14,0
  105,CN 5,2026-02-07,Vancouver,Wheat,1,87636,14,0
  106,CN 6,2026-02-07,Vancouver,Wheat,1,97597,14,0
  """

fn printed_for_short_trains(options: Str = "") -> Text {
  printed_for(short_train_loadings, short_train_tickets, general_formulas, options)
}

test "a short train borrows the exact rate of the last steady one" with scenarios {
  expect printed_for_short_trains() == """
    Weights of 6 paired cars
                          kg  Value as loaded
    Loaded           590,000      $177,000.00
    Paid on          583,581      $175,074.30
    Difference         6,419        $1,925.70
      Moisture             0            $0.00
      Cleaning             0            $0.00
      Scale bias       2,384          $715.20
      Apparent loss    4,035        $1,210.50

    Trains
    Train  Grain  Loaded      Scales             Cars  Shared  Bias kg  Loss kg  Finding
    G1     WHEAT  2026-01-01  KYLE to VANCOUVER     3   0.40%    1,212       10  steady
    S1     WHEAT  2026-01-10  KYLE to VANCOUVER     1   0.40%      404       26  bias from G1 of 2026-01-01
    S2     WHEAT  2026-01-31  KYLE to VANCOUVER     2   0.40%      768    3,999  bias from G1 of 2026-01-01

    Steady scale bias (positive is against the cooperative)
    Scales             Trains  Median  Lowest  Highest  Value as loaded
    KYLE to VANCOUVER       1   0.40%   0.40%    0.40%          $715.20

    Cars that probably leaked: none

    Losses that can't be told from a shared difference
    Car   Train  Loaded      Terminal   Ticket  Unloaded    Lost kg    Value
    CN 5  S2     2026-01-31  VANCOUVER  105     2026-02-07    2,000  $600.00
    Total: 2,000 kg, worth $600.00

    Grade changes worth appealing: none

    Tickets with no loading: none

    Loadings with no ticket: none

    """
}

test "the CSV has a short train's borrowed bias" with scenarios {
  expect printed_for_short_trains("--csv") == """
    car,train,loaded,terminal,ticket,unloaded,loaded_kg,ticket_kg,difference_kg,moisture_kg,cleaning_kg,scale_bias_kg,apparent_loss_kg,leaked_kg,unclear_kg
    CN 1,G1,2026-01-01,VANCOUVER,101,2026-01-08,100000,99596,404,0,0,404,0,,
    CN 2,G1,2026-01-01,VANCOUVER,102,2026-01-08,100000,99596,404,0,0,404,0,,
    CN 3,G1,2026-01-01,VANCOUVER,103,2026-01-08,100000,99586,414,0,0,404,10,,
    CN 4,S1,2026-01-10,VANCOUVER,104,2026-01-17,100000,99570,430,0,0,404,26,,
    CN 5,S2,2026-01-31,VANCOUVER,105,2026-02-07,90000,87636,2364,0,0,364,2000,,2000
    CN 6,S2,2026-01-31,VANCOUVER,106,2026-02-07,100000,97597,2403,0,0,404,1999,,

    """
}

test "a train can borrow from one that's outside the period" with scenarios {
  expect printed_for_short_trains("--from 2026-02-01 --to 2026-02-28") == """
    Statement for 2026-02-01 to 2026-02-28
                         Cars       kg  Value as loaded
    In transit at start     2  190,000       $57,000.00
    Shipped                 0        0            $0.00
    Arrived                 2  190,000       $57,000.00
    No ticket               0        0            $0.00
    In transit at end       0        0            $0.00

    Weights of 2 paired cars
                          kg  Value as loaded
    Loaded           190,000       $57,000.00
    Paid on          185,233       $55,569.90
    Difference         4,767        $1,430.10
      Moisture             0            $0.00
      Cleaning             0            $0.00
      Scale bias         768          $230.40
      Apparent loss    3,999        $1,199.70

    Trains
    Train  Grain  Loaded      Scales             Cars  Shared  Bias kg  Loss kg  Finding
    S2     WHEAT  2026-01-31  KYLE to VANCOUVER     2   0.40%      768    3,999  bias from G1 of 2026-01-01

    Steady scale bias (positive is against the cooperative)
    Scales             Trains  Median  Lowest  Highest  Value as loaded
    KYLE to VANCOUVER       0       -       -        -          $230.40

    Cars that probably leaked: none

    Losses that can't be told from a shared difference
    Car   Train  Loaded      Terminal   Ticket  Unloaded    Lost kg    Value
    CN 5  S2     2026-01-31  VANCOUVER  105     2026-02-07    2,000  $600.00
    Total: 2,000 kg, worth $600.00

    Grade changes worth appealing: none

    Tickets with no loading: none

    Loadings with no ticket: none

    Cars in transit: none

    """
}

test "a steady train lends on its own scales, from its own day to 60 days later" with scenarios {
  loadings = """
    CN 1,2026-01-01,S1,Kyle,Wheat,1,100000,14,0
    CN 2,2026-01-02,S2,Kyle,Wheat,1,100000,14,0
    CN 3,2026-01-02,G1,Kyle,Wheat,1,100000,14,0
    CN 4,2026-01-02,G1,Kyle,Wheat,1,100000,14,0
    CN 5,2026-01-02,G1,Kyle,Wheat,1,100000,14,0
    CN 6,2026-01-11,S3,Kyle,Wheat,1,100000,14,0
    CN 7,2026-01-11,S4,Eston,Wheat,1,100000,14,0
    CN 8,2026-03-03,S5,Kyle,Wheat,1,100000,14,0
    CN 9,2026-03-04,S6,Kyle,Wheat,1,100000,14,0
    """
  tickets = """
    101,CN 1,2026-01-08,Vancouver,Wheat,1,99600,14,0
    102,CN 2,2026-01-09,Vancouver,Wheat,1,99600,14,0
    103,CN 3,2026-01-09,Vancouver,Wheat,1,99600,14,0
    104,CN 4,2026-01-09,Vancouver,Wheat,1,99600,14,0
    105,CN 5,2026-01-09,Vancouver,Wheat,1,99600,14,0
    106,CN 6,2026-01-18,Prince Rupert,Wheat,1,99600,14,0
    107,CN 7,2026-01-18,Vancouver,Wheat,1,99600,14,0
    108,CN 8,2026-03-10,Vancouver,Wheat,1,99600,14,0
    109,CN 9,2026-03-11,Vancouver,Wheat,1,99600,14,0
    """
  expect printed_for(loadings, tickets, general_formulas) == """
    Weights of 9 paired cars
                          kg  Value as loaded
    Loaded           900,000      $270,000.00
    Paid on          896,400      $268,920.00
    Difference         3,600        $1,080.00
      Moisture             0            $0.00
      Cleaning             0            $0.00
      Scale bias       2,000          $600.00
      Apparent loss    1,600          $480.00

    Trains
    Train  Grain  Loaded      Scales                 Cars  Shared  Bias kg  Loss kg  Finding
    S1     WHEAT  2026-01-01  KYLE to VANCOUVER         1       -        0      400  too few cars to compare
    S2     WHEAT  2026-01-02  KYLE to VANCOUVER         1   0.40%      400        0  bias from G1 of 2026-01-02
    G1     WHEAT  2026-01-02  KYLE to VANCOUVER         3   0.40%    1,200        0  steady
    S3     WHEAT  2026-01-11  KYLE to PRINCE RUPERT     1       -        0      400  too few cars to compare
    S4     WHEAT  2026-01-11  ESTON to VANCOUVER        1       -        0      400  too few cars to compare
    S5     WHEAT  2026-03-03  KYLE to VANCOUVER         1   0.40%      400        0  bias from G1 of 2026-01-02
    S6     WHEAT  2026-03-04  KYLE to VANCOUVER         1       -        0      400  too few cars to compare

    Steady scale bias (positive is against the cooperative)
    Scales             Trains  Median  Lowest  Highest  Value as loaded
    KYLE to VANCOUVER       1   0.40%   0.40%    0.40%          $600.00

    Cars that probably leaked: none

    Grade changes worth appealing: none

    Tickets with no loading: none

    Loadings with no ticket: none

    """
}

test "the last steady train lends, and the later of two on one date" with scenarios {
  loadings = """
    CN 1,2026-01-01,G1,Kyle,Wheat,1,100000,14,0
    CN 2,2026-01-01,G1,Kyle,Wheat,1,100000,14,0
    CN 3,2026-01-01,G1,Kyle,Wheat,1,100000,14,0
    CN 4,2026-01-11,G2,Kyle,Wheat,1,100000,14,0
    CN 5,2026-01-11,G2,Kyle,Wheat,1,100000,14,0
    CN 6,2026-01-11,G2,Kyle,Wheat,1,100000,14,0
    CN 7,2026-01-11,G3,Kyle,Wheat,1,100000,14,0
    CN 8,2026-01-11,G3,Kyle,Wheat,1,100000,14,0
    CN 9,2026-01-11,G3,Kyle,Wheat,1,100000,14,0
    CN 10,2026-01-06,S1,Kyle,Wheat,1,100000,14,0
    CN 11,2026-01-16,G4,Kyle,Wheat,1,100000,14,0
    CN 12,2026-01-16,G4,Kyle,Wheat,1,100000,14,0
    CN 13,2026-01-16,G4,Kyle,Wheat,1,100000,14,0
    CN 14,2026-01-17,G5,Kyle,Wheat,1,100000,14,0
    CN 15,2026-01-17,G5,Kyle,Wheat,1,100000,14,0
    CN 16,2026-01-17,G5,Kyle,Wheat,1,100000,14,0
    CN 17,2026-01-21,S2,Kyle,Wheat,1,100000,14,0
    CN 18,2026-01-21,S2,Kyle,Wheat,1,100000,14,0
    """
  tickets = """
    101,CN 1,2026-01-08,Vancouver,Wheat,1,99600,14,0
    102,CN 2,2026-01-08,Vancouver,Wheat,1,99600,14,0
    103,CN 3,2026-01-08,Vancouver,Wheat,1,99600,14,0
    104,CN 4,2026-01-18,Vancouver,Wheat,1,99700,14,0
    105,CN 5,2026-01-18,Vancouver,Wheat,1,99700,14,0
    106,CN 6,2026-01-18,Vancouver,Wheat,1,99700,14,0
    107,CN 7,2026-01-18,Vancouver,Wheat,1,99500,14,0
    108,CN 8,2026-01-18,Vancouver,Wheat,1,99500,14,0
    109,CN 9,2026-01-18,Vancouver,Wheat,1,99500,14,0
    110,CN 10,2026-01-13,Vancouver,Wheat,1,99600,14,0
    111,CN 11,2026-01-23,Vancouver,Wheat,1,100000,14,0
    112,CN 12,2026-01-23,Vancouver,Wheat,1,99000,14,0
    113,CN 13,2026-01-23,Vancouver,Wheat,1,98000,14,0
    114,CN 14,2026-01-24,Vancouver,Wheat,1,97000,14,0
    115,CN 15,2026-01-24,Vancouver,Wheat,1,97000,14,0
    116,CN 16,2026-01-24,Vancouver,Wheat,1,97000,14,0
    117,CN 17,2026-01-28,Vancouver,Wheat,1,99500,14,0
    118,CN 18,2026-01-28,Vancouver,Wheat,1,99400,14,0
    """
  expect printed_for(loadings, tickets, general_formulas) == """
    Weights of 18 paired cars
                            kg  Value as loaded
    Loaded           1,800,000      $540,000.00
    Paid on          1,782,900      $534,870.00
    Difference          17,100        $5,130.00
      Moisture               0            $0.00
      Cleaning               0            $0.00
      Scale bias         5,000        $1,500.00
      Apparent loss     12,100        $3,630.00

    Trains
    Train  Grain  Loaded      Scales             Cars  Shared  Bias kg  Loss kg  Finding
    G1     WHEAT  2026-01-01  KYLE to VANCOUVER     3   0.40%    1,200        0  steady
    S1     WHEAT  2026-01-06  KYLE to VANCOUVER     1   0.40%      400        0  bias from G1 of 2026-01-01
    G2     WHEAT  2026-01-11  KYLE to VANCOUVER     3   0.30%      900        0  steady
    G3     WHEAT  2026-01-11  KYLE to VANCOUVER     3   0.50%    1,500        0  steady
    G4     WHEAT  2026-01-16  KYLE to VANCOUVER     3   1.00%        0    3,000  cars disagree
    G5     WHEAT  2026-01-17  KYLE to VANCOUVER     3   3.00%        0    9,000  too large for scale bias
    S2     WHEAT  2026-01-21  KYLE to VANCOUVER     2   0.50%    1,000      100  bias from G3 of 2026-01-11

    Steady scale bias (positive is against the cooperative)
    Scales             Trains  Median  Lowest  Highest  Value as loaded
    KYLE to VANCOUVER       3   0.40%   0.30%    0.50%        $1,500.00

    Cars that probably leaked: none

    Grade changes worth appealing: none

    Tickets with no loading: none

    Loadings with no ticket: none

    """
}

test "a short train can borrow a gain, and can put its scales first" with scenarios {
  loadings = """
    CN 1,2026-01-01,S1,Kyle,Wheat,1,100000,14,0
    CN 2,2026-01-01,G1,Kyle,Wheat,1,100000,14,0
    CN 3,2026-01-01,G1,Kyle,Wheat,1,100000,14,0
    CN 4,2026-01-01,G1,Kyle,Wheat,1,100000,14,0
    CN 5,2026-01-01,G2,Kyle,Wheat,1,100000,14,0
    CN 6,2026-01-01,G2,Kyle,Wheat,1,100000,14,0
    CN 7,2026-01-01,G2,Kyle,Wheat,1,100000,14,0
    CN 8,2026-01-06,S2,Kyle,Wheat,1,50125,14,0
    """
  tickets = """
    101,CN 1,2026-01-08,Prince Rupert,Wheat,1,98200,14,0
    102,CN 2,2026-01-08,Vancouver,Wheat,1,99600,14,0
    103,CN 3,2026-01-08,Vancouver,Wheat,1,99600,14,0
    104,CN 4,2026-01-08,Vancouver,Wheat,1,99600,14,0
    105,CN 5,2026-01-08,Prince Rupert,Wheat,1,100200,14,0
    106,CN 6,2026-01-08,Prince Rupert,Wheat,1,100200,14,0
    107,CN 7,2026-01-08,Prince Rupert,Wheat,1,100200,14,0
    108,CN 8,2026-01-13,Vancouver,Wheat,1,49924,14,0
    """
  expect printed_for(loadings, tickets, general_formulas) == """
    Weights of 8 paired cars
                          kg  Value as loaded
    Loaded           750,125      $225,037.50
    Paid on          747,524      $224,257.20
    Difference         2,601          $780.30
      Moisture             0            $0.00
      Cleaning             0            $0.00
      Scale bias         601          $180.30
      Apparent loss    2,000          $600.00

    Trains
    Train  Grain  Loaded      Scales                 Cars  Shared  Bias kg  Loss kg  Finding
    S1     WHEAT  2026-01-01  KYLE to PRINCE RUPERT     1  -0.20%     -200    2,000  bias from G2 of 2026-01-01
    G1     WHEAT  2026-01-01  KYLE to VANCOUVER         3   0.40%    1,200        0  steady
    G2     WHEAT  2026-01-01  KYLE to PRINCE RUPERT     3  -0.20%     -600        0  steady
    S2     WHEAT  2026-01-06  KYLE to VANCOUVER         1   0.40%      201        0  bias from G1 of 2026-01-01

    Steady scale bias (positive is against the cooperative)
    Scales                 Trains  Median  Lowest  Highest  Value as loaded
    KYLE to PRINCE RUPERT       1  -0.20%  -0.20%   -0.20%         -$240.00
    KYLE to VANCOUVER           1   0.40%   0.40%    0.40%          $420.30

    Cars that probably leaked: none

    Losses that can't be told from a shared difference
    Car   Train  Loaded      Terminal       Ticket  Unloaded    Lost kg    Value
    CN 1  S1     2026-01-01  PRINCE RUPERT  101     2026-01-08    2,000  $600.00
    Total: 2,000 kg, worth $600.00

    Grade changes worth appealing: none

    Tickets with no loading: none

    Loadings with no ticket: none

    """
}

test "a leak is named for all that it lost beyond its train" with scenarios {
  loadings = """
    CN 1,2026-01-01,G1,Kyle,Wheat,1,100000,14,0
    CN 2,2026-01-01,G1,Kyle,Wheat,1,100000,14,0
    CN 3,2026-01-01,G1,Kyle,Wheat,1,100000,14,0
    CN 4,2026-01-01,G1,Kyle,Wheat,1,100000,14,0
    CN 5,2026-01-01,G1,Kyle,Wheat,1,100000,14,0
    CN 6,2026-01-01,G1,Kyle,Wheat,1,100000,14,0
    CN 7,2026-01-01,G1,Kyle,Wheat,1,100000,14,0
    CN 8,2026-01-01,G1,Kyle,Wheat,1,100000,14,0
    CN 9,2026-01-01,G1,Kyle,Wheat,1,100000,14,0
    CN 10,2026-01-01,G1,Kyle,Wheat,1,100000,14,0
    """
  tickets = """
    101,CN 1,2026-01-08,Vancouver,Wheat,1,99600,14,0
    102,CN 2,2026-01-08,Vancouver,Wheat,1,99600,14,0
    103,CN 3,2026-01-08,Vancouver,Wheat,1,99600,14,0
    104,CN 4,2026-01-08,Vancouver,Wheat,1,99600,14,0
    105,CN 5,2026-01-08,Vancouver,Wheat,1,99600,14,0
    106,CN 6,2026-01-08,Vancouver,Wheat,1,99600,14,0
    107,CN 7,2026-01-08,Vancouver,Wheat,1,99600,14,0
    108,CN 8,2026-01-12,Vancouver,Wheat,1,89600,14,0
    109,CN 9,2026-01-12,Vancouver,Wheat,1,89600,14,0
    110,CN 10,2026-01-12,Vancouver,Wheat,1,89100,14,0
    """
  expect printed_for(loadings, tickets, no_shrink, prices: wheat_at_312) == """
    Weights of 10 paired cars
                            kg  Value as loaded
    Loaded           1,000,000      $312,000.00
    Paid on            965,500      $301,236.00
    Difference          34,500       $10,764.00
      Moisture               0            $0.00
      Cleaning               0            $0.00
      Scale bias         4,000        $1,248.00
      Apparent loss     30,500        $9,516.00

    Trains
    Train  Grain  Loaded      Scales             Cars  Shared  Bias kg  Loss kg  Finding
    G1     WHEAT  2026-01-01  KYLE to VANCOUVER    10   0.40%    4,000   30,500  steady

    Steady scale bias (positive is against the cooperative)
    Scales             Trains  Median  Lowest  Highest  Value as loaded
    KYLE to VANCOUVER       1   0.40%   0.40%    0.40%        $1,248.00

    Cars that probably leaked
    Car    Train  Loaded      Terminal   Ticket  Unloaded    Leaked kg      Value
    CN 10  G1     2026-01-01  VANCOUVER  110     2026-01-12     10,500  $3,276.00
    Total: 10,500 kg, worth $3,276.00

    Losses that can't be told from a shared difference
    Car   Train  Loaded      Terminal   Ticket  Unloaded    Lost kg      Value
    CN 8  G1     2026-01-01  VANCOUVER  108     2026-01-12   10,000  $3,120.00
    CN 9  G1     2026-01-01  VANCOUVER  109     2026-01-12   10,000  $3,120.00
    Total: 20,000 kg, worth $6,240.00

    Grade changes worth appealing: none

    Tickets with no loading: none

    Loadings with no ticket: none

    """
}

test "cars that lost tonnes are named, even if half of their train did" with scenarios {
  loadings = """
    CN 1,2026-01-01,G1,Kyle,Wheat,1,100000,14,0
    CN 2,2026-01-01,G1,Kyle,Wheat,1,100000,14,0
    CN 3,2026-01-01,G1,Kyle,Wheat,1,100000,14,0
    CN 4,2026-01-01,G1,Kyle,Wheat,1,100000,14,0
    CN 5,2026-01-01,G2,Kyle,Wheat,1,100000,14,0
    CN 6,2026-01-01,G2,Kyle,Wheat,1,100000,14,0
    CN 7,2026-01-01,G2,Kyle,Wheat,1,100000,14,0
    """
  tickets = """
    101,CN 1,2026-01-08,Vancouver,Wheat,1,99600,14,0
    102,CN 2,2026-01-08,Vancouver,Wheat,1,99600,14,0
    103,CN 3,2026-01-08,Vancouver,Wheat,1,0,14,0
    104,CN 4,2026-01-08,Vancouver,Wheat,1,0,14,0
    105,CN 5,2026-01-08,Vancouver,Wheat,1,99600,14,0
    106,CN 6,2026-01-08,Vancouver,Wheat,1,89600,14,0
    107,CN 7,2026-01-08,Vancouver,Wheat,1,69600,14,0
    """
  expect printed_for(loadings, tickets, no_shrink, prices: wheat_at_312) == """
    Weights of 7 paired cars
                          kg  Value as loaded
    Loaded           700,000      $218,400.00
    Paid on          458,000      $142,896.00
    Difference       242,000       $75,504.00
      Moisture             0            $0.00
      Cleaning             0            $0.00
      Scale bias           0            $0.00
      Apparent loss  242,000       $75,504.00

    Trains
    Train  Grain  Loaded      Scales             Cars   Shared  Bias kg  Loss kg  Finding
    G1     WHEAT  2026-01-01  KYLE to VANCOUVER     4  100.00%        0  200,800  cars disagree
    G2     WHEAT  2026-01-01  KYLE to VANCOUVER     3   10.40%        0   41,200  cars disagree

    Steady scale bias (positive is against the cooperative): none

    Cars that probably leaked: none

    Losses that can't be told from a shared difference
    Car   Train  Loaded      Terminal   Ticket  Unloaded    Lost kg       Value
    CN 3  G1     2026-01-01  VANCOUVER  103     2026-01-08   99,600  $31,075.20
    CN 4  G1     2026-01-01  VANCOUVER  104     2026-01-08   99,600  $31,075.20
    CN 7  G2     2026-01-01  VANCOUVER  107     2026-01-08   30,000   $9,360.00
    CN 6  G2     2026-01-01  VANCOUVER  106     2026-01-08   10,000   $3,120.00
    Total: 239,200 kg, worth $74,630.40

    Grade changes worth appealing: none

    Tickets with no loading: none

    Loadings with no ticket: none

    """
}

test "above 5%, cars are measured from the smallest shortage and the smallest rate" with scenarios {
  loadings = """
    CN 1,2026-01-01,G1,Kyle,Wheat,1,100000,14,0
    CN 2,2026-01-01,G1,Kyle,Wheat,1,100000,14,0
    CN 3,2026-01-01,G1,Kyle,Wheat,1,100000,14,0
    CN 4,2026-01-01,G2,Kyle,Wheat,1,100000,14,0
    CN 5,2026-01-01,G2,Kyle,Wheat,1,100000,14,0
    CN 6,2026-01-01,G2,Kyle,Wheat,1,100000,14,0
    CN 7,2026-01-01,G3,Kyle,Wheat,1,100000,14,0
    CN 8,2026-01-01,G3,Kyle,Wheat,1,100000,14,0
    CN 9,2026-01-01,G3,Kyle,Wheat,1,100000,14,0
    CN 10,2026-01-01,G4,Kyle,Wheat,1,100000,14,0
    CN 11,2026-01-01,G4,Kyle,Wheat,1,100000,14,0
    CN 12,2026-01-01,G4,Kyle,Wheat,1,50000,14,0
    CN 13,2026-01-01,G5,Kyle,Wheat,1,100000,14,0
    CN 14,2026-01-01,G5,Kyle,Wheat,1,100000,14,0
    CN 15,2026-01-01,G5,Kyle,Wheat,1,50000,14,0
    CN 16,2026-01-01,G6,Kyle,Wheat,1,100000,14,0
    CN 17,2026-01-01,G6,Kyle,Wheat,1,100000,14,0
    CN 18,2026-01-01,G6,Kyle,Wheat,1,100000,14,0
    CN 19,2026-01-01,G6,Kyle,Wheat,1,100000,14,0
    CN 20,2026-01-01,G6,Kyle,Wheat,1,100000,14,0
    CN 21,2026-01-01,G7,Kyle,Wheat,1,50000,14,0
    CN 22,2026-01-01,G7,Kyle,Wheat,1,100000,14,0
    CN 23,2026-01-01,G7,Kyle,Wheat,1,100000,14,0
    CN 24,2026-01-01,G8,Kyle,Wheat,1,100000,14,0
    CN 25,2026-01-01,G8,Kyle,Wheat,1,100000,14,0
    CN 26,2026-01-01,G8,Kyle,Wheat,1,100000,14,0
    """
  tickets = """
    101,CN 1,2026-01-08,Vancouver,Wheat,1,99600,14,0
    102,CN 2,2026-01-08,Vancouver,Wheat,1,95000,14,0
    103,CN 3,2026-01-08,Vancouver,Wheat,1,95000,14,0
    104,CN 4,2026-01-08,Vancouver,Wheat,1,96999,14,0
    105,CN 5,2026-01-08,Vancouver,Wheat,1,94999,14,0
    106,CN 6,2026-01-08,Vancouver,Wheat,1,94999,14,0
    107,CN 7,2026-01-08,Vancouver,Wheat,1,96998,14,0
    108,CN 8,2026-01-08,Vancouver,Wheat,1,94999,14,0
    109,CN 9,2026-01-08,Vancouver,Wheat,1,94999,14,0
    110,CN 10,2026-01-08,Vancouver,Wheat,1,94000,14,0
    111,CN 11,2026-01-08,Vancouver,Wheat,1,94000,14,0
    112,CN 12,2026-01-08,Vancouver,Wheat,1,44000,14,0
    113,CN 13,2026-01-08,Vancouver,Wheat,1,94000,14,0
    114,CN 14,2026-01-08,Vancouver,Wheat,1,94000,14,0
    115,CN 15,2026-01-08,Vancouver,Wheat,1,47000,14,0
    116,CN 16,2026-01-08,Vancouver,Wheat,1,99600,14,0
    117,CN 17,2026-01-08,Vancouver,Wheat,1,94000,14,0
    118,CN 18,2026-01-08,Vancouver,Wheat,1,94000,14,0
    119,CN 19,2026-01-08,Vancouver,Wheat,1,94000,14,0
    120,CN 20,2026-01-08,Vancouver,Wheat,1,93000,14,0
    121,CN 21,2026-01-08,Vancouver,Wheat,1,49800,14,0
    122,CN 22,2026-01-08,Vancouver,Wheat,1,89600,14,0
    123,CN 23,2026-01-08,Vancouver,Wheat,1,89600,14,0
    124,CN 24,2026-01-08,Vancouver,Wheat,1,100600,14,0
    125,CN 25,2026-01-08,Vancouver,Wheat,1,89600,14,0
    126,CN 26,2026-01-08,Vancouver,Wheat,1,89600,14,0
    """
  expect printed_for(loadings, tickets, no_shrink, "--csv", wheat_at_312) == """
    car,train,loaded,terminal,ticket,unloaded,loaded_kg,ticket_kg,difference_kg,moisture_kg,cleaning_kg,scale_bias_kg,apparent_loss_kg,leaked_kg,unclear_kg
    CN 1,G1,2026-01-01,VANCOUVER,101,2026-01-08,100000,99600,400,0,0,0,400,,
    CN 2,G1,2026-01-01,VANCOUVER,102,2026-01-08,100000,95000,5000,0,0,0,5000,,
    CN 3,G1,2026-01-01,VANCOUVER,103,2026-01-08,100000,95000,5000,0,0,0,5000,,
    CN 4,G2,2026-01-01,VANCOUVER,104,2026-01-08,100000,96999,3001,0,0,0,3001,,
    CN 5,G2,2026-01-01,VANCOUVER,105,2026-01-08,100000,94999,5001,0,0,0,5001,,2000
    CN 6,G2,2026-01-01,VANCOUVER,106,2026-01-08,100000,94999,5001,0,0,0,5001,,2000
    CN 7,G3,2026-01-01,VANCOUVER,107,2026-01-08,100000,96998,3002,0,0,0,3002,,
    CN 8,G3,2026-01-01,VANCOUVER,108,2026-01-08,100000,94999,5001,0,0,0,5001,,
    CN 9,G3,2026-01-01,VANCOUVER,109,2026-01-08,100000,94999,5001,0,0,0,5001,,
    CN 10,G4,2026-01-01,VANCOUVER,110,2026-01-08,100000,94000,6000,0,0,0,6000,,
    CN 11,G4,2026-01-01,VANCOUVER,111,2026-01-08,100000,94000,6000,0,0,0,6000,,
    CN 12,G4,2026-01-01,VANCOUVER,112,2026-01-08,50000,44000,6000,0,0,0,6000,,
    CN 13,G5,2026-01-01,VANCOUVER,113,2026-01-08,100000,94000,6000,0,0,0,6000,,
    CN 14,G5,2026-01-01,VANCOUVER,114,2026-01-08,100000,94000,6000,0,0,0,6000,,
    CN 15,G5,2026-01-01,VANCOUVER,115,2026-01-08,50000,47000,3000,0,0,0,3000,,
    CN 16,G6,2026-01-01,VANCOUVER,116,2026-01-08,100000,99600,400,0,0,0,400,,
    CN 17,G6,2026-01-01,VANCOUVER,117,2026-01-08,100000,94000,6000,0,0,0,6000,,5600
    CN 18,G6,2026-01-01,VANCOUVER,118,2026-01-08,100000,94000,6000,0,0,0,6000,,5600
    CN 19,G6,2026-01-01,VANCOUVER,119,2026-01-08,100000,94000,6000,0,0,0,6000,,5600
    CN 20,G6,2026-01-01,VANCOUVER,120,2026-01-08,100000,93000,7000,0,0,0,7000,6600,
    CN 21,G7,2026-01-01,VANCOUVER,121,2026-01-08,50000,49800,200,0,0,0,200,,
    CN 22,G7,2026-01-01,VANCOUVER,122,2026-01-08,100000,89600,10400,0,0,0,10400,,10000
    CN 23,G7,2026-01-01,VANCOUVER,123,2026-01-08,100000,89600,10400,0,0,0,10400,,10000
    "CN 24","G8","2026-01-01","VANCOUVER","124","2026-01-08","100000","100600","-600","0","0","0","-600","",""
    CN 25,G8,2026-01-01,VANCOUVER,125,2026-01-08,100000,89600,10400,0,0,0,10400,,10400
    CN 26,G8,2026-01-01,VANCOUVER,126,2026-01-08,100000,89600,10400,0,0,0,10400,,10400

    """
}

const mistyped_loadings = """
  CN 1,2026-01-01,G1,Kyle,Wheat,1,100000,14,0
  CN 2,2026-01-01,G1,Kyle,Wheat,1,100000,14,0
  CN 3,2026-01-01,G1,Kyle,Wheat,1,100000,14,0
  CN 4,2026-01-01,G1,Kyle,Wheat,1,100000,14,0
  CN 5,2026-01-01,G1,Kyle,Wheat,1,95000,14,0
  CN 6,2026-01-01,G1,Kyle,Wheat,1,100000,14,0
  CN 7,2026-01-01,G1,Kyle,Wheat,1,100000,14,0
  CN 8,2026-01-10,S1,Kyle,Wheat,1,90000,14,0
  """

const mistyped_tickets = """
  101,CN 1,2026-01-08,Vancouver,Wheat,1,99600,14,0
  102,CN 2,2026-01-08,Vancouver,Wheat,1,99600,14,0
  103,CN 3,2026-01-08,Vancouver,Wheat,1,99600,14,0
  104,CN 4,2026-01-08,Vancouver,Wheat,1,99600,14,0
  105,CN 5,2026-01-08,Vancouver,Wheat,1,946200,14,0
  106,CN 6,2026-01-08,Vancouver,Wheat,1,101600,14,0
  107,CN 7,2026-01-08,Vancouver,Wheat,1,101599,14,0
  108,CN 8,2026-01-17,Vancouver,Wheat,1,92640,14,0
  """

test "a mistyped ticket is listed among the gains to check" with scenarios {
  expect printed_for(mistyped_loadings, mistyped_tickets, no_shrink, prices: wheat_at_312) == """
    Weights of 8 paired cars
                            kg  Value as loaded
    Loaded             785,000      $244,920.00
    Paid on          1,640,439      $511,816.97
    Difference        -855,439     -$266,896.97
      Moisture               0            $0.00
      Cleaning               0            $0.00
      Scale bias         3,140          $979.68
      Apparent loss   -858,579     -$267,876.65

    Trains
    Train  Grain  Loaded      Scales             Cars  Shared  Bias kg   Loss kg  Finding
    G1     WHEAT  2026-01-01  KYLE to VANCOUVER     7   0.40%    2,780  -855,579  steady
    S1     WHEAT  2026-01-10  KYLE to VANCOUVER     1   0.40%      360    -3,000  bias from G1 of 2026-01-01

    Steady scale bias (positive is against the cooperative)
    Scales             Trains  Median  Lowest  Highest  Value as loaded
    KYLE to VANCOUVER       1   0.40%   0.40%    0.40%          $979.68

    Cars that probably leaked: none

    Gains to check
    Car   Train  Loaded      Terminal   Ticket  Unloaded    Gained kg        Value
    CN 5  G1     2026-01-01  VANCOUVER  105     2026-01-08    851,580  $265,692.96
    CN 8  S1     2026-01-10  VANCOUVER  108     2026-01-17      3,000      $936.00
    CN 6  G1     2026-01-01  VANCOUVER  106     2026-01-08      2,000      $624.00
    Total: 856,580 kg, worth $267,252.96

    Grade changes worth appealing: none

    Tickets with no loading: none

    Loadings with no ticket: none

    """
}

test "the CSV warns of the period's gains" with scenarios {
  options = "--csv --from 2026-01-01 --to 2026-01-15"
  ran = run_on(mistyped_loadings, mistyped_tickets, no_shrink, options, wheat_at_312)
  expect ran.exit_code == 0
  expect ran.stderr == "railcars: gains to check: 2. Run without --csv to list them\n"
  expect ran.stdout == """
    car,train,loaded,terminal,ticket,unloaded,loaded_kg,ticket_kg,difference_kg,moisture_kg,cleaning_kg,scale_bias_kg,apparent_loss_kg,leaked_kg,unclear_kg
    CN 1,G1,2026-01-01,VANCOUVER,101,2026-01-08,100000,99600,400,0,0,400,0,,
    CN 2,G1,2026-01-01,VANCOUVER,102,2026-01-08,100000,99600,400,0,0,400,0,,
    CN 3,G1,2026-01-01,VANCOUVER,103,2026-01-08,100000,99600,400,0,0,400,0,,
    CN 4,G1,2026-01-01,VANCOUVER,104,2026-01-08,100000,99600,400,0,0,400,0,,
    "CN 5","G1","2026-01-01","VANCOUVER","105","2026-01-08","95000","946200","-851200","0","0","380","-851580","",""
    "CN 6","G1","2026-01-01","VANCOUVER","106","2026-01-08","100000","101600","-1600","0","0","400","-2000","",""
    "CN 7","G1","2026-01-01","VANCOUVER","107","2026-01-08","100000","101599","-1599","0","0","400","-1999","",""

    """
}

test "a car that's unloaded in two parts isn't paired, up to --max-days" with scenarios {
  loadings = """
    CN 1,2026-01-01,S1,Kyle,Wheat,1,100000,14,0
    CN 2,2026-01-01,S2,Kyle,Wheat,1,100000,14,0
    CN 3,2026-01-01,S3,Kyle,Wheat,1,100000,14,0
    CN 4,2026-01-01,S4,Kyle,Wheat,1,90000,14,0
    CN 4,2026-01-21,S5,Kyle,Wheat,1,100000,14,0
    """
  tickets = """
    101,CN 1,2026-01-08,Vancouver,Wheat,1,60000,14,0
    102,CN 1,2026-01-12,Vancouver,Wheat,1,39600,14,0
    103,CN 2,2026-01-08,Vancouver,Wheat,1,99600,14,0
    104,CN 2,2026-01-22,Vancouver,Wheat,1,99500,14,0
    105,CN 3,2026-01-08,Vancouver,Wheat,1,99600,14,0
    106,CN 3,2026-01-23,Vancouver,Wheat,1,99500,14,0
    107,CN 4,2026-01-08,Vancouver,Wheat,1,89600,14,0
    108,CN 4,2026-01-22,Vancouver,Wheat,1,89600,14,0
    109,CN 4,2026-01-28,Vancouver,Wheat,1,99600,14,0
    """
  expect printed_for(loadings, tickets, no_shrink, prices: wheat_at_312) == """
    Weights of 2 paired cars
                          kg  Value as loaded
    Loaded           190,000       $59,280.00
    Paid on          189,200       $59,030.40
    Difference           800          $249.60
      Moisture             0            $0.00
      Cleaning             0            $0.00
      Scale bias           0            $0.00
      Apparent loss      800          $249.60

    Trains
    Train  Grain  Loaded      Scales             Cars  Shared  Bias kg  Loss kg  Finding
    S3     WHEAT  2026-01-01  KYLE to VANCOUVER     1       -        0      400  too few cars to compare
    S4     WHEAT  2026-01-01  KYLE to VANCOUVER     1       -        0      400  too few cars to compare

    Steady scale bias (positive is against the cooperative): none

    Cars that probably leaked: none

    Grade changes worth appealing: none

    Tickets with no loading
    Line  Ticket  Car   Unloaded        kg  Why
       2  101     CN 1  2026-01-08  60,000  another ticket also follows the loading on 2026-01-01
       3  102     CN 1  2026-01-12  39,600  another ticket also follows the loading on 2026-01-01
       4  103     CN 2  2026-01-08  99,600  another ticket also follows the loading on 2026-01-01
       5  104     CN 2  2026-01-22  99,500  another ticket also follows the loading on 2026-01-01
       7  106     CN 3  2026-01-23  99,500  last loaded on 2026-01-01, too long before
       9  108     CN 4  2026-01-22  89,600  another ticket also follows the loading on 2026-01-21
      10  109     CN 4  2026-01-28  99,600  another ticket also follows the loading on 2026-01-21

    Loadings with no ticket
    Line  Car   Loaded      Train       kg
       2  CN 1  2026-01-01  S1     100,000
       3  CN 2  2026-01-01  S2     100,000
       6  CN 4  2026-01-21  S5     100,000

    """
}

test "a leak is the same in any order of the loadings" with scenarios {
  loadings = """
    CN 1,2026-01-01,G1,Kyle,Wheat,1,100000,14,0
    CN 2,2026-01-01,G1,Kyle,Wheat,1,100000,14,0
    CN 3,2026-01-01,G1,Kyle,Wheat,1,100000,14,0
    CN 4,2026-01-01,G1,Kyle,Wheat,1,50000,14,0
    CN 5,2026-01-01,G1,Kyle,Wheat,1,50000,14,0
    CN 12,2026-01-01,G2,Kyle,Wheat,1,100000,14,0
    CN 13,2026-01-01,G2,Kyle,Wheat,1,100000,14,0
    CN 11,2026-01-01,G2,Kyle,Wheat,1,100000,14,0
    CN 14,2026-01-01,G2,Kyle,Wheat,1,50000,14,0
    CN 15,2026-01-01,G2,Kyle,Wheat,1,50000,14,0
    CN 25,2026-01-01,G3,Kyle,Wheat,1,50000,14,0
    CN 22,2026-01-01,G3,Kyle,Wheat,1,100000,14,0
    CN 21,2026-01-01,G3,Kyle,Wheat,1,100000,14,0
    CN 24,2026-01-01,G3,Kyle,Wheat,1,50000,14,0
    CN 23,2026-01-01,G3,Kyle,Wheat,1,100000,14,0
    """
  tickets = """
    101,CN 1,2026-01-08,Vancouver,Wheat,1,97600,14,0
    102,CN 2,2026-01-08,Vancouver,Wheat,1,99600,14,0
    103,CN 3,2026-01-08,Vancouver,Wheat,1,99600,14,0
    104,CN 4,2026-01-08,Vancouver,Wheat,1,49800,14,0
    105,CN 5,2026-01-08,Vancouver,Wheat,1,49800,14,0
    106,CN 11,2026-01-08,Vancouver,Wheat,1,97600,14,0
    107,CN 12,2026-01-08,Vancouver,Wheat,1,99600,14,0
    108,CN 13,2026-01-08,Vancouver,Wheat,1,99600,14,0
    109,CN 14,2026-01-08,Vancouver,Wheat,1,49800,14,0
    110,CN 15,2026-01-08,Vancouver,Wheat,1,49800,14,0
    111,CN 21,2026-01-08,Vancouver,Wheat,1,97600,14,0
    112,CN 22,2026-01-08,Vancouver,Wheat,1,99600,14,0
    113,CN 23,2026-01-08,Vancouver,Wheat,1,99600,14,0
    114,CN 24,2026-01-08,Vancouver,Wheat,1,49800,14,0
    115,CN 25,2026-01-08,Vancouver,Wheat,1,49800,14,0
    """
  expect printed_for(loadings, tickets, no_shrink, prices: wheat_at_312) == """
    Weights of 15 paired cars
                            kg  Value as loaded
    Loaded           1,200,000      $374,400.00
    Paid on          1,189,200      $371,030.40
    Difference          10,800        $3,369.60
      Moisture               0            $0.00
      Cleaning               0            $0.00
      Scale bias         4,800        $1,497.60
      Apparent loss      6,000        $1,872.00

    Trains
    Train  Grain  Loaded      Scales             Cars  Shared  Bias kg  Loss kg  Finding
    G1     WHEAT  2026-01-01  KYLE to VANCOUVER     5   0.40%    1,600    2,000  steady
    G2     WHEAT  2026-01-01  KYLE to VANCOUVER     5   0.40%    1,600    2,000  steady
    G3     WHEAT  2026-01-01  KYLE to VANCOUVER     5   0.40%    1,600    2,000  steady

    Steady scale bias (positive is against the cooperative)
    Scales             Trains  Median  Lowest  Highest  Value as loaded
    KYLE to VANCOUVER       3   0.40%   0.40%    0.40%        $1,497.60

    Cars that probably leaked
    Car    Train  Loaded      Terminal   Ticket  Unloaded    Leaked kg    Value
    CN 1   G1     2026-01-01  VANCOUVER  101     2026-01-08      2,000  $624.00
    CN 11  G2     2026-01-01  VANCOUVER  106     2026-01-08      2,000  $624.00
    CN 21  G3     2026-01-01  VANCOUVER  111     2026-01-08      2,000  $624.00
    Total: 6,000 kg, worth $1,872.00

    Grade changes worth appealing: none

    Tickets with no loading: none

    Loadings with no ticket: none

    """
}

test "an appeal has to clear its fee by a cent, and needs both prices" with scenarios {
  loadings = """
    CN 1,2026-01-01,G1,Kyle,Wheat,1,100000,14,0
    CN 2,2026-01-01,G1,Kyle,Wheat,1,100000,14,0
    CN 3,2026-01-01,G1,Kyle,Wheat,2,100000,14,0
    CN 4,2026-01-01,G1,Kyle,Wheat,1,100000,14,0
    CN 5,2026-01-01,G1,Kyle,Wheat,1,100000,14,0
    """
  tickets = """
    101,CN 1,2026-01-08,Vancouver,Wheat,2,99600,14,0
    102,CN 2,2026-01-08,Vancouver,Wheat,2,99601,14,0
    103,CN 3,2026-01-08,Vancouver,Wheat,1,99600,14,0
    104,CN 4,2026-01-08,Vancouver,Wheat,Feed,99600,14,0
    105,CN 5,2026-01-08,Vancouver,Wheat,3,99600,14,0
    """
  prices = "Wheat,1,312\nWheat,2,302\nWheat,3,281.25"
  expect printed_for(loadings, tickets, no_shrink, "--appeal-fee 996", prices) == """
    Weights of 5 paired cars
                          kg  Value as loaded
    Loaded           500,000      $155,000.00
    Paid on          498,001      $154,380.31
    Difference         1,999          $619.69
      Moisture             0            $0.00
      Cleaning             0            $0.00
      Scale bias       2,000          $620.00
      Apparent loss       -1           -$0.31

    Trains
    Train  Grain  Loaded      Scales             Cars  Shared  Bias kg  Loss kg  Finding
    G1     WHEAT  2026-01-01  KYLE to VANCOUVER     5   0.40%    2,000       -1  steady

    Steady scale bias (positive is against the cooperative)
    Scales             Trains  Median  Lowest  Highest  Value as loaded
    KYLE to VANCOUVER       1   0.40%   0.40%    0.40%          $620.00

    Cars that probably leaked: none

    Grade changes worth appealing
    Car   Terminal   Ticket  Unloaded    Grain  Grade       kg      Value
    CN 5  VANCOUVER  105     2026-01-08  WHEAT  1 to 3  99,600  $3,062.70
    CN 2  VANCOUVER  102     2026-01-08  WHEAT  1 to 2  99,601    $996.01
    Total: $4,058.71, before fees of $1,992.00
    Upgrades, and changes worth no more than the fee: 2

    Grade changes that can't be valued
    Car   Terminal   Ticket  Unloaded    Grain  Grade          kg  No price for
    CN 4  VANCOUVER  104     2026-01-08  WHEAT  1 to FEED  99,600  FEED

    Tickets with no loading: none

    Loadings with no ticket: none

    """
}

test "a ticket isn't paired with a doubled loading, another grain or its own day" with scenarios {
  loadings = """
    CN 1,2026-01-01,G1,Kyle,Wheat,1,100000,14,0
    CN 1,2026-01-04,G1,Kyle,Wheat,1,100000,14,0
    CN 2,2026-01-01,G1,Kyle,Wheat,1,100000,14,0
    CN 2,2026-01-05,G1,Kyle,Wheat,1,100000,14,0
    CN 3,2026-01-01,G1,Kyle,Oats,1,100000,14,0
    CN 4,2026-01-08,G1,Kyle,Wheat,1,100000,14,0
    """
  tickets = """
    101,CN 1,2026-01-11,Vancouver,Wheat,1,99600,14,0
    102,CN 2,2026-01-11,Vancouver,Wheat,1,99600,14,0
    103,CN 3,2026-01-08,Vancouver,Wheat,1,99600,14,0
    104,CN 4,2026-01-08,Vancouver,Wheat,1,99600,14,0
    """
  expect printed_for(loadings, tickets, no_shrink, prices: wheat_at_312) == """
    Weights of 1 paired car
                          kg  Value as loaded
    Loaded           100,000       $31,200.00
    Paid on           99,600       $31,075.20
    Difference           400          $124.80
      Moisture             0            $0.00
      Cleaning             0            $0.00
      Scale bias           0            $0.00
      Apparent loss      400          $124.80

    Trains
    Train  Grain  Loaded      Scales             Cars  Shared  Bias kg  Loss kg  Finding
    G1     WHEAT  2026-01-05  KYLE to VANCOUVER     1       -        0      400  too few cars to compare

    Steady scale bias (positive is against the cooperative): none

    Cars that probably leaked: none

    Grade changes worth appealing: none

    Tickets with no loading
    Line  Ticket  Car   Unloaded        kg  Why
       2  101     CN 1  2026-01-11  99,600  more than one loading on or just before 2026-01-04
       4  103     CN 3  2026-01-08  99,600  loaded with OATS on 2026-01-01
       5  104     CN 4  2026-01-08  99,600  no earlier loading of this car

    Loadings with no ticket
    Line  Car   Loaded      Train       kg
       2  CN 1  2026-01-01  G1     100,000
       3  CN 1  2026-01-04  G1     100,000
       4  CN 2  2026-01-01  G1     100,000
       6  CN 3  2026-01-01  G1     100,000
       7  CN 4  2026-01-08  G1     100,000

    """
}

test "the CSV follows each grain's formulas, and guards a ticket's leading zeros" with scenarios {
  loadings = """
    CN 1,2026-01-01,G1,Kyle,Wheat,1,100000,15,0
    CN 2,2026-01-01,G1,Kyle,Canola,1,100000,9,0
    """
  tickets = """
    101,CN 1,2026-01-08,Vancouver,Wheat,1,96000,14,3
    0088101,CN 2,2026-01-08,Vancouver,Canola,1,97000,8.5,1.5
    """
  formulas = """
    moisture = loaded_kg * (loaded_moisture - ticket_moisture) / (100 - ticket_moisture)
    cleaning = (loaded_kg - moisture_kg) * min(ticket_dockage, 2.5) / 100
    [Canola]
    moisture = loaded_kg * (loaded_moisture - ticket_moisture) * 1.001 / 100
    """
  expect printed_for(loadings, tickets, formulas, "--csv", wheat_at_312) == """
    car,train,loaded,terminal,ticket,unloaded,loaded_kg,ticket_kg,difference_kg,moisture_kg,cleaning_kg,scale_bias_kg,apparent_loss_kg,leaked_kg,unclear_kg
    CN 1,G1,2026-01-01,VANCOUVER,101,2026-01-08,100000,96000,4000,1163,2471,0,366,,
    "CN 2","G1","2026-01-01","VANCOUVER","'0088101","2026-01-08","100000","97000","3000","501","1492","0","1007","",""

    """
}

test "leaks, other losses and gains are each listed largest first, priced or not" with scenarios {
  loadings = """
    CN 1,2026-01-01,G1,Kyle,Wheat,1,100000,14,0
    CN 2,2026-01-01,G1,Kyle,Wheat,1,100000,14,0
    CN 3,2026-01-01,G1,Kyle,Wheat,1,100000,14,0
    CN 4,2026-01-01,G1,Kyle,Wheat,1,100000,14,0
    CN 5,2026-01-01,G1,Kyle,Wheat,1,100000,14,0
    CN 12,2026-01-01,G1,Kyle,Wheat,1,100000,14,0
    CN 13,2026-01-01,G1,Kyle,Wheat,1,100000,14,0
    CN 6,2026-01-01,G1,Kyle,Wheat,1,100000,14,0
    CN 7,2026-01-01,G1,Kyle,Wheat,Feed,100000,14,0
    CN 8,2026-01-02,G1,Kyle,Wheat,1,100000,14,0
    CN 9,2026-01-02,G1,Kyle,Wheat,Feed,100000,14,0
    CN 10,2026-01-01,G1,Kyle,Wheat,1,100000,14,0
    CN 11,2026-01-01,G1,Kyle,Wheat,Feed,100000,14,0
    """
  tickets = """
    101,CN 1,2026-01-08,Vancouver,Wheat,1,99600,14,0
    102,CN 2,2026-01-08,Vancouver,Wheat,1,99600,14,0
    103,CN 3,2026-01-08,Vancouver,Wheat,1,99600,14,0
    104,CN 4,2026-01-08,Vancouver,Wheat,1,99600,14,0
    105,CN 5,2026-01-08,Vancouver,Wheat,1,99600,14,0
    112,CN 12,2026-01-08,Vancouver,Wheat,1,99600,14,0
    113,CN 13,2026-01-08,Vancouver,Wheat,1,99600,14,0
    106,CN 6,2026-01-08,Vancouver,Wheat,1,98600,14,0
    107,CN 7,2026-01-08,Vancouver,Wheat,Feed,96600,14,0
    108,CN 8,2026-01-12,Vancouver,Wheat,1,94600,14,0
    109,CN 9,2026-01-12,Vancouver,Wheat,Feed,98900,14,0
    110,CN 10,2026-01-08,Vancouver,Wheat,1,101600,14,0
    111,CN 11,2026-01-08,Vancouver,Wheat,Feed,103600,14,0
    """
  expect printed_for(loadings, tickets, no_shrink, prices: wheat_at_312) == """
    Weights of 13 paired cars
                            kg  Value as loaded
    Loaded           1,300,000      $312,000.00
    Paid on          1,291,100      $309,504.00
    Difference           8,900        $2,496.00
      Moisture               0            $0.00
      Cleaning               0            $0.00
      Scale bias         5,200        $1,248.00
      Apparent loss      3,700        $1,248.00
    Cars with no price, valued at $0.00: 3

    Trains
    Train  Grain  Loaded      Scales             Cars  Shared  Bias kg  Loss kg  Finding
    G1     WHEAT  2026-01-01  KYLE to VANCOUVER    13   0.40%    5,200    3,700  steady

    Steady scale bias (positive is against the cooperative)
    Scales             Trains  Median  Lowest  Highest  Value as loaded
    KYLE to VANCOUVER       1   0.40%   0.40%    0.40%        $1,248.00

    Cars that probably leaked
    Car   Train  Loaded      Terminal   Ticket  Unloaded    Leaked kg     Value
    CN 7  G1     2026-01-01  VANCOUVER  107     2026-01-08      3,000  no price
    CN 6  G1     2026-01-01  VANCOUVER  106     2026-01-08      1,000   $312.00
    Total: 4,000 kg, of which the priced cars are worth $312.00

    Losses that can't be told from a shared difference
    Car   Train  Loaded      Terminal   Ticket  Unloaded    Lost kg      Value
    CN 8  G1     2026-01-02  VANCOUVER  108     2026-01-12    5,000  $1,560.00
    CN 9  G1     2026-01-02  VANCOUVER  109     2026-01-12      700   no price
    Total: 5,700 kg, of which the priced cars are worth $1,560.00

    Gains to check
    Car    Train  Loaded      Terminal   Ticket  Unloaded    Gained kg     Value
    CN 11  G1     2026-01-01  VANCOUVER  111     2026-01-08      4,000  no price
    CN 10  G1     2026-01-01  VANCOUVER  110     2026-01-08      2,000   $624.00
    Total: 6,000 kg, of which the priced cars are worth $624.00

    Grade changes worth appealing: none

    Tickets with no loading: none

    Loadings with no ticket: none

    """
}

test "a train at exactly --max-bias lends, and one just above it doesn't" with scenarios {
  loadings = """
    CN 1,2026-01-01,G1,Kyle,Wheat,1,100000,14,0
    CN 2,2026-01-01,G1,Kyle,Wheat,1,100000,14,0
    CN 3,2026-01-01,G1,Kyle,Wheat,1,100000,14,0
    CN 4,2026-01-02,G2,Kyle,Wheat,1,100000,14,0
    CN 5,2026-01-02,G2,Kyle,Wheat,1,100000,14,0
    CN 6,2026-01-02,G2,Kyle,Wheat,1,100000,14,0
    CN 7,2026-01-03,S1,Kyle,Wheat,1,50125,14,0
    """
  tickets = """
    101,CN 1,2026-01-08,Vancouver,Wheat,1,99600,14,0
    102,CN 2,2026-01-08,Vancouver,Wheat,1,99600,14,0
    103,CN 3,2026-01-08,Vancouver,Wheat,1,99600,14,0
    104,CN 4,2026-01-08,Vancouver,Wheat,1,99599,14,0
    105,CN 5,2026-01-08,Vancouver,Wheat,1,99599,14,0
    106,CN 6,2026-01-08,Vancouver,Wheat,1,99599,14,0
    107,CN 7,2026-01-08,Vancouver,Wheat,1,47924,14,0
    """
  expect printed_for(loadings, tickets, no_shrink, "--max-bias 0.4", wheat_at_312) == """
    Weights of 7 paired cars
                          kg  Value as loaded
    Loaded           650,125      $202,839.00
    Paid on          645,521      $201,402.56
    Difference         4,604        $1,436.44
      Moisture             0            $0.00
      Cleaning             0            $0.00
      Scale bias       1,401          $437.11
      Apparent loss    3,203          $999.33

    Trains
    Train  Grain  Loaded      Scales             Cars  Shared  Bias kg  Loss kg  Finding
    G1     WHEAT  2026-01-01  KYLE to VANCOUVER     3   0.40%    1,200        0  steady
    G2     WHEAT  2026-01-02  KYLE to VANCOUVER     3   0.40%        0    1,203  too large for scale bias
    S1     WHEAT  2026-01-03  KYLE to VANCOUVER     1   0.40%      201    2,000  bias from G1 of 2026-01-01

    Steady scale bias (positive is against the cooperative)
    Scales             Trains  Median  Lowest  Highest  Value as loaded
    KYLE to VANCOUVER       1   0.40%   0.40%    0.40%          $437.11

    Cars that probably leaked: none

    Losses that can't be told from a shared difference
    Car   Train  Loaded      Terminal   Ticket  Unloaded    Lost kg    Value
    CN 7  S1     2026-01-03  VANCOUVER  107     2026-01-08    2,000  $624.00
    Total: 2,000 kg, worth $624.00

    Grade changes worth appealing: none

    Tickets with no loading: none

    Loadings with no ticket: none

    """
}

test "a ticket number that a terminal uses twice stops the run" with scenarios {
  loadings = """
    CN 1,2026-01-01,G1,Kyle,Wheat,1,100000,14,0
    CN 2,2026-01-01,G1,Kyle,Wheat,1,100000,14,0
    """
  tickets = """
    101,CN 1,2026-01-08,Vancouver,Wheat,1,99600,14,0
    101,CN 2,2026-01-08,Vancouver,Wheat,1,99600,14,0
    """
  expect run_on(loadings, tickets, no_shrink, "", wheat_at_312) == CommandResult {
    exit_code: 2,
    stderr: "railcars: tickets.csv: line 3: ticket 101 from VANCOUVER is also on line 2\n",
  }
}

test "a formula that divides by a dockage of zero stops the run" with scenarios {
  loadings = "CN 1,2026-01-01,G1,Kyle,Wheat,1,100000,14,0"
  tickets = "101,CN 1,2026-01-08,Vancouver,Wheat,1,99600,14,0"
  formulas = "moisture = 0\ncleaning = ticket_kg / ticket_dockage\n"
  expect run_on(loadings, tickets, formulas, "", wheat_at_312) == CommandResult {
    exit_code: 2,
    stderr: "railcars: formulas.txt: line 2: the formula divides by zero for CN 1, ticket 101\n",
  }
}

test "a spreadsheet's export is read as it is, and keeps its line numbers" with scenarios {
  exported_rows = [
    "\u{feff}KG,Car,Date,Train,Elevator,Grain,Grade,Moisture,Dockage,Note",
    "100000,cn-0001,2026-01-01,g1,kyle,WHEAT,1,14,0,",
    ",,,,,,,,,",
    "100000,CN2,2026-01-01,G1, Kyle ,wheat,1,14,0,\"new seal,\nnorth gate\"",
    "100000,CN 003,2026-01-01,G1,KYLE,Wheat,1,14,0,",
    "100000,CN 4,2026-01-01,G1,Kyle,Wheat,1,14,0,",
  ]
  tickets = """
    101,CN 1,2026-01-08,Vancouver,Wheat,1,99600,14,0
    102,CN 2,2026-01-08,Vancouver,Wheat,1,99600,14,0
    103,CN 3,2026-01-08,Vancouver,Wheat,1,98600,14,0
    """
  with_files(() => {
    write_case("", tickets, no_shrink, wheat_at_312)
    write_file("loadings.csv", exported_rows.join("\r\n") + "\r\n")
    ran = railcars()
    expect ran.exit_code == 0 and ran.stderr.is_empty()
    expect ran.stdout == """
      Weights of 3 paired cars
                            kg  Value as loaded
      Loaded           300,000       $93,600.00
      Paid on          297,800       $92,913.60
      Difference         2,200          $686.40
        Moisture             0            $0.00
        Cleaning             0            $0.00
        Scale bias       1,200          $374.40
        Apparent loss    1,000          $312.00

      Trains
      Train  Grain  Loaded      Scales             Cars  Shared  Bias kg  Loss kg  Finding
      G1     WHEAT  2026-01-01  KYLE to VANCOUVER     3   0.40%    1,200    1,000  steady

      Steady scale bias (positive is against the cooperative)
      Scales             Trains  Median  Lowest  Highest  Value as loaded
      KYLE to VANCOUVER       1   0.40%   0.40%    0.40%          $374.40

      Cars that probably leaked
      Car   Train  Loaded      Terminal   Ticket  Unloaded    Leaked kg    Value
      CN 3  G1     2026-01-01  VANCOUVER  103     2026-01-08      1,000  $312.00
      Total: 1,000 kg, worth $312.00

      Grade changes worth appealing: none

      Tickets with no loading: none

      Loadings with no ticket
      Line  Car   Loaded      Train       kg
         7  CN 4  2026-01-01  G1     100,000

      """
  })
}
