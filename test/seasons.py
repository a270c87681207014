#!/usr/bin/env python3
"""Makes up years of shipping with known biases and leaks, and checks what $PROGRAM finds.

The same cars return every few weeks under the same train names, and some records are lost.
"""
import csv
import datetime
import os
import random
import subprocess
import sys
from fractions import Fraction

TRAIN_SETS = 10
CARS_PER_TRAIN = 112
ROUNDS = int(sys.argv[1]) if len(sys.argv) > 1 else 90  # That's about 100,000 carloads.

FORMULAS = """
moisture = loaded_kg * (loaded_moisture - ticket_moisture) / (100 - ticket_moisture)
cleaning = ticket_kg * ticket_dockage / (100 - ticket_dockage)
"""

rng = random.Random(2027)


def nearest(exact):
    whole = int(abs(exact) + Fraction(1, 2))
    return whole if exact >= 0 else -whole


def ship_car(car, train, loaded_on, bias):
    """Returns the car's two records, and the truth about it. Percentages are in tenths."""
    kg = rng.randint(88_000, 101_000)
    wet, dry, dockage = rng.randint(130, 145), rng.randint(128, 142), rng.randint(5, 30)
    leak = rng.randint(600, 9000) if rng.random() < 0.01 else 0
    moisture = nearest(Fraction(kg * (wet - dry), 1000 - dry))
    gross = kg - moisture - round(kg * bias) - leak + rng.randint(-60, 60)
    net = round(gross * (1000 - dockage) / 1000)
    cleaning = nearest(Fraction(net * dockage, 1000 - dockage))

    unloaded_on = loaded_on + datetime.timedelta(rng.randint(5, 12))
    loading = f"CPWX {car},{loaded_on},{train},Rosetown,Wheat,1 CWRS,{kg},{wet / 10},1"
    ticket = f"cpwx{car:06},{unloaded_on},Vancouver,WHEAT,1 CWRS,{net},{dry / 10},{dockage / 10}"
    truth = dict(difference=kg - net, moisture=moisture, cleaning=cleaning, bias=kg * bias, leak=leak)
    return loading, ticket, (f"CPWX {car}", str(loaded_on), str(unloaded_on)), truth


def write(name, header, rows):
    rng.shuffle(rows)
    with open(name, "w") as file:
        file.write("\n".join([header] + rows) + "\n")


loadings, tickets, truths = [], [], {}
for trip in range(ROUNDS):
    for train_set in range(TRAIN_SETS):
        start = datetime.date(2020, 1, 1) + datetime.timedelta(trip * 24 + train_set * 2)
        bias = rng.uniform(-0.005, 0.015)
        for position in range(CARS_PER_TRAIN):
            loaded_on = start + datetime.timedelta(position // 100)
            car = train_set * 1000 + position
            loading, ticket, key, truth = ship_car(car, f"G{train_set}", loaded_on, bias)
            has_loading, has_ticket = rng.random() > 0.02, rng.random() > 0.02
            if has_loading:
                loadings.append(loading)
            if has_ticket:
                tickets.append(f"{len(tickets) + 1},{ticket}")
            if has_loading and has_ticket:
                truths[key] = truth

write("loadings.csv", "car,date,train,elevator,grain,grade,kg,moisture,dockage", loadings)
write("tickets.csv", "ticket,car,date,terminal,grain,grade,kg,moisture,dockage", tickets)
write("prices.csv", "grain,grade,price_per_tonne", ["Wheat,1 CWRS,310"])
with open("formulas.txt", "w") as file:
    file.write(FORMULAS)


def run(*options):
    files = "loadings.csv tickets.csv --formulas formulas.txt --prices prices.csv".split()
    command = [os.environ["PROGRAM"], *files, *options]
    return subprocess.run(command, capture_output=True, text=True, check=True).stdout


rows = list(csv.DictReader(run("--csv").splitlines()))
keys = [(row["car"], row["loaded"], row["unloaded"]) for row in rows]
assert sorted(keys) == sorted(truths), "the pairs aren't the trips that kept both records"

for key, row in zip(keys, rows):
    truth = truths[key]
    parts = [int(row[f"{part}_kg"]) for part in ("moisture", "cleaning", "scale_bias", "apparent_loss")]
    assert sum(parts) == truth["difference"], (row, truth)
    assert parts[:2] == [truth["moisture"], truth["cleaning"]], (row, truth)
    assert abs(parts[2] - truth["bias"]) <= 30, (row, truth)  # That's half of one car's noise.
    assert bool(row["leaked_kg"]) == bool(truth["leak"]), (row, truth)
    assert not row["unclear_kg"], (row, truth)  # Every loss here is a leak, and noise is no loss.
    # A leak is off by its car's noise and its baseline's, and by the bias on a difference in load.
    assert abs(int(row["leaked_kg"] or 0) - truth["leak"]) <= 2 * 60 + 0.015 * 13_000, (row, truth)


def report(*options):
    return {text.split("\n")[0]: text.splitlines()[2:] for text in run(*options).split("\n\n")}


sections = report()
assert len(sections["Trains"]) == ROUNDS * TRAIN_SETS
assert len(sections["Tickets with no loading"]) == len(tickets) - len(truths)
assert len(sections["Loadings with no ticket"]) == len(loadings) - len(truths)
leak_count = sum(1 for truth in truths.values() if truth["leak"])
assert len(sections["Cars that probably leaked"]) == leak_count + 1  # The last line is the total.


def number(cell):
    """Money comes back in cents."""
    return int(cell.replace(",", "").replace("$", "").replace(".", ""))


listed = [line.split() for line in sections["Cars that probably leaked"][:-1]]
in_report = [(f"{cells[0]} {cells[1]}", cells[3], number(cells[7])) for cells in listed]
in_sheet = [(row["car"], row["loaded"], int(row["leaked_kg"])) for row in rows if row["leaked_kg"]]
assert sorted(in_report) == sorted(in_sheet), "the report and the CSV disagree about the leaks"

weights = [line.split() for line in sections[f"Weights of {len(rows):,} paired cars"]]
totals = [number(cells[-2]) for cells in weights]
columns = "loaded ticket difference moisture cleaning scale_bias apparent_loss".split()
assert totals == [sum(int(row[f"{column}_kg"]) for row in rows) for column in columns]
assert [number(cells[-1]) for cells in weights] == [31 * kg for kg in totals]


def figures(printed, title, columns):
    [lines] = [lines for heading, lines in printed.items() if heading.startswith(title)]
    return [[number(cell) for cell in line.split()[-columns:]] for line in lines]


def added(*table_rows):
    return [sum(column) for column in zip(*table_rows)]


# The years are closed in two parts, on a day when trains are unloading.
cut = datetime.date(2020, 1, 1) + datetime.timedelta(ROUNDS // 2 * 24 + 8)
parts = [
    report("--from", "2020-01-01", "--to", str(cut)),
    report("--from", str(cut + datetime.timedelta(1)), "--to", "9999-12-31"),
]
first, second = [figures(part, "Statement", 3) for part in parts]
assert first[0] == second[4] == [0, 0, 0] and first[4] == second[0] != [0, 0, 0]
assert first[2][0] == sum(1 for _, _, unloaded in truths if unloaded <= str(cut))
for statement in first, second:
    assert added(*statement[:2]) == added(*statement[2:])

both = zip(*[figures(part, "Weights", 2) for part in parts])
assert [added(*pair) for pair in both] == figures(sections, "Weights", 2)
for title in "Tickets with no loading", "Loadings with no ticket":
    in_parts = [line.split() for part in parts for line in part[title]]
    assert sorted(in_parts) == sorted(line.split() for line in sections[title])
