#!/usr/bin/env python3
"""Runs $PROGRAM on 100,000 trains of one car, with a steady train every 70 days to borrow from."""
import csv
import datetime
import os
import subprocess

DAYS = 1000
SHORT_TRAINS_A_DAY = 100
STEADY_EVERY = 70

loadings = ["car,date,train,elevator,grain,grade,kg,moisture,dockage"]
tickets = ["ticket,car,date,terminal,grain,grade,kg,moisture,dockage"]
biases = {}


def ship(day, train, short_kg, bias):
    car, loaded_on = len(loadings), datetime.date(2020, 1, 1) + datetime.timedelta(day)
    unloaded_on = loaded_on + datetime.timedelta(7)
    loadings.append(f"CN {car},{loaded_on},{train},Kyle,Wheat,1,100000,14,0")
    tickets.append(f"{car},CN {car},{unloaded_on},Vancouver,Wheat,1,{100_000 - short_kg},14,0")
    biases[f"CN {car}"] = bias


for day in range(DAYS):
    steady_kg, age = 300 + day // STEADY_EVERY, day % STEADY_EVERY
    for _ in range(SHORT_TRAINS_A_DAY):
        ship(day, f"S{len(loadings)}", 500, steady_kg if age <= 60 else 0)
    if age == 0:
        for _ in range(3):
            ship(day, "G1", steady_kg, steady_kg)

for name, lines in {
    "loadings.csv": loadings,
    "tickets.csv": tickets,
    "formulas.txt": ["moisture = 0", "cleaning = 0"],
    "prices.csv": ["grain,grade,price_per_tonne", "Wheat,1,300"],
}.items():
    with open(name, "w") as file:
        file.write("\n".join(lines) + "\n")


def run(*options):
    files = "loadings.csv tickets.csv --formulas formulas.txt --prices prices.csv".split()
    command = [os.environ["PROGRAM"], *files, *options]
    return subprocess.run(command, capture_output=True, text=True, check=True).stdout.splitlines()


assert {row["car"]: int(row["scale_bias_kg"]) for row in csv.DictReader(run("--csv"))} == biases

report = run()
[in_weights] = [line.split() for line in report if line.startswith("  Scale bias")]
[scales] = [line.split() for line in report if line.startswith("KYLE to VANCOUVER")]
cents = 30 * sum(biases.values())
assert in_weights[-1] == scales[-1] == f"${cents // 100:,}.{cents % 100:02}"
assert scales[3:7] == ["15", "0.31%", "0.30%", "0.31%"]
