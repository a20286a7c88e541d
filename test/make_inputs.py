"""Writes made-up input files into the current folder.

Usage: python3 make_inputs.py SITES ACCOUNTS YEARS STORMS_A_YEAR POINTS_A_STORM

The sites cluster in towns along the Gulf and Atlantic coasts, and the storms come in from the sea,
curve north and weaken. The same arguments always give the same files.
"""
import math
import random
import sys

COAST = [(26.0, -97.2), (29.5, -94.8), (30.2, -89.0), (29.9, -84.3), (25.5, -80.6),
         (30.5, -81.5), (35.2, -76.0), (40.6, -74.0), (43.6, -70.3)]
CURVES = {
    "timber": [(90, 0), (130, 2), (170, 12), (220, 45), (290, 100)],
    "masonry": [(100, 0), (150, 2), (200, 14), (260, 45), (330, 85)],
    "steel": [(120, 0), (180, 3), (250, 18), (330, 55)],
}

site_count, account_count, year_count, storms_a_year, point_count = map(int, sys.argv[1:])
rng = random.Random(1)


def write(name, header, rows):
    with open(name, "w") as file:
        file.write(header + "\n")
        file.writelines(row + "\n" for row in rows)


def on_coast():
    leg, along = rng.randrange(len(COAST) - 1), rng.random()
    return [a + (b - a) * along for a, b in zip(COAST[leg], COAST[leg + 1])]


def site_rows(account_values):
    towns = [on_coast() for _ in range(200)]
    for site in range(site_count):
        account = site % account_count
        latitude, longitude = towns[account % 200] if rng.random() < 0.8 else rng.choice(towns)
        value = int(rng.lognormvariate(13, 1))
        account_values[account] += value
        yield (f"S{site},A{account},{rng.gauss(latitude, 0.3):.4f},{rng.gauss(longitude, 0.3):.4f},"
               f"{value},{rng.choice(list(CURVES))}")


def track_rows():
    for storm in range(year_count * storms_a_year):
        year, day = rng.randint(1, year_count), rng.randint(152, 334)
        latitude, longitude = rng.uniform(14, 27), rng.uniform(-88, -58)
        strength, radius = min(65 + rng.expovariate(1 / 55), 320), rng.uniform(20, 60)
        heading, turn, step = rng.uniform(150, 185), rng.uniform(20, 130), 28 / point_count
        for point in range(point_count):
            age = point / point_count
            wind = strength * (0.4 + 0.6 * math.sin(math.pi * age))
            yield f"T{storm},{year},{day},{latitude:.3f},{longitude:.3f},{wind:.1f},{radius:.1f}"
            latitude += step * math.sin(math.radians(heading - turn * age))
            longitude += step * math.cos(math.radians(heading - turn * age))


values = [0] * account_count
write("sites.csv", "site,account,latitude,longitude,value,curve", site_rows(values))
write("policies.csv", "account,deductible,limit",
      (f"A{account},{value // 200},{value // 2}" for account, value in enumerate(values)))
write("curves.csv", "curve,wind_kmh,damage_percent",
      (f"{name},{wind},{damage}" for name, points in CURVES.items() for wind, damage in points))
unit = sum(values) // 200
write("layers.csv", "layer,attachment,event_limit,yearly_cap",
      [f"first,{unit},{2 * unit},{3 * unit}", f"second,{3 * unit},{6 * unit},{8 * unit}"])
write("storms.csv", "storm,year,day,latitude,longitude,wind_kmh,radius_km", track_rows())
