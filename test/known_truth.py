#!/usr/bin/env python3
# Runs the built program, $PROGRAM, on large made-up platforms whose true retention is known.
import json
import math
import os
import random
import subprocess

SERIES = 10_000
TYPICAL = [0.6, 0.82, 0.9, 0.93, 0.94] + [0.96] * 25
SETTLED_WEEKS = ["2026-10-05", "2026-10-12", "2026-10-19"]


def count_continuing(rng, readers, share):
    if readers < 200:
        return sum(rng.random() < share for _ in range(readers))
    drawn = rng.gauss(readers * share, math.sqrt(readers * share * (1 - share)))
    return min(readers, max(0, round(drawn)))


# `alike` is the correlation between a series' episodes. Returns the chart, each series' true share
# who reach episode 10, and the episodes with a planted drop that enough readers have seen.
def simulate(alike):
    rng = random.Random(1)
    rows = ["series,genre,episode,week,started,continued,next_released"]
    truth, planted = {}, set()
    for index in range(SERIES):
        name, genre, quality = f"s{index}", index % 6, rng.gauss(0, 1)
        shares = []
        for typical in TYPICAL:
            luck = math.sqrt(alike) * quality + math.sqrt(1 - alike) * rng.gauss(0, 1)
            odds = typical / (1 - typical) * math.exp(0.1 * (genre - 2) + 0.45 * luck)
            shares.append(odds / (1 + odds))
        truth[name] = math.prod(shares[:9])
        has_drop = index % 50 == 0
        if has_drop:
            shares[14] = 0.6

        audience = [int(10 ** rng.uniform(0, 4)) for _ in SETTLED_WEEKS]
        for episode in range(1, rng.choice([1, 2, 3, 5, 9, 30]) + 1):
            if has_drop and episode == 15 and sum(audience) >= 100:
                planted.add((name, episode))
            start = f"{name},g{genre},{episode}"
            for at, week in enumerate(SETTLED_WEEKS):
                continued = count_continuing(rng, audience[at], shares[episode - 1])
                rows.append(f"{start},{week},{audience[at]},{continued},2026-10-01")
                audience[at] = continued
            rows.append(f"{start},2026-12-28,5000,0,2026-10-01")  # These are still waiting.

    command = [os.environ["PROGRAM"], "--as-of", "2027-01-04", "--json"]
    run = subprocess.run(command, input="\n".join(rows), text=True, capture_output=True, check=True)
    return json.loads(run.stdout), truth, planted


def share_at_least_their_score(places, truth):
    return sum(truth[place["series"]] >= place["score"] for place in places) / len(places)


for alike in [0.0, 0.5]:
    chart, truth, planted = simulate(alike)
    ranked = chart["ranked"]
    assert sorted(place["series"] for place in ranked) == sorted(truth)

    overall = share_at_least_their_score(ranked, truth)
    top_tenth = share_at_least_their_score(ranked[: SERIES // 10], truth)
    newcomers = sum(place["episodes"] <= 3 for place in ranked[: SERIES // 10])
    print(f"alike {alike}: {overall:.3f} overall, {top_tenth:.3f} at the top, {newcomers} newcomers")

    # The scores assume that episodes are independent. If they aren't, the unseen episodes of a weak
    # series are overrated, but the top of the chart has to stay cautious.
    assert 0.93 <= overall <= 0.97 if alike == 0 else overall >= 0.85
    assert top_tenth >= 0.93
    assert newcomers >= 100

    flagged = {(drop["series"], drop["episode"]) for drop in chart["drops"]}
    assert planted and planted <= flagged, planted - flagged
    assert len(flagged) < SERIES // 10
