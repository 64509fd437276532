#!/usr/bin/env python3
# Runs the built program, $PROGRAM, on a large made-up platform, and compares its front pages with
# those that the rules give when they're followed one series at a time.
import datetime
import json
import os
import random
import subprocess

SERIES = 10_000
TODAY = datetime.date(2027, 1, 4)


def days_ago(days):
    return (TODAY - datetime.timedelta(days=days)).isoformat()


# Returns the counts, each series' releases as {episode: age in days}, and those that are well read.
def platform():
    rng = random.Random(1)
    rows = ["series,genre,episode,week,started,continued,next_released"]
    releases, well_read = {}, set()
    for index in range(SERIES):
        name, age = f"s{index}", rng.randrange(200)
        releases[name] = {}
        for episode in range(rng.choice([1, 1, 1, 2]), rng.choice([2, 3, 5, 9, 10, 12])):
            started = rng.choice([3, 19, 20, 500])
            continued = rng.randint(started // 2, started)
            start = f"{name},g{index % 6},{episode}"
            rows.append(f"{start},2026-01-05,{started},{continued},{days_ago(age)}")
            rows.append(f"{start},2026-12-28,5000,0,{days_ago(age)}")  # These are still waiting.
            if age >= 0:
                releases[name][episode + 1] = age
            if episode <= 9 and age > 14 and started >= 20:
                well_read.add(name)
            age -= rng.randrange(-2, 15)
    return "\n".join(rows), releases, well_read


counts, releases, well_read = platform()


def run(*options):
    command = [os.environ["PROGRAM"], "--as-of", days_ago(0), "--json", *map(str, options)]
    done = subprocess.run(command, input=counts, text=True, capture_output=True, check=True)
    return json.loads(done.stdout)


def fill(places, seats, per_genre):
    taken, by_genre = [], {}
    for place in places:
        scores = by_genre.setdefault(place["genre"], [])
        if per_genre and sum(score > place["score"] for score in scores) >= per_genre:
            continue
        if len(taken) < seats or (taken and taken[-1]["score"] == place["score"]):
            taken.append(place)
            scores.append(place["score"])
    return {place["series"] for place in taken}


def expected_page(chart, seats, new_seats, new_days, stall_days, per_genre=None):
    active, stalled, newcomers = [], [], set()
    for place in chart["ranked"]:
        ages = releases[place["series"]]
        shown = {key: place[key] for key in ["rank", "tied", "series"]}
        if max(ages) < chart["goal_episode"] and min(ages.values()) > stall_days:
            stalled.append({**shown, "last_release": days_ago(min(ages.values()))})
            continue
        is_new = 2 in ages and max(ages.values()) <= new_days
        active.append({**shown, "genre": place["genre"], "score": place["score"], "newcomer": is_new})
        if is_new and place["series"] in well_read:
            newcomers.add(place["series"])

    def with_open_seats(kept):
        remaining = [place for place in active if place["series"] not in kept]
        return kept | fill(remaining, seats - new_seats + max(new_seats - len(kept), 0), per_genre)

    qualified = [place for place in active if place["series"] in newcomers]
    kept = fill(qualified, new_seats, per_genre)
    on_page = with_open_seats(kept)
    if len(on_page & newcomers) < new_seats and newcomers - on_page:
        print("  The limit gives way on this page.")
        passed_over = [place for place in qualified if place["series"] not in kept]
        on_page = with_open_seats(kept | fill(passed_over, new_seats - len(kept), None))
    seated = [place for place in active if place["series"] in on_page]
    limit = {"per_genre": per_genre} if per_genre else {}
    return {"seats": seats, "new_seats": new_seats, **limit, "seated": seated, "stalled": stalled}


plain = run()
for options, request in [
    (["--front", 21], (21, 10, 90, 60)),
    (["--front", 1000, "--new-seats", 900, "--stall-days", 30], (1000, 900, 90, 30)),
    (["--front", 6000, "--new-days", 40], (6000, 3000, 40, 60)),
    (["--front", 21, "--per-genre", 2], (21, 10, 90, 60, 2)),
    (["--front", 200, "--per-genre", 5], (200, 100, 90, 60, 5)),
    (["--front", 9000, "--per-genre", 100], (9000, 4500, 90, 60, 100)),
]:
    chart = run(*options)
    page = chart.pop("front_page")
    print(f"{options}: {len(page['seated'])} seated, {len(page['stalled'])} stalled")
    assert chart == plain
    assert page == expected_page(plain, *request)
