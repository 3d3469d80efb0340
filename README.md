# Shrimp Feeding Round

An HTTP service that guides a pond hand through feeding, tray checks and sample weighing. It sets
each ration from what the shrimp left last time, and reports growth, likely survival and feed per
kilogram gained. One server keeps one farm. NOTES.md has the open questions and the finer rules.

## Running it

    stet build
    MANAGER_NAME=mia MANAGER_PASSWORD='a long password' tmp/main

It listens on `HOST` and `PORT` (127.0.0.1:8080), and keeps its data in the folder `DATA` (data/).
The manager's account is made the first time that it starts with that name.

In another shell, set up a pond with a meal that's due now, and follow the round:

```sh
field() { python3 -c "import json, sys; print(json.load(sys.stdin)['$1'])"; }
call() { curl -s -w '\n' -X "$1" "127.0.0.1:8080$2" -H "Authorization: Bearer $token" ${3:+--json "$3"}; }
token=$(curl -s 127.0.0.1:8080/login --json '{"name": "mia", "password": "a long password"}' | field token)

call PUT /tables/standard '{"bands": [
  {"below_g": 5,  "feed_percent": 6,   "growth_g_per_day": 0.1},
  {"below_g": 15, "feed_percent": 4,   "growth_g_per_day": 0.2},
  {"below_g": 30, "feed_percent": 2.5, "growth_g_per_day": 0.25}]}'
call PUT /ponds/north '{"feed_table": "standard",
  "limits": {"min_oxygen": 4, "min_celsius": 24, "max_celsius": 33},
  "meals": {"times": ["'$(date -u +%H:%M)'"], "utc_offset_minutes": 0},
  "tray_window": {"opens_after_minutes": 120, "closes_after_minutes": 150}}'
crop=$(call POST /ponds/north/crops '{"count": 100000, "weight_g": 10}' | field id)

call GET /next                                                  # test_water
call POST /ponds/north/water '{"oxygen": 5.2, "celsius": 28}'
call GET /next                                                  # feed 40000 g
feeding=$(call POST /ponds/north/feedings | field id)
call PUT /feedings/$feeding/unused '{"returned_g": 0, "spilled_g": 250}'
call GET /next                                                  # wait for the trays
call POST /feedings/$feeding/trays '{"left_percent": [0, 5]}'   # early, so it changes nothing
call POST /ponds/north/samples '{"count": 100, "total_g": 1040}'
call GET /crops/$crop/report
```

## Routes

| For everyone on the farm | |
|-|-|
| `GET /next`, `GET /round` | The most urgent task, or one for each stocked pond: `check_trays`, `feed`, `test_water`, `net_sample` or `wait`, in that order. `/next` is 204 if no pond is stocked |
| `POST /ponds/:name/water` | Record oxygen, in mg/L, and temperature |
| `POST /ponds/:name/feedings` | Draw the ration, at the pond's edge. Throw in the reply's `feed.issued_g` |
| `PUT /feedings/:id/unused` | Say how much of it was returned or spilled |
| `POST /feedings/:id/trays` | Say what percentage of its feed each tray still holds |
| `POST /ponds/:name/samples` | Record a net sample's count and total weight |
| `GET /crops/:id/report` | Growth, likely survival, and feed per kilogram gained |
| `GET /tables`, `/tables/:name`, `/ponds`, `/ponds/:name`, `/crops/:id` | Look things up |
| `GET /ponds/:name/crops`, `/crops/:id/feedings`, `/crops/:id/samples` | History, newest first. Pass `?limit=`, and a page's `next` as `?from=` |
| `POST /login`, `/logout`, `/password` | `/password` takes `old_password` and `password` |

| For a manager | |
|-|-|
| `PUT /tables/:name`, `PUT /ponds/:name` | Add or replace a feeding table, or a pond's plan |
| `POST /ponds/:name/crops`, `POST /crops/:id/harvest` | Stock a pond, and end its crop |
| `GET /people`, `POST /people` | List the accounts, and add a hand by `name` and `password` |
| `POST /people/:id/disable`, `/enable`, `/password` | Shut a hand out, let them back in, or reset their `password` |

Only `POST /login` and `GET /healthz` work without a token. A refusal looks like
`{"error": "low_oxygen", "message": "…"}`. Send an `Idempotency-Key` header to make a write safe to
repeat.

## How a ration is set

A ration is shrimp stocked × estimated weight × the table's `feed_percent` × **appetite** ÷ meals a
day. The estimated weight is the last measured one, plus the table's growth for each day since.
Appetite starts at 100%, stays between 5% and 200%, and follows the trays:

| Left on the trays, on average | In the window | Late | Early |
|-|-|-|-|
| Nothing on any | +5% | no change | no change |
| Up to 10% | no change | no change | no change |
| Up to 25% | −10% | −10% | no change |
| Up to 50% | −25% | −25% | no change |
| More | −50% | −50% | no change |

Once appetite has moved by a fifth since the last weighing, the round asks for a net sample. What
the measured weight doesn't explain is put down to the number of shrimp: a pond that eats 70% of
what its whole stock would is reported as 70% alive. That's an estimate, which is only as good as the
feeding table, and it's null until trays have been checked on time.

## What's proved, and what isn't

Proved, taking the store library's word that it keeps rows correctly:
- No route can book more feed as given unless the pond's latest reading is at most 30 minutes old,
  and at or above its oxygen limit. The round never says to feed a pond that's below the limit.
- A tray check outside the window that's saved with its feeding never raises a ration. No route can
  raise a crop's appetite outside its latest feeding's window, except by recording a net sample.
  Working out the window from the plan is only tested.
- Grams issued equal grams given, returned and spilled, in each feeding and in each total. No route
  can remove a feeding or change what it issued. That a total includes every feeding is only tested.
- The schedule never offers a meal whose time is at or before the last feeding that it's told of.
  Looking that feeding up is only tested, including with two hands at once.

Checked at every change, and tested: only a manager changes tables, plans or stocking counts, or
harvests.

Only tested: the size of a ration, the temperature limits' hold on feeding, growth, what a sample
does, the report's figures, the order of the round, keeping strangers out, and surviving crashes and
a full disk. One test follows the round for three weeks against a pond that it can't see into, and
one script runs the built server with 1,000 ponds.
