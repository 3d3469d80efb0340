# Shrimp Feeding Round

This HTTP service tells the workers on a shrimp farm which pond to go to next, and how much to feed
it. One server keeps one farm.

Shrimp can't be seen in a murky pond, so some of each meal goes on small **trays**, which a worker,
or **hand**, lifts later to see what's left. The service sets the next meal's grams, its **ration**,
from those leftovers. It never feeds a pond that's short of oxygen, and it accounts for every gram.
For each **crop**, which is one pond's shrimp from stocking to harvest, it reports growth, likely
survival and feed used per kilogram gained.

## Running the round

Build the server, and start it with the first **manager**, who sets the farm up and adds the hands.

    stet build
    MANAGER_NAME=mia MANAGER_PASSWORD='a long password' tmp/main

It listens on `HOST` and `PORT` (127.0.0.1:8080), and keeps its data in the folder `DATA` (data/).

In another shell, log in and set up a pond. Its **feeding table** says how much shrimp of each
weight eat and grow in a day. Its **plan** names that table, and gives the water's limits, the meal
times, and the **window** in which trays should be lifted. This plan has one meal, which is due now,
and a window that opens after one minute. A real one might run from 120 to 150 minutes.

```sh
field() { python3 -c "import json, sys; print(json.load(sys.stdin)['$1'])"; }
call() { curl -s -w '\n' -X "$1" "127.0.0.1:8080$2" -H "Authorization: Bearer $token" ${3:+--json "$3"}; }
token=$(curl -s 127.0.0.1:8080/login --json '{"name": "mia", "password": "a long password"}' | field token)

call PUT /tables/standard '{"bands": [
  {"below_g": 30, "feed_percent": 4, "growth_g_per_day": 0.2}]}' > /dev/null
call PUT /ponds/north '{"feed_table": "standard",
  "limits": {"min_oxygen": 4, "min_celsius": 24, "max_celsius": 33},
  "meals": {"times": ["'$(date -u +%H:%M)'"], "utc_offset_minutes": 0},
  "tray_window": {"opens_after_minutes": 1, "closes_after_minutes": 30}}' > /dev/null
crop=$(call POST /ponds/north/crops '{"count": 100000, "weight_g": 10}' | field id)
```

A hand follows the **round** by asking for the next task, and doing it. The comments show the
replies, with `…` for what's left out. First, test the water and draw the ration.

```sh
call GET /next
# {"task":"test_water","pond":"north",…}
call POST /ponds/north/water '{"oxygen": 5.2, "celsius": 28}'
# {"name":"north",…,"water":"fit"}
call GET /next
# {"task":"feed","pond":"north","ration_g":40000,…}
feeding=$(call POST /ponds/north/feedings | field id)
call PUT /feedings/$feeding/unused '{"returned_g": 0, "spilled_g": 250}'
# {…,"feed":{"issued_g":40000,"given_g":39750,"returned_g":0,"spilled_g":250},…}
call GET /next
# {"task":"wait","pond":"north","reason":"trays_first",…}
```

Then **check** the trays, by saying what percentage of its feed each still holds. So much is left
here that the ration falls by a quarter, and the round asks for a **sample**: some shrimp that are
netted, counted and weighed.

```sh
sleep 60
call GET /next
# {"task":"check_trays","pond":"north",…}
call POST /feedings/$feeding/trays '{"left_percent": [30, 40]}'
# {…,"timing":"on_time","change_percent":-25,"corrected_at":null}}
call GET /next
# {"task":"net_sample","pond":"north"}
call POST /ponds/north/samples '{"count": 100, "total_g": 1040}'
# {…,"mean_weight_g":10.400,"estimated_weight_g":10.000}
call GET /crops/$crop/report
# {"growth":{…},"likely":{"survival_percent":91.89,"count":91890,"biomass_kg":955.656,…},…}
```

## How a ration is set

A ration is the table's daily `feed_percent` of the pond's weight, times its appetite and the meal's
share.
- The pond's weight is its **head count**, which is the shrimp that were stocked less those that
  were caught, times their **estimated weight**, which is the last measured one plus the table's
  growth since.
- A meal's **share** is one over the number of meals in the plan. A day's shares never total more
  than one, so after a change of plan a meal may be shortened, or not be due at all.
- **Appetite** starts at 100%, stays between 5% and 200%, and follows the trays.

| Left on the trays, on average | In the window | Late | Early |
|-|-|-|-|
| Nothing on any | +5% | no change | no change |
| Up to 10% | no change | no change | no change |
| Up to 25% | −10% | −10% | no change |
| Up to 50% | −25% | −25% | no change |
| More | −50% | −50% | no change |

A check only raises appetite if it's a **fair test**: a first check, inside the window, after a full
share of which at least 90% was given. From the fifth fair test in a row with nothing on any tray,
the **faster raise** adds 20%, but stops at 100% unless the usual 5% would pass it. An early check
has to be made again, and any other check is **final**.

Once the trays have called for a fifth more or less since the last weighing, the round asks for a
sample, but not within 24 hours of the last. What the measured weight doesn't explain is put down to
deaths, so a pond that eats 70% of what its head count would has a **likely count** of 70% of them.

A manager records each **catch** of shrimp that are taken out for good. A **partial catch** comes
off the head count and the likely count, and the ration falls in proportion to the likely count, so
appetite is cut if some shrimp were thought dead. The catch also **drops** the last meal's trays,
which can then be neither checked nor corrected. A **final catch** harvests the crop, and the report
then gives `actual` figures in place of `likely` ones.

## Routes

| For everyone on the farm | What it does |
|-|-|
| `GET /next`, `/round` | Gives the most urgent task, or one for each stocked pond |
| `POST /ponds/:name/water` | Records a **reading** of oxygen, in mg/L, and temperature |
| `POST /ponds/:name/feedings` | Draws the ration. Send it at the pond's edge, and throw in `feed.issued_g` |
| `PUT /feedings/:id/unused` | Records how much of it was returned or spilled |
| `POST`, `PUT /feedings/:id/trays` | Records a check, or corrects a final one's `left_percent` |
| `POST /ponds/:name/samples` | Records a sample |
| `GET /crops/:id/report` | Gives growth, catches, survival and feed per kilogram gained |
| `GET /tables`, `/tables/:name`, `/ponds`, `/ponds/:name`, `/crops/:id` | Looks things up |
| `GET /ponds/:name/crops`, `/crops/:id/feedings`, `/crops/:id/samples`, `/crops/:id/catches` | Lists history, newest first. Pass `?limit=`, and a page's `next` as `?from=` |
| `POST /login`, `/logout`, `/password` | Logs in or out, or changes `old_password` to `password` |

| For a manager | What it does |
|-|-|
| `PUT /tables/:name`, `/ponds/:name` | Adds or replaces a feeding table, or a pond's plan |
| `POST /ponds/:name/crops`, `/crops/:id/harvest` | Stocks a pond, or ends its crop without a weight |
| `POST /crops/:id/catches` | Records `total_kg` and `mean_weight_g`, with `"final": true` if it emptied the pond |
| `PUT /catches/:id` | Corrects both of a catch's weights |
| `GET`, `POST /people` | Lists the accounts, or adds a hand by `name` and `password` |
| `POST /people/:id/disable`, `/enable`, `/password` | Shuts a hand or an earlier manager out, lets them back in, or resets their `password` |

Only `POST /login` and `GET /healthz` work without a token. Send an `Idempotency-Key` header to make
a write safe to repeat. A refusal looks like `{"error": "low_oxygen", "message": "…"}`. To replace a
manager, start the server with a new name and password. NOTES.md has the finer rules.

## Mistakes and limits

**An odd figure has to be confirmed.** It gets 409 and isn't saved, unless the body has
`"confirmed": true`.
- A reading is odd if its oxygen is good, but the last one was low and is at most 30 minutes old,
  since it may have stalled on its way. A good reading that arrives later than that is still
  believed, however long ago it was taken.
- A sample or a catch is odd if its mean weight is over twice the estimate, or under half. So is a
  partial catch of over three quarters of the likely count, or a final one of over the head count.

**Correct a check before its window closes.** Its hand or a manager may do that until the pond is
next fed, sampled, caught from or harvested. Inside the window, the new figures count as if they'd
been sent first. After it they may be a second look, so they only count if they're fuller than the
**timely figures**, which are the last ones from inside the window, or a late check's first. So a
late check's cut can't be undone, even by a manager.

**Correct a partial catch in time,** which is before the crop is next fed, sampled or harvested, or
another of its catches is recorded or corrected. It then counts as if it had been right at first,
and 0 kg undoes it. A later correction moves the head count, but doesn't undo the cut in appetite,
and it can lower likely survival. No correction brings dropped trays back.

**Trays still count after the mistyped table that set their meal is mended.** If 4% is typed as 40%,
the next meal is ten times too large, and its leftovers cut appetite and likely survival all the
same.

**Don't lift trays early.** The next check is then no fair test, so a later sample may undo its cut,
and leave the ration higher than if nobody had looked early.

**Likely survival is only as good as the feeding table,** and is null until there's been a fair
test. Actual survival counts the shrimp that were caught, so it may pass 100%.

**Keep the server's clock right.** A pond that's fed while the clock is 20 days fast gets no more
feed for 20 days, even if it's stocked again or its plan is changed. The way out is to put the clock
right, harvest the crop, add a pond with a new name and the same plan, and stock that with the
shrimp's present count and weight. The new pond knows of no meals, so leave out any that the shrimp
have already had that day.

## What's proved, and what's only tested

A proof covers every input, and a test only those that it tries. The proofs trust the store library,
the server's clock and what a hand types. They're about requests that finish, and one that panics
saves nothing.

What's said of "no route" is proved of every route, and also checked at every change. The rest is
proved of the function that does the work. It's only tested that a route calls that function once,
with the request's values, and saves its answer.

### Proved
**Water**
- No route can book more feed as given unless the pond's reading is at most 30 minutes old, and
  within its limits. The round never says to feed a pond that's below its oxygen limit.
- No route can clear a reading, or give one a false time. The function that saves one keeps the
  values that were sent, unless it's odd and unconfirmed. No unconfirmed one lets a pond be fed
  within 30 minutes of a low one. But nothing proves that another route couldn't make a reading up.

**Meals and grams**
- Grams issued equal grams given, returned and spilled. No route can remove a feeding or change what
  it issued. That a crop's total includes every feeding is only tested.
- No route can save a feeding unless a meal is due, or make a pond forget its last meal. Whatever
  the plan has become, a meal isn't due if its time had come by the last feeding, or if it's the
  first in that feeding's slot, which NOTES.md explains. Working out the meal times and where a slot
  opens is only tested, and so is that the next meal is offered.
- A day's shares never total more than one, and no route can save a feeding without its share, or
  issue more than that share's ration. Working out when a day begins, and turning a share into
  grams, are only tested.

**Trays**
- No route can give a feeding any window but the plan's, or save a check with a false time or under
  another's name. A final check keeps its time and its hand.
- A check outside the window never raises a ration, or brings the faster raise closer. The pond
  still gets no more after later samples and checks, if they're judged the same way, or after a
  partial catch, if no more of it is thought alive.
- No route can raise appetite except by the first check of a full share's trays inside their window,
  by correcting that check, by a sample, or by correcting a catch in time, which gives back no more
  than it took.
- A check raises appetite by at most 5%, or 20% for the faster raise. Counting the empty tests, that
  the faster raise is given, and the size of a cut are only tested.

**Correcting a check**
- No route can count a corrected check on top of the first one, correct it once the pond has been
  fed again or sampled, or move a crop for the same figures again. That the first check counted just
  once, and that a catch or a harvest ends corrections, are only tested.
- Figures that come inside the window, or are fuller than the timely ones, count as if they'd been
  sent first. It's only tested that the last ones from inside the window become the timely ones.
- No correction after the window takes appetite or likely survival above what the timely figures
  gave. Nor does the pond get more feed after later samples, later checks that are judged the same
  way, and one catch. Several catches in a row are only tested, and with a sample or a check between
  them, rounding can leave appetite a hundredth or two of a percent higher.

**Samples**
- Once a pond needs a sample, the round asks for one whenever it says to feed that pond or to wait
  for its next meal, but never within 24 hours of the last. Finding that last sample, and deciding
  when a pond needs one, are only tested.
- The function that saves a sample refuses it just when it's odd and unconfirmed. If it's recorded
  again within a day, with no check, catch or change of table in between, the crop ends up as if the
  first had been right.
- Within 48 hours of a fair test, a sample gives no more feed than that test called for, and doesn't
  undo a cut that was made since, except at appetite's floor of 5%. The table's arithmetic, and that
  a sample gives no less, are only tested.
- Empty trays never lower the estimate of what a pond eats. Turning that into likely survival is
  only tested.

**Catches**
- No route can move a crop's head count without its partial catches, or the other way round, or give
  it a second final catch. Working out a catch's count from its weights is only tested.
- Recording a partial catch never raises a ration, lowers likely survival or calls for a sample. The
  likely count falls by just the catch, or to zero. That the ration falls in proportion is only
  tested.
- The functions that save a catch refuse it just when it's odd and unconfirmed, comes after the
  crop's final one, or is partial and would leave no shrimp or follow the harvest. A partial catch
  of no shrimp is refused too, but that's only tested, and so is which corrections are refused.
- No route can correct a catch in time without leaving the crop as those weights would have. What
  ends that time is only tested, and so is the report that follows. Any other correction changes
  nothing of a crop but its head count and its harvest's weight.
- No route can check dropped trays or bring them back, and the round doesn't wait for them. That a
  catch, or its correction to more shrimp, does drop them is only tested.
- A final catch that comes after the harvest leaves its time, the ponds and every other crop alone.

**People**
- No route lets anyone but a manager change a table, a plan or a stocking, harvest, or record or
  correct a catch. None lets anyone but a manager, or the hand concerned, account for a feeding's
  grams or correct a final check.
- Every route but `POST /login` and `GET /healthz` asks for a signed-in caller. Signing in is the
  library's work, and is only tested.

### Only tested
- Tests alone cover the size of a ration, growth, the report's figures, the order of the round, what
  replies show, the order and wording of refusals, bodies that a route doesn't understand, and who
  may manage accounts.
- They show that valid work is accepted, by comparing generated work with plain models, and by
  following the round for three weeks against a pond that the service can't see into.
- They try kills, power cuts and a failing disk in the middle of each kind of write. But a table is
  only tried with a kill after it's saved, and accounts are left to the library.
- They race feedings, readings, checks, samples, catches and corrections, and start the server on
  data from an earlier release.
- They run the built server with 1,000 ponds and the largest catches. slow/largest_corrections.stet,
  which is run by hand, corrects a check and a catch in every pond.
- The limits of 1,000 ponds, 1,000 tables and 10,000 samples for a crop aren't proved, but are
  checked at every change.
