# Shrimp Feeding Round

An HTTP service that guides a pond hand through feeding, tray checks and sample weighing. It sets
each ration from what the shrimp left last time, and reports growth, likely survival and feed per
kilogram gained. One server keeps one farm. NOTES.md has the finer rules.

## Running it

    stet build
    MANAGER_NAME=mia MANAGER_PASSWORD='a long password' tmp/main

It listens on `HOST` and `PORT` (127.0.0.1:8080), and keeps its data in the folder `DATA` (data/).
The manager's account is made the first time that it starts with that name. To replace a manager,
start it with a new name and password. A new manager can disable, enable and reset every one who was
added before, and nobody can do that to a later one, or to themselves.

**Keep the server's clock right.** A pond that's fed while the clock is fast gets no more feed until
the true time has passed that meal. If it was 20 days fast, that's 20 days, even if the pond is
stocked again or its plan is changed. The way out is to put the clock right, harvest the crop, add a
pond with a new name and the same plan, and stock that with the shrimp's present count and weight.
The new pond knows of no meals, so leave out any that the shrimp have already had that day.

In another shell, set up a pond with a meal that's due now, and follow the round:

```sh
field() { python3 -c "import json, sys; print(json.load(sys.stdin)['$1'])"; }
call() { curl -s -w '\n' -X "$1" "127.0.0.1:8080$2" -H "Authorization: Bearer $token" ${3:+--json "$3"}; }
token=$(curl -s 127.0.0.1:8080/login --json '{"name": "mia", "password": "a long password"}' | field token)

call PUT /tables/standard '{"bands": [
  {"below_g": 5,  "feed_percent": 6,   "growth_g_per_day": 0.1},
  {"below_g": 15, "feed_percent": 4,   "growth_g_per_day": 0.2},
  {"below_g": 30, "feed_percent": 2.5, "growth_g_per_day": 0.25}]}'
call PUT /ponds/north '{"feed_table": "standard",
  "limits": {"min_oxygen": 4, "min_celsius": 24, "max_celsius": 33},
  "meals": {"times": ["'$(date -u +%H:%M)'"], "utc_offset_minutes": 0},
  "tray_window": {"opens_after_minutes": 120, "closes_after_minutes": 150}}'
crop=$(call POST /ponds/north/crops '{"count": 100000, "weight_g": 10}' | field id)

call GET /next                                                  # test_water
call POST /ponds/north/water '{"oxygen": 5.2, "celsius": 28}'
call GET /next                                                  # feed 40000 g
feeding=$(call POST /ponds/north/feedings | field id)
call PUT /feedings/$feeding/unused '{"returned_g": 0, "spilled_g": 250}'
call GET /next                                                  # wait for the trays
call POST /feedings/$feeding/trays '{"left_percent": [0, 5]}'   # early, so it changes nothing
call POST /ponds/north/samples '{"count": 100, "total_g": 1040}'
call POST /crops/$crop/catches '{"total_kg": 360, "mean_weight_g": 12}'   # leaves 70,000
call GET /crops/$crop/report
```

## Routes

| For everyone on the farm | |
|-|-|
| `GET /next`, `GET /round` | The most urgent task, or one for each stocked pond: `check_trays`, `feed`, `test_water`, `net_sample` or `wait`, in that order. A `feed` also says whether the pond `needs_sample`. `/next` is 204 if no pond is stocked |
| `POST /ponds/:name/water` | Record oxygen, in mg/L, and temperature. A good reading soon after a low one has to be confirmed, as below |
| `POST /ponds/:name/feedings` | Draw the ration, at the pond's edge. Throw in the reply's `feed.issued_g` |
| `PUT /feedings/:id/unused` | Say how much of it was returned or spilled |
| `POST /feedings/:id/trays` | Say what percentage of its feed each tray still holds |
| `PUT /feedings/:id/trays` | Replace a final check's `left_percent`. Only the hand who made it, or a manager, may |
| `POST /ponds/:name/samples` | Record a net sample's count and total weight. If its mean is over twice the estimated weight or under half, it gets 409 `odd_sample`, unless the body has `"confirmed": true` |
| `GET /crops/:id/report` | Growth, what was `caught`, and survival and feed per kilogram gained: `likely` ones, or `actual` ones after a final catch |
| `GET /tables`, `/tables/:name`, `/ponds`, `/ponds/:name`, `/crops/:id` | Look things up |
| `GET /ponds/:name/crops`, `/crops/:id/feedings`, `/crops/:id/samples`, `/crops/:id/catches` | History, newest first. Pass `?limit=`, and a page's `next` as `?from=` |
| `POST /login`, `/logout`, `/password` | `/password` takes `old_password` and `password` |

| For a manager | |
|-|-|
| `PUT /tables/:name`, `PUT /ponds/:name` | Add or replace a feeding table, or a pond's plan |
| `POST /ponds/:name/crops`, `POST /crops/:id/harvest` | Stock a pond, and end its crop without a weight |
| `POST /crops/:id/catches` | Record a catch's `total_kg` and `mean_weight_g`, with `"final": true` if it emptied the pond |
| `PUT /catches/:id` | Correct both of its weights, at any time |
| `GET /people`, `POST /people` | List the accounts, and add a hand by `name` and `password` |
| `POST /people/:id/disable`, `/enable`, `/password` | Shut a hand or an earlier manager out, let them back in, or reset their `password` |

Only `POST /login` and `GET /healthz` work without a token. A refusal looks like
`{"error": "low_oxygen", "message": "…"}`. Send an `Idempotency-Key` header to make a write safe to
repeat. Any write but a login gets 400, and changes nothing, if its body has a field that it doesn't
take. A feeding, a harvest, a logout, and disabling or enabling an account take none, so send an
empty body or `{}`.

## After a low oxygen reading

Nobody can tell when a reading was taken, and one may stall on its way. So while a pond's saved
reading is below its oxygen limit and at most 30 minutes old, one whose oxygen isn't below the limit
gets 409 `odd_reading`, and isn't saved. Test again, and send `"confirmed": true` if it's right.
**A good reading that arrives later than that is still believed,** however long ago it was taken.

## How a ration is set

A ration is the head count × estimated weight × the table's `feed_percent` × **appetite** × the
meal's **share** of its day. The estimated weight is the last measured one, plus the table's growth
for each day since. The head count is the stocking less its partial catches.

A meal's share is one over the number of meals in the plan when it's drawn, and a pond's shares for
a day never total more than one. So after a change of plan, a meal may be shortened to what's left,
and is then no fair test of the trays. When nothing is left, no meal is due until the next day's
first. A meal belongs to the day of its planned time, at the plan's offset, and counts even if it's
returned or the pond is stocked again.
- **If the offset changes,** the day that was under way still runs to its end. A meal has to fit in
  both that day and its day at the new offset, and each counts every meal that was planned within
  it.
- **A meal in older data** counts as one meal of the plan that the pond has at the upgrade: the one
  that would have been due when it was given, or else one at that very time.

Appetite starts at 100%, stays between 5% and 200%, and follows the trays:

| Left on the trays, on average | In the window | Late | Early |
|-|-|-|-|
| Nothing on any | +5% | no change | no change |
| Up to 10% | no change | no change | no change |
| Up to 25% | −10% | −10% | no change |
| Up to 50% | −25% | −25% | no change |
| More | −50% | −50% | no change |

From the fifth fair test in a row with nothing on any tray, appetite rises by 20% or to 100%,
whichever is lower, but by no less than the usual 5%. Any check but an early one ends that run if it
finds feed on a tray. Nothing else counts or ends it, and a new crop, or one in older data, starts
at none.

Once the trays have called for a fifth more or less since the last weighing, the round asks for a
net sample, even if appetite is at a bound and couldn't follow them. But it waits until 24 hours
after the crop's last sample, and then asks only if that still holds. A hand may record one at any
time.

What the measured weight doesn't explain is put down to the number of shrimp: a pond that eats 70%
of what its head count would is reported as 70% alive. That's an estimate, which is only as good as
the feeding table, and it's null until trays have been checked on time.

## Putting a tray check right

A final check's figures may be replaced, as often as needed, until the pond is next fed. Inside the
window, the crop ends up as if they'd been sent the first time. The check keeps its `at`, `by` and
`timing`, and its `corrected_at`, which is null until then, says when.

**Put it right before the window closes.** Trays get emptier by the minute, and the service can't
tell a mended typo from a second look. So after that, new figures are still saved, and fuller ones
still cut. But appetite, the run of empty trays and likely survival never end up above what the
**timely figures** gave: the last ones from inside the window, or a late check's first.
`change_percent` shows the change that stands. **A late check's cut can't be undone,** even by a
manager.

These get 409 and save nothing, in this order:

| `error` | When |
|-|-|
| `harvested`, `fed_again` | As for a check |
| `not_checked` | There's no check, or only an early one |
| `thinned` | Since the check, a partial catch has been recorded, or corrected to more shrimp |
| `settled` | A sample has been recorded since the check, or a release without corrections saved it |

## Catches

A catch's `count` is its total over its mean, rounded half up.

**A partial catch** comes off the head count and the likely count, and the ration falls in the same
proportion as the likely count. So appetite falls if some shrimp were thought dead, but not below
5%. That cut doesn't ask for a sample, and a sample doesn't undo it. The catch isn't a sample
itself. Trays that are still unchecked are dropped, and a check of them gets 409 `thinned`.

**A final catch** harvests the crop, and its mean becomes the crop's weight at the harvest. It may
also come later, for a crop that was harvested without one, even if the pond has been stocked again.

A partial catch of no shrimp gets 400. These get 409 and save nothing, in this order:

| `error` | When |
|-|-|
| `harvested` | It's a second final catch, or a partial one after the harvest |
| `more_than_stocked` | The head count would fall below one. Only this applies to a correction |
| `odd_catch` | Its mean would be odd for a sample, or it's partial and over three quarters of the likely count, or final and over the head count. Send `"confirmed": true` if it's right |

**Correct a partial catch before the crop is next fed, sampled or harvested,** or another of its
catches is recorded or corrected. Until then, and as often as needed, a correction of its latest one
is **in time**. It leaves appetite, the ration and the report as if those weights had been recorded
at first, and 0 kg as if there had been no catch.

After that, or for a catch that was saved by a release without this, a correction still moves the
head count, the ration and the report at once. But it leaves appetite, and the part of the head
count that's thought alive, to the trays.

No correction brings dropped trays back. One that makes a partial catch more shrimp drops the trays
that are waiting, as recording one does.

In the report, `likely.count` and `biomass_kg` are what's still in the pond. Survival, gain and feed
per kilogram include what was caught, and survival is of the whole stocking. After a final catch,
`likely` is null, and `actual` counts only the shrimp that were caught, so it may pass 100%.

## What's proved, and what isn't

The proofs take the store library's word that it keeps rows correctly, and they're about requests
that finish: one that panics saves nothing. They trust the server's clock, and what a hand types.
What's said of "no route" is also checked at every change.

A rule that doesn't speak of routes is proved of the function that does the work. It's only tested
that a route calls that function once, with the request's values, and saves its answer. The order
and wording of refusals are only tested too.

A **fair test** is a first check of the trays, inside their window, after a full share of which at
least 90% was given. The **kept appetite** is the one from the last fair test, less any cuts since.
If that test is recent, a sample works out the new ration from it.

### Proved
**Water**
- No route can book more feed as given unless the pond's saved reading is at most 30 minutes old,
  and within its oxygen and temperature limits. The round never says to feed a pond that's below its
  oxygen limit.
- No route can clear a reading, or save one with any time but the present. The function that saves
  one refuses it if it's odd and unconfirmed, changing nothing, and otherwise saves the values that
  it's given. But nothing proves that another route couldn't make a reading up.
- No unconfirmed reading lets a pond be fed within 30 minutes of a saved one that's below its oxygen
  limit.

**Trays**
- No route can give a feeding any window but the plan's at that moment, or move it afterward.
- No route can save a check with a false time or timing, or change a final one's time, hand or
  timing. An early one can only be replaced by a later check.
- A check outside the window never raises a ration, at once or by bringing the faster raise closer.
  (Corrections have their own rules, below.) After later samples and checks, the pond still gets no
  more than it would have without that check, if they're judged the same way. The same goes for a
  partial catch, if no larger a part of the pond is thought alive. But an early check stops the next
  one from being a fair test, and a sample may then raise the ration.
- No route can raise a crop's appetite or its kept appetite, except in four ways: by the first
  check of its latest trays, inside their window and after a full share; by putting those trays'
  check right; by a net sample; or by correcting a catch in time, which gives back no more than that
  catch took. A sample can't lengthen the run of empty trays.
- A check raises appetite by at most 20%. It's at most 5% before the fifth empty test in a row, or
  if appetite ends above 100%. Counting those tests, that the faster raise *is* given, and the size
  of a cut are only tested.
- Within 48 hours of a fair test, a sample gives no more feed than that test called for, and doesn't
  undo a cut that trays have made since. Appetite's 5% floor is the exception. The table's
  arithmetic, and that a sample gives no less, are only tested.

**Putting a check right**
- No route can give a final check new figures without counting its trays afresh, from the crop, the
  feed and the table as they were at the check. So a correction replaces the check's effect, and
  never adds to it. That the check itself counted just once is only tested.
- No route can change it once the pond has been fed again or sampled. That a catch or a harvest
  closes it too is only tested.
- New figures that come inside the window, or are fuller than the timely ones, count just as if
  they'd been sent first: for the check, appetite, the run of empty trays and the estimate of what
  the pond eats.
- No correction takes appetite, the kept appetite or the run of empty trays above where they stood
  before the check, unless the check was on time and after a full share.
- However many corrections come after the window, none takes those three or likely survival above
  what the timely figures gave. It's only tested that, of several from inside the window, the *last*
  are the timely ones.
- Nor does the pond get more feed after any later samples and checks, if they're judged the same
  way, and one partial catch. Several catches in a row are only tested, and NOTES.md says what
  rounding can do between others.
- No route moves a crop when it gives a check the same figures again.

**Samples and survival**
- Once a pond needs a sample, the round asks for one whenever it says to feed that pond or to wait
  for its next meal. It never asks within 24 hours of the crop's last sample. Finding that sample,
  and when else a pond needs one, are only tested.
- The function that saves a sample refuses one that's odd and unconfirmed, changing nothing, and
  refuses no other.
- If a sample is recorded again within a day, with no tray check, catch or change of table in
  between, the crop ends up as if the first had been right.
- Empty trays never lower the estimate of what a pond eats. Turning that into likely survival is
  only tested.

**Catches**
- No route can change a crop's partial catches without moving its head count to match, or the other
  way round, so the two always add up to the stocking. No route can give a crop a second final
  catch. Working out a catch's count from its weights is only tested.
- Recording a partial catch never raises a ration, and never lowers likely survival. The likely
  count falls by just the catch, or to zero. That the ration falls in proportion is only tested.
- Recording one leaves the last weighing and the run of empty trays as they were, and doesn't change
  whether the trays have called for a sample. Nor does the kept appetite let a sample undo its cut.
- No route can correct a catch in time without leaving the crop just as recording those weights
  would have, from the crop and the table as they were, or as it was before if they come to no
  shrimp. A catch is in time once it's saved, and stays so when it's corrected. What ends that time
  is only tested, and so is the report that follows.
- Any other correction changes nothing of a crop but its head count and its harvest. So it doesn't
  undo a mistaken catch's cut in appetite, and **it can lower likely survival**.
- The report's likely survival is never less than the part of the stocking that partial catches
  took.
- No route can save a check of trays that were dropped, or bring them back, and the round neither
  asks nor waits for them. That a catch, or its correction to more shrimp, does drop them is only
  tested.
- The function that saves a catch refuses just those that the table above lists, changing nothing.
  Which corrections are refused is only tested.
- A late final catch leaves the ponds and every other crop alone. Neither it nor a correction moves
  the harvest's time.

**Grams**
- Grams issued equal grams given, returned and spilled, in each feeding and in each total. No route
  can remove a feeding or change what it issued. That a total includes every feeding is only tested.

**Meals**
- No route can save a feeding unless a meal is due, and it then uses that meal up. No route can make
  a pond forget its last meal, whether by a harvest, a stocking or a new plan.
- Whatever the plan has become, a meal isn't due if its time had come by the pond's last feeding, or
  if it's the first in that feeding's slot (NOTES.md says what a slot is). Working out a day's meal
  times and where a slot opens is only tested, and so is that the next meal *is* offered.
- The shares that a pond has saved for a day never total more than one. No route can save a feeding
  without adding its share, issue more than that share's ration, or drop a share that's under 24
  hours older than the pond's last meal. Working out when a day begins, and turning a share into
  grams, are only tested.

**People**
- No route lets anyone but a manager change a table, a plan or a stocking, harvest, or record or
  correct a catch. None lets anyone but the hand who drew some feed, or a manager, account for it.
- No route can save a check under any name but its sender's. None lets anyone but that hand, or a
  manager, change a final one.
- Every route but `POST /login` and `GET /healthz` asks for a signed-in caller. Signing in is the
  library's work, and is only tested.

### Checked at every change
- The limits of 1,000 ponds, 1,000 tables and 10,000 samples for a crop.

### Only tested
- The size of a ration, growth, the report's figures, the order of the round, what replies show,
  that only a manager manages accounts, and which managers may manage each other's.
- That every write refuses a body with nothing in it that it understands.
- That valid work is accepted. Generated work is compared with a plain model of one pond, and one
  test follows the round for three weeks against a pond that it can't see into. Generated changes of
  plan and offset are compared with a diary of each day's shares, and a pond whose catch is
  corrected with a twin whose catch was right.
- Kills, power cuts and a failing disk in the middle of a feeding, a return, a tray check and its
  correction, a sample, a reading, a plan, a stocking, a harvest, a catch and its correction. A
  table is only tried with a kill after it's saved, and accounts are left to the library.
- Two hands at once, a feeding that races a low reading or a new stocking, and catches that race
  each other, a correction or a tray check. Corrections of a check that race each other, a sample or
  a catch. Corrections of a catch that race a meal, and a low reading that races a good one.
- Filling in each pond's last meal and shares, at the first start on data from a release that didn't
  keep them.
- The built server with 1,000 ponds, and with the largest catches. slow/largest_corrections.stet,
  which is run by hand, puts each pond's check right, and undoes a catch from each.
