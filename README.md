# Boot Progress Estimator

This is an HTTP service that tells a booting kiosk or set-top unit how far along it is and how long is left, so that its splash screen can show an honest percentage.

- An **operator** is someone who logs in and looks after some units, which the service calls **devices**. Those are the operator's **fleet**, and each fleet is kept apart from the others.
- A **config** describes one way of booting. It lists the stages in order, each with a weight that guesses at its share of the boot. It also has a filter, which says what makes an earlier boot comparable, such as having the same firmware.
- A **run** is one boot of one device, by one config. The device starts it by sending its **facts**: its firmware, whether this is a cold boot, and its type of storage. It then reports each stage that it finishes, and the service keeps every run.

An estimate goes by the stages' weights, and by the timings of comparable past runs. If too few runs are comparable, the service widens the filter, and each answer says which filter it used.

## Trying it
You need Stet, an installed Postgres 14 or later, curl 7.82 or later, Python 3, and port 8080 free. In this project's folder, start the server:

    export ADMIN_NAME=admin ADMIN_PASSWORD='choose a long secret'
    stet run

`stet run` starts a development database too, and keeps its terminal until you stop it with Ctrl-C. Once it says that it's listening, run the rest in a second terminal. The database keeps what you save, so give the device another name if you try this again.

An operator logs in, saves a config, and gives a device its key:

    field() { python3 -c "import json, sys; print(json.load(sys.stdin)['$1'])"; }
    api=http://127.0.0.1:8080
    token=$(curl -s $api/login --json '{"name": "admin", "password": "choose a long secret"}' | field token)
    curl -s -X PUT $api/configs/kiosk --oauth2-bearer $token --json '{
      "stages": [{"name": "kernel", "weight": 1}, {"name": "network", "weight": 3}, {"name": "app", "weight": 6}],
      "filter": ["firmware = $firmware", "cold_boot = $cold_boot", "storage = $storage"],
      "relax": ["storage = $storage", "firmware = $firmware"],
      "min_runs": 5}'
    device=$(curl -s $api/devices --oauth2-bearer $token --json '{"name": "lobby"}' | field id)
    key=$(curl -s $api/devices/$device/key --oauth2-bearer $token --json '{}' | field key)

The device starts a run as it boots, reports each stage that it finishes, and asks for its estimate whenever it likes:

    run=$(curl -s $api/runs --oauth2-bearer $key \
      --json '{"config": "kiosk", "firmware": "1.0", "cold_boot": true, "storage": "emmc"}' | field run_id)
    curl -s $api/runs/$run/stages --oauth2-bearer $key --json '{"stage": "kernel", "duration_ms": 500}'
    curl -s $api/runs/$run/estimate --oauth2-bearer $key

All three reply with an estimate, and this is the reply to the report. The fleet has no past runs yet, so both of the conditions in `relax` were removed from the filter.

    {"run_id": 1, "percent": 10, "time_left_ms": 4500,
     "pace_percent": null, "is_late": false, "next_stage": "network", "attempt": 1,
     "filter": ["cold_boot = $cold_boot"], "relaxed": ["storage = $storage", "firmware = $firmware"],
     "facts": {"firmware": "1.0", "cold_boot": true, "storage": "emmc", "device_id": 1},
     "past_runs": 0, "has_enough_runs": false}

The time left counts down between replies, so the third reply has a little less than 4,500 ms. In the first it's null, since there's nothing to go by yet. Reporting `network` and then `app` in the same way takes the percentage to 40 and then 100.

## Running it for real
Build the server with `stet release`, which writes it to out/, and set DATABASE_URL to a database on Postgres 14 or later. It listens on HOST and PORT, by default 127.0.0.1:8080. ADMIN_NAME and ADMIN_PASSWORD add the admin, who is the first operator and adds the others. It needs its 16 connections to keep one fleet from holding up another, so don't lower SQL_POOL. Several copies of the server can share one database.

## Upgrading
A new build brings the database up to date as it starts. That may build indexes, which takes about 10 s on 500,000 runs. Stop the older copies before the new one takes starts, since an older build may differ in these ways:
- One without live bars shows only the reported stages. Upgrade every copy before you make a config live.
- One without retries doesn't have their route, and a report that it takes would carry the attempt into the next stage. Upgrade every copy before units send retries.
- One that takes a skipped stage for a quick one shows a higher live bar if there are no past runs. A run that it started keeps that rule after the upgrade, so that its bar doesn't fall.
- The very first build remembered an `idempotency-key` in another way, so a start that's repeated across an upgrade from it gets a new run.

## Sending a start again
A device that gets no reply to its start can send it again, if both have the same `idempotency-key` header. Hanging up doesn't lose its place in the queue. A repeat waits for the first sending and gets its run, with no search of its own. It only searches too if the first is still under way on another copy of the server, and there's one run even then. For a day, a repeat gets the same run with its current estimate, **but only while that run is unfinished.** After that it gets 409 with the code `key_reused`, and nothing is saved. So use a new `idempotency-key` for each boot. A unit that reuses that of a boot which never finished can't be told from one that's repeating it, and gets that run.

## How it estimates
- **The filter.** A past run is comparable if it meets every condition. A condition can use a past run's `firmware`, `cold_boot`, `storage`, `device_id` and `id`. With a `$`, the first four are those of the run that's starting, which the answer gives as `facts`. It can use `=`, `!=`, `<`, `<=`, `>`, `>=`, `in`, `contains`, `starts_with`, `like`, `and`, `or` and `not`, as in `firmware starts_with "2."`.
- **Comparing text.** `contains`, `starts_with` and `like` ignore the case of the letters A to Z, and the other comparisons don't. In a `like`, `%` is any run of characters and `_` is one. Texts are ordered by their bytes and not as versions, so `firmware >= "2.9"` leaves out 2.10 and 10.0, with no warning when the config is saved. List the versions with `in`, or have devices pad their numbers, as in 2.09.
- **What a filter costs.** If its conditions just ask for the same facts, as those above do, a search reads about 11,000 rows at most, however many have been kept. The exception is `device_id = $device_id` together with another fact, where it may also read all of that unit's own runs under the config. With any other condition, such as `starts_with`, a search may read the config's whole history, at about a second for each million runs.
- **Starts that wait together share a costly search,** whatever it finds, if the facts that their filter asks about are the same. `device_id != $device_id` doesn't stop that, unless the unit has over 1,000 of the latest 11,000 matching runs. With any other use of `$device_id`, each start has its own search.
- **Which runs are used.** A search considers the latest 10,000 finished runs that match the filter being tried, where "latest" means started last. Of those, each device counts with only its latest 10, or its latest `min_runs` if that's more. Of what's left, the latest 1,000 are used, and `past_runs` says how many were. That goes for every device alike, including the one that's booting and one whose key is revoked. A run that isn't used is still kept and listed.
- **A unit can still dominate** while the others have few runs among those 10,000. If a broken unit is the first onto a new firmware, `min_runs` of its boots decide that firmware's estimates. And one that keeps rebooting can push all the others' runs out in 17 hours. `has_enough_runs` is true in both cases, and revoking the unit's key doesn't undo them. A condition such as `device_id != 7` leaves its runs out altogether.
- **Widening.** While fewer than `min_runs` match (5 by default), the next condition in `relax` is removed. Spell each as it is in `filter`.
- **The percentage** is the share of the boot that has been reported, rounded down. A stage's share is the average of its share of the weight, which counts once, and its share of the stages' median durations, which counts once for each past run.
- **The time left** is the sum of the remaining stages' median durations, and counts down during the current stage. With no past runs, each unit of weight is expected to take as long as it has in the stages that were reported above 0, so a skipped stage says nothing about speed. Until there is such a stage, the expected time is unknown, and the time left is null unless the run has finished.

## The live bar
Save a config with `"live": true`, and the bar of each boot that starts afterward moves between reports, goes at that boot's own pace, and says when a stage is late. The history is kept. `live` is false if it's left out, and then `pace_percent` is null and `is_late` is false.

Say that `kernel`, `mount`, `network` and `app` have the weights 1, 1, 3 and 5, and usually take 2, 2, 6 and 10 s, so that their reports give 10, 20, 50 and 100%. A unit that's twice as slow sees this:

| When | `percent` | `pace_percent` | `time_left_ms` | `is_late` |
|-|-:|-:|-:|-|
| It starts | 0 | 100 | 20,000 | false |
| 1 s into `kernel` | 4 | 100 | 19,000 | false |
| It reports `kernel` at 4 s | 10 | 100 | 18,000 | false |
| It reports `mount` at 4 s | 20 | 200 | 32,000 | false |
| 6 s into `network` | 33 | 200 | 26,000 | false |
| 12 s into `network` | 47 | 200 | 20,000 | false |
| 26 s into `network` | 48 | 200 | 20,000 | true |
| It reports `network` at 26 s | 50 | 200 | 20,000 | false |

- **The pace.** Each reported stage gives 100 × its duration ÷ its median, rounded down, unless it was reported as 0 or its median is under 100 ms. `pace_percent` is the middle of those numbers and one more 100, or of two middle ones the nearer to 100, held between 25 and 400. So one slow stage doesn't stretch the rest. With no past runs, it's null.
- **The time left** is the sum of the remaining stages' expected times, each its median × the pace ÷ 100, rounded down. It counts down by no more than the current stage's, and may rise at a report. With no past runs, it's the same as for a run that isn't live, and the current stage's expected time is the part that counts down.
- **The percentage** is A + (B − A) × f, rounded down, where A is that of the stages reported so far and B that of the next report. If the stage is expected to take e ms and has lasted t, f is 0.9 × t ÷ e until t reaches e, and then 1 − 0.1 × e ÷ t. It's 0 if e is 0 or unknown. So an overdue stage creeps on, and only its report takes the bar to B.
- **`is_late`** is true while t is more than 2 × e + 1,000 ms, and false if e is unknown or the run has finished.

**A screen should ask four times a second,** with `GET /runs/:id/estimate`, and wait for each reply before it asks again. That has no rate limit, and reads only its own run however long the history is. Don't poll by repeating the start, which counts toward the 600 an hour. Show the highest percentage so far, since the reply to a request that overlapped a report or a retry may arrive out of order.

**With several copies of the server,** each reads t from its own clock. A reply that moves the bar is saved first, so no copy shows less afterward. But copies may disagree about the time left and `is_late`, so keep their clocks in step. One that's behind holds the bar still until it catches up. A single reply from one that's ahead makes the bar jump and can make the stage late, and that lasts for the rest of the attempt.

## Retrying a stage
A unit that begins its current stage again says so, whether or not its run is live:

    curl -s $api/runs/$run/retries --oauth2-bearer $key --json '{"stage": "network", "attempt": 2}'

The reply is the estimate. Each stage begins at attempt 1, and every estimate has the current stage's `attempt`, which is null once the run has finished.

- **A higher attempt of the current stage** restarts its clock at 0, so it gets its whole expected time again and is no longer late. Numbers may be skipped.
- **Nothing changes** if the attempt isn't higher, or the stage has been reported. So a retry is safe to repeat, and to deliver late.
- **It's refused** with 400 unless `attempt` is a whole number from 2 to 1,000 and the run has that stage, and with 409 if the stage is after the current one.
- **A live bar doesn't go back.** It waits at the highest percentage that a reply has given, until the new attempt's clock takes it further. So after a retry late in a stage, it may stand still for the whole of the new attempt. In the example above, a retry just after the reply at 6 s into `network` gets 33% and 32,000 ms, and the bar moves on about 6 s later.
- **The stage's report** still has one duration, for all of its attempts together. That's what counts toward the pace and the history.

## Routes
| Caller | Route | What it does |
|-|-|-|
| Anyone | `POST /login` | Takes `name` and `password`, and returns a `token` |
| Anyone | `GET /healthz` | Says whether this server is up, and doesn't check the database |
| Admin | `POST /operators` | Adds an operator, with `name` and `password` |
| Operator | `POST /password`, `POST /logout` | Changes `password` to `new_password`, or ends the session |
| Operator | `PUT /configs/:name`, `GET /configs/:name`, `GET /configs` | Saves, shows or lists boot configs |
| Operator | `GET /configs/:name/runs` | Lists a config's runs, newest first |
| Operator | `POST /devices`, `GET /devices` | Adds or lists devices |
| Operator | `POST /devices/:id/key`, `DELETE /devices/:id/key` | Replaces or revokes a device's key. A new key needs `password`, from ten minutes after the login |
| Device | `GET /device` | Returns the device's `id`, to check a key |
| Device | `POST /runs` | Starts a run. Send a new `idempotency-key` header for each boot, and a repeat gets the same run with its current estimate, until that has finished |
| Device | `POST /runs/:id/stages` | Reports the next stage. It's safe to repeat |
| Device | `POST /runs/:id/retries` | Says that the current stage has begun again. It's safe to repeat |
| Device | `GET /runs/:id/estimate` | Returns the estimate |

A list has up to 100 `items`. Pass its `next` as `?after=` for the rest.

## What's proved, and what's tested
A proof is checked for every possible input, while a test only tries some. It's proved that a run's percentage is from 0 to 100, is 100 just when the final stage has been reported, and never goes down as long as the database saves what it's sent. It's also proved that a filter is only widened as you allowed, and that the answer names the filter which was searched for. What the database does is only tested, such as finding the right past runs. So is keeping one fleet from seeing another, and so is speed. The rest of this part gives the details.

**These are proved** for any stages, weights and past timings, any order of reports and retries, and whatever the clocks say.

The estimate:
- The percentage is from 0 to 100, and the reported stages give the one that's described above. It's 100 exactly when every stage has been reported.
- It never goes down during a boot, even after a retry, as long as saving a live bar works. A reply that moves the bar is only made once that has been sent to be saved.
- Each of the four routes that reply with an estimate gives the percentage, filter and `past_runs` of the run as that request read or saved it. It names the first stage that hasn't been reported, and its attempt.
- The time left is never negative, and is 0 at 100%. With past runs, it follows the rules above.
- With no past runs, the time left of an unfinished run is null just until a stage has been reported above 0, and skipping a stage never changes how long the later ones are expected to take. That replies go by those times is only tested, and a run that an older build started keeps that build's rule.
- A live bar follows the formula above, or waits where an earlier attempt left it. Time alone never completes a stage, and a new report takes the bar straight to that report's percentage.
- The pace and `is_late` follow the rules above. One odd stage never changes the pace if the others took their median times.
- A run that isn't live only moves at a report, has no pace and is never late.

Reports and retries:
- Neither is saved until the device's key and the run have been locked.
- A report of the next stage is always sent to be saved. It adds its duration, leaves the new stage at attempt 1, and changes neither the earlier durations nor the run's facts, timings or filter.
- A repeated report adds nothing, keeps the attempt, and doesn't restart the stage's clock.
- A retry is sent to be saved just when it's for a higher attempt of the current stage. It changes only the attempt and when that began, and never a reported duration or which stage is next.
- Once a retry has been accepted, neither a repeat of it nor one for an earlier attempt or stage changes the run.
- The check of a stage's order accepts a repeated report however late it is, and a retry of just those stages that the run has got to. That the device then gets 200 is only tested.

Starting a run:
- A new run has the facts that its request sent, and its config's stages, weights and `live`. It's only saved once the device's key has been locked. That the run is for that key's device is checked on every call.
- A start never shows 100%, even if it's a repeat.
- One request to start saves at most one run, as long as the library only tries a transaction again after rolling it back. That a start which is sent again gets the same run is only tested.
- Widening starts with the whole filter, and removes only the listed conditions, one at a time and in order. It stops as soon as enough runs are found or none is left to remove.
- The `filter` and `past_runs` in the answer are those of the last search, which asked for this run's config, stages and facts. `relaxed` is what was removed, and `has_enough_runs` says whether `past_runs` reached `min_runs`.
- Of the runs that a search found, those to use are picked by the rule above. No device has more than its share, and the share never widens a filter.
- Each stage's usual duration is a median of the runs that were used: at most half of them were quicker, and at most half were slower.
- Working out a new run's filter and timings only fails if looking up its config or a search does. A start can still be refused before or after that, as when the server is busy.

The compiler also checks that only five functions of this program write to the database. They're listed in src/main.stet.

**Where the proofs stop:**
- **At the database.** They cover what's sent to be saved and what's done with the rows that come back, but not what the SQL does.
- **At the clock.** They cover the time left, the live bar and `is_late` for a given time. That a reply goes by the present time, so that these move at all, is only tested.
- **At the network.** A start is followed from the body that the server read. A report or a retry is only followed from the function that handles it, and a reply only until that function returns it. Replies can arrive out of order, so a device with several requests under way should keep the highest percentage.
- **At a panic.** They don't rule one out. It fails just that request.

**Checked by the database on every write,** whoever makes it:
- A run isn't deleted. Its device, config, facts, stage names, start time, plan, stated filter and reported durations don't change.
- A stage's attempt, and the time that a live bar has shown of it, only go back when another stage is reported.
- A run has no more durations than stages, and each is from 0 to a day.
- A run's device and config have the same operator.
- A device or a config stays with its operator, and a config keeps its name.

**Only tested:**
- That the SQL finds the right config, the latest 10,000 runs that meet a filter, and their durations. That includes how a condition is read and how text is compared.
- That it takes its locks, and saves and reads back a run with just the values that it was given.
- That starts only share a search if it's for the same config, stages and filter, and began after they arrived.
- That a slow search holds up nothing but starts, and that a key which is revoked during one saves no run.
- That what a live bar has shown is saved through races and faults, and isn't carried into the next stage or a new attempt's clock. Clocks that disagree are stood in for by setting one server's back and forth, and by moving a stage's start under two real copies.
- That a repeated start finds its run without a search, that it gets 409 once that has finished, and that no stored reply is sent in place of a new one.
- That a stage's clock starts when the one before it is reported, and is back at 0 after a retry.
- With no past runs, how long the time left is, and the expected time that a live bar and `is_late` go by.
- That the median of an even number of runs is halfway between the middle two.
- That only a device's own key reaches its runs, and that fleets are kept apart. Every route is called with and without a change to another fleet, and has to give the same replies. **One thing does leak:** the gaps in new ids show how many devices and runs the other fleets have in all (rule 6 in NOTES.md).

The tests also compare the server with a plain model over generated histories, and include races, requests that are sent again through crashes, the largest config, how many rows a start or an estimate reads from a long history, even just after a rollout, and 64 devices that boot at once.

`stet prove` checks the proofs, and `stet test --scripts` runs the tests.

## How fast it is
The scripts in slow/ are run by hand, as their first lines say. Each has 2,000 devices and a history of 500,000 runs. These figures are from four cores that the server, Postgres and the devices shared, and they vary with the machine.

| What the devices do | How they're answered | Script |
|-|-|-|
| They all start at once | All have their run within about 7 s | fleet_starts_at_once.py |
| They do that just after a rollout, with a filter that has to read the whole history | All have their run in about 5 s | fleet_starts_on_new_firmware.py |
| They hang up after a second or two, and send their starts again | All have their run within about 10 s | fleet_gives_up.py |
| Their live screens each ask four times a second | None is refused. They get 2,300 to 7,900 replies a second in all, however long the history is, and the slowest takes up to about 2 s | fleet_asks.py |

**A start that isn't done within 30 s gets 503,** and the device has to send it again. Two things can bring a fleet near that:
- A filter such as `firmware starts_with $firmware` costs a long search for each firmware, since only starts on the same firmware can share one. So a mixed fleet that starts at once can get 503. With 50 firmwares, the 2,000 starts took 11 to 21 s.
- A config with many stages makes each start slower. With 100 stages, the 2,000 starts took 7 to 26 s. A single start by the largest config takes up to about a second.
