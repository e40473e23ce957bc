# Boot Progress Estimator

An HTTP service that tells a booting kiosk or set-top unit how far along it is, and how long is left. It goes by the weights of the boot's stages, and by the timings of comparable past runs. If too few runs are comparable, it widens its filter, and each answer says which filter it used.

## Running it
It keeps its data in Postgres 14 or later. Build it with `stet release`, which writes it to out/, and give it DATABASE_URL. It listens on HOST and PORT, by default 127.0.0.1:8080. ADMIN_NAME and ADMIN_PASSWORD add the first operator. To try it on a development database:

    export ADMIN_NAME=admin ADMIN_PASSWORD='choose a long secret'
    stet run

An operator logs in, saves a boot config, and gives a device its key:

    field() { python3 -c "import json, sys; print(json.load(sys.stdin)['$1'])"; }
    api=http://127.0.0.1:8080
    token=$(curl -s $api/login --json '{"name": "admin", "password": "choose a long secret"}' | field token)
    curl -s -X PUT $api/configs/kiosk --oauth2-bearer $token --json '{
      "stages": [{"name": "kernel", "weight": 1}, {"name": "network", "weight": 3}, {"name": "app", "weight": 6}],
      "filter": ["firmware = $firmware", "cold_boot = $cold_boot", "storage = $storage"],
      "relax": ["storage = $storage", "firmware = $firmware"],
      "min_runs": 5}'
    device=$(curl -s $api/devices --oauth2-bearer $token --json '{"name": "lobby"}' | field id)
    key=$(curl -s $api/devices/$device/key --oauth2-bearer $token --json '{}' | field key)

The device starts a run as it boots, reports each stage that it finishes, and asks for its estimate whenever it likes:

    run=$(curl -s $api/runs --oauth2-bearer $key \
      --json '{"config": "kiosk", "firmware": "1.0", "cold_boot": true, "storage": "emmc"}' | field run_id)
    curl -s $api/runs/$run/stages --oauth2-bearer $key --json '{"stage": "kernel", "duration_ms": 500}'
    curl -s $api/runs/$run/estimate --oauth2-bearer $key

All three reply with an estimate. This fleet has no past runs yet, so both conditions that could be relaxed were:

    {"run_id": 1, "percent": 10, "time_left_ms": 4500, "next_stage": "network",
     "filter": ["cold_boot = $cold_boot"], "relaxed": ["storage = $storage", "firmware = $firmware"],
     "facts": {"firmware": "1.0", "cold_boot": true, "storage": "emmc", "device_id": 1},
     "past_runs": 0, "has_enough_runs": false}

## How it estimates
- **The filter.** A past run is comparable if it meets every condition. A condition can use a past run's `firmware`, `cold_boot`, `storage`, `device_id` and `id`. With a `$`, the first four are those of the run that's starting, which the answer gives as `facts`. It can use `=`, `!=`, `<`, `<=`, `>`, `>=`, `in`, `contains`, `starts_with`, `like`, `and`, `or` and `not`, as in `firmware starts_with "2."`.
- **Comparing text.** `contains`, `starts_with` and `like` ignore the case of the letters A to Z, and the other comparisons don't. In a `like`, `%` is any run of characters and `_` is one. Texts are ordered by their bytes and not as versions, so `firmware >= "2.9"` leaves out 2.10 and 10.0. List the versions with `in`, or have devices pad their numbers, as in 2.09.
- **Widening.** While fewer than `min_runs` match (5 by default), the next condition in `relax` is removed. Spell each as it is in `filter`.
- **The percentage** is the share of the boot that has been reported, rounded down. A stage's share is the average of its share of the weight, which counts once, and its share of the stages' median durations, which counts once for each past run.
- **The time left** is the sum of the remaining stages' median durations, and counts down during the current stage. With no past runs, it comes from the weights and this run's pace, and is null until a stage has been reported.

## Routes
| Caller | Route | What it does |
|-|-|-|
| Anyone | `POST /login` | Takes `name` and `password`, and returns a `token` |
| Anyone | `GET /healthz` | Says whether the server is ready |
| Admin | `POST /operators` | Adds an operator, with `name` and `password` |
| Operator | `POST /password`, `POST /logout` | Changes `password` to `new_password`, or ends the session |
| Operator | `PUT /configs/:name`, `GET /configs/:name`, `GET /configs` | Saves, shows or lists boot configs |
| Operator | `GET /configs/:name/runs` | Lists a config's runs, newest first |
| Operator | `POST /devices`, `GET /devices` | Adds or lists devices |
| Operator | `POST /devices/:id/key`, `DELETE /devices/:id/key` | Replaces or revokes a device's key. A new key needs `password`, from ten minutes after the login |
| Device | `GET /device` | Returns the device's `id`, to check a key |
| Device | `POST /runs` | Starts a run. Send an `idempotency-key` header so that a retry doesn't start another |
| Device | `POST /runs/:id/stages` | Reports the next stage. It's safe to repeat |
| Device | `GET /runs/:id/estimate` | Returns the estimate |

A list has up to 100 `items`. Pass its `next` as `?after=` for the rest.

## What's proved, and what's tested
Proved, for every plan (a run's stages, weights and past timings) and every order of reports:
- The percentage is from 0 to 100, and no report lowers it. It's 100 exactly when every stage has been reported, and only the final stage's report takes it there.
- A report of the next stage is accepted, given that no two stages share a name, which is checked when a config is saved. No report changes an earlier duration.
- The time left is never negative, and is 0 at 100%.
- Widening starts with the whole filter, and removes only the listed conditions, one at a time and in order. It stops as soon as enough runs are found or none is left to remove, and returns the filter that found them.

The database checks on every write that a run isn't deleted, and that its plan, its stated filter and its reported durations don't change.

The rest is only tested. That includes the blend of weights and timings, the amount of time left, finding the runs that meet a condition, saving a run's plan and filter and reading them back, and that keys and fleets are kept apart. The tests include races, retries through crashes, the largest config, and 64 devices that boot at once.
