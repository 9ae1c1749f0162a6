# River Heights Into Flow

An HTTP service on Postgres that turns river gauge readings into daily flows and flood periods,
publishes them in revisions, and shows what the current evidence would change.

    level           = the gauge's zero + the height that was read
    corrected level = level + the silting correction
    flow            = the table's value at the corrected level

Each of those uses what a hydrologist has approved for the reading's date. Levels are in metres above
the post's fixed datum, as a table's are, and flows in m³/s. NOTES.md has the finer rules.

## Running it
Postgres 14 or later has to be installed. This builds the server, and starts it on a development
database:

    export ADMIN_TOKEN=$(openssl rand -hex 16)
    stet run

In production, build it with `stet release`, and set `ADMIN_TOKEN`, `DATABASE_URL`, `HOST`, `PORT`
and `HOSTS` (the names that it answers to). It creates its own tables.

## An example
In a shell that has the same `ADMIN_TOKEN`:

```sh
api() { curl -s "127.0.0.1:8080$1" -H "Authorization: Bearer $TOKEN" ${2:+--json "$2"}; echo; }
TOKEN=$ADMIN_TOKEN
api /accounts '{"name": "Ana", "role": "hydrologist"}'
TOKEN=$(api /accounts/2/token '{}' | cut -d '"' -f 4)

api /posts '{"name": "Manaus", "utc_offset_minutes": -240}'
api /posts/1/calibrations '{"kind": "zero", "starts_at": "2021-01-01T00:00:00-04:00", "level_m": 10}'
api /posts/1/calibrations '{"kind": "table", "starts_at": "2021-01-01T00:00:00-04:00", "points":
  [{"level_m": 15, "flow_m3s": 10000}, {"level_m": 30, "flow_m3s": 70000}]}'
api /posts/1/calibrations '{"kind": "flood_level", "starts_at": "2021-01-01T00:00:00-04:00", "level_m": 29}'
for id in 1 2 3; do api /calibrations/$id/approve '{}'; done
api /posts/1/readings '{"readings": [{"at": "2021-06-15T07:00:00-04:00", "height_m": 19.5},
  {"at": "2021-06-16T07:00:00-04:00", "height_m": 20.02}]}'

# 68,000 m³/s on the 15th. The 16th is above the table, so it has no flow, but both are a flood.
api '/posts/1/daily?from=2021-06-15&to=2021-06-16'
api '/posts/1/floods?from=2021-06-15&to=2021-06-16'
api /posts/1/revisions '{"from": "2021-06-15", "to": "2021-06-16", "reason": "First issue"}'

# A later visit finds silt. The 15th would now be 67,440, and the 16th comes inside the table.
api /posts/1/calibrations '{"kind": "correction", "starts_at": "2021-06-01T07:00:00-04:00",
  "start_m": 0, "ends_at": "2021-07-01T07:00:00-04:00", "end_m": -0.3}'
api /calibrations/4/approve '{}'
api '/posts/1/comparison?from=2021-06-15&to=2021-06-16'
api /posts/1/revisions '{"from": "2021-06-15", "to": "2021-06-16", "reason": "Silting"}'
api /posts/1/revisions/2
api '/posts/1/published?from=2021-06-15&to=2021-06-16&revision=1'
```

## Routes
An account is a `reader`, an `observer`, a `hydrologist` or an `admin`. Any of them may use every
GET, and a hydrologist may do all that an observer may. A write of river data can be retried safely
under an `Idempotency-Key` header. An error is `{"error": …}`, and may have a `code` or a `field`.

| Write | Who | Body, or what it does |
|-|-|-|
| `POST /accounts` | admin | `name`, `role` |
| `POST`, `DELETE /accounts/:id/token` | admin | Replaces or revokes the account's token |
| `POST /posts` | hydrologist | `name`, `utc_offset_minutes` |
| `POST /posts/:id/readings` | observer | `readings`, each with `at` and `height_m` |
| `POST /readings/:id/withdraw` | observer | An observer may only withdraw their own |
| `POST /readings/:id/restore` | hydrologist | Adds a withdrawn reading again |
| `POST /posts/:id/moves` | observer | `at`, which is when the gauge was moved |
| `POST /moves/:id/withdraw` | hydrologist | Says that it wasn't moved after all |
| `POST /posts/:id/calibrations` | observer | Proposes a `zero`, `table`, `correction` or `flood_level`, as above. A table may have an `ends_at` |
| `POST /calibrations/:id/approve` | hydrologist | Replaces any of the same kind and `starts_at` |
| `POST /calibrations/:id/withdraw` | hydrologist | Rejects a proposal, or takes back an approval |
| `POST /posts/:id/revisions` | hydrologist | `from`, `to`, `reason`. With a comparison's `fingerprint`, it's refused unless the changes are still those |

| Read, under `/posts/:id` | Query | What it shows |
|-|-|-|
| `/readings` | `from`, `to` | The readings, including withdrawn ones |
| `/moves` | | The gauge's moves |
| `/calibrations` | `status`? | The calibrations, and who proposed and approved each |
| `/conversions` | `from`, `to` | Each reading's levels and flow |
| `/daily`, `/floods` | `from`, `to` | What the current evidence gives |
| `/published`, `/published/floods` | `from`, `to`, `revision`? | What was issued, as of that revision or the latest |
| `/comparison` | `from`, `to`, `revision`? | Each day on which the two differ, `before` and `after` |
| `/revisions`, `/revisions/:number` | | The revisions, and every day that one changed |

`GET /posts` lists the posts, and `GET /healthz` needs no token. `from` and `to` are the post's own
dates, and both are included. A reply with `items` is a page: pass its `next` as `after` for more.
A day with no flow says why in `no_flow`: `no_readings`, `no_zero`, `no_table`, `below_table` or
`above_table`.

## What's proved, and what isn't
Proved, for any evidence that has been loaded:
- The same water gives the same level, corrected level and flow, wherever the gauge stands. A reading
  gets the zero of the gauge that stood at its time, and no level if that gauge has none.
- A reading has a flow exactly when the latest table hasn't ended and its corrected level is inside
  that table. The flow is then on the line between the two points around it, to the nearest litre a
  second.
- A correction grows evenly between its visits to the nearest millimetre, never goes past what they
  found, and keeps its last value until a newer correction or table starts.
- A day has a flow exactly when it has readings and all of them have one. It's flooded exactly when
  one of them reached the flood level.
- The runs of days behind the flood periods hold every flooded day once, and no other day.
- A comparison of two series lists every day of the newer that differs, and no other, with its true
  values before and after.

Checked by the database on every write: no published day or revision is updated or deleted, and no
day is added to an old revision. Someone who can drop the database's triggers or truncate its tables
can get around that.

Only tested: loading just the approved calibrations and the readings that stand, sorting readings
into days, a day's mean values, a flood's dates and peak, storing revisions and reading them back, and
who may do what. The tests compare the server with a plain model on generated histories, race its
writes, inject faults into a publication, and run the largest requests through the built program.
