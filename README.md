# Making the Year Add Up

This is an HTTP service for field interviews with farming households. It helps a drought analyst learn
how a family gets through a year, when the harvests and sales that it remembers rarely add up.

A supervisor enters a survey, which has the local seasons, foods, measures and prices. The service leads
an interviewer through crops, animals, work and purchases, and then asks about the largest *gap*, which
is a figure that's missing or doesn't balance. An analyst gets the anonymous household's *results*: its
seasonal budget, its shortfall under a poor harvest or higher prices, and every gap that's left. They can
also ask for a drought *outlook*, which says how much of its need a household could cover, or adds that
up over the whole survey.

Before you rely on a figure, read [the limits](#limits-that-an-analyst-should-know), and
[what's proved](#whats-proved-and-whats-tested).

## Running it

Build the service and start it:

    stet build
    tmp/main

It listens on `HOST` and `PORT` (127.0.0.1:8080), and keeps its data in the folder `DATA` (data/).

**Set `JOIN_CODE` on any network that isn't trusted.** Without it, anyone who can reach the service
can sign up and fill its memory. With it, `POST /join` needs the same text as `code`, or gets 403, and
existing accounts work as before. The service won't start if the code is empty or has under 12
characters.

## A first interview

With the service running on an empty data folder, paste this into bash in another terminal. It needs curl
and python3. It signs up, enters a survey, interviews one household and reads its results.

```sh
call() { curl -s -X "$1" "127.0.0.1:8080$2" ${TOKEN:+-H "Authorization: Bearer $TOKEN"} ${3:+--json "$3"}; echo; }
field() { python3 -c "import json, sys; print(json.load(sys.stdin)['$1'])"; }

TOKEN=$(call POST /join '{"name": "sue", "password": "a long password"}' | field token)

# Prices are listed in the order of the seasons.
SURVEY=/surveys/$(call POST /surveys '{
  "title": "Valley", "currency": "KES", "staple": "maize",
  "seasons": [{"name": "harvest", "days": 185}, {"name": "lean", "days": 180}],
  "foods": [{"name": "maize", "kcal_per_kg": 3600, "kg_per_measure": {"bag": 90, "tin": 18},
             "price_per_kg": [20, 40]}],
  "animals": [{"name": "goat", "price_per_head": [3500, 2500]}]}' | field id)

VISIT=$SURVEY/interviews/$(call POST $SURVEY/interviews | field id)
call PUT $VISIT/household '{"people": 4}'
call PUT $VISIT/crops '{"food": [
  {"food": "maize", "season": "harvest", "event": "produced", "amount": 9, "measure": "bag"},
  {"food": "maize", "season": "harvest", "event": "sold", "amount": 2, "measure": "bag"},
  {"food": "maize", "season": "harvest", "event": "eaten", "amount": 5, "measure": "bag"}]}'
call PUT $VISIT/animals '{"herds": [{"animal": "goat", "at_start": 6, "at_end": 3,
  "changes": [{"season": "lean", "event": "sold", "heads": 2}]}]}'
call PUT $VISIT/work '{"cash_at_start": 0,
  "earnings": [{"season": "lean", "kind": "farm_work", "cash": 8500}]}'
call PUT $VISIT/purchases '{"cash_at_end": 540,
  "food": [{"food": "maize", "season": "lean", "amount": 23, "measure": "tin"}]}'
# "What happened to the other 180 kg (2 × bag) of maize? Was it eaten, sold, stored, …"

call POST $VISIT/follow-ups '{"gap": "food:maize:unaccounted:180.000", "outcome": "unexplained"}'
# "The goat herd is 1 animal short. Did any others die, or were they sold, …"

call GET "$VISIT/results?harvest_loss=50&price_rise=25"
# {"verdict": "has_gaps", "gaps": […], …, "shortfall": {…, "year": {…, "cash_needed": 11406.68}}}
```

## Routes

| Route | Who | What it does |
|-|-|-|
| `POST /join`, `/login` | anyone | Takes `name` and `password`, and gives a bearer `token`. `/join` also takes the `code`, if one is set |
| `POST /logout` | signed in | Ends the session |
| `GET`, `POST /surveys` | signed in | Lists yours, or starts one that you supervise |
| `GET`, `PUT /surveys/S` | team; supervisor | Reads the survey, or replaces it |
| `GET`, `POST /surveys/S/team` | team; supervisor | Lists the team, or gives a user `name` the `role` of `supervisor`, `interviewer` or `analyst` |
| `DELETE /surveys/S/team/ID` | supervisor | Takes someone off the team |
| `GET`, `POST /surveys/S/interviews` | team; not analysts | Lists interviews, or begins one |
| `GET …/interviews/I` | team | The `answers` so far, and the `next` question |
| `PUT …/I/SECTION` | its interviewer, or a supervisor | Answers a section, or replaces its answer |
| `POST …/I/follow-ups` | the same | Records the `outcome` of asking about a `gap` |
| `DELETE …/interviews/I` | the same | Removes an interview |
| `GET …/I/results` | team | The budget, shortfall and gaps |
| `POST …/I/outlook` | team | What a drought would take, and what the household could cover. It saves nothing |
| `POST /surveys/S/outlook` | team | The same, added up over the survey's households |
| `GET /healthz` | anyone | Whether the service is ready |

A list comes a page at a time. `?limit=` is the most `items` that a page may have, from 1 to 200, and is
50 if it's left out. Send a page's `next` back as `?from=` to get the one after it. The last page's `next`
is null. A list ignores any other field in its query.

A refusal has an `error`, a `message`, and the `field` at fault if there is one.

An analyst's list of interviews leaves out `interviewer_id`, since with a schedule of visits it would
identify the household. For the same reason a new interview's id is random, and the list is in the
order of the ids.

A survey may also set `kcal_per_person_day` (2100) and `tolerance_percent` (5). Mark milk, meat and
eggs with `"from_animals": true`. Every food has the measure `kg`.

## Answers

| Section | Fields |
|-|-|
| `household` | `people` |
| `crops` | `food`: lines of `food`, `season`, `event`, `amount`, `measure`, and for a sale `cash` |
| `animals` | `herds`: `animal`, `at_start`, `at_end`, and `changes` of `season`, `event`, `heads`, `cash`. `food`: as for crops |
| `work` | `cash_at_start`. `earnings`: `season`, `kind`, `cash`. `food` that was earned, gathered or received: `food`, `season`, `amount`, `measure`, `stocked` |
| `purchases` | `food`: as for work, with `cash`. `expenses`: `season`, `kind`, `cash`. `cash_at_end` |

- A food's events are `produced`, `carried_in` (from last year), `eaten`, `sold`, `stored` (for next
  year), `seed`, `given` and `lost`.
- A herd's are `born`, `bought`, `received`, `sold`, `slaughtered`, `died`, `given` and `lost`.
- Earnings are `farm_work`, `other_work`, `trade`, `remittances`, `aid`, `loans` or `other_sources`.
- Expenses are `farm_inputs`, `household_goods`, `school`, `health`, `repayments` or `other_costs`.
- **A figure that's null or left out is unknown, and not zero.** But a sale or a purchase with a
  quantity and no `cash` is valued at that season's price.
- Food that's bought or received was eaten in that season. If it wasn't, mark it `"stocked": true`,
  and give its uses under crops or animals.

Each reply's `next.ask` is `section`, `follow_up` or `nothing`. If a follow-up jogs a memory, send
that section again. If it doesn't, post its `next.id` as the `gap`, with the outcome `unexplained`.
If the household really ate that little or that much, the outcome is `confirmed`. That's refused
unless the season's `eaten_kcal` is from a quarter of its `needed_kcal` to twice it, both included. A
saved confirmation of a diet outside those limits shows as `unexplained`.

## Results

- `gaps` has every missing figure, and then every imbalance from the largest down. Each is `open`,
  `unexplained`, `confirmed`, or `tolerated` if it's too small to ask about. Something is
  `overdrawn` if more went out than had come in, and `unaccounted` if it came in and went nowhere.
- `verdict` is `incomplete` if a figure is missing, `has_gaps` if a gap is open or unexplained, and
  otherwise `adds_up`.
- `budget` has the diet, income and spending of each season and of the year, and each food in kg.
  Its totals are of the known figures alone.
- A diet's `kcal_from` says where its energy came from, and so what a drought can take. In each season,
  a food's `stocks` (carried in or stocked) first meet its known `seed` and `stored`, and enough is kept
  back for all later seasons' too. Its remaining uses take the other stocks, then this year's produce,
  and only then what was kept back. They share those sources in proportion.
- `shortfall` is for the `harvest_loss` and `price_rise` that you ask for, in percent. The loss cuts
  every crop by the same share, and spares stocks, animals and work. The rise is on all the food that's
  bought. It has the energy that the household would lack, and the weight of staple that would make it up.
  `cash_needed` is that staple's cost, plus the crop income lost, plus the extra cost of the food
  that the household already buys.

Any other field in the query gets 400, so that a misspelled shock isn't taken for none.

## A drought outlook

This carries on from the first interview. A flagged herd spares no animals, so the goats are
recounted first.

```sh
call PUT $VISIT/animals '{"herds": [{"animal": "goat", "at_start": 6, "at_end": 4,
  "changes": [{"season": "lean", "event": "sold", "heads": 2}]}]}'
call POST $VISIT/outlook '{"yield_loss": {"maize": 50}, "price_rise": {"maize": 25},
  "earnings_loss": {"farm_work": 50}, "animal_price_fall": {"goat": 20}, "sell_down_to": {"goat": 1}}'
```

The reply has `verdict`, `gaps`, `people` and `currency`, as the results do. Its `seasons` and `year`
have the shortfall's fields, with all lost income in `income_lost`, and how the need is met:

| `name` | `cash_needed` | `from_spending` | `from_savings` | `from_animals` | `animals_sold` | `deficit` |
|-|-:|-:|-:|-:|-|-:|
| harvest | 6966.68 | 0.00 | 540.00 | 6000.00 | `{"goat": 3}` | 426.68 |
| lean | 9690.00 | 0.00 | 0.00 | 0.00 | `{}` | 9690.00 |
| year | 16656.68 | 0.00 | 540.00 | 6000.00 | `{"goat": 3}` | 10116.68 |

A scenario has seven optional objects, from names to whole numbers. They're percentages from 0 to 100,
unless the table says otherwise, and what isn't named is untouched. An unknown field or name, or a bad
number, gets 400 with its `field`, such as `yield_loss.rice`.

| Field | Names | Effect |
|-|-|-|
| `yield_loss` | foods, including those from animals | Cuts the meals and sales from this year's produce |
| `received_loss` | foods | Cuts the meals that were earned, gathered or received, which are those in `kcal_from.received` |
| `price_rise` | foods | Up to 1000. Raises what's paid for that food. The staple's also raises `staple_cost` |
| `earnings_loss` | kinds of earnings | Cuts those earnings |
| `animal_price_fall` | animals | Cuts what their sales bring in. Buying is no cheaper |
| `spending_cut` | kinds of expense | The most of it that the household would give up |
| `sell_down_to` | animals | The heads that it would keep, 0 to 10,000. No other animal is sold |

A season's lost energy, lost income and extra cost are each summed exactly over their fields and names,
and then rounded up once. Season by season, the household meets `cash_needed` in this order, taking no
more than it needs. What remains is the `deficit`.

1. **Spending.** It gives up that season's known expenses, as far as the scenario allows, rounded down
   once. An unneeded cut isn't carried forward.
2. **Savings.** Its cash at a season's end is `cash_at_start` plus the budget's `net_cash` so far. It
   can spend the least of that over this and all later seasons, less any unaccounted cash, tolerated or
   not, and less the savings already spent. If any cash figure is missing, it has none.
3. **Animals.** It spends what's left from the outlook's earlier sales, and then sells whole animals,
   cheapest first, with ties in the survey's order. Each fetches the lowest of its seasons' prices, less
   the fall, rounded down, and one that would fetch nothing isn't sold. A herd can spare its least count
   at the end of this or any later season, less `sell_down_to`, and less those already sold this way. A
   flagged herd spares none. `from_animals` is what's spent in the season, and not what the sales fetch.

## A whole survey's outlook

```sh
call POST $SURVEY/outlook '{"yield_loss": {"maize": 50}, "price_rise": {"maize": 25},
  "earnings_loss": {"farm_work": 50}, "animal_price_fall": {"goat": 20}, "sell_down_to": {"goat": 1}}'
# {"verdict": "has_gaps", "with_gaps": [{"id": "…", "verdict": "has_gaps"}],
#  "currency": "KES", "households": 1, "people": 4, "unfinished": 0, "seasons": […],
#  "year": {…, "deficit": 10116.68, "households_in_deficit": 1, "people_in_deficit": 4}}
```

It takes the same scenario as a household's outlook, and refuses a bad one in the same way.

- `verdict` is `incomplete` if any household's is, or else `has_gaps` if any household's is, and
  otherwise `adds_up`. `with_gaps` has the interview `id` and the `verdict` of each household whose
  verdict isn't `adds_up`, in the order of the ids.
- `households` is the number of interviews with all five sections answered, and `people` the people
  in them. `unfinished` is the number of other interviews, which add nothing to any other figure.
- `seasons` and `year` have the fields of a household's outlook, each summed over those households,
  with `animals_sold` summed by animal. Each household copes alone, so what one can spare never covers
  another's deficit. With no households, every season is listed with zeros.
- Each also has `households_in_deficit`, and `people_in_deficit`, the people in them. A season counts a
  household if its own `deficit` is above its allowance. That's the `staple_cost`, with no price rise, of
  `tolerance_percent` of its need for that season, in kcal rounded down. The year counts, once, each
  household that any season counts.

If a total is too large to give exactly, the reply is 409 with the error `too_large`. A survey with
10,000 of the longest interviews takes about a minute, or about five if all their figures are missing,
so this route is allowed ten.

## Limits that an analyst should know

**A shortfall and an outlook assume that the household repeats the year that it described.**
- It makes up all its missing food with the staple, including any hunger from before the drought. It finds
  no new work, loans or aid, doesn't eat the grain that it put by, and gets no more for the food that it
  sells. Only in an outlook does it give up spending, use its savings or sell more animals.
- The drought is the same in every season, and kills no animals. Selling an animal changes nothing else,
  such as the milk, and nor does giving up an expense, such as farm inputs.
- A deficit isn't carried into the next season, and what the household has left for next year isn't
  counted.
- Lost income shows as a deficit in the season when it's lost, though the hunger may come later.
- A loss cuts every use of a food by the same share, so a household with a large store can be in deficit.
- A crop that's sold before its harvest loses no income.
- No drought cuts food that's marked `stocked`, even if it was earned or received. So a household that
  stores a wage paid in grain keeps all of it, and its need may be understated.

**The questions don't catch every mistake.**
- Cash is never compared with weight, so a sale that's entered in the wrong measure can go unnoticed.
- Births or milk with no herd, and a slaughter with no meat, raise no question.
- A correction to the survey can reopen confirmed hunger, since a gap whose size changes is a new one.

**A survey's outlook sums every finished interview, whatever its verdict.**
- A missing figure can overstate a household's shortfall by a lot, or hide it, since a scenario takes
  nothing from a wage of unknown size. So read the results of those in `with_gaps` too.
- Every deficit is summed, even one within its allowance, so a small total can count nobody in deficit.

**The time of a visit can identify a household.**
- An analyst who's on the team during the fieldwork can watch each interview appear, and any analyst can
  list the team, which may have one interviewer. Adding analysts afterwards hides when the visits were.
- Interviews that an earlier version began keep their ids, and those show the time when they began.

**A script has to allow for two things.**
- A bad `from` gives the first page, with no warning, so stop when `next` is null.
- A repeat of a write with an `Idempotency-Key` can get 409 after its sender is taken off any team. The
  write is neither lost nor done twice.

NOTES.md has the smaller rules, and the largest sizes that the service accepts.

## What's proved, and what's tested

These are the main things that are proved, for every survey and interview:
- Grain that was sold, stored or kept for seed is never also counted as eaten.
- A herd balances in whole animals, or it's flagged.
- The results show every gap, and the budget has only known figures.
- A worse drought never lowers the shortfall in the results, or a season's deficit in an outlook.
- In an outlook, a household never spends its savings or sells an animal twice.
- A survey's outlook is exactly the sum of its households' own.
- Only a survey's team can open its interviews.

**How much a drought takes from a household is only tested.** So the sizes of its shortfall,
`cash_needed` and `deficit` aren't proved, though they're proved to keep the rules below. Reading and
writing JSON, refusing bad input, and keeping answers through a crash are only tested too.

The proofs say nothing of a request that panics, and they take the store and the server library on trust.
`stet prove --thorough` checks them, and `stet test --thorough --scripts` runs the tests.

### Proved, in full

- **Converting.** Each line of an answer enters the year once, under its own food or animal, season
  and event, at the survey's weights and prices. Nothing else enters it, and an unknown figure stays
  unknown.
- **Grain.** Food that went to another use (sold, stored, kept for seed, given or lost) never also
  counts as eaten, at any point in the year. The budget's diet has only the food that counts.
  - No more counts than the household said it ate. If the size of every use is known, no more is cut
    than was overdrawn.
  - If a use is of unknown size, none of that food counts up to the end of that season. After that,
    only what was bought or received to eat can count.
  - Meals out of the store leave enough for every other use, even a sale before the harvest.
  - What was bought or received to eat is never cut for a use in an earlier season. If the store had
    enough for the known uses, only a use of unknown size can cut it.
- **Gaps.** The results show every missing figure, and every imbalance in a food, a herd, the cash
  or a season's diet, and no other gap. Each has its exact size and season, and is valued and
  tolerated as NOTES.md says.
- **Herds.** A herd is flagged, with no tolerance, if a count is missing, its changes don't lead from
  its first count to its last, or an animal left before the season that it came in.
- **Follow-ups.** The one that's chosen is an open missing figure, or else the open gap that's worth
  most, until none is open.
  - Recording an outcome changes no answer, budget or shortfall, and removes or shrinks no gap.
  - A gap shows the outcome that's saved under its id. But only a diet from a quarter of the season's
    need to twice it can show as `confirmed`.
  - A new answer keeps the outcomes of the gaps that are still there, and no others.
- **The verdict** is exactly as described above. So under `adds_up`, every figure is known, every
  herd balances, no food or cash is out by more than the tolerance, and every season's diet is from a
  quarter of its need to twice it.
- **The budget.** Its needs, energy, income, spending and weights are the totals of the known
  figures. A `said_kg` with an unknown part is unknown.
- **The shortfall in the results.** A season is short of at least the need that its meals didn't meet.
  A worse shock never lowers the food shortfall or the cash needed, in a season or over the year. If
  the meals and sales that depend on the harvest are right, so are `food_short_kcal` and `cash_needed`.
- **The outlook** has the same verdict and gaps as the results.
  - In every season, the three sources and the deficit add up to `cash_needed`, and none is negative.
  - A season gives up no more spending than its known expenses.
  - The savings spent so far fit in the household's cash at the end of that season and every later
    one, less what's unaccounted for. None are spent if a cash figure is missing.
  - An animal is sold only if `sell_down_to` names it and its herd isn't flagged. Those sold so far
    leave that many at the end of that season and every later one. No more has been spent from animals
    than they fetched.
  - A greater loss, rise or fall never lowers a season's deficit.
- **A survey's outlook** counts each of its interviews once, as a household or as unfinished. Each
  figure of each season and of the year is exactly the sum of those households' own, including the
  deficit, so no household covers another's.
  - A season counts in deficit just those whose own is above their allowance, and the year just those
    that any season counts. With no drought, a season whose diet is within the tolerance has no deficit
    above the allowance.
  - `with_gaps` has just the households whose own verdict isn't `adds_up`, each with that verdict, and
    the survey's verdict is the worst of them.
- **Privacy.** A survey and its interviews are opened only for a member of its team, and that check
  refuses everyone else in the same way, whatever is stored. Each route that reads them checks the
  user who is signed in. An accepted answer has no text but the survey's own names.
- **Roles.** On every route, only a supervisor changes an existing survey or its team, and only they
  or its interviewers change its interviews.
- **Sign-up.** Only `POST /join` makes an account. If the service has a join code, the request's code
  has to match it.

### Only tested, in full

- These are compared with a plain model, on generated households with three foods, a herd, work,
  purchases and forgotten figures:
  - How a season's energy divides among `kcal_from`, and which meals and sales depend on this year's
    harvest. The weight that's put down to the harvest is proved to be within one of known size, and
    the rest to leave enough stocks for seed and storage while any known produce is left. Which uses
    make up those weights, and turning them into energy and cash, is only tested.
  - The `staple_kg` and the three parts of `cash_needed` that are shown for each season and the year.
  - What an outlook's scenario takes from each food, animal and kind of earnings, and what it adds to
    the cost of food.
  - That an outlook shows a household using all that it may, in order, and that its year totals its
    seasons. Which of several animals is sold first has a model of its own.
  - That each gap is listed once, and has an id of its own that includes its size.
- Tests cover reading and writing JSON, the wording of questions, paging, logging out, and which surveys,
  corrections, answers, outcomes, queries and scenarios are refused.
- A survey's outlook gets 409 just when a total is too large. slow/full_survey.py, which is run by hand,
  checks that the largest survey gets its outlook in time.
- A route opens the survey or interview that its path names, saves the answer or uses the scenario that it
  was sent, and replies with the follow-up for the answers as they now stand.
- One interviewer can't change another's interview.
- No reply tells an outsider that an interview exists. How long a reply takes isn't tested.
- An analyst's replies leave out the interviewer, and new ids show no time or order.
- `JOIN_CODE` and a request's `code` are read correctly, wrong codes use up the limit on sign-ups, and
  neither the code nor a name that's taken is given away.
- Acknowledged answers and follow-ups outlast crashes and disk faults.

Three more things are checked as the service runs, and are tested: the quotas, that a survey keeps a
supervisor, and that no household's total overflows, which is tried at the largest sizes.
