# Reviews

## 2027-01-08, at cd8bbe8

**No bug found.** All of this was tried on the built program:
- README.md's examples, and 1,500 random households in 60 surveys of 1 to 12 seasons, with odd names,
  tied prices and forgotten figures. Each outlook matched a separate model to the hundredth, and each
  survey's totals matched their sum. For 150 of them, every follow-up came once, in the listed order.
- Misspelled, repeated, null and over-precise fields in answers, scenarios and queries, and user names
  in several scripts.
- A stranger, an analyst, another interviewer and a dismissed one, wrong join codes, repeats with an
  `Idempotency-Key`, and five sections sent at once.
- The largest survey and interviews, a total that's too large, and a race for the last of 10,000 places.
- The outlook of 10,000 interviews of 312 lines each. It took about 4 s, and still succeeded among 16
  busy writers, on one core too. slow/full_survey.py wasn't run.
- Kills and restarts while busy, which lost nothing that was acknowledged, and data behind a link. The
  service refuses to start on a file that's cut short, or on data that's already in use.

### For the owner to decide

Each of these follows the rules as they're written, but could mislead an analyst. The worst is first.
They use README.md's Valley, with maize in kg. **The growers** are four people with no cash, who
produced 852 at harvest, and ate 432 then and 420 in lean.

1. **A survey's outlook can miss people in deficit, and show no sign of it.** Six people start with
   12,950, buy 647.5 at harvest and 630 in lean, earn 55,200 by `farm_work` in lean, and end with
   30,000. Under `{"earnings_loss": {"farm_work": 100}}`, the survey has a deficit of 25,200, for 6
   people. If they can't remember the wage, it has a deficit of 0, for 0 people, and `unfinished` is 0.
   Only their own results and outlook say `incomplete`. The ticket asked for just these fields, but
   SPEC.md says that a gap stays visible. This is the open question in NOTES.md.
2. **No drought touches wages that are paid in food.** Four people earn all their maize, 432 and 420,
   entered under `work`. With all the maize and every kind of earnings lost, and the price doubled,
   their `cash_needed` is 0 and the verdict is `adds_up`. The same goes for gifts and gathered food.
   Should a scenario be able to cut those?
3. **One forgotten loss wipes out a year's meals.** The growers add that some maize was `lost` in lean,
   but can't say how much. With no drought at all, the survey's deficit goes from 0 to 25,433.34, for 4
   people. The rule is settled for a household, but as in 1, the total doesn't show why.
4. **A reserve softens a drought, by an amount that depends on the season of its line.** The growers
   also have 852 `carried_in` and 852 `stored`, and lose the whole harvest. They lack 565.013 kg if
   `stored` is under harvest, and 281.321 kg if it's under lean. Both are `adds_up`. NOTES.md says that
   stocks are used first, but also that a household doesn't eat the grain that it put by, and keeping
   the reserve would leave them about 852 kg short.
5. **Any deficit counts the whole household, even one within the tolerance.** If the growers produced
   and ate 1 kg less, with 419 in lean, the gap is `tolerated`. But with no drought they have a deficit
   of 40, so `people_in_deficit` is 4.
6. **Savings widen the tolerance for cash.** The growers start with 200,000 and end with 190,000, with
   no income or spending. Nobody is asked about the 10,000, and the verdict is `adds_up`, since "all the
   cash that came in" includes `cash_at_start`.
7. **A crop that's sold before its harvest loses no income.** A household sells 200 in the first season
   for 4,000, and produces 620 and eats 420 in the second. With the whole crop lost, `income_lost` is 0,
   and the 4,000 is spent as savings. Its maize does show gaps.
8. **Spending that nothing paid for can cover a whole deficit.** The growers say that they paid 9,000
   for `school` in each season, out of no income. Under `{"yield_loss": {"maize": 50}, "spending_cut":
   {"school": 100}}`, it covers all 12,713.34 that they need. The owner has settled this, but the
   overdrawn cash doesn't show in a survey's outlook.

## 2027-01-08, a second review, at 0199cb8

**No bug found.** This one looked where the first didn't, again on the built program:
- Corrections. 400 random households had their survey's weights, prices, energy, days and staple changed.
  Each kept the outcomes of just its unchanged gaps. Its figures matched a fresh interview with the lines
  shuffled, and its shortfall matched its outlook. Odd surveys, and empty or malformed bodies, were tried too.
- Paging through all three lists, removing interviews while paging, races for the last of 100 surveys and
  500 teammates, logging out across a restart, odd values of `JOIN_CODE`, and 620 guesses at it.
- The survey of slow/full_survey.py, with 10,000 of the longest interviews. A restart took 13 s, and its
  outlook 21 s. Sixteen outlooks at once took two minutes, and no other request took over 0.2 s. An outlook
  stops when its caller hangs up, and doesn't see removals that are made while it runs.
- Data saved by 619a007, a flipped bit, a missing file, a file that can't grow, and full memory. The service
  either kept its interviews or refused to start.
- Replacing the data folder while it's in use. Within 3 s, writes get 503. Until then they're acknowledged,
  but are saved only in the folder that was moved away.

That a removed interview leaves the data files within a day wasn't tried.

### For the owner to decide

These also follow the written rules, and the worst is first. The survey and the growers are as above.

9. **A deficit can show a season before the hunger, and not in the hungry one.** Four people with no cash
   produce and eat 432 at harvest, earn 16,800 by `farm_work` then, and spend it on 420 in lean. Under
   `{"earnings_loss": {"farm_work": 100}}`, the deficit is 16,800 at harvest and 0 in lean. Yet they'd eat
   well at harvest, and have nothing in lean. The ticket wants to know when people can't cope.
10. **A household with plenty is in deficit after a small loss.** The growers produce 3,000, and store 2,148
    in lean. Under `{"yield_loss": {"maize": 10}}`, their deficit is 2,537.34, though they still harvest over
    three years' food. Every use is cut by the same share, so a survey can overstate who needs relief.
11. **Seed can soften a drought, as if it were eaten.** The growers also have 90 `carried_in` and 90 `seed`,
    both at harvest. Their budget has 268,138 kcal from `stocks`, and `harvest_loss=100` leaves them 777.184 kg
    short, and not 851.667. Seed that's bought and `stocked` does the same. No weight counts twice, but this
    is 4's effect in any household that enters the seed that it began the year with.
12. **Cash is never compared with weight, so a wrong measure can hide a sale.** The growers also sell 5 bags
    at harvest for 9,000, and are asked about 450 kg. If that's entered as 5 kg for 9,000, which is 90 times
    the survey's price, nothing is asked. 847 kg counts as eaten, and the verdict is `adds_up`.
13. **Animals and milk can come from no herd.** The growers have 0 goats at the start, 20 born at harvest, and
    20 at the end. That's `adds_up`, and under `{"yield_loss": {"maize": 100}, "sell_down_to": {"goat": 0}}`,
    11 of them cover the whole need. A household that lives on its own milk with no herd is `adds_up` too.
14. **A slight correction reopens confirmed hunger, and undoing it may not bring that back.** The growers
    produce 732, eat 300 in lean, and confirm that they went hungry. Changing maize from 3,600 kcal to 3,601
    makes that `open`. Changing it back restores `confirmed`, unless one of their sections was sent in between,
    even unchanged. After the fieldwork, there's nobody to ask again.
15. **A bad `from` gives the first page again, with no warning.** So does `?from=null`, an interview's id, or a
    `next` that's cut short. A script that exports interviews could count some twice.
16. **A stranger can make an interviewer's retry fail.** Any account can add them to a survey of its own, and
    take them off it. A repeat of their earlier `POST …/interviews` in another survey, with its
    `Idempotency-Key`, then gets 409 `already_done` in place of the new id. Nothing is lost or done twice.
