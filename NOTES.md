# Notes

## What must always hold
1. Grain that was sold, stored or kept for seed is never also counted as eaten, and food that's
   bought or received to eat is never cut for a use in an earlier season.
2. A herd's changes balance in whole animals, or the herd is flagged.
3. A gap that nobody has resolved stays visible in the results, and is never filled with an
   invented figure. A survey's outlook never says `adds_up` while a household in it doesn't, and it
   points to every such household.
4. The follow-up is always about the largest gap that hasn't been asked about.
5. A poorer harvest or a higher price never makes a household look better off. In an outlook, a
   greater loss, rise or fall never lowers any season's deficit.
6. Only a survey's team sees its interviews, and an interview has nowhere to say who the household
   is.
7. An answer that the service has acknowledged is never lost.
8. No season's diet of under a quarter of its need, or over twice it, ever shows as `confirmed`.
9. While there is a join code, nobody gets an account without it, and no reply or log shows it.
10. An analyst isn't told who did an interview. A new interview's id, its place in the list and a
    page's `next` don't show when it began.
11. In every season of an outlook, the three sources and the deficit add up to `cash_needed`, and
    none is negative.
12. In an outlook, a household never spends cash or sells an animal twice, or before it has it, and
    nothing unknown or unaccounted for pays for anything. It may give up any expense of known size,
    whatever paid for it.
13. Every total in a survey's outlook is exactly the sum of the households' own outlooks under that
    scenario, as their answers and the survey now stand. So one household's spending, savings or
    animals never cover another's deficit.
14. Stocks that are kept back for seed or the store are never eaten or sold while this year's produce
    is there to use.
15. With no drought, a household whose every diet is within the tolerance is never counted in deficit.

## Other rules
These are the ones that neither SPEC.md nor README.md gives.

- Everyone in a household needs the same energy, whatever their age, and is there all year.
- Food, herds and cash have to balance at the end of each season. The order within a season doesn't
  matter.
- Food that's `carried_in` is there from the season that its line names, so that should be the first.
- If more of a food was used than there was, its other uses stand. The latest meals out of its store are
  cut first, so the hunger shows in the season when the store was eaten. What was bought or received to
  eat is cut only if the other uses, in its own season or a later one, took more than the store is known
  to have had for them. An earlier overdraft isn't owed out of that.
- Stocks are kept back for later seed or storage even if later stocks would cover it.
- A harvest of unknown size supplies no meals. It meets other uses ahead of the stocks that are kept
  back, but only in a season with no meals out of the store.
- No missing figure is worked out from the others, and no weight from the cash that was paid. The
  imbalance among the known figures is shown beside it.
- Follow-ups and results wait until all five sections are answered, which may be in any order.
- Missing figures are asked about first. Other gaps are compared by their worth at the mean of the
  seasons' prices, with energy priced as the staple.
- The tolerance is a share of what came into a food's store, even an idle reserve, or of a season's need
  for energy. For cash, it's a share of the budget's income for the year, plus any of its spending beyond
  that income, up to a known `cash_at_start`.
- A gap is asked about again if its size changes, or if an answer resolves it and a later one brings it
  back.
- A slaughtered animal adds no meat by itself. Its meat is entered as a food.
- Grain that was sold beyond what the household had isn't taken to be harvest. If a sale's weight is
  unknown, a poor harvest cuts all of that crop's sales in that season, unless none of this year's
  harvest was there to sell.
- In the results and in an outlook, savings, unexplained cash and a season of plenty don't reduce
  `cash_needed`. The seed and the store for next year that a poor harvest takes aren't added to it.
- An outlook's animals are cheapest by what they'd fetch after the fall.
- An outlook gives 404, or 409 for an unfinished interview, before it looks at the scenario. It refuses
  any field in its query, so that a shock which is put there isn't taken for none.
- The largest total of money that a survey's outlook can give is 92,233,720,368,547,758.07.
- A correction to a survey changes the results of all its interviews. While it has any, it can't
  change its currency or its list of seasons, drop a food, a measure or an animal, or change whether
  a food comes from animals.
- If two people replace the same section or survey, the later one stands.
- A supervisor adds any user to the team by name, without asking them, and only a supervisor can take
  them off it. A survey always keeps a supervisor. Accounts and surveys can't be deleted.
- A removed interview can stay in the data files for a day, and for as long, someone who repeats a
  write with its `Idempotency-Key` gets the first reply again.
- One address may sign up 600 times at once, and 600 more each hour. While there is a join code,
  every try at it counts, and past the limit even the right code gets 429.
- A user's name can't have an @, since the service can't confirm an email address.
- Seasons add up to 365 or 366 days, and the staple has at least 500 kcal per kg.
- A user may start 100 surveys. A survey may have 500 people, 10,000 interviews, 12 seasons, 20
  animals, and 200 foods with 20 measures each. A measure is at most 1,000 kg, and a price at most a
  million per kg or a billion per head. These don't stop one account from filling the service's memory.
- A household may have 100 people, a list 300 lines, and a herd 100 changes. An amount or a count of
  animals is at most 10,000, and a request's body at most 1 MiB.
