// Why a greater need, or cheaper animals, never lower a season's deficit.
part of coping

// The household that's worse off never has more left of its savings, or of what its animals are
// worth.
pub proof fn deficits_grow(
  mild: [Cover],
  needs: [Money],
  means: Means,
  worse: [Cover],
  greater_needs: [Money],
  lesser_means: Means,
  end: Int,
) {
  require are_covers(mild, needs, means), are_covers(worse, greater_needs, lesser_means)
  require means.fit(needs), lesser_means.are_within(means), needs.size == greater_needs.size
  require 0 <= end <= needs.size, every at in 0..needs.size { needs[at] <= greater_needs[at] }
  claim every at in 0..end { mild[at].deficit <= worse[at].deficit }
  claim savings_spent(mild[..end]) <= savings_spent(worse[..end])
  claim worth_by(lesser_means.herds, end - 1) - takings_spent(worse[..end])
    <= worth_by(means.herds, end - 1) - takings_spent(mild[..end])

  if end > 0 {
    at = end - 1
    deficits_grow(mild, needs, means, worse, greater_needs, lesser_means, at)
    worth_grows_less(lesser_means.herds, means.herds, at)
  }
}

proof fn worth_grows_less(cheaper: [Offer], herds: [Offer], season: Int) {
  require cheaper.size == herds.size
  require every at, offer in cheaper {
    offer.spare == herds[at].spare and offer.price <= herds[at].price
  }

  require every offer in herds { offer.spare_by(season - 1) <= offer.spare_by(season) }
  claim worth_by(cheaper, season) - worth_by(cheaper, season - 1)
    <= worth_by(herds, season) - worth_by(herds, season - 1)

  if herds.size > 0 {
    last = herds.size - 1
    worth_grows_less(cheaper[..last], herds[..last], season)
    (before, after) = (herds[last].spare_by(season - 1), herds[last].spare_by(season))
    (less, price) = (cheaper[last].price.units, herds[last].price.units)
    prove less * after - less * before <= price * after - price * before
  }
}
