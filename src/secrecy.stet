// Proofs that a round gives away nothing that's hidden. Each compares a round with a twin that has
// other shoppers, so a leak by any route shows up as a difference. The game calls none of this.
part of round

// Nothing but the shoppers depends on the deal, so a secret can't be kept anywhere else.
pub fn deals_alike(
  edit rng: random.Rng,
  edit other_rng: random.Rng,
  number: Size,
  has_cones: Bool,
) -> Bool {
  claim result

  round = Round.deal(edit rng, number, has_cones)
  twin = Round.deal(edit other_rng, number, has_cones)
  twin == Round { ..round, shoppers: twin.shoppers }
}

// Plays the same action in both. If their shoppers have then done the same in plain sight, the news
// and the views are the same, and the two are still twins for the next action.
pub fn keeps_secrets(
  take round: Round,
  take others: List<Shopper>,
  action: Action,
) -> ProofOnly<Bool> {
  require round.next_driver() is not none, others.size == round.shoppers.size
  require if action is :close(aisle) { round.view().may_close(round.yet_to_move[0], aisle) }
  claim result

  var twin = Round { ..round, shoppers: others }
  view_before = round.view()
  twin_view_before = twin.view()
  news = round.play(action)
  twin_news = twin.play(action)
  view = round.view()
  twin_view = twin.view()

  proof look_alike(round.shoppers, twin.shoppers, round.turn - 1, round.turn - 1)

  // If the move ended a turn, the first view and the news also rest on the turn before.
  proof look_alike(round.shoppers, twin.shoppers, round.turn - 1, round.turn - 2)
  proof_only(
    if all_have_done_the_same(round.shoppers, twin.shoppers, round.turn - 1) {
      view_before == twin_view_before
        and news == twin_news
        and view == twin_view
        and twin == Round { ..round, shoppers: twin.shoppers }
    } else {
      true
    }
  )
}

spec fn all_have_done_the_same(these: [Shopper], those: [Shopper], turn: Int) -> Bool {
  these.size == those.size
    and every i in 0..these.size { shoppers.have_done_the_same(these[i], those[i], turn) }
}

proof fn look_alike(these: [Shopper], those: [Shopper], turn: Int, earlier: Int) {
  require earlier <= turn
  claim if all_have_done_the_same(these, those, turn) {
    sightings(these, earlier) == sightings(those, earlier)
  }
}
