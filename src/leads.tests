import ./scenes { first_shopper }
import ./spectator
import ./traffic { Move }

test "a car that's being loaded is only as likely to leave as any other" {
  [[prospect]] = shopper_leads(first_shopper([], :loading(7, 2))) else panic("there's one lead")
  expect prospect.space == 7 and prospect.chance == 0.5
}

test "on every turn, computer drivers have the right odds, which never rule out the real car" (
  seed: Int,
  moves: List<Move>,
) {
  spectator.watch(seed, moves, (view, walkers) => {
    leaving = view.chance_of_leaving()
    leads = shopper_leads(view).filter(lead => lead.size > 1)  // A loading shopper's has one car.
    expect leads.size == walkers.size
    for i, walker in walkers {
      expect leads[i].map(prospect => prospect.space) == grid.spaces
      for prospect in leads[i] {
        expect spectator.is_close(prospect.chance, leaving * walker.odds[prospect.space])
      }

      if leaving > 0.0 { expect leads[i][walker.car].chance > 0.0 }
    }
  })
}
