import ./player { text_in }
import ./shoppers { Stage }
import ./spectator
import ./traffic { Car, Cone, Driver, Lot }

fn busy_lot() -> View {
  var lot = Lot.full()
  lot.admit(Car { driver: :you, at: Cell { x: 5, y: 1 }, heading: :east, speed: 2 })
  lot.admit(Car { driver: :rex, at: Cell { x: 0, y: 4 }, heading: :north })
  lot.start_engine(77)
  lot.start_engine(42)
  expect lot.back_out(42)

  trail: List<Cell> = [grid.door, Cell { x: 1, y: 5 }, Cell { x: 1, y: 4 }, Cell { x: 2, y: 4 }]
  amy = Sighting { name: "Amy", stage: :loading(18, 1) }
  View { turn: 9, lot, shoppers: [amy, Sighting { name: "Joy", stage: :walking(trail) }] }
}

test "the map shows cars, spaces, shoppers, footprints and the moves on offer" {
  view = busy_lot()
  expected = """
                 1    2    3    4    5         6    7    8    9    10
    A           [#]  [#]  [#]  [#]  [#]       [#]  [#]  [#]  [#]  [#]
            >    >    >    >    >   YOU   1    2    3    >    >    >    v
    B       ^   [#]  [#]  [#]  [#]  [#]   2s  [#]  [#]  [#]  ???@A[#]   v
    C       ^   [#]  [#]  [#]  [#]  [#]   3s  [#]  [#]  [#]  [#]  [#]   v
           REX   <j  @Joy  <    <    <    v<   <    <    <    <    <    v<
    D DOOR  ^j  [j]  [#]  [#]  [#]  [#]   v   [#]  [#]  [#]  [#]  [#]   v
    E       ^   [#]  [#]  [ ]  [#]  [#]   v   [#]  [#]  [#]  [#]  [#]   v
            ^>   >    >   car   >    >    >v   >    >    >    >    >    v
    F       ^   [#]  [#]  [#]  [#]  [#]   v   [#]  [#]  [#]  [#]  [#]   v
    G       ^   [#]  [#]  [#]  [#]  [#]   v   [#]  [#]  [#]  [#]  [#]   v
      exit  ^    <    <    <    <    <    <    <    <    <    <    <    <
    H           [#]  [#]  [#]  [#]  [#]       [#]  [#]  !!!  [#]  [#]
    """

  expect map(view, view.lot.options(view.lot.cars[0])).join("\n") == expected
}

fn drawn(lot: Lot, stages: [Stage], cell: Cell) -> Text {
  shoppers = List.filled_by(stages.size, i => Sighting {
    name: ["Amy", "Joy", "Kit", "Pam"][i],
    stage: stages[i],
  })

  text_in(map(View { turn: 9, lot, shoppers }, []), cell)
}

test "a shopper who leaves a bag disappears, and their car looks like any other again" {
  b9 = grid.cell_of(18)
  expect drawn(Lot.full(), [:loading(18, 2)], b9) == "???@A"
  expect drawn(Lot.full(), [:going_back(18)], b9) == "@Amy"
  expect drawn(Lot.full(), [:gone(18)], b9) == "[#]"
}

test "the arrow into a closed aisle is drawn as x, and no other is" {
  (aisle, arrows) = each(
    (grid.Aisle.ab_east, "xv"),
    (:cd_west, "vx"),
    (:cd_east, "vx"),
    (:ef_west, "^x"),
    (:ef_east, "xv"),
  )
  var view = View { turn: 1, lot: Lot.full(), shoppers: [] }
  view.lot.set_cone(Cone { driver: :rex, aisle, last_turn: 5 })
  lines = map(view, [])
  expect text_in(lines, aisle.fork) == arrows
  expect lines.join("\n").replace("exit", "").count("x") == 1
}

test "a crowd fits in its cell, and doesn't hide a car" {
  at_the_door = Stage.walking([grid.door])
  expect drawn(Lot.full(), [at_the_door; 4], grid.door) == "@AJKP"

  var lot = Lot.full()
  lot.admit(Car { driver: :zoe, at: grid.door, heading: :north })
  expect drawn(lot, [at_the_door; 3], grid.door) == "ZOEAJ"

  gone_north = Stage.walking([grid.door, Cell { x: 0, y: 4 }])
  expect drawn(Lot.full(), [gone_north; 4], grid.door) == "^kp"
}

test "on every turn, the map shows each car and the state of each space in the right place" (
  seed: Int,
  moves: List<Move>,
) {
  spectator.watch(seed, moves, (view, _) => {
    lines = map(view, [])
    for car in view.lot.cars {
      expect text_in(lines, car.at).starts_with(car.driver?.badge else "car")
    }

    for space in grid.spaces {
      text = text_in(lines, grid.cell_of(space))
      stall = view.lot.stalls[space]
      expect text.starts_with("[ ]") == (stall == :free)
      expect text.starts_with("!!!") == (stall == :reversing)
      for (driver, mark) in [(Driver.you, "[Y]"), (:rex, "[R]"), (:zoe, "[Z]")] {
        expect text.starts_with(mark) == (stall == :taken(driver))
      }
    }
  })
}
