import ./traffic { Car, Lot }

fn busy_lot() -> View {
  var lot = Lot.full()
  lot.admit(Car { driver: :you, at: Cell { x: 5, y: 1 }, heading: :east, speed: 2 })
  lot.admit(Car { driver: :rex, at: Cell { x: 0, y: 4 }, heading: :north })
  lot.start_engine(77)
  lot.start_engine(42)
  expect lot.back_out(42)

  trail: List<Cell> = [grid.door, Cell { x: 1, y: 5 }, Cell { x: 1, y: 4 }, Cell { x: 2, y: 4 }]
  amy = Sighting { name: "Amy", stage: :loading(18, 1) }
  View { turn: 9, lot, shoppers: [amy, Sighting { name: "Joy", stage: :walking(trail) }] }
}

test "the map shows cars, spaces, shoppers, footprints and the moves on offer" {
  view = busy_lot()
  expected = """
                 1    2    3    4    5         6    7    8    9    10
    A           [#]  [#]  [#]  [#]  [#]       [#]  [#]  [#]  [#]  [#]
            >    >    >    >    >   YOU   1    2    3    >    >    >    v
    B       ^   [#]  [#]  [#]  [#]  [#]   2s  [#]  [#]  [#]  ???@A[#]   v
    C       ^   [#]  [#]  [#]  [#]  [#]   3s  [#]  [#]  [#]  [#]  [#]   v
           REX   <j  @Joy  <    <    <    v<   <    <    <    <    <    v<
    D DOOR  ^j  [j]  [#]  [#]  [#]  [#]   v   [#]  [#]  [#]  [#]  [#]   v
    E       ^   [#]  [#]  [ ]  [#]  [#]   v   [#]  [#]  [#]  [#]  [#]   v
            ^>   >    >   car   >    >    >v   >    >    >    >    >    v
    F       ^   [#]  [#]  [#]  [#]  [#]   v   [#]  [#]  [#]  [#]  [#]   v
    G       ^   [#]  [#]  [#]  [#]  [#]   v   [#]  [#]  [#]  [#]  [#]   v
      exit  ^    <    <    <    <    <    <    <    <    <    <    <    <
    H           [#]  [#]  [#]  [#]  [#]       [#]  [#]  !!!  [#]  [#]
    """

  expect map(view, view.lot.options(view.lot.cars[0])).join("\n") == expected
}
