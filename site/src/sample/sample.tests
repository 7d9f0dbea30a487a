import ../rules/identify
import ../rules/moves

test "the sample has one of each thing that an audit can turn up" {
  verdicts = identify.identify(yard)
  expect moves.stories(yard, verdicts).map(story => "{story.title()}, {story.moves.size}") == [
    "Rotation: TK-14, 4",
    "Replacement: TK-22, 1",
    "Trailer swap: TR-05 and TR-08, 2",
    "Replacement: TR-08, 1",
    "Rotation: TR-11, 2",
  ]

  open = verdicts.filter((_, verdict) => verdict.identity() is none)
  expect open.keys().map(wheel => wheel.label()) == ["TK-22 3LI", "TR-11 3L", "TR-11 3R"]
  expect moves.unaccounted(yard, verdicts).map(tire => tire.serial) == ["GY271082", "DN358436"]
}
