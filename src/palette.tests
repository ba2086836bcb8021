import ./plans { Plan }

test "a line keeps its own color, which no other is given, and an unused line takes none" {
  plan = Plan.of("""
    home A
    line Unused
      wait 1
      stops A -1- Z
    line First
      wait 1
      stops A -1- B
    line Second
      wait 1
      color #1b74c4
      stops B -1- C
    destination C
    """)
  palette = Palette.of(plan.network, plan.diagram().strokes)
  expect palette.colors.values() == [0x1f9d55, 0x1b74c4]
}
